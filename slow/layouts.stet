// Checks the layouts of thousands of seeds, since some faults show in only one of a thousand. Each
// seed is tried alone, with invented names and goods, with an invented script, and with its saved
// words edited. One in 50 is also tried with the longest words that any seed must have room for.
import cli
import parallel
import /src/alphabet { Unpaintable }
import /src/layout { Refusal }
import /src/script { BadLine }
import /test/invent
import /test/layout_rules { LayoutFault }
import /test/order { Order }
import /test/samples { hill_script }
import /test/script_rules { ScriptFault, check_edits, check_plan, may_refuse }

// Sweeps a range of seeds for layouts that break a rule.
data Options {
  first: Int = 0,        // the first seed
  count: Size = 10_000,  // how many seeds
}

Options is cli.Cli

type Verdict = sound | refused | faulty(Text)

// A refusal is fair only if it blames words that were given, and are long.
fn is_fair(refusal: Refusal, order: Order) -> Bool {
  blamed = match refusal {
    :name_too_long(:black) => order.black
    :name_too_long(:brown) => order.brown
    :goods_too_long(:black) => order.black_sells
    :goods_too_long(:brown) => order.brown_sells
  }

  blamed is some(words) and words.char_count() > 30
}

fn judge(order: Order) -> Verdict {
  check_plan(order, order.plan()) catch e {
    return match e {
      Refusal(refusal) if is_fair(refusal, order) => :refused
      Refusal(refusal) => :faulty("{order}: {refusal.message()}")
      BadLine(bad) if may_refuse(order, bad) => :refused
      BadLine(bad) => :faulty("{order}: {bad.message()}")
      LayoutFault(fault) => :faulty("{order}: {fault}")
      ScriptFault(fault) => :faulty("{order}: {fault}")
      Unpaintable(missing) => :faulty("{order}: no letter for {missing.character}")
    }
  }

  :sound
}

fn judge_edits(seed: Int) -> Verdict {
  check_edits(seed) catch e {
    reason: Text = match e {
      LayoutFault(fault) => "{fault}"
      ScriptFault(fault) => "{fault}"
      else => "the boasts were refused"
    }

    return :faulty("seed {seed}, with its boasts edited: {reason}")
  }

  :sound
}

fn main() -> u8 {
  options = cli.read<Options>("layouts") catch e { return cli.report(e) }
  var orders = List<Order>()
  for seed in options.first..options.first + options.count {
    orders += [Order { seed }, invent.shops(seed), invent.script(seed)]
    if seed % 50 == 0 { orders.push(Order { seed, script: hill_script }) }
  }

  verdicts = parallel.map(orders, judge)
    + parallel.filled_by(options.count, i => judge_edits(options.first + i))

  var faults = 0
  for verdict in verdicts {
    :faulty(report) = verdict else continue
    Console.print(report)
    faults += 1
  }

  refused = verdicts.count(verdict => verdict is :refused)
  Console.print("{verdicts.size} layouts: {refused} refused as too long, {faults} faulty")
  if faults == 0 { 0 } else { 1 }
}

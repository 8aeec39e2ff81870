// Checks the layouts of thousands of seeds, since some faults show in only one of a thousand. Each
// seed is tried alone, and with invented names and goods.
import cli
import parallel
import /src/alphabet { Unpaintable }
import /src/layout { Refusal }
import /src/script { BadLine }
import /test/layout_rules { Fault, check_layout, check_small_print }
import /test/order { Order }

// Sweeps a range of seeds for layouts that break a rule.
data Options {
  first: Int = 0,        // the first seed
  count: Size = 10_000,  // how many seeds
}

Options is cli.Cli

type Verdict = sound | refused | faulty(Text)

// A refusal is fair only if it blames words that were given, and are long.
fn is_fair(refusal: Refusal, order: Order) -> Bool {
  blamed = match refusal {
    :name_too_long(:black) => order.black
    :name_too_long(:brown) => order.brown
    :goods_too_long(:black) => order.black_sells else order.brown_sells
    :goods_too_long(:brown) => order.brown_sells else order.black_sells
  }

  blamed is some(words) and words.char_count() > 30
}

fn judge(order: Order) -> Verdict {
  {
    plan = order.plan()
    check_layout(plan.layout)
    check_small_print(plan.layout.course, plan.prints)
  } catch e {
    return match e {
      Refusal(refusal) if is_fair(refusal, order) => :refused
      Refusal(refusal) => :faulty("{order.arguments()}: {refusal}")
      BadLine(bad) => :faulty("{order.arguments()}: {bad.message()}")
      Fault(fault) => :faulty("{order.arguments()}: {fault}")
      Unpaintable(missing) => :faulty("{order.arguments()}: no letter for {missing.character}")
    }
  }

  :sound
}

fn main() -> u8 {
  options = cli.read<Options>("layouts") catch e { return cli.report(e) }
  verdicts = parallel.filled_by(2 * options.count, i => {
    seed = options.first + i / 2
    judge(if i % 2 == 0 { Order { seed } } else { Order.invented(seed) })
  })

  var faults = 0
  for verdict in verdicts {
    :faulty(report) = verdict else continue
    Console.print(report)
    faults += 1
  }

  refused = verdicts.count(verdict => verdict is :refused)
  Console.print("{verdicts.size} layouts: {refused} refused as too long, {faults} faulty")
  if faults == 0 { 0 } else { 1 }
}

// Gives many finished drawings the checks that test/words.stet and test/sheet.py give a few. A
// third of the seeds get invented names and goods, and a third get invented scripts. Run it from
// the project's top, with the program in $PROGRAM.
import cli
import exec
import io
import /src/plan { Plan }
import /test/invent
import /test/order { Order }
import /test/proofreader { faults_in, run }

// Sweeps a range of seeds for finished drawings that break a rule.
data Options {
  first: Int = 0,     // the first seed
  count: Size = 200,  // how many seeds
}

Options is cli.Cli

fn sheet_faults(program: Setting, order: Order, plan: Plan) -> List<Text> {
  svg = run(program, order) catch e { return ["it wasn't drawn: {e}"] }
  var faults = faults_in(svg, plan) catch _ { panic("a plan's words can be painted") }
  as_data = exec.Start { input_permit: exec.any_input() }
  _ = exec.output("python3 test/sheet.py -", as_data, timeout: 5m, input: svg.bytes) catch e {
    faults.push("{e}")
  }

  faults
}

fn main() -> u8 {
  options = cli.read<Options>("sheets") catch e { return cli.report(e) }
  program = Env.get("PROGRAM") else return io.report(2, "sheets: PROGRAM isn't set")
  var drawn = 0, faulty = 0
  for seed in options.first..options.first + options.count {
    order = [Order { seed }, invent.shops(seed), invent.script(seed)][seed.floor_mod(3)]
    plan = order.plan() catch _ { continue }  // slow/layouts.stet judges the refusals.
    faults = sheet_faults(program, order, plan)
    for fault in faults { Console.print("{order}: {fault}") }
    drawn += 1
    faulty += Int(not faults.is_empty())
  }

  Console.print("{options.count} seeds: {drawn} drawn, {faulty} faulty")
  if drawn > 0 and faulty == 0 { 0 } else { 1 }
}

// Compares a finished drawing with its plan, for the scripts here and the sweep in slow/.
import exec
import /src/course { Swell }
import /src/geometry { at }
import /src/last_mark
import /src/plan { Plan }
import /src/plot { Ink }
import /src/sign { Sign }
import ./holes { hole_faults }
import ./order { Order }
import ./paper { Paper }
import ./reader { read_address, read_sign, read_small_print }

// The share by which the reader may misjudge a height.
const reading_error = 0.04

fn misread(meant: Str, seen: Str) -> List<Text> {
  if seen == meant { [] } else { ["\"{meant}\" reads as \"{seen}\""] }
}

// `papers` has each layer plotted alone, black's first.
fn sign_faults(plan: Plan, papers: [Paper]) -> List<Text> {
  texts = [plan.quarrel.black.name, plan.quarrel.brown.name] + plan.quarrel.boasts
  signs = plan.layout.names + plan.layout.boasts
  var faults = List<Text>(), last_height = 0.0
  for i in 0..10 {
    seen = read_sign(papers[i % 2], signs[i], plan.layout.course.swell, texts[i])
    faults += misread(texts[i], seen.text)
    if texts[i] == "." { continue }  // It has no capital to measure.

    // Names are 5 mm or more. Boasts start at 6.5 mm, and grow by a tenth each time.
    least = if i < 2 { 5.0 } else if i == 2 { 6.5 } else { 1.1 * last_height }
    if seen.cap_height * (1.0 + reading_error) < least
        or (seen.cap_height / signs[i].cap_height - 1.0).abs() > reading_error {
      faults.push("\"{texts[i]}\" shouldn't be {seen.cap_height.to_fixed(1)} mm tall")
    }

    last_height = seen.cap_height
  }

  faults
}

// A scroll can be hollow in places, but most of its middle has to be near a stroke.
fn has_flourishes(paper: Paper, shown: Sign, swell: Swell) -> Bool {
  spots = shown.flourishes().map(dab => dab.to + at(0.0, swell.drop(at(dab.to.x, shown.middle_y))))
  10 * spots.count(spot => paper.distance(spot) < 0.29) >= 8 * spots.size
}

// Whether an ink covers its side of the last mark, less the bare paper along the boundary.
fn holds_last_mark(paper: Paper) -> Bool {
  spots = List
    .filled_by(100 * 300, i => at(133.5 + 0.3 * F64(i % 100), 320.0 + 0.3 * F64(i / 100)))
    .filter(spot => last_mark.depth(spot) > 0.0)
  3 * spots.count(spot => paper.distance(spot) < 0.17) > spots.size
}

pub fn faults_in(svg: Str, plan: Plan) -> List<Text> {
  papers = Ink.all.map(ink => Paper.of(svg, ink))
  var faults = sign_faults(plan, papers) + hole_faults(plan, papers)
  for shown in plan.layout.names + plan.layout.boasts {
    if not has_flourishes(papers[Int(shown.ink)], shown, plan.layout.course.swell) {
      faults.push("a flourish is missing {shown.middle_y.to_fixed(0)} mm down")
    }
  }

  if not papers.all(paper => holds_last_mark(paper)) { faults.push("the last mark isn't shared") }
  for print in plan.prints {
    faults += misread(print.text, read_small_print(papers[Int(print.arm.ink())], print, print.text))
  }

  for ink in Ink.all {
    meant: Text = plan.quarrel.script.line_for(:address(ink))?.words else ""
    faults += misread(meant, read_address(papers[Int(ink)], meant))
  }

  faults
}

// What the program prints for an order, with some more options.
pub fn run(program: Setting, order: Order, options: [Text] = []) -> Text {
  command = exec.any_program(program, order.arguments() + options)
  as_data = exec.Start { input_permit: exec.any_input() }
  exec.output(command, as_data, timeout: 5m, input: order.script.bytes)
}

// Prints what's wrong with each order's sheet, and returns the exit code.
pub fn proofread(sheets: [Order]) -> u8 {
  program = Env.get("PROGRAM") else panic("PROGRAM isn't set")
  var code: u8 = 0
  for order in sheets {
    plan = order.plan() catch _ { panic("these orders can all be drawn") }
    var faults = faults_in(run(program, order), plan) catch _ {
      panic("a plan's words can be painted")
    }

    if run(program, order, ["--words"]) != plan.transcript() {
      faults.push("--words doesn't say what was read")
    }

    for fault in faults {
      Console.print("{order}: {fault}")
      code = 1
    }
  }

  code
}

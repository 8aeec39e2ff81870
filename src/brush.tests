import ./alphabet { spell }
import ./grid { Frame }

// Every character, as checked by eye. The reader in test/ cuts its stencils with this same brush,
// so only this would notice an E that looked like an F. If you redraw a letter, paste in its new
// picture.
const specimen: [u8] = embed "specimen.txt"

// A line of letters as a picture, with two dots to each character of text.
fn picture(letters: Str) -> Text {
  var depths = Grid.of(Frame.covering(at(0.25, -15.75), at(99.0, 3.0), 1.0), _ => -reach)
  for i, glyph in spell(letters)[0] {
    origin = at(16.0 * F64(i) + 4.0, 0.0)
    paint_glyph(edit depths, glyph, Setting {
      origin,
      cap_height: 12.0,
      stretch: 1.0,
      face: face(:black),
    })
  }

  var text = "{letters}\n"
  for row in 0..depths.frame.rows by 2 {
    dots = List.filled_by(depths.frame.columns, column => {
      is_upper = depths.corner(column, row) > 0.0
      is_lower = depths.corner(column, row + 1) > 0.0
      [" ", "▀", "▄", "█"][Int(is_upper) + 2 * Int(is_lower)]
    })

    line = dots.join("")
    if not line.is_blank() { text.add("{line.trim_end()}\n") }
  }

  text
}

test "every character looks as it does in the specimen" {
  var shown = ""
  for block in specimen.utf8_lossy().trim_end().split_text("\n\n") {
    letters = block.cut('\n').0
    expect picture(letters) == "{block}\n"
    shown += letters
  }

  expect Set.of(shown.char_list()).size == 50 + 7  // The seven have the accents.
}

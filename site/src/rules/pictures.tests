// Draws a land as text, so that a test can spell out a whole village.
import ./forms { Form }
import ./grid
import ./land { Land, Plot }

fn initial(form: Form) -> Text { form.name.first_bytes(1) }

// A building is its capital initial. A tanuki has the small initials of its forms, or else a "t",
// and then a "~" if it's in the stream. A guest is a "G".
fn mark(plot: Plot) -> Text {
  stream = if plot.ground == :stream { "~" } else { "" }
  match plot.piece {
    some(:building(form)) => initial(form).upper_ascii()
    some(:tanuki([])) => "t" + stream
    some(:tanuki(shape)) => shape.map(initial).join("") + stream
    some(:guest(_)) => "G"
    none => match plot.ground {
      :sky => "-"
      :meadow => "."
      :stream => "~"
      :woods => "^"
    }
  }
}

// Rows that are all sky are left out.
pub fn picture_of(land: Land) -> Text {
  var lines = List<Text>()
  for row in 0..grid.rows {
    plots = land[row * grid.columns..(row + 1) * grid.columns]
    if plots.all(plot => plot.ground == :sky) { continue }
    line = plots.map(plot => mark(plot).pad_end(5)).join(" ")
    lines.push(" ".repeat(if row % 2 == 0 { 3 } else { 0 }) + line.trim())
  }

  lines.join("\n")
}

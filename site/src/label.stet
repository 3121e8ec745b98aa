// Where the lines of a specimen's label go on its sheet. specimen.stet has what they say.
import ./geometry { Point, Rect }
import ./specimen { Specimen }

pub const frame = Rect { left: 190.0, top: 630.0, right: 572.0, bottom: 732.0 }

// A line that's any wider gets squeezed.
pub const text_width = frame.width() - 24.0

// How many lines fit under the name, how far down the label the name and the first of them are, and
// how far it is from each line to the next.
table Spacing | lines: Int | to_name: F64 | to_first: F64 | to_next: F64 {
  loose       | 3          | 24.0         | 49.0          | 17.0
  tight       | 4          | 20.0         | 41.0          | 15.0
}

pub data Line { text: Text, middle: Point }
pub data Layout { name: Line, particulars: List<Line> }

// `width_of` measures a line of the particulars, in the type that they're set in.
pub fn lay_out(pressed: Specimen, width_of: fn(Str) -> F64) -> Layout {
  (parentage, history) = (pressed.parentage(), pressed.history())

  // A label has no room to break its list of words if it tells of hints. But then it's for an
  // order, which allows few words.
  broken = halves(parentage) + history
  is_broken = broken.size <= Spacing.tight.lines and width_of(parentage) > text_width
  texts = if is_broken { broken } else { [parentage] + history }

  spacing = Spacing.all.first_where(it => texts.size <= it.lines) else panic("a label is too long")
  Layout {
    name: line_at(spacing.to_name, pressed.name()),
    particulars: List.filled_by(
      texts.size,
      i => line_at(spacing.to_first + spacing.to_next * F64(i), texts[i]),
    ),
  }
}

fn line_at(depth: F64, text: Str) -> Line {
  Line { text, middle: Point { x: frame.middle().x, y: frame.top + depth } }
}

// Breaks a line between two of its words, with as many before the break as after, or one more.
fn halves(line: Str) -> List<Text> {
  parts = line.words().list()
  middle = parts.size.ceil_div(2)
  [parts[..middle].join(" "), parts[middle..].join(" ")]
}

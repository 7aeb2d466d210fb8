// Finds how a list marks its names with numbers and bullets, and which lines fall outside that.

import ./lines { Line }
import ./skipping { is_skipped }
import ./tags

// It takes two names to show any of these.
pub type Outline {
  marks_its_names: Bool,
  numbers_its_names: Bool,
  // The indent of the second bullet from the left.
  outer_indent: Int?,
}

pub fn Outline.new(pasted: [Line]) -> Outline {
  var names = List<Line>(), after_titles = List<Line>()
  for line in pasted {
    if not line.is_item() { continue }
    if not is_skipped(line) {
      names.push(line)
    } else if tags.cut(line) is not none {
      after_titles.push(line)
    }
  }

  // "1. Room 12 - Pat Jones" may be a title above children who have no marks, so such lines don't
  // put those in doubt. Against a bullet, they count as any other name does.
  all = names + after_titles
  Outline {
    marks_its_names: names.size >= 2,
    numbers_its_names: all.count(line => line.is_numbered) >= 2,
    outer_indent: all.filter_map(line => line.bullet_indent).sorted().get(1),
  }
}

// A name with no mark may be a title or a signature, and one with just a bullet may be a note on
// the child above it.
pub fn Outline.leaves_out(self, line: Line) -> Bool {
  if line.is_numbered { return false }
  indent = line.bullet_indent else return @marks_its_names
  @numbers_its_names or (@outer_indent is some(outer) and outer < indent)
}

// Sorts the lines of a paste into children and the rest.

import ./email
import ./entry { Entry }
import ./lines { Line }

pub data Row { line_number: Int, source: Text, entry: Entry }

// A line that wasn't taken for a child's.
pub data SkippedLine { line_number: Int, source: Text }

pub data Sifted { rows: List<Row> = [], skipped: List<SkippedLine> = [] }

pub fn sift(pasted: [Line]) -> Sifted {
  // In a list with numbers or bullets, a name without one may be a title or a signature.
  is_itemized = pasted.count(line => line.is_item and not is_skipped(line)) >= 2
  var sifted = Sifted {}, is_signed_off = false
  for line in pasted {
    if is_skipped(line) {
      sifted.skipped.push(SkippedLine { line_number: line.number, source: line.source })
      if email.is_sign_off(line.content) and not sifted.rows.is_empty() { is_signed_off = true }
    } else {
      sifted.add_children(line, is_stray: not line.is_item and (is_itemized or is_signed_off))
    }
  }

  sifted
}

// A number or a bullet is enough to keep a doubtful line, since a lost child costs more than a
// flag.
fn is_skipped(line: Line) -> Bool {
  parsed = entry.parse(line.content)
  parsed.words.is_empty()
    or email.is_heading(parsed.words)
    or (not line.is_item and email.is_correspondence(line.content, parsed))
}

fn Sifted.add_children(edit self, line: Line, is_stray: Bool) {
  var child = entry.parse(line.content)
  if is_stray or is_doubtful(line.content, child) { child.concerns.push(:may_not_be_pupil) }
  @rows.push(Row { line_number: line.number, source: line.source, entry: child })
}

fn is_doubtful(content: Str, parsed: Entry) -> Bool {
  content.ends_with(":")
    or email.count_heading_words(parsed.words) > 0
    or email.is_correspondence(content, parsed)
}

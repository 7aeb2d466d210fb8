// Sorts the lines of a paste into children and the rest.

import ./entry { Entry }
import ./lines { Line }

pub data Row { line_number: Int, source: Text, entry: Entry }

// A line that wasn't taken for a child's.
pub data SkippedLine { line_number: Int, source: Text }

pub data Sifted { rows: List<Row> = [], skipped: List<SkippedLine> = [] }

pub fn sift(pasted: [Line]) -> Sifted {
  var sifted = Sifted {}
  for line in pasted {
    child = entry.parse(line.content)
    if child.words.is_empty() {
      sifted.skipped.push(SkippedLine { line_number: line.number, source: line.source })
    } else {
      sifted.rows.push(Row { line_number: line.number, source: line.source, entry: child })
    }
  }

  sifted
}

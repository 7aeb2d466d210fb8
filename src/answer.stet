// What the library returns for a paste.

import ./clues { Order }
import ./concern { Concern }
import ./headings { Cell }
import ./labels { Name }
import ./pattern { Pattern }
import ./reading { Basis }
import ./sifting { SkippedLine }

pub data Pupil {
  // Counts from 1, and includes blank lines.
  line_number: Int,
  // The text that this record was read from.
  source: Text,
  name: Name,
  nickname: Text,
  notes: List<Text>,
  order: Order,
  basis: Basis,
  label: Text,
  // The line needs a look unless this is empty.
  concerns: List<Concern>,
  // This is empty unless the record was read from a table's row.
  cells: List<Cell> = [],
}

pub data ClassList { pupils: List<Pupil>, skipped: List<SkippedLine>, pattern: Pattern }

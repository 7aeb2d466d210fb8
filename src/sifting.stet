// Sorts the lines of a paste into children and the rest.

import ./clues { Order }
import ./cutting { is_in }
import ./email
import ./entry { Entry }
import ./headings { Cell }
import ./lines { Line }
import ./order_hint
import ./outline { Outline }
import ./plain { Typed }
import ./shared_lines
import ./skipping { is_doubtful, is_skipped }
import ./tags

pub data Row {
  line_number: Int,
  source: Text,
  entry: Entry,
  // Only a table's row has these.
  cells: List<Cell> = [],
}

// A whole line that gave no record, or just the tag that was cut off a child's line.
pub data SkippedLine { line_number: Int, source: Text }

pub data Sifted {
  rows: List<Row> = [],
  skipped: List<SkippedLine> = [],
  // What any lines such as "Last Name, First Name" say. A table's heading row isn't among them.
  hinted_orders: List<Order> = [],
}

// Sifts a whole paste as a list, whatever tables it has.
pub fn sift_list(text: Str) -> Sifted {
  claim every row in result.rows {
    lines.sources_in(text).get(row.line_number - 1) is some(source)
      and is_in(row.source, source)
      and row.is_spelled_as_source()
      and row.is_outside_tables()
      and not row.entry.concerns.has(:same_name)
  }

  claim every at, source in lines.sources_in(text) {
    lines.is_blank(source)
      or (any row in result.rows { row.line_number == at + 1 })
      or any line in result.skipped { line.line_number == at + 1 and line.source == source }
  }

  claim every at, source in lines.sources_in(text) {
    every typed: Typed {
      if is_just_name(source, typed) {
        any row in result.rows { row.line_number == at + 1 and row.entry.is_just(typed) }
      }
    }
  }

  sift(lines.split(text), is_beside_table: false)
}

// Where a table holds the class, any name beside it may not be a pupil.
pub fn sift(pasted: [Line], is_beside_table: Bool) -> Sifted {
  proved require every line in pasted { is_in(line.content, line.source) }

  claim every row in result.rows {
    any line in pasted { row.is_from(line) }
  }

  claim every line in pasted { result.has_line(line) }

  outline = Outline(pasted)
  var sifted = Sifted {}, is_signed_off = false
  for at, line in pasted {
    invariant every done in pasted[..at] { sifted.has_line(done) }

    if not line.is_item() and email.is_footer(line.content) {
      sifted.skip(line.number, line.source)
    } else if tags.cut(line) is some(tagged) {
      sifted.skip(line.number, tagged.tag)
      sifted.add_children(tagged.rest, is_stray: true)
    } else if is_skipped(line) {
      sifted.skip(line.number, line.source)
      if email.is_sign_off(line.content) and not sifted.rows.is_empty() { is_signed_off = true }
    } else {
      is_stray =
        is_beside_table or outline.leaves_out(line) or (is_signed_off and not line.is_item())
      sifted.add_children(line, is_stray)
    }
  }

  sifted.hinted_orders = order_hint.orders_in(sifted.texts_in_doubt())
  sifted
}

// Only these may be hints. "ID | Last | First" is one that's flagged, and not skipped.
fn Sifted.texts_in_doubt(self) -> List<Str> {
  var texts = List<Str>()
  for line in @skipped { texts.push(line.source) }
  for row in @rows {
    if not row.entry.is_surely_pupil() { texts.push(row.source) }
  }

  texts
}

pub fn Sifted.skip(edit self, line_number: Int, source: Str) {
  @skipped.push(SkippedLine { line_number, source })
}

fn Sifted.add_children(edit self, line: Line, is_stray: Bool) {
  proved require is_in(line.content, line.source)

  claim @skipped == old @skipped and (old @rows).is_prefix_of(@rows)
  claim @rows.get((old @rows).size) is some(row) and row.line_number == line.number
  claim every at in (old @rows).size..@rows.size { @rows[at].is_from(line) }

  pieces = shared_lines.split(line.content)
  is_shared = pieces.size > 1
  for piece in pieces {
    var child = entry.parse(piece)
    if is_shared { child.concerns.push(:shared_line) }
    if is_stray or is_doubtful(piece, child) { child.concerns.push(:may_not_be_pupil) }
    source = if is_shared { piece } else { line.source }
    @rows.push(Row { line_number: line.number, source, entry: child })
  }
}

pub spec fn Sifted.has_line(self, line: Line) -> Bool {
  (any row in @rows { row.line_number == line.number })
    or (may_be_skipped(line) and any each in @skipped {
      each.line_number == line.number and each.source == line.source
    })
}

// A plainly typed name is only skipped if it reads as a title, or as a part of the email.
pub spec fn may_be_skipped(line: Line) -> Bool {
  every typed: Typed {
    if typed.is_name() and line.content == typed.text() {
      email.is_title(typed.words) or (not line.is_item() and reads_as_email(line.content))
    }
  }
}

pub spec fn is_just_name(source: Str, typed: Typed) -> Bool {
  opaque

  claim if result { typed.is_plain() and not lines.is_blank(source) } by {
    plain.line_is_plain(typed, source)
  }

  typed.is_name()
    and typed.is_on(source)
    and not email.is_title(typed.words)
    and not (source == typed.text() and reads_as_email(source))
}

pub spec fn reads_as_email(content: Str) -> Bool {
  email.is_footer(content) or email.is_correspondence(content, entry.parse(content))
}

pub spec fn Row.is_spelled_as_source(self) -> Bool { @entry.is_spelled_as_in(@source) }

pub spec fn Row.is_outside_tables(self) -> Bool {
  @cells.is_empty() and @entry.middle == "" and not @entry.is_by_columns()
}

pub spec fn Row.is_from(self, line: Line) -> Bool {
  @line_number == line.number
    and is_in(@source, line.source)
    and @is_spelled_as_source()
    and @is_outside_tables()
    and not @entry.concerns.has(:same_name)
    and every typed: Typed {
      if typed.is_name() and line.content == typed.text() { @entry.is_just(typed) }
    }
}

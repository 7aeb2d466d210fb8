// Sorts a paste into children and the rest, and reads each table's rows by its headings.

import ./cells { Cells }
import ./clues { Order }
import ./cutting { is_in }
import ./entry { Entry }
import ./headings { Headings, Role }
import ./lines { Line }
import ./plain { Typed }
import ./sifting { Row, Sifted, is_just_name }

pub fn sift(sources: [Str]) -> Sifted {
  claim every row in result.rows { is_from(row, sources, headings.roles_of(sources)) }
  claim every at, source in sources { keeps(result, at + 1, source) }
  claim has_plain_names(result.rows, sources)

  roles = headings.roles_of(sources)
  inside = sift_tables(sources, roles)
  outside = sift_outside(sources, roles, is_beside_table: not inside.rows.is_empty())
  merge(inside, outside)
}

pub spec fn is_from(row: Row, sources: [Str], roles: [Role]) -> Bool {
  sources.get(row.line_number - 1) is some(source)
    and is_from_line(row, row.line_number, source)
    and headings.are_cells_of(row.cells, roles, row.line_number - 1)
}

spec fn is_from_line(row: Row, number: Int, source: Str) -> Bool {
  row.line_number == number
    and not row.entry.concerns.has(:same_name)
    and (cells.has_doubled_quote(source)
      or (is_in(row.source, source) and row.is_spelled_as_source()))
}

pub spec fn keeps(sifted: Sifted, number: Int, source: Str) -> Bool {
  lines.is_blank(source)
    or (any row in sifted.rows { row.line_number == number })
    or any line in sifted.skipped { line.line_number == number and line.source == source }
}

pub spec fn has_plain_names(rows: [Row], sources: [Str]) -> Bool {
  every at, source in sources {
    every typed: Typed {
      if is_just_name(source, typed) {
        any row in rows { row.line_number == at + 1 and row.entry.is_just(typed) }
      }
    }
  }
}

fn merge(take first: Sifted, take second: Sifted) -> Sifted {
  claim every row in result.rows { first.rows.has(row) or second.rows.has(row) }
  claim every row in first.rows { result.rows.has(row) }
  claim every row in second.rows { result.rows.has(row) }
  claim every line in first.skipped { result.skipped.has(line) }
  claim every line in second.skipped { result.skipped.has(line) }

  var all = first
  all.rows.append(take second.rows)
  all.skipped.append(take second.skipped)
  all.hinted_orders.append(take second.hinted_orders)
  all.rows.sort_by_int(row => row.line_number)
  all.skipped.sort_by_int(line => line.line_number)
  all
}

// The tables' lines are blanked, so that the others keep their numbers.
fn sift_outside(sources: [Str], roles: [Role], is_beside_table: Bool) -> Sifted {
  proved require roles.size == sources.size
  proved require every at, source in sources {
    if cells.has_no_separator(source) { roles[at] is :outside }
  }

  claim every row in result.rows { is_from(row, sources, roles) }
  claim every at, source in sources { roles[at] is not :outside or keeps(result, at + 1, source) }
  claim has_plain_names(result.rows, sources)

  others = List.filled_by(sources.size, at => if roles[at] is :outside { sources[at] } else { "" })
  prove every at, source in sources {
    every typed: Typed {
      if is_just_name(source, typed) { others[at] == source }
    }
  } by {
    plain_line_has_no_separator(typed, source)
  }

  sifting.sift(lines.read_all(others), is_beside_table)
}

proof fn plain_line_has_no_separator(typed: Typed, source: Str) {
  require is_just_name(source, typed)

  claim cells.has_no_separator(source)

  plain_text_has_no_separator(typed, 0)
}

proof fn plain_text_has_no_separator(typed: Typed, at: Int) {
  require typed.is_plain(), 0 <= at < typed.words.size
  decreases typed.words.size - at

  claim cells.has_no_separator(typed.text_from(at))

  if at + 1 < typed.words.size { plain_text_has_no_separator(typed, at + 1) }
}

fn sift_tables(sources: [Str], roles: [Role]) -> Sifted {
  proved require roles.size == sources.size
  proved require every at, role in roles {
    if role is :row(row, _) { row.are_in(sources[at]) }
  }

  claim every row in result.rows { is_from(row, sources, roles) }
  claim every at, source in sources { roles[at] is :outside or keeps(result, at + 1, source) }

  var sifted = Sifted {}
  for at, source in sources {
    // Rows and skipped lines are only added, so a line that has been kept stays kept.
    invariant every done in 0..at {
      roles[done] is :outside or keeps(sifted, done + 1, sources[done])
    }

    match roles[at] {
      :outside => {}
      :heading(_) => sifted.skip(at + 1, source)
      :row(row, heading_at) => {
        :heading(above) = roles[heading_at] else panic("each row is under a heading row")
        add_row(edit sifted, at + 1, source, row, above)
      }
    }
  }

  sifted
}

// Adds a row's children, or else skips it.
fn add_row(edit sifted: Sifted, number: Int, source: Str, row: Cells, above: Headings) {
  proved require row.are_in(source)

  claim (old sifted.rows).is_prefix_of(sifted.rows)
    and (old sifted.skipped).is_prefix_of(sifted.skipped)
  claim keeps(sifted, number, source)
  claim every at in (old sifted.rows).size..sifted.rows.size {
    is_from_line(sifted.rows[at], number, source)
      and headings.are_paired(sifted.rows[at].cells, above.texts, row.texts)
  }

  named = sift_name(number, source, row, above)
  sifted.hinted_orders.extend(named.hinted_orders)
  if not named.rows.is_empty() {
    sifted.rows.append(named.rows.map(child => with_rest_of_row(child, source, row, above)))
    sifted.skipped.extend(named.skipped)
  } else if lines.read_line(number, source) is not none {
    sifted.skip(number, source)
  }
}

// Reads just the cells of a row that hold its name.
fn sift_name(number: Int, source: Str, row: Cells, above: Headings) -> Sifted {
  proved require row.are_in(source)

  claim every each in result.rows { is_from_line(each, number, source) }

  match above.names {
    :whole(column) => sift_whole_name(number, row.text_at(column))
    :given_and_family(given, family) => {
      left = row.text_at(min(given, family))
      right = row.text_at(max(given, family))
      if left.is_empty() { return sift_whole_name(number, right) }
      if right.is_empty() { return sift_whole_name(number, left) }

      // Further along the row, a dash or a number begins a note.
      unmarked = if min(given, family) == 0 { without_marker(left) } else { left }
      order: Order = if given < family { :given_first } else { :family_first }
      child = entry.parse_columns(unmarked, right, order)
      if child.words.is_empty() { return Sifted {} }
      Sifted { rows: [Row { line_number: number, source, entry: child }] }
    }
  }
}

fn sift_whole_name(number: Int, cell: Str) -> Sifted {
  claim every row in result.rows {
    row.line_number == number
      and not row.entry.concerns.has(:same_name)
      and is_in(row.source, cell)
      and row.is_spelled_as_source()
  }

  // A name column vouches for a child as a number does. So the cell counts as numbered, which
  // keeps a name such as "Hey Jin Park" from being skipped as a part of the email.
  line = Line { number, source: cell, content: without_marker(cell), is_numbered: true }
  sifting.sift([line], is_beside_table: false)
}

fn without_marker(cell: Str) -> Str {
  claim is_in(result, cell)

  if lines.read_line(1, cell) is some(line) { line.content } else { "" }
}

fn with_rest_of_row(named: Row, source: Str, row: Cells, above: Headings) -> Row {
  claim result.line_number == named.line_number
  claim if row.are_in(source) and is_from_line(named, named.line_number, source) {
    is_from_line(result, named.line_number, source)
  }

  claim headings.are_paired(result.cells, above.texts, row.texts)

  var child = named
  child.source = source
  child.cells = above.pair_with(row)
  if above.middle is some(column) { child.entry.middle = row.text_at(column) }
  if above.nickname is some(column) and not row.text_at(column).is_empty() {
    child.entry.nickname = row.text_at(column)
  }

  if not fits(row, above, named.entry) { child.entry.concerns.push(:row_does_not_fit) }
  child
}

fn fits(row: Cells, above: Headings, child: Entry) -> Bool {
  has_extra_cell = not headings.filled_beyond(row.texts, above.texts.size).is_empty()
  is_half_filled = above.names is :given_and_family(_, _) and not child.is_by_columns()
  is_single_name = child.words.size == 1 and not child.concerns.has(:shared_line)
  not has_extra_cell and not row.has_unclosed_quote and (is_single_name or not is_half_filled)
}

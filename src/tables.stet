// Sorts a paste into children and the rest, and reads each table's rows by its headings.

import ./cells { Cells }
import ./clues { Order }
import ./entry { Entry }
import ./headings { Headings, Role }
import ./lines { Line }
import ./sifting { Row, Sifted }

// Also returns the orders that any headings give, other than the tables' heading rows.
pub fn sift(sources: [Str]) -> (Sifted, List<Order>) {
  roles = headings.roles_of(sources)
  (inside, orders) = sift_tables(sources, roles)
  outside = sift_outside(sources, roles, is_doubted: not inside.rows.is_empty())
  all_orders = orders + outside.orders_in_headings()
  (merge(inside, outside), all_orders)
}

fn merge(take first: Sifted, take second: Sifted) -> Sifted {
  var all = first
  all.rows.append(take second.rows)
  all.skipped.append(take second.skipped)
  all.rows.sort_by_int(row => row.line_number)
  all.skipped.sort_by_int(line => line.line_number)
  all
}

// The tables' lines are blanked, so that the others keep their numbers.
fn sift_outside(sources: [Str], roles: [Role], is_doubted: Bool) -> Sifted {
  others = List.filled_by(sources.size, at => if roles[at] is :outside { sources[at] } else { "" })
  var sifted = sifting.sift(lines.read_all(others))
  if is_doubted {
    for edit row in sifted.rows { row.entry.concerns.push_unique(:may_not_be_pupil) }
  }

  sifted
}

fn sift_tables(sources: [Str], roles: [Role]) -> (Sifted, List<Order>) {
  var sifted = Sifted {}, orders = List<Order>()
  for at, source in sources {
    if roles[at] is :outside or lines.read_line(at + 1, source) is none { continue }
    :row(row, heading_at) = roles[at] else {
      sifted.skip(at + 1, source)
      continue
    }

    :heading(above) = roles[heading_at] else panic("each row is under a heading row")
    named = sift_name(at + 1, source, row, above)
    orders.append(named.orders_in_headings())
    if named.rows.is_empty() {
      sifted.skip(at + 1, source)
    } else {
      sifted.rows.append(named.rows.map(child => with_rest_of_row(child, source, row, above)))
      sifted.skipped.extend(named.skipped)
    }
  }

  (sifted, orders)
}

// Reads just the cells of a row that hold its name.
fn sift_name(number: Int, source: Str, row: Cells, above: Headings) -> Sifted {
  match above.names {
    :whole(column) => sift_whole_name(number, row.text_at(column))
    :given_and_family(given, family) => {
      left = row.text_at(min(given, family))
      right = row.text_at(max(given, family))
      if left.is_empty() { return sift_whole_name(number, right) }
      if right.is_empty() { return sift_whole_name(number, left) }

      // Further along the row, a dash or a number begins a note.
      unmarked = if min(given, family) == 0 { without_marker(left) } else { left }
      order: Order = if given < family { :given_first } else { :family_first }
      child = entry.parse_columns(unmarked, right, order)
      if child.words.is_empty() { return Sifted {} }
      Sifted { rows: [Row { line_number: number, source, entry: child }] }
    }
  }
}

fn sift_whole_name(number: Int, cell: Str) -> Sifted {
  sifting.sift([Line { number, source: cell, content: without_marker(cell), is_item: true }])
}

fn without_marker(cell: Str) -> Str {
  if lines.read_line(1, cell) is some(line) { line.content } else { "" }
}

fn with_rest_of_row(named: Row, source: Str, row: Cells, above: Headings) -> Row {
  var child = named
  child.source = source
  child.cells = above.pair_with(row)
  if above.middle is some(column) { child.middle_cell = row.text_at(column) }
  if above.nickname is some(column) and not row.text_at(column).is_empty() {
    child.entry.nickname = row.text_at(column)
  }

  if not fits(row, above, named.entry) { child.entry.concerns.push(:row_does_not_fit) }
  child
}

fn fits(row: Cells, above: Headings, child: Entry) -> Bool {
  has_extra_cell = row.texts.find_last_where(text => not text.is_empty()) is some(last)
    and last >= above.texts.size
  is_half_filled = above.names is :given_and_family(_, _) and not child.is_by_columns()
  is_single_name = child.words.size == 1 and not child.concerns.has(:shared_line)
  not has_extra_cell and not row.has_unclosed_quote and (is_single_name or not is_half_filled)
}

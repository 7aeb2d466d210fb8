// Finds a paste's heading rows, and the rows under each.

import ./cells { Cells, Separator }
import ./spelling

// The positions of the columns that a name is read from.
pub type NameColumns = given_and_family(Size, Size) | whole(Size)

pub data Headings {
  separator: Separator,
  // How many bars the heading row has, if they separate its cells and it doesn't begin with one.
  bars_if_open: Int?,
  // As they were written.
  texts: List<Text>,
  names: NameColumns,
  middle: Size?,
  nickname: Size?,
}

// Returns none unless the line is a row under these headings.
fn Headings.split(self, line: Str) -> Cells? {
  match @bars_if_open {
    some(bars) => cells.split_open_row(line, bars)
    none => cells.split(line, @separator)
  }
}

type Kind = given | family | middle | nickname | whole

table kind_named(key: Str) -> Kind? {
  "first" or "firstname" or "givenname"        => :given
  "last" or "lastname" or "familyname" or "surname" => :family
  "middle" or "middlename" or "mi"             => :middle
  "nickname" or "preferredname" or "goesby"    => :nickname
  "name" or "fullname" or "student" or "pupil" => :whole
  else                                         => none
}

fn kind_of(heading: Str) -> Kind? {
  key = key_of(heading)
  kind_named(key) else kind_named((try key.strip_prefix("student")).trim_prefix("'s"))
}

fn key_of(heading: Str) -> Text {
  var key = ""
  for c in heading.chars {
    if c is '.' | '_' or spelling.is_padding(c) { continue }
    key.push_char(if spelling.is_apostrophe(c) { '\'' } else { c.lower_ascii() })
  }

  key
}

// Returns none unless the line is a heading row.
pub fn read(line: Str) -> Headings? {
  claim if result is some(found) {
    cells.split(line, found.separator) is some(row) and row.texts == found.texts
  }

  claim if cells.has_no_separator(line) { result is none }

  separator = cells.separator_of(line)
  texts = (try cells.split(line, separator)).texts
  kinds = texts.map(text => kind_of(text))
  names: NameColumns = match (kinds.find(:given), kinds.find(:family)) {
    (some(given), some(family)) => :given_and_family(given, family)
    (none, none) => :whole(try kinds.find(:whole))
    else => return none
  }

  Headings {
    separator,
    bars_if_open: cells.count_bars_if_open(line, separator),
    texts,
    names,
    middle: kinds.find(:middle),
    nickname: kinds.find(:nickname),
  }
}

fn NameColumns.has(self, column: Size) -> Bool {
  match self {
    :given_and_family(given, family) => column == given or column == family
    :whole(whole) => column == whole
  }
}

pub data Cell {
  // As it was written, or empty for a cell beyond the last heading.
  heading: Text,
  text: Text,
  // Its column is one that the name or the nickname is read from.
  is_name: Bool,
}

// Returns a cell for each heading, and then the filled ones beyond the last.
pub fn Headings.pair_with(self, row: Cells) -> List<Cell> {
  claim are_paired(result, @texts, row.texts)

  var paired = List.filled_by(@texts.size, column => Cell {
    heading: @texts[column],
    text: row.text_at(column),
    is_name: @names.has(column) or @middle == column or @nickname == column,
  })

  for text in filled_beyond(row.texts, @texts.size) {
    paired.push(Cell { heading: "", text, is_name: false })
  }

  paired
}

pub fn filled_beyond(texts: [Text], size: Size) -> List<Text> {
  texts[min(size, texts.size)..].filter(text => not text.is_empty())
}

pub spec fn are_paired(paired: [Cell], heading_texts: [Text], texts: [Text]) -> Bool {
  opaque

  extra = texts[min(heading_texts.size, texts.size)..].filter(text => not text.is_empty())
  paired.size == heading_texts.size + extra.size and every at, cell in paired {
    if at >= heading_texts.size {
      cell.heading == "" and cell.text == extra[at - heading_texts.size]
    } else {
      cell.heading == heading_texts[at]
        and if at < texts.size { cell.text == texts[at] } else { cell.text == "" }
    }
  }
}

pub type Role =
  | outside
  | heading(Headings)
  // With the position of the heading row that it's under.
  | row(Cells, Size)

// These are the cells of the line at this position, or there are none if it isn't a row.
pub spec fn are_cells_of(paired: [Cell], roles: [Role], at: Int) -> Bool {
  if roles.get(at) is some(:row(row, heading_at)) {
    roles.get(heading_at) is some(:heading(above)) and are_paired(paired, above.texts, row.texts)
  } else {
    paired.is_empty()
  }
}

// Returns each line's role, in the same order.
pub fn roles_of(sources: [Str]) -> List<Role> {
  claim result.size == sources.size

  // A row has its own line's cells, and is under the nearest heading row above it.
  claim every at, role in result {
    if role is :row(row, heading_at) {
      heading_at < at
        and result[heading_at] is :heading(above)
        and above.split(sources[at]) == row
        and row.are_in(sources[at])
        and has_no_heading_between(result, heading_at, at)
    }
  }

  // Every line that the nearest heading row's separator splits is in a table.
  claim every at in 0..result.size, heading_at in 0..at {
    if result[at] is :outside
        and result[heading_at] is :heading(above)
        and has_no_heading_between(result, heading_at, at) {
      above.split(sources[at]) is none
    }
  }

  claim every at, role in result {
    if role is :heading(found) { read(sources[at]) == found }
  }

  claim every at, source in sources {
    if cells.has_no_separator(source) { result[at] is :outside }
  }

  var roles = List<Role>(), latest: Size = 0
  for at, source in sources {
    invariant latest <= at and has_no_heading_between(roles, latest, at)
    invariant latest == 0 or roles.get(latest) is some(:heading(_))

    found = read(source)
    if roles.get(latest) is some(:heading(above))
        and above.split(source) is some(row)
        and not (found is some(next) and next.interrupts(above, row)) {
      roles.push(:row(row, latest))
    } else if found is some(next) {
      roles.push(:heading(next))
      latest = at
    } else {
      roles.push(:outside)
    }
  }

  roles
}

spec fn has_no_heading_between(roles: [Role], first: Int, last: Int) -> Bool {
  every at in first + 1..last { roles.get(at) is not some(:heading(_)) }
}

// Reports whether these headings start a new table, though their line is also a row under `above`.
// In "Emma,Smith,Student", the last cell only says what Emma is.
fn Headings.interrupts(self, above: Headings, row: Cells) -> Bool {
  if @names is :given_and_family(_, _) { return true }
  for column, text in row.texts {
    if above.names.has(column) and says_pupil(text) { return true }
  }

  @texts.any(text => kind_of(text) is some(:whole) and not says_pupil(text))
}

fn says_pupil(cell: Str) -> Bool { key_of(cell) is "student" | "pupil" }

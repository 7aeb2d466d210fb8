// Finds a paste's heading rows, and the rows under each.

import ./cells { Cells, Separator }
import ./spelling

// The positions of the columns that a name is read from.
pub type NameColumns = given_and_family(Size, Size) | whole(Size)

pub data Headings {
  separator: Separator,
  // As they were written.
  texts: List<Text>,
  names: NameColumns,
  middle: Size?,
  nickname: Size?,
}

type Kind = given | family | middle | nickname | whole

table kind_named(key: Str) -> Kind? {
  "first" or "firstname" or "givenname"        => :given
  "last" or "lastname" or "familyname" or "surname" => :family
  "middle" or "middlename" or "mi"             => :middle
  "nickname" or "preferredname" or "goesby"    => :nickname
  "name" or "fullname" or "student" or "pupil" => :whole
  else                                         => none
}

fn kind_of(heading: Str) -> Kind? {
  key = key_of(heading)
  kind_named(key) else kind_named((try key.strip_prefix("student")).trim_prefix("'s"))
}

fn key_of(heading: Str) -> Text {
  var key = ""
  for c in heading.chars {
    if c is '.' | '_' or spelling.is_padding(c) { continue }
    key.push_char(if spelling.is_apostrophe(c) { '\'' } else { c.lower_ascii() })
  }

  key
}

// Returns none unless the line is a heading row.
pub fn read(line: Str) -> Headings? {
  separator = cells.separator_of(line)
  texts = (try cells.split(line, separator)).texts
  kinds = texts.map(text => kind_of(text))
  names: NameColumns = match (kinds.find(:given), kinds.find(:family)) {
    (some(given), some(family)) => :given_and_family(given, family)
    (none, none) => :whole(try kinds.find(:whole))
    else => return none
  }

  Headings { separator, texts, names, middle: kinds.find(:middle), nickname: kinds.find(:nickname) }
}

fn NameColumns.has(self, column: Size) -> Bool {
  match self {
    :given_and_family(given, family) => column == given or column == family
    :whole(whole) => column == whole
  }
}

pub data Cell {
  // As it was written, or empty for a cell beyond the last heading.
  heading: Text,
  text: Text,
  // Its column is one that the name or the nickname is read from.
  is_name: Bool,
}

// Returns a cell for each heading, and then the filled ones beyond the last.
pub fn Headings.pair_with(self, row: Cells) -> List<Cell> {
  var paired = List.filled_by(@texts.size, column => Cell {
    heading: @texts[column],
    text: row.text_at(column),
    is_name: @names.has(column) or @middle == column or @nickname == column,
  })

  for column in @texts.size..row.texts.size {
    text = row.texts[column]
    if not text.is_empty() { paired.push(Cell { heading: "", text, is_name: false }) }
  }

  paired
}

pub type Role =
  | outside
  | heading(Headings)
  // With the position of the heading row that it's under.
  | row(Cells, Size)

// Returns each line's role, in the same order.
pub fn roles_of(sources: [Str]) -> List<Role> {
  var roles = List<Role>(), latest: Size = 0
  for at, source in sources {
    found = read(source)
    if roles.get(latest) is some(:heading(above))
        and cells.split(source, above.separator) is some(row)
        and not (found is some(next) and next.interrupts(above, row)) {
      roles.push(:row(row, latest))
    } else if found is some(next) {
      roles.push(:heading(next))
      latest = at
    } else {
      roles.push(:outside)
    }
  }

  roles
}

// Reports whether these headings start a new table, though their line is also a row under `above`.
// In "Emma,Smith,Student", the last cell only says what Emma is.
fn Headings.interrupts(self, above: Headings, row: Cells) -> Bool {
  if @names is :given_and_family(_, _) { return true }
  for column, text in row.texts {
    if above.names.has(column) and says_pupil(text) { return true }
  }

  @texts.any(text => kind_of(text) is some(:whole) and not says_pupil(text))
}

fn says_pupil(cell: Str) -> Bool { key_of(cell) is "student" | "pupil" }

import /classlist { read_list, read_table }
import ./answer { ClassList, Pupil }
import ./helpers { cubbies, letters, names_and_labels, skipped_numbers, typed }
import ./labels { Name }
import ./pattern { Pattern }
import ./samples { Pick }

fn pasted(text: Str, known: [Text] = []) -> ClassList { read_table(typed(text), known) }

fn cells_of(child: Pupil) -> List<Text> { child.cells.map(cell => "{cell.heading}={cell.text}") }

test "names outside a table are flagged, and labels cover the whole paste" {
  text = "Hi Dana, / First,Last / Emma,Smith / Liam,Wishes / Stone, Emma / Thanks, / Pat"
  list = pasted(text)
  expect cubbies(list)
    == ["Emma Sm.", "Liam", "Emma St. !may_not_be_pupil", "Pat !may_not_be_pupil"]
  expect list.pupils.map(child => child.cells.size) == [2, 2, 0, 0]
  expect skipped_numbers(list) == [1, 2, 6]
  expect read_list(typed(text), []).pupils[0].label == "Smith"
}

test "a whole-name column is read by the pattern, and the teacher's isn't read" {
  list = pasted(
    [
      "Teacher,Student Name,Notes",
      `"Jones, Pat","Hall, Robert ""Bobby""","nuts, eggs"`,
      "Jones,SATO Ken, / Jones,LI Wei, / Jones,Mori Aoi,bus 12 / Jones,,left",
    ].join("\n")
  )
  expect list.pattern == Pattern { order: :family_first, support: :clear }
  expect cubbies(list) == ["Robert", "Ken", "Wei", "Aoi"]
  expect list.pupils.all(child => child.notes.is_empty())
  expect list.pupils[0].nickname == "Bobby"
  expect cells_of(list.pupils[0])
    == ["Teacher=Jones, Pat", `Student Name=Hall, Robert "Bobby"`, "Notes=nuts, eggs"]
  expect skipped_numbers(list) == [1, 6]
}

test "each table is read by its own headings" {
  list = pasted(
    "Room 12 / First→Last→Role / Emma→Smith→Student / Room 14 / LAST_NAME,FIRST_NAME / Stone,Emma"
  )
  expect cubbies(list) == ["Emma Sm.", "Emma St."]
  expect list.pupils.map(child => child.order) == [:given_first, :family_first]
  expect list.pupils.all(child => child.basis is :columns)
  expect cells_of(list.pupils[1]) == ["LAST_NAME=Stone", "FIRST_NAME=Emma"]
  expect skipped_numbers(list) == [1, 2, 4, 5]
}

test "a whole name keeps its flags, and its row's number" {
  list = pasted("Student #→Name / 1041→Emma Smith / 1042→Ana Paz Soto / 1043→Dewi")
  expect list.pattern == Pattern { order: :given_first, support: :assumed }
  expect cubbies(list) == ["Emma", "Ana Paz !uncertain_split", "Dewi"]
  expect list.pupils.map(child => cells_of(child)[0])
    == ["Student #=1041", "Student #=1042", "Student #=1043"]
}

test "a paste with no heading row is read as a list" {
  text = each(
    "Last Name, First Name / Smith Emma / Stone, Liam",
    "Emma→Smith / Liam→Stone",
    "Name→Surname / Emma→Smith",
  )
  expect pasted(text) == read_list(typed(text), [])
  expect pasted(text).pupils.all(child => child.cells.is_empty())
}

// These can't make a heading row.
const scraps: List<Text> = [
  "Zoë", "LEE", "Paz", "de", "Jr.", "F.", "new", "IEP", "Class", "Thanks", "Family Forename", "7",
  " ", " ", " ", "\n", "\t", "|", ",", ";", ":", "-", "(", ")", "\"", ">",
]

type Scrap = Int where 0 <= it < 26
type Jumble = List<Scrap> where it.size <= 40

fn jumbled(picks: Jumble) -> Text { picks.map(pick => scraps[pick]).join("") }

test "any paste with no heading row gets the same answer both ways" (picks: Jumble) {
  expect pasted(jumbled(picks), ["Paz"]) == read_list(jumbled(picks), ["Paz"])
}

test "a table with no pupils changes nothing about the other lines" (picks: Jumble) {
  alone = read_list(jumbled(picks), ["Paz"])
  list = pasted("{jumbled(picks)} / ID→Last→First / a. 1→→ / b. 2→-→- / c. Last, First→", ["Paz"])
  expect list.pupils == alone.pupils and list.pattern == alone.pattern
  expect list.skipped.size == alone.skipped.size + 4
}

test "a row without a name is skipped whole, unless it's blank" {
  list = pasted("Name→First→Last / Emma Smith→→ / →→ / →Room 14 / →-→- / →>")
  expect list.pupils == []
  expect skipped_numbers(list) == [1, 2, 4, 5]
  expect list.skipped[2].source == "\tRoom 14"
}

test "a row's number or bullet isn't a part of its name" {
  list = pasted("First→Last / 1. Emma→Smith / * Liam→Stone / Sari→- new")
  expect cubbies(list) == ["Emma", "Liam", "Sari"]
  expect list.pupils.map(child => child.notes.join("")) == ["", "", "new"]
  expect list.pupils[2].name == Name { given: "Sari" }
}

test "initials in cells aren't lettering, even if they run A, B, C" {
  expect names_and_labels(pasted("Name→Bus / A. Lee→1 / B. Fox→2 / C. Ray→3"))
    == ["A./Lee=A.", "B./Fox=B.", "C./Ray=C."]
}

test "two name columns decide, whichever names are known" {
  list = pasted(
    """
      Student ID→Last Name→First Name→Preferred Name→Parent First Name
      101→Hall→Robert (Rob)→Bobby→Pat
      102→Paz Soto→Mary Ann→→Jo
      103→New→Anna
      104→→Sari→→Dewi
      105→King Jr.→Marcus T. (peanut allergy)
      """,
    ["Robert", "Anna"],
  )
  expect skipped_numbers(list) == [1]
  expect cubbies(list) == ["Robert", "Mary Ann", "Anna", "Sari", "Marcus"]
  expect list.pupils.map(child => child.name.family) == ["Hall", "Paz Soto", "New", "", "King"]
  expect list.pupils.map(child => child.nickname) == ["Bobby", "", "", "", ""]
  expect list.pupils[4].name
    == Name { given: "Marcus", middle: "T.", family: "King", suffix: "Jr." }
  expect list.pupils.map(child => child.notes.join("/")) == ["", "", "", "", "peanut allergy"]
  for child in list.pupils {
    expect (child.order is :family_first and child.basis is :columns) == (child.label != "Sari")
    expect child.cells.map(cell => cell.is_name) == [false, true, true, true, false]
  }

  expect cells_of(list.pupils[2]) == [
    "Student ID=103", "Last Name=New", "First Name=Anna", "Preferred Name=", "Parent First Name=",
  ]
}

test "a middle cell tells namesakes apart, in a table that an email quotes" {
  list = pasted("""
    > | First | MI | Last |
    > |---|---|---|
    > | John | F. | Hall |
    > | John | G. | Hall |
    > | José | | Paz |
    > | Jose | | PAZ |
    """)
  expect skipped_numbers(list) == [1, 2]
  expect list.pupils.all(child => child.cells.size == 3)
  expect cubbies(list)
    == ["John F. Hall", "John G. Hall", "José Paz !same_name", "Jose PAZ !same_name"]
}

test "only a filled middle or nickname cell replaces what the name gave" {
  (headings, name) = each(
    ("Name", "Robert F. Hall (Rob)"),
    ("First→Last", "Robert F. (Rob)→Hall"),
    ("First→Last", "→Hall, Robert F. (Rob)"),
  )
  list = pasted("{headings}→Middle→Goes By / {name}→Lee Roy / {name}→→Bobby")
  expect list.pupils.map(child => "{child.name.full()}: {child.nickname}")
    == ["Robert Lee Roy Hall: Rob", "Robert F. Hall: Bobby"]
}

test "a note on a middle cell's hyphen is flagged, after the row's flags and before the label's" {
  list = pasted("Name→Middle / Smith, Emma J.→Rose-IEP→late / Emma Smith→Rose-IEP")
  expect list.pupils.map(child => child.name.middle) == ["Rose-IEP", "Rose-IEP"]
  expect cubbies(list) == [
    "Emma Rose-IEP Smith !row_does_not_fit !unclear_note !same_name",
    "Emma Rose-IEP Smith !unclear_note !same_name",
  ]
}

test "a row that doesn't fit its headings is flagged, and keeps its cells" {
  list = pasted(
    `First→Last→Bus / Emma→Smith→12→late / Stone, Liam→→4 / Ava→Cole→"7 / →Sari→9 / Bo→Fox→3→→`
  )
  expect cubbies(list)
    == ["Emma !row_does_not_fit", "Liam !row_does_not_fit", "Ava !row_does_not_fit", "Sari", "Bo"]
  expect list.pupils.map(child => cells_of(child)[2..].join(" "))
    == ["Bus=12 =late", "Bus=4", `Bus="7`, "Bus=9", "Bus=3"]
  expect list.pupils[1].name.family == "Stone" and list.pupils[1].basis is :comma
}

test "a cell under an empty heading isn't an extra one" {
  list = pasted("First,Last, / Emma,Smith,late / Bo,Fox,,late")
  expect cubbies(list) == ["Emma", "Bo !row_does_not_fit"]
  expect cells_of(list.pupils[0]) == ["First=Emma", "Last=Smith", "=late"]
  expect cells_of(list.pupils[1]) == ["First=Bo", "Last=Fox", "=", "=late"]
}

test "one filled name cell only fits if it holds a single name" {
  expect cubbies(pasted("First→Last / Sari (new)→")) == ["Sari"]
  cell = each("Emma Smith", "Ann Lee, Bo Fox, Sari, Cy Ray")
  pupils = pasted("First→Last / {cell}→").pupils
  expect not pupils.is_empty() and pupils.all(child => child.concerns.has(:row_does_not_fit))
}

const given_cells: List<Text> = [
  "Zoë", "Mary Ann", "TAYLOR", "New", "Dear", "ana luz", "Ava GATE", "JR",
]

const family_cells: List<Text> = [
  "O’Neil", "Paz Soto", "de la CRUZ", "Wishes", "List", "New Male", "Ray-Fox", "王",
]

const other_cells: List<Text> = [
  "",
  "",
  "Student",
  "Jones, Pat",
  `5" (tall)`,
  "a|b\tc",
  "IEP - Bo Fox",
  "Last First",
]

data DrawnRow { given: Pick, family: Pick, others: [Pick; 2], has_outer_bars: Bool }

type DrawnRows = List<DrawnRow> where it.size <= 5

// The columns stand in the order of their ranks. Where the heading row has no outer bars, a row may
// still have them.
data DrawnTable {
  separator: cells.Separator,
  ranks: [Pick; 4],
  is_in_reply: Bool,
  has_outer_bars: Bool,
  rows: DrawnRows,
}

type DrawnTables = List<DrawnTable> where it.size <= 3

fn DrawnTable.arrange(self, texts: [Text]) -> List<Text> {
  [0, 1, 2, 3].sorted_by(column => @ranks[column]).map(column => texts[column])
}

fn DrawnTable.write(self, texts: [Text], has_outer_bars: Bool = false) -> Text {
  quoted = texts.map(text => if text.bytes.any(byte => byte is '\t' | '|' | ',' | '"') {
    "\"{text.replace(`"`, `""`)}\""
  } else {
    text
  })

  line = match @separator {
    :tab => quoted.join("\t")
    :bar if @has_outer_bars or has_outer_bars => "| {quoted.join(" | ")} |"
    :bar => quoted.join(" | ")
    :comma => quoted.join(",")
  }

  if @is_in_reply { "> {line}" } else { line }
}

test "tables that are written out read back with every name and cell" (drawn: DrawnTables) {
  var sources = List<Text>(), expected = List<(Int, Name, Order, List<Text>)>()
  for sheet in drawn {
    heading_texts = sheet.arrange(["First Name", "Surname", "Teacher", "Notes, if any"])
    is_given_first =
      (heading_texts.find("First Name") else 0) < (heading_texts.find("Surname") else 0)
    sources.push(sheet.write(heading_texts))
    for row in sheet.rows {
      name = Name { given: given_cells[row.given], family: family_cells[row.family] }
      texts = sheet.arrange([
        name.given,
        name.family,
        other_cells[row.others[0]],
        other_cells[row.others[1]],
      ])
      sources.push(sheet.write(texts, row.has_outer_bars))
      paired = List.filled_by(4, column => "{heading_texts[column]}={texts[column]}")
      expected.push(
        (sources.size, name, if is_given_first { :given_first } else { :family_first }, paired)
      )
    }
  }

  list = read_table(sources.join("\r\n"), given_cells)
  expect list.pupils.map(child => (child.line_number, child.name, child.order, cells_of(child)))
    == expected
  expect list.skipped.size == drawn.size
  expect list.pattern == Pattern { order: :given_first, support: :assumed }
  for child in list.pupils {
    expect child.source == sources[child.line_number - 1] and child.basis is :columns
    expect child.nickname == "" and child.notes == []
    expect child.concerns.all(doubt => doubt is :same_name)
  }
}

const whole_cells: List<Text> = [
  "Sari",
  "Mori Aoi",
  "SATO Ken",
  "Wei LI",
  "Paz Ana",
  "Ana Paz Soto",
  "Stone, Liam",
  "Noah Lee RSP",
  `Robert "Bobby" Hall Jr. (new)`,
  "IEP - Bo Fox",
  "Ann Lee; Cy Ray",
  "Dear Anna",
  "Class List",
  "Last Name, First Name",
  "First/Last",
  "Sent from Ohio",
]

type WholeCell = Int where 0 <= it < 16
type WholeCells = List<(WholeCell, Jumble?)> where it.size <= 8

test "whole names are read as numbered lines are, whatever else is in the paste" (
  picks: WholeCells,
  other: Pick,
) {
  var numbered = "", sheet = "Other,Name"
  for (pick, end) in picks {
    cell = "{whole_cells[pick]} {jumbled(end else [])}".replace("\n", " ")
    numbered.add("\n1. {cell}")
    sheet.add("\n\"{other_cells[other].replace(`"`, `""`)}\",\"{cell.replace(`"`, `""`)}\"")
  }

  expected = read_list(numbered, ["Paz"])
  for after in ["", "\nLast,First" + "\nLI,Wei".repeat(20)] {
    list = read_table(sheet + after, ["Paz"])
    expect list.pattern == expected.pattern
    expect list.pupils.filter(child => child.basis is not :columns).map(without_context)
      == expected.pupils.map(without_context)
  }
}

// Leaves out what comes from the rest of the row, and from the child's classmates.
fn without_context(child: Pupil) -> Pupil {
  concerns = child.concerns.filter(doubt => doubt is not :same_name)
  Pupil { ..child, source: "", cells: [], label: "", concerns }
}

test "a tag is skipped in a cell, and children who share one each get the row's cells" {
  list = pasted("Name→Bus / IEP - Bo Fox→3 / Ann Lee; Cy Lee→4")
  expect cubbies(list) == ["Bo !may_not_be_pupil", "Ann !shared_line", "Cy !shared_line"]
  expect list.skipped.map(line => line.source) == ["Name\tBus", "IEP"]
  expect list.pupils.map(child => child.source)
    == ["IEP - Bo Fox\t3", "Ann Lee; Cy Lee\t4", "Ann Lee; Cy Lee\t4"]
  expect list.pupils.map(child => cells_of(child)[1]) == ["Bus=3", "Bus=4", "Bus=4"]
}

test "a middle cell is in its record's source, even where children share a row" {
  pupils = pasted("Name→Middle / Ann Lee; Cy Lee→Rose").pupils
  expect pupils.size == 2
  expect pupils.all(child => child.name.middle == "Rose" and child.source.contains("Rose"))
}

test "a signature doesn't turn a table around" {
  list = pasted("Name→Bus / Emma Smith→3 / Liam Stone→4 / ESL Coordinator / PTA Secretary")
  expect cubbies(list)[..2] == ["Emma", "Liam"]
}

test "a line below a table can give the order of the names outside it" {
  list = pasted("First→Last / Emma→Smith / Legal Last Name, Legal First Name / Stone Liam")
  expect skipped_numbers(list) == [1, 3]
  expect list.pattern == Pattern { order: :family_first, support: :weak }
  expect names_and_labels(list)
    == ["Emma/Smith=Emma", "Liam/Stone=Liam !may_not_be_pupil !order_guessed"]
  expect list.pupils[1].cells == []
}

test "a few known family names don't quietly turn a table around" {
  list = pasted("Name→Bus / Mason Brown→ / Henry Fox→ / Ava Cole→ / Mia Chen→ / Bo Ray→", [
    "Mason", "Henry",
  ])
  expect list.pupils.size == 5 and list.pupils.all(child => child.concerns == [:order_guessed])
}

test "an empty first cell doesn't shift a row with bars" {
  list =
    pasted("ID|First|Last|Bus / 7|Liam|Stone|Red / |Emma|Smith|Blue / |Ava|Cole| / |9|Bo|Fox|Red|")
  expect cubbies(list) == ["Liam", "Emma", "Ava", "Bo"]
  expect list.pupils.map(child => child.name.family) == ["Stone", "Smith", "Cole", "Fox"]
  expect list.pupils.map(child => cells_of(child).join(" ")) == [
    "ID=7 First=Liam Last=Stone Bus=Red",
    "ID= First=Emma Last=Smith Bus=Blue",
    "ID= First=Ava Last=Cole Bus=",
    "ID=9 First=Bo Last=Fox Bus=Red",
  ]
}

test "a first cell may be an empty name cell, or be inside outer bars" {
  (text, name, row) = each(
    ("Last|First|Bus / |Sari|Blue", Name { given: "Sari" }, "Last= First=Sari Bus=Blue"),
    ("Last|First / |Sari", Name { given: "Sari" }, "Last= First=Sari"),
    (
      "| ID | First | Last | / | | Emma | Smith |",
      Name { given: "Emma", family: "Smith" },
      "ID= First=Emma Last=Smith",
    ),
  )
  [child] = pasted(text).pupils else panic("one record")
  expect child.name == name and cells_of(child).join(" ") == row and child.concerns == []
}

test "a jumbled row keeps every letter in its cells, and only its name cells give its name" (
  rows: [Jumble; 3],
) {
  for heading_texts in ["Last\tFirst", "First|Bus|Last", "Bus,Name"] {
    text = "{heading_texts}\n{rows.map(picks => jumbled(picks)).join("\n")}"
    for child in read_table(text, ["Paz"]).pupils.filter(each => not each.cells.is_empty()) {
      expect not child.name.given.is_empty()
      expect letters(child.cells.map(cell => cell.text).join(""))
        == letters(text.lines()[child.line_number - 1])
      named = child.cells.filter(cell => cell.is_name)
      expect child.name.full().split(' ').all(word => named.any(cell => cell.text.contains(word)))
    }
  }
}

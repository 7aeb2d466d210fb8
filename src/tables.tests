import /classlist { ClassList, Pupil, read_list, read_table }
import ./labels { Name }
import ./pattern { Pattern }

// Reads a paste that's written as in the tickets, with a slash between lines and an arrow for a
// tab.
fn pasted(text: Str, known: [Text] = []) -> ClassList { read_table(typed(text), known) }

fn typed(text: Str) -> Text { text.replace(" / ", "\n").replace("→", "\t") }

// Shows each pupil's label, and then any concerns.
fn cubbies(list: ClassList) -> List<Text> {
  list.pupils.map(child => child.label + child.concerns.map(doubt => " !{doubt.name}").join(""))
}

fn cells_of(child: Pupil) -> List<Text> { child.cells.map(cell => "{cell.heading}={cell.text}") }

fn skipped_numbers(list: ClassList) -> List<Int> { list.skipped.map(line => line.line_number) }

test "names outside a table are flagged, and labels cover the whole paste" {
  text = "Hi Dana, / First,Last / Emma,Smith / Liam,Wishes / Stone, Emma / Thanks, / Pat"
  list = pasted(text)
  expect cubbies(list)
    == ["Emma Sm.", "Liam", "Emma St. !may_not_be_pupil", "Pat !may_not_be_pupil"]
  expect list.pupils.map(child => child.cells.size) == [2, 2, 0, 0]
  expect skipped_numbers(list) == [1, 2, 6]
  expect read_list(typed(text), []).pupils[0].label == "Smith"
}

test "a whole-name column is read by the pattern, and the teacher's isn't read" {
  list = pasted(
    [
      "Teacher,Student Name,Notes",
      `"Jones, Pat","Hall, Robert ""Bobby""","nuts, eggs"`,
      "Jones,SATO Ken, / Jones,LI Wei, / Jones,Mori Aoi,bus 12 / Jones,,left",
    ].join("\n")
  )
  expect list.pattern == Pattern { order: :family_first, support: :clear }
  expect cubbies(list) == ["Robert", "Ken", "Wei", "Aoi"]
  expect list.pupils.all(child => child.notes.is_empty())
  expect list.pupils[0].nickname == "Bobby"
  expect cells_of(list.pupils[0])
    == ["Teacher=Jones, Pat", `Student Name=Hall, Robert "Bobby"`, "Notes=nuts, eggs"]
  expect skipped_numbers(list) == [1, 6]
}

test "each table is read by its own headings" {
  list = pasted(
    "Room 12 / First→Last→Role / Emma→Smith→Student / Room 14 / LAST_NAME,FIRST_NAME / Stone,Emma"
  )
  expect cubbies(list) == ["Emma Sm.", "Emma St."]
  expect list.pupils.map(child => child.order) == [:given_first, :family_first]
  expect list.pupils.all(child => child.basis is :columns)
  expect cells_of(list.pupils[1]) == ["LAST_NAME=Stone", "FIRST_NAME=Emma"]
  expect skipped_numbers(list) == [1, 2, 4, 5]
}

test "a whole name keeps its flags, and its row's number" {
  list = pasted("Student #→Name / 1041→Emma Smith / 1042→Ana Paz Soto / 1043→Dewi")
  expect list.pattern == Pattern { order: :given_first, support: :assumed }
  expect cubbies(list) == ["Emma", "Ana Paz !uncertain_split", "Dewi"]
  expect list.pupils.map(child => cells_of(child)[0])
    == ["Student #=1041", "Student #=1042", "Student #=1043"]
}

test "a paste with no heading row is read as a list" {
  text = each(
    "Last Name, First Name / Smith Emma / Stone, Liam",
    "Emma→Smith / Liam→Stone",
    "Name→Surname / Emma→Smith",
  )
  expect pasted(text) == read_list(typed(text), [])
  expect pasted(text).pupils.all(child => child.cells.is_empty())
}

// These can't make a heading row.
const scraps: List<Text> = [
  "Zoë", "LEE", "Paz", "de", "Jr.", "F.", "new", "IEP", "Class", "Thanks", "Family Forename", "7",
  " ", " ", " ", "\n", "\t", "|", ",", ";", ":", "-", "(", ")", "\"", ">",
]

type Scrap = Int where 0 <= it < 26
type Jumble = List<Scrap> where it.size <= 40

fn jumbled(picks: Jumble) -> Text { picks.map(pick => scraps[pick]).join("") }

test "any paste with no heading row gets the same answer both ways" (picks: Jumble) {
  expect pasted(jumbled(picks), ["Paz"]) == read_list(jumbled(picks), ["Paz"])
}

test "a table with no pupils changes nothing about the other lines" (picks: Jumble) {
  alone = read_list(jumbled(picks), ["Paz"])
  list = pasted("{jumbled(picks)} / ID→Last→First / a. 1→→ / b. 2→-→- / c. Last, First→", ["Paz"])
  expect list.pupils == alone.pupils and list.pattern == alone.pattern
  expect list.skipped.size == alone.skipped.size + 4
}

test "a row without a name is skipped whole, unless it's blank" {
  list = pasted("Name→First→Last / Emma Smith→→ / →→ / →Room 14 / →-→- / →>")
  expect list.pupils == []
  expect skipped_numbers(list) == [1, 2, 4, 5]
  expect list.skipped[2].source == "\tRoom 14"
}

test "a row's number or bullet isn't a part of its name" {
  list = pasted("First→Last / 1. Emma→Smith / * Liam→Stone / Sari→- new")
  expect cubbies(list) == ["Emma", "Liam", "Sari"]
  expect list.pupils.map(child => child.notes.join("")) == ["", "", "new"]
  expect list.pupils[2].name == Name { given: "Sari" }
}

test "two name columns decide, whichever names are known" {
  list = pasted(
    """
      Student ID→Last Name→First Name→Preferred Name→Parent First Name
      101→Hall→Robert (Rob)→Bobby→Pat
      102→Paz Soto→Mary Ann→→Jo
      103→New→Anna
      104→→Sari→→Dewi
      105→King Jr.→Marcus T. (peanut allergy)
      """,
    ["Robert", "Anna"],
  )
  expect skipped_numbers(list) == [1]
  expect cubbies(list) == ["Robert", "Mary Ann", "Anna", "Sari", "Marcus"]
  expect list.pupils.map(child => child.name.family) == ["Hall", "Paz Soto", "New", "", "King"]
  expect list.pupils.map(child => child.nickname) == ["Bobby", "", "", "", ""]
  expect list.pupils[4].name
    == Name { given: "Marcus", middle: "T.", family: "King", suffix: "Jr." }
  expect list.pupils.map(child => child.notes.join("/")) == ["", "", "", "", "peanut allergy"]
  for child in list.pupils {
    expect (child.order is :family_first and child.basis is :columns) == (child.label != "Sari")
    expect child.cells.map(cell => cell.is_name) == [false, true, true, true, false]
  }

  expect cells_of(list.pupils[2]) == [
    "Student ID=103", "Last Name=New", "First Name=Anna", "Preferred Name=", "Parent First Name=",
  ]
}

test "a middle cell tells namesakes apart, in a table that an email quotes" {
  list = pasted("""
    > | First | MI | Last |
    > |---|---|---|
    > | John | F. | Hall |
    > | John | G. | Hall |
    > | José | | Paz |
    > | Jose | | PAZ |
    """)
  expect skipped_numbers(list) == [1, 2]
  expect list.pupils.all(child => child.cells.size == 3)
  expect cubbies(list)
    == ["John F. Hall", "John G. Hall", "José Paz !same_name", "Jose PAZ !same_name"]
}

test "only a filled middle or nickname cell replaces what the name gave" {
  (headings, name) = each(
    ("Name", "Robert F. Hall (Rob)"),
    ("First→Last", "Robert F. (Rob)→Hall"),
    ("First→Last", "→Hall, Robert F. (Rob)"),
  )
  list = pasted("{headings}→Middle→Goes By / {name}→Lee Roy / {name}→→Bobby")
  expect list.pupils.map(child => "{child.name.full()}: {child.nickname}")
    == ["Robert Lee Roy Hall: Rob", "Robert F. Hall: Bobby"]
}

test "a row that doesn't fit its headings is flagged, and keeps its cells" {
  list = pasted(
    `First→Last→Bus / Emma→Smith→12→late / Stone, Liam→→4 / Ava→Cole→"7 / →Sari→9 / Bo→Fox→3→→`
  )
  expect cubbies(list)
    == ["Emma !row_does_not_fit", "Liam !row_does_not_fit", "Ava !row_does_not_fit", "Sari", "Bo"]
  expect list.pupils.map(child => cells_of(child)[2..].join(" "))
    == ["Bus=12 =late", "Bus=4", `Bus="7`, "Bus=9", "Bus=3"]
  expect list.pupils[1].name.family == "Stone" and list.pupils[1].basis is :comma
}

test "one filled name cell only fits if it holds a single name" {
  expect cubbies(pasted("First→Last / Sari (new)→")) == ["Sari"]
  cell = each("Emma Smith", "Ann Lee, Bo Fox, Sari, Cy Ray")
  pupils = pasted("First→Last / {cell}→").pupils
  expect not pupils.is_empty() and pupils.all(child => child.concerns.has(:row_does_not_fit))
}

import /classlist { read_list }
import ./answer { Pupil }
import ./concern { Concern }
import ./helpers { cubbies, names_and_labels, read_both_ways, shown, skipped_numbers, typed }
import ./labels { Name }
import ./pattern { Pattern }
import ./samples { Child, Known, Pick, family_names }
import ./sifting { SkippedLine }

fn hint_in(line: Str) -> Text? {
  read(line).map(found => "{found.order.name}: {found.plain_form}")
}

test hint_in {
  "Last Name, First Name"                             => "family_first: Last Name, First Name"
  "ID,Child's legal first name,CHILD’S LEGAL SURNAME" => "given_first: ID,first name,SURNAME"
  "Élèves, FIRST GRADE (last name first)"             => "family_first: Élèves,  (last name first)"
  "First Grade Last,First Grade First"                => "family_first:  Last, First"
  "Last year's first grade"                           => none
  "Our last first grade"                              => none
  "Last year's first week"                            => none
  "Child's Last Name,Parent's First Name"             => none
  "Last Name,Legal First Name"                        => none
  "Legal Last Name,Legal Surname"                     => none
}

test "a column called First isn't ignored for one called Grade" {
  gap = each(",", ", ", "\t", " | ", "/", " - ", "-", `","`, "   ")
  expect read("Last{gap}First{gap}Grade")?.order == :family_first
}

test "a hint that puts family names first isn't ignored" {
  expect shown("Last Name\tFirst Name\nSmith\tEmma\nStone\tLiam")
    == ["Emma/Smith=Emma !order_guessed", "Liam/Stone=Liam !order_guessed"]
}

const family_terms: List<Text> = [
  "Last Name", "LAST", "Surname", "Family name", "LastName", "Student Last Name",
]

const given_terms: List<Text> = [
  "First Name", "FIRST", "Forename", "Given name", "FirstName", "Student First Name",
]

type Term = Int where 0 <= it < 6

test "a class is read in the order that its hint gives, whichever names are known" (
  children: List<Known>,
  terms: (Term, Term),
) {
  (family, given) = (family_terms[terms.0], given_terms[terms.1])
  rows = children.map(child => child.written.words().list().reversed().join("\t") + "\n").join("")
  for shape in ["{family}\t{given}", "#\t{family}, {given}\tDOB", "Room 12 ({family} / {given})"] {
    // A known name at one end still outranks the list, but then the line is flagged.
    for child in read_list("{shape}\n{rows}Webb\tLiam", ["Mason", "Taylor"]).pupils {
      expect child.order is :family_first or child.concerns.has(:against_pattern)
    }
  }

  expect shown("{given}\t{family}\nLiam\tWebb") == ["Liam/Webb=Liam"]
}

test "a line is only a hint if it names both parts, side by side" {
  expect shown("ID\tLast\tFirst\nSmith\tEmma")[1] == "Emma/Smith=Emma !order_guessed"
  line =
    each("Here is last year's first grade", "First Name, Last Name, First Language", "Last Name")
  expect shown("{line}\nEmma Smith") == ["Emma/Smith=Emma"]
}

test "a spreadsheet's class doesn't come out backwards with no flag" {
  hint = each("First,Last", "First Name,Last Name,Grade")
  text = "{hint}\nEmma,Smith\nLiam,Stone\nSari"
  expect shown(text)
    == ["Smith/Emma=Smith !order_guessed", "Stone/Liam=Stone !order_guessed", "Sari/=Sari"]
  expect read_list(text, []).skipped == [SkippedLine { line_number: 1, source: hint }]
}

test "a comma isn't doubted under any other hint" {
  hint = each("Last,First", "First Grade", "First Name", "Last,First,Family Doctor")
  expect shown("{hint}\nSmith,Emma\nStone,Liam") == ["Emma/Smith=Emma", "Liam/Stone=Liam"]
}

test "where hints disagree, family names come first and every comma is doubted" {
  text = typed("Last,First / Smith,Emma / Stone Liam")
  list = read_list("{text}\nFirst,Last", [])
  expect skipped_numbers(list) == [1, 4]
  expect list.pattern == Pattern { order: :family_first, support: :weak }
  expect cubbies(list) == ["Emma !order_guessed", "Liam !order_guessed"]
  expect cubbies(read_list(text, [])) == ["Emma", "Liam !order_guessed"]
}

test "a name's order is flagged just where its comma goes against the list's hint" (
  children: List<Child>,
  terms: (Term, Term),
  knows_families: Bool,
) {
  (family, given) = (family_terms[terms.0], given_terms[terms.1])
  known: List<Text> = if knows_families { family_names } else { [] }
  rows = children.map(child => "\n{child.written(:given_first)}").join("")
  bare = read_list(rows, known)
  doubted = bare.pupils.map(child => if child.basis is :comma {
    Pupil { ..child, concerns: [Concern.order_guessed] + child.concerns }
  } else {
    child
  })

  for shape in ["<1>,<2>", `"<1>","<2>"`, "<1>\t<2>", "#,<1>,<2>,DOB", "Room 12 (<1> / <2>)"] {
    list = read_list(shape.replace("<1>", given).replace("<2>", family) + rows, known)
    expect list.pupils == doubted and list.pattern == bare.pattern
    for child in read_list(
      shape.replace("<1>", family).replace("<2>", given) + rows,
      known,
    ).pupils {
      expect child.basis is not :comma or not child.concerns.has(:order_guessed)
    }
  }
}

test "a hint with other words in it still puts family names first" {
  text = each(
    "First grade list (last name first):\n1. Smith Emma\n2. Stone Liam",
    "First Grade - Last Name, First Name\n1. Smith Emma\n2. Stone Liam",
    "Legal Last Name\tLegal First Name\nSmith\tEmma\nStone\tLiam",
  )
  expect names_and_labels(read_both_ways(text))
    == ["Emma/Smith=Emma !order_guessed", "Liam/Stone=Liam !order_guessed"]
  list = read_list(text, [])
  expect list.pattern == Pattern { order: :family_first, support: :weak }
  expect list.skipped == [SkippedLine { line_number: 1, source: text.lines()[0] }]
  expect names_and_labels(read_both_ways("Last year's first grade:\nEmma Smith\nLiam Stone"))
    == ["Emma/Smith=Emma", "Liam/Stone=Liam"]
}

test "a hint with other words in it still puts commas in doubt" {
  expect names_and_labels(
    read_both_ways("Child's First Name,Child's Last Name\nEmma,Smith\nLiam,Stone")
  ) == ["Smith/Emma=Smith !order_guessed", "Stone/Liam=Stone !order_guessed"]
}

const qualifiers: List<Text> = [
  "Legal", "Child's", "Child’s legal", "Child's Legal", "Preferred", "Your scholar's", "Twin 1",
  "Élève",
]

const grades: List<Text> = [
  "",
  "",
  "First grade ",
  "First Grade ",
  "FIRST GRADE ",
  "first\u{a0}grade ",
  "First-grade ",
  "First  grade ",
]

test "a hint does all that its plain form does, whatever stands before both names" (
  children: [Child; 3],
  terms: (Term, Term),
  order: Order,
  extras: (Pick, Pick),
) {
  (family, given) = (family_terms[terms.0], given_terms[terms.1])
  (left, right) = if order is :family_first { (family, given) } else { (given, family) }
  (qualifier, grade) = (qualifiers[extras.0], grades[extras.1])
  rows = children.map(child => "\n{child.written(order)}").join("") + "\nWebb,Liam"
  for shape in [
    "<1>,<2>",
    `"<1>","<2>"`,
    "<1>\t<2>\tGrade",
    "<1>,<2>,Grade",
    "ID | <1> | <2> | Grade",
    "Bus Route,<1>,<2>",
    "No.\tGRADE\t<1>\t<2>",
    "<0>list (<1> / <2>):",
    "<0>Room 12 - <1>, <2>",
    "<1>, <2> (<0>only)",
  ] {
    for (first, second) in [(left, right), (left.lower_ascii(), right.lower_ascii())] {
      plain = shape.replace("<0>", "").replace("<1>", first).replace("<2>", second)
      wordy = shape
        .replace("<0>", grade)
        .replace("<1>", "{qualifier} {first}")
        .replace("<2>", "{qualifier} {second}")

      // In small letters, "Bus Route,first,last" is a child with a note, and not a hint.
      if shape.starts_with("Bus") and first != left { continue }
      expect read_under(wordy, rows) == read_under(plain, rows)
    }
  }
}

// Leaves out any record of the hint itself.
fn read_under(hint: Str, rows: Str) -> (Pattern, List<(Name, List<Concern>)>) {
  list = read_list(hint + rows, [])
  below = list.pupils.filter(child => child.line_number > 1)
  (list.pattern, below.map(child => (child.name, child.concerns)))
}

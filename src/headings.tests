test "a heading is known in any case, with any spaces, periods and underscores" {
  (kind, headings) = each(
    (Kind.given, "First/First Name/Given Name"),
    (Kind.family, "Last/Last Name/Family Name/Surname"),
    (Kind.middle, "Middle/Middle Name/MI/M.I."),
    (Kind.nickname, "Nickname/Preferred Name/Goes By/Nick Name"),
    (Kind.whole, "Name/Full Name/Student/Pupil"),
  )
  for heading in headings.split('/') {
    for start in ["", "Student ", "Student's ", "Student’s "] {
      for gap in [" ", "", "_", ". ", "\u{a0}"] {
        written = "{start}{heading}".replace(" ", gap)
        expect kind_of(written) == kind and kind_of(written.upper_ascii()) == kind
      }
    }
  }
}

test "no other heading is a name's" {
  heading = each(
    "",
    "Student ID",
    "Student #",
    "Student's",
    "Students",
    "Parent First Name",
    "First-Name",
    "Pupil Name",
    "Family",
  )
  expect kind_of(heading) is none
}

test "the first column of each kind counts" {
  expect read("Name,Surname,MI,First,Last,Goes By,Given Name,Middle,Nickname") is some(found)
    and found.names == :given_and_family(3, 1)
    and found.middle == 2
    and found.nickname == 5
  expect read("\u{feff}ID|Pupil|Name")?.names == :whole(1)
}

test "a heading row has two cells, and both parts of a name or else a whole one" {
  line = each(
    "Name",
    "| Name |",
    "Name\tSurname",
    "First,Bus",
    "MI,Nickname",
    "Last Name, First Name",
    "First,Last|Bus",
    "First|Last\tBus",
  )
  expect read(line) is none
}

// Shows a heading row as H, a row as the position of its heading row, and any other line as a dash.
fn shown(text: Str) -> Text {
  roles_of(text.split('/').list())
    .map(role => match role {
      :outside => "-"
      :heading(_) => "H"
      :row(_, above) => "{above}"
    })
    .join("")
}

test "until the next heading row, every line that its separator splits is a row" {
  expect shown("a,b/First,Last/a,b//a, b/a\tb/a,b/Name\tBus/a,b/a\tb/First\tLast/a\tb")
    == "-H1---1H-7H10"
}

test "Student or Pupil only starts a new table from a name column" {
  word = each("Student", "PUPIL")
  expect shown("First,Last,Role/Emma,Smith,{word}/,,{word}/Bo,Fox,Aide|{word}") == "H000"
  expect shown("Role\tName\tNickname/{word}\tEmma\t{word}") == "H0"
  expect shown("First,Last/Teacher,{word}/a,b") == "HH1"
  expect shown("{word},Bus/a,b/{word},Bus") == "H0H"
  expect shown("First,Last/ID\tBus\t{word}") == "HH"
  expect shown("First,Last/ID,Bus,Student Name") == "HH"
}

// Shows a row's cells with a slash between each two.
fn split_under(heading: Str, row: Str) -> Text? {
  (try (try read(heading)).split(row)).texts.join("/")
}

test split_under {
  "ID|Name|Bus", "|a|b"               => "/a/b"
  "> ID | Name | Bus", "> \t| a | b " => "/a/b"
  "ID|Name|Bus", "||b"                => "//b"
  "ID|Name|Bus", "|a"                 => "/a"
  "ID|Name|Bus", "|a|b|"              => "a/b"
  "ID|Name|Bus|", "|a|b|"             => "/a/b"
  "> |ID|Name|Bus", "|a|b"            => "a/b"
  "ID|Name|Bus", `|a|"b|c"`           => "/a/b|c"
  "ID|Name|Bus", `|a|"b|c`            => `a/"b/c`
  `ID|Name|"Bus|Car"`, "|a|b|c"       => "a/b/c"
  "ID|Name", "| a |"                  => none
  "Name\tBus|Car", "|a\tb"            => "a/b"
}

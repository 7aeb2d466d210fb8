import /classlist { read_list }
import ./answer { Pupil }
import ./clues { Order }
import ./concern { Concern }
import ./helpers { shown, sifted, sifted_names }
import ./samples { Child, Pick, family_names, markers }
import ./sifting { Sifted, SkippedLine }

test "a name after a title is read, and flagged" {
  text = "Teacher: Pat Jones\nNew student: Ann Lee"
  expect sifted_names(text) == ["Ann Lee !may_not_be_pupil"]
  expect sifted(text).skipped.map(line => line.source) == ["Teacher: Pat Jones", "New student"]
}

test "a title that begins with a tag is cut at its colon, if a name follows" {
  name = each("Ann Lee", "Sari")
  expect sifted_names("New student - Second Grade: {name}") == ["{name} !may_not_be_pupil"]
}

test "a tag doesn't take a child's place" {
  text = """
    Liam Webb
    NEW - Emma Smith
    IEP - Bo Fox
    New student - Cy Ray
    ELL: Cole, Ava
    Room 12 - Pat Jones
    """
  expect shown(text) == [
    "Liam/Webb=Liam",
    "Emma/Smith=Emma !may_not_be_pupil",
    "Bo/Fox=Bo !may_not_be_pupil",
    "Cy/Ray=Cy !may_not_be_pupil",
    "Ava/Cole=Ava !may_not_be_pupil",
  ]
  expect read_list(text, []).skipped.map(line => line.source)
    == ["NEW", "IEP", "New student", "ELL", "Room 12 - Pat Jones"]
  expect shown("1. IEP - Bo Fox") == ["Bo/Fox=Bo !may_not_be_pupil"]
  expect read_list("1. IEP - Bo Fox", []).skipped == [SkippedLine { line_number: 1, source: "IEP" }]
}

test "any full name may follow a tag" {
  name = each("Anna New", "J Hall", "Hey Jin Park", "王 小明")
  expect sifted_names("{each("", "1. ")}IEP - {name}") == ["{name} !may_not_be_pupil"]
  expect sifted_names("Twins: Ann Lee; Bo Lee")
    == ["Ann Lee !shared_line !may_not_be_pupil", "Bo Lee !shared_line !may_not_be_pupil"]
}

test "nothing is cut off without a known tag, a dash or a colon, and a full name" {
  line = each(
    "RSP - Bo Fox",
    "IEP ELL - Bo Fox",
    "Anna New - Bo Fox",
    "IEP; Bo Fox",
    "IEP-Bo Fox",
    "IEP - Sari",
    "IEP - Starts today",
    "IEP - Speech Therapy",
    "IEP - First Name",
  )
  expect sifted(line).skipped == []
}

test "a title that begins with a tag's word is still skipped whole" {
  source = each("Class: Mrs. Jones", "Room - Mr. Pat Jones", "NEW - Class List", "NEW - see below")
  expect sifted(source) == Sifted { skipped: [SkippedLine { line_number: 1, source }] }
}

const known_tags: List<Text> = [
  "NEW", "New!", "IEP", "ell", "Twin", "Allergy", "New student", "NEW STUDENT",
]

test "a full name after a tag is read as it is without one, and only the tag is skipped" (
  child: Child,
  order: Order,
  tag: Pick,
  marker: Pick,
) {
  name = Child { ..child, family: child.family else 0 }.written(order)
  for end in ["", " Jr.", " sits here", ": has glasses", " (mom: Pat Jones)"] {
    [bare] = read_list(name + end, family_names).pupils else panic("one record")
    for joint in [" - ", "- ", "—", " – ", "--", "\t-\t", ": ", ":", " : "] {
      source = "{markers[marker]}{known_tags[tag]}{joint}{name}{end}"
      list = read_list(source, family_names)
      expect list.skipped is [skipped] and skipped.source.trim_suffix(" ") == known_tags[tag]
      expect list.pupils.map(each => Pupil { ..each, concerns: bare.concerns })
        == [Pupil { ..bare, source }]
      expect Set.of(list.pupils[0].concerns) == Set.of(bare.concerns + [Concern.may_not_be_pupil])
    }
  }
}

test "a numbered child isn't skipped for a tag before the name" {
  expect shown("1. NEW - Emma Smith\n2. Liam Stone")
    == ["Emma/Smith=Emma !may_not_be_pupil", "Liam/Stone=Liam"]
}

test "a tag is cut off a line with a number, and a title with a number is still skipped" {
  expect sifted_names("1. Room 12\tAnn Lee") == ["Ann Lee !may_not_be_pupil"]
  expect sifted("1. NEW - Ann Lee").skipped.map(line => line.source) == ["NEW"]
  expect sifted_names(each("1. Grade 3 - Room 12", "1. Teacher: Pat Jones", "Room 12 - Pat Jones"))
    == []
}

const any_tags: List<Text> = [
  "NEW", "New student", "Room 12", "Grade 3", "Boys", "(new)", "???", "3B",
]

test "a child with a number or a bullet gets a record, whatever tag is set off before the name" (
  child: Child,
  tag: Pick,
) {
  name = Child { ..child, has_comma: child.family is not none }.written(:given_first)
  for marker in ["7. ", "• "] {
    for joint in [" - ", " — ", ": ", "; "] {
      pupils = read_list("{marker}{any_tags[tag]}{joint}{name}", []).pupils
      expect pupils.map(each => each.name) == [child.name()]
    }
  }
}

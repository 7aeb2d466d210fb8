import /classlist { read_list }
import ./answer { Pupil }
import ./concern { Concern }
import ./helpers { shown, sifted, sifted_names }
import ./labels { Name }
import ./samples { Pick, family_names, given_names }

test "full names on one line are each read, and flagged" {
  text = each("Ann Lee; Bo Fox; Cy Ray;", "Ann Lee, Bo Fox (new), and Cy Ray.")
  expect sifted_names(text)
    == ["Ann Lee !shared_line", "Bo Fox !shared_line", "Cy Ray !shared_line"]
  expect sifted("Lee, Ann; Fox, Bo").rows.map(row => row.source) == ["Lee, Ann", "Fox, Bo"]
}

test "one child's line isn't taken for several" {
  expect sifted_names(
    each("Paz Soto, Ana Luz", "Paz Soto, Ana Luz, Peanut Allergy", "Paz Soto Ana Luz; very shy")
  ) == ["Paz Soto Ana Luz"]
}

test "it takes two commas and three full names to separate children" {
  line = each(
    "Ann Lee, Bo Fox and Cy Ray",
    "Ann Lee, Bo Fox, Sari and Cy",
    "Lee, Ann, Fox, Bo",
    "Ann Lee and Di Paz, Bo Fox, Cy Ray",
    "Ann Lee, Bo Fox, Cy Ray and",
  )
  expect sifted_names(line).size == 1
  expect sifted_names("Ann Lee, Bo Fox and Cy Ray,").size == 3
}

test "a word that isn't a name doesn't become a child" {
  word = each("IEP", "New", "shy", "van", "Jr.", "III", "F", "F.", "3B", "(Bo)")
  expect sifted_names(
    each("Ann Lee, Bo Fox, {word}, Cy Ray", "Ann Lee, Bo Fox, Cy Ray and {word}")
  ).size == 1
}

test "children on one line are read despite an \"and\" or a single name" {
  expect shown("Emma Smith, Liam Stone, Sari, Ava Brown and Noah Lee") == [
    "Emma/Smith=Emma !shared_line",
    "Liam/Stone=Liam !shared_line",
    "Sari/=Sari !shared_line",
    "Ava/Brown=Ava !shared_line",
    "Noah/Lee=Noah !shared_line",
  ]
  line = each(
    "Emma Smith, Liam Stone, Ava Brown and Noah Lee",
    "Emma Smith, Liam Stone, Sari, Ava Brown",
  )
  expect shown(line).size == 4
}

test "an \"and\" after just one comma begins a note" {
  [child] = read_list("García López, Juan Carlos and Ana Sofía", []).pupils else panic("one record")
  expect child.name == Name { given: "Juan Carlos", family: "García López" }
  expect child.notes == ["and Ana Sofía"]
  expect child.concerns == [:unclear_note, :name_in_note]
}

test "an \"and\" in a note doesn't separate children" {
  note = each("(Mom and Grandma)", "- nuts & eggs", "- sits with Ann and Bo")
  expect sifted_names("Ann Lee, Bo Fox, Cy Ray {note}")
    == ["Ann Lee !shared_line", "Bo Fox !shared_line", "Cy Ray !shared_line"]
}

const remarks: List<Text> = [
  "", "", "", " (new)", " “Bo”", " Jr.", " (nuts and eggs)", " - mom & dad",
]

data Listed { given: Pick, family: Pick?, remark: Pick }

fn Listed.written(self) -> Text {
  family = if @family is some(at) { " {family_names[at]}" } else { "" }
  "{given_names[@given]}{family}{remarks[@remark]}"
}

test "a class on one line has the children that it has on a line each" (
  before: List<Listed>,
  last: Listed,
  turn: Pick,
) {
  // Three full names are enough, wherever they stand.
  names = before.map(child => child.written()) + ["Ann Lee", "Bo Fox", "Cy Ray"]
  cut = turn % names.size
  others = names[cut..] + names[..cut]
  apart = read_list("{others.join("\n")}\n{last.written()}", []).pupils
  for joint in [", ", " and ", ", and ", " & ", ", & ", " AND "] {
    // In "Ann Lee - sits with Bo and Cy", Cy is part of the note.
    if others[others.size - 1].contains(" - ") and last.family is none and not joint.has(',') {
      continue
    }

    together = read_list("{others.join(", ")}{joint}{last.written()}", []).pupils
    expect together == apart.map(child => Pupil {
      ..child,
      line_number: 1,
      concerns: [Concern.shared_line] + child.concerns,
    })
  }
}

import /classlist { read_list }
import ./clues { Order }
import ./concern { Concern }
import ./entry { Entry, parse }
import ./samples { Child, ann_lee }

test "a note that may be a name is flagged" {
  expect parse(each("Ann Lee - Fox", "Lee, Ann, Marie", "Ann Lee (Bo Fox)")).concerns
    == [:name_in_note]
}

test "a second child doesn't vanish into a note" {
  line = each(
    "Ann Lee 2. Bo de Paz",
    "Ann Lee\t2. Fox, Bo",
    "Ann Lee - Bo Fox - bus 4",
    "Ann Lee\t2. Anna New",
  )
  expect parse(line).concerns == [:name_in_note]
}

test "an ordinary note with a capital isn't taken for a second child" {
  note = each("Loves drawing", "3 March 2019", "3\tF", "bus 4; Vegan", "sits with Bo and Cy")
  expect parse("Ann Lee - {note}") == Entry { ..ann_lee(), notes: [note] }
}

test "a second child with one name doesn't vanish into a note" {
  line = each("1. Emma Smith\t14. Sari", "Emma Smith; Sari (new)", "Twins - Emma & Ava")
  expect read_list(line, []).pupils.map(each => each.concerns) == [[Concern.name_in_note]]
}

test "a line with two children never gives just one record with no flag" (
  first: Child,
  second: Child,
  order: Order,
) {
  left = Child { ..first, family: first.family else 0 }.written(order)
  right =
    Child { ..second, has_comma: second.has_comma and second.family is not none }.written(order)
  for joint in ["; ", "\t14. ", "\t14\t", "   14) ", " 2.", "\tb) ", "\t• ", " | #14 "] {
    pupils = read_list("{left}{joint}{right}", []).pupils
    expect pupils.size == 2 or not pupils[0].concerns.is_empty()
  }
}

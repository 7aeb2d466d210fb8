// Takes each list as its keys with spaces between, and starts them all at their first.
fn settled(lists: [Str]) -> List<Text> {
  keys: List<List<Text>> = lists.map(list => list.words().map(word => "{word}"))
  picks = settle(keys, List.filled(keys.size, 0))
  List.filled_by(keys.size, owner => keys[owner][picks[owner]])
}

test "only the lists that clash move on" {
  expect settled([]) == []
  expect settled(["a b x", "a c y", "d b z"]) == ["b", "c", "d"]
}

test "lists that end alike share a key, until a different one picks it" {
  expect settled(["a x", "a x"]) == ["a", "a"]
  expect settled(["a x", "a x", "a y"]) == ["x", "x", "y"]
  expect settled(["a y", "a x", "a x"]) == ["y", "x", "x"]
}

test "a list stays at its last key" { expect settled(["a", "a a x"]) == ["a", "x"] }

test "a long chain of clashes is settled from either end" {
  var lists = ["0"] + List.filled_by(20_000, at => "{at} {at + 1}")
  if each(false, true) { lists.reverse() }
  expect settled(lists.map(list => list[..])) == lists.map(list => "{list.cut(' ').1 else list}")
}

fn inferred(names: Str, known: [Text] = []) -> (Order, Support) {
  found = infer(names.split('/').map(name => entry.parse(name)), KnownNames(known))
  (found.order, found.support)
}

test "with nothing to go on, given names come first" {
  expect inferred(each("", "Sari", "Ann Lee/Bo Fox", "ANN LEE/BO McCOY", "AJ Lee/KC Fox/J. Ray"))
    == (:given_first, :assumed)
}

test "capitals mark the family name" {
  expect inferred("LI Wei/de la CRUZ Ana/Sato Ken") == (:family_first, :clear)
  expect inferred("Ann McCOY/Bo NG/Ken Sato") == (:given_first, :clear)
}

test "known family names count, however they're typed" {
  expect inferred("Nguyễn An/O’Neil Bo/Sato Ken", ["NGUYEN", " o'neil", ""])
    == (:family_first, :clear)
}

test "a known name at each end says nothing" {
  expect inferred("Taylor Lee/Lee Taylor", ["Taylor", "Lee"]) == (:given_first, :assumed)
}

test "a clear pattern leads by two, and has twice the votes" {
  expect inferred("LI Wei/Sato Ken") == (:family_first, :weak)
  expect inferred("LI Wei/Ken SATO") == (:given_first, :weak)
  expect inferred("LI Wei/".repeat(4) + "Ken SATO/".repeat(2)) == (:family_first, :clear)
  expect inferred("LI Wei/".repeat(5) + "Ken SATO/".repeat(3)) == (:family_first, :weak)
}

test "commas set the pattern only where most names have one" {
  expect inferred("Lee, Ann/Fox, Bo/Sato Ken/Sari") == (:family_first, :commas)
  expect inferred("Lee, Ann/Ken Sato", ["Lee"]) == (:given_first, :assumed)
}

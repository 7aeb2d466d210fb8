fn inferred(names: Str, known: [Text] = []) -> (Order, Support) {
  found = infer(names.split('/').map(name => entry.parse(name)), KnownNames(known)).pattern
  (found.order, found.support)
}

test "with nothing to go on, given names come first" {
  expect inferred(each("", "Sari", "Ann Lee/Bo Fox", "ANN LEE/BO McCOY", "AJ Lee/KC Fox/J. Ray"))
    == (:given_first, :assumed)
}

test "capitals mark the family name" {
  expect inferred("LI Wei/de la CRUZ Ana/Sato Ken") == (:family_first, :clear)
  expect inferred("Ann McCOY/Bo NG/Ken Sato") == (:given_first, :clear)
}

test "known family names count, however they're typed" {
  expect inferred("Nguyễn An/O’Neil Bo/Sato Ken", ["NGUYEN", " o'neil", ""])
    == (:family_first, :clear)
}

test "a known name at each end says nothing" {
  expect inferred("Taylor Lee/Lee Taylor", ["Taylor", "Lee"]) == (:given_first, :assumed)
}

test "a clear pattern leads by two, and has twice the votes" {
  expect inferred("LI Wei/Sato Ken") == (:family_first, :weak)
  expect inferred("LI Wei/Ken SATO") == (:given_first, :weak)
  expect inferred("LI Wei/".repeat(4) + "Ken SATO/".repeat(2)) == (:family_first, :clear)
  expect inferred("LI Wei/".repeat(5) + "Ken SATO/".repeat(3)) == (:family_first, :weak)
}

test "commas set the pattern only where most names have one" {
  expect inferred("Lee, Ann/Fox, Bo/Sato Ken/Sari") == (:family_first, :commas)
  expect inferred("Lee, Ann/Ken Sato", ["Lee"]) == (:given_first, :assumed)
}

test "known names make family first clear only if half of the names vote for it" {
  half = "Sato Ken/Sato Yui/LI Wei/" + "Mori Aoi/".repeat(3)
  expect inferred(half + each("", "Sari", "Lee, Ann"), ["Sato"]) == (:family_first, :clear)
  expect inferred(half + each("Mori Aoi", "Ken Sato"), ["Sato"]) == (:family_first, :weak)
  expect inferred(half + "Mori Aoi/" + "Lee, Ann/".repeat(8), ["Sato"]) == (:family_first, :commas)
}

test "a few capitals are enough, if they meet the margin against every other vote" {
  silent = "Mori Aoi/".repeat(9)
  expect inferred(silent + "LI Wei/SATO Yui", ["Sato"]) == (:family_first, :clear)
  expect inferred(silent + "LI Wei/LI Na/Sato Yui/Ken Sato", ["Sato"]) == (:family_first, :weak)
  expect inferred(silent + "LI Wei/LI Na/SATO Yui/Ken Sato", ["Sato"]) == (:family_first, :clear)
}

test "a few known names are enough for given first" {
  expect inferred("Ken Sato/Yui Sato/" + "Aoi Mori/".repeat(9), ["Sato"]) == (:given_first, :clear)
}

test "against two names that begin with capitals, given first needs what family first does" {
  half = "LI Wei/LI Na/Ken SATO/" + "Ken Sato/".repeat(3) + "Aoi Mori/".repeat(2)
  expect inferred(half + each("", "Sari", "Lee, Ann"), ["Sato"]) == (:given_first, :clear)
  expect inferred(half + each("Aoi Mori", "Sato Ken"), ["Sato"]) == (:given_first, :weak)
  expect inferred(half + "Aoi Mori/" + "Lee, Ann/".repeat(10), ["Sato"]) == (:family_first, :commas)

  long = "LI Wei/LI Na/" + "Ken SATO/".repeat(3) + "Aoi Mori/".repeat(9)
  expect inferred(long + "Ken SATO", ["Sato"]) == (:given_first, :clear)
  expect inferred(long + each("Ken Sato", "Ken SATO/Sato Ken"), ["Sato"]) == (:given_first, :weak)
}

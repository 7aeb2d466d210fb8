import ./helpers { sifted, sifted_names }

test "a name outside the list is flagged" {
  text = each("1. Ann\n2. Bo\nPat Jones", "Thanks for waiting!\nAnn\nBo\nBest,\nPat Jones")
  expect sifted_names(text) == ["Ann", "Bo", "Pat Jones !may_not_be_pupil"]
}

test "a bullet is doubted beside two names that are numbered or further left, even tagged ones" {
  others = each("1. Ann\nb) Bo", "1. NEW - Ann Lee\n2. Room 12 - Bo", "- 1. Ann\n - NEW - Bo Fox")
  expect sifted_names("  - Cy\n{others}")[0] == "Cy !may_not_be_pupil"
}

test "a bullet isn't doubted for one other name, for titles, or if it has a number too" {
  others = each("1. Ann", "1. Ann\n- Bo", "1. Boys\n2. Girls", "- Boys:\n- Girls:", "1.\n2.")
  expect sifted_names("  - Cy\n{others}")[0] == "Cy"
  expect sifted_names("- Ann\n- Bo\n  - 1. Cy") == ["Ann", "Bo", "Cy"]
}

test "full names on one line are each read, and flagged" {
  text = each("Ann Lee; Bo Fox; Cy Ray;", "Ann Lee, Bo Fox (new), and Cy Ray.")
  expect sifted_names(text)
    == ["Ann Lee !shared_line", "Bo Fox !shared_line", "Cy Ray !shared_line"]
  expect sifted("Lee, Ann; Fox, Bo").rows.map(row => row.source) == ["Lee, Ann", "Fox, Bo"]
}

test "one child's line isn't taken for several" {
  expect sifted_names(
    each("Paz Soto, Ana Luz", "Paz Soto, Ana Luz, Peanut Allergy", "Paz Soto Ana Luz; very shy")
  ) == ["Paz Soto Ana Luz"]
}

test "an \"and\" in a note doesn't separate children" {
  note = each("(Mom and Grandma)", "- nuts & eggs", "- sits with Ann and Bo")
  expect sifted_names("Ann Lee, Bo Fox, Cy Ray {note}")
    == ["Ann Lee !shared_line", "Bo Fox !shared_line", "Cy Ray !shared_line"]
}

test "a word that isn't a name doesn't become a child" {
  word = each("IEP", "New", "shy", "van", "Jr.", "III", "F", "F.", "3B", "(Bo)")
  expect sifted_names(
    each("Ann Lee, Bo Fox, {word}, Cy Ray", "Ann Lee, Bo Fox, Cy Ray and {word}")
  ).size == 1
}

test "it takes two commas and three full names to separate children" {
  line = each(
    "Ann Lee, Bo Fox and Cy Ray",
    "Ann Lee, Bo Fox, Sari and Cy",
    "Lee, Ann, Fox, Bo",
    "Ann Lee and Di Paz, Bo Fox, Cy Ray",
    "Ann Lee, Bo Fox, Cy Ray and",
  )
  expect sifted_names(line).size == 1
  expect sifted_names("Ann Lee, Bo Fox and Cy Ray,").size == 3
}

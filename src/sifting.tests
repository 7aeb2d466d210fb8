import ./helpers { sifted_names }

test "a name outside the list is flagged" {
  text = each("1. Ann\n2. Bo\nPat Jones", "Thanks for waiting!\nAnn\nBo\nBest,\nPat Jones")
  expect sifted_names(text) == ["Ann", "Bo", "Pat Jones !may_not_be_pupil"]
}

test "a bullet is doubted beside two names that are numbered or further left, even tagged ones" {
  others = each("1. Ann\nb) Bo", "1. NEW - Ann Lee\n2. Room 12 - Bo", "- 1. Ann\n - NEW - Bo Fox")
  expect sifted_names("  - Cy\n{others}")[0] == "Cy !may_not_be_pupil"
}

test "a bullet isn't doubted for one other name, for titles, or if it has a number too" {
  others = each("1. Ann", "1. Ann\n- Bo", "1. Boys\n2. Girls", "- Boys:\n- Girls:", "1.\n2.")
  expect sifted_names("  - Cy\n{others}")[0] == "Cy"
  expect sifted_names("- Ann\n- Bo\n  - 1. Cy") == ["Ann", "Bo", "Cy"]
}

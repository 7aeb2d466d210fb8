import ./helpers { sifted_names }

test "a name outside the list is flagged" {
  text = each("1. Ann\n2. Bo\nPat Jones", "Thanks for waiting!\nAnn\nBo\nBest,\nPat Jones")
  expect sifted_names(text) == ["Ann", "Bo", "Pat Jones !may_not_be_pupil"]
}

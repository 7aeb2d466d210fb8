test "the ways of typing one name have one key" {
  expect key(each("José", "JOSÉ", "Jose\u{301}", "jose", " Jo\u{ad}sé\u{a0}")) == "jose"
  expect key(each("O'Brien", "O’Brien", "OBRIEN")) == "obrien"
  expect key(each("Mary-Jane", "Mary\u{2011}Jane", "Mary  Jane")) == "mary jane"
  expect key(each("IŞIK", "Işık")) == "isik"
  expect key(each("Groß", "GROSS")) == "gross"
  expect key(each("A.J.", "AJ")) == "aj"
}

test "different names have different keys" {
  expect key("Ann A.") != key("Anna")
  expect key("Sara") != key("Sarah")
  expect key("कुमार") != key("कमार")
}

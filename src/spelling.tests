test "the ways of typing one name have one key" {
  expect key(each("José", "JOSÉ", "Jose\u{301}", "jose", " Jo\u{ad}sé\u{a0}")) == "jose"
  expect key(each("O'Brien", "O’Brien", "OBRIEN")) == "obrien"
  expect key(each("Mary-Jane", "Mary\u{2011}Jane", "Mary  Jane")) == "mary jane"
  expect key(each("IŞIK", "Işık")) == "isik"
  expect key(each("Groß", "GROSS")) == "gross"
  expect key(each("A.J.", "AJ")) == "aj"
}

test "different names have different keys" {
  expect key("Ann A.") != key("Anna")
  expect key("Sara") != key("Sarah")
  expect key("कुमार") != key("कमार")
}

test "a letter's key is that of its plain form, whatever its case or accent" {
  (base, forms) = each(
    ("a", "ÁàâãäåăąạẶ"),
    ("c", "ÇćČ"),
    ("d", "Đđď"),
    ("e", "ÉèêëěęỄ"),
    ("i", "Íìîïİı"),
    ("l", "Łłľ"),
    ("n", "Ññń"),
    ("o", "ÓôõöØøőơ"),
    ("s", "Śšşș"),
    ("u", "ÚüůűƯ"),
    ("z", "Žźż"),
    ("σ", "Σς"),
  )
  for c in forms.chars { expect key("{c}") == base }
}

test "no two of the plain letters and digits share a key" {
  text = "abcdefghijklmnopqrstuvwxyz 0123456789"
  expect key(text) == text and key(text.upper_ascii()) == text
}

test "any apostrophe is ignored" {
  expect key("O{each("'", "‘", "’", "ʻ", "ʼ", "`", "´")}Brien") == "obrien"
}

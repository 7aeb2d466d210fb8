// Takes names as "given/family".
fn labels_for(names: [Str]) -> List<Text> {
  assign(names.map(name => {
    (given, family) = name.cut('/')
    Name { given, family: family else "" }
  })).map(label => label.text)
}

test "a label has only as much of the family name as it needs" {
  expect labels_for([]) == []
  expect labels_for(["Emma/Smith", "Liam/Smith"]) == ["Emma", "Liam"]
  expect labels_for(["Emma/Smith", "Emma/Stone", "Emma/Jones"])
    == ["Emma Sm.", "Emma St.", "Emma J."]
}

test "labels differ by more than a period, a capital or an accent" {
  expect labels_for(["Ann/Lee", "Ann/Leeson"]) == ["Ann Lee", "Ann Lees."]
  expect labels_for(["EMMA/SMITH", "Emma/Stone"]) == ["EMMA SM.", "Emma St."]
  expect labels_for(["José/Ávila", "Jose/Adams"]) == ["José Áv.", "Jose Ad."]
}

test "an abbreviation ends at a letter, with its accent" {
  expect labels_for(["Al/O'Neil", "Al/Owen"]) == ["Al O'N.", "Al Ow."]
  expect labels_for(["Al/Ray-Fox", "Al/Ray-Lee", "Al/Ray"]) == ["Al Ray-F.", "Al Ray-L.", "Al Ray"]
  expect labels_for(["Al/de la Cruz", "Al/Diaz"]) == ["Al de", "Al Di."]
  expect labels_for(["Al/E\u{301}mond", "Al/ʻAkau"]) == ["Al E\u{301}.", "Al ʻA."]
}

test "a child with one name keeps it whole" {
  expect labels_for([each("Sari", "/Sari"), "Sari/Putri"]) == ["Sari", "Sari P."]
}

test "an abbreviation isn't mistaken for a double given name" {
  expect labels_for(["Mary Jo/Hall", "Mary/Jones", "Mary/James"])
    == ["Mary Jo H.", "Mary Jon.", "Mary Ja."]
}

test "a middle initial or a suffix is the last resort" {
  john = Name { given: "John", family: "Hall" }
  labels = assign([john, Name { ..john, middle: "F." }, Name { ..john, suffix: "Jr." }])
  expect labels.map(label => label.text) == ["John Hall", "John F. Hall", "John Hall Jr."]
  expect labels.all(label => not label.has_namesake)
}

test "matching names are written in full, and flagged" {
  ann = Name { given: "Ann", family: "Lee" }
  expect assign([ann, Name { given: "Ann", family: "Fox" }, Name { ..ann, family: "LEE" }]) == [
    Label { text: "Ann Lee", has_namesake: true },
    Label { text: "Ann F.", has_namesake: false },
    Label { text: "Ann LEE", has_namesake: true },
  ]
}

test "family names that agree beyond the longest abbreviation are written whole" {
  start = "x".repeat(63)
  expect labels_for(["A/{start}aaa", "A/{start}bbb"]) == ["A {start}a.", "A {start}b."]
  expect labels_for(["A/{start}xaa", "A/{start}xbb"]) == ["A {start}xaa", "A {start}xbb"]
}

// With so few letters, generated names often begin alike.
type Letter = a | b

test "labels match a plain model" (children: List<(Letter, List<Letter>)>) {
  names = children.map(((given, family)) => {
    Name { given: given.name, family: family.map(letter => letter.name).join("") }
  })

  for at, label in assign(names) {
    name = names[at]
    var needed = 0
    for other_at, other in names {
      if other_at == at or other.given != name.given { continue }
      while needed <= name.family.size
          and other.family.starts_with(name.family.first_bytes(needed)) {
        needed += 1
      }
    }

    if needed > 64 { needed = name.family.size }
    period = if 0 < needed < name.family.size { "." } else { "" }
    expect label.text == "{name.given} {name.family.first_bytes(needed)}{period}".trim()
    expect label.has_namesake == (names.count(other => other == name) > 1)
  }
}

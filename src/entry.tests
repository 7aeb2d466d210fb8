import ./samples { ann_lee }

test "a nickname is found in quotes, in parentheses, or after a phrase" {
  line = each(
    `Ann "Bo" Lee`,
    "Ann (Bo) Lee",
    "Ann Lee (Bo)",
    "Ann Lee - goes by Bo",
    `Ann Lee [a.k.a. "Bo"]`,
    "Ann Lee, nickname: Bo",
  )
  expect parse(line) == Entry { ..ann_lee(), nickname: "Bo" }
}

test "a note is kept as it was written" {
  note = each("new", "IEP", "Bus 4", "peanut allergy, severe", "3/4/2019", "lee@example.org")
  line = each(
    "Ann Lee ({note})",
    "Ann Lee <{note}>",
    "Ann Lee - {note}",
    "Ann Lee, {note}",
    "Ann Lee\t{note}",
  )
  expect parse(line) == Entry { ..ann_lee(), notes: [note] }
}

test "a line may have several notes" {
  expect parse("(new) Ann Lee (Bo) (F) - bus 4")
    == Entry { ..ann_lee(), nickname: "Bo", notes: ["new", "F", "bus 4"] }
}

test "a note that isn't set off is flagged" {
  note = each("sits at the front", "IEP", "*")
  expect parse("Ann Lee {note}") == Entry { ..ann_lee(), notes: [note], concerns: [:unclear_note] }
  expect parse(each("Ann Lee (3B", "3B Ann Lee"))
    == Entry { ..ann_lee(), notes: ["3B"], concerns: [:unclear_note] }
  expect parse(each("Ann and Bo Lee", "Ann Lee & Bo Lee")).concerns
    == [:unclear_note, :name_in_note]
  expect parse("Ann 3B Lee").concerns == [:unclear_note]
}

test "a name isn't mistaken for a note" {
  line = each("Anna New", "Ann lee", "ann marie lee", "Ana de la Cruz", "Naomasa Ii", "王 小明")
  expect parse(line) == Entry { words: line.words().map(word => "{word}") }
}

test "a note word in capitals is a family name before a comma or a single name" {
  expect parse(each("MALE, John Paul", "MALE John")).words[0] == "MALE"
}

test "only a divider between two parts of the name counts" {
  expect parse(each("Lee, Ann", "Lee,\tAnn,", `"Lee, Ann"`, `"Lee","Ann"`))
    == Entry { words: ["Lee", "Ann"], divider: :comma(1) }
  expect parse("Ann\t\tLee") == Entry { ..ann_lee(), divider: :tab_or_bar(1) }
  expect parse(each("Ann Lee,", "Ann Lee;", "Ann Lee.", "| Ann Lee |")) == ann_lee()
}

test "a suffix is set apart, with or without a comma" {
  expect parse(each("Ann Lee Jr.", "Ann Lee, Jr.")) == Entry { ..ann_lee(), suffix: "Jr." }
  expect parse(each("Lee III, Bo", "Lee, III, Bo", "Lee, Bo, III"))
    == Entry { words: ["Lee", "Bo"], divider: :comma(1), suffix: "III" }
}

test "JR is a suffix beside two other names, and is flagged where it may be the given one" {
  expect parse("Al Lee JR") == Entry { words: ["Al", "Lee"], suffix: "JR" }
  expect parse("Ann Lee, JR") == Entry { ..ann_lee(), suffix: "JR", concerns: [:uncertain_split] }
  expect parse(each("Lee JR, Bo", "Lee, JR, Bo", "Lee, Bo, JR"))
    == Entry { words: ["Lee", "Bo"], divider: :comma(1), suffix: "JR" }
}

test "a garbled name is kept, and flagged" {
  word = each("Em1ly", "JosÃ©", "\u{fffd}mile", "Ann?")
  expect parse("{word} Lee") == Entry { words: [word, "Lee"], concerns: [:odd_characters] }
}

test "a given name after a comma doesn't vanish into a note" {
  expect parse("Paz Soto, Sen").divider == :comma(2)
  expect parse(each("Paz Soto, New", "PAZ SOTO, NEW")).concerns == [:unclear_note]
}

test "an acronym isn't a nickname" {
  expect parse("Ann Lee (ASD)").notes == ["ASD"]
  expect parse("Ann Lee (AJ)").nickname == "AJ"
  expect parse("ANN LEE (ANNIE)").nickname == "ANNIE"
}

test "in two name cells, what's set off is treated as it is on a line" {
  (left, right) = each(
    ("Ann (Bo)", "Lee"),
    (`"Bo" Ann`, "Lee [new]"),
    ("“Ann”", "“Lee”"),
    ("ANN (ASD)", "Lee"),
    ("Ann", "Lee - goes by Bo"),
    ("Ann", "Lee - Fox"),
    ("Ann", "Lee (3B"),
    ("Ann F.", "Lee, Jr."),
    ("Lee JR", "Ann"),
    ("Lee", "III Ann"),
    ("Lee", "JR"),
    ("Em1ly", "Lee."),
    ("3B Ann", "Lee*"),
    ("Ann", "Lee 3 Fox"),
    ("Ann", "Lee lee@example.org"),
  )
  found = parse_columns(left, right, :given_first)
  expect Entry { ..found, divider: none } == Entry { ..parse("{left}\t{right}"), divider: none }
}

test "a note in one name cell doesn't swallow the other" {
  found = parse_columns(each("Ann - 3B", "Ann (3B", "Ann 3B", "Ann: 3B"), "Lee", :given_first)
  expect found.words == ["Ann", "Lee"] and found.notes == ["3B"]
}

test "no word of a name cell is a note for its meaning or its capitals" {
  left = each("NEW", "Mary Ann", "Ann marie", "Jr.")
  right = each("New", "Paz Male", "has glasses", "III")
  expect parse_columns(left, right, :family_first) == Entry {
    words: "{left} {right}".words().map(word => "{word}"),
    divider: :columns(left.words().count(), :family_first),
  }
}

test "words after a comma stay in a name cell's name, with a flag" {
  found = parse_columns("Ann, shy", "Lee", :given_first)
  expect found.words == ["Ann", "shy", "Lee"] and found.concerns == [:unclear_note]
}

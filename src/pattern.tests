import /classlist { read_list }
import ./helpers { shown }
import ./samples { FewPicks, Known, LongName, Pick }

fn inferred(names: Str, known: [Text] = []) -> (Order, Support) {
  found = infer(names.split('/').map(name => entry.parse(name)), KnownNames(known)).pattern
  (found.order, found.support)
}

test "with nothing to go on, given names come first" {
  expect inferred(each("", "Sari", "Ann Lee/Bo Fox", "ANN LEE/BO McCOY", "AJ Lee/KC Fox/J. Ray"))
    == (:given_first, :assumed)
}

test "capitals mark the family name" {
  expect inferred("LI Wei/de la CRUZ Ana/Sato Ken") == (:family_first, :clear)
  expect inferred("Ann McCOY/Bo NG/Ken Sato") == (:given_first, :clear)
}

test "known family names count, however they're typed" {
  expect inferred("Nguyễn An/O’Neil Bo/Sato Ken", ["NGUYEN", " o'neil", ""])
    == (:family_first, :clear)
}

test "a known name at each end says nothing" {
  expect inferred("Taylor Lee/Lee Taylor", ["Taylor", "Lee"]) == (:given_first, :assumed)
}

test "a clear pattern leads by two, and has twice the votes" {
  expect inferred("LI Wei/Sato Ken") == (:family_first, :weak)
  expect inferred("LI Wei/Ken SATO") == (:given_first, :weak)
  expect inferred("LI Wei/".repeat(4) + "Ken SATO/".repeat(2)) == (:family_first, :clear)
  expect inferred("LI Wei/".repeat(5) + "Ken SATO/".repeat(3)) == (:family_first, :weak)
}

test "commas set the pattern only where most names have one" {
  expect inferred("Lee, Ann/Fox, Bo/Sato Ken/Sari") == (:family_first, :commas)
  expect inferred("Lee, Ann/Ken Sato", ["Lee"]) == (:given_first, :assumed)
}

test "known names make family first clear only if half of the names vote for it" {
  half = "Sato Ken/Sato Yui/LI Wei/" + "Mori Aoi/".repeat(3)
  expect inferred(half + each("", "Sari", "Lee, Ann"), ["Sato"]) == (:family_first, :clear)
  expect inferred(half + each("Mori Aoi", "Ken Sato"), ["Sato"]) == (:family_first, :weak)
  expect inferred(half + "Mori Aoi/" + "Lee, Ann/".repeat(8), ["Sato"]) == (:family_first, :commas)
}

test "a few capitals are enough, if they meet the margin against every other vote" {
  silent = "Mori Aoi/".repeat(9)
  expect inferred(silent + "LI Wei/SATO Yui", ["Sato"]) == (:family_first, :clear)
  expect inferred(silent + "LI Wei/LI Na/Sato Yui/Ken Sato", ["Sato"]) == (:family_first, :weak)
  expect inferred(silent + "LI Wei/LI Na/SATO Yui/Ken Sato", ["Sato"]) == (:family_first, :clear)
}

test "a few known names are enough for given first" {
  expect inferred("Ken Sato/Yui Sato/" + "Aoi Mori/".repeat(9), ["Sato"]) == (:given_first, :clear)
}

test "against two names that begin with capitals, given first needs what family first does" {
  half = "LI Wei/LI Na/Ken SATO/" + "Ken Sato/".repeat(3) + "Aoi Mori/".repeat(2)
  expect inferred(half + each("", "Sari", "Lee, Ann"), ["Sato"]) == (:given_first, :clear)
  expect inferred(half + each("Aoi Mori", "Sato Ken"), ["Sato"]) == (:given_first, :weak)
  expect inferred(half + "Aoi Mori/" + "Lee, Ann/".repeat(10), ["Sato"]) == (:family_first, :commas)

  long = "LI Wei/LI Na/" + "Ken SATO/".repeat(3) + "Aoi Mori/".repeat(9)
  expect inferred(long + "Ken SATO", ["Sato"]) == (:given_first, :clear)
  expect inferred(long + each("Ken Sato", "Ken SATO/Sato Ken"), ["Sato"]) == (:given_first, :weak)
}

test "family first is clear from half of the names, or from capitals alone" {
  list = each(
    read_list("Sato Ken\nLi Wei\nMori Aoi\nTanaka Yui", ["Sato", "Li"]),
    read_list("SATO Ken\nLI Wei\nNguyen An\nTanaka Yui\nKim Jisoo\nMori Aoi", []),
  )
  expect list.pattern == Pattern { order: :family_first, support: :clear }
  expect list.pupils.all(child => child.concerns.is_empty())
}

test "two known family names don't quietly turn a class around" {
  text = "Mason Brown\nHenry Fox\nEmma Stone\nLiam Webb\nAva Cole\nMia Chen"
  known: List<Text> = ["Mason", "Henry", "Taylor"]
  expect read_list(text, known).pattern == Pattern { order: :family_first, support: :weak }
  expect shown(text, known) == [
    "Brown/Mason=Brown !order_guessed",
    "Fox/Henry=Fox !order_guessed",
    "Stone/Emma=Stone !order_guessed",
    "Webb/Liam=Webb !order_guessed",
    "Cole/Ava=Cole !order_guessed",
    "Chen/Mia=Chen !order_guessed",
  ]
}

test "a minority of known names never turns a child around unflagged" (
  children: List<Known>,
  newcomers: Pick,
) {
  // There are always more children whose given names aren't known than ones whose names are.
  others = children.count(child => child is :given) + 1 + newcomers
  text = children.map(child => "{child.written}\n").join("") + "Liam Webb\n".repeat(others)
  for child in read_list(text, ["Mason", "Taylor"]).pupils {
    expect child.order is :given_first
      or child.concerns.has(:order_guessed)
      or child.concerns.has(:against_pattern)
  }
}

const family_first_class =
  "SATO Ken\nLI Wei\nKim Lee\nTran Mai\nChen Yu\nWang Fang\nMori Aoi\nIto Ren"

test "four known family names don't quietly turn a family-first class around" {
  list = read_list("{family_first_class}\nAbe Yui", ["Lee", "Mai", "Yu", "Fang"])
  expect list.pattern == Pattern { order: :given_first, support: :weak }
  expect list.pupils.map(child => child.label)
    == ["Ken", "Wei", "Kim", "Tran", "Chen", "Wang", "Mori", "Ito", "Abe"]
  expect list.pupils[..2].all(child => child.concerns == [:against_pattern])
  expect list.pupils[2..].all(child => child.concerns == [:order_guessed])
}

test "given first is clear from half of the names, or against just one name in capitals" {
  half = read_list(family_first_class, ["Lee", "Mai", "Yu", "Fang"])
  one = read_list("SATO Ken\nEmma Smith\nLiam Stone\nAva Cole\nMia Chen\nBo Fox\nCy Ray", [
    "Smith", "Stone", "Cole",
  ])
  (list, flagged) = each((half, 2), (one, 1))
  expect list.pattern == Pattern { order: :given_first, support: :clear }
  expect list.pupils[..flagged].all(child => child.concerns == [:against_pattern])
  expect list.pupils[flagged..].all(child => child.concerns.is_empty())
}

test "a known name that reads given first is only doubted against two voting names in capitals" {
  expect shown("Kim Lee\nTran Lee\nSATO Ken\nLI Wei", ["Lee"])[0] == "Kim/Lee=Kim !order_guessed"
  other = each("- Lee Wei", "- LI, Wei", "PTA Secretary")
  expect shown("- Kim Lee\n- Tran Lee\n- SATO Ken\n{other}", ["Lee"])[0] == "Kim/Lee=Kim"
}

test "a signature doesn't turn a class around" {
  class = "1. Emma Smith\n2. Liam Stone\n3. Sari"
  signature = each("Pat Jones\nESL Coordinator\nPTA Secretary", "Pat Jones\nLincoln Elementary")
  expect shown("{class}\nThanks,\n{signature}", ["Lincoln"])[..2]
    == ["Emma/Smith=Emma", "Liam/Stone=Liam"]
}

const signature_lines: List<Text> = [
  "Pat Jones",
  "Pat JONES",
  "Jones, Pat",
  "ESL Coordinator",
  "PTA Secretary",
  "Li Academy",
  "Principal Li",
  "Springfield, Oregon",
]

test "the lines outside a list have no say in how its names are read" (
  children: List<(LongName, Bool)>,
  signature: FewPicks,
) {
  names = children.map(((name, has_comma)) => if has_comma {
    "{name.parts().1}, {name.parts().0}"
  } else {
    name.written()
  })

  class = (names + ["Bo Fox", "Sari"]).map(name => "- {name}\n").join("")
  alone = read_list(class, ["Li"])
  signed = read_list(class + signature.map(pick => signature_lines[pick]).join("\n"), ["Li"])

  // More lines than the class has may be the class, so they can put an assumed order in doubt.
  may_dispute = signature.size > alone.pupils.size and alone.pattern.support is :assumed
  expect signed.pattern == alone.pattern
    or (may_dispute and signed.pattern == Pattern { ..alone.pattern, support: :weak })
  for at, child in alone.pupils { expect signed.pupils[at].name == child.name }
}

test "a list whose names all follow titles still has a pattern" {
  list = read_list("Boys: SATO Ken, LI Wei, Mori Haru\nGirls: Kim Jisoo", [])
  expect list.pattern == Pattern { order: :family_first, support: :clear }
}

test "a few starred names aren't turned around unflagged because the rest are in doubt" {
  list = read_list("* Mori Aoi\n* Kim Jisoo\nSATO Ken\nLI Wei\nTanaka Yui", [])
  for child in list.pupils {
    expect child.order is :family_first or child.concerns.has(:order_guessed)
  }
}

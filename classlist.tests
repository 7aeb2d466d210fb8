import unicode
import ./src/answer { Pupil }
import ./src/clues { Order }
import ./src/helpers { letters, shown }
import ./src/pattern { Pattern }
import ./src/samples {
  Casing, Child, FewFamilies, FewPicks, Known, LongFamily, LongGiven, LongName, Pick, Scrap,
  family_names, given_names, long_family_names, long_given_names, markers, scraps,
}
import ./src/sifting { SkippedLine }

test "a line becomes a record" {
  source = `2) Hall Jr., Robert F. "Bobby" - peanut allergy`
  list = read_list("1)\n\n{source}", [])
  expect list.skipped == [SkippedLine { line_number: 1, source: "1)" }]
  expect list.pupils == [
    Pupil {
      line_number: 3,
      source,
      name: Name { given: "Robert", middle: "F.", family: "Hall", suffix: "Jr." },
      nickname: "Bobby",
      notes: ["peanut allergy"],
      order: :family_first,
      basis: :comma,
      label: "Robert",
      concerns: [],
    },
  ]
}

test "the same line is read differently in different lists" {
  expect shown("Sato Ken\nLI Wei\nNguyễn An", ["Nguyen"])[0] == "Ken/Sato=Ken"
  expect shown("Sato Ken\nWei LI\nAn Nguyễn", ["Nguyen"])[0] == "Sato/Ken=Sato"
}

test "a comma outranks the pattern, and leaves the other lines alone" {
  expect shown("Emma Smith\nLiam Fox\nStone, Emma\nSari", ["Smith", "Fox"])
    == ["Emma/Smith=Emma Sm.", "Liam/Fox=Liam", "Emma/Stone=Emma St.", "Sari/=Sari"]
}

test "matching names are flagged, however they were written" {
  expect shown("Zoë Lee\nLEE, Zoe\u{308}")
    == ["Zoë/Lee=Zoë Lee !same_name", "Zoe\u{308}/LEE=Zoe\u{308} LEE !same_name"]
}

test "a class that's written out reads back the same" (
  children: List<Child>,
  order: Order,
  is_numbered: Bool,
) {
  var text = ""
  for at, child in children {
    if is_numbered { text.add("{at + 1}. ") }
    text.add("{child.written(order)}\r\n")
  }

  pupils = read_list(text, family_names).pupils
  expect pupils.map(each => each.name) == children.map(child => child.name())
  for at, child in children {
    expect pupils[at].nickname == if child.has_nickname { "Bo" } else { "" }
    expect pupils[at].notes.join("") == if child.has_note { "bus 4" } else { "" }
  }
}

test "no letter of a jumbled paste is lost, changed or repeated" (picks: List<Scrap>) {
  text = picks.map(pick => scraps[pick]).join("")
  list = read_list(text, ["Lee", "de Lee"])
  var kept = list.skipped.map(line => line.source).join("")
  for each in list.pupils {
    expect not each.name.given.is_empty()
    kept.add(each.name.full() + each.nickname + each.notes.join(""))
  }

  expect letters(kept).sorted() == letters(text).sorted()
}

test "any text can be read, and its names' words are in their lines" (
  text: Text,
  known: List<Text>,
) {
  for each in read_list(text, known).pupils {
    expect each.name.full().split(' ').all(word => each.source.contains(word))
  }
}

test "two known family names don't quietly turn a class around" {
  text = "Mason Brown\nHenry Fox\nEmma Stone\nLiam Webb\nAva Cole\nMia Chen"
  known: List<Text> = ["Mason", "Henry", "Taylor"]
  expect read_list(text, known).pattern == Pattern { order: :family_first, support: :weak }
  expect shown(text, known) == [
    "Brown/Mason=Brown !order_guessed",
    "Fox/Henry=Fox !order_guessed",
    "Stone/Emma=Stone !order_guessed",
    "Webb/Liam=Webb !order_guessed",
    "Cole/Ava=Cole !order_guessed",
    "Chen/Mia=Chen !order_guessed",
  ]
}

test "family first is clear from half of the names, or from capitals alone" {
  list = each(
    read_list("Sato Ken\nLi Wei\nMori Aoi\nTanaka Yui", ["Sato", "Li"]),
    read_list("SATO Ken\nLI Wei\nNguyen An\nTanaka Yui\nKim Jisoo\nMori Aoi", []),
  )
  expect list.pattern == Pattern { order: :family_first, support: :clear }
  expect list.pupils.all(child => child.concerns.is_empty())
}

test "a minority of known names never turns a child around unflagged" (
  children: List<Known>,
  newcomers: Pick,
) {
  // There are always more children whose given names aren't known than ones whose names are.
  others = children.count(child => child is :given) + 1 + newcomers
  text = children.map(child => "{child.written}\n").join("") + "Liam Webb\n".repeat(others)
  for child in read_list(text, ["Mason", "Taylor"]).pupils {
    expect child.order is :given_first
      or child.concerns.has(:order_guessed)
      or child.concerns.has(:against_pattern)
  }
}

test "De La goes with the family name, and La and Le alone don't" {
  expect shown("Sofia De La Cruz\nSofia Diaz\nJOSÉ DE LA ROSA\nAnh Le Tran\nLa Toya Smith") == [
    "Sofia/De La Cruz=Sofia De !uncertain_split",
    "Sofia/Diaz=Sofia Di.",
    "JOSÉ/DE LA ROSA=JOSÉ !uncertain_split",
    "Anh Le/Tran=Anh Le !uncertain_split",
    "La Toya/Smith=La Toya !uncertain_split",
  ]
}

test "De La goes with a family name that comes first" {
  expect shown("De La Cruz Sofia\nLI Wei\nSATO Ken")[0] == "Sofia/De La Cruz=Sofia !uncertain_split"
}

test "de la is read just as de los is, in any capitals and anywhere in a name" {
  de = each("de", "De", "DE")
  (la, los) = each(("la", "los"), ("La", "Los"), ("LA", "LOS"))
  for rest in ["", "\nLI Wei\nSATO Ken", "\nLee, Ann\nFox, Bo"] {
    for shape in [
      "Ana _ Cruz",
      "Ana Luz _ Cruz",
      "ANA _ CRUZ",
      "Ana _ CRUZ",
      "Ana Paz _ Cruz Jr. (new)",
      "_ Cruz",
      "_ Cruz Ana",
      "_ CRUZ Ana",
      "_ Cruz, Ana",
      "_ Cruz, New",
      "_ Cruz ana",
      "Ana\t_ Cruz",
      "Ana Luz _",
      "Ana _ Cruz RSP",
      "Ann Lee, Ana _ Cruz, Bo Fox",
    ] {
      known: List<Text> = ["Cruz"]
      for names in [known[..0], known[..]] {
        with_los = shown(shape.replace("_", "{de} {los}") + rest, names)
        expect shown(shape.replace("_", "{de} {la}") + rest, names)
          == with_los.map(child => child.replace(los, la))
      }
    }
  }
}

// Returns the names of three or more words that get the wrong family name, and no flag for that.
fn quietly_misread(names: [LongName], others: Str, known: [Text]) -> List<Text> {
  pupils = read_list(names.map(name => "{name.written()}\n").join("") + others, known).pupils
  var found = List<Text>()
  for at, name in names {
    line = name.written()
    words = line.words().list()

    // Nothing tells "Soto J. Robert" from "John F. Soto", so its order rests on the list's, just as
    // that of "Soto Robert" does.
    is_two_names = words is [_, _] | [_, "J." | "j.", _]
    if not is_two_names
        and pupils[at].name.family != name.parts().1
        and not pupils[at].concerns.has(:uncertain_split) {
      found.push(line)
    }
  }

  found
}

test "a long name that's split wrongly is flagged, in any class" (
  names: List<LongName>,
  known: FewFamilies,
) {
  expect quietly_misread(names, "", known.map(at => long_family_names[at])) == []
}

test "a long name that's split wrongly is flagged, even where the pattern is clear" {
  family: LongFamily = each(0..16)
  var names = List<LongName>()
  for given in 0..12 {
    for order in Order.all {
      for casing in Casing.all { names.push(LongName { given, family, order, casing }) }
    }
  }

  // These outvote the rest, so that no name is flagged just because the order is in doubt.
  others = each("Wei LI\n", "LI Wei\n").repeat(2 * names.size)
  words = long_family_names[family].words().list()
  known = each("", long_family_names[family][..], words[0], words[words.size - 1], "Taylor")
  expect quietly_misread(names, others, [known]) == []
}

const line_breaks: List<Text> = [
  "\n",
  "\r\n",
  "\r",
  "\u{b}",
  "\u{c}",
  "\u{85}",
  "\u{2028}",
  "\u{2029}",
]

test "just the lines that aren't blank come back, in order and with their own numbers" (
  pasted: List<(List<Scrap>, Pick)>,
) {
  // A space begins each line, so that a CR and the next line's LF aren't one break.
  sources = pasted.map(line => " " + line.0.map(pick => scraps[pick].replace("\n", ">")).join(""))
  var text = "", written = List<Int>()
  for at, source in sources {
    text.add(source + line_breaks[pasted[at].1])
    if source.char_list().any(c => c is not ' ' | '\t' | '>' | '\u{200b}') { written.push(at + 1) }
  }

  list = read_list(text, [])
  read = list.pupils.map(child => (child.line_number, child.source))
  skipped = list.skipped.map(line => (line.line_number, line.source))
  expect read.map(line => line.0).is_sorted() and skipped.is_sorted()
  expect Set.of((read + skipped).map(line => line.0)) == Set.of(written)
  expect (read + skipped).all(((number, source)) => sources[number - 1].contains(source))
}

test "a comma decides and one name is enough, whatever else was pasted" (
  child: Child,
  marker: Pick,
  around: (List<Scrap>, List<Scrap>),
  known: List<Pick>,
) {
  before = around.0.map(pick => scraps[pick]).join("")
  after = around.1.map(pick => scraps[pick]).join("")
  line =
    markers[marker] + Child { ..child, has_comma: child.family is not none }.written(:given_first)
  number = before.count("\n") + 2
  for others in ["", "Wei LI\nKen SATO", "LI Wei\nSATO Ken", "a. Ann\nb. Bo\nc. Cy"] {
    list = read_list("{before}\n{line}\n{after}\n{others}", known.map(pick => given_names[pick]))
    expect list.pupils.filter(each => each.line_number == number).map(each => each.name)
      == [child.name()]
  }
}

test "the claim about plainly typed names covers ordinary ones" {
  marker = each("", "7. ", "12) ", "- ")
  name = each("Sari", "王", "कुमार", "O’Neil, Jose\u{301}", "de la Cruz, Zoë-Mae", "Mary Ann D'ARCY")
  words = name.words().map(word => "{word.trim_suffix(",")}")
  comma = if name.cut(',') is (family, some(_)) { family.words().count() } else { 0 }
  claim is_just_name(marker + name, Typed { words, comma })
}

test "a signature doesn't turn a class around" {
  class = "1. Emma Smith\n2. Liam Stone\n3. Sari"
  signature = each("Pat Jones\nESL Coordinator\nPTA Secretary", "Pat Jones\nLincoln Elementary")
  expect shown("{class}\nThanks,\n{signature}", ["Lincoln"])[..2]
    == ["Emma/Smith=Emma", "Liam/Stone=Liam"]
}

const signature_lines: List<Text> = [
  "Pat Jones",
  "Pat JONES",
  "Jones, Pat",
  "ESL Coordinator",
  "PTA Secretary",
  "Li Academy",
  "Principal Li",
  "Springfield, Oregon",
]

test "the lines outside a list have no say in how its names are read" (
  children: List<(LongName, Bool)>,
  signature: FewPicks,
) {
  names = children.map(((name, has_comma)) => if has_comma {
    "{name.parts().1}, {name.parts().0}"
  } else {
    name.written()
  })

  class = (names + ["Bo Fox", "Sari"]).map(name => "- {name}\n").join("")
  alone = read_list(class, ["Li"])
  signed = read_list(class + signature.map(pick => signature_lines[pick]).join("\n"), ["Li"])

  // More lines than the class has may be the class, so they can put an assumed order in doubt.
  may_dispute = signature.size > alone.pupils.size and alone.pattern.support is :assumed
  expect signed.pattern == alone.pattern
    or (may_dispute and signed.pattern == Pattern { ..alone.pattern, support: :weak })
  for at, child in alone.pupils { expect signed.pupils[at].name == child.name }
}

test "a list whose names all follow titles still has a pattern" {
  list = read_list("Boys: SATO Ken, LI Wei, Mori Haru\nGirls: Kim Jisoo", [])
  expect list.pattern == Pattern { order: :family_first, support: :clear }
}

test "a stray letter doesn't become a cubby unseen" {
  text = each("Emma Smith, F\nLiam Stone, M", "o\tEmma\no\tLiam", "Emma S.\nLI Wei\nSATO Ken")
  expect read_list(text, []).pupils[0].concerns == [:uncertain_split]
}

test "a letter beside each name never takes a given name's place unflagged" (
  children: List<Child>,
  order: Order,
) {
  for shape in ["_, F", "_,M", "_ K", "_ S.", "_\tF", "o _", "o\t_", "K\t_"] {
    for others in ["", "LI Wei\nSATO Ken", "Wei LI\nKen SATO"] {
      text = children.map(child => shape.replace("_", child.written(order)) + "\n").join("")
      for child in read_list(text + others, []).pupils {
        expect child.name.given.trim_suffix(".").char_count() > 1 or not child.concerns.is_empty()
      }
    }
  }
}

test "an initial or a nickname isn't taken for numbering" {
  expect read_list("A. Smith\nA. Wu\nB. Jones\nC. Brown", []).pupils.map(each => each.name.full())
    == ["A. Smith", "A. Wu", "B. Jones", "C. Brown"]
  expect read_list("(Vi) Violet Smith", []).pupils[0].nickname == "Vi"
}

test "a few starred names aren't turned around unflagged because the rest are in doubt" {
  list = read_list("* Mori Aoi\n* Kim Jisoo\nSATO Ken\nLI Wei\nTanaka Yui", [])
  for child in list.pupils {
    expect child.order is :family_first or child.concerns.has(:order_guessed)
  }
}

const family_first_class =
  "SATO Ken\nLI Wei\nKim Lee\nTran Mai\nChen Yu\nWang Fang\nMori Aoi\nIto Ren"

test "four known family names don't quietly turn a family-first class around" {
  list = read_list("{family_first_class}\nAbe Yui", ["Lee", "Mai", "Yu", "Fang"])
  expect list.pattern == Pattern { order: :given_first, support: :weak }
  expect list.pupils.map(child => child.label)
    == ["Ken", "Wei", "Kim", "Tran", "Chen", "Wang", "Mori", "Ito", "Abe"]
  expect list.pupils[..2].all(child => child.concerns == [:against_pattern])
  expect list.pupils[2..].all(child => child.concerns == [:order_guessed])
}

test "given first is clear from half of the names, or against just one name in capitals" {
  half = read_list(family_first_class, ["Lee", "Mai", "Yu", "Fang"])
  one = read_list("SATO Ken\nEmma Smith\nLiam Stone\nAva Cole\nMia Chen\nBo Fox\nCy Ray", [
    "Smith", "Stone", "Cole",
  ])
  (list, flagged) = each((half, 2), (one, 1))
  expect list.pattern == Pattern { order: :given_first, support: :clear }
  expect list.pupils[..flagged].all(child => child.concerns == [:against_pattern])
  expect list.pupils[flagged..].all(child => child.concerns.is_empty())
}

test "a known name that reads given first is only doubted against two voting names in capitals" {
  expect shown("Kim Lee\nTran Lee\nSATO Ken\nLI Wei", ["Lee"])[0] == "Kim/Lee=Kim !order_guessed"
  other = each("- Lee Wei", "- LI, Wei", "PTA Secretary")
  expect shown("- Kim Lee\n- Tran Lee\n- SATO Ken\n{other}", ["Lee"])[0] == "Kim/Lee=Kim"
}

test "particles before a family name in capitals don't go on the cubby" {
  text = "Sofia De La CRUZ\nAna De Los SANTOS\nJan Van Der BERG\nAn Van TRAN\nEva de la ROSA"
  expect shown(text) == [
    "Sofia/De La CRUZ=Sofia !uncertain_split",
    "Ana/De Los SANTOS=Ana !uncertain_split",
    "Jan/Van Der BERG=Jan !uncertain_split",
    "An Van/TRAN=An Van !uncertain_split",
    "Eva/de la ROSA=Eva",
  ]
}

const particle_runs: List<Text> = [
  "De La", "De la", "de La", "DE La", "De Los", "Van der", "van der", "Van De La",
]

test "putting a family name in capitals doesn't part it from its run of particles" (
  given: LongGiven,
  run: Pick,
  known: FewFamilies,
) {
  start = "{long_given_names[given]} {particle_runs[run]}"

  // The Van in An Van is a particle too, so it joins the run.
  particles = if start.starts_with("An Van") {
    "Van {particle_runs[run]}"
  } else {
    particle_runs[run]
  }

  for (capitals, end) in [("CRUZ", ""), ("PAZ SOTO", ""), ("SOTO de PAZ", " Jr. (new)")] {
    for others in ["", "LI Wei\nSATO Ken\nKIM Bo", "Wei LI\nKen SATO"] {
      list = read_list("{start} {capitals}{end}\n{others}", known.map(at => long_family_names[at]))
      expect list.pupils[0].name.family == "{particles} {capitals}"
      if particles != "van der" { expect list.pupils[0].concerns.has(:uncertain_split) }
    }
  }
}

test "a name that's also a word is read by its comma" {
  pupils = read_list("Love, Emma\nPaz Soto, Walker\nSilva, Junior\nStone, Liam", []).pupils
  expect pupils.map(child => child.label) == ["Emma", "Walker", "Junior", "Liam"]
  expect pupils.all(
    child => child.notes.is_empty() and child.name.suffix == "" and child.concerns.is_empty()
  )
}

// These are people's names, though each could pass for a suffix, a note or a part of an email.
const wordlike_names = """
  Junior Senior Segundo Primo Filho Neto Major Minor Elder Young Ii Vi Xi Md
  Walker Rider Ryder Carter Driver Parker Hunter Foster Ward Nurse Early Gates Bee Berry Fish Milk
  Rice Almond English French Noon Day Friday April May June August Summer Son Sun Ma Man Guy Child
  Love Best Peace Joy Hope Faith Grace Blessing Bless Merry Happy Kind Good Truly Fond Ta Bye Ciao
  Sir Lord Lady King Prince Dean Master Doctor Bishop Pastor Coach Morning Welcome Ho Yo Hai
  Page Paige Book Roll Table Hall House Lane Section Form Term Number Mark Bill Will Can An Do So No
  He Her You My Me Be On In
  """

test "\"Family, Given\" is read that way, and one name is enough, whatever else a name can mean" {
  written = each(wordlike_names.words().list())
  for word in ["{written}", unicode.upper(written)] {
    // In capitals, the family name Ii is spelled just as the suffix is.
    if word == "II" { continue }
    for name in [
      Name { given: word },
      Name { given: "Emma", family: word },
      Name { given: "Mary Ann", family: word },
      Name { given: "Ana", family: "{word} Soto" },
      Name { given: word, family: "Silva" },
      Name { given: word, family: "Paz Soto" },
      Name { given: "Ana {word}", family: "de la Cruz" },
    ] {
      line = if name.family == "" { name.given } else { "{name.family}, {name.given}" }
      for marker in ["", "7. "] {
        child = read_list("{marker}{line}\nStone, Liam", []).pupils[0]
        expect child.name == name and child.notes.is_empty() and child.nickname == ""

        // A last word in capitals is flagged as maybe a school code.
        expect child.concerns.all(doubt => doubt is :unclear_note and word != written)
      }
    }
  }
}

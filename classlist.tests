// The promises that hold of a whole paste. Each reading rule's tests are beside its module in src/.

import unicode
import ./src/answer { Pupil }
import ./src/clues { Order }
import ./src/helpers { letters, shown }
import ./src/samples { Child, Pick, Scrap, family_names, given_names, markers, scraps }
import ./src/sifting { SkippedLine }

test "a line becomes a record" {
  source = `2) Hall Jr., Robert F. "Bobby" - peanut allergy`
  list = read_list("1)\n\n{source}", [])
  expect list.skipped == [SkippedLine { line_number: 1, source: "1)" }]
  expect list.pupils == [
    Pupil {
      line_number: 3,
      source,
      name: Name { given: "Robert", middle: "F.", family: "Hall", suffix: "Jr." },
      nickname: "Bobby",
      notes: ["peanut allergy"],
      order: :family_first,
      basis: :comma,
      label: "Robert",
      concerns: [],
    },
  ]
}

test "the same line is read differently in different lists" {
  expect shown("Sato Ken\nLI Wei\nNguyễn An", ["Nguyen"])[0] == "Ken/Sato=Ken"
  expect shown("Sato Ken\nWei LI\nAn Nguyễn", ["Nguyen"])[0] == "Sato/Ken=Sato"
}

test "a comma outranks the pattern, and leaves the other lines alone" {
  expect shown("Emma Smith\nLiam Fox\nStone, Emma\nSari", ["Smith", "Fox"])
    == ["Emma/Smith=Emma Sm.", "Liam/Fox=Liam", "Emma/Stone=Emma St.", "Sari/=Sari"]
}

test "matching names are flagged, however they were written" {
  expect shown("Zoë Lee\nLEE, Zoe\u{308}")
    == ["Zoë/Lee=Zoë Lee !same_name", "Zoe\u{308}/LEE=Zoe\u{308} LEE !same_name"]
}

test "a class that's written out reads back the same" (
  children: List<Child>,
  order: Order,
  is_numbered: Bool,
) {
  var text = ""
  for at, child in children {
    if is_numbered { text.add("{at + 1}. ") }
    text.add("{child.written(order)}\r\n")
  }

  pupils = read_list(text, family_names).pupils
  expect pupils.map(each => each.name) == children.map(child => child.name())
  for at, child in children {
    expect pupils[at].nickname == if child.has_nickname { "Bo" } else { "" }
    expect pupils[at].notes.join("") == if child.has_note { "bus 4" } else { "" }
  }
}

test "no letter of a jumbled paste is lost, changed or repeated" (picks: List<Scrap>) {
  text = picks.map(pick => scraps[pick]).join("")
  list = read_list(text, ["Lee", "de Lee"])
  var kept = list.skipped.map(line => line.source).join("")
  for each in list.pupils {
    expect not each.name.given.is_empty()
    kept.add(each.name.full() + each.nickname + each.notes.join(""))
  }

  expect letters(kept).sorted() == letters(text).sorted()
}

test "any text can be read, and its names' words are in their lines" (
  text: Text,
  known: List<Text>,
) {
  for each in read_list(text, known).pupils {
    expect each.name.full().split(' ').all(word => each.source.contains(word))
  }
}

const line_breaks: List<Text> = [
  "\n",
  "\r\n",
  "\r",
  "\u{b}",
  "\u{c}",
  "\u{85}",
  "\u{2028}",
  "\u{2029}",
]

test "just the lines that aren't blank come back, in order and with their own numbers" (
  pasted: List<(List<Scrap>, Pick)>,
) {
  // A space begins each line, so that a CR and the next line's LF aren't one break.
  sources = pasted.map(line => " " + line.0.map(pick => scraps[pick].replace("\n", ">")).join(""))
  var text = "", written = List<Int>()
  for at, source in sources {
    text.add(source + line_breaks[pasted[at].1])
    if source.char_list().any(c => c is not ' ' | '\t' | '>' | '\u{200b}') { written.push(at + 1) }
  }

  list = read_list(text, [])
  read = list.pupils.map(child => (child.line_number, child.source))
  skipped = list.skipped.map(line => (line.line_number, line.source))
  expect read.map(line => line.0).is_sorted() and skipped.is_sorted()
  expect Set.of((read + skipped).map(line => line.0)) == Set.of(written)
  expect (read + skipped).all(((number, source)) => sources[number - 1].contains(source))
}

test "a comma decides and one name is enough, whatever else was pasted" (
  child: Child,
  marker: Pick,
  around: (List<Scrap>, List<Scrap>),
  known: List<Pick>,
) {
  before = around.0.map(pick => scraps[pick]).join("")
  after = around.1.map(pick => scraps[pick]).join("")
  line =
    markers[marker] + Child { ..child, has_comma: child.family is not none }.written(:given_first)
  number = before.count("\n") + 2
  for others in ["", "Wei LI\nKen SATO", "LI Wei\nSATO Ken", "a. Ann\nb. Bo\nc. Cy"] {
    list = read_list("{before}\n{line}\n{after}\n{others}", known.map(pick => given_names[pick]))
    expect list.pupils.filter(each => each.line_number == number).map(each => each.name)
      == [child.name()]
  }
}

test "the claim about plainly typed names covers ordinary ones" {
  marker = each("", "7. ", "12) ", "- ")
  name = each("Sari", "王", "कुमार", "O’Neil, Jose\u{301}", "de la Cruz, Zoë-Mae", "Mary Ann D'ARCY")
  words = name.words().map(word => "{word.trim_suffix(",")}")
  comma = if name.cut(',') is (family, some(_)) { family.words().count() } else { 0 }
  claim is_just_name(marker + name, Typed { words, comma })
}

test "a name that's also a word is read by its comma" {
  pupils = read_list("Love, Emma\nPaz Soto, Walker\nSilva, Junior\nStone, Liam", []).pupils
  expect pupils.map(child => child.label) == ["Emma", "Walker", "Junior", "Liam"]
  expect pupils.all(
    child => child.notes.is_empty() and child.name.suffix == "" and child.concerns.is_empty()
  )
}

// These are people's names, though each could pass for a suffix, a note or a part of an email.
const wordlike_names = """
  Junior Senior Segundo Primo Filho Neto Major Minor Elder Young Ii Vi Xi Md
  Walker Rider Ryder Carter Driver Parker Hunter Foster Ward Nurse Early Gates Bee Berry Fish Milk
  Rice Almond English French Noon Day Friday April May June August Summer Son Sun Ma Man Guy Child
  Love Best Peace Joy Hope Faith Grace Blessing Bless Merry Happy Kind Good Truly Fond Ta Bye Ciao
  Sir Lord Lady King Prince Dean Master Doctor Bishop Pastor Coach Morning Welcome Ho Yo Hai
  Page Paige Book Roll Table Hall House Lane Section Form Term Number Mark Bill Will Can An Do So No
  He Her You My Me Be On In
  """

test "\"Family, Given\" is read that way, and one name is enough, whatever else a name can mean" {
  written = each(wordlike_names.words().list())
  for word in ["{written}", unicode.upper(written)] {
    // In capitals, the family name Ii is spelled just as the suffix is.
    if word == "II" { continue }
    for name in [
      Name { given: word },
      Name { given: "Emma", family: word },
      Name { given: "Mary Ann", family: word },
      Name { given: "Ana", family: "{word} Soto" },
      Name { given: word, family: "Silva" },
      Name { given: word, family: "Paz Soto" },
      Name { given: "Ana {word}", family: "de la Cruz" },
    ] {
      line = if name.family == "" { name.given } else { "{name.family}, {name.given}" }
      for marker in ["", "7. "] {
        child = read_list("{marker}{line}\nStone, Liam", []).pupils[0]
        expect child.name == name and child.notes.is_empty() and child.nickname == ""

        // A last word in capitals is flagged as maybe a school code.
        expect child.concerns.all(doubt => doubt is :unclear_note and word != written)
      }
    }
  }
}

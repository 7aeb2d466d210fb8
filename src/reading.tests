import /classlist { read_list }
import ./helpers { shown }
import ./samples {
  Casing, Child, FewFamilies, LongFamily, LongGiven, LongName, Pick, long_family_names,
  long_given_names,
}

const given_first = Pattern { order: :given_first, support: :clear }
const family_first = Pattern { order: :family_first, support: :clear }

// Returns "given/middle/family", and then any concerns.
fn parts(text: Str, usual: Pattern, known: [Text] = []) -> Text {
  found = read(entry.parse(text), KnownNames(known), Survey { pattern: usual })
  flags = found.concerns.map(doubt => " !{doubt.name}").join("")
  "{found.name.given}/{found.name.middle}/{found.name.family}{flags}"
}

test "a line with no clue follows the list" {
  expect parts("Sato Ken", given_first) == "Sato//Ken"
  expect parts("Sato Ken", family_first) == "Ken//Sato"
  expect parts("Sato Ken", Pattern { ..family_first, support: each(:weak, :commas) })
    == "Ken//Sato !order_guessed"
}

test "a comma outranks the list, capitals and known names" (usual: Pattern) {
  expect parts("Lee, TAYLOR", usual, ["Taylor"]) == "TAYLOR//Lee"
  expect parts("de la Cruz, Mary Ann F.", usual) == "Mary Ann/F./de la Cruz"
}

test "a comma between two long halves is flagged where commas are rare" {
  expect parts("Ann Lee, Bo Fox", given_first) == "Bo Fox//Ann Lee !uncertain_split"
  expect parts("Paz Soto, Ana", Pattern { ..family_first, support: :commas }) == "Ana//Paz Soto"
}

test "one name is a given name" (usual: Pattern) {
  expect parts("Sari", usual, ["Sari"]) == "Sari//"
}

test "a line's own clue wins, and a disagreement is flagged" {
  expect parts("SATO Ken", given_first) == "Ken//SATO !against_pattern"
  expect parts("Ken Sato", family_first, ["Sato"]) == "Ken//Sato !against_pattern"
  expect parts("SATO Taylor", family_first, ["Taylor"]) == "Taylor//SATO !conflicting_clues"
  expect parts("Taylor Smith", Pattern { ..family_first, support: :weak }, ["Taylor"])
    == "Smith//Taylor !order_guessed"
}

test "particles go with the family name" {
  expect parts("Ana de la Cruz", given_first, [each("Cruz", "Lee")]) == "Ana//de la Cruz"
  expect parts("van der Berg Jan", family_first) == "Jan//van der Berg"
  expect parts("Sean O Brien", given_first) == "Sean//O Brien !uncertain_split"
  expect parts("ana o brien", given_first) == "ana/o/brien !uncertain_split"
  expect parts("al soto TK", family_first) == "TK//al soto !uncertain_split"
  expect parts("Le Thi Mai", family_first) == "Thi Mai//Le !uncertain_split"
  expect parts("Van Lee", given_first) == "Van//Lee"
}

test "La is a name unless it comes straight after de" {
  expect parts("Ana La Cruz", given_first) == "Ana La//Cruz !uncertain_split"
  expect parts("Ana De Le Cruz", given_first) == "Ana De Le//Cruz !uncertain_split"
  expect parts("Ana Van La Cruz", given_first) == "Ana Van La//Cruz !uncertain_split"
  expect parts("La De Cruz Ana", family_first) == "De Cruz Ana//La !uncertain_split"
  expect parts("De, La Toya sits here", given_first) == "La Toya//De"
}

test "De La goes with the family name, and La and Le alone don't" {
  expect shown("Sofia De La Cruz\nSofia Diaz\nJOSÉ DE LA ROSA\nAnh Le Tran\nLa Toya Smith") == [
    "Sofia/De La Cruz=Sofia De !uncertain_split",
    "Sofia/Diaz=Sofia Di.",
    "JOSÉ/DE LA ROSA=JOSÉ !uncertain_split",
    "Anh Le/Tran=Anh Le !uncertain_split",
    "La Toya/Smith=La Toya !uncertain_split",
  ]
}

test "De La goes with a family name that comes first" {
  expect shown("De La Cruz Sofia\nLI Wei\nSATO Ken")[0] == "Sofia/De La Cruz=Sofia !uncertain_split"
}

test "de la is read just as de los is, in any capitals and anywhere in a name" {
  de = each("de", "De", "DE")
  (la, los) = each(("la", "los"), ("La", "Los"), ("LA", "LOS"))
  for rest in ["", "\nLI Wei\nSATO Ken", "\nLee, Ann\nFox, Bo"] {
    for shape in [
      "Ana _ Cruz",
      "Ana Luz _ Cruz",
      "ANA _ CRUZ",
      "Ana _ CRUZ",
      "Ana Paz _ Cruz Jr. (new)",
      "_ Cruz",
      "_ Cruz Ana",
      "_ CRUZ Ana",
      "_ Cruz, Ana",
      "_ Cruz, New",
      "_ Cruz ana",
      "Ana\t_ Cruz",
      "Ana Luz _",
      "Ana _ Cruz RSP",
      "Ann Lee, Ana _ Cruz, Bo Fox",
    ] {
      known: List<Text> = ["Cruz"]
      for names in [known[..0], known[..]] {
        with_los = shown(shape.replace("_", "{de} {los}") + rest, names)
        expect shown(shape.replace("_", "{de} {la}") + rest, names)
          == with_los.map(child => child.replace(los, la))
      }
    }
  }
}

test "a long name is flagged unless something shows where to split it" {
  expect parts("Ana Paz Soto", given_first) == "Ana Paz//Soto !uncertain_split"
  expect parts("Ana Paz Soto", given_first, ["Soto"]) == "Ana Paz//Soto !uncertain_split"
  expect parts("Paz Soto Ana", family_first, ["Paz"]) == "Soto Ana//Paz !uncertain_split"
  expect parts("Ana Paz\tSoto", given_first, ["Soto"]) == "Ana Paz//Soto"
  expect parts("Ana Paz Soto", given_first, ["Soto", "Paz"]) == "Ana Paz//Soto !uncertain_split"
  expect parts("Ana Paz Soto", given_first, ["Soto", "Paz Soto"]) == "Ana//Paz Soto"
  expect parts("Ann Lee  Bo Fox", given_first, ["Fox"]) == "Ann Lee Bo//Fox !uncertain_split"
  expect parts("Ana PAZ SOTO", given_first) == "Ana//PAZ SOTO"
  expect parts("Ana\tPaz Soto", given_first) == "Ana//Paz Soto !uncertain_split"
}

// Returns the names of three or more words that get the wrong family name, and no flag for that.
fn quietly_misread(names: [LongName], others: Str, known: [Text]) -> List<Text> {
  pupils = read_list(names.map(name => "{name.written()}\n").join("") + others, known).pupils
  var found = List<Text>()
  for at, name in names {
    line = name.written()
    words = line.words().list()

    // Nothing tells "Soto J. Robert" from "John F. Soto", so its order rests on the list's, just as
    // that of "Soto Robert" does.
    is_two_names = words is [_, _] | [_, "J." | "j.", _]
    if not is_two_names
        and pupils[at].name.family != name.parts().1
        and not pupils[at].concerns.has(:uncertain_split) {
      found.push(line)
    }
  }

  found
}

test "a long name that's split wrongly is flagged, in any class" (
  names: List<LongName>,
  known: FewFamilies,
) {
  expect quietly_misread(names, "", known.map(at => long_family_names[at])) == []
}

test "a long name that's split wrongly is flagged, even where the pattern is clear" {
  family: LongFamily = each(0..16)
  var names = List<LongName>()
  for given in 0..12 {
    for order in Order.all {
      for casing in Casing.all { names.push(LongName { given, family, order, casing }) }
    }
  }

  // These outvote the rest, so that no name is flagged just because the order is in doubt.
  others = each("Wei LI\n", "LI Wei\n").repeat(2 * names.size)
  words = long_family_names[family].words().list()
  known = each("", long_family_names[family][..], words[0], words[words.size - 1], "Taylor")
  expect quietly_misread(names, others, [known]) == []
}

test "initials after a given name are the middle name" {
  expect parts("John F. X Hall", given_first) == "John/F. X/Hall"
  expect parts(each("Hall, J.", "J. Hall"), given_first) == "J.//Hall"
  expect parts("Hall, J. R.", given_first) == "J. R.//Hall"
  expect parts("Trần, Như Ý", given_first) == "Như Ý//Trần"
}

test "a stray letter doesn't become a cubby unseen" {
  text = each("Emma Smith, F\nLiam Stone, M", "o\tEmma\no\tLiam", "Emma S.\nLI Wei\nSATO Ken")
  expect read_list(text, []).pupils[0].concerns == [:uncertain_split]
}

test "a letter beside each name never takes a given name's place unflagged" (
  children: List<Child>,
  order: Order,
) {
  for shape in ["_, F", "_,M", "_ K", "_ S.", "_\tF", "o _", "o\t_", "K\t_"] {
    for others in ["", "LI Wei\nSATO Ken", "Wei LI\nKen SATO"] {
      text = children.map(child => shape.replace("_", child.written(order)) + "\n").join("")
      for child in read_list(text + others, []).pupils {
        expect child.name.given.trim_suffix(".").char_count() > 1 or not child.concerns.is_empty()
      }
    }
  }
}

test "capitals that may mark only a part of the family name are flagged" {
  expect parts("José ORTEGA Y GASSET", given_first) == "José ORTEGA/Y/GASSET !uncertain_split"
  expect parts("SOTO De PAZ Ana", family_first) == "De PAZ Ana//SOTO !uncertain_split"
  expect parts("Sean O BRIEN", given_first) == "Sean/O/BRIEN !uncertain_split"
  expect parts("Ann ST. JOHN", given_first) == "Ann ST.//JOHN !uncertain_split"
  expect parts("Sofia De La CRUZ", given_first) == "Sofia//De La CRUZ !uncertain_split"
  expect parts("An Van TRAN", given_first) == "An Van//TRAN !uncertain_split"
}

test "capitals that mark the whole family name aren't flagged" {
  expect parts("An Van\tTRAN", given_first) == "An Van//TRAN"
  expect parts("TRAN Van An", family_first) == "Van An//TRAN"
  expect parts("Al PAZ SOTO", given_first) == "Al//PAZ SOTO"
  expect parts("Mary AJ F. HALL", given_first) == "Mary AJ/F./HALL"
}

test "a run of particles leaves a given name, and doesn't cross a comma or a column" {
  expect parts("Al De La CRUZ", given_first) == "Al//De La CRUZ !uncertain_split"
  expect parts("De La CRUZ", given_first) == "De La//CRUZ !uncertain_split"
  expect parts("Ana De La\tCRUZ", given_first) == "Ana De La//CRUZ"
  expect parts("Paz, Ana De La CRUZ", given_first) == "Ana De La CRUZ//Paz"
  expect parts("PAZ De La CRUZ", family_first) == "De La CRUZ//PAZ !uncertain_split"
}

test "particles before a family name in capitals don't go on the cubby" {
  text = "Sofia De La CRUZ\nAna De Los SANTOS\nJan Van Der BERG\nAn Van TRAN\nEva de la ROSA"
  expect shown(text) == [
    "Sofia/De La CRUZ=Sofia !uncertain_split",
    "Ana/De Los SANTOS=Ana !uncertain_split",
    "Jan/Van Der BERG=Jan !uncertain_split",
    "An Van/TRAN=An Van !uncertain_split",
    "Eva/de la ROSA=Eva",
  ]
}

const particle_runs: List<Text> = [
  "De La", "De la", "de La", "DE La", "De Los", "Van der", "van der", "Van De La",
]

test "putting a family name in capitals doesn't part it from its run of particles" (
  given: LongGiven,
  run: Pick,
  known: FewFamilies,
) {
  start = "{long_given_names[given]} {particle_runs[run]}"

  // The Van in An Van is a particle too, so it joins the run.
  particles = if start.starts_with("An Van") {
    "Van {particle_runs[run]}"
  } else {
    particle_runs[run]
  }

  for (capitals, end) in [("CRUZ", ""), ("PAZ SOTO", ""), ("SOTO de PAZ", " Jr. (new)")] {
    for others in ["", "LI Wei\nSATO Ken\nKIM Bo", "Wei LI\nKen SATO"] {
      list = read_list("{start} {capitals}{end}\n{others}", known.map(at => long_family_names[at]))
      expect list.pupils[0].name.family == "{particles} {capitals}"
      if particles != "van der" { expect list.pupils[0].concerns.has(:uncertain_split) }
    }
  }
}

test "two columns outrank the list, capitals and known names" (survey: Survey, order: Order) {
  (given, family, name) = each(
    ("TAYLOR", "Paz Soto", Name { given: "TAYLOR", family: "Paz Soto" }),
    (
      "Mary Ann F.",
      "O Brien Jr.",
      Name { given: "Mary Ann", middle: "F.", family: "O Brien", suffix: "Jr." },
    ),
    ("Ana De La", "CRUZ", Name { given: "Ana De La", family: "CRUZ" }),
    ("J", "Hall", Name { given: "J", family: "Hall" }),
    ("Sari", "-", Name { given: "Sari" }),
    ("(none)", "Sari", Name { given: "Sari" }),
  )
  (left, right) = if order is :given_first { (given, family) } else { (family, given) }
  found = read(entry.parse_columns(left, right, order), KnownNames(["Taylor", "Mary"]), survey)
  expect (found.name, found.order, found.basis) == (name, order, Basis.columns)
  expect found.concerns == []
}

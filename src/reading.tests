const given_first = Pattern { order: :given_first, support: :clear }
const family_first = Pattern { order: :family_first, support: :clear }

// Returns "given/middle/family", and then any concerns.
fn shown(text: Str, usual: Pattern, known: [Text] = []) -> Text {
  found = read(entry.parse(text), KnownNames(known), Survey { pattern: usual })
  flags = found.concerns.map(doubt => " !{doubt.name}").join("")
  "{found.name.given}/{found.name.middle}/{found.name.family}{flags}"
}

test "a line with no clue follows the list" {
  expect shown("Sato Ken", given_first) == "Sato//Ken"
  expect shown("Sato Ken", family_first) == "Ken//Sato"
  expect shown("Sato Ken", Pattern { ..family_first, support: each(:weak, :commas) })
    == "Ken//Sato !order_guessed"
}

test "a comma outranks the list, capitals and known names" (usual: Pattern) {
  expect shown("Lee, TAYLOR", usual, ["Taylor"]) == "TAYLOR//Lee"
  expect shown("de la Cruz, Mary Ann F.", usual) == "Mary Ann/F./de la Cruz"
}

test "a comma between two long halves is flagged where commas are rare" {
  expect shown("Ann Lee, Bo Fox", given_first) == "Bo Fox//Ann Lee !uncertain_split"
  expect shown("Paz Soto, Ana", Pattern { ..family_first, support: :commas }) == "Ana//Paz Soto"
}

test "one name is a given name" (usual: Pattern) {
  expect shown("Sari", usual, ["Sari"]) == "Sari//"
}

test "a line's own clue wins, and a disagreement is flagged" {
  expect shown("SATO Ken", given_first) == "Ken//SATO !against_pattern"
  expect shown("Ken Sato", family_first, ["Sato"]) == "Ken//Sato !against_pattern"
  expect shown("SATO Taylor", family_first, ["Taylor"]) == "Taylor//SATO !conflicting_clues"
  expect shown("Taylor Smith", Pattern { ..family_first, support: :weak }, ["Taylor"])
    == "Smith//Taylor !order_guessed"
}

test "particles go with the family name" {
  expect shown("Ana de la Cruz", given_first, [each("Cruz", "Lee")]) == "Ana//de la Cruz"
  expect shown("van der Berg Jan", family_first) == "Jan//van der Berg"
  expect shown("Sean O Brien", given_first) == "Sean//O Brien !uncertain_split"
  expect shown("ana o brien", given_first) == "ana/o/brien !uncertain_split"
  expect shown("al soto TK", family_first) == "TK//al soto !uncertain_split"
  expect shown("Le Thi Mai", family_first) == "Thi Mai//Le !uncertain_split"
  expect shown("Van Lee", given_first) == "Van//Lee"
}

test "a long name is flagged unless something shows where to split it" {
  expect shown("Ana Paz Soto", given_first) == "Ana Paz//Soto !uncertain_split"
  expect shown("Ana Paz Soto", given_first, ["Soto"]) == "Ana Paz//Soto !uncertain_split"
  expect shown("Paz Soto Ana", family_first, ["Paz"]) == "Soto Ana//Paz !uncertain_split"
  expect shown("Ana Paz\tSoto", given_first, ["Soto"]) == "Ana Paz//Soto"
  expect shown("Ana Paz Soto", given_first, ["Soto", "Paz"]) == "Ana Paz//Soto !uncertain_split"
  expect shown("Ana Paz Soto", given_first, ["Soto", "Paz Soto"]) == "Ana//Paz Soto"
  expect shown("Ann Lee  Bo Fox", given_first, ["Fox"]) == "Ann Lee Bo//Fox !uncertain_split"
  expect shown("Ana PAZ SOTO", given_first) == "Ana//PAZ SOTO"
  expect shown("Ana\tPaz Soto", given_first) == "Ana//Paz Soto !uncertain_split"
}

test "initials after a given name are the middle name" {
  expect shown("John F. X Hall", given_first) == "John/F. X/Hall"
  expect shown(each("Hall, J.", "J. Hall"), given_first) == "J.//Hall"
  expect shown("Hall, J. R.", given_first) == "J. R.//Hall"
  expect shown("Trần, Như Ý", given_first) == "Như Ý//Trần"
}

test "La is a name unless it comes straight after de" {
  expect shown("Ana La Cruz", given_first) == "Ana La//Cruz !uncertain_split"
  expect shown("Ana De Le Cruz", given_first) == "Ana De Le//Cruz !uncertain_split"
  expect shown("Ana Van La Cruz", given_first) == "Ana Van La//Cruz !uncertain_split"
  expect shown("La De Cruz Ana", family_first) == "De Cruz Ana//La !uncertain_split"
  expect shown("De, La Toya sits here", given_first) == "La Toya//De"
}

test "capitals that may mark only a part of the family name are flagged" {
  expect shown("José ORTEGA Y GASSET", given_first) == "José ORTEGA/Y/GASSET !uncertain_split"
  expect shown("SOTO De PAZ Ana", family_first) == "De PAZ Ana//SOTO !uncertain_split"
  expect shown("Sean O BRIEN", given_first) == "Sean/O/BRIEN !uncertain_split"
  expect shown("Ann ST. JOHN", given_first) == "Ann ST.//JOHN !uncertain_split"
  expect shown("Sofia De La CRUZ", given_first) == "Sofia//De La CRUZ !uncertain_split"
  expect shown("An Van TRAN", given_first) == "An Van//TRAN !uncertain_split"
}

test "capitals that mark the whole family name aren't flagged" {
  expect shown("An Van\tTRAN", given_first) == "An Van//TRAN"
  expect shown("TRAN Van An", family_first) == "Van An//TRAN"
  expect shown("Al PAZ SOTO", given_first) == "Al//PAZ SOTO"
  expect shown("Mary AJ F. HALL", given_first) == "Mary AJ/F./HALL"
}

test "a run of particles leaves a given name, and doesn't cross a comma or a column" {
  expect shown("Al De La CRUZ", given_first) == "Al//De La CRUZ !uncertain_split"
  expect shown("De La CRUZ", given_first) == "De La//CRUZ !uncertain_split"
  expect shown("Ana De La\tCRUZ", given_first) == "Ana De La//CRUZ"
  expect shown("Paz, Ana De La CRUZ", given_first) == "Ana De La CRUZ//Paz"
  expect shown("PAZ De La CRUZ", family_first) == "De La CRUZ//PAZ !uncertain_split"
}

test "two columns outrank the list, capitals and known names" (survey: Survey, order: Order) {
  (given, family, name) = each(
    ("TAYLOR", "Paz Soto", Name { given: "TAYLOR", family: "Paz Soto" }),
    (
      "Mary Ann F.",
      "O Brien Jr.",
      Name { given: "Mary Ann", middle: "F.", family: "O Brien", suffix: "Jr." },
    ),
    ("Ana De La", "CRUZ", Name { given: "Ana De La", family: "CRUZ" }),
    ("J", "Hall", Name { given: "J", family: "Hall" }),
    ("Sari", "-", Name { given: "Sari" }),
    ("(none)", "Sari", Name { given: "Sari" }),
  )
  (left, right) = if order is :given_first { (given, family) } else { (family, given) }
  found = read(entry.parse_columns(left, right, order), KnownNames(["Taylor", "Mary"]), survey)
  expect (found.name, found.order, found.basis) == (name, order, Basis.columns)
  expect found.concerns == []
}

// Takes names as "given/family".
fn labels_for(names: [Str]) -> List<Text> {
  assign(names.map(name => {
    (given, family) = name.cut('/')
    Name { given, family: family else "" }
  })).map(label => label.text)
}

test "a label has only as much of the family name as it needs" {
  expect labels_for([]) == []
  expect labels_for(["Emma/Smith", "Liam/Smith"]) == ["Emma", "Liam"]
  expect labels_for(["Emma/Smith", "Emma/Stone", "Emma/Jones"])
    == ["Emma Sm.", "Emma St.", "Emma J."]
}

test "labels differ by more than a period, a capital or an accent" {
  expect labels_for(["Ann/Lee", "Ann/Leeson"]) == ["Ann Lee", "Ann Lees."]
  expect labels_for(["EMMA/SMITH", "Emma/Stone"]) == ["EMMA SM.", "Emma St."]
  expect labels_for(["José/Ávila", "Jose/Adams"]) == ["José Áv.", "Jose Ad."]
}

test "an abbreviation ends at a letter, with its accent" {
  expect labels_for(["Al/O'Neil", "Al/Owen"]) == ["Al O'N.", "Al Ow."]
  expect labels_for(["Al/Ray-Fox", "Al/Ray-Lee", "Al/Ray"]) == ["Al Ray-F.", "Al Ray-L.", "Al Ray"]
  expect labels_for(["Al/de la Cruz", "Al/Diaz"]) == ["Al de", "Al Di."]
  expect labels_for(["Al/E\u{301}mond", "Al/ʻAkau"]) == ["Al E\u{301}.", "Al ʻA."]
}

test "a child with one name keeps it whole" {
  expect labels_for([each("Sari", "/Sari"), "Sari/Putri"]) == ["Sari", "Sari P."]
}

test "an abbreviation isn't mistaken for a double given name" {
  expect labels_for(["Mary Jo/Hall", "Mary/Jones", "Mary/James"])
    == ["Mary Jo H.", "Mary Jon.", "Mary Ja."]
}

test "a middle initial or a suffix is the last resort" {
  john = Name { given: "John", family: "Hall" }
  labels = assign([john, Name { ..john, middle: "F." }, Name { ..john, suffix: "Jr." }])
  expect labels.map(label => label.text) == ["John Hall", "John F. Hall", "John Hall Jr."]
  expect labels.all(label => not label.has_namesake)
}

test "matching names are written in full, and flagged" {
  ann = Name { given: "Ann", family: "Lee" }
  expect assign([ann, Name { given: "Ann", family: "Fox" }, Name { ..ann, family: "LEE" }]) == [
    Label { text: "Ann Lee", has_namesake: true },
    Label { text: "Ann F.", has_namesake: false },
    Label { text: "Ann LEE", has_namesake: true },
  ]
}

test "an accent that's typed for an apostrophe doesn't hide a namesake" {
  names = ["O'Brien", "O´Brien"].map(family => Name { given: "Ann", family })
  expect assign(names).all(label => label.has_namesake)
}

test "family names that agree beyond the longest abbreviation are written whole" {
  start = "x".repeat(63)
  expect labels_for(["A/{start}aaa", "A/{start}bbb"]) == ["A {start}a.", "A {start}b."]
  expect labels_for(["A/{start}xaa", "A/{start}xbb"]) == ["A {start}xaa", "A {start}xbb"]
}

// With so few letters, generated names often begin alike.
type Letter = a | b

test "labels match a plain model" (children: List<(Letter, List<Letter>)>) {
  names = children.map(((given, family)) => {
    Name { given: given.name, family: family.map(letter => letter.name).join("") }
  })

  for at, label in assign(names) {
    name = names[at]
    var needed = 0
    for other_at, other in names {
      if other_at == at or other.given != name.given { continue }
      while needed <= name.family.size
          and other.family.starts_with(name.family.first_bytes(needed)) {
        needed += 1
      }
    }

    if needed > 64 { needed = name.family.size }
    period = if 0 < needed < name.family.size { "." } else { "" }
    expect label.text == "{name.given} {name.family.first_bytes(needed)}{period}".trim()
    expect label.has_namesake == (names.count(other => other == name) > 1)
  }
}

// One character as a reader sees it, and what's left of it when names are compared.
table Glyph   | written: Str      | plain: Str {
  o           | "o"               | "o"
  capital_o   | "O"               | "o"
  accented    | "ó"               | "o"
  combined    | "O\u{302}\u{303}" | "o"
  slashed     | "Ø"               | "o"
  s           | "s"               | "s"
  sharp_s     | "ß"               | "ss"
  han         | "王"              | "王"
  space       | " "               | " "
  hyphen      | "-"               | " "
  en_dash     | "–"               | " "
  apostrophe  | "’"               | ""
  okina       | "ʻ"               | ""
  period      | "."               | ""
  soft_hyphen | "\u{ad}"          | ""
}

// The double names end as a family name may begin.
table Given    | written: Str | plain: Str {
  single       | "Zoe"        | "zoe"
  accented     | "ZOË"        | "zoe"
  double       | "Zoe Os"     | "zoe os"
  hyphenated   | "Zoé-Ós"     | "zoe os"
  with_initial | "Zoe S."     | "zoe s"
  missing      | ""           | ""
}

// A middle initial or a suffix.
table Extra    | written: Str | plain: Str {
  initial      | "O."         | "o"
  bare_initial | "S"          | "s"
  junior       | "Jr."        | "jr"
  bare_junior  | "JR"         | "jr"
}

type Glyphs = List<Glyph> where it.size <= 5

data Drawn { given: Given, middle: Extra? = none, family: Glyphs, suffix: Extra? = none }

type Class = List<Drawn> where it.size <= 12

fn spell(glyphs: [Glyph]) -> Text { glyphs.map(glyph => glyph.written).join("") }

fn flatten(glyphs: [Glyph]) -> Text { glyphs.map(glyph => glyph.plain).join("") }

fn Drawn.name(self) -> Name {
  Name {
    given: @given.written,
    middle: @middle?.written else "",
    family: spell(@family),
    suffix: @suffix?.written else "",
  }
}

data Form { written: Text, plain: Text }

fn form(written: [Text], plain: Str) -> Form {
  Form {
    written: written.filter(part => part != "").join(" "),
    plain: plain.words().list().join(" "),
  }
}

fn Drawn.in_full(self) -> Form {
  name = @name()
  form(
    [name.given, name.middle, name.family, name.suffix],
    "{@given.plain} {@middle?.plain else ""} {flatten(@family)} {@suffix?.plain else ""}",
  )
}

// Returns every label that a reader could take for this child's, shortest first.
fn Drawn.forms(self) -> List<Form> {
  if @given is :missing { return [@in_full()] }
  var forms = List<Form>()
  for size in 0..=@family.size {
    is_cut = 0 < size < @family.size
    if is_cut and @family[size - 1].plain.is_blank() { continue }
    period = if is_cut and @family[size] is not :space { "." } else { "" }
    start = @family[..size]
    forms.push(form([@given.written, spell(start) + period], "{@given.plain} {flatten(start)}"))
  }

  forms + [@in_full()]
}

// This calls none of the code that it checks, not even `key`.
fn model_labels(class: [Drawn]) -> List<Label> {
  List.filled_by(class.size, at => {
    full = class[at].in_full()
    others = class[..at] + class[at + 1..]
    taken = others.flat_map(other => other.forms().map(each => each.plain))
    own = class[at].forms().filter(each => not taken.has(each.plain)) + [full]
    Label {
      text: own[0].written,
      has_namesake: others.any(other => other.in_full().plain == full.plain),
    }
  })
}

test "labels match a model that has accents, punctuation, double names, initials and suffixes" (
  class: Class,
) {
  expect assign(class.map(child => child.name())) == model_labels(class)
}

test "labels match that model for classmates who differ in one character" (
  child: Drawn,
  start: Glyphs,
) {
  for glyph in Glyph.all {
    kept = start.first_items(2)
    rest = child.family.first_items(2)
    class = [
      Drawn { ..child, family: kept + [Glyph.o] + rest },
      Drawn { ..child, family: kept + [glyph] + rest },
    ]
    expect assign(class.map(each => each.name())) == model_labels(class)
  }
}

test "a key is just what that model leaves of a name" (glyphs: List<Glyph>) {
  expect key(spell(glyphs)) == flatten(glyphs).words().list().join(" ")
}

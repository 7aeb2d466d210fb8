// Writes cubby labels. Each child has a list of possible labels, from the given name up to the full
// name, and gets the first that isn't on any classmate's list.

import unicode
import ./spelling { key }
import ./unshared { first_unshared }

// A child with one name has it in `given`.
pub data Name { given: Text, middle: Text = "", family: Text = "", suffix: Text = "" }

pub data Label {
  text: Text,
  // A classmate has the same full name, so the label may not tell them apart.
  has_namesake: Bool,
}

// Beyond this many characters a family name is written whole. Such a label isn't short anyway, and
// every abbreviation of a pasted run of junk would take quadratic memory.
const longest_abbreviation = 64

pub fn Name.full(self) -> Text {
  claim result == spaced(spaced(spaced(@given, @middle), @family), @suffix)

  join_parts(join_parts(join_parts(@given, @middle), @family), @suffix)
}

spec fn spaced(first: [u8], second: [u8]) -> [u8] {
  if first.size == 0 { second } else if second.size == 0 { first } else { first + " " + second }
}

fn join_parts(take first: Text, second: Str) -> Text {
  claim result == spaced(first, second)

  var joined = first
  if not joined.is_empty() and not second.is_empty() { joined.push(' ') }
  joined.add(second)
  joined
}

// Returns the sizes in bytes that a family name may be cut to, which for O'Neil leave O, O'N, O'Ne
// and O'Nei.
fn cut_sizes(family: Str) -> List<Size> {
  claim every size in result { 0 < size < family.size and family.is_boundary(size) }
  claim every at in 1..result.size { result[at - 1] < result[at] }

  // Where the name begins in ASCII, none of its letters is passed over.
  claim every size in 1..min(family.size, 65) {
    if ends_at_ascii_letter(family, size) { result.has(size) }
  }

  var found = List<Size>(), size = 0
  for count in 0..longest_abbreviation {
    invariant count <= size <= family.size and family.is_boundary(size)
    invariant every each in found {
      0 < each <= size and each < family.size and family.is_boundary(each)
    }

    invariant every each in 1..=size {
      if ends_at_ascii_letter(family, each) { found.has(each) }
    }

    character = first_character(family[size..])
    size += character.size
    if size == family.size { break }
    if character[0].is_letter() or spelling.has_letter(key(character)) { found.push(size) }
  }

  found
}

spec fn ends_at_ascii_letter(family: Str, size: Int) -> Bool {
  0 < size < family.size
    and family[size - 1].is_letter()
    and every at in 0..=size { family[at] is ' '..='~' }
}

// A letter's accents are part of it.
fn first_character(text: Str) -> Str {
  claim text.starts_with(result)
    and text.is_boundary(result.size)
    and result.is_empty() == text.is_empty()
  claim if text.size > 1 and text[0] is ' '..='~' and text[1] is ' '..='~' { result.size == 1 }

  unicode.first_graphemes(text, 1)
}

// A whole word needs no period, as in "Sofia De".
fn abbreviate(family: Str, size: Size) -> Text {
  claim size <= family.size
    and (result == family.bytes[..size] or result == family.bytes[..size] + ".")

  if first_character(family[size..]) == " " { family[..size] } else { "{family[..size]}." }
}

// Returns the labels that could stand for a child, shortest first.
pub fn choices(name: Name) -> List<Text> {
  claim result.size > 0 and result[result.size - 1] == name.full()
  claim name.given.is_blank() or every choice in result { choice.starts_with(name.given) }
  claim if name.given.is_blank() {
    result.size == 1
  } else {
    sizes = cut_sizes(name.family)
    result.size == sizes.size + 3
      and result[0] == name.given
      and result[sizes.size + 1] == spaced(name.given, name.family)
      and every at, size in sizes {
        start = name.given.bytes + " " + name.family.bytes[..size]
        result[at + 1] == start or result[at + 1] == start + "."
      }
  }

  // A roster may keep a child's only name as the family name, and that isn't to be shortened.
  if name.given.is_blank() { return [name.full()] }

  shortened =
    cut_sizes(name.family).map(size => join_parts(name.given, abbreviate(name.family, size)))
  [name.given] + shortened + [join_parts(name.given, name.family), name.full()]
}

pub fn choice_keys(name: Name) -> List<Text> {
  claim result.size == choices(name).size
  claim every at in 0..result.size { result[at] == key(choices(name)[at]) }

  choices(name).map(choice => key(choice))
}

pub fn full_key(name: Name) -> Text { key(name.full()) }

// The text is one of this child's possible labels, and each shorter one could be a classmate's.
pub spec fn is_shortest(names: [Name], child: Int, text: Str) -> Bool {
  name = names.get(child) else return false
  any at in 0..choices(name).size {
    text == choices(name)[at] and every shorter in 0..at {
      any other in 0..names.size {
        other != child and choice_keys(names[other]).has(choice_keys(name)[shorter])
      }
    }
  }
}

pub spec fn has_namesake(names: [Name], child: Int) -> Bool {
  name = names.get(child) else return false
  any other in 0..names.size { other != child and full_key(name) == full_key(names[other]) }
}

// Returns the position of each child's label among that child's choices.
pub fn choose(names: [Name]) -> List<Size> {
  claim result.size == names.size
  claim every a in 0..names.size { result[a] < choice_keys(names[a]).size }

  // Every shorter choice could be taken for a classmate.
  claim every a in 0..names.size {
    every shorter in 0..result[a] {
      any b in 0..names.size {
        b != a and choice_keys(names[b]).has(choice_keys(names[a])[shorter])
      }
    }
  }

  // The chosen one couldn't, unless there's nothing longer.
  claim every a in 0..names.size, b in 0..names.size {
    if a != b and choice_keys(names[b]).has(choice_keys(names[a])[result[a]]) {
      result[a] == choice_keys(names[a]).size - 1
    }
  }

  keys = names.map(choice_keys)
  positions = first_unshared(keys)
  List.filled_by(names.size, child => positions[child] else (keys[child].size - 1))
}

pub fn label_texts(names: [Name]) -> List<Text> {
  claim result.size == names.size
  claim every a in 0..names.size { is_shortest(names, a, result[a]) }
  claim every a in 0..names.size, b in 0..names.size {
    if key(result[a]) == key(result[b]) { full_key(names[a]) == full_key(names[b]) }
  }

  chosen = choose(names)
  texts = List.filled_by(names.size, child => choices(names[child])[chosen[child]])
  prove every a in 0..names.size { choice_keys(names[a]).has(key(texts[a])) }
  texts
}

pub fn find_namesakes(names: [Name]) -> List<Bool> {
  claim result.size == names.size
  claim every a in 0..names.size { result[a] == has_namesake(names, a) }

  keys: List<List<Text>> = names.map(name => [full_key(name)])
  first_unshared(keys).map(position => position is none)
}

// Returns a label for each name, in the same order.
pub fn assign(names: [Name]) -> List<Label> {
  claim result.size == names.size

  // Labels only look alike if the full names do.
  claim every a in 0..names.size, b in 0..names.size {
    if key(result[a].text) == key(result[b].text) { full_key(names[a]) == full_key(names[b]) }
  }

  // Exactly the children whose full names match are flagged.
  claim every a in 0..names.size { result[a].has_namesake == has_namesake(names, a) }

  claim every a in 0..names.size { is_shortest(names, a, result[a].text) }

  texts = label_texts(names)
  namesakes = find_namesakes(names)
  List.filled_by(names.size, child => Label { text: texts[child], has_namesake: namesakes[child] })
}

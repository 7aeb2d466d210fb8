// Writes cubby labels. Each child has a list of possible labels, from the given name up to the full
// name, and gets the first that isn't on any classmate's list.

import unicode
import ./spelling { key }
import ./unshared { first_unshared }

// A child with one name has it in `given`.
pub data Name { given: Text, middle: Text = "", family: Text = "", suffix: Text = "" }

pub data Label {
  text: Text,
  // A classmate has the same full name, so the label may not tell them apart.
  has_namesake: Bool,
}

// Beyond this many characters a family name is written whole. Such a label isn't short anyway, and
// every abbreviation of a pasted run of junk would take quadratic memory.
const longest_abbreviation = 64

pub fn Name.full(self) -> Text { join_parts([@given, @middle, @family, @suffix]) }

fn join_parts(parts: [Text]) -> Text { parts.filter(part => not part.is_empty()).join(" ") }

// Returns "O.", "O'N.", "O'Ne." and "O'Nei." for O'Neil.
fn abbreviations(family: Str) -> List<Text> {
  characters = unicode.graphemes(unicode.first_graphemes(family, longest_abbreviation + 1)).list()
  var found = List<Text>(), start = ""
  for at, character in characters {
    next = characters.get(at + 1) else break
    start.add(character)
    if spelling.has_letter(key(character)) {
      found.push(if next == " " { start } else { "{start}." })
    }
  }

  found
}

// Returns the labels that could stand for a child, shortest first.
fn choices(name: Name) -> List<Text> {
  claim result.size > 0 and result[result.size - 1] == name.full()

  var found: List<Text> = [name.given]
  for start in abbreviations(name.family) { found.push(join_parts([name.given, start])) }
  found.push(join_parts([name.given, name.family]))

  // A roster may keep a child's only name as the family name, and that isn't to be shortened.
  if name.given.is_blank() { found.clear() }
  found.push(name.full())
  found
}

fn choice_keys(name: Name) -> List<Text> {
  claim result.size == choices(name).size
  claim every at in 0..result.size { result[at] == key(choices(name)[at]) }

  choices(name).map(choice => key(choice))
}

pub fn full_key(name: Name) -> Text { key(name.full()) }

// The text is one of this child's possible labels, and each shorter one could be a classmate's.
pub spec fn is_shortest(names: [Name], child: Int, text: Str) -> Bool {
  name = names.get(child) else return false
  any at in 0..choices(name).size {
    text == choices(name)[at] and every shorter in 0..at {
      any other in 0..names.size {
        other != child and choice_keys(names[other]).has(choice_keys(name)[shorter])
      }
    }
  }
}

pub spec fn has_namesake(names: [Name], child: Int) -> Bool {
  name = names.get(child) else return false
  any other in 0..names.size { other != child and full_key(name) == full_key(names[other]) }
}

// Returns the position of each child's label among that child's choices.
fn choose(names: [Name]) -> List<Size> {
  claim result.size == names.size
  claim every a in 0..names.size { result[a] < choice_keys(names[a]).size }

  // Every shorter choice could be taken for a classmate.
  claim every a in 0..names.size {
    every shorter in 0..result[a] {
      any b in 0..names.size {
        b != a and choice_keys(names[b]).has(choice_keys(names[a])[shorter])
      }
    }
  }

  // The chosen one couldn't, unless there's nothing longer.
  claim every a in 0..names.size, b in 0..names.size {
    if a != b and choice_keys(names[b]).has(choice_keys(names[a])[result[a]]) {
      result[a] == choice_keys(names[a]).size - 1
    }
  }

  keys = names.map(choice_keys)
  positions = first_unshared(keys)
  List.filled_by(names.size, child => positions[child] else (keys[child].size - 1))
}

fn label_texts(names: [Name]) -> List<Text> {
  claim result.size == names.size
  claim every a in 0..names.size { is_shortest(names, a, result[a]) }
  claim every a in 0..names.size, b in 0..names.size {
    if key(result[a]) == key(result[b]) { full_key(names[a]) == full_key(names[b]) }
  }

  chosen = choose(names)
  texts = List.filled_by(names.size, child => choices(names[child])[chosen[child]])
  prove every a in 0..names.size { choice_keys(names[a]).has(key(texts[a])) }
  texts
}

fn find_namesakes(names: [Name]) -> List<Bool> {
  claim result.size == names.size
  claim every a in 0..names.size { result[a] == has_namesake(names, a) }

  keys: List<List<Text>> = names.map(name => [full_key(name)])
  first_unshared(keys).map(position => position is none)
}

// Returns a label for each name, in the same order.
pub fn assign(names: [Name]) -> List<Label> {
  claim result.size == names.size

  // Labels only look alike if the full names do.
  claim every a in 0..names.size, b in 0..names.size {
    if key(result[a].text) == key(result[b].text) { full_key(names[a]) == full_key(names[b]) }
  }

  // Exactly the children whose full names match are flagged.
  claim every a in 0..names.size { result[a].has_namesake == has_namesake(names, a) }

  claim every a in 0..names.size { is_shortest(names, a, result[a].text) }

  texts = label_texts(names)
  namesakes = find_namesakes(names)
  List.filled_by(names.size, child => Label { text: texts[child], has_namesake: namesakes[child] })
}

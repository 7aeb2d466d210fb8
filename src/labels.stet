// Writes cubby labels. Each child has a list of possible labels, from the given name up to the full
// name, and gets the first that isn't on any classmate's list.

import unicode
import ./spelling { key }

// A child with one name has it in `given`.
pub data Name { given: Text, middle: Text = "", family: Text = "", suffix: Text = "" }

pub data Label {
  text: Text,
  // A classmate has the same full name, so the label may not tell them apart.
  has_namesake: Bool,
}

// Beyond this many characters a family name is written whole. Such a label isn't short anyway, and
// every abbreviation of a pasted run of junk would take quadratic memory.
const longest_abbreviation = 64

pub fn Name.full(self) -> Text { join_parts([@given, @middle, @family, @suffix]) }

fn join_parts(parts: [Text]) -> Text { parts.filter(part => not part.is_empty()).join(" ") }

// Returns "O.", "O'N.", "O'Ne." and "O'Nei." for O'Neil.
fn abbreviations(family: Str) -> List<Text> {
  characters = unicode.graphemes(unicode.first_graphemes(family, longest_abbreviation + 1)).list()
  var found = List<Text>(), start = ""
  for at, character in characters {
    next = characters.get(at + 1) else break
    start.add(character)
    if spelling.has_letter(key(character)) {
      found.push(if next == " " { start } else { "{start}." })
    }
  }

  found
}

// Returns the labels that could stand for a child, shortest first.
fn choices(name: Name) -> List<Text> {
  var found: List<Text> = [name.given]
  for start in abbreviations(name.family) { found.push(join_parts([name.given, start])) }
  found.push(join_parts([name.given, name.family]))

  // A roster may keep a child's only name as the family name, and that isn't to be shortened.
  if name.given.is_blank() { found.clear() }
  found.push(name.full())
  found
}

// The positions of the first and last children who have some key.
data Holders { first: Int, last: Int }

fn index_holders(keys: [List<Text>]) -> Map<Text, Holders> {
  var index = Map<Text, Holders>()
  for child, own in keys {
    for held in own {
      first = index.get(held)?.first else child
      index[held] = Holders { first, last: child }
    }
  }

  index
}

fn is_shared(index: Map<Text, Holders>, held: Str) -> Bool {
  index.get(held) is some(holders) and holders.first != holders.last
}

// Returns a label for each name, in the same order.
pub fn assign(names: [Name]) -> List<Label> {
  options = names.map(choices)
  keys = options.map(own => own.map(choice => key(choice)))
  full_keys: List<List<Text>> = names.map(name => [key(name.full())])
  index = index_holders(keys)
  full_index = index_holders(full_keys)

  List.filled_by(names.size, child => {
    chosen = keys[child].find_where(held => not is_shared(index, held)) else (keys[child].size - 1)
    Label { text: options[child][chosen], has_namesake: is_shared(full_index, full_keys[child][0]) }
  })
}

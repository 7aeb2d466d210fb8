// Finds what one line says about where its family name is.

import ./entry { Entry }
import ./spelling { is_in_capitals, is_lowercase, key }
import ./vocabulary { is_particle }

pub type Order = given_first | family_first

// The family names that the office already has.
pub type KnownNames { keys: Set<Text>, most_words: Int }

pub fn KnownNames.new(names: [Text]) -> KnownNames {
  keys = names.map(name => key(name))
  KnownNames { keys: Set.of(keys), most_words: keys.map(each => each.words().count()).max() else 0 }
}

pub fn KnownNames.has(self, words: [Text]) -> Bool { @keys.has(key(words.join(" "))) }

// How many words at each end of a name some clue marks as the family name.
pub data Ends { leading: Size = 0, trailing: Size = 0 }

// A clue that marks both ends says nothing about the order.
pub fn Ends.order(self) -> Order? {
  if (@leading > 0) == (@trailing > 0) { return none }
  if @leading > 0 { :family_first } else { :given_first }
}

pub fn Ends.size_for(self, order: Order) -> Size {
  match order {
    :family_first => @leading
    :given_first => @trailing
  }
}

pub data Clues { capitals: Ends = Ends {}, known: Ends = Ends {} }

// Capitals outrank a known name, since one family's name is often another child's given name.
pub fn Clues.order(self) -> Order? { @capitals.order() else @known.order() }

pub fn find(line: Entry, known: KnownNames) -> Clues {
  Clues { capitals: capitalized_ends(line.words), known: known_ends(line.words, known) }
}

// Takes the longest match at each end that leaves a given name.
fn known_ends(words: [Text], known: KnownNames) -> Ends {
  var ends = Ends {}
  for size in 1..=min(words.size - 1, known.most_words) {
    if known.has(words.first_items(size)) { ends.leading = size }
    if known.has(words.last_items(size)) { ends.trailing = size }
  }

  ends
}

fn capitalized_ends(words: [Text]) -> Ends {
  Ends { leading: capitalized_run(words), trailing: capitalized_run(words.reversed()) }
}

// Counts the words in capitals at the start, with their particles, if they stand out from the rest.
fn capitalized_run(words: [Text]) -> Size {
  size = words.find_where(
    word => not (is_stressed(word) or (is_lowercase(word) and is_particle(word)))
  ) else return 0
  if words[..size].any(is_stressed) and words[size..].any(spelling.has_small_letter) {
    size
  } else {
    0
  }
}

// LI and NG are family names in capitals, but AJ and KC are given names.
pub fn is_stressed(word: Str) -> Bool {
  has_vowel = word.bytes.any(letter => "AEIOUY".has(letter))
  is_initials = word.size == 2 and word != "NG" and (word.ends_with("J") or not has_vowel)
  is_in_capitals(word) and not is_initials
}

// Looks for a second child who has ended up in another's note.

import unicode
import ./cutting
import ./lines
import ./name_words { has_only_likely_words, is_likely_name_word }
import ./spelling { has_capital, is_lowercase }
import ./tokens
import ./vocabulary { is_particle }

pub fn may_be_in(note: Str) -> Bool {
  has_only_likely_words(note) or has_full_name(note) or has_listed_name(note)
}

// As in "Ann Lee 2. Bo Fox".
fn has_full_name(note: Str) -> Bool {
  var run = 0
  for word in unicode.words(note) {
    bare = unicode.trim_where(word, unicode.is_punctuation_or_symbol)
    if not is_likely_name_word(bare) { run = 0 } else if not is_lowercase(bare) { run += 1 }
    if run == 2 { return true }
  }

  false
}

// A child with one name only stands out at the start of a cell, or after a number or a bullet.
fn has_listed_name(note: Str) -> Bool {
  if cutting.split(note, c => c is '\t' | '|' | ';').any(begins_with_name) { return true }

  words = unicode.words(note)
  for at in 0..words.size {
    if lines.split(words[at..].first_items(3).join(" ")) is [item]
        and item.is_item()
        and begins_with_name(item.content) {
      return true
    }
  }

  false
}

// "Sari (new)", "Sari & Bo" and "Ann Lee" do, but "Loves drawing" and "March 2019" don't.
fn begins_with_name(text: Str) -> Bool {
  found = tokens.scan(text)
  first = found.first() else return false
  if first.kind is not :word or not has_only_likely_words(first.text) { return false }
  next = found.get(1) else return true
  next.kind is not :word
    or next.text is "&" | "and"
    or has_capital(next.text)
    or is_particle(next.text)
}

// Looks at how words are written. Nothing here changes a name that's returned to the caller.

import unicode
import ./cutting
import ./plain

// Returns a key that's the same for texts that a reader would take for the same name. It ignores
// case, accents, periods, apostrophes and invisible characters, and takes a hyphen for a space.
pub fn key(text: Str) -> Text {
  // O´Brien has an accent for an apostrophe, and NFKD would put a space in its place.
  decomposed = if text.contains("´") {
    unicode.nfkd(text.replace("´", "'"))
  } else {
    unicode.nfkd(text)
  }

  var bare = ""
  for c in unicode.nfkd(unicode.fold_full(decomposed)).chars {
    if is_accent(c) or is_apostrophe(c) or c == '.' or unicode.is_default_ignorable(c) { continue }
    bare.push_char(if is_dash(c) { ' ' } else { base_letter(c) })
  }

  unicode.words(bare).join(" ")
}

// Other combining marks, such as the vowels of Hindi and Thai, are as distinct as letters.
fn is_accent(c: Char) -> Bool { c is '\u{300}'..='\u{36f}' }

// Unicode doesn't take these apart into a letter and an accent.
table base_letter(c: Char) -> Char {
  'ı'  => 'i'
  'ł'  => 'l'
  'ø'  => 'o'
  'đ'  => 'd'
  else => c
}

pub fn is_apostrophe(c: Char) -> Bool { c is '\'' | '‘' | '’' | 'ʻ' | 'ʼ' | '`' }

pub fn is_dash(c: Char) -> Bool { unicode.category(c) is :dash_punctuation }

pub fn has_letter(text: Str) -> Bool { text.char_list().any(unicode.is_letter) }

pub fn starts_with(text: Str, is_wanted: fn(Char) -> Bool) -> Bool {
  cutting.read_char(text, 0) is some(c) and is_wanted(c)
}

// Whitespace, and the invisible marks that mail programs leave around words. Joiners aren't among
// them, since they're part of how some names are spelled.
pub fn is_padding(c: Char) -> Bool {
  c.is_space()
    or c is '\u{feff}' | '\u{200b}' | '\u{200e}' | '\u{200f}'
    or c is '\u{202a}'..='\u{202e}' | '\u{2066}'..='\u{2069}'
}

pub spec fn is_trimmed(text: Str) -> Bool {
  cutting.char_at(text, 0) is some(first)
    and not is_padding(first)
    and cutting.last_char(text) is some(last)
    and not is_padding(last)
}

pub fn trim(text: Str) -> Str {
  claim cutting.is_in(result, text)
  claim if cutting.char_at(text, 0) is some(first) and not is_padding(first) { result.size > 0 }
  claim if is_trimmed(text) or plain.has_letters_at_ends(text) { result == text }

  cutting.trim(text, is_padding)
}

pub fn has_capital(text: Str) -> Bool { text.char_list().any(unicode.is_upper) }

pub fn has_small_letter(text: Str) -> Bool { text.char_list().any(unicode.is_lower) }

pub fn is_lowercase(text: Str) -> Bool { has_small_letter(text) and not has_capital(text) }

// Only the last two letters are looked at, so that McDONALD counts and an initial doesn't.
pub fn is_in_capitals(word: Str) -> Bool {
  letters = word.char_list().filter(c => unicode.is_letter(c) and c != 'ß')
  not word.has('.') and letters.size >= 2 and letters.last_items(2).all(unicode.is_upper)
}

// J.R. and D.R. are initials, though they have the keys of Jr. and Dr.
pub fn has_inner_period(word: Str) -> Bool { word.trim_chars(".").has('.') }

// Rules out numbers, symbols and email addresses, but lets a mistyped name through.
pub fn could_be_name(word: Str) -> Bool {
  claim if plain.is_word(word) { result }

  starts_with(cutting.trim(word, is_apostrophe), c => unicode.is_letter(c) or c == '\u{fffd}')
    and not word.has('@')
}

pub fn is_name_character(c: Char) -> Bool {
  unicode.is_letter(c)
    or unicode.category(c) is :nonspacing_mark | :spacing_mark | :format
    or is_apostrophe(c)
    or is_dash(c)
    or c is '.' | '·' | '・'
}

// Describes a plainly typed name, such as "de la Cruz, Zoë-Mae", for the claims that follow one
// from the pasted text to its record. Nothing here is built.

import unicode
import ./cutting { char_at, chars_of_parts, has_only, last_char }
import ./reserved { is_note_word, is_particle, is_suffix }
import ./spelling { is_lowercase }

pub data Typed {
  words: List<Text>,
  // How many words come before the comma, or 0 if there's none.
  comma: Size,
}

pub spec fn Typed.text(self) -> [u8] { @text_from(0) }

pub spec fn Typed.text_from(self, at: Int) -> [u8] {
  decreases @words.size - at

  word = @words.get(at) else return []
  if at + 1 == @words.size { return word }
  word.bytes + ((if at + 1 == @comma { ", " } else { " " }).bytes + @text_from(at + 1))
}

// The line is just this name, by itself or after a marker.
pub spec fn Typed.is_on(self, line: [u8]) -> Bool {
  size = line.size - @text().size
  size >= 0 and line[size..] == @text() and (size == 0 or is_marker(line[..size]))
}

// Such as "- ", "7. " or "12) ".
pub spec fn is_marker(text: [u8]) -> Bool {
  digits = text.size - 2
  text == "- "
    or (digits > 0
      and text[digits] is '.' | ')'
      and text[digits + 1] == ' '
      and every at in 0..digits { text[at] is '0'..='9' })
}

pub spec fn Typed.is_plain(self) -> Bool {
  @comma < @words.size and every word in @words { is_word(word) }
}

pub spec fn Typed.is_name(self) -> Bool {
  @is_plain() and every word in @words { is_name_word(word) }
}

// It couldn't be a suffix, or begin a note.
pub spec fn is_name_word(word: Str) -> Bool {
  not is_suffix(word) and not is_note_word(word) and (not is_lowercase(word) or is_particle(word))
}

// Letters of any script and their accents, with apostrophes and single hyphens between them.
pub spec fn is_word(text: [u8]) -> Bool {
  opaque

  claim if result {
    has_letters_at_ends(text)
      and every byte in text { byte is not '.' | '@' | ')' | ':' | ';' | ',' | '\t' | '|' }
  }

  has_letters_at_ends(text)
    and has_only(text, is_word_character)
    and every at in 1..text.size { text[at - 1] != '-' or text[at] != '-' }
}

pub spec fn has_letters_at_ends(text: [u8]) -> Bool {
  char_at(text, 0) is some(first)
    and is_letter(first)
    and last_char(text) is some(last)
    and (is_letter(last) or is_accent(last))
}

pub spec fn is_word_character(c: Char) -> Bool {
  is_letter(c) or is_accent(c) or c is '-' | '\'' | '’'
}

// The categories imply the rest, but the prover can't compare two of Unicode's tables.
pub spec fn is_letter(c: Char) -> Bool {
  unicode.category(c) is :uppercase_letter | :lowercase_letter | :titlecase_letter | :other_letter
    and unicode.is_letter(c)
    and not unicode.is_digit(c)
}

pub spec fn is_accent(c: Char) -> Bool { unicode.category(c) is :nonspacing_mark | :spacing_mark }

// Each word is a token, and so is the comma.
pub spec fn Typed.count_tokens(self) -> Int { @words.size + min(@comma, 1) }

pub spec fn Typed.is_comma(self, token: Int) -> Bool { 0 < @comma and @comma == token }

pub spec fn Typed.words_before(self, token: Int) -> Int {
  if 0 < @comma < token { token - 1 } else { token }
}

pub spec fn Typed.onward(self, token: Int) -> [u8] {
  rest = @text_from(@words_before(token))
  if @is_comma(token) { ", ".bytes + rest } else { rest }
}

pub proof fn text_is_plain(typed: Typed, at: Int) {
  require typed.is_plain(), 0 <= at < typed.words.size
  decreases typed.words.size - at

  claim is_utf8(typed.text_from(at))
  claim has_letters_at_ends(typed.text_from(at))
  claim has_only(typed.text_from(at), c => is_word_character(c) or c is ' ' | ',')

  word = typed.words[at]
  unfold is_word(word)
  if at + 1 == typed.words.size { return }

  text_is_plain(typed, at + 1)
  gap = (if at + 1 == typed.comma { ", " } else { " " }).bytes
  rest = typed.text_from(at + 1)
  utf8_join(gap, rest)
  utf8_join(word, gap + rest)
  chars_of_parts(gap + rest, gap, rest)
  chars_of_parts(typed.text_from(at), word, gap + rest)
}

pub spec fn begins_with_word(line: [u8], word: [u8]) -> Bool {
  is_word(word)
    and has_letters_at_ends(word)
    and char_at(line, 0) == char_at(word, 0)
    and line.starts_with(word)
    and line.get(word.size) is none | some(' ' | ',')
}

pub proof fn token_begins_onward(typed: Typed, token: Int) {
  require typed.is_plain(), token >= 0, typed.onward(token).size > 0

  spec line = typed.onward(token)
  spec next = typed.onward(token + 1)
  claim token < typed.count_tokens()
  claim if typed.is_comma(token) {
    line.starts_with(", ") and line[1..][1..] == next and has_letters_at_ends(next)
  } else {
    word = typed.words[typed.words_before(token)]
    begins_with_word(line, word)
      and if line.get(word.size) is some(' ') {
        line[word.size..][1..] == next and has_letters_at_ends(next)
      } else {
        line[word.size..] == next
      }
  }

  at = typed.words_before(token)
  text_is_plain(typed, at)
  if typed.is_comma(token) { return }
  if at + 1 < typed.words.size { text_is_plain(typed, at + 1) }
  chars_of_parts(line, typed.words[at], line[typed.words[at].size..])
}

pub proof fn text_has_no_punctuation(typed: Typed, at: Int) {
  require typed.is_plain(), 0 <= at < typed.words.size
  decreases typed.words.size - at

  spec text = typed.text_from(at)
  claim every byte in text { byte is not '.' | ')' | ':' | ';' }
  claim if at >= typed.comma { not text.has(',') }
  claim every a in 0..text.size, b in 0..text.size {
    if text[a] == ',' and text[b] == ',' { a == b }
  }

  if at + 1 < typed.words.size { text_has_no_punctuation(typed, at + 1) }
}

pub proof fn line_is_plain(typed: Typed, line: Str) {
  require typed.is_plain(), typed.is_on(line)

  claim has_letters_at_ends(typed.text())
  claim spelling.is_trimmed(line) and not line.starts_with(">")

  text_is_plain(typed, 0)
  chars_of_parts(line, line.bytes[..line.size - typed.text().size], typed.text())
  if line.size == typed.text().size {
    prove line == typed.text()
  } else {
    prove line[0] is '-' | '0'..='9'
  }
}

// Judges how much words look like a name. A *possible* name word only has to begin like one, so
// "new" and "Em1ly" are. A *likely* one is also free of digits and symbols, is no note word, and
// isn't all in small letters unless it's a particle.

import unicode
import ./spelling { could_be_name, is_lowercase }
import ./tokens { Token }
import ./vocabulary { is_note_word, is_particle }

pub fn is_possible_name_token(token: Token) -> Bool {
  token.kind is :word and could_be_name(token.text)
}

pub fn is_likely_name_token(token: Token) -> Bool {
  token.kind is :word and is_likely_name_word(token.text)
}

pub fn is_likely_name_word(word: Str) -> Bool {
  could_be_name(word)
    and word.char_list().all(spelling.is_name_character)
    and not is_note_word(word)
    and (is_particle(word) or not is_lowercase(word))
}

// A single letter doesn't count, since it's more likely a code, such as M or F.
pub fn has_only_likely_words(text: Str) -> Bool {
  words = unicode.words(text).map(word => unicode.trim_where(word, tokens.is_comma))
  text.size > 1 and words.all(is_likely_name_word)
}

// Such as "Lee" or "de la Cruz". A particle with a capital may be a name itself.
pub fn has_only_particles_before_last(words: [Str]) -> Bool {
  words[..words.size - 1].all(word => is_lowercase(word) and is_particle(word))
}

// Cuts a line into words, separators, and the asides that its punctuation sets off.

import unicode
import ./cutting { cut_start, is_in, trim_end }
import ./plain { Typed }
import ./spelling { is_dash, is_padding, trim }

pub type Kind =
  | word
  | comma
  // As between the cells of a table.
  | tab_or_bar
  | quoted
  | parenthesized
  | bracketed
  // The rest of the line, after a dash, a colon or a semicolon.
  | remark
  // The rest of the line, after a bracket or a quote that's never closed.
  | unclosed

pub data Token {
  kind: Kind,
  // This leaves out the punctuation around an aside.
  text: Str,
  // The line from this token to its end.
  onward: Str,
}

pub spec fn Token.is_from(self, line: Str) -> Bool {
  is_in(@text, line) and is_in(@onward, line) and (@kind is not :word or not @text.has(' '))
}

pub spec fn Token.is_of(self, typed: Typed, at: Int) -> Bool {
  if typed.is_comma(at) { return @kind is :comma }
  @kind is :word and typed.words.get(typed.words_before(at)) is some(word) and @text == word
}

pub fn scan(line: Str) -> List<Token> {
  claim every token in result { token.is_from(line) }
  claim every typed: Typed {
    if typed.is_plain() and line == typed.text() {
      result.size == typed.count_tokens() and every at, token in result { token.is_of(typed, at) }
    }
  }

  var found = List<Token>(), rest = trim(line)
  prove every typed: Typed {
    if typed.is_plain() and line == typed.text() { rest == line }
  } by {
    plain.text_is_plain(typed, 0)
  }

  while cutting.read_char(rest, 0) is some(first) {
    invariant is_in(rest, line)
    invariant every typed: Typed {
      if typed.is_plain() and line == typed.text() {
        found.size <= typed.count_tokens()
          and rest == typed.onward(found.size)
          and every at, token in found { token.is_of(typed, at) }
      }
    }

    (next, after) = next_token(rest, first)
    found.push(next)
    rest = after
  }

  prove every typed: Typed {
    if typed.is_plain() and line == typed.text() { found.size == typed.count_tokens() }
  } by {
    if found.size < typed.count_tokens() {
      plain.text_is_plain(typed, typed.words_before(found.size))
    }
  }

  found
}

// Returns the token at the start of `line`, and the line from the next one on.
fn next_token(line: Str, first: Char) -> (Token, Str) {
  proved require cutting.char_at(line, 0) == first

  claim result.0.is_from(line) and is_in(result.1, line)
  claim every typed: Typed, at: Size {
    if typed.is_plain() and line == typed.onward(at) {
      at < typed.count_tokens() and result.0.is_of(typed, at) and result.1 == typed.onward(at + 1)
    }
  }

  (kind, text, after) = cut_token(line, first)
  token = Token { kind, text: trim(text), onward: line }
  rest = skip_padding(after)
  prove every typed: Typed, at: Size {
    if typed.is_plain() and line == typed.onward(at) {
      at < typed.count_tokens() and token.is_of(typed, at) and rest == typed.onward(at + 1)
    }
  } by {
    plain.token_begins_onward(typed, at)
  }

  (token, rest)
}

fn skip_padding(text: Str) -> Str {
  claim is_in(result, text)
  claim if text.is_empty() or text[0] == ',' { result == text }
  claim if text.starts_with(" ") and plain.has_letters_at_ends(text.bytes[1..]) {
    result == text.bytes[1..]
  }

  proof if text.starts_with(" ") { cutting.chars_of_parts(text, " ", text.bytes[1..]) }
  cut_start(text, c => c != '\t' and is_padding(c)).1
}

// Returns the kind and text of the token at the start of `line`, and what follows it.
fn cut_token(line: Str, first: Char) -> (Kind, Str, Str) {
  proved require cutting.char_at(line, 0) == first

  claim is_in(result.1, line) and is_in(result.2, line)
  claim if result.0 is :word { not result.1.has(' ') }
  claim every whole: Text {
    if plain.begins_with_word(line, whole) {
      result.0 is :word and result.1 == whole and result.2 == line.bytes[whole.size..]
    }
  }

  claim if line[0] == ',' { result.0 is :comma and result.2 == line.bytes[1..] }

  after = line[first.utf8_size()..]
  match first {
    '\t' | '|' => (:tab_or_bar, "", after)
    '(' | '（' => cut_aside(:parenthesized, after, "(（", ")）")
    '[' | '{' | '<' => cut_aside(:bracketed, after, "[\{<", "]}>")
    '"' | '“' | '”' | '„' | '«' | '「' => cut_aside(:quoted, after, "", `"“”»」`)
    c if is_comma(c) => (:comma, "", after)
    c if begins_remark(c) => (:remark, cut_start(after, begins_remark).1, "")
    else => cut_word(line)
  }
}

fn cut_aside(kind: Kind, text: Str, openers: Str, closers: Str) -> (Kind, Str, Str) {
  claim result.0 == kind or result.0 is :unclosed
  claim is_in(result.1, text) and is_in(result.2, text)

  opening = openers.char_list()
  closing = closers.char_list()
  var depth = 1
  for (at, c) in unicode.char_indices(text) {
    if opening.has(c) { depth += 1 }
    if closing.has(c) { depth -= 1 }
    if depth == 0 { return (kind, text[..at], text[at + c.utf8_size()..]) }
  }

  (:unclosed, text, "")
}

fn cut_word(line: Str) -> (Kind, Str, Str) {
  claim is_in(result.1, line) and is_in(result.2, line)
  claim if result.0 is :word { not result.1.has(' ') }
  claim every whole: Text {
    if plain.begins_with_word(line, whole) {
      result.0 is :word and result.1 == whole and result.2 == line.bytes[whole.size..]
    }
  }

  word = first_word(line)
  after = line[word.size..]

  // A single quote at just one end is part of the name, as in 'Alisi and Ala'.
  (opening, inside) = cut_start(word, is_single_quote)
  quoted = trim_end(inside, is_single_quote)
  if opening.is_empty() or quoted.size == inside.size {
    (:word, word, after)
  } else {
    (:quoted, quoted, after)
  }
}

fn first_word(line: Str) -> Str {
  claim line.starts_with(result) and not result.has(' ')
  claim every whole: Text {
    if plain.begins_with_word(line, whole) { result == whole }
  }

  start = cut_start(line, c => not ends_word(c)).0
  run = start.cut_text("--").0
  prove every whole: Text {
    if plain.begins_with_word(line, whole) { run == whole }
  } by {
    cutting.chars_of_parts(line, whole, line.bytes[whole.size..])
    prove start.size <= whole.size
  }

  bare = trim_end(run, is_trailing_mark)
  if bare.is_empty() { run } else { bare }
}

// A dash or a footnote's mark at the end of a word belongs to what follows.
fn is_trailing_mark(c: Char) -> Bool {
  claim if plain.is_letter(c) or plain.is_accent(c) { not result }

  is_dash(c) or c is '*' | '†'
}

// Each of these has to begin a token of its own in `cut_token`, or be skipped by `scan`.
fn ends_word(c: Char) -> Bool {
  claim if plain.is_word_character(c) { not result }
  claim if c is ' ' | ',' { result }

  c.is_space() or is_comma(c) or c is '|' | '(' | '（' | '[' | '{' | '<' | ':' | ';' | '—'
}

pub fn is_comma(c: Char) -> Bool {
  claim if plain.is_word_character(c) { not result }

  c is ',' | '，' | '،' | '、'
}

fn begins_remark(c: Char) -> Bool { c is ':' | ';' or is_dash(c) }

fn is_single_quote(c: Char) -> Bool { c is '\'' | '‘' | '’' }

// Cuts a line into words, separators, and the asides that its punctuation sets off.

import unicode
import ./cutting { cut_start, is_in, trim_end }
import ./spelling { is_dash, is_padding, trim }

pub type Kind =
  | word
  | comma
  // A tab or a bar, as between the cells of a table.
  | column
  | quoted
  | parenthesized
  | bracketed
  // The rest of the line, after a dash, a colon or a semicolon.
  | remark
  // The rest of the line, after a bracket or a quote that's never closed.
  | unclosed

pub data Token {
  kind: Kind,
  // This leaves out the punctuation around an aside.
  text: Str,
  // The line from this token to its end.
  onward: Str,
}

pub spec fn Token.is_from(self, line: Str) -> Bool {
  is_in(@text, line) and is_in(@onward, line) and (@kind is not :word or not @text.has(' '))
}

pub fn scan(line: Str) -> List<Token> {
  claim every token in result { token.is_from(line) }

  var found = List<Token>(), rest = trim(line)
  while cutting.read_char(rest, 0) is some(first) {
    invariant is_in(rest, line)
    invariant every token in found { token.is_from(line) }

    (kind, text, after) = cut_token(rest, first)
    found.push(Token { kind, text: trim(text), onward: rest })
    rest = cut_start(after, c => c != '\t' and is_padding(c)).1
  }

  found
}

// Returns the kind and text of the token at the start of `line`, and what follows it.
fn cut_token(line: Str, first: Char) -> (Kind, Str, Str) {
  claim is_in(result.1, line) and is_in(result.2, line)
  claim if result.0 is :word { not result.1.has(' ') }

  after = line[first.utf8_size()..]
  match first {
    '\t' | '|' => (:column, "", after)
    '(' | '（' => cut_aside(:parenthesized, after, "(（", ")）")
    '[' | '{' | '<' => cut_aside(:bracketed, after, "[\{<", "]}>")
    '"' | '“' | '”' | '„' | '«' | '「' => cut_aside(:quoted, after, "", `"“”»」`)
    c if is_comma(c) => (:comma, "", after)
    c if begins_remark(c) => (:remark, cut_start(after, begins_remark).1, "")
    else => cut_word(line)
  }
}

fn cut_aside(kind: Kind, text: Str, openers: Str, closers: Str) -> (Kind, Str, Str) {
  claim result.0 == kind or result.0 is :unclosed
  claim is_in(result.1, text) and is_in(result.2, text)

  opening = openers.char_list()
  closing = closers.char_list()
  var depth = 1
  for (at, c) in unicode.char_indices(text) {
    if opening.has(c) { depth += 1 }
    if closing.has(c) { depth -= 1 }
    if depth == 0 { return (kind, text[..at], text[at + c.utf8_size()..]) }
  }

  (:unclosed, text, "")
}

fn cut_word(line: Str) -> (Kind, Str, Str) {
  claim is_in(result.1, line) and is_in(result.2, line)
  claim if result.0 is :word { not result.1.has(' ') }

  run = cut_start(line, c => not ends_word(c)).0.cut_text("--").0

  // A dash or a footnote's mark at the end of a word belongs to what follows.
  bare = trim_end(run, c => is_dash(c) or c is '*' | '†')
  word = if bare.is_empty() { run } else { bare }
  after = line[word.size..]

  // A single quote at just one end is part of the name, as in 'Alisi and Ala'.
  (opening, inside) = cut_start(word, is_single_quote)
  quoted = trim_end(inside, is_single_quote)
  if opening.is_empty() or quoted.size == inside.size {
    (:word, word, after)
  } else {
    (:quoted, quoted, after)
  }
}

// Each of these has to begin a token of its own in `cut_token`, or be skipped by `scan`.
fn ends_word(c: Char) -> Bool {
  c.is_space() or is_comma(c) or c is '|' | '(' | '（' | '[' | '{' | '<' | ':' | ';' | '—'
}

pub fn is_comma(c: Char) -> Bool { c is ',' | '，' | '،' | '、' }

fn begins_remark(c: Char) -> Bool { c is ':' | ';' or is_dash(c) }

fn is_single_quote(c: Char) -> Bool { c is '\'' | '‘' | '’' }

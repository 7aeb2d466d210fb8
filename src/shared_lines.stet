// Splits a line that several children share, such as "Ann Lee, Bo Fox, Sari and Cy Ray".

import ./cutting { is_in }
import ./entry
import ./name_words { has_only_likely_words }
import ./plain { Typed }
import ./skipping { may_be_order_hint }
import ./spelling
import ./tokens { Token }
import ./vocabulary

// Returns each child's part of the line, or else the whole of it. One comma never separates
// children, since it means "Family, Given".
pub fn split(content: Str) -> List<Str> {
  claim result.size > 0
  claim every typed: Typed {
    if typed.is_plain() and content == typed.text() { result == [content] }
  } by {
    plain.text_is_plain(typed, 0)
    plain.text_has_no_punctuation(typed, 0)
  }

  claim every piece in result { is_in(piece, content) }

  by_semicolon = pieces_between(content, c => c == ';')
  if by_semicolon.size >= 2 and by_semicolon.all(is_child_with_full_name) { return by_semicolon }
  if not cutting.has_two(content, tokens.is_comma) { return [content] }

  // This is tried first, since the "and" in "Cy Ray - sits with Ann and Bo" is part of a note.
  by_comma = pieces_between(content, tokens.is_comma)
  if are_children(by_comma) {
    return if may_be_order_hint(content, entry.parse(content)) { [content] } else { by_comma }
  }

  if split_last_at_and(by_comma) is some(pieces) and are_children(pieces) {
    pieces
  } else {
    [content]
  }
}

fn are_children(pieces: [Str]) -> Bool {
  others = pieces.filter(piece => not is_child_with_full_name(piece))
  pieces.size - others.size >= 3 and others.all(is_child_with_one_name)
}

fn is_child_with_full_name(piece: Str) -> Bool {
  parsed = entry.parse(piece)
  parsed.words.size >= 2
    and parsed.concerns.is_empty()
    and has_only_likely_words(parsed.words.join(" "))
}

// A note, a particle, a suffix or an initial may stand between commas too.
fn is_child_with_one_name(piece: Str) -> Bool {
  parsed = entry.parse(piece)
  parsed.words is [word]
    and parsed.concerns.is_empty()
    and has_only_likely_words(word.trim_suffix("."))
    and not spelling.is_lowercase(word)
    and not vocabulary.is_suffix(word)
}

fn split_last_at_and(pieces: [Str]) -> List<Str>? {
  claim if result is some(all) {
    every each in all {
      any piece in pieces { is_in(each, piece) }
    }
  }

  last = try pieces.last()
  joint = try find_and(last)
  before = spelling.trim(last[..last.size - joint.onward.size])
  var found: List<Str> = copy pieces[..pieces.size - 1]
  if not before.is_empty() { found.push(before) }
  found.push(spelling.trim(joint.onward[joint.text.size..]))
  found
}

// Passes over an "and" in brackets or quotes. A note after a dash has nothing to close it, so its
// last "and" may begin the next child.
fn find_and(piece: Str) -> Token? {
  claim if result is some(joint) { is_in(joint.onward, piece) }

  found = tokens.scan(piece)
  if found.first_where(is_and) is some(joint) { return joint }
  remark = try found.first_where(token => token.kind is :remark)
  tokens.scan(remark.text).filter(is_and).last()
}

fn is_and(token: Token) -> Bool {
  token.kind is :word and token.text.lower_ascii() is "and" | "&"
}

fn pieces_between(content: Str, is_separator: fn(Char) -> Bool) -> List<Str> {
  claim every piece in result { is_in(piece, content) }
  claim if cutting.has_only(content, c => not is_separator(c)) { result.size <= 1 }

  pieces = cutting.split(content, is_separator).map(trim_piece)
  pieces.filter(piece => not piece.is_empty())
}

fn trim_piece(piece: Str) -> Str {
  claim is_in(result, piece)

  spelling.trim(piece).trim_prefix("and ")
}

// Splits pasted text into lines, and takes off their numbering, bullets and email quote marks.

import unicode
import ./cutting { has_only, is_in }
import ./spelling { is_dash, is_padding, trim }

pub data Line {
  // Counts from 1, and includes blank lines.
  number: Int,
  source: Str,
  content: Str,
  // It had a number, a letter or a bullet.
  is_item: Bool,
}

// Returns every line of the text, including the blank ones.
pub fn sources_in(text: Str) -> List<Str> {
  text.lines().flat_map(line => cutting.split(line, is_line_break))
}

// A line is blank if it has only spaces, invisible marks and an email's quote marks.
pub spec fn is_blank(source: Str) -> Bool { has_only(source, c => c == '>' or is_padding(c)) }

// Returns the lines that aren't blank.
pub fn split(text: Str) -> List<Line> {
  claim are_lines_of(result, sources_in(text))

  sources = sources_in(text)
  is_lettered = has_lettered_run(sources.map(unquote).filter(line => not line.is_empty()))

  var found = List<Line>()
  for at, source in sources {
    invariant are_lines_of(found, sources[..at])

    line = unquote(source)
    if line.is_empty() { continue }
    unbulleted = skip(line, c => is_bullet(c) or is_padding(c))
    content =
      trim(after_number(unbulleted) else after_letter(unbulleted, is_lettered) else unbulleted)
    found.push(Line { number: at + 1, source, content, is_item: content.size < line.size })
  }

  found
}

// Each line has its source's number, and no source is left out unless it's blank.
pub spec fn are_lines_of(found: [Line], sources: [Str]) -> Bool {
  (every line in found {
    1 <= line.number <= sources.size
      and line.source == sources[line.number - 1]
      and is_in(line.content, line.source)
  })
    and every at in 0..sources.size {
      is_blank(sources[at]) or any line in found { line.number == at + 1 }
    }
}

fn is_line_break(c: Char) -> Bool {
  c is '\r' | '\u{b}' | '\u{c}' | '\u{85}' | '\u{2028}' | '\u{2029}'
}

// Word's bullets are pasted as private-use characters.
fn is_bullet(c: Char) -> Bool {
  c is '*' | '+' | '•' | '·' | '‣' | '⁃' | '・'
    or is_dash(c)
    or unicode.category(c) is :other_symbol | :private_use
}

fn skip(text: Str, is_skipped: fn(Char) -> Bool) -> Str { cutting.cut_start(text, is_skipped).1 }

fn unquote(line: Str) -> Str {
  claim if result.is_empty() { is_blank(line) }
  claim is_in(result, line)

  (marks, rest) = cutting.cut_start(line, c => c == '>' or is_padding(c))
  proof cutting.chars_of_parts(line, marks, rest)
  trim(rest)
}

// Accepts "1.", "1)", "(1)", "#1", "1 -" and a bare "1", but not "3rd" or "2026-27".
fn after_number(line: Str) -> Str? {
  claim if result is some(content) { is_in(content, line) }

  (digits, rest) = cutting.cut_start(skip(line, c => c is '(' | '[' | '#' | ' '), unicode.is_digit)
  after = skip(rest, c => c is '.' | ')' | ']' | ':' | ',' | '．' | '、' or is_dash(c))
  if digits.is_empty() or spelling.starts_with(after, unicode.is_digit) { return none }
  content = skip(after, c => is_padding(c) or is_dash(c))
  if content.size < rest.size { content } else { none }
}

// Accepts "a)", "(b)" and "iv)". "A." could be an initial, so it only counts in a lettered list.
fn after_letter(line: Str, is_lettered: Bool) -> Str? {
  claim if result is some(content) { is_in(content, line) }

  (letters, rest) = cutting.cut_start(line.trim_prefix("("), c => c is 'a'..='z' | 'A'..='Z')
  is_roman = letters.bytes.all(b => b.lower_ascii() is 'i' | 'v' | 'x')
  if letters.is_empty() or (letters.size > 1 and not is_roman) { return none }
  if is_lettered and rest.starts_with(".") {
    rest.strip_prefix(".")
  } else {
    rest.strip_prefix(")")
  }
}

fn has_lettered_run(lines: [Str]) -> Bool {
  starts = lines.filter(line => line.has('.')).map(line => line.cut('.').0.lower_ascii())
  for at in 2..starts.size {
    if starts[at - 2..=at] is ["a", "b", "c"] | ["i", "ii", "iii"] { return true }
  }

  false
}

// Splits pasted text into lines, and takes off their numbering, bullets and email quote marks.

import unicode
import ./cutting { char_at, has_only, is_in }
import ./plain { Typed }
import ./spelling { is_dash, is_padding, trim }

pub data Line {
  // Counts from 1, and includes blank lines.
  number: Int,
  source: Str,
  content: Str,
  // It had a number or a letter.
  is_numbered: Bool = false,
  // How far its bullet was indented, if it had one.
  bullet_indent: Int? = none,
}

pub fn Line.is_item(self) -> Bool { @is_numbered or @bullet_indent is not none }

// Returns every line of the text, including the blank ones.
pub fn sources_in(text: Str) -> List<Str> {
  text.lines().flat_map(line => cutting.split(line, is_line_break))
}

// A line is blank if it has only spaces, invisible marks and an email's quote marks.
pub spec fn is_blank(source: Str) -> Bool { has_only(source, c => c == '>' or is_padding(c)) }

// Returns the lines that aren't blank.
pub fn split(text: Str) -> List<Line> {
  claim are_lines_of(result, sources_in(text))

  read_all(sources_in(text))
}

pub fn read_all(sources: [Str]) -> List<Line> {
  claim are_lines_of(result, sources)
  claim every line in result { not line.source.is_empty() }

  is_lettered = has_lettered_run(sources.map(unquote).filter(line => not line.is_empty()))

  var found = List<Line>()
  for at, source in sources {
    if read_line(at + 1, source, is_lettered) is some(line) { found.push(line) }
  }

  found
}

// Each line has its source's number, and no source is left out unless it's blank.
pub spec fn are_lines_of(found: [Line], sources: [Str]) -> Bool {
  are_sound = every line in found {
    sources.get(line.number - 1) is some(source) and line.source == source and line.keeps_name()
  }

  are_sound and every at in 0..sources.size {
    is_blank(sources[at]) or any line in found { line.number == at + 1 }
  }
}

pub spec fn Line.keeps_name(self) -> Bool {
  is_in(@content, @source) and every typed: Typed {
    if typed.is_plain() and typed.is_on(@source) {
      @content == typed.text() and @is_item() == (@source != @content)
    }
  }
}

// Returns none for a blank line.
pub fn read_line(number: Int, source: Str, is_lettered: Bool = false) -> Line? {
  claim if result is some(line) {
    line.number == number and line.source == source and line.keeps_name()
  } else {
    is_blank(source)
  }

  claim if source.is_empty() { result is none }

  line = unquote(source)
  if line.is_empty() { return none }
  unbulleted = after_bullet(line)
  content =
    trim(after_number(unbulleted) else after_letter(unbulleted, is_lettered) else unbulleted)
  prove every typed: Typed {
    if typed.is_plain() and typed.is_on(source) { line == source and content == typed.text() }
  } by {
    plain.line_is_plain(typed, source)
    plain.text_has_no_punctuation(typed, 0)

    // The line has no quote marks or padding to take off.
    prove line == source
  }

  Line {
    number,
    source,
    content,
    is_numbered: content.size < unbulleted.size,
    bullet_indent: if unbulleted.size < line.size { indent_of(source) } else { none },
  }
}

// Measures the space between any quote marks and the rest of the line.
fn indent_of(source: Str) -> Int {
  var width = 0
  for c in source.chars {
    match c {
      '>' => width = 0
      '\t' => width += 8
      _ if c.is_space() => width += 1
      _ if is_padding(c) => {}
      else => break
    }
  }

  width
}

fn is_line_break(c: Char) -> Bool {
  c is '\r' | '\u{b}' | '\u{c}' | '\u{85}' | '\u{2028}' | '\u{2029}'
}

// Word's bullets are pasted as private-use characters.
fn is_bullet(c: Char) -> Bool {
  c is '*' | '+' | '•' | '·' | '‣' | '⁃' | '・'
    or is_dash(c)
    or unicode.category(c) is :other_symbol | :private_use
}

fn skip(text: Str, is_skipped: fn(Char) -> Bool) -> Str { cutting.cut_start(text, is_skipped).1 }

fn unquote(line: Str) -> Str {
  claim if result.is_empty() { is_blank(line) }
  claim is_in(result, line)
  claim if spelling.is_trimmed(line) and not line.starts_with(">") { result == line }

  (marks, rest) = cutting.cut_start(line, c => c == '>' or is_padding(c))
  proof cutting.chars_of_parts(line, marks, rest)
  trim(rest)
}

fn after_bullet(line: Str) -> Str {
  claim is_in(result, line)
  claim if plain.has_letters_at_ends(line) or line.get(0) is some('0'..='9') { result == line }
  claim if line.starts_with("- ") and plain.has_letters_at_ends(line.bytes[2..]) {
    result == line.bytes[2..]
  }

  rest = skip(line, c => is_bullet(c) or is_padding(c))
  proof if line.starts_with("- ") and plain.has_letters_at_ends(line.bytes[2..]) {
    cutting.chars_of_parts(line, "- ", line.bytes[2..])
    prove char_at(line, 2) is some(c)
      and plain.is_letter(c)
      and not is_bullet(c)
      and not is_padding(c)
    prove rest.size == line.size - 2
  }

  rest
}

// Accepts "1.", "1)", "(1)", "#1", "1 -" and a bare "1", but not "3rd" or "2026-27".
fn after_number(line: Str) -> Str? {
  claim if result is some(content) { is_in(content, line) }
  claim if plain.has_letters_at_ends(line) { result is none }
  claim every size in 3..line.size {
    if plain.is_marker(line.bytes[..size]) and plain.has_letters_at_ends(line.bytes[size..]) {
      result is some(content) and content == line.bytes[size..]
    }
  }

  (digits, rest) = cutting.cut_start(skip(line, c => c is '(' | '[' | '#' | ' '), unicode.is_digit)
  after = skip(rest, c => c is '.' | ')' | ']' | ':' | ',' | '．' | '、' or is_dash(c))
  if digits.is_empty() or spelling.starts_with(after, unicode.is_digit) { return none }
  content = skip(after, c => is_padding(c) or is_dash(c))
  prove every size in 3..line.size {
    if plain.is_marker(line.bytes[..size]) and plain.has_letters_at_ends(line.bytes[size..]) {
      content == line.bytes[size..]
    }
  } by {
    prove rest == line.bytes[size - 2..]
    prove after == line.bytes[size - 1..]
    cutting.chars_of_parts(after, " ", line.bytes[size..])
    prove char_at(after, 1) is some(c)
      and plain.is_letter(c)
      and not is_dash(c)
      and not is_padding(c)
    prove content.size == after.size - 1
  }

  if content.size < rest.size { content } else { none }
}

// Accepts "a)", "(b)" and "iv)". "A." could be an initial, so it only counts in a lettered list.
fn after_letter(line: Str, is_lettered: Bool) -> Str? {
  claim if result is some(content) { is_in(content, line) }
  claim result is none or line.has('.') or line.has(')')

  (letters, rest) = cutting.cut_start(line.trim_prefix("("), c => c is 'a'..='z' | 'A'..='Z')

  // Vi and Xi are names.
  is_roman =
    letters.bytes.all(b => b is 'i' | 'v' | 'x') or letters.bytes.all(b => b is 'I' | 'V' | 'X')
  if letters.is_empty() or (letters.size > 1 and not is_roman) { return none }
  if is_lettered and rest.starts_with(".") {
    rest.strip_prefix(".")
  } else {
    rest.strip_prefix(")")
  }
}

// A class that's sorted by initials may run A, B, C too, but then two in a row are the same.
fn has_lettered_run(lines: [Str]) -> Bool {
  written = lines.filter(line => line.has('.')).map(line => line.cut('.').0)
  for at in 1..written.size {
    if written[at].bytes is ['A'..='Z'] and written[at] == written[at - 1] { return false }
  }

  starts = written.map(start => start.lower_ascii())
  for at in 2..starts.size {
    if starts[at - 2..=at] is ["a", "b", "c"] | ["i", "ii", "iii"] { return true }
  }

  false
}

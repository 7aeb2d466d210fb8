// Splits one line of a pasted table into its cells.

import ./cutting { cut_start, is_in }
import ./spelling { is_padding, trim }

pub type Separator = tab | bar | comma

pub data Cells {
  texts: List<Text> = [],
  // Some cell begins with a quote that it doesn't close.
  has_unclosed_quote: Bool = false,
}

// Cells that are missing at the end of a row are empty.
pub fn Cells.text_at(self, column: Size) -> Str {
  if column < @texts.size { @texts[column] } else { "" }
}

pub spec fn has_doubled_quote(line: [u8]) -> Bool { is_in(`""`, line) }

pub spec fn Cells.are_in(self, line: Str) -> Bool {
  has_doubled_quote(line) or every text in @texts { is_in(text, line) }
}

// It has no tab or bar, and a space follows each comma.
pub spec fn has_no_separator(line: [u8]) -> Bool {
  every at, byte in line {
    byte is not '\t' | '|' and (byte != ',' or line.get(at + 1) is none | some(' '))
  }
}

table Separator.mark(self) -> Str {
  :tab   => "\t"
  :bar   => "|"
  :comma => ","
}

// Returns the separator that a line would have as a heading row.
pub fn separator_of(line: Str) -> Separator {
  var found = Separator.comma, rest = unframe(line, "\t")
  loop {
    after = cut_cell(rest, "\t|,").after
    if after.is_empty() { return found }
    if after.starts_with("\t") { return :tab }
    if after.starts_with("|") { found = :bar }
    rest = after[1..]
  }
}

// Returns how many bars a heading row has, or 0 if it begins with one or isn't split by them.
pub fn count_open_bars(line: Str, separator: Separator) -> Int {
  trimmed = trim_margins(line, "|")
  if separator is :bar and not trimmed.starts_with("|") { count_bars(trimmed) } else { 0 }
}

// Leaves out those that quotes protect.
fn count_bars(line: Str) -> Int {
  var count = 0, rest = cut_cell(line, "|").after
  while not rest.is_empty() {
    count += 1
    rest = cut_cell(rest[1..], "|").after
  }

  count
}

// Returns none unless the separator splits the line. In a line with no more bars than `open_bars`,
// one at the start ends an empty cell.
pub fn split(line: Str, separator: Separator, open_bars: Int = 0) -> Cells? {
  claim if result is some(row) { row.are_in(line) }
  claim if has_no_separator(line) { result is none }

  mark = separator.mark()
  var next = cut_cell(unframe(line, mark, open_bars), mark)
  if next.after.is_empty() or begins_with_prose_comma(next.after) { return none }

  var found = Cells {}
  loop {
    invariant found.are_in(line) and is_in(next.written, line) and is_in(next.after, line)

    found.texts.push(next.text())
    if next.is_unclosed() { found.has_unclosed_quote = true }
    if next.after.is_empty() { return found }
    next = cut_cell(next.after[1..], mark)
  }
}

// As in "Stone, Emma" and "Thanks,".
fn begins_with_prose_comma(text: Str) -> Bool {
  text.strip_prefix(",") is some(rest)
    and (rest.is_empty() or spelling.starts_with(rest, c => c.is_space()))
}

// Drops an email's quote marks and the outer bars.
fn unframe(line: Str, separators: Str, open_bars: Int = 0) -> Str {
  claim is_in(result, line)

  trimmed = trim_margins(line, separators)
  has_empty_cell = open_bars > 0 and trimmed.starts_with("|") and count_bars(trimmed) <= open_bars
  opened = if has_empty_cell { trimmed } else { trimmed.trim_prefix("|") }
  opened.trim_suffix("|")
}

fn trim_margins(line: Str, separators: Str) -> Str {
  claim is_in(result, line)

  unquoted = cut_start(line, c => c == '>' or is_margin(c, separators)).1
  cutting.trim_end(unquoted, c => is_margin(c, separators))
}

// Where tabs separate, trimming one would lose an empty cell.
fn is_margin(c: Char, separators: Str) -> Bool {
  is_padding(c) and not (c == '\t' and separators.has('\t'))
}

data Cut {
  // This leaves out any quotes around the whole cell.
  written: Str,
  is_quoted: Bool,
  // The line from the next separator on.
  after: Str,
}

fn Cut.text(self) -> Text {
  claim has_doubled_quote(@written) or result == @written

  // `replace` doesn't claim to leave a text without a match alone.
  if @is_quoted and @written.contains(`""`) { @written.replace(`""`, `"`) } else { @written }
}

fn Cut.is_unclosed(self) -> Bool {
  not @is_quoted and @written.starts_with(`"`) and cut_quoted(@written) is none
}

fn cut_cell(line: Str, separators: Str) -> Cut {
  claim is_in(result.written, line) and is_in(result.after, line)
  claim result.after.is_empty() or separators.bytes.has(result.after[0])

  start = cut_start(line, c => is_margin(c, separators)).1
  if cut_quoted(start) is some((inside, rest)) {
    after = cut_start(rest, c => is_margin(c, separators)).1
    if after.is_empty() or separators.bytes.has(after[0]) {
      return Cut { written: trim(inside), is_quoted: true, after }
    }
  }

  size = start.bytes.find_where(byte => separators.bytes.has(byte)) else start.size
  Cut { written: trim(start[..size]), is_quoted: false, after: start[size..] }
}

// Returns what's inside the quotes that a text begins with, and what follows them.
fn cut_quoted(text: Str) -> (Str, Str)? {
  claim if result is some((inside, rest)) { is_in(inside, text) and is_in(rest, text) }

  body = try text.strip_prefix(`"`)
  var at = 0
  while at < body.size {
    if body[at] != '"' {
      at += 1
    } else if body.get(at + 1) is some('"') {
      at += 2
    } else {
      return (body[..at], body[at + 1..])
    }
  }

  none
}

// Splits one line of a pasted table into its cells.

import ./cutting { cut_start, is_in }
import ./spelling { is_padding, trim }

pub type Separator = tab | bar | comma

pub data Cells {
  texts: List<Text> = [],
  // Some cell begins with a quote that it doesn't close.
  has_unclosed_quote: Bool = false,
}

// Cells that are missing at the end of a row are empty.
pub fn Cells.text_at(self, column: Size) -> Str {
  if column < @texts.size { @texts[column] } else { "" }
}

pub spec fn has_doubled_quote(line: [u8]) -> Bool { is_in(`""`, line) }

pub spec fn Cells.are_in(self, line: Str) -> Bool {
  has_doubled_quote(line) or every text in @texts { is_in(text, line) }
}

// It has no tab or bar, and a space follows each comma.
pub spec fn has_no_separator(line: [u8]) -> Bool {
  every at, byte in line {
    byte is not '\t' | '|' and (byte != ',' or line.get(at + 1) is none | some(' '))
  }
}

table Separator.mark(self) -> Str {
  :tab   => "\t"
  :bar   => "|"
  :comma => ","
}

// Returns the separator that a line would have as a heading row.
pub fn separator_of(line: Str) -> Separator {
  var found = Separator.comma, rest = without_outer_bars(trim_margins(line, "\t"))
  loop {
    after = cut_cell(rest, "\t|,").after
    if after.is_empty() { return found }
    if after.starts_with("\t") { return :tab }
    if after.starts_with("|") { found = :bar }
    rest = after[1..]
  }
}

// Drops an email's quote marks and any outer bars. Returns none unless the separator splits the
// rest.
pub fn split(line: Str, separator: Separator) -> Cells? {
  claim if result is some(row) { row.are_in(line) }
  claim if has_no_separator(line) { result is none }

  mark = separator.mark()
  cut_cells(without_outer_bars(trim_margins(line, mark)), mark)
}

// A table is *open* if bars separate its cells, but its heading row doesn't begin with one. Returns
// how many bars such a heading row has, and none for any other.
pub fn count_bars_if_open(heading_row: Str, separator: Separator) -> Int? {
  trimmed = trim_margins(heading_row, "|")
  if separator is :bar and not trimmed.starts_with("|") { count_bars(trimmed) } else { none }
}

// Like `split`, for a row of an open table. There a bar at the start ends an empty first cell, as
// in "|Emma|Smith" under "ID|First|Last". It's only an outer bar if the row has bars to spare.
pub fn split_open_row(line: Str, heading_bars: Int) -> Cells? {
  claim if result is some(row) { row.are_in(line) }
  claim if has_no_separator(line) { result is none }

  trimmed = trim_margins(line, "|")
  has_empty_cell = trimmed.starts_with("|") and count_bars(trimmed) <= heading_bars
  cut_cells(
    if has_empty_cell { trimmed.trim_suffix("|") } else { without_outer_bars(trimmed) },
    "|",
  )
}

// Leaves out those that quotes protect.
fn count_bars(line: Str) -> Int {
  var count = 0, rest = cut_cell(line, "|").after
  while not rest.is_empty() {
    count += 1
    rest = cut_cell(rest[1..], "|").after
  }

  count
}

fn cut_cells(line: Str, mark: Str) -> Cells? {
  claim if result is some(row) { row.are_in(line) }

  var next = cut_cell(line, mark)
  if next.after.is_empty() or begins_with_prose_comma(next.after) { return none }

  var found = Cells {}
  loop {
    invariant found.are_in(line) and is_in(next.written, line) and is_in(next.after, line)

    found.texts.push(next.text())
    if next.is_unclosed() { found.has_unclosed_quote = true }
    if next.after.is_empty() { return found }
    next = cut_cell(next.after[1..], mark)
  }
}

// As in "Stone, Emma" and "Thanks,".
fn begins_with_prose_comma(text: Str) -> Bool {
  text.strip_prefix(",") is some(rest)
    and (rest.is_empty() or spelling.starts_with(rest, c => c.is_space()))
}

fn without_outer_bars(line: Str) -> Str {
  claim is_in(result, line)

  line.trim_prefix("|").trim_suffix("|")
}

// Drops an email's quote marks, and the padding at both ends.
fn trim_margins(line: Str, separators: Str) -> Str {
  claim is_in(result, line)

  unquoted = cut_start(line, c => c == '>' or is_margin(c, separators)).1
  cutting.trim_end(unquoted, c => is_margin(c, separators))
}

// Where tabs separate, trimming one would lose an empty cell.
fn is_margin(c: Char, separators: Str) -> Bool {
  is_padding(c) and not (c == '\t' and separators.has('\t'))
}

data Cut {
  // This leaves out any quotes around the whole cell.
  written: Str,
  is_quoted: Bool,
  // The line from the next separator on.
  after: Str,
}

fn Cut.text(self) -> Text {
  claim has_doubled_quote(@written) or result == @written

  // `replace` doesn't claim to leave a text without a match alone.
  if @is_quoted and @written.contains(`""`) { @written.replace(`""`, `"`) } else { @written }
}

fn Cut.is_unclosed(self) -> Bool {
  not @is_quoted and @written.starts_with(`"`) and cut_quoted(@written) is none
}

fn cut_cell(line: Str, separators: Str) -> Cut {
  claim is_in(result.written, line) and is_in(result.after, line)
  claim result.after.is_empty() or separators.bytes.has(result.after[0])

  start = cut_start(line, c => is_margin(c, separators)).1
  if cut_quoted(start) is some((inside, rest)) {
    after = cut_start(rest, c => is_margin(c, separators)).1
    if after.is_empty() or separators.bytes.has(after[0]) {
      return Cut { written: trim(inside), is_quoted: true, after }
    }
  }

  size = start.bytes.find_where(byte => separators.bytes.has(byte)) else start.size
  Cut { written: trim(start[..size]), is_quoted: false, after: start[size..] }
}

// Returns what's inside the quotes that a text begins with, and what follows them.
fn cut_quoted(text: Str) -> (Str, Str)? {
  claim if result is some((inside, rest)) { is_in(inside, text) and is_in(rest, text) }

  body = try text.strip_prefix(`"`)
  var at = 0
  while at < body.size {
    if body[at] != '"' {
      at += 1
    } else if body.get(at + 1) is some('"') {
      at += 2
    } else {
      return (body[..at], body[at + 1..])
    }
  }

  none
}

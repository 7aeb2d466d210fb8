// Turns a pasted class list into pupils' records and cubby labels.

import ./src/cells
import ./src/clues { KnownNames, Order }
import ./src/codes
import ./src/concern { Concern }
import ./src/cutting { is_in }
import ./src/entry { Entry }
import ./src/headings { Cell }
import ./src/labels { Label, Name, full_key }
import ./src/lines
import ./src/nicknames { keeps_nickname }
import ./src/pattern { Pattern, Votes }
import ./src/plain { Typed }
import ./src/reading { Basis, Reading, is_read_as_typed }
import ./src/sifting { Row, Sifted, SkippedLine, is_just_name }
import ./src/spelling { key }
import ./src/tables

pub data Pupil {
  // Counts from 1, and includes blank lines.
  line_number: Int,
  // The text that this record was read from.
  source: Text,
  name: Name,
  nickname: Text,
  notes: List<Text>,
  order: Order,
  basis: Basis,
  label: Text,
  // The line needs a look unless this is empty.
  concerns: List<Concern>,
  // This is empty unless the record was read from a table's row.
  cells: List<Cell> = [],
}

pub data ClassList { pupils: List<Pupil>, skipped: List<SkippedLine>, pattern: Pattern }

// Reads one class's list. Pupils and skipped lines are in the order that they were pasted.
export fn read_list(text: Str, known_family_names: [Text]) -> ClassList {
  claim labels_differ(result.pupils)
  claim namesakes_are_flagged(result.pupils)
  claim only_namesakes_are_flagged(result.pupils)
  claim no_label_repeats_unflagged(result.pupils)
  claim labels_are_shortest(result.pupils)

  claim every each in result.pupils {
    reading.flags_doubtful_order(each.order, each.basis, each.concerns, result.pattern)
  }

  claim if result.pattern.support is :clear { bear_out(result.pupils, result.pattern.order) }

  claim few_known_names_turn_nobody(result.pupils)

  // A record is from the line that it says, and its name is spelled as it is there.
  claim every child in result.pupils {
    lines.sources_in(text).get(child.line_number - 1) is some(source)
      and is_in(child.source, source)
  }

  claim every child in result.pupils { is_spelled_as_in(child.name, child.source) }

  // A plainly typed name is read as it was typed, whatever the other lines and the known names are.
  claim every at, source in lines.sources_in(text) {
    every typed: Typed {
      if is_just_name(source, typed) {
        any child in result.pupils {
          child.line_number == at + 1 and is_read_as_typed(child.name, typed)
        }
      }
    }
  }

  // No line vanishes.
  claim every at, source in lines.sources_in(text) {
    lines.is_blank(source)
      or (any child in result.pupils { child.line_number == at + 1 })
      or any line in result.skipped { line.line_number == at + 1 and line.source == source }
  }

  claim every child in result.pupils { child.basis is not :columns and child.cells.is_empty() }

  read_rows(find_rows(text), KnownNames(known_family_names))
}

// Reads one class's list, and each table in it by its headings. With no heading row, it gives the
// same answer as `read_list`.
export fn read_table(text: Str, known_family_names: [Text]) -> ClassList {
  spec sources = lines.sources_in(text)
  spec roles = headings.roles_of(sources)

  claim labels_differ(result.pupils)
  claim namesakes_are_flagged(result.pupils)
  claim only_namesakes_are_flagged(result.pupils)
  claim no_label_repeats_unflagged(result.pupils)
  claim labels_are_shortest(result.pupils)

  claim every each in result.pupils {
    reading.flags_doubtful_order(each.order, each.basis, each.concerns, result.pattern)
  }

  claim if result.pattern.support is :clear { bear_out(result.pupils, result.pattern.order) }

  claim few_known_names_turn_nobody(result.pupils)

  // A record is from the line that it says, and its name is spelled as it is there. A doubled quote
  // is left out, since it comes back as a single one.
  claim every child in result.pupils {
    sources.get(child.line_number - 1) is some(source)
      and (cells.has_doubled_quote(source)
        or (is_in(child.source, source) and is_spelled_as_in(child.name, child.source)))
  }

  // Every filled cell of a child's row is on that child's record, under its own heading.
  claim every child in result.pupils {
    headings.are_cells_of(child.cells, roles, child.line_number - 1)
  }

  // A plainly typed name is read as it was typed, even among a table's rows.
  claim every at, source in sources {
    every typed: Typed {
      if is_just_name(source, typed) {
        any child in result.pupils {
          child.line_number == at + 1 and is_read_as_typed(child.name, typed)
        }
      }
    }
  }

  // No line vanishes.
  claim every at, source in sources {
    lines.is_blank(source)
      or (any child in result.pupils { child.line_number == at + 1 })
      or any line in result.skipped { line.line_number == at + 1 and line.source == source }
  }

  read_rows(tables.sift(lines.sources_in(text)), KnownNames(known_family_names))
}

// Like `read_list`, but with labels by nickname.
export fn read_list_by_nickname(text: Str, known_family_names: [Text]) -> ClassList {
  claim differs_only_in_labels(result, read_list(text, known_family_names))
  claim labels_differ(result.pupils)
  claim no_label_repeats_unflagged(result.pupils)
  claim every child in result.pupils { keeps_nickname(child.label, child.name, child.nickname) }
  claim result.pupils.map(child => child.label) == nicknames.label_texts(children_of(result.pupils))

  relabel_by_nickname(read_list(text, known_family_names))
}

// Like `read_table`, but with labels by nickname.
export fn read_table_by_nickname(text: Str, known_family_names: [Text]) -> ClassList {
  claim differs_only_in_labels(result, read_table(text, known_family_names))
  claim labels_differ(result.pupils)
  claim no_label_repeats_unflagged(result.pupils)
  claim every child in result.pupils { keeps_nickname(child.label, child.name, child.nickname) }
  claim result.pupils.map(child => child.label) == nicknames.label_texts(children_of(result.pupils))

  relabel_by_nickname(read_table(text, known_family_names))
}

fn relabel_by_nickname(take list: ClassList) -> ClassList {
  claim differs_only_in_labels(result, list)
  claim result.pupils.map(child => child.label) == nicknames.label_texts(children_of(result.pupils))

  class = children_of(list.pupils)
  texts = nicknames.label_texts(class)
  var relabeled = list
  for at, label in texts { relabeled.pupils[at].label = label }

  relabeled
}

fn children_of(pupils: [Pupil]) -> List<nicknames.Child> {
  pupils.map(each => nicknames.Child { name: each.name, nickname: each.nickname })
}

fn read_rows(take sifted: Sifted, known: KnownNames) -> ClassList {
  proved require every row in sifted.rows { not row.entry.concerns.has(:same_name) }

  claim labels_differ(result.pupils)
  claim namesakes_are_flagged(result.pupils)
  claim only_namesakes_are_flagged(result.pupils)
  claim no_label_repeats_unflagged(result.pupils)
  claim labels_are_shortest(result.pupils)

  claim every each in result.pupils {
    reading.flags_doubtful_order(each.order, each.basis, each.concerns, result.pattern)
  }

  claim if result.pattern.support is :clear { bear_out(result.pupils, result.pattern.order) }

  claim few_known_names_turn_nobody(result.pupils)

  claim result.skipped == sifted.skipped and result.pupils.size == sifted.rows.size
  claim every at in 0..sifted.rows.size { is_read_from(result.pupils[at], sifted.rows[at]) }

  rows = sifted.rows
  entries = rows.map(row => row.entry)
  survey = pattern.find(entries, known, sifted.hinted_orders)
  var readings = entries.map(line => reading.read(line, known, survey))
  codes.flag(entries, edit readings, known)
  pupils = label_pupils(rows, readings)
  prove every at, child in pupils {
    if rows[at].is_spelled_as_source() { is_spelled_as_in(child.name, child.source) }
  } by {
    prove readings[at].name == reading.read(rows[at].entry, known, survey).name
    prove is_spelled_as_in(readings[at].name, child.source)
  }

  proof votes_show_in_pupils(entries, known, pupils)
  proof sure_lines_show_in_pupils(entries, known, pupils)
  proof votes_show_in_pupils(entries.filter(pattern.has_say), known, pupils.filter(has_say))

  // Without these steps, `few_known_names_turn_nobody` can take a minute to prove.
  prove if survey.pattern.support is :clear | :assumed { bear_out(pupils, survey.pattern.order) }
  prove survey.has_leading_capitals or bear_out(pupils, :given_first)

  ClassList { pupils, skipped: sifted.skipped, pattern: survey.pattern }
}

// Returns a cubby label for each name, in the same order. Call it with the whole class after a
// record has been corrected, or a child has joined or left.
export fn label_names(names: [Name]) -> List<Label> {
  claim result.size == names.size
  claim every a in 0..names.size, b in 0..names.size {
    if key(result[a].text) == key(result[b].text) { full_key(names[a]) == full_key(names[b]) }
  }

  claim every at, label in result {
    label.has_namesake == labels.has_namesake(names, at)
      and labels.is_shortest(names, at, label.text)
  }

  labels.assign(names)
}

// Like `label_names`, but each child's nickname takes the place of the given name.
export fn label_by_nickname(class: [nicknames.Child]) -> List<Label> {
  claim nicknames.labels_differ(class, texts_of(result))
  claim nicknames.are_shortest(class, texts_of(result))
  claim every at, label in result {
    label.has_namesake == labels.has_namesake(class.map(child => child.name), at)
      and keeps_nickname(label.text, class[at].name, class[at].nickname)
  }

  // The last resort changes nothing unless two different children would have the same label.
  claim if nicknames.labels_differ(class, nicknames.usual_labels(class)) {
    texts_of(result) == nicknames.usual_labels(class)
  }

  nicknames.assign(class)
}

spec fn texts_of(written: [Label]) -> [Text] { written.map(label => label.text) }

spec fn differs_only_in_labels(list: ClassList, other: ClassList) -> Bool {
  list == ClassList { ..other, pupils: list.pupils }
    and list.pupils.size == other.pupils.size
    and every at, child in list.pupils { child == Pupil { ..other.pupils[at], label: child.label } }
}

spec fn is_read_from(child: Pupil, row: Row) -> Bool {
  child.line_number == row.line_number
    and child.source == row.source
    and child.cells == row.cells
    and (child.basis is :columns) == row.entry.is_by_columns()
    and (not row.is_spelled_as_source() or is_spelled_as_in(child.name, child.source))
    and every typed: Typed {
      if typed.is_plain() and row.entry.is_just(typed) { is_read_as_typed(child.name, typed) }
    }
}

// Two children's labels only look alike if their full names do.
spec fn labels_differ(pupils: [Pupil]) -> Bool {
  every a in pupils, b in pupils {
    if key(a.label) == key(b.label) { full_key(a.name) == full_key(b.name) }
  }
}

spec fn namesakes_are_flagged(pupils: [Pupil]) -> Bool {
  every a in 0..pupils.size, b in 0..pupils.size {
    if a != b and full_key(pupils[a].name) == full_key(pupils[b].name) {
      pupils[a].concerns.has(:same_name)
    }
  }
}

spec fn only_namesakes_are_flagged(pupils: [Pupil]) -> Bool {
  every a in 0..pupils.size {
    if pupils[a].concerns.has(:same_name) { labels.has_namesake(names_of(pupils), a) }
  }
}

spec fn labels_are_shortest(pupils: [Pupil]) -> Bool {
  every a in 0..pupils.size { labels.is_shortest(names_of(pupils), a, pupils[a].label) }
}

spec fn names_of(pupils: [Pupil]) -> [Name] { pupils.map(each => each.name) }

// The harm itself, stated without the code's idea of which names match.
spec fn no_label_repeats_unflagged(pupils: [Pupil]) -> Bool {
  every a in 0..pupils.size, b in 0..pupils.size {
    if a != b and pupils[a].label == pupils[b].label { pupils[a].concerns.has(:same_name) }
  }
}

spec fn is_spelled_as_in(name: Name, source: Str) -> Bool {
  has_words_of(name.given, source)
    and has_words_of(name.middle, source)
    and has_words_of(name.family, source)
    and is_in(name.suffix, source)
}

spec fn has_words_of(part: Str, source: Str) -> Bool {
  any words: List<Text> {
    part == words.join(" ") and every word in words { is_in(word, source) }
  }
}

// Without a comma or capitals, a name only has no flag on its order if the class bears that out.
spec fn few_known_names_turn_nobody(pupils: [Pupil]) -> Bool {
  every child in pupils {
    is_flagged =
      child.concerns.any(doubt => doubt is :order_guessed | :against_pattern | :conflicting_clues)
    if child.basis is :known_name | :list_pattern and not is_flagged {
      bear_out(pupils, child.order)
    }
  }
}

// Names that were read by two columns don't count. Nor does a line that may not be a pupil, unless
// all the rest are like that.
spec fn bear_out(pupils: [Pupil], order: Order) -> Bool {
  sure = pupils.filter(has_say)
  if sure.is_empty() { votes_of(pupils).bear_out(order) } else { votes_of(sure).bear_out(order) }
}

spec fn votes_of(class: [Pupil]) -> Votes {
  Votes {
    names: class.count(could_show_order),
    family_first: class.count(child => shows_order(child, :family_first)),
    given_first: class.count(child => shows_order(child, :given_first)),
    leading_capitals: class.count(child => has_capitals_for(child, :family_first)),
    trailing_capitals: class.count(child => has_capitals_for(child, :given_first)),
  }
}

spec fn has_say(child: Pupil) -> Bool {
  not child.concerns.has(:may_not_be_pupil) and child.basis is not :columns
}

spec fn could_show_order(child: Pupil) -> Bool { child.basis is not :one_name | :comma | :columns }

spec fn shows_order(child: Pupil, order: Order) -> Bool {
  child.order == order and child.basis is :capitals | :known_name
}

spec fn has_capitals_for(child: Pupil, order: Order) -> Bool {
  child.order == order and child.basis is :capitals
}

spec fn show_votes(entries: [Entry], known: KnownNames, pupils: [Pupil]) -> Bool {
  entries.size == pupils.size and every at in 0..pupils.size {
    reading.shows_vote(pupils[at].order, pupils[at].basis, entries[at], known)
      and has_say(pupils[at]) == pattern.has_say(entries[at])
  }
}

proof fn sure_lines_show_in_pupils(entries: [Entry], known: KnownNames, pupils: [Pupil]) {
  require show_votes(entries, known, pupils)

  claim show_votes(entries.filter(pattern.has_say), known, pupils.filter(has_say))

  if pupils.size > 0 {
    sure_lines_show_in_pupils(entries[..pupils.size - 1], known, pupils[..pupils.size - 1])
  }
}

proof fn votes_show_in_pupils(entries: [Entry], known: KnownNames, pupils: [Pupil]) {
  require show_votes(entries, known, pupils)

  claim votes_of(pupils) == pattern.votes_of(entries, known)

  if pupils.size > 0 {
    votes_show_in_pupils(entries[..pupils.size - 1], known, pupils[..pupils.size - 1])
  }
}

fn find_rows(text: Str) -> Sifted {
  claim every row in result.rows {
    lines.sources_in(text).get(row.line_number - 1) is some(source)
      and is_in(row.source, source)
      and row.is_spelled_as_source()
      and row.is_outside_tables()
      and not row.entry.concerns.has(:same_name)
  }

  claim every at, source in lines.sources_in(text) {
    lines.is_blank(source)
      or (any row in result.rows { row.line_number == at + 1 })
      or any line in result.skipped { line.line_number == at + 1 and line.source == source }
  }

  claim every at, source in lines.sources_in(text) {
    every typed: Typed {
      if is_just_name(source, typed) {
        any row in result.rows { row.line_number == at + 1 and row.entry.is_just(typed) }
      }
    }
  }

  sifting.sift(lines.split(text), is_beside_table: false)
}

fn label_pupils(rows: [Row], readings: [Reading]) -> List<Pupil> {
  proved require readings.size == rows.size
  proved require every row in rows { not row.entry.concerns.has(:same_name) }
  proved require every found in readings { not found.concerns.has(:same_name) }

  claim labels_differ(result)
  claim namesakes_are_flagged(result)
  claim only_namesakes_are_flagged(result)
  claim no_label_repeats_unflagged(result)
  claim labels_are_shortest(result)
  claim result.size == rows.size
  claim every at in 0..rows.size { is_record_of(result[at], rows[at], readings[at]) }

  names = readings.map(found => found.name)
  written = labels.assign(names)
  pupils = List.filled_by(rows.size, at => pupil(rows[at], readings[at], written[at]))
  prove names_of(pupils) == names
  pupils
}

// All that was read reaches the caller, and only the labels add a flag.
spec fn is_record_of(child: Pupil, row: Row, found: Reading) -> Bool {
  child.line_number == row.line_number
    and child.source == row.source
    and child.name == found.name
    and child.cells == row.cells
    and child.order == found.order
    and child.basis == found.basis
    and every doubt: Concern {
      is_due = row.entry.concerns.has(doubt) or found.concerns.has(doubt)
      doubt is :same_name or child.concerns.has(doubt) == is_due
    }
}

fn pupil(row: Row, found: Reading, label: Label) -> Pupil {
  claim is_record_of(result, row, found) and result.label == label.text
  claim result.concerns.has(:same_name)
    == (label.has_namesake or row.entry.concerns.has(:same_name) or found.concerns.has(:same_name))

  var concerns = row.entry.concerns
  for doubt in found.concerns { concerns.push_unique(doubt) }

  if label.has_namesake { concerns.push(:same_name) }
  Pupil {
    line_number: row.line_number,
    source: row.source,
    name: found.name,
    nickname: row.entry.nickname,
    notes: row.entry.notes,
    order: found.order,
    basis: found.basis,
    label: label.text,
    concerns,
    cells: row.cells,
  }
}

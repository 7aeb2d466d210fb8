// Builds the pupils' records from the rows that sifting found.

import ./answer { ClassList, Pupil }
import ./clues { KnownNames }
import ./codes
import ./concern { Concern }
import ./labels { Label }
import ./nicknames
import ./pattern
import ./plain { Typed }
import ./promises {
  bear_out, differs_only_in_labels, few_known_names_turn_nobody, has_say, is_spelled_as_in,
  labels_are_shortest, labels_differ, names_of, namesakes_are_flagged, no_label_repeats_unflagged,
  only_namesakes_are_flagged,
}
import ./reading { Reading, is_read_as_typed }
import ./sifting { Row, Sifted }
import ./vote_proofs

// Finds the list's pattern, reads each name by it, and labels the class.
pub fn build(take sifted: Sifted, known: KnownNames) -> ClassList {
  proved require every row in sifted.rows { not row.entry.concerns.has(:same_name) }

  claim labels_differ(result.pupils)
  claim namesakes_are_flagged(result.pupils)
  claim only_namesakes_are_flagged(result.pupils)
  claim no_label_repeats_unflagged(result.pupils)
  claim labels_are_shortest(result.pupils)

  claim every each in result.pupils {
    reading.flags_doubtful_order(each.order, each.basis, each.concerns, result.pattern)
  }

  claim if result.pattern.support is :clear { bear_out(result.pupils, result.pattern.order) }

  claim few_known_names_turn_nobody(result.pupils)

  claim result.skipped == sifted.skipped and result.pupils.size == sifted.rows.size
  claim every at in 0..sifted.rows.size { is_read_from(result.pupils[at], sifted.rows[at]) }

  rows = sifted.rows
  entries = rows.map(row => row.entry)
  survey = pattern.find(entries, known, sifted.hinted_orders)
  var readings = entries.map(line => reading.read(line, known, survey))
  codes.flag(entries, edit readings, known)
  pupils = label_pupils(rows, readings)
  prove every at, child in pupils {
    if rows[at].is_spelled_as_source() { is_spelled_as_in(child.name, child.source) }
  } by {
    prove readings[at].name == reading.read(rows[at].entry, known, survey).name
    middle_cell: List<Text> = [rows[at].entry.middle]
    prove rows[at].entry.middle == middle_cell.join(" ")
    prove is_spelled_as_in(readings[at].name, child.source)
  }

  proof vote_proofs.votes_show_in_pupils(entries, known, pupils)
  proof vote_proofs.sure_lines_show_in_pupils(entries, known, pupils)
  proof vote_proofs.votes_show_in_pupils(
    entries.filter(pattern.has_say),
    known,
    pupils.filter(has_say),
  )

  // Without these steps, `few_known_names_turn_nobody` can take a minute to prove.
  prove if survey.pattern.support is :clear | :assumed { bear_out(pupils, survey.pattern.order) }
  prove survey.has_leading_capitals or bear_out(pupils, :given_first)

  ClassList { pupils, skipped: sifted.skipped, pattern: survey.pattern }
}

spec fn is_read_from(child: Pupil, row: Row) -> Bool {
  child.line_number == row.line_number
    and child.source == row.source
    and child.cells == row.cells
    and (child.basis is :columns) == row.entry.is_by_columns()
    and (not row.is_spelled_as_source() or is_spelled_as_in(child.name, child.source))
    and every typed: Typed {
      if typed.is_plain() and row.entry.is_just(typed) { is_read_as_typed(child.name, typed) }
    }
}

fn label_pupils(rows: [Row], readings: [Reading]) -> List<Pupil> {
  proved require readings.size == rows.size
  proved require every row in rows { not row.entry.concerns.has(:same_name) }
  proved require every found in readings { not found.concerns.has(:same_name) }

  claim labels_differ(result)
  claim namesakes_are_flagged(result)
  claim only_namesakes_are_flagged(result)
  claim no_label_repeats_unflagged(result)
  claim labels_are_shortest(result)
  claim result.size == rows.size
  claim every at in 0..rows.size { is_record_of(result[at], rows[at], readings[at]) }

  names = readings.map(found => found.name)
  written = labels.assign(names)
  pupils = List.filled_by(rows.size, at => pupil(rows[at], readings[at], written[at]))
  prove names_of(pupils) == names
  pupils
}

// All that was read reaches the caller, and only the labels add a flag.
spec fn is_record_of(child: Pupil, row: Row, found: Reading) -> Bool {
  child.line_number == row.line_number
    and child.source == row.source
    and child.name == found.name
    and child.cells == row.cells
    and child.order == found.order
    and child.basis == found.basis
    and every doubt: Concern {
      is_due = row.entry.concerns.has(doubt) or found.concerns.has(doubt)
      doubt is :same_name or child.concerns.has(doubt) == is_due
    }
}

fn pupil(row: Row, found: Reading, label: Label) -> Pupil {
  claim is_record_of(result, row, found) and result.label == label.text
  claim result.concerns.has(:same_name)
    == (label.has_namesake or row.entry.concerns.has(:same_name) or found.concerns.has(:same_name))

  var concerns = row.entry.concerns
  for doubt in found.concerns { concerns.push_unique(doubt) }

  if label.has_namesake { concerns.push(:same_name) }
  Pupil {
    line_number: row.line_number,
    source: row.source,
    name: found.name,
    nickname: row.entry.nickname,
    notes: row.entry.notes,
    order: found.order,
    basis: found.basis,
    label: label.text,
    concerns,
    cells: row.cells,
  }
}

pub fn relabel_by_nickname(take list: ClassList) -> ClassList {
  claim differs_only_in_labels(result, list)
  claim result.pupils.map(child => child.label) == nicknames.label_texts(children_of(result.pupils))

  class = children_of(list.pupils)
  texts = nicknames.label_texts(class)
  var relabeled = list
  for at, label in texts { relabeled.pupils[at].label = label }

  relabeled
}

pub fn children_of(pupils: [Pupil]) -> List<nicknames.Child> {
  pupils.map(each => nicknames.Child { name: each.name, nickname: each.nickname })
}

// Turns a pasted class list into pupils' records and cubby labels.

import ./src/clues { KnownNames, Order }
import ./src/codes
import ./src/concern { Concern }
import ./src/labels { Label, Name, full_key }
import ./src/lines
import ./src/pattern { Pattern }
import ./src/reading { Basis, Reading }
import ./src/sifting { Row, SkippedLine }
import ./src/spelling { key }

pub data Pupil {
  // Counts from 1, and includes blank lines.
  line_number: Int,
  // The text that this record was read from.
  source: Text,
  name: Name,
  nickname: Text,
  notes: List<Text>,
  order: Order,
  basis: Basis,
  label: Text,
  // The line needs a look unless this is empty.
  concerns: List<Concern>,
}

pub data ClassList { pupils: List<Pupil>, skipped: List<SkippedLine>, pattern: Pattern }

// Reads one class's list. Pupils and skipped lines are in the order that they were pasted.
export fn read_list(text: Str, known_family_names: [Text]) -> ClassList {
  claim labels_differ(result.pupils)
  claim namesakes_are_flagged(result.pupils)
  claim only_namesakes_are_flagged(result.pupils)
  claim no_label_repeats_unflagged(result.pupils)
  claim labels_are_shortest(result.pupils)

  known = KnownNames(known_family_names)
  sifted = sifting.sift(lines.split(text))
  rows = sifted.rows
  entries = rows.map(row => row.entry)
  usual = pattern.infer(entries, known)
  var readings = entries.map(line => reading.read(line, known, usual))
  codes.flag(entries, edit readings, known)
  ClassList { pupils: label_pupils(rows, readings), skipped: sifted.skipped, pattern: usual }
}

// Returns a cubby label for each name, in the same order. Call it with the whole class after a
// record has been corrected, or a child has joined or left.
export fn label_names(names: [Name]) -> List<Label> { labels.assign(names) }

// Two children's labels only look alike if their full names do.
spec fn labels_differ(pupils: [Pupil]) -> Bool {
  every a in pupils, b in pupils {
    if key(a.label) == key(b.label) { full_key(a.name) == full_key(b.name) }
  }
}

spec fn namesakes_are_flagged(pupils: [Pupil]) -> Bool {
  every a in 0..pupils.size, b in 0..pupils.size {
    if a != b and full_key(pupils[a].name) == full_key(pupils[b].name) {
      pupils[a].concerns.has(:same_name)
    }
  }
}

spec fn only_namesakes_are_flagged(pupils: [Pupil]) -> Bool {
  every a in 0..pupils.size {
    if pupils[a].concerns.has(:same_name) { labels.has_namesake(names_of(pupils), a) }
  }
}

spec fn labels_are_shortest(pupils: [Pupil]) -> Bool {
  every a in 0..pupils.size { labels.is_shortest(names_of(pupils), a, pupils[a].label) }
}

spec fn names_of(pupils: [Pupil]) -> [Name] { pupils.map(each => each.name) }

// The harm itself, stated without the code's idea of which names match.
spec fn no_label_repeats_unflagged(pupils: [Pupil]) -> Bool {
  every a in 0..pupils.size, b in 0..pupils.size {
    if a != b and pupils[a].label == pupils[b].label { pupils[a].concerns.has(:same_name) }
  }
}

fn label_pupils(rows: [Row], readings: [Reading]) -> List<Pupil> {
  proved require readings.size == rows.size
  proved require every row in rows { not row.entry.concerns.has(:same_name) }
  proved require every found in readings { not found.concerns.has(:same_name) }

  claim labels_differ(result)
  claim namesakes_are_flagged(result)
  claim only_namesakes_are_flagged(result)
  claim no_label_repeats_unflagged(result)
  claim labels_are_shortest(result)

  names = readings.map(each => each.name)
  written = labels.assign(names)
  pupils = List.filled_by(rows.size, at => pupil(rows[at], readings[at], written[at]))
  prove names_of(pupils) == names
  pupils
}

fn pupil(row: Row, found: Reading, label: Label) -> Pupil {
  claim result.name == found.name and result.label == label.text

  // Every flag reaches the caller, and none is made up.
  claim every doubt: Concern {
    result.concerns.has(doubt)
      == (row.entry.concerns.has(doubt)
        or found.concerns.has(doubt)
        or (doubt is :same_name and label.has_namesake))
  }

  var concerns = row.entry.concerns
  for at, doubt in found.concerns {
    invariant every each: Concern {
      concerns.has(each) == (row.entry.concerns.has(each) or found.concerns[..at].has(each))
    }

    concerns.push_unique(doubt)
  }

  if label.has_namesake { concerns.push(:same_name) }
  Pupil {
    line_number: row.line_number,
    source: row.source,
    name: found.name,
    nickname: row.entry.nickname,
    notes: row.entry.notes,
    order: found.order,
    basis: found.basis,
    label: label.text,
    concerns,
  }
}

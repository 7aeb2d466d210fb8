// Turns a pasted class list into pupils' records and cubby labels.
//
// This file has the functions that callers see, and what each promises. src/promises.stet defines
// the terms of those claims.

import ./src/answer { ClassList }
import ./src/cells
import ./src/clues { KnownNames }
import ./src/cutting { is_in }
import ./src/headings
import ./src/labels { Label, Name, full_key }
import ./src/lines
import ./src/nicknames { keeps_nickname }
import ./src/plain { Typed }
import ./src/promises {
  bear_out, differs_only_in_labels, few_known_names_turn_nobody, is_spelled_as_in,
  labels_are_shortest, labels_differ, namesakes_are_flagged, no_label_repeats_unflagged,
  only_namesakes_are_flagged, texts_of,
}
import ./src/reading { is_read_as_typed }
import ./src/records { children_of }
import ./src/sifting { is_just_name }
import ./src/spelling { key }
import ./src/tables

// Reads one class's list. Pupils and skipped lines are in the order that they were pasted.
export fn read_list(text: Str, known_family_names: [Text]) -> ClassList {
  claim labels_differ(result.pupils)
  claim namesakes_are_flagged(result.pupils)
  claim only_namesakes_are_flagged(result.pupils)
  claim no_label_repeats_unflagged(result.pupils)
  claim labels_are_shortest(result.pupils)

  claim every each in result.pupils {
    reading.flags_doubtful_order(each.order, each.basis, each.concerns, result.pattern)
  }

  claim if result.pattern.support is :clear { bear_out(result.pupils, result.pattern.order) }

  claim few_known_names_turn_nobody(result.pupils)

  // A record is from the line that it says, and its name is spelled as it is there.
  claim every child in result.pupils {
    lines.sources_in(text).get(child.line_number - 1) is some(source)
      and is_in(child.source, source)
  }

  claim every child in result.pupils { is_spelled_as_in(child.name, child.source) }

  // A plainly typed name is read as it was typed, whatever the other lines and the known names are.
  claim every at, source in lines.sources_in(text) {
    every typed: Typed {
      if is_just_name(source, typed) {
        any child in result.pupils {
          child.line_number == at + 1 and is_read_as_typed(child.name, typed)
        }
      }
    }
  }

  // No line vanishes.
  claim every at, source in lines.sources_in(text) {
    lines.is_blank(source)
      or (any child in result.pupils { child.line_number == at + 1 })
      or any line in result.skipped { line.line_number == at + 1 and line.source == source }
  }

  claim every child in result.pupils { child.basis is not :columns and child.cells.is_empty() }

  records.build(sifting.sift_list(text), KnownNames(known_family_names))
}

// Reads one class's list, and each table in it by its headings. With no heading row, it gives the
// same answer as `read_list`.
export fn read_table(text: Str, known_family_names: [Text]) -> ClassList {
  spec sources = lines.sources_in(text)
  spec roles = headings.roles_of(sources)

  claim labels_differ(result.pupils)
  claim namesakes_are_flagged(result.pupils)
  claim only_namesakes_are_flagged(result.pupils)
  claim no_label_repeats_unflagged(result.pupils)
  claim labels_are_shortest(result.pupils)

  claim every each in result.pupils {
    reading.flags_doubtful_order(each.order, each.basis, each.concerns, result.pattern)
  }

  claim if result.pattern.support is :clear { bear_out(result.pupils, result.pattern.order) }

  claim few_known_names_turn_nobody(result.pupils)

  // A record is from the line that it says, and its name is spelled as it is there. A doubled quote
  // is left out, since it comes back as a single one.
  claim every child in result.pupils {
    sources.get(child.line_number - 1) is some(source)
      and (cells.has_doubled_quote(source)
        or (is_in(child.source, source) and is_spelled_as_in(child.name, child.source)))
  }

  // Every filled cell of a child's row is on that child's record, under its own heading.
  claim every child in result.pupils {
    headings.are_cells_of(child.cells, roles, child.line_number - 1)
  }

  // A plainly typed name is read as it was typed, even among a table's rows.
  claim every at, source in sources {
    every typed: Typed {
      if is_just_name(source, typed) {
        any child in result.pupils {
          child.line_number == at + 1 and is_read_as_typed(child.name, typed)
        }
      }
    }
  }

  // No line vanishes.
  claim every at, source in sources {
    lines.is_blank(source)
      or (any child in result.pupils { child.line_number == at + 1 })
      or any line in result.skipped { line.line_number == at + 1 and line.source == source }
  }

  records.build(tables.sift(lines.sources_in(text)), KnownNames(known_family_names))
}

// Like `read_list`, but with labels by nickname.
export fn read_list_by_nickname(text: Str, known_family_names: [Text]) -> ClassList {
  claim differs_only_in_labels(result, read_list(text, known_family_names))
  claim labels_differ(result.pupils)
  claim no_label_repeats_unflagged(result.pupils)
  claim every child in result.pupils { keeps_nickname(child.label, child.name, child.nickname) }
  claim result.pupils.map(child => child.label) == nicknames.label_texts(children_of(result.pupils))

  records.relabel_by_nickname(read_list(text, known_family_names))
}

// Like `read_table`, but with labels by nickname.
export fn read_table_by_nickname(text: Str, known_family_names: [Text]) -> ClassList {
  claim differs_only_in_labels(result, read_table(text, known_family_names))
  claim labels_differ(result.pupils)
  claim no_label_repeats_unflagged(result.pupils)
  claim every child in result.pupils { keeps_nickname(child.label, child.name, child.nickname) }
  claim result.pupils.map(child => child.label) == nicknames.label_texts(children_of(result.pupils))

  records.relabel_by_nickname(read_table(text, known_family_names))
}

// Returns a cubby label for each name, in the same order. Call it with the whole class after a
// record has been corrected, or a child has joined or left.
export fn label_names(names: [Name]) -> List<Label> {
  claim result.size == names.size
  claim every a in 0..names.size, b in 0..names.size {
    if key(result[a].text) == key(result[b].text) { full_key(names[a]) == full_key(names[b]) }
  }

  claim every at, label in result {
    label.has_namesake == labels.has_namesake(names, at)
      and labels.is_shortest(names, at, label.text)
  }

  labels.assign(names)
}

// Like `label_names`, but each child's nickname takes the place of the given name.
export fn label_by_nickname(class: [nicknames.Child]) -> List<Label> {
  claim nicknames.labels_differ(class, texts_of(result))
  claim nicknames.are_shortest(class, texts_of(result))
  claim every at, label in result {
    label.has_namesake == labels.has_namesake(class.map(child => child.name), at)
      and keeps_nickname(label.text, class[at].name, class[at].nickname)
  }

  // The last resort changes nothing unless two different children would have the same label.
  claim if nicknames.labels_differ(class, nicknames.usual_labels(class)) {
    texts_of(result) == nicknames.usual_labels(class)
  }

  nicknames.assign(class)
}

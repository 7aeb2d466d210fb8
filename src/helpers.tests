// Ways to read a paste and show its answer, for the tests of several modules.

import unicode
import /classlist { read_list, read_table }
import ./answer { ClassList, Pupil }
import ./sifting { Sifted }

// Lets a test write a paste on one line, with " / " between its lines and an arrow for a tab.
pub fn typed(text: Str) -> Text { text.replace(" / ", "\n").replace("→", "\t") }

// Reads a paste that has no heading row, and expects the same answer as a list and by its headings.
pub fn read_both_ways(text: Str) -> ClassList {
  list = read_list(text, [])
  expect read_table(text, []) == list
  list
}

// Shows each pupil's label, and then any concerns.
pub fn cubbies(list: ClassList) -> List<Text> {
  list.pupils.map(child => child.label + flags_of(child))
}

// Shows each pupil as "given/family=label", and then any concerns.
pub fn names_and_labels(list: ClassList) -> List<Text> {
  list.pupils.map(child => "{child.name.given}/{child.name.family}={child.label}{flags_of(child)}")
}

// Reads a paste as a list, and shows its records.
pub fn shown(text: Str, known: [Text] = []) -> List<Text> {
  names_and_labels(read_list(text, known))
}

fn flags_of(child: Pupil) -> Text { child.concerns.map(doubt => " !{doubt.name}").join("") }

pub fn sifted(text: Str) -> Sifted { sifting.sift_list(text) }

// Shows the words of each name that sifting finds, and then any concerns.
pub fn sifted_names(text: Str) -> List<Text> {
  sifted(text).rows.map(row => {
    (row.entry.words + row.entry.concerns.map(doubt => "!{doubt.name}")).join(" ")
  })
}

pub fn skipped_numbers(list: ClassList) -> List<Int> { list.skipped.map(line => line.line_number) }

pub fn letters(text: Str) -> List<Char> { text.char_list().filter(unicode.is_letter) }

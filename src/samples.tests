// Names and scraps of text, from which the tests of several modules draw their pastes.

import unicode
import ./clues { Order }
import ./entry { Entry }
import ./labels { Name }

pub type Pick = Int where 0 <= it < 8

pub type FewPicks = List<Pick> where it.size <= 8

pub const given_names: List<Text> = [
  "Zoë",
  "Jose\u{301}",
  "Jean-Luc",
  "ʻIolani",
  "D'Arcy",
  "Taylor",
  "Søren",
  "Дарья",
]

pub const family_names: List<Text> = [
  "O’Neil", "Nguyễn", "de la Cruz", "Ray-Fox", "McCoy", "Li", "al-Amin", "Иванова",
]

pub fn ann_lee() -> Entry { Entry { words: ["Ann", "Lee"] } }

pub data Child { given: Pick, family: Pick?, has_comma: Bool, has_nickname: Bool, has_note: Bool }

pub fn Child.name(self) -> Name {
  Name {
    given: given_names[@given],
    family: if @family is some(at) { family_names[at] } else { "" },
  }
}

pub fn Child.written(self, order: Order) -> Text {
  given = @name().given + if @has_nickname { " “Bo”" } else { "" }
  family = @name().family
  name = if @has_comma {
    "{family}, {given}"
  } else if order is :family_first {
    "{family} {given}"
  } else {
    "{given} {family}"
  }

  name + if @has_note { " - bus 4" } else { "" }
}

pub const markers: List<Text> = ["", "", "7. ", "12) ", "- ", "> (3) ", "•\t", "\u{200e}b) "]

// Which of a child's names the office has as some family's name.
pub table Known | written: Str {
  neither       | "Emma Stone"
  given         | "Mason Stone"
  family        | "Emma Taylor"
  both          | "Mason Taylor"
}

pub const long_given_names: List<Text> = [
  "Ana", "Mary Ann", "Min Jun", "John F.", "J. Robert", "Ana Luz M.", "La Toya", "Taylor", "An Van",
  "María de Jesús", "Al", "Jean-Luc",
]

// Several of these are also a part of another, or a child's given name.
pub const long_family_names: List<Text> = [
  "Soto", "Paz Soto", "Paz", "Cruz", "de la Cruz", "De La Cruz", "De Los Santos", "Van", "Van Dyke",
  "van der Berg", "Ortega y Gasset", "Soto de Paz", "St. John", "O Brien", "Taylor", "Ray-Fox",
]

pub type LongGiven = Int where 0 <= it < 12

pub type LongFamily = Int where 0 <= it < 16

pub type FewFamilies = List<LongFamily> where it.size <= 3

pub type Casing = as_spelled | family_in_capitals | all_capitals | all_small

pub data LongName { given: LongGiven, family: LongFamily, order: Order, casing: Casing }

// Returns the given name and the family name, as they're typed.
pub fn LongName.parts(self) -> (Text, Text) {
  given = long_given_names[@given]
  family = long_family_names[@family]
  match @casing {
    :as_spelled => (given, family)
    :family_in_capitals => (given, unicode.upper(family))
    :all_capitals => (unicode.upper(given), unicode.upper(family))
    :all_small => (unicode.lower(given), unicode.lower(family))
  }
}

pub fn LongName.written(self) -> Text {
  (given, family) = @parts()
  if @order is :family_first { "{family} {given}" } else { "{given} {family}" }
}

pub const scraps: List<Text> = [
  "Zoë",
  "LEE",
  "de",
  "Jr.",
  "F.",
  "new",
  "Class",
  "Thanks",
  "the",
  "王",
  "7",
  "@",
  " ",
  " ",
  " ",
  " ",
  "\n",
  "\t",
  ",",
  ";",
  ":",
  "-",
  "(",
  ")",
  "\"",
  "'",
  "*",
  "\u{200b}",
]

pub type Scrap = Int where 0 <= it < 28

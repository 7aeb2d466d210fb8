// Decides which of a name's words are the given name, and which the family name.

import unicode
import ./clues { Clues, KnownNames, Order }
import ./concern { Concern }
import ./entry { Entry }
import ./labels { Name }
import ./pattern { Pattern, Survey }
import ./plain { Typed }
import ./spelling

// What settled a name's order. A table's two name columns outrank everything, and otherwise an
// earlier case outranks a later one.
pub type Basis = one_name | comma | capitals | known_name | list_pattern | columns

pub data Reading {
  name: Name,
  order: Order,
  basis: Basis,
  // The family name is in capitals, and the rest of the name isn't.
  family_stands_out: Bool,
  concerns: List<Concern>,
}

// The family name is `family_size` words, at the end of the name that `order` says.
data Split { order: Order, family_size: Size, basis: Basis }

pub fn read(line: Entry, known: KnownNames, survey: Survey) -> Reading {
  require not line.words.is_empty()

  // A comma decides, whatever the list's pattern and the known names are.
  claim if line.divider is some(:comma(before)) {
    result.order is :family_first
      and is_made_of(result.name, line.words[before..], line.words[..before], line.middle)
  }

  // One name is enough.
  claim if line.words.size == 1 and line.divider is none {
    result.name.given == line.words[0]
      and result.name.middle == line.middle
      and result.name.family == ""
      and result.concerns.is_empty()
  }

  // Every word ends up in one part of the name, as it was spelled, unless a middle cell replaces
  // it.
  claim any cut in 0..=line.words.size {
    is_made_of(result.name, line.words[..cut], line.words[cut..], line.middle)
      or is_made_of(result.name, line.words[cut..], line.words[..cut], line.middle)
  }

  claim every typed: Typed {
    if typed.is_plain() and line.is_just(typed) { is_read_as_typed(result.name, typed) }
  }

  claim result.name.suffix == line.suffix
  claim flags_doubtful_order(result.order, result.basis, result.concerns, survey.pattern)
  claim if survey.has_leading_capitals
      and survey.pattern.support is not :clear
      and result.basis is :known_name {
    result.concerns.has(:order_guessed) or result.concerns.has(:against_pattern)
  }

  claim shows_vote(result.order, result.basis, line, known)
  claim not result.concerns.has(:same_name) and not result.concerns.has(:may_not_be_pupil)

  found = clues.find(line, known)
  split = choose_split(line, found, survey.pattern)
  var concerns = List<Concern>()
  if order_concern(split, found, survey) is some(doubt) { concerns.push(doubt) }
  if not is_size_certain(line, split, found, known, survey.pattern) {
    concerns.push(:uncertain_split)
  }

  // The flags go by what the capitals alone mark, since a particle may be a name itself.
  Reading {
    name: name_of(line, with_particle_run(line, split, found)),
    order: split.order,
    basis: split.basis,
    family_stands_out: split.is_marked_by_capitals(found),
    concerns,
  }
}

// Only initials go to the middle name, and never the first word. A middle cell takes their place.
spec fn is_made_of(name: Name, given: [Text], family: [Text], middle_cell: Str) -> Bool {
  name.family == family.join(" ") and any at in min(1, given.size)..=given.size {
    name.given == given[..at].join(" ")
      and (if middle_cell == "" {
        name.middle == given[at..].join(" ")
      } else {
        name.middle == middle_cell
      })
      and every word in given[at..] { is_initial(word) }
  }
}

// One word is a given name, and the words before a comma are the family name.
pub spec fn is_read_as_typed(name: Name, typed: Typed) -> Bool {
  opaque

  words = typed.words
  if words is [only] { return name == Name { given: only } }
  name.suffix == "" and any cut in 0..=words.size {
    if typed.comma > 0 {
      cut == typed.comma and is_made_of(name, words[cut..], words[..cut], "")
    } else {
      is_made_of(name, words[cut..], words[..cut], "")
        or is_made_of(name, words[..cut], words[cut..], "")
    }
  }
}

// A line is flagged if it rests on a doubtful pattern, goes against the pattern without a comma, or
// is turned around by a known name that the list doesn't bear out.
pub spec fn flags_doubtful_order(
  order: Order,
  basis: Basis,
  concerns: [Concern],
  usual: Pattern,
) -> Bool {
  match basis {
    :one_name => order is :given_first
    :comma => order is :family_first
    :list_pattern =>
      order == usual.order and (usual.support is :clear | :assumed or concerns.has(:order_guessed))
    :capitals | :known_name if order != usual.order =>
      concerns.has(:against_pattern) or concerns.has(:conflicting_clues)
    :capitals | :columns => true
    :known_name => order is :given_first or usual.support is :clear or concerns.has(:order_guessed)
  }
}

// A record's order and basis say how its line voted on the pattern.
pub spec fn shows_vote(order: Order, basis: Basis, line: Entry, known: KnownNames) -> Bool {
  line.is_by_columns() == (basis is :columns)
    and pattern.can_vote(line) == (basis is not :one_name | :comma | :columns)
    and every vote: Order {
      pattern.votes_for(line, known, vote) == (order == vote and basis is :capitals | :known_name)
        and pattern.has_capitals_for(line, known, vote) == (order == vote and basis is :capitals)
    }
}

fn choose_split(line: Entry, found: Clues, usual: Pattern) -> Split {
  if line.divider is some(:columns(before, order)) {
    size = if order is :family_first { before } else { line.words.size - before }

    // Beside a given cell such as "-", the family cell has the child's only name.
    return Split {
      order,
      family_size: if size < line.words.size { size } else { 0 },
      basis: :columns,
    }
  }

  if line.divider is some(:comma(before)) {
    return Split { order: :family_first, family_size: before, basis: :comma }
  }

  if line.words.size == 1 {
    return Split { order: :given_first, family_size: 0, basis: :one_name }
  }

  order = found.order() else usual.order
  basis: Basis = if found.capitals.order() is not none {
    :capitals
  } else if found.known.order() is not none {
    :known_name
  } else {
    :list_pattern
  }

  Split { order, family_size: count_family_words(line, found, order), basis }
}

fn count_family_words(line: Entry, found: Clues, order: Order) -> Size {
  if line.divider is some(:tab_or_bar(before)) {
    return if order is :family_first { before } else { line.words.size - before }
  }

  if found.capitals.size_for(order) > 0 { return found.capitals.size_for(order) }

  // With no clue, it's one word and the particles before it.
  match order {
    :given_first => max(found.known.trailing, 1 + count_particles_before(line, line.words.size - 1))
    :family_first if found.known.leading > 0 => found.known.leading
    :family_first => 1 + min(line.count_leading_particles(), line.words.size - 2)
  }
}

// The first word isn't counted, since that would leave no given name.
fn count_particles_before(line: Entry, end: Size) -> Size {
  var start = end
  while start > 1 and line.is_particle_at(start - 1) { start -= 1 }
  end - start
}

// Two or more particles join a family name in capitals, as in Sofia De La CRUZ. Just one may be a
// part of the given name, as in An Van TRAN.
fn with_particle_run(line: Entry, split: Split, found: Clues) -> Split {
  if line.divider is not none
      or split.order is :family_first
      or not split.is_marked_by_capitals(found) {
    return split
  }

  family = split.family_words(line.words)
  capitals = family.size - (family.find_where(clues.is_stressed) else panic("capitals marked it"))
  particles = count_particles_before(line, line.words.size - capitals)
  if particles >= 2 { Split { ..split, family_size: particles + capitals } } else { split }
}

fn Split.family_words(self, words: [Text]) -> [Text] {
  if @order is :family_first { words[..@family_size] } else { words[words.size - @family_size..] }
}

fn Split.given_words(self, words: [Text]) -> [Text] {
  if @order is :family_first { words[@family_size..] } else { words[..words.size - @family_size] }
}

fn Split.is_marked_by_capitals(self, found: Clues) -> Bool {
  @family_size > 0 and found.capitals.size_for(@order) == @family_size
}

fn name_of(line: Entry, split: Split) -> Name {
  claim is_made_of(
    result,
    split.given_words(line.words),
    split.family_words(line.words),
    line.middle,
  )

  given = split.given_words(line.words)
  middle_at = start_of_initials(given)
  Name {
    given: given[..middle_at].join(" "),
    middle: if line.middle.is_empty() { given[middle_at..].join(" ") } else { line.middle },
    family: split.family_words(line.words).join(" "),
    suffix: line.suffix,
  }
}

// Only initials are taken for a middle name, since Mary Ann and Min Jun go by both their words.
fn start_of_initials(given: [Text]) -> Size {
  if given.find_last_where(word => not is_initial(word)) is some(last) {
    last + 1
  } else {
    given.size
  }
}

fn is_initial(word: Str) -> Bool {
  word.size == 1 or (word.ends_with(".") and unicode.grapheme_count(word) == 2)
}

fn order_concern(split: Split, found: Clues, survey: Survey) -> Concern? {
  usual = survey.pattern
  match split.basis {
    // Under "First,Last", the comma in "Emma,Smith" may only separate two cells.
    :comma if survey.has_given_first_hint => :order_guessed
    :one_name | :comma | :columns => none
    :capitals if found.known.order() is some(other) and other != split.order => :conflicting_clues
    :capitals | :known_name if split.order != usual.order => :against_pattern
    // Taylor Smith mustn't be quietly turned around because the school has a Taylor family.
    :known_name if split.order is :family_first and usual.support is not :clear => :order_guessed
    // Nor must Kim Lee because it has a Lee family, in a list with SATO Ken and LI Wei.
    :known_name if survey.has_leading_capitals and usual.support is not :clear => :order_guessed
    :list_pattern if usual.support is :weak | :commas => :order_guessed
    :capitals | :known_name | :list_pattern => none
  }
}

fn is_size_certain(
  line: Entry,
  split: Split,
  found: Clues,
  known: KnownNames,
  usual: Pattern,
) -> Bool {
  if split.basis is :columns { return true }
  if line.words.size > 1 and is_stray_letter(line, split) { return false }
  if line.words.size <= 2 { return true }
  if line.divider is none and follows_particle(line, split) { return false }

  family = split.family_words(line.words)
  given = split.given_words(line.words)
  particles = family[..family.size - 1]

  // The capitals that were counted stop at the Y in José ORTEGA Y GASSET.
  if split.is_marked_by_capitals(found) {
    return line.divider is not none or not given.any(clues.is_stressed)
  }

  // Where commas are rare, "Ann Lee, Bo Fox" may be two children.
  if split.basis is :comma {
    return usual.support is :commas
      or line.count_leading_particles() >= particles.size
      or known.has(family)
  }

  // A known name may be just a part of this child's, as López is in Juan García López.
  has_one_given_name = start_of_initials(given) == 1
  if known.has(family) {
    neighbor = if split.order is :family_first { given.first_items(1) } else { given.last_items(1) }
    return has_one_given_name
      or (line.divider is some(:tab_or_bar(_)) and given.size == 2 and not known.has(neighbor))
  }

  // A particle may be a name itself, as in An Van Tran, unless it's the only part with no capital.
  has_capitals = spelling.has_capital(given[0]) and spelling.has_capital(family[family.size - 1])
  has_one_given_name and particles.all(word => spelling.is_lowercase(word) and has_capitals)
}

// A given name of one letter is more likely a code, a bullet or the start of a family name, unless
// it's written as in "J. Hall" or "Hall, J."
fn is_stray_letter(line: Entry, split: Split) -> Bool {
  split.given_words(line.words) is [only]
    and is_initial(only)
    and not (only.ends_with(".") and (split.order is :given_first or split.basis is :comma))
}

// Reports whether the word before the family name may belong to it, as in "sean o brien".
fn follows_particle(line: Entry, split: Split) -> Bool {
  before = line.words.size - split.family_size - 1
  split.order is :given_first
    and before > 0
    and (line.is_particle_at(before) or line.words[before] == "o")
}

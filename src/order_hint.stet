// Finds the lines that say in which order a list writes its names, such as "(last name first)".

import unicode
import ./clues { Order }
import ./vocabulary { word_set }

const family_words = word_set("family last lastname surname")

const given_words = word_set("first firstname forename given")

pub data OrderHint {
  order: Order,
  // The line without "first grade", or the words that stand before both names alike.
  plain_form: Text,
}

pub fn orders_in(texts: [Str]) -> List<Order> { texts.filter_map(text => read(text)?.order) }

// "Last Name, First Name" and "Legal First,Legal Last" give an order, but "last year's first week"
// doesn't.
pub fn read(line: Str) -> OrderHint? {
  // Every line with a note is tried, so most are ruled out before they're cut into words.
  lowered = line.lower_ascii()
  if not family_words.any(word => lowered.contains(word)) { return none }

  text = without_first_grade(line)
  words =
    words_of(text).filter(word => word.key is not "name" | "names" | "pupil" | "student" | "s")
  keys = words.map(word => word.key)
  left = try keys.find_where(is_part_of_name)
  shared = try keys[left + 1..].find_where(is_part_of_name)
  right = left + 1 + shared
  is_family_first = family_words.has(keys[left])
  if is_family_first == family_words.has(keys[right])
      or not keys[..left].ends_with(keys[left + 1..right]) {
    return none
  }

  starts = words.map(word => word.start)
  OrderHint {
    order: if is_family_first { :family_first } else { :given_first },
    plain_form: text[..starts[left - shared]]
      + text[starts[left]..starts[right - shared]]
      + text[starts[right]..],
  }
}

fn is_part_of_name(key: Str) -> Bool { family_words.has(key) or given_words.has(key) }

fn without_first_grade(line: Str) -> Text {
  words = words_of(line)
  var kept = "", from: Size = 0
  for at in 1..words.size {
    if words[at - 1].key != "first" or words[at].key != "grade" { continue }
    gap = line[words[at - 1].end()..words[at].start]
    if makes_phrase(gap, follows_family: at >= 2 and family_words.has(words[at - 2].key)) {
      kept.add(line[from..words[at - 1].start])
      from = words[at].end()
    }
  }

  kept + line[from..]
}

// First and Grade are two columns in "Last,First,Grade", and where wide gaps line the three up.
fn makes_phrase(gap: Str, follows_family: Bool) -> Bool {
  is_space = gap.char_list().all(c => c.is_space() and c != '\t')
  if follows_family { is_space and gap.char_count() == 1 } else { is_space or gap == "-" }
}

// A run of letters, with its ASCII capitals made small, and the byte at which it starts.
data Word { key: Text, start: Size }

fn Word.end(self) -> Size { @start + @key.size }

fn words_of(text: Str) -> List<Word> {
  var words = List<Word>(), rest = text
  loop {
    onward = unicode.split_prefix_where(rest, c => not unicode.is_letter(c)).1
    if onward.is_empty() { return words }
    (letters, after) = unicode.split_prefix_where(onward, unicode.is_letter)
    words.push(Word { key: letters.lower_ascii(), start: text.size - onward.size })
    rest = after
  }
}

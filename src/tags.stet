// Cuts off a tag, which is whatever is set off before a child's name. There are three kinds: a
// title, a known note word, and anything else that would cost a marked line its record.

import unicode
import ./cutting { is_in }
import ./email
import ./entry
import ./lines { Line }
import ./name_words { has_only_likely_words }
import ./plain { Typed }
import ./skipping { is_skipped }
import ./spelling
import ./tokens { Token }
import ./vocabulary

pub data Tagged { tag: Str, rest: Line }

// Returns none if the line has no tag.
pub fn cut(line: Line) -> Tagged? {
  claim is_cut_from(result, line)

  // The colon ends a title in "NEW - Blue Room: Ann Lee", but in "New student - Cy Ray: shy" it
  // only begins a note.
  titled = cut_title_at_colon(line)
  if titled is some(found)
      and has_only_likely_words(entry.parse(found.rest.content).words.join(" ")) {
    return titled
  }

  cut_note_word_before_full_name(line) else titled else cut_to_keep_marked_line(line)
}

// The rest is a part of the same line, and a plainly typed name has no tag.
spec fn is_cut_from(tagged: Tagged?, line: Line) -> Bool {
  found = tagged else return true
  found.rest.number == line.number
    and found.rest.source == line.source
    and is_in(found.rest.content, line.content)
    and every typed: Typed { not typed.is_plain() or line.content != typed.text() }
}

// As in "Boys: Bo Fox" and "New student: Sari".
fn cut_title_at_colon(line: Line) -> Tagged? {
  claim is_cut_from(result, line)

  prove every typed: Typed {
    if typed.is_plain() and line.content == typed.text() { not line.content.has(':') }
  } by {
    plain.text_has_no_punctuation(typed, 0)
  }

  (tag, after) = line.content.cut(':')
  rest = Line { ..line, content: spelling.trim(try after) }
  words = unicode.words(tag).map(word => "{word}")
  is_title =
    not words.is_empty() and email.is_title(words) and not email.is_mail_header(line.content)
  if is_title and not is_skipped(rest) { Tagged { tag, rest } } else { none }
}

// As in "IEP - Ann Lee" and "ELL: Lee, Ann".
fn cut_note_word_before_full_name(line: Line) -> Tagged? {
  claim is_cut_from(result, line)

  found = tokens.scan(line.content)
  tagged = cut_at(line, try found.first_where(is_dash_or_colon))
  is_tag =
    vocabulary.is_tag(tagged.tag) and may_be_full_name(entry.widest_name(tagged.rest.content))

  // "Class: Mrs. Jones" is no child's line, with its first word or without it.
  if is_tag and not (is_skipped(line) and is_skipped(tagged.rest)) { tagged } else { none }
}

fn is_dash_or_colon(token: Token) -> Bool {
  token.kind is :remark and not token.onward.starts_with(";")
}

// "Anna New" and "Ana de Paz" may be, but not "Peanut Allergy", "Starts today" or "First Name".
fn may_be_full_name(words: [Text]) -> Bool {
  words.size >= 2
    and words.all(word => vocabulary.is_particle(word) or not spelling.is_lowercase(word))
    and not vocabulary.is_note_word(words[0])
    and not email.is_title(words)
}

// As in "7. Room 12 - Ann Lee", which has a number or a bullet and would be skipped whole.
fn cut_to_keep_marked_line(line: Line) -> Tagged? {
  claim is_cut_from(result, line)

  if not line.is_item() or not is_skipped(line) or email.is_mail_header(line.content) {
    return none
  }

  found = tokens.scan(line.content)
  tagged = cut_at(line, try found.first_where(token => token.kind is :remark | :tab_or_bar))
  if tagged.tag.is_empty() or is_skipped(tagged.rest) { none } else { tagged }
}

// The separator is one of the line's own tokens.
fn cut_at(line: Line, separator: Token) -> Tagged {
  content = if separator.kind is :remark { separator.text } else { separator.onward }
  Tagged {
    tag: spelling.trim(line.content[..line.content.size - separator.onward.size]),
    rest: Line { ..line, content },
  }
}

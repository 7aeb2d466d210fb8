// Judges whether a line is a child's, by that line alone.

import ./email
import ./entry { Entry }
import ./lines { Line }
import ./order_hint

// A number or a bullet is enough to keep a doubtful line, since a lost child costs more than a
// flag.
pub fn is_skipped(line: Line) -> Bool {
  parsed = entry.parse(line.content)
  parsed.words.is_empty()
    or email.is_title(parsed.words)
    or (words_in_plain_form(line.content, parsed) is some(words) and email.is_title(words))
    or (not line.is_item() and email.is_correspondence(line.content, parsed))
}

// Reports whether a name that was kept is to be flagged as maybe not a pupil.
pub fn is_doubtful(content: Str, parsed: Entry) -> Bool {
  content.ends_with(":")
    or email.count_title_words(parsed.words) > 0
    or may_be_order_hint(content, parsed)
    or email.is_correspondence(content, parsed)
}

pub fn may_be_order_hint(content: Str, parsed: Entry) -> Bool {
  words_in_plain_form(content, parsed) is some(words) and email.count_title_words(words) > 0
}

// In "ID,Legal last name,Legal first name", the extra word makes the rest read as a note on a child
// called ID Legal. So a line that gives an order is also judged by the name in its plain form.
fn words_in_plain_form(content: Str, parsed: Entry) -> List<Text>? {
  if parsed.notes.is_empty() { return none }
  entry.widest_name((try order_hint.read(content)).plain_form)
}

// Takes the quotes off a name. Spreadsheets and address books quote names, or a part of one, and
// those aren't nicknames.

import ./cutting { is_in }
import ./name_words { has_only_particles_before_last, is_possible_name_token }
import ./plain { Typed }
import ./tokens { Token }
import ./vocabulary { is_note_word }

pub fn unquote_name(content: Str) -> Text {
  claim every word: Text {
    if is_in(word, result) and not word.has(' ') { is_in(word, content) }
  }

  claim every typed: Typed {
    if typed.is_plain() and content == typed.text() { result == content }
  }

  if not is_name_in_quotes(tokens.scan(content)) { return content }

  pieces = cutting.split(content, c => c is '"' | '“' | '”')
  joined = pieces.join(" ")
  prove every word: Text {
    if is_in(word, joined) and not word.has(' ') { is_in(word, content) }
  } by {
    cutting.spaces_make_no_word(word, pieces, content)
  }

  joined
}

// Quotes only hold a nickname if the cell has a name without them.
pub fn unquote_cell(cell: Str) -> Text {
  claim every word: Text {
    if is_in(word, result) and not word.has(' ') { is_in(word, cell) }
  }

  if tokens.scan(cell).any(is_possible_name_token) { cell } else { unquote_name(cell) }
}

// Reports whether the first quotes on a line hold the name, as in `"Lee, Ann",F`, or its second
// half, as in `de Paz, "Ann"`.
fn is_name_in_quotes(line: [Token]) -> Bool {
  at = line.find_where(token => token.kind is :quoted)
    else return not line.any(is_possible_name_token)
  name_goes_on = line.get(at + 1) is some(next)
    and is_possible_name_token(next)
    and not is_note_word(next.text)
    and not vocabulary.is_suffix(next.text)
  before = line[..at].filter(is_possible_name_token).map(token => token.text)
  if before.is_empty() { return not name_goes_on }
  has_only_particles_before_last(before)
    and line[at - 1].kind is :comma | :tab_or_bar
    and not name_goes_on
}

// Separates the words of one child's name from the nickname and the notes around them.

import unicode
import ./clues { Order }
import ./concern { Concern }
import ./cutting { is_in }
import ./name_words {
  has_only_likely_words, has_only_particles_before_last, is_likely_name_token,
  is_possible_name_token,
}
import ./plain { Typed }
import ./quoted_names { unquote_cell, unquote_name }
import ./second_child
import ./spelling { could_be_name, has_capital, is_lowercase }
import ./tokens { Token }
import ./vocabulary { is_note_word, is_particle }

// What divides a name's words in two, and how many of them come before it.
pub type Divider =
  | comma(Size)
  | tab_or_bar(Size)
  // A table's given and family columns, in the order that they stand.
  | columns(Size, Order)

pub data Entry {
  // In the order that they were written.
  words: List<Text> = [],
  divider: Divider? = none,
  // Only a table's middle cell gives this. It takes the place of any middle initials in `words`.
  middle: Text = "",
  suffix: Text = "",
  nickname: Text = "",
  notes: List<Text> = [],
  concerns: List<Concern> = [],
}

pub fn Entry.is_surely_pupil(self) -> Bool { not @concerns.has(:may_not_be_pupil) }

pub fn Entry.is_by_columns(self) -> Bool { @divider is some(:columns(_, _)) }

pub fn Entry.is_particle_at(self, at: Size) -> Bool {
  follows_divider = @divider is some(:comma(before) | :tab_or_bar(before)) and before == at
  is_particle(@words[at])
    or (at > 0 and not follows_divider and vocabulary.is_de_la(@words[at - 1], @words[at]))
}

pub fn Entry.count_leading_particles(self) -> Size {
  for at in 0..@words.size {
    if not @is_particle_at(at) { return at }
  }

  @words.size
}

pub spec fn Entry.is_spelled_as_in(self, text: Str) -> Bool {
  is_in(@middle, text) and is_in(@suffix, text) and every word in @words { is_in(word, text) }
}

pub spec fn Entry.is_just(self, typed: Typed) -> Bool {
  @words == typed.words
    and @middle == ""
    and @suffix == ""
    and @divider == comma_if(typed.comma > 0, typed.comma)
}

spec fn comma_if(is_there: Bool, before: Size) -> Divider? {
  if is_there { :comma(before) } else { none }
}

// Parses a child's line, without its number or bullet.
pub fn parse(content: Str) -> Entry {
  claim every typed: Typed {
    if typed.is_name() and content == typed.text() {
      result.is_just(typed) and result.notes.is_empty()
    }
  }

  claim result.is_spelled_as_in(content)
  claim not result.concerns.has(:same_name)
  claim not result.is_by_columns() and result.middle == ""

  line = unquote_name(content)
  found = tokens.scan(line)
  allows_leading_note = has_name_in_small_letters(found)
  var draft = Draft {}
  for at, token in found {
    invariant not draft.entry.concerns.has(:same_name) and draft.entry.notes.is_empty()
    invariant every typed: Typed {
      if typed.is_name() and content == typed.text() { draft.has_read(typed, at) }
    }

    if draft.is_note_after_one_name(token) {
      draft.end_name_at(token)
      break
    }

    if not draft.add_token(found[at..], allows_leading_note) { break }
  }

  var entry = draft.finish()

  // In `"Bobby" Hall`, what's left may be just a family name.
  if entry.words.size == 1 and found.first()?.kind is some(:quoted) {
    entry.concerns.push_unique(:unclear_note)
  }

  entry
}

// Returns the words that could be a name, for judging whether a text is shaped like one. That's
// both words of "Sari, IEP", which `parse` reads as one name and a note.
pub fn widest_name(content: Str) -> List<Text> {
  line = unquote_name(content)
  found = tokens.scan(line)
  allows_leading_note = has_name_in_small_letters(found)
  var draft = Draft {}
  for at in 0..found.size {
    if not draft.add_token(found[at..], allows_leading_note) { break }
  }

  draft.finish().words
}

// Parses a row's given and family cells, in the order that they stand.
pub fn parse_columns(left: Str, right: Str, order: Order) -> Entry {
  claim is_in(result.suffix, left) or is_in(result.suffix, right)
  claim every word in result.words { is_in(word, left) or is_in(word, right) }
  claim not result.concerns.has(:same_name) and result.middle == ""

  left_text = unquote_cell(left)
  right_text = unquote_cell(right)
  var draft = Draft {}
  draft.add_cell(left_text)
  before = draft.entry.words.size
  draft.add_cell(right_text)
  draft.entry.divider = :columns(before, order)
  draft.finish()
}

// An entry that's being read, a token at a time.
data Draft {
  entry: Entry = Entry {},
  // These wait until the name is known, since that decides whether "(ASD)" is a nickname.
  asides: List<Token> = [],
  // A comma, a tab or a bar waits here until the next word has been added.
  next_divider: Divider? = none,
}

// The draft holds just this many tokens of a plainly typed name.
spec fn Draft.has_read(self, typed: Typed, count: Int) -> Bool {
  typed.words_before(count) <= typed.words.size
    and @entry.words == typed.words[..typed.words_before(count)]
    and @entry.suffix == ""
    and @asides.is_empty()
    and @next_divider == comma_if(typed.is_comma(count - 1), typed.comma)
    and @entry.divider == comma_if(0 < typed.comma < count - 1, typed.comma)
}

// Adds the first of a line's remaining tokens. Returns false if the name ended there.
fn Draft.add_token(edit self, rest: [Token], allows_leading_note: Bool) -> Bool {
  from rest

  token = rest[0]
  match token.kind {
    :comma => @next_divider = :comma(@entry.words.size)
    :tab_or_bar => if @next_divider is none { @next_divider = :tab_or_bar(@entry.words.size) }
    :word if @entry.takes_as_suffix(rest) => {
      @entry.suffix = token.text
      if @next_divider is some(:comma(_)) and @entry.divider is none and may_be_initials(rest) {
        @entry.concerns.push_unique(:uncertain_split)
      }
    }
    :word if @entry.words.is_empty() and precedes_name(rest, allows_leading_note) =>
      @add_word_before_name(token)
    :word if @entry.ends_before(token.text, @next_divider) => {
      @end_name_at(token)
      return false
    }
    :word => @entry.add_word(token.text, @next_divider.take())
    else => @asides.push(token)
  }

  true
}

// Adds a given or family cell. Its heading says that it holds names, so no word begins a note by
// its meaning or its capitals.
fn Draft.add_cell(edit self, cell: Str) {
  from cell

  claim @entry.suffix == old @entry.suffix
    or (is_in(@entry.suffix, cell) and not @entry.suffix.has(' '))
  claim every word in @entry.words {
    (old @entry.words).has(word) or (is_in(word, cell) and not word.has(' '))
  }

  claim @entry.concerns.has(:same_name) == (old @entry.concerns).has(:same_name)

  var has_divider = false
  start = @entry.words.size
  found = tokens.scan(cell)
  has_several_names = found.count(is_possible_name_token) > 1
  for token in found {
    has_begun = @entry.words.size > start
    match token.kind {
      :comma | :tab_or_bar => has_divider = has_begun
      :word
        if has_several_names
          and @entry.has_room_for_suffix()
          and vocabulary.is_suffix(token.text) => @entry.suffix = token.text
      :word if could_be_name(token.text) => {
        if has_divider { @entry.concerns.push_unique(:unclear_note) }
        @entry.add_word(token.text, none)
      }
      :word if has_begun => {
        @end_name_at(token)
        break
      }
      :word => @add_word_before_name(token)
      else => @asides.push(token)
    }
  }
}

// Nothing sets it off, so it may have been a part of the name.
fn Draft.add_word_before_name(edit self, token: Token) {
  from token

  @asides.push(token)
  @entry.concerns.push_unique(:unclear_note)
}

// Makes a note of this word and all that follows it.
fn Draft.end_name_at(edit self, token: Token) {
  from token

  @asides.push(Token { ..token, kind: :remark, text: token.onward })
  if not @entry.clearly_ends_before(token, @next_divider) {
    @entry.concerns.push_unique(:unclear_note)
  }
}

// A note word in capitals stands out in "Sari, IEP", but not in "BUDI, IEP".
fn Draft.is_note_after_one_name(self, token: Token) -> Bool {
  claim if plain.is_name_word(token.text) { not result }

  token.kind is :word
    and @next_divider is not none
    and @entry.words is [only]
    and spelling.is_in_capitals(token.text.trim_suffix("."))
    and spelling.has_small_letter(only)
    and is_note_word(token.text)
}

// Sorts the asides into a nickname and notes, and takes a sentence's period off the name.
fn Draft.finish(take self) -> Entry {
  claim if @asides.is_empty() { result.notes == @entry.notes }

  var entry = take @entry
  for aside in @asides { entry.add_aside(aside) }

  if entry.words.pop() is some(last) { entry.words.push(without_full_stop(last)) }
  entry
}

// Reports whether the line has a full name, from which a word in capitals would stand out.
fn has_name_in_small_letters(line: [Token]) -> Bool {
  names = line.filter(is_likely_name_token)
  names.size >= 2 and names.any(token => spelling.has_small_letter(token.text))
}

// IEP is a note in "IEP Ann Lee", but the comma in "MALE, John Paul" makes MALE a family name.
fn precedes_name(rest: [Token], allows_note: Bool) -> Bool {
  word = rest[0].text
  has_comma = rest.get(1)?.kind is some(:comma)
  is_note = allows_note and spelling.is_in_capitals(word) and is_note_word(word) and not has_comma
  is_note or not could_be_name(word)
}

// Leaves the period of an initial or an abbreviation, as in "F.", "Ma." and "A.J."
fn without_full_stop(word: Str) -> Str {
  claim is_in(result, word)
  claim if plain.is_word(word) { result == word }

  if word.strip_suffix(".") is some(stem)
      and not stem.has('.')
      and unicode.grapheme_count(stem) > 2 {
    stem
  } else {
    word
  }
}

// Reports whether the first of these tokens is the name's suffix. In "de Paz, JR" it's the only
// given name that there is.
fn Entry.takes_as_suffix(self, rest: [Token]) -> Bool {
  if not @has_room_for_suffix() or not vocabulary.is_suffix(rest[0].text) { return false }
  not (has_only_particles_before_last(@words) and may_be_initials(rest))
}

fn Entry.has_room_for_suffix(self) -> Bool { not @words.is_empty() and @suffix.is_empty() }

// JR could be a given name, unless one follows it.
fn may_be_initials(rest: [Token]) -> Bool {
  rest[0].text is "JR" | "SR" and not rest[1..].any(is_likely_name_token)
}

fn Entry.has_two_names(self) -> Bool { @count_leading_particles() < @words.size - 1 }

// Reports whether a note begins at `word`, which may have a divider just before it.
fn Entry.ends_before(self, word: Str, divider: Divider?) -> Bool {
  claim if could_be_name(word)
      and plain.is_name_word(word)
      and (divider is none or @divider is none) {
    not result
  }

  previous = @words.last() else return false
  if not could_be_name(word) or (divider is not none and @divider is not none) { return true }

  // It takes more to cut a name off at one word, since that would turn Anna New into Anna.
  drops_capitals = is_lowercase(word) and not is_particle(word) and has_capital(previous)
  (drops_capitals and is_note_word(word))
    or ((drops_capitals or is_note_word(word)) and @has_two_names())
}

fn Entry.clearly_ends_before(self, token: Token, divider: Divider?) -> Bool {
  word = token.text
  has_number = spelling.starts_with(spelling.trim(token.onward.trim_prefix(word)), unicode.is_digit)

  // In "Paz Soto, New", the note could be a given name.
  is_plain_note = is_note_word(word) and (is_lowercase(word) or @is_acronym(word) or has_number)
  is_set_off = divider is not none and (@divider is not none or is_plain_note)
  @words.size >= 2 and (is_set_off or word.has('@') or spelling.starts_with(word, unicode.is_digit))
}

// Two capitals may be a nickname, such as AJ, and in a name that's all capitals nothing stands out.
fn Entry.is_acronym(self, word: Str) -> Bool {
  word.size > 2 and spelling.is_in_capitals(word) and @words.any(spelling.has_small_letter)
}

fn Entry.add_word(edit self, word: Str, divider: Divider?) {
  if not @words.is_empty() and @divider is none { @divider = divider }
  if not word.char_list().all(spelling.is_name_character) { @concerns.push_unique(:odd_characters) }
  @words.push(word)
}

fn Entry.add_aside(edit self, aside: Token) {
  claim @words == old @words and @divider == old @divider and @suffix == old @suffix
  claim @concerns.has(:same_name) == (old @concerns).has(:same_name)

  if aside.kind is :unclosed { @concerns.push_unique(:unclear_note) }
  if aside.text.is_empty() { return }
  if @nickname.is_empty() and @nickname_in(aside) is some(nickname) {
    @nickname = nickname
    return
  }

  if second_child.may_be_in(aside.text) { @concerns.push_unique(:name_in_note) }
  @notes.push(aside.text)
}

fn Entry.nickname_in(self, aside: Token) -> Text? {
  (phrase, last) = unicode.split_suffix_where(aside.text, c => not c.is_space())
  if vocabulary.introduces_nickname(spelling.trim(phrase))
      and tokens.scan(last) is [only]
      and not is_note_word(only.text) {
    return only.text
  }

  is_nickname = match aside.kind {
    :quoted => could_be_name(aside.text)
    :parenthesized => phrase.is_empty() and has_only_likely_words(last) and not @is_acronym(last)
    else => false
  }

  if is_nickname { aside.text } else { none }
}

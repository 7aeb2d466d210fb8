// Recognizes the parts of an English email that get pasted along with a list.

import unicode
import ./entry { Entry }
import ./reserved
import ./spelling { key }
import ./tokens
import ./vocabulary { word_set }

const header_names =
  word_set("aide bcc cc date email fax from fwd phone re sent subject teacher tel to")

const title_words = word_set("""
  boys children class classroom elementary family first firstname forename forwarded full girls
  given grade homeroom kids kindergarten last lastname list message name names new office original
  primary pupil pupils room roster school student students surname teacher total year
  """)

const openers = word_set("dear dr hello hey hi miss mr mrs ms mx")

const closers = word_set("cheers regards sincerely thank thanks warmly wishes")

const prose_words = word_set("""
  are attached below for from has have here if is know of our please that the these this was with
  wrote your
  """)

// A word in one of these lists can get a child's line skipped.
claim every word in header_names { reserved.header_names.has(word) }
claim every word in title_words { reserved.title_words.has(word) }
claim every word in openers { reserved.openers.has(word) }
claim every word in closers { reserved.closers.has(word) }
claim every word in prose_words { reserved.prose_words.has(word) }

// A title says what a list holds, as "Class List" and "Last Name, First Name" do.
pub fn is_title(words: [Text]) -> Bool { count_title_words(words) >= min(words.size, 2) }

pub fn count_title_words(words: [Text]) -> Int { words.count(word => title_words.has(key(word))) }

pub fn is_sign_off(content: Str) -> Bool {
  words = unicode.split_where(content, c => c.is_space() or c is ',' | '!')
  key(content) == "best," or words.first_items(2).any(word => closers.has(key(word)))
}

// Reports whether a line reads as a mail header, a greeting, an adult's name, a sentence or a
// sign-off.
pub fn is_correspondence(content: Str, parsed: Entry) -> Bool {
  is_mail_header(content)
    or is_sign_off(content)
    or addresses_adult(parsed)
    or is_sentence(content, parsed)
}

pub fn is_mail_header(content: Str) -> Bool {
  content.cut(':') is (name, some(_)) and header_names.has(key(name))
}

// What a mail program adds, such as "Sent from my iPhone". "Sent, From" doesn't begin that way.
pub fn is_footer(content: Str) -> Bool {
  opening =
    unicode.split_prefix_where(content, c => c.is_space() or spelling.is_name_character(c)).0
  unicode.words(opening).first_items(3).map(word => key(word)) is ["sent", "from", ..]
    | ["get", "outlook", "for"]
}

// "Dear, Anna" is a child.
fn addresses_adult(parsed: Entry) -> Bool {
  if parsed.words.first_items(2).map(word => key(word.trim_suffix("!")))
      is ["good", "morning" | "afternoon"] {
    return true
  }

  parsed.words.first() is some(first)
    and openers.has(key(first))
    and not spelling.has_inner_period(first)
    and parsed.divider is not some(:comma(1))
}

// Prose that follows a full name, or is set off by punctuation, is a note on a child.
fn is_sentence(content: Str, parsed: Entry) -> Bool {
  opening = unicode.split_prefix_where(content.trim_chars("|"), c => not sets_off_note(c)).0
  parsed.words.count(word => not spelling.is_lowercase(word)) < 2
    and unicode.words(opening).any(word => prose_words.has(word))
}

// Angle brackets and quotes are left out, for lines such as "Pat <pat@example.org> wrote:".
fn sets_off_note(c: Char) -> Bool {
  c is '(' | '（' | '[' | '{' | ':' | ';' | '\t' | '|' or tokens.is_comma(c) or spelling.is_dash(c)
}

// Cuts text at the characters that meet a test. `unicode` has functions that do the same, but they
// claim nothing, so a proof couldn't follow a name through them.

// The character that begins at this byte, if one does.
pub spec fn char_at(text: [u8], at: Int) -> Char? {
  opaque

  claim (result is not none) == (0 <= at < text.size and utf8_whole(text, at))
  claim if result is some(c) {
    c.utf8_size() == utf8_width(text[at])
      and if text[at] < 128 { Int(c) == text[at] } else { Int(c) >= 128 }
  }

  if 0 <= at < text.size and utf8_whole(text, at) {
    Char.of(u32(utf8_point(text, at)))
  } else {
    none
  }
}

pub spec fn last_char(text: [u8]) -> Char? {
  opaque

  char_at(text, text.size - 1)
    else char_at(text, text.size - 2)
    else char_at(text, text.size - 3)
    else char_at(text, text.size - 4)
}

pub spec fn has_only(text: [u8], is_wanted: fn(Char) -> Bool) -> Bool {
  every at in 0..text.size {
    if char_at(text, at) is some(c) { is_wanted(c) }
  }
}

// The part is in the text, byte for byte.
pub spec fn is_in(part: [u8], text: [u8]) -> Bool {
  opaque

  text.contains(part)
}

pub proof fn parts_nest(inner: [u8], part: [u8], text: [u8]) {
  about is_in(inner, part), is_in(part, text)
  claim if is_in(inner, part) and is_in(part, text) { is_in(inner, text) }
}

pub proof fn ends_are_parts(part: [u8], text: [u8]) {
  about is_in(part, text)
  claim if part.size <= text.size
      and (part == text[..part.size] or part == text[text.size - part.size..]) {
    is_in(part, text)
  }
}

// Joining two texts doesn't change their characters.
pub proof fn chars_of_parts(text: [u8], start: [u8], rest: [u8]) {
  require text == start + rest, is_utf8(start)

  claim every at in 0..start.size { char_at(text, at) == char_at(start, at) }
  claim every at in 0..rest.size { char_at(rest, at) == char_at(text, start.size + at) }
  claim every at in start.size..text.size { char_at(text, at) == char_at(rest, at - start.size) }
  claim last_char(rest) is none or last_char(text) == last_char(rest)
}

// One character ends where the next begins.
pub proof fn chars_adjoin(text: Str, at: Int) {
  require 0 <= at < text.size, text.is_boundary(at)

  claim char_at(text, at) is some(c) and text.is_boundary(at + c.utf8_size())

  utf8_part(text, at, text.size)
  utf8_rest(text.bytes[at..])
}

pub inline fn read_char(text: Str, at: Int) -> Char? {
  claim result == char_at(text, at)
  claim if text.is_boundary(at) and at < text.size {
    result is some(c) and text.is_boundary(at + c.utf8_size())
  }

  proof if text.is_boundary(at) and at < text.size { chars_adjoin(text, at) }
  (try text.bytes.decode_char(at)).0
}

// Returns the longest start whose characters are all wanted, and then the rest.
pub inline fn cut_start(text: Str, is_wanted: fn(Char) -> Bool) -> (Str, Str) {
  claim result.0.size <= text.size
    and result.0 == text[..result.0.size]
    and result.1 == text[result.0.size..]
  claim every at in 0..result.0.size {
    if char_at(text, at) is some(c) { is_wanted(c) }
  }

  claim is_in(result.0, text) and is_in(result.1, text)
  claim result.1.is_empty() or (char_at(text, result.0.size) is some(c) and not is_wanted(c))

  var size = 0
  while read_char(text, size) is some(next) and is_wanted(next) { size += next.utf8_size() }

  (text[..size], text[size..])
}

// Returns the text without the longest end whose characters are all unwanted.
pub inline fn trim_end(text: Str, is_unwanted: fn(Char) -> Bool) -> Str {
  claim result.size <= text.size and result == text[..result.size]
  claim is_in(result, text)
  claim every at in result.size..text.size {
    if char_at(text, at) is some(c) { is_unwanted(c) }
  }

  claim if last_char(text) is some(c) and not is_unwanted(c) { result == text }

  var size = text.size
  for start in reverse 0..text.size {
    invariant every at in start..text.size {
      if char_at(text, at) is some(c) { is_unwanted(c) }
    }

    last = read_char(text, start) else continue
    if not is_unwanted(last) { break }
    size = start
  }

  text[..size]
}

pub inline fn trim(text: Str, is_unwanted: fn(Char) -> Bool) -> Str {
  claim is_in(result, text)
  claim if char_at(text, 0) is some(first) and not is_unwanted(first) {
    result.size > 0
      and if last_char(text) is some(last) and not is_unwanted(last) { result == text }
  }

  trim_end(cut_start(text, is_unwanted).1, is_unwanted)
}

// Returns the parts between the separators, including the empty ones.
pub inline fn split(text: Str, is_separator: fn(Char) -> Bool) -> List<Str> {
  claim every part in result { is_in(part, text) }
  claim is_cut_into(text, result, is_separator)

  var parts = List<Str>(), rest = text
  loop {
    invariant is_in(rest, text)
    invariant every part in parts { is_in(part, text) }

    // However the rest is cut, the parts so far lead up to it.
    invariant every more: Parts {
      if is_cut_into(rest, more.items, is_separator) {
        is_cut_into(text, parts + more.items, is_separator)
      }
    }

    (next, after) = cut_start(rest, c => not is_separator(c))
    proof chars_of_parts(rest, next, after)
    prove has_only(next, c => not is_separator(c))
    spec before = parts
    parts.push(next)
    separator = read_char(after, 0) else {
      spec last = Parts { items: [next] }
      prove is_cut_into(rest, last.items, is_separator)
      return parts
    }

    onward = after[separator.utf8_size()..]
    prove onward == rest.bytes[next.size + separator.utf8_size()..]
    prove every more: Parts {
      if is_cut_into(onward, more.items, is_separator) {
        is_cut_into(text, parts + more.items, is_separator)
      }
    } by {
      longer = Parts { items: [next] + more.items }
      prove longer.items[1..] == more.items
      prove is_cut_into(rest, longer.items, is_separator)
      prove before + longer.items == parts + more.items
    }

    prove is_in(onward, after)
    rest = onward
  }
}

pub inline fn has_two(text: Str, is_wanted: fn(Char) -> Bool) -> Bool {
  claim result == any a in 0..text.size, b in 0..text.size {
    a < b and is_at(text, a, is_wanted) and is_at(text, b, is_wanted)
  }

  var has_one = false
  for at in 0..text.size {
    invariant has_one == any a in 0..at { is_at(text, a, is_wanted) }

    if read_char(text, at) is some(c) and is_wanted(c) {
      if has_one { return true }
      has_one = true
    }
  }

  false
}

spec fn is_at(text: [u8], at: Int, is_wanted: fn(Char) -> Bool) -> Bool {
  char_at(text, at) is some(c) and is_wanted(c)
}

// The text is just these parts, with one separator between each two and none inside them.
pub spec fn is_cut_into(text: [u8], parts: [[u8]], is_separator: fn(Char) -> Bool) -> Bool {
  decreases parts.size

  first = parts.first() else return false
  if not text.starts_with(first) or not has_only(first, c => not is_separator(c)) { return false }
  if parts.size == 1 { return first.size == text.size }
  char_at(text, first.size) is some(c)
    and is_separator(c)
    and is_cut_into(text[first.size + c.utf8_size()..], parts[1..], is_separator)
}

spec data Parts { items: List<Text> }

// Joining some parts of a text with spaces makes no word that the text doesn't have.
pub proof fn spaces_make_no_word(word: [u8], parts: [[u8]], text: [u8]) {
  require every part in parts { is_in(part, text) }
  require is_in(word, parts.join(" ")), not word.has(' ')

  claim is_in(word, text)

  if parts.size < 2 { return }
  earlier = parts[..parts.size - 1]
  word_is_on_one_side(word, earlier.join(" "), parts[parts.size - 1])
  if is_in(word, earlier.join(" ")) { spaces_make_no_word(word, earlier, text) }
}

proof fn word_is_on_one_side(word: [u8], left: [u8], right: [u8]) {
  require is_in(word, left + " " + right), not word.has(' ')

  claim is_in(word, left) or is_in(word, right)
}

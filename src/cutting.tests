import unicode

// These take from one byte to four, and every other one is a letter.
const characters: List<Text> = ["a", "-", "é", "·", "王", "—", "𠮷", "😀"]

type Pick = Int where 0 <= it < 8

test "text is cut just as `unicode` cuts it" (picks: List<Pick>) {
  text = picks.map(pick => characters[pick]).join("")
  expect cut_start(text, unicode.is_letter) == unicode.split_prefix_where(text, unicode.is_letter)
  expect trim_end(text, unicode.is_letter) == unicode.split_suffix_where(text, unicode.is_letter).0
  expect trim(text, unicode.is_letter) == unicode.trim_where(text, unicode.is_letter)
  expect split(text, unicode.is_letter) == unicode.split_where(text, unicode.is_letter)
}

import /classlist { read_list }

fn contents(text: Str) -> List<Str> { split(text).map(line => line.content) }

test "numbering and bullets are taken off" {
  marker = each(
    "1. ",
    "12)",
    "(3) ",
    "#4 ",
    "5 - ",
    "6\t",
    "7.- ",
    "٨. ",
    "b) ",
    "(iv) ",
    "- ",
    "• ",
    "\u{f0b7}\t",
    "> > 1. ",
  )
  source = "{marker}Ann Lee "
  [line] = split(source) else panic("one line")
  expect line.number == 1 and line.source == source and line.content == "Ann Lee" and line.is_item()
}

test "a bullet's indent is the space straight before it" {
  (start, indent) = each(("", 0), (" \u{a0}", 2), (" \t ", 10), ("  > > ", 1), (" \u{200e} ", 2))
  source = "{start}-\t Ann"
  expect split(source) == [Line { number: 1, source, content: "Ann", bullet_indent: indent }]
}

test "what only resembles numbering stays" {
  source = each("3rd Grade", "2026-27 list", "A. Smith", "Xi Chen", "(Bo) Robert Hall")
  expect split(source) == [Line { number: 1, source, content: source }]
}

test "a letter and a period are numbering only where the list runs a, b, c" {
  expect contents("A. Jo Lee\nB. Al Fox\n\nC. Cy Ray") == ["Jo Lee", "Al Fox", "Cy Ray"]
  expect contents("i. Jo\nii. Al\niii. Cy") == ["Jo", "Al", "Cy"]
  expect contents("A. Lee\nB. Fox\nJ. Ray") == ["A. Lee", "B. Fox", "J. Ray"]
}

test "an initial or a nickname isn't taken for numbering" {
  expect read_list("A. Smith\nA. Wu\nB. Jones\nC. Brown", []).pupils.map(each => each.name.full())
    == ["A. Smith", "A. Wu", "B. Jones", "C. Brown"]
  expect read_list("(Vi) Violet Smith", []).pupils[0].nickname == "Vi"
}

test "any line break will do, and blank lines are counted" {
  end = each("\n", "\r\n", "\r", "\u{2028}")
  text = "\u{feff}Ann{end}>\u{a0}{end}> Bo{end}"
  expect split(text).map(line => "{line.number} {line.content}") == ["1 Ann", "3 Bo"]
}

type Initial = u8 where 'A' <= it <= 'F'

test "a class that's sorted by initials keeps them, if two children share one" (
  initials: List<Initial>,
  shared: Initial,
) {
  names = (initials + [shared, shared]).sorted().map(letter => "{Char(letter)}. Lee")
  expect contents(names.join("\n")).map(content => "{content}") == names
}

import /classlist { read_list }
import ./answer { ClassList }
import ./helpers { shown, sifted, sifted_names }
import ./samples { Pick, Scrap, scraps }
import ./sifting { SkippedLine }

const around_a_list = """
  From: Pat Jones <pat@example.org>
  ---------- Forwarded message ---------
  Hi Dana,
  Good morning,
  Here is the list for next year:
  Mrs. Jones's class
  3rd Grade
  Last Name, First Name
  24 students
  =====
  Thanks, Pat
  Kind regards,
  Sent from my phone
  """

test "the email around a list is skipped, and reported" {
  source = each(around_a_list.lines())
  found = sifted(source)
  expect found.rows == [] and found.skipped == [SkippedLine { line_number: 1, source }]
}

test "a child whose name is also a word isn't skipped" {
  line = each(
    "Dear, Anna",
    "Best, George",
    "Best",
    "To Minh",
    "The Anh",
    "Will May",
    "Sari - sits with Ann",
    "Ann Lee (thanks for the form)",
  )
  expect sifted(line).rows.map(row => row.entry.concerns) == [[]]
}

test "a doubtful line is kept, and flagged" {
  expect sifted_names("Anna List") == ["Anna List !may_not_be_pupil"]
  expect sifted_names("Sunflowers:") == ["Sunflowers !may_not_be_pupil"]
  expect sifted_names("1. Dear Anna") == ["Dear Anna !may_not_be_pupil"]
}

test "a mail program's footer isn't a pupil" {
  text = "Emma Smith\nLiam Stone\nSent from my iPhone\nGet Outlook for iOS"
  expect shown(text) == ["Emma/Smith=Emma", "Liam/Stone=Liam"]
  expect read_list(text, []).skipped == [
    SkippedLine { line_number: 3, source: "Sent from my iPhone" },
    SkippedLine { line_number: 4, source: "Get Outlook for iOS" },
  ]
}

test "a line is only a footer if it has no number or bullet, and begins with those very words" {
  line = each(
    "1. Sent from my iPhone",
    "- Get Outlook for iOS",
    "Sent Fromm",
    "Sent, From",
    "Get Outlook Ford",
    "Ann Lee - sent from Room 4",
  )
  expect sifted_names(line).size == 1
}

const footer_starts: List<Text> = [
  "Sent from",
  "SENT FROM",
  "sent From",
  "> Sent\u{a0}from",
  "Get Outlook for",
  "get outlook for",
  "GET OUTLOOK FOR",
  "  Get  Outlook For",
]

const footer_ends: List<Text> = [
  "",
  " my iPhone",
  " Yahoo Mail for iPad",
  " Android<https://example.org/app>",
  ": Pat Jones",
  " the school office: Pat Jones",
  " Ann Lee, Bo Fox, Cy Ray",
  " my T-Mobile 5G Device",
]

test "a footer is skipped whole whatever follows it, and changes nothing else" (
  start: Pick,
  end: Pick,
  picks: List<Scrap>,
  is_numbered: Bool,
) {
  class = if is_numbered { "1. LI Wei\n2. Sato Ken" } else { "LI Wei\nSato Ken" }
  rest = picks.map(pick => scraps[pick].replace("\n", " ")).join("")
  source = "{footer_starts[start]}{footer_ends[end]} {rest}"
  expect read_list("{class}\n{source}", [])
    == ClassList { ..read_list(class, []), skipped: [SkippedLine { line_number: 3, source }] }
}

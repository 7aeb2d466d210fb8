import ./helpers { letters }

fn shown(line: Str) -> Text {
  scan(line)
    .map(token => if token.kind is :word {
      "{token.text}"
    } else {
      "{token.kind.name}={token.text}"
    })
    .join("/")
}

test "hyphens and apostrophes stay in their words" {
  expect shown("Zoë-Mae\u{a0} O’Neil\u{200e}") == "Zoë-Mae/O’Neil"
  expect shown("'Alisi Ala' Tu'i") == "'Alisi/Ala'/Tu'i"
}

test "commas and tabs separate" {
  expect shown("Lee,Ann \tBo") == "Lee/comma=/Ann/tab_or_bar=/Bo"
}

test "quotes and brackets enclose" {
  expect shown("Rob {each(`"Bo"`, "“Bo”", "„Bo“", "« Bo »", "'Bo'", "‘Bo’")} Hall")
    == "Rob/quoted=Bo/Hall"
  expect shown("Ann(bus (4), am) [new]") == "Ann/parenthesized=bus (4), am/bracketed=new"
  expect shown("Ann (new, bus 4") == "Ann/unclosed=new, bus 4"
}

test "a remark runs to the end of the line" {
  expect shown("Ann{each(" - ", "- ", " -", "--", "—", " – ", ": ", "; ")}bus 4, (am)")
    == "Ann/remark=bus 4, (am)"
  expect shown("Ann Lee**") == "Ann/Lee/**"
}

test "no letter is lost or repeated" (line: Text) {
  kept = scan(line).map(token => token.text).join("")
  expect letters(kept) == letters(line)
}

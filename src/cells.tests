// Shows the cells with a slash between each two.
fn shown(line: Str, separator: Separator) -> Text? { (try split(line, separator)).texts.join("/") }

test "cells are trimmed, and empty ones count" {
  separator = each(Separator.all)
  expect shown(" a b __\u{a0}c ".replace("_", separator.mark()), separator) == "a b//c"
  expect shown("\ta\t\t", :tab) == "/a//"
  expect shown(",a,,", :comma) == "/a//"
}

test "only one separator splits a line" {
  expect shown("a,b|c\td", :tab) == "a,b|c/d"
  expect shown("a,b|c\td", :bar) == "a,b/c\td"
  expect shown("a,b|c\td", :comma) == "a/b|c\td"
  expect shown(each("", "a b", "| a |", "a |", `"a,b|c"`), each(Separator.all)) is none
}

test "the first comma outside quotes says whether commas separate" {
  expect shown(each("a,", "a, ", "a, b,c", "a,\u{a0}b", `"a,b", c`), :comma) is none
  expect shown("a,b, c,", :comma) == "a/b/c/"
  expect shown(`"a, b",c`, :comma) == "a, b/c"
}

test "quote marks and outer bars are dropped" {
  expect shown(each("> > | a | b | ", "|a|b", "a|b|", ">\t| a | b |\t"), :bar) == "a/b"
  expect shown("|| a ||", :bar) == "/a/"
  expect shown("| a,b |", :comma) == "a/b"
  expect shown(each("> \t>a\tb", "\t>a\tb"), :tab) == "/>a/b"
}

test "quotes only protect a whole cell" {
  expect split(` " a,""b"" " ,"",""""`, :comma) == Cells { texts: [`a,"b"`, "", `"`] }
  expect split(`"a" b,c "d,e",f""`, :comma) == Cells { texts: [`"a" b`, `c "d`, `e"`, `f""`] }
}

test "an unclosed quote stays in its cell, and swallows no other" {
  cell = each(`"`, `"7`, `"7""`)
  expect split("a,{cell},b,{each("c", `"c"`)}", :comma)
    == Cells { texts: ["a", cell, "b", "c"], has_unclosed_quote: true }
}

test separator_of {
  "a,b|c\td"   => :tab
  "\ta,b"      => :tab
  "a,b|c"      => :bar
  "a|\"b\tc\"" => :bar
  "a,b"        => :comma
  "| a,b |"    => :comma
  `a,"b|c"`    => :comma
}

const scraps: List<Text> = ["é", "a", " ", "\t", "|", ",", `"`, ">"]

type Scrap = Int where 0 <= it < 8

test "any cells read back the same from inside quotes" (
  picks: List<List<Scrap>>,
  separator: Separator,
) {
  texts = picks.map(cell => cell.map(pick => scraps[pick]).join(""))
  line = texts.map(text => "\"{text.replace(`"`, `""`)}\"").join(separator.mark())
  if texts.size < 2 {
    expect split(line, separator) is none
  } else {
    expect split(line, separator) == Cells { texts: texts.map(text => "{text.trim()}") }
  }
}

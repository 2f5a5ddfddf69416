fn line(text: Str) -> Line { Line { number: 7, text } }

test "comments, blank lines and a byte-order mark are skipped, but still counted" {
  expect of("\u{feff}# inks\r\n\r\n  Red #2: 5 \r\n") == [Line { number: 3, text: "Red #2: 5" }]
}

table Content | text: Str {
  entry       | "red: 5"
  comment     | "# red: 5"
  spaces      | " "
  empty       | ""
}

table Ending | text: Str {
  lf         | "\n"
  cr         | "\r"
  cr_lf      | "\r\n"
}

test "every entry is found under its own number, however each line ends" (
  typed: List<(Content, Ending)>,
  last: Content,
) {
  var file = "", number = 1, entries = List<Line>()
  for (content, ending) in typed {
    if content == :entry { entries.push(Line { number, text: content.text }) }
    file.add(content.text)

    // A line feed straight after a carriage return is part of the same line end.
    if not (ending == :lf and file.ends_with("\r")) { number += 1 }
    file.add(ending.text)
  }

  if last == :entry { entries.push(Line { number, text: last.text }) }
  expect of("{file}{last.text}") == entries
}

test "no other character ends a line" {
  other = each("\u{b}", "\u{c}", "\u{85}", "\u{2028}", "\u{2029}")
  expect of("# inks{other}red: 5\nblue: 1") == [Line { number: 2, text: "blue: 1" }]
}

test "a # before a digit begins a name" {
  expect of("#\n# 185 red: 5\n#185 red: 5") == [Line { number: 3, text: "#185 red: 5" }]
}

test "a name may have spaces, digits and colons" {
  (name, values) = line("żółć 1:2 :  5 g  2%").entry()
  expect name == "żółć 1:2"
  expect values == ["5", "2%"]
}

test "a line needs a name that's safe to print" {
  expect line(each("red 5", ": 5", "r\u{1b}ed: 5")).entry() fails Mistake { line: 7, .. }
}

test "a comma that could mean thousands is explained" {
  expect line("").weight("2,500") fails Mistake {
    message: "the comma in 2,500 could mean thousands, so write a point or leave it out",
    ..,
  }
}

fn line(text: Str) -> Line { Line { number: 7, text } }

test "comments, blank lines and a byte-order mark are skipped, but still counted" {
  expect of("\u{feff}# inks\r\n\r\n  Red #2: 5 \r\n") == [Line { number: 3, text: "Red #2: 5" }]
}

test "a # before a digit begins a name" {
  expect of("#\n# 185 red: 5\n#185 red: 5") == [Line { number: 3, text: "#185 red: 5" }]
}

test "a name may have spaces, digits and colons" {
  (name, values) = line("żółć 1:2 :  5 g  2%").entry()
  expect name == "żółć 1:2"
  expect values == ["5", "2%"]
}

test "a line needs a name that's safe to print" {
  expect line(each("red 5", ": 5", "r\u{1b}ed: 5")).entry() fails Mistake { line: 7, .. }
}

test "a comma that could mean thousands is explained" {
  expect line("").weight("2,500") fails Mistake {
    message: "the comma in 2,500 could mean thousands, so write a point or leave it out",
    ..,
  }
}

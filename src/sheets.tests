// Reads a printed sheet, for the model printer and the tests. It calls none of the program's code.

pub type Grams = Decimal(6)

pub fn in_grams(weight: Int) -> Text { Grams.units(weight).text().without_trailing_zeros() }

pub fn micrograms(grams: Str) -> Int { (Grams.read(grams) else panic("{grams} isn't grams")).units }

// A line such as `clear base  2 x 300 g  on fine`. The weight is in micrograms.
pub data SheetLine { name: Text, times: Int, weight: Int, scale: Text }

pub fn SheetLine.read(line: Str) -> SheetLine {
  words = line.words().list().reversed()
  SheetLine {
    name: line.trim().cut_text("  ").0,
    times: if words[4] == "x" { words[5].to_int() else panic("no count in {line}") } else { 1 },
    weight: micrograms(words[3]),
    scale: words[0],
  }
}

pub fn SheetLine.total(self) -> Int { @times * @weight }

// Returns the lines that ask for something to be weighed.
pub fn weighings_in(sheet: Str) -> List<Text> {
  sheet.lines().filter(line => line.contains(" g  on ")).map(line => Text(line))
}

// Returns the weight of the heaviest cup that a sheet asks for, or 0 if it has none.
pub fn heaviest_cup_in(sheet: Str) -> Int {
  var heaviest = 0
  for section in sheet.split_text("\n\n") {
    if not section.starts_with("Make") { continue }
    heaviest = max(heaviest, section.lines()[1..].sum(line => SheetLine.read(line).total()))
  }

  heaviest
}

// Returns the weighings of a sheet, with all of its cups and some of the pot's loads. Each line
// takes the next of `done`, as a count of loads.
pub fn begun(sheet: Str, done: [u8]) -> Text {
  (cups, some(pot)) =
    sheet.cut_text("\n\nThat makes").0.cut_text("Add to the pot:\n") else panic("there's no plan")
  var kept = "{cups}Add to the pot:"
  for at, line in pot.lines() {
    times = SheetLine.read(line).times
    poured = Int(done[at % done.size]) % (times + 1)
    if poured > 0 { kept.add("\n{line.replace(" {times} x ", " {poured} x ")}") }
  }

  kept
}

// A model of the printer, who follows the printed sheet in exact fractions. It calls none of the
// program's code, so it also checks the reading of the files and the wording of the sheet.
import big { Integer }

type Grams = Decimal(6)

pub data Ink { name: Text, parts: Int, percent: Int }
pub data Scale { name: Text, step: Int, capacity: Int }  // In micrograms.

// A cup or the pot. It has `shares[i] / denominator` micrograms of ink i, and `weight` in all.
data Vessel { shares: List<Integer>, denominator: Integer, weight: Int = 0, drawn: Int = 0 }

pub type Printer {
  inks: List<Ink>,
  scales: List<Scale>,
  vessels: Map<Text, Vessel> = Map(),
  current: Text = "pot",
  pub readonly readings: Text = "",  // All that was weighed, in the form that a rescue reads.
  pub readonly pours: Int = 0,
}

pub fn Printer.new(inks: [Ink], scales: [Scale]) -> Printer {
  var printer = Printer { inks, scales }
  printer.turn_to("pot")
  printer
}

fn Printer.turn_to(edit self, name: Str) {
  none_yet = List.filled(@inks.size, Integer.from_int(0))
  _ = @vessels.get_or_insert(name, Vessel { shares: none_yet, denominator: Integer.from_int(1) })
  @current = name
  @readings.add("[{name}]\n")
}

fn Printer.pour(edit self, name: Str, weight: Int) {
  var into = @vessels[@current]
  if @inks.find_where(ink => ink.name == name) is some(at) {
    into.shares[at] = into.shares[at].add(into.denominator.mul_int(weight))
  } else {
    edit cup = @vessels[name]
    cup.drawn += weight
    for at in 0..@inks.size {
      brought = cup.shares[at].mul_int(weight).mul(into.denominator)
      into.shares[at] = into.shares[at].mul_int(cup.weight).add(brought)
    }

    into.denominator = into.denominator.mul_int(cup.weight)
  }

  into.weight += weight
  @vessels[@current] = into
  @readings.add("{name}: {Grams.units(weight)}\n")
  @pours += 1
}

// Follows a sheet. `slip` is given the count of earlier pours, and returns what's overpoured.
pub fn Printer.follow(edit self, sheet: Str, slip: fn(Int) -> Int) {
  for line in sheet.lines() {
    match line.words().list() {
      ["Make", "premix", number, ..] => {
        expect not @vessels.has("premix {number}")
        @turn_to("premix {number}")
      }
      ["Add", "to", "the", "pot:"] => @turn_to("pot")
      ["premix", number, ..] => {
        name = "premix {number}"
        asked = @weight_on(line)
        left = @vessels[name].weight - @vessels[name].drawn
        expect asked <= left

        // No more can slip out of a cup than it holds, and there may be none for the next line.
        over = min(slip(@pours), left - asked)
        @pour(name, asked + over)
        if over > 0 { return }
      }
      [name, ..] if line.contains(" g  on ") => @pour(name, @weight_on(line) + slip(@pours))
      else => {}
    }
  }
}

// Returns what a line of the sheet asks for, after checking it against its balance.
fn Printer.weight_on(self, line: Str) -> Int {
  words = line.words().list().reversed()
  weight = (Grams.read(words[3]) else panic("no weight in {line}")).units
  times = if words[4] == "x" { words[5].to_int() else panic("no count in {line}") } else { 1 }
  scale = @scales.first_where(known => known.name == words[0]) else panic("no balance in {line}")
  expect 0 < weight <= scale.capacity and weight % scale.step == 0 and times > 0
  weight * times
}

pub fn Printer.total(self) -> Int { @vessels["pot"].weight }

pub fn Printer.expect_right_color(self) {
  pot = @vessels["pot"]
  all_parts = @inks.sum(ink => ink.parts)
  for at, ink in @inks {
    wanted = pot.denominator.mul_int(pot.weight).mul_int(ink.parts)
    error = pot.shares[at].mul_int(all_parts).sub(wanted).abs()
    expect error.mul_int(100).compare(wanted.mul_int(ink.percent)) <= 0
  }
}

// The first ink is the base.
pub fn Printer.recipe_file(self) -> Text {
  var file = ""
  for at, ink in @inks {
    file.add("{ink.name}: {ink.parts} within {ink.percent}%{if at == 0 { " base" } else { "" }}\n")
  }

  file
}

pub fn Printer.balances_file(self) -> Text {
  @scales
    .map(
      scale => "{scale.name}: step {Grams.units(scale.step)} capacity {Grams.units(scale.capacity)}"
    )
    .join("\n")
}

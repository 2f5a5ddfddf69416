// A model of the printer, who follows the printed sheet in exact fractions. It calls none of the
// program's code, so it also checks the reading of the files and the wording of the sheet.
import big { Integer }

type Grams = Decimal(6)
type Percent = Decimal(2)

pub const tonne = 1_000_000_000_000  // In micrograms.

// The tolerance is in hundredths of a percent.
pub data Ink { name: Text, parts: Int, tolerance: Int, is_base: Bool = false }
pub data Scale { name: Text, step: Int, capacity: Int }  // In micrograms.

// A cup or the pot. It has `shares[i] / denominator` micrograms of ink i, and `weight` in all.
data Vessel { shares: List<Integer>, denominator: Integer, weight: Int = 0, drawn: Int = 0 }

// Ink is stiff, and the last tenth of what went into a cup can't be got out on purpose.
fn Vessel.within_reach(self) -> Int { @weight * 9 / 10 - @drawn }

pub type Printer {
  inks: List<Ink>,
  scales: List<Scale>,
  vessels: Map<Text, Vessel> = Map(),
  current: Text = "pot",
  pub readonly readings: Text = "",  // All that was weighed, under its headings.
  pub readonly pours: Int = 0,
}

pub fn Printer.new(inks: [Ink], scales: [Scale]) -> Printer {
  var printer = Printer { inks, scales }
  printer.turn_to("pot")
  printer
}

fn Printer.turn_to(edit self, name: Str) {
  none_yet = List.filled(@inks.size, Integer.from_int(0))
  _ = @vessels.get_or_insert(name, Vessel { shares: none_yet, denominator: Integer.from_int(1) })
  @current = name
  @readings.add("[{name}]\n")
}

fn Printer.pour(edit self, name: Str, weight: Int) {
  var into = @vessels[@current]
  if @inks.find_where(ink => ink.name == name) is some(at) {
    into.shares[at] = into.shares[at].add(into.denominator.mul_int(weight))
  } else {
    edit cup = @vessels[name]
    cup.drawn += weight
    for at in 0..@inks.size {
      brought = cup.shares[at].mul_int(weight).mul(into.denominator)
      into.shares[at] = into.shares[at].mul_int(cup.weight).add(brought)
    }

    into.denominator = into.denominator.mul_int(cup.weight)
  }

  into.weight += weight
  @vessels[@current] = into
  @readings.add("{name}: {Grams.units(weight)}\n")
  @pours += 1
}

// Follows a sheet. `slip` is given the count of earlier pours, and returns what's overpoured. After
// a slip the printer either stops, or pours the rest as written and ignores the closing table.
pub fn Printer.follow(edit self, sheet: Str, slip: fn(Int) -> Int, stops: Bool = false) {
  if @pours > 0 { @expect_all_ink_shown(sheet) }

  var new_cups = List<Text>(), has_slipped = false
  for section in sheet.split_text("\n\n") {
    lines = section.lines()
    match lines[0].words().list() {
      ["The", "pot", "now", "has", total, "g:"] | ["It", "has", total, "g:"] => {
        @expect_table(total, lines[1..])
        continue
      }
      ["Still", "in", "the", "cups,", ..] => continue
      ["That", "makes", total, "g:"] => {
        if not has_slipped { @expect_table(total, lines[1..]) }
        continue
      }
      ["Make", "premix", number, ..] => {
        expect @has_base() and not @vessels.has("premix {number}")
        new_cups.push("premix {number}")
        @turn_to("premix {number}")
      }
      ["Add", "to", "the", "pot:"] => @turn_to("pot")
      else => expect remarks.has(section)
    }

    for line in lines[1..] {
      name = line.trim().cut_text("  ").0
      asked = @weight_on(line)
      var over = slip(@pours)
      if @vessels.get(name) is some(cup) {
        left = cup.weight - cup.drawn
        expect asked <= cup.within_reach()

        // No more can slip out of a cup than it holds, and there may be none for the next line.
        over = min(over, left - asked)
      }

      @pour(name, asked + over)
      if over > 0 and (stops or @vessels.has(name)) { return }
      has_slipped = has_slipped or over > 0
    }
  }

  for name in new_cups {
    expect 4 * @vessels[name].weight >= 5 * @vessels[name].drawn
    if not has_slipped { @expect_needed(name) }
  }
}

// A premix isn't made while another cup has enough of the same mixture within reach.
fn Printer.expect_needed(self, name: Str) {
  cup = @vessels[name]
  for other_name, other in @vessels {
    if other_name == name or other_name == "pot" or other.within_reach() < cup.drawn { continue }

    expect cup.shares.map(share => share.mul_int(other.weight))
      != other.shares.map(share => share.mul_int(cup.weight))
  }
}

const remarks: List<Text> = [
  "Weigh each line on its own, on a tared balance.",
  "The pot is within tolerance. Add nothing.",
  "The pot is empty.",
]

// A rescue says where it takes all the ink so far to be, so that a misread file can be noticed.
fn Printer.expect_all_ink_shown(self, sheet: Str) {
  var shown = Map<Text, Int>()
  for section in sheet.split_text("\n\n") {
    lines = section.lines()
    match lines[0].words().list() {
      ["The", "pot", "is", "empty."] => shown["pot"] = 0
      ["The", "pot", "now", "has", total, "g:"] | ["It", "has", total, "g:"] => {
        shown["pot"] = micrograms(total)
      }
      ["Still", "in", "the", "cups,", ..] => for line in lines[1..] {
        shown[line.trim().cut_text("  ").0] = micrograms(line.words().list().reversed()[1])
      }
      else => {}
    }
  }

  var held = Map<Text, Int>()
  for name, vessel in @vessels {
    if name == "pot" or vessel.weight > vessel.drawn { held[name] = vessel.weight - vessel.drawn }
  }

  expect shown == held
}

// Compares a table with what's in the pot. Its figures are rounded to their last place, from a
// count that each cup may leave a picogram short.
fn Printer.expect_table(self, total: Str, lines: [Str]) {
  pot = @vessels["pot"]
  cups = @vessels.size - 1
  expect micrograms(total) == pot.weight and lines.size == 1 + @inks.size
  for at, ink in @inks {
    [name, amount, "g", error, allowed] = lines[1 + at].words().list() else panic("not a row")
    expect name == ink.name and hundredths(allowed) == ink.tolerance

    amount_off = pot.denominator.mul_int(micrograms(amount)).sub(pot.shares[at]).abs()
    expect amount_off.mul_int(1_000_000).compare(pot.denominator.mul_int(500_000 + cups)) <= 0

    (excess, wanted) = @error_of(at)
    error_off = wanted.mul_int(hundredths(error)).sub(excess.mul_int(10_000)).abs()
    rounding = wanted.mul_int(50).add(pot.denominator.mul_int(cups * @all_parts()))
    expect error_off.mul_int(100).compare(rounding) <= 0
  }
}

pub fn in_grams(weight: Int) -> Text { Grams.units(weight).text().without_trailing_zeros() }

pub fn micrograms(grams: Str) -> Int { (Grams.read(grams) else panic("{grams} isn't grams")).units }

fn hundredths(percent: Str) -> Int {
  (Percent.read(percent.trim_prefix("+").trim_suffix("%")) else panic("{percent} isn't one")).units
}

// Returns what a line of the sheet asks for, after checking it against its balance.
fn Printer.weight_on(self, line: Str) -> Int {
  words = line.words().list().reversed()
  weight = micrograms(words[3])
  times = if words[4] == "x" { words[5].to_int() else panic("no count in {line}") } else { 1 }
  scale = @scales.first_where(known => known.name == words[0]) else panic("no balance in {line}")
  expect 0 < weight <= scale.capacity and weight % scale.step == 0 and times > 0
  weight * times
}

pub fn Printer.total(self) -> Int { @vessels["pot"].weight }

pub fn Printer.has_over_a_tonne(self) -> Bool { @vessels.any((_, vessel) => vessel.weight > tonne) }

pub fn Printer.has_base(self) -> Bool { @inks.any(ink => ink.is_base) }

// Returns a maximum that's sure to have a plan, even with no premix, or none if there may be no
// such maximum. At that size nothing in the pot is over its share, and each tolerance has room for
// a step's rounding of every ink. It allows for the search's strides.
pub fn Printer.ample_max(self, batch: Int) -> Int? {
  pot = @vessels["pot"]
  step = try @scales.map(scale => scale.step).min()
  var total = max(batch, pot.weight)
  for at, ink in @inks {
    if ink.tolerance == 0 { return none }
    held = try (try pot.shares[at].div_rounded(pot.denominator, :ceiling)).to_int()
    rounding = ((@inks.size + 1) * step * 10_000).ceil_div(ink.tolerance)
    total = max(total, (max(held + 1, rounding) * @all_parts()).ceil_div(ink.parts))
  }

  ample = total + total / 1_000 + 2 * step
  if ample <= tonne { ample } else { none }
}

fn Printer.all_parts(self) -> Int { @inks.sum(ink => ink.parts) }

// Returns the relative error in an ink's share of the pot, as a numerator and a denominator.
fn Printer.error_of(self, at: Size) -> (Integer, Integer) {
  pot = @vessels["pot"]
  wanted = pot.denominator.mul_int(pot.weight).mul_int(@inks[at].parts)
  (pot.shares[at].mul_int(@all_parts()).sub(wanted), wanted)
}

pub fn Printer.expect_right_color(self) {
  for at, ink in @inks {
    (excess, wanted) = @error_of(at)
    expect excess.abs().mul_int(10_000).compare(wanted.mul_int(ink.tolerance)) <= 0
  }
}

pub fn Printer.recipe_file(self) -> Text {
  var file = ""
  for ink in @inks {
    mark = if ink.is_base { " base" } else { "" }
    file.add("{ink.name}: {ink.parts} within {Percent.units(ink.tolerance)}%{mark}\n")
  }

  file
}

// A printer who stopped at a cup ends with a [pot], as README.md asks.
pub fn Printer.readings_file(self) -> Text {
  if @current == "pot" { @readings } else { "{@readings}[pot]\n" }
}

pub fn Printer.balances_file(self) -> Text {
  @scales
    .map(
      scale => "{scale.name}: step {Grams.units(scale.step)} capacity {Grams.units(scale.capacity)}"
    )
    .join("\n")
}

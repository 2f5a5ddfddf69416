// A model of the printer, who follows the printed sheet in exact fractions. It calls none of the
// program's code, so it also checks the reading of the files and the wording of the sheet.
import big { Integer }
import ./sheets { Grams, SheetLine, micrograms }

type Percent = Decimal(2)

pub const tonne = 1_000_000_000_000  // In micrograms.

// The tolerance is in hundredths of a percent.
pub data Ink { name: Text, parts: Int, tolerance: Int, is_base: Bool = false }
pub data Scale { name: Text, step: Int, capacity: Int, error: Int = 0 }  // In micrograms.

// One line of a sheet or of the readings.
data Loads { weight: Int, times: Int, scale: Scale }

// The least and the most that some loads may truly weigh.
data Truly { least: Int = 0, most: Int = 0 }

// A cup or the pot. It has `shares[i] / denominator` micrograms of ink i, and `weight` in all.
data Vessel {
  shares: List<Integer>,
  denominator: Integer,
  weight: Int = 0,
  drawn: Int = 0,
  sources: Map<Text, Truly> = Map(),  // What it got of each ink and each cup.
}

// Ink is stiff, and the last tenth of what went into a cup can't be got out on purpose.
fn Vessel.within_reach(self) -> Int { @weight * 9 / 10 - @drawn }

pub type Printer {
  inks: List<Ink>,
  scales: List<Scale>,
  pub cup_size: Int? = none,  // The most that the printer's cups hold.
  vessels: Map<Text, Vessel> = Map(),
  current: Text = "pot",
  pub readonly readings: Text = "",  // All that was weighed, under its headings.
  pub readonly pours: Int = 0,
}

pub fn Printer.new(inks: [Ink], scales: [Scale]) -> Printer {
  var printer = Printer { inks, scales }
  printer.turn_to("pot")
  printer
}

fn Printer.turn_to(edit self, name: Str) {
  none_yet = List.filled(@inks.size, Integer.from_int(0))
  _ = @vessels.get_or_insert(name, Vessel { shares: none_yet, denominator: Integer.from_int(1) })
  @current = name
  @readings.add("[{name}]\n")
}

fn Printer.pour(edit self, name: Str, weight: Int) {
  var into = @vessels[@current]
  if @inks.find_where(ink => ink.name == name) is some(at) {
    into.shares[at] = into.shares[at].add(into.denominator.mul_int(weight))
  } else {
    edit cup = @vessels[name]
    cup.drawn += weight
    for at in 0..@inks.size {
      brought = cup.shares[at].mul_int(weight).mul(into.denominator)
      into.shares[at] = into.shares[at].mul_int(cup.weight).add(brought)
    }

    into.denominator = into.denominator.mul_int(cup.weight)
  }

  into.weight += weight
  @vessels[@current] = into
  @pours += 1
}

// With errors, an overpour is weighed in loads of its own, on the same balance.
fn Printer.write_down(edit self, name: Str, asked: Loads, over: Int) {
  if not @has_errors() {
    @readings.add("{name}: {Grams.units(asked.weight * asked.times + over)}\n")
    return
  }

  scale = asked.scale
  full = Loads { weight: scale.capacity, times: over / scale.capacity, scale }
  for loads in [asked, full, Loads { weight: over % scale.capacity, times: 1, scale }] {
    if loads.weight == 0 or loads.times == 0 { continue }
    @readings.add("{name}: {loads.times} x {Grams.units(loads.weight)} g on {scale.name}\n")
    edit truly = @vessels[@current].sources.get_or_insert(name, Truly {})
    truly.least += loads.times * max(loads.weight - scale.error, 0)
    truly.most += loads.times * (loads.weight + scale.error)
  }
}

// Follows a sheet. `slip` is given the count of earlier pours, and returns what's overpoured. After
// a slip the printer either stops, or pours the rest as written and ignores the closing table.
pub fn Printer.follow(edit self, sheet: Str, slip: fn(Int) -> Int, stops: Bool = false) {
  if @pours > 0 { @expect_all_ink_shown(sheet) }

  var new_cups = List<Text>(), has_slipped = false
  for section in sheet.split_text("\n\n") {
    lines = section.lines()
    match lines[0].words().list() {
      ["The", "pot", "now", "has", total, "g:"] | ["It", "has", total, "g:"] => {
        @expect_table(total, lines[1..])
        continue
      }
      ["Still", "in", "the", "cups,", ..] => continue
      ["That", "makes", total, "g:"] => {
        if not has_slipped { @expect_table(total, lines[1..]) }
        continue
      }
      ["Make", "premix", number, ..] => {
        expect @has_base() and not @vessels.has("premix {number}")
        asked = lines[1..].sum(line => SheetLine.read(line).total())
        expect asked <= (@cup_size else tonne)
        new_cups.push("premix {number}")
        @turn_to("premix {number}")
      }
      ["Add", "to", "the", "pot:"] => @turn_to("pot")
      else => expect remarks.has(section)
    }

    for text in lines[1..] {
      line = SheetLine.read(text)
      (name, asked, loads) = (line.name, line.total(), @loads_on(line))
      var over = slip(@pours)
      if @vessels.get(name) is some(cup) {
        left = cup.weight - cup.drawn
        expect asked <= cup.within_reach()

        // No more can slip out of a cup than it holds, and there may be none for the next line.
        over = min(over, left - asked)
      }

      @pour(name, asked + over)
      @write_down(name, loads, over)
      if over > 0 and (stops or @vessels.has(name)) { return }
      has_slipped = has_slipped or over > 0
    }
  }

  for name in new_cups {
    // A cup that's cut down is the heaviest of its strength that fits, so twice as much wouldn't.
    cup = @vessels[name]
    may_be_cut = @cup_size is some(size) and 2 * cup.weight > size
    expect may_be_cut or 4 * cup.weight >= 5 * cup.drawn
    if not has_slipped { @expect_needed(name) }
  }
}

// A premix isn't made while another cup has enough of the same mixture within reach.
fn Printer.expect_needed(self, name: Str) {
  cup = @vessels[name]
  for other_name, other in @vessels {
    if other_name == name or other_name == "pot" or other.within_reach() < cup.drawn { continue }

    // With errors, a cup that was weighed in another way may be too uncertain.
    if other.sources != cup.sources { continue }

    expect cup.shares.map(share => share.mul_int(other.weight))
      != other.shares.map(share => share.mul_int(cup.weight))
  }
}

const remarks: List<Text> = [
  "Weigh each line on its own, on a tared balance.",
  "The pot is within tolerance. Add nothing.",
  "The pot is empty.",
]

// A rescue says where it takes all the ink so far to be, so that a misread file can be noticed.
fn Printer.expect_all_ink_shown(self, sheet: Str) {
  var shown = Map<Text, Int>()
  for section in sheet.split_text("\n\n") {
    lines = section.lines()
    match lines[0].words().list() {
      ["The", "pot", "is", "empty."] => shown["pot"] = 0
      ["The", "pot", "now", "has", total, "g:"] | ["It", "has", total, "g:"] => {
        shown["pot"] = micrograms(total)
      }
      ["Still", "in", "the", "cups,", ..] => for line in lines[1..] {
        shown[line.trim().cut_text("  ").0] = micrograms(line.words().list().reversed()[1])
      }
      else => {}
    }
  }

  var held = Map<Text, Int>()
  for name, vessel in @vessels {
    if name == "pot" or vessel.weight > vessel.drawn { held[name] = vessel.weight - vessel.drawn }
  }

  expect shown == held
}

// Compares a table with what's in the pot. Its figures are rounded to their last place, from a
// count that each cup may leave a picogram short.
fn Printer.expect_table(self, total: Str, lines: [Str]) {
  pot = @vessels["pot"]
  cups = @vessels.size - 1
  expect micrograms(total) == pot.weight and lines.size == 1 + @inks.size
  for at, ink in @inks {
    var words = lines[1 + at].words().list()
    if @has_errors() {
      (lowest, highest) = @extreme_errors(at)
      expect hundredths(words.remove(4)) == lowest.rounded()
      expect hundredths(words.remove(4)) == highest.rounded()
    }

    [name, amount, "g", error, allowed] = words else panic("not a row")
    expect name == ink.name and hundredths(allowed) == ink.tolerance

    amount_off = pot.denominator.mul_int(micrograms(amount)).sub(pot.shares[at]).abs()
    expect amount_off.mul_int(1_000_000).compare(pot.denominator.mul_int(500_000 + cups)) <= 0

    (excess, wanted) = @error_of(at)
    error_off = wanted.mul_int(hundredths(error)).sub(excess.mul_int(10_000)).abs()
    rounding = wanted.mul_int(50).add(pot.denominator.mul_int(cups * @all_parts()))
    expect error_off.mul_int(100).compare(rounding) <= 0
  }
}

fn hundredths(percent: Str) -> Int {
  (Percent.read(percent.trim_prefix("+").trim_suffix("%")) else panic("{percent} isn't one")).units
}

// Returns what a line of the sheet asks for, after checking it against its balance.
fn Printer.loads_on(self, line: SheetLine) -> Loads {
  scale = @scales.first_where(known => known.name == line.scale) else panic("no balance in {line}")
  expect 0 < line.weight <= scale.capacity and line.weight % scale.step == 0 and line.times > 0
  Loads { weight: line.weight, times: line.times, scale }
}

pub fn Printer.total(self) -> Int { @vessels["pot"].weight }

pub fn Printer.has_over_a_tonne(self) -> Bool { @vessels.any((_, vessel) => vessel.weight > tonne) }

pub fn Printer.has_errors(self) -> Bool { @scales.any(scale => scale.error > 0) }

pub fn Printer.has_base(self) -> Bool { @inks.any(ink => ink.is_base) }

// Returns a maximum that's sure to have a plan, even with no premix, or none if there may be no
// such maximum. At that size nothing in the pot is over its share, and each tolerance has room for
// a step's rounding of every ink. It allows for the search's strides.
pub fn Printer.ample_max(self, batch: Int) -> Int? {
  if @has_errors() { return none }

  pot = @vessels["pot"]
  step = try @scales.map(scale => scale.step).min()
  var total = max(batch, pot.weight)
  for at, ink in @inks {
    if ink.tolerance == 0 { return none }
    held = try (try pot.shares[at].div_rounded(pot.denominator, :ceiling)).to_int()
    rounding = ((@inks.size + 1) * step * 10_000).ceil_div(ink.tolerance)
    total = max(total, (max(held + 1, rounding) * @all_parts()).ceil_div(ink.parts))
  }

  ample = total + total / 1_000 + 2 * step
  if ample <= tonne { ample } else { none }
}

fn Printer.all_parts(self) -> Int { @inks.sum(ink => ink.parts) }

// Returns the relative error in an ink's share of the pot, as a numerator and a denominator.
fn Printer.error_of(self, at: Size) -> (Integer, Integer) {
  pot = @vessels["pot"]
  wanted = pot.denominator.mul_int(pot.weight).mul_int(@inks[at].parts)
  (pot.shares[at].mul_int(@all_parts()).sub(wanted), wanted)
}

// An ink's share is `excess / wanted` more than the recipe's, relative to the recipe's.
data Error { excess: Integer, wanted: Integer }

fn Error.is_below(self, other: Error) -> Bool {
  @excess.mul(other.wanted).compare(other.excess.mul(@wanted)) < 0
}

fn Error.is_within(self, tolerance: Int) -> Bool {
  @excess.abs().mul_int(10_000).compare(@wanted.mul_int(tolerance)) <= 0
}

fn Error.rounded(self) -> Int? {
  (try @excess.mul_int(10_000).div_rounded(@wanted, :half_even)).to_int()
}

// Returns the least and the greatest error that an ink could truly have. Wherever it went in, the
// ink is light and the others heavy, or the other way round. The doses are tried in every way.
fn Printer.extreme_errors(self, at: Size) -> (Error, Error) {
  cups = @vessels["pot"].sources.keys().filter(name => @vessels.has(name))
  var found = List<Error>()
  for is_heavy in [false, true] {
    for corner in 0..Int(2).pow(cups.size) {
      var (held, total) = @true_inks("pot", at, is_heavy)
      var ink = Integer.from_int(held), denominator = Integer.from_int(1)
      for index, cup in cups {
        truly = @vessels["pot"].sources[cup]
        dose = if (corner >> index) % 2 == 0 { truly.least } else { truly.most }
        (in_cup, made) = @true_inks(cup, at, is_heavy)

        // A cup that this leaves empty has none of the ink, or nothing else.
        (part, whole) = if made > 0 { (in_cup, made) } else if is_heavy { (0, 1) } else { (1, 1) }
        ink = ink.mul_int(whole).add(denominator.mul_int(dose).mul_int(part))
        denominator = denominator.mul_int(whole)
        total += dose
      }

      if total == 0 { continue }
      wanted = denominator.mul_int(total).mul_int(@inks[at].parts)
      found.push(Error { excess: ink.mul_int(@all_parts()).sub(wanted), wanted })
    }
  }

  found.sort_with((a, b) => a.is_below(b))
  (found[0], found[found.size - 1])
}

// Returns what truly went straight into a vessel, of one ink and of them all.
fn Printer.true_inks(self, vessel: Str, at: Size, is_heavy: Bool) -> (Int, Int) {
  weights = List.filled_by(@inks.size, index => {
    truly = @vessels[vessel].sources.get(@inks[index].name) else Truly {}
    if (index == at) == is_heavy { truly.most } else { truly.least }
  })

  (weights[at], weights.sum())
}

pub fn Printer.expect_right_color(self) { expect @has_right_color() }

pub fn Printer.has_right_color(self) -> Bool {
  for at, ink in @inks {
    (excess, wanted) = @error_of(at)
    if not Error { excess, wanted }.is_within(ink.tolerance) { return false }
    if @has_errors() {
      (lowest, highest) = @extreme_errors(at)
      if not (lowest.is_within(ink.tolerance) and highest.is_within(ink.tolerance)) { return false }
    }
  }

  true
}

pub fn Printer.recipe_file(self) -> Text {
  var file = ""
  for ink in @inks {
    mark = if ink.is_base { " base" } else { "" }
    file.add("{ink.name}: {ink.parts} within {Percent.units(ink.tolerance)}%{mark}\n")
  }

  file
}

// A printer who stopped at a cup ends with a [pot], as README.md asks.
pub fn Printer.readings_file(self) -> Text {
  if @current == "pot" { @readings } else { "{@readings}[pot]\n" }
}

pub fn Printer.balances_file(self) -> Text {
  var file = ""
  for scale in @scales {
    file.add("{scale.name}: step {Grams.units(scale.step)} capacity {Grams.units(scale.capacity)}")
    file.add(if scale.error > 0 { " error {Grams.units(scale.error)}\n" } else { "\n" })
  }

  file
}

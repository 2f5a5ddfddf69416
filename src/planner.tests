import random
import ./plan { Cup, Loads }
import ./pot { Pot }
import ./quantity { gram, max_weight }
import ./readings
import ./recipe
import ./weighed

const bench = "bench: step 1 capacity 5000"
const studio = "bench: step 1 capacity 5000\nfine: step 0.01 capacity 200"

fn fresh(recipe_file: Str, balances_file: Str, batch: Int, max: Int = max_weight) -> Job {
  wanted = recipe.parse(recipe_file)
  Job {
    recipe: wanted,
    balances: balances.parse(balances_file),
    pot: Pot.empty(wanted),
    batch,
    max,
  }
}

fn amounts(loads: [Loads]) -> Text {
  loads.map(each => quantity.millionths(plan.amount_of(each).shown)).join(" ")
}

test "a recipe is scaled, and the largest amount takes up the rounding" {
  job = fresh("a: 1 within 5%\nb: 1 within 5%\nc: 4 within 5%", bench, 100 * gram)
  expect amounts(solve(job).direct) == "17 17 66"
}

test "an amount that's too heavy for the fine balance is rounded, if its tolerance allows" {
  loose = fresh("a: 1 within 1%\nb: 2 within 1%", studio, 1000 * gram)
  expect amounts(solve(loose).direct) == "333 667"
  tight = fresh("a: 1 within 0.01%\nb: 2 within 0.01%", studio, 1000 * gram)
  expect amounts(solve(tight).direct) == "333.33 666.67"
}

test "an amount is rounded to the larger balance's nearest step" {
  job = fresh("a: 2 within 1%\nb: 3 within 1%\nc: 4 within 1%", studio, 1200 * gram)
  expect amounts(solve(job).direct) == "267 400 533"
}

test "the batch grows until it can be weighed, but not past the maximum" {
  thirds = "a: 1 within 0%\nb: 2 within 0%"
  expect amounts(solve(fresh(thirds, bench, 100 * gram, 102 * gram)).direct) == "34 68"
  expect solve(fresh(thirds, bench, 100 * gram, 102 * gram - 1)) fails NoPlan {
    smallest: some(102_000_000),
  }
}

test "a coarser balance is used when its step is the one that fits" {
  both = "a: step 0.2 capacity 9\nb: step 0.5 capacity 9"
  expect amounts(solve(fresh("a: 1 within 0%\nb: 1 within 0%", both, gram)).direct) == "0.5 0.5"
}

test "none of the first 10,000 totals is skipped" {
  job = fresh("a: 1 within 0%\nb: 9998 within 0%", bench, gram)
  expect amounts(solve(job).direct) == "1 9998"
}

test "the search ends when nothing up to a tonne works" {
  job = fresh("a: 0.000001 within 1%\nb: 999999999 within 1%", "a: step 0.000001 capacity 9", 1)
  expect solve(job) fails NoPlan { smallest: none }
}

test "doses that add up to many tonnes are refused, and don't overflow" {
  var inks = "base: 990508 within 1% base"
  for at in 0..12 { inks.add("\nink {at}: 791 within 0%") }
  expect solve(fresh(inks, "a: step 1000 capacity 5000", max_weight)) fails NoPlan {
    smallest: none,
  }
}

// Describes a plan as "each cup | the doses | the direct amounts".
fn summary(job: Job) -> Text {
  solved = solve(job)
  cups = solved.cups.map(cup => amounts(cup.loads)).join(", ")
  "{cups} | {amounts(solved.doses)} | {amounts(solved.direct)}"
}

test "an ingredient that can be weighed isn't premixed" {
  job = fresh("black: 1 within 5%\nbase: 99 within 1% base", bench, 100 * gram)
  expect summary(job) == " |  | 1 99"
}

test "a premix's base comes off the base that's weighed directly" {
  job = fresh("black: 0.3 within 0%\nbase: 99.7 within 0% base", bench, 100 * gram)
  expect summary(job) == "1 9 | 3 | 0 97"
}

test "each trace has its own premix, as strong as its tolerance allows" {
  inks = "black: 0.31 within 5%\nblue: 0.31 within 1%\nbase: 99.38 within 1% base"
  expect summary(fresh(inks, bench, 100 * gram)) == "1 0 9, 0 1 99 | 3 31 | 0 0 66"
}

test "a cup has more in it than the dose" {
  job = fresh("black: 2.5 within 1%\nbase: 97.5 within 1% base", bench, 100 * gram)
  expect summary(job) == "4 36 | 25 | 0 75"
}

test "with little base, only the last fraction of a step is premixed" {
  inks = "black: 2.5 within 1%\nbase: 1.5 within 1% base\nred: 96 within 1%"
  expect summary(fresh(inks, bench, 100 * gram)) == "1 1 0 | 1 | 2 1 96"
}

test "the last fraction of a step may be premixed at 1 in 5" {
  inks = "black: 2.2 within 1%\nbase: 1.8 within 1% base\nred: 96 within 1%"
  expect summary(fresh(inks, bench, 100 * gram)) == "1 4 0 | 1 | 2 1 96"
}

test "a premix may be 1 in a million, but its cup can't pass a tonne" {
  faint = "black: 0.000001 within 0%\nbase: 99.999999 within 1% base"
  expect summary(fresh(faint, bench, 100 * gram)) == "1 999999 | 1 | 0 99"

  coarse = fresh(faint, "bench: step 2 capacity 5000", 200 * gram, 210 * gram)
  expect solve(coarse) fails NoPlan { smallest: some(400_000_000) }
}

test "between two steps, the smaller total wins, and then the one with no premix" {
  inks = "black: 0.5 within 1%\nbase: 99.5 within 1% base"
  both = "a: step 0.2 capacity 200\nb: step 0.5 capacity 200"
  expect summary(fresh(inks, both, 99_800_000)) == "0.8 7.2 | 5 | 0 94.8"
  expect summary(fresh(inks, both, 100 * gram)) == " |  | 0.5 99.5"
}

test "a new premix isn't given an ingredient's name" {
  job = fresh("PREMIX 1: 0.3 within 1%\nbase: 99.7 within 1% base", bench, 100 * gram)
  expect solve(job).cups[0].name == "premix 2"
}

test "without a base, a trace needs a larger batch" {
  job = fresh("black: 0.1 within 0%\nred: 99.9 within 1%", bench, 100 * gram, 105 * gram)
  expect solve(job) fails NoPlan { smallest: some(1_000_000_000) }
}

test "a premix can't bring more base than the recipe has" {
  inks = "black: 0.1 within 0%\nbase: 0.1 within 0% base\nred: 99.8 within 1%"
  expect solve(fresh(inks, bench, 100 * gram, 105 * gram)) fails NoPlan {
    smallest: some(500_000_000),
  }
}

// Builds a rescue as main does. Every rescue in the tests comes from here.
fn rescue_with(job: Job, pot: Pot) -> Job { Job { ..job, pot, is_rescue: true } }

fn rescue(
  recipe_file: Str,
  readings_file: Str,
  scales: Str = bench,
  batch: Int = 100 * gram,
  max: Int = max_weight,
) -> Job {
  job = fresh(recipe_file, scales, batch, max)
  rescue_with(job, readings.parse(readings_file, job.recipe, job.balances))
}

fn total_for(job: Job) -> Int { solve(job).carried_out(job.pot).total() }

const orange = "red: 20 within 10%\nyellow: 30 within 10%\nbase: 50 within 10% base"
const gray = "black: 0.3 within 1%\nbase: 99.7 within 1% base"

test "an overpour is brought back to its exact share" {
  expect summary(rescue(orange, "red: 30\nyellow: 30\nbase: 50")) == " |  | 0 15 25"
  expect summary(rescue(orange, "red: 30")) == " |  | 0 45 75"
  expect summary(rescue(orange, "red: 30\nyellow: 60")) == " |  | 10 0 100"
}

test "an overpour within tolerance doesn't make the rest grow" {
  expect summary(rescue(orange, "red: 21\nyellow: 30")) == " |  | 0 0 50"
  expect summary(rescue(orange, "red: 22\nyellow: 30")) == " |  | 0 0 50"
  expect summary(rescue(orange, "red: 21\nyellow: 30\nbase: 50")) == " |  | 0 0 0"
  expect summary(rescue(orange, "red: 42\nyellow: 60\nbase: 100")) == " |  | 0 0 0"
}

test "a reading needn't be a whole number of steps" {
  expect summary(rescue(orange, "red: 29.99")) == " |  | 0 45 75"
}

test "under a maximum, a rescue uses the tolerance" {
  expect summary(rescue(orange, "red: 30", max: 140 * gram)) == " |  | 0 41 66"
  expect solve(rescue(orange, "red: 30", max: 136 * gram)) fails NoPlan {
    smallest: some(137_000_000),
  }
}

test "a rescue doesn't grow far past the recipe's share when just short of it will do" {
  // The red is at its share of 110.1 g, but from 111 g to 182 g no whole grams of black fit.
  inks = "red: 40 within 0.5%\nyellow: 32.7 within 3%\nblack: 0.73 within 10%"
  expect summary(rescue(inks, "red: 60")) == " |  | 0 49 1"
}

test "a total with no room for an ingredient's whole steps is passed over" {
  // At 110 g the red needs 55 g, but only 50 g can be added.
  job = rescue("red: 1 within 0%\nbase: 1 within 50% base", "base: 60")
  expect summary(job) == " |  | 60 0"
}

test "a refusal advises the total that restores the recipe, if no smaller one is found" {
  // The search for the least total strides past this one, and then finds none.
  job = rescue("a: 1 within 50%\nb: 100002 within 0%", "a: 1", batch: gram, max: gram)
  expect solve(job) fails NoPlan { smallest: some(100_003_000_000) }
}

test "a pot that would need more than a tonne can't be rescued" {
  expect solve(rescue(gray, "black: 4000")) fails NoPlan { smallest: none }
}

test "a rescue premixes a trace, under a name that's free" {
  job = rescue(gray, "[Premix 1]\nblack: 1\nbase: 2\n[pot]\nbase: 50")
  expect summary(job) == "1 9 | 0 3 | 0 47"
  expect solve(job).cups[0].name == "premix 2"
}

test "an overpoured dose counts as color and as base" {
  job = rescue(gray, "[cup]\nblack: 1\nbase: 9\n[pot]\ncup: 6\nbase: 97")
  expect summary(job) == " | 0 | 0 97"
}

test "a rescue draws on what's left of a premix, if that's enough" {
  poured = "[cup]\nblack: 1\nbase: 9\n[pot]\ncup: 3\nbase: "
  expect summary(rescue(gray, "{poured}196")) == " | 3 | 0 0"
  expect summary(rescue(gray, "{poured}392")) == "2 18 | 0 9 | 0 0"
}

// Each 100 g of this batch takes just 1 g of a 1 in 10 premix.
test "a cup gives a dose just if that leaves a tenth of it, however much was drawn before" {
  black = each(1, 2, 3)
  made = 10 * black
  inks = "black: 0.1 within 0%\nbase: 99.9 within 0% base"
  for drawn in 0..=made {
    for dose in 1..=9 {
      file = "[cup]\nblack: {black}\nbase: {made - black}\n[pot]\ncup: {drawn}"
      job = rescue(inks, file, batch: 100 * (drawn + dose) * gram)
      leaves_a_tenth = made - drawn - dose >= black
      expect amounts(solve(job).doses) == if leaves_a_tenth { "{dose}" } else { "0 {dose}" }
    }
  }
}

test "a tenth that's between two micrograms is left whole" {
  poured = "[cup]\nblack: 1\nbase: 9.000001\n[pot]\nbase: 291\ncup: "
  expect summary(rescue(gray, "{poured}6")) == " | 3 | 0 0"
  expect summary(rescue(gray, "{poured}6.000001")) == "1 9 | 0 3 | 0 0"
}

test "a cup that I've already scraped doesn't stop a rescue that needs none of it" {
  poured = "[cup]\nblack: 0.3\nbase: 2.7\n[pot]\ncup: 3\nbase: "
  expect summary(rescue(gray, "{poured}90")) == " | 0 | 0 7"
  expect summary(rescue(gray, "{poured}97")) == " | 0 | 0 0"
}

test "a premix that was overpoured is used at its real strength" {
  expect summary(rescue(gray, "[cup]\nblack: 3\nbase: 17\n[pot]")) == " | 2 | 0 98"
}

test "a cup is passed over if it has another color, or too much base" {
  inks = "black: 0.3 within 1%\nbase: 9.7 within 1% base\nred: 90 within 1%"
  cup = each("black: 1\nbase: 8\nred: 1", "black: 1\nbase: 99")
  expect summary(rescue(inks, "[cup]\n{cup}\n[pot]")) == "1 9 0 | 0 3 | 0 7 90"
}

test "the premix that replaces a weak cup is 1 in 10, like any new one" {
  inks = "black: 0.5 within 1%\nbase: 9.5 within 1% base\nred: 90 within 1%"
  expect summary(rescue(inks, "[cup]\nblack: 1\nbase: 99\n[pot]")) == "1 9 0 | 0 5 | 0 5 90"
}

test "a rescue draws the last fraction of a step from a cup that was made for it" {
  inks = "black: 2.5 within 1%\nbase: 1.5 within 1% base\nred: 96 within 1%"
  expect summary(rescue(inks, "[cup]\nblack: 1\nbase: 1\n[pot]\nred: 96.5")) == " | 1 | 2 1 0"
}

test "a weak cup doesn't keep a good one from being used" {
  inks = "black: 0.3 within 1%\nblue: 0.2 within 1%\nbase: 9.5 within 1% base\nred: 90 within 1%"
  cups = "[weak]\nblack: 1\nbase: 99\n[blue cup]\nblue: 1\nbase: 9"
  expect summary(rescue(inks, "{cups}\n[pot]")) == "1 0 9 0 | 0 2 3 | 0 0 5 90"
  expect summary(rescue(inks, "{cups}\n[strong]\nblack: 1\nbase: 9\n[pot]"))
    == " | 0 2 3 | 0 0 5 90"
}

type Few = Int where 1 <= it <= 12
type Percent = Int where 0 <= it <= 30
data Ink { parts: Few, percent: Percent }

fn is_within_tolerance(inks: [Ink], weights: [Int]) -> Bool {
  all_parts = inks.sum(ink => ink.parts)
  for at, ink in inks {
    wanted = weights.sum() * ink.parts
    if (weights[at] * all_parts - wanted).abs() * 100 > wanted * ink.percent { return false }
  }

  true
}

// Tries every way of weighing the inks in whole grams, on top of what's been poured. The earlier
// inks' weights are `chosen` already.
fn can_be_weighed(inks: [Ink], poured: [Int], total: Int, chosen: List<Int> = []) -> Bool {
  at = chosen.size
  most = total - chosen.sum() - poured[at + 1..].sum()
  if at == inks.size - 1 {
    return most >= poured[at] and is_within_tolerance(inks, chosen + [most])
  }

  for weight in poured[at]..=most {
    if can_be_weighed(inks, poured, total, chosen + [weight]) { return true }
  }

  false
}

fn file_of(inks: [Ink; 3]) -> Text {
  List.filled_by(3, at => "ink {at}: {inks[at].parts} within {inks[at].percent}%").join("\n")
}

test "without a base, the batch is the smallest that can be weighed" (inks: [Ink; 3], batch: Few) {
  job = fresh(file_of(inks), bench, batch * gram)
  var smallest: Int = batch
  while not can_be_weighed(inks, [0, 0, 0], smallest) { smallest += 1 }
  expect total_for(job) == smallest * gram
}

test "a rescue is refused only if no additions would do" (inks: [Ink; 3], poured: [Few; 3]) {
  pot = weighed.pot(poured.map(weight => weight * gram))
  var job = rescue_with(fresh(file_of(inks), bench, gram), pot)
  var smallest = poured[0] + poured[1] + poured[2]
  while not can_be_weighed(inks, [poured[0], poured[1], poured[2]], smallest) { smallest += 1 }

  job.max = smallest * gram
  expect total_for(job) == smallest * gram
  job.max -= 1
  expect solve(job) fails NoPlan { .. }
}

// It tries every small pot, since drawn ones seldom land just on the edge of a step or a tolerance.
test "with a base, a rescue never needs more ink than whole steps would" {
  color = Ink { parts: each(1, 2, 3), percent: each(0, 10, 30) }
  base = Ink { parts: each(1, 2, 5), percent: each(0, 10, 30) }
  batch = each(1, 4, 10)
  file = "a: {color.parts} within {color.percent}%\nb: {base.parts} within {base.percent}% base"
  for a in 0..=7 {
    for b in 0..=7 {
      var smallest = batch
      while not can_be_weighed([color, base], [a, b], smallest) { smallest += 1 }

      expect solve(
        rescue(file, "a: {a}\nb: {b}", batch: batch * gram, max: smallest * gram)
      ) succeeds
    }
  }
}

// A color of few steps can only be weighed at some totals, with wide gaps between them.
test "no total is a whole step closer than a rescue's to the overpour's exact share" {
  inks = [Ink { parts: 1, percent: each(0, 5, 20) }, Ink { parts: each(3, 7, 12), percent: 10 }]
  file = "a: 1 within {inks[0].percent}%\nb: {inks[1].parts} within 10%{each("", " base")}"
  all_parts = 1 + inks[1].parts
  for a in 0..=3 {
    for b in 2..=40 {
      job = rescue(file, "a: {a}\nb: {b}", batch: gram)
      if job.is_met_by(job.pot) { continue }

      at_share = max(a * all_parts * gram, (b * all_parts * gram).ceil_div(inks[1].parts))
      distance = (total_for(job) - at_share).abs()
      for total in a + b..=(at_share + distance) / gram {
        is_closer = (total * gram - at_share).abs() + gram <= distance
        expect not (is_closer and can_be_weighed(inks, [a, b], total))
      }
    }
  }
}

type Tenths = Int where 1 <= it <= 15
type Capacity = Int where 2 <= it <= 40
data Rough { capacity: Capacity, error: Tenths }

// Returns the least and the most that some whole grams may weigh in the fewest loads, in tenths.
fn Rough.truly(self, grams: Int) -> (Int, Int) {
  under = grams / @capacity * @error + min(10 * (grams % @capacity), @error)
  (10 * grams - under, 10 * grams + grams.ceil_div(@capacity) * @error)
}

// Lists whole grams of each ink, in the fewest loads.
fn Rough.readings(self, poured: [Int; 3]) -> Text {
  var file = ""
  for at, grams in poured {
    file.add("ink {at}: {@capacity} on b\n".repeat(grams / @capacity))
    file.add("ink {at}: {grams % @capacity} on b\n")
  }

  file
}

fn Rough.file(self) -> Text {
  "b: step 1 capacity {@capacity} error {quantity.millionths(@error * gram / 10)}"
}

fn is_safe_with(inks: [Ink; 3], balance: Rough, poured: [Int; 3], added: [Int; 3]) -> Bool {
  for heavy in 0..8 {
    weights = List.filled_by(3, at => {
      (had, gets) = (balance.truly(poured[at]), balance.truly(added[at]))
      if (heavy >> at) % 2 == 0 { had.0 + gets.0 } else { had.1 + gets.1 }
    })

    if not is_within_tolerance(inks, weights) { return false }
  }

  true
}

// Tries every way of weighing three inks on a balance with an error, on top of what's been poured.
fn least_safe_total(inks: [Ink; 3], balance: Rough, poured: [Int; 3], most: Int) -> Int? {
  had = poured[0] + poured[1] + poured[2]
  for total in max(had, 10)..=most {
    for a in 0..=total - had {
      for b in 0..=total - had - a {
        c = total - had - a - b
        if is_within_tolerance(inks, [poured[0] + a, poured[1] + b, poured[2] + c])
            and is_safe_with(inks, balance, poured, [a, b, c]) {
          return total
        }
      }
    }
  }

  none
}

fn any_ink(edit rng: random.Rng) -> Ink {
  Ink { parts: 1 + rng.below(12), percent: 5 + rng.below(26) }
}

// The search isn't exhaustive, and misses the least total of about one such job in 4,000. So these
// are the same jobs on every run.
test "with errors, small jobs are refused only if no additions would be safe" {
  set_time_limit(120s)
  var rng = random.new(1)
  for _ in 0..400 {
    inks = [any_ink(edit rng), any_ink(edit rng), any_ink(edit rng)]
    poured = if rng.below(2) == 0 { [rng.below(12), rng.below(12), rng.below(12)] } else { [0; 3] }
    balance = Rough { capacity: 2 + rng.below(39), error: 1 + rng.below(15) }
    smallest = least_safe_total(inks, balance, poured, 120) else continue
    job = rescue(
      file_of(inks),
      balance.readings(poured),
      balance.file(),
      10 * gram,
      smallest * gram,
    )
    expect total_for(job) == smallest * gram

    // With nothing poured, a fresh plan has to find that total too.
    if poured == [0; 3] {
      expect total_for(fresh(file_of(inks), balance.file(), job.batch, job.max)) == smallest * gram
    }
  }
}

test "an amount keeps to full loads, where one load more wouldn't be safe" {
  inks = [
    Ink { parts: 2, percent: 11 },
    Ink { parts: 1, percent: 11 },
    Ink { parts: 1, percent: 19 },
  ]
  balance = Rough { capacity: 3, error: 2 }
  smallest = try least_safe_total(inks, balance, [0, 8, 0], 120)
  poured = balance.readings([0, 8, 0])
  job = rescue(file_of(inks), poured, balance.file(), 10 * gram, smallest * gram)
  expect total_for(job) == smallest * gram
}

test "an overpour that may truly be over its tolerance is brought back to its share" {
  rough = "b: step 1 capacity 5000 error 0.2"
  expect summary(rescue(orange, "red: 21 on b\nyellow: 30 on b", rough)) == " |  | 0 0 50"
  expect summary(rescue(orange, "red: 22 on b\nyellow: 30 on b\nbase: 48 on b", rough))
    == " |  | 0 3 7"
}

test "a coarser balance is used if it's the truer one" {
  scales = "fine: step 0.000001 capacity 500 error 2\nbench: step 1 capacity 5000"
  job = fresh("a: 1 within 2%\nb: 2 within 2%", scales, 100_123_457)
  expect amounts(solve(job).direct) == "34 67"
}

// Whether a pot of 200 g of gray is safe. The weights are in tenths of a gram, and every load may
// be off by half of one.
fn is_safe_gray(black: Ink, capacity: Int, ink: Int, dilution: Int, dose: Int) -> Bool {
  weights = [ink, ink * (dilution - 1), dose, 2_000 - dose]
  for heavy in 0..16 {
    truly = List.filled_by(4, at => {
      2 * weights[at] + weights[at].ceil_div(capacity) * if (heavy >> at) % 2 == 0 { -1 } else { 1 }
    })

    wanted = (truly[0] + truly[1]) * (truly[2] + truly[3]) * black.parts
    if (truly[0] * truly[2] * 10_000 - wanted).abs() * 100 > wanted * black.percent { return false }
  }

  true
}

// Tries every cup, from the lightest up. Returns its ink, its dilution and its dose.
fn lightest_gray(black: Ink, capacity: Int) -> (Int, Int, Int)? {
  for cup in 2..=100_000 {
    for dilution in [2, 5, 10, 20, 50, 100, 200, 500, 1_000, 2_000, 5_000] {
      dose = (2 * black.parts * dilution + 5) / 10
      if cup % dilution != 0 or not (0 < dose < 2_000) or 4 * cup < 5 * dose { continue }
      if is_safe_gray(black, capacity, cup / dilution, dilution, dose) {
        return (cup / dilution, dilution, dose)
      }
    }
  }

  none
}

test "no cup is lighter than the new one, or as light and stronger, and safe" {
  black = Ink { parts: each(1, 2, 3, 5, 7, 12), percent: each(2, 3, 5, 12) }
  capacity = each(700, 2_000, 50_000)
  inks = "black: {black.parts} within {black.percent}%\nbase: {10_000 - black.parts} within 5% base"
  job = fresh(inks, "b: step 0.1 capacity {capacity / 10} error 0.05", 200 * gram)
  (ink, dilution, dose) = try lightest_gray(black, capacity)
  tenths =
    [ink, ink * (dilution - 1), dose, 2_000 - dose].map(n => quantity.millionths(n * 100_000))
  expect summary(job) == "{tenths[0]} {tenths[1]} | {tenths[2]} | 0 {tenths[3]}"
}

test "a cup may be lighter on an exact balance than on a finer one" {
  scales = "bench: step 1 capacity 5000\nfine: step 0.1 capacity 300 error 0.05"
  job = fresh("black: 0.05 within 1%\nbase: 99.95 within 1% base", scales, 100 * gram)
  expect summary(job) == "1 19 | 1 | 0 99"
}

test "with errors, an ingredient is only premixed if no truer balance keeps it safe" {
  inks = "black: 2 within 1%\nbase: 98 within 1% base"
  rough = "rough: step 0.1 capacity 500 error 0.05"
  expect summary(fresh(inks, rough, 100 * gram)) == "10.1 40.4 | 10 | 0 90"
  expect summary(fresh(inks, "{rough}\nsmall: step 1 capacity 1 error 0.001", 100 * gram))
    == " |  | 2 98"
}

test "with errors and little base, a stronger cup comes before a larger batch" {
  scales = "b: step 0.1 capacity 500 error 0.05"
  enough = "black: 0.5 within 3%\nbase: 5.5 within 10% base\nred: 94 within 1%"
  expect summary(fresh(enough, scales, 100 * gram)) == "2.6 23.4 0 | 5 | 0 1 94"
  little = "black: 0.5 within 3%\nbase: 2.5 within 10% base\nred: 97 within 1%"
  expect summary(fresh(little, scales, 100 * gram)) == "5.4 21.6 0 | 2.5 | 0 0.5 97"
}

test "with errors and little base, only the last fraction of a step is premixed" {
  inks = "black: 2.5 within 1.5%\nbase: 1.5 within 3% base\nred: 96 within 1%"
  job = fresh(inks, "b: step 1 capacity 500 error 0.02", 100 * gram, 100 * gram)
  expect summary(job) == "2 2 0 | 1 | 2 1 96"
}

test "with errors, a rescue passes over a rough cup for one that's safe" {
  cups = "[rough]\nblack: 1 on b\nbase: 9 on b\n[good]\nblack: 10 on b\nbase: 90 on b\n[pot]"
  inks = "black: 0.3 within 3%\nbase: 99.7 within 1% base"
  expect summary(rescue(inks, cups, "b: step 0.1 capacity 500 error 0.05")) == " | 0 3 | 0 97"
}

// Names the balance of each load that goes straight into the pot.
fn balances_used(job: Job) -> Text {
  solve(job).direct
    .map(loads => loads.map(load => "{load.times} {load.balance.name}").join(" + "))
    .join(", ")
}

test "only the amounts that have to move to a truer balance do" {
  scales = "bench: step 1 capacity 3000 error 1\nfine: step 0.1 capacity 300 error 0.05"
  tight = fresh("a: 6 within 0.1%\nb: 24 within 1%", scales, 3000 * gram)
  expect balances_used(tight) == "2 fine, 1 bench"

  // The small amount has room for one of the others' errors, so the one with more loads keeps it.
  crowded = fresh("a: 9 within 1%\nb: 18 within 1%\nc: 3 within 0.06%", scales, 3000 * gram)
  expect balances_used(crowded) == "3 fine, 1 bench, 1 fine"
}

test "an amount moves no further than it has to" {
  scales = """
    floor: step 10 capacity 50000 error 50
    bench: step 1 capacity 3000 error 1
    micro: step 0.001 capacity 1 error 0.0001
    """
  job = fresh("a: 1 within 0.1%\nb: 1 within 0.1%", scales, 12_000 * gram)
  expect balances_used(job) == "2 bench, 2 bench"
}

test "a finer balance with as much error doesn't make the batch larger" {
  inks = "a: 31 within 2%\nb: 0.099 within 0.5%\nc: 0.046 within 1%\nd: 0.03 within 5%"
  rough = "bench: step 1 capacity 3000 error 1"
  expect summary(fresh(inks, "{rough}\nfine: step 0.5 capacity 1500 error 1", 100 * gram))
    == summary(fresh(inks, rough, 100 * gram))
}

fn limited(job: Job, grams: Int) -> Job { Job { ..job, cup: grams * gram } }

test "a rescue whose cup can't fit grows, and only shrinks to keep within the maximum" {
  inks = "black: 0.007 within 5%\nred: 40 within 2%\nbase: 59.993 within 2% base"
  expect summary(rescue(inks, "red: 60.4")) == "1 0 999 | 11 | 0 0 80"
  expect summary(limited(rescue(inks, "red: 60.4"), 100)) == "1 0 99 | 2 | 0 49 161"
  expect summary(limited(rescue(inks, "red: 60.4", max: 200 * gram), 100)) == "1 0 99 | 1 | 0 0 87"
}

// A batch of 100 g that has this much black, and otherwise base.
fn with_black(grams: Str, percent: Int = 1) -> Job {
  black = quantity.read_weight(grams) else panic("not grams")
  base = quantity.millionths(100 * gram - black)
  fresh("black: {grams} within {percent}%\nbase: {base} within 2% base", bench, 100 * gram)
}

test "a cup is cut down as far as its last tenth, and no further" {
  expect summary(limited(with_black("4.5"), 60)) == "6 54 | 45 | 0 55"
  expect summary(limited(with_black("4.5"), each(50, 59))) == "5 45 | 45 | 0 55"
  expect summary(limited(with_black("4.6"), 59)) == "6 24 | 23 | 0 77"
}

test "of the other strengths the lightest wins, and is cut down if it has to be" {
  expect summary(limited(with_black("4.5"), 49)) == "6 6 | 9 | 0 91"
  expect summary(limited(with_black("4.5"), 11)) == "5 5 | 9 | 0 91"
}

test "the last fraction of a step is only premixed if no cup for all of it fits" {
  expect summary(limited(with_black("4.6"), 30)) == "6 24 | 23 | 0 77"
  expect summary(limited(with_black("4.6"), 29)) == "1 4 | 3 | 4 93"
}

test "only the cups that can't be cut down change their strength" {
  inks = "a: 0.5 within 1%\nb: 1.8 within 1%\nc: 2.5 within 1%\nbase: 95.2 within 1% base"
  expect summary(limited(fresh(inks, bench, 100 * gram), 20))
    == "1 0 0 9, 0 2 0 18, 0 0 4 4 | 5 18 5 | 0 0 0 72"
}

test "two cups change together, where the base allows neither to change alone" {
  inks = "a: 2.4 within 5%\nb: 2.6 within 5%\nbase: 95 within 0% base"
  expect summary(limited(fresh(inks, bench, 100 * gram), 20)) == "4 0 4, 0 4 4 | 5 5 | 0 0 90"
}

test "a strength that puts the base out of tolerance is passed over" {
  inks = "black: 2.4 within 5%\nbase: 97.6 within 0.05% base"
  expect summary(limited(fresh(inks, bench, 100 * gram), 20)) == "3 12 | 12 | 0 88"
}

test "of two cups that weigh the same, the stronger wins" {
  // A 1 in 20 cup, cut down, would weigh 20 g too.
  expect summary(limited(with_black("4.9"), 25)) == "2 18 | 9 | 4 87"
}

fn on_rough(inks: Str, capacity: Int, error: Str, others: Str = "") -> Job {
  fresh(inks, "b: step 1 capacity {capacity} error {error}\n{others}", 100 * gram, 100 * gram)
}

test "with errors, a cup is only cut down if the pot stays safe" {
  loose = on_rough("black: 5.4 within 3%\nbase: 94.6 within 2% base", 50, "0.05")
  expect summary(limited(loose, 69)) == "6 54 | 54 | 0 46"
  tight = on_rough("black: 5.4 within 1%\nbase: 94.6 within 2% base", 50, "0.05")
  expect summary(tight) == "7 63 | 54 | 0 46"
  expect summary(limited(tight, 69)) == "7 28 | 27 | 0 73"
}

test "with errors, one cup may be cut down while another changes its strength" {
  job = on_rough("a: 4.8 within 3%\nb: 4.4 within 2%\nbase: 90.8 within 2% base", 50, "0.03")
  expect summary(job) == "6 0 54, 0 6 54 | 48 44 | 0 0 8"
  expect summary(limited(job, 59)) == "6 0 24, 0 5 45 | 24 44 | 0 0 32"
}

test "with errors, a cup that fits stays, although a lighter one would be safe" {
  inks = "a: 0.5 within 20%\nb: 3.4 within 1%\nbase: 96.1 within 2% base"
  job = on_rough(inks, 50, "0.04")
  expect summary(job) == "1 0 9, 0 5 45 | 5 34 | 0 0 61"
  expect summary(limited(job, 49)) == "1 0 9, 0 6 24 | 5 17 | 0 0 78"
}

test "with errors, the last fraction of a step is premixed if no other cup is safe and fits" {
  job = on_rough("black: 5.4 within 1%\nbase: 94.6 within 2% base", 50, "0.02")
  expect summary(limited(job, 20)) == "1 4 | 2 | 5 93"
}

test "amounts move to a truer balance for a cup that's cut down, sooner than the batch grows" {
  inks = "black: 0.9 within 3%\nbase: 99.1 within 2% base"
  job = on_rough(inks, 50, "0.02", "c: step 1 capacity 500 error 1")
  expect summary(job) == "2 18 | 9 | 0 91" and balances_used(job) == ", 1 c"
  expect summary(limited(job, 19)) == "1 9 | 9 | 0 91"
  expect balances_used(limited(job, 19)) == ", 1 b + 1 b"
}

data Black { parts: Int, percent: Int }

// A cup of black, in whole grams, and the black that goes in beside its dose.
data BlackCup { ink: Int, dilution: Int, dose: Int, undiluted: Int }

// Sizes a cup for the dose that's closest to the black, which is in thousandths of the batch. It
// tries every dose, and returns none if none is within tolerance.
fn usual_cup(black: Black, total: Int, dilution: Int, undiluted: Int) -> BlackCup? {
  wanted = total * black.parts * dilution
  doses = List.filled_by(total - undiluted, less => total - undiluted - less)
  dose = try doses.min_by(each => (1_000 * (undiluted * dilution + each) - wanted).abs())
  off = (1_000 * (undiluted * dilution + dose) - wanted).abs()
  if off * 100 > wanted * black.percent { return none }

  var ink = 1
  while 4 * ink * dilution < 5 * dose { ink += 1 }
  BlackCup { ink, dilution, dose, undiluted }
}

fn cut_to(limit: Int, take cup: BlackCup) -> BlackCup? {
  while cup.ink * cup.dilution > limit { cup.ink -= 1 }
  if 10 * cup.dose <= 9 * cup.ink * cup.dilution { cup } else { none }
}

// Goes through the list in NOTES.md, for one total. It returns the plan's summary.
fn black_plan(black: Black, total: Int, limit: Int) -> Text? {
  whole = (total * black.parts + 500) / 1_000
  if (1_000 * whole - total * black.parts).abs() * 100 <= total * black.parts * black.percent {
    return " |  | {whole} {total - whole}"
  }

  usual = try [10, 100, 1_000].filter_map(dilution => usual_cup(black, total, dilution, 0)).first()
  var found = cut_to(limit, usual)
  for undiluted in [0, total * black.parts / 1_000] {
    found = found
      else [2, 5, 10, 20, 50, 100, 200]
        .filter_map(dilution => cut_to(limit, try usual_cup(black, total, dilution, undiluted)))
        .min_by(cup => cup.ink * cup.dilution)
  }

  BlackCup { ink, dilution, dose, undiluted } = try found
  "{ink} {ink * (dilution - 1)} | {dose} | {undiluted} {total - dose - undiluted}"
}

test "a cup takes the first way to fit that will do, at the least total that has one" {
  set_time_limit(120s)
  percent = each(5, 8)
  batch = each(100, 133)
  for parts in 1..=70 {
    inks = "black: {parts} within {percent}%\nbase: {1_000 - parts} within 5% base"
    for limit in [1, 2, 4, 5, 9, 10, 19, 20, 25, 39, 49, 50, 59, 99, 100] {
      var total = batch
      while black_plan(Black { parts, percent }, total, limit) is none { total += 1 }
      expect summary(limited(fresh(inks, bench, batch * gram), limit))
        == black_plan(Black { parts, percent }, total, limit)
    }
  }
}

// Returns the pot with all of a plan's cups made, and the lines whose bits are set in `done`.
fn after_lines(job: Job, planned: Plan, done: Int) -> Pot {
  var line = 0
  begun = (planned.direct + planned.doses).map(loads => {
    loads.filter(_ => {
      line += 1
      (done >> (line - 1)) % 2 == 1
    })
  })

  inks = planned.direct.size
  Plan { cups: planned.cups, direct: begun[..inks], doses: begun[inks..] }.carried_out(job.pot)
}

test "whichever of a plan's lines are poured, the pot is finished with no new cup" {
  set_time_limit(120s)
  inks = each(
    "base: 55 within 2% base\na: 38 within 1%\nb: 6.985 within 1%\nc: 0.015 within 2%",
    "base: 70 within 2% base\na: 20 within 1%\nb: 2.5 within 5%",
  )
  scales = each(
    bench,
    "bench: step 1 capacity 3000 error 1\nfine: step 0.1 capacity 300 error 0.05",
    "a: step 0.3 capacity 15 error 0.015\nb: step 1 capacity 50 error 0.05",
  )
  cup = each(1_000_000, 500)
  for batch in [50, 150, 200, 250, 900] {
    job = limited(fresh(inks, scales, batch * gram, batch * gram), cup)
    planned = solve(job) catch _ { continue }
    lines = (planned.direct + planned.doses).sum(loads => loads.size)
    for done in 0..Int(2).pow(min(lines, 6)) {
      begun = rescue_with(job, after_lines(job, planned, done))
      expect solve(begun).cups.is_empty()
        and solve(Job { ..begun, max: max_weight }).cups.is_empty()
    }
  }
}

// Tries every way of adding some grams from the pot's cups and its ingredients, in that order.
fn can_be_finished(job: Job, grams: Int, chosen: List<Loads> = []) -> Bool {
  cups = job.pot.premixes.size
  if chosen.size == cups + job.recipe.ingredients.size {
    finished = Plan { cups: [], doses: chosen[..cups], direct: chosen[cups..] }.carried_out(job.pot)
    return job.is_met_by(finished) and finished.leaves_dregs(job.pot)
  }

  is_last = chosen.size + 1 == cups + job.recipe.ingredients.size
  for next in (if is_last { grams } else { 0 })..=grams {
    if can_be_finished(job, grams - next, chosen + [balances.loads(next * gram, job.balances[0])]) {
      return true
    }
  }

  false
}

// The cups have any of the inks, and the pot is 9 g short of the batch.
test "a small rescue makes a new cup, or is refused, only if nothing finishes the pot" {
  set_time_limit(120s)
  var rng = random.new(each(0..4)), finished = 0
  for _ in 0..100 {
    inks = [any_ink(edit rng), any_ink(edit rng), any_ink(edit rng)]
    var file = ""
    for cup in 0..2 {
      file.add("[cup {cup}]\nink {rng.below(2)}: 2 on b\n")
      for at in 0..3 { file.add("ink {at}: {rng.below(2) * rng.below(8)} on b\n") }
    }

    file.add("[pot]\ncup 0: {rng.below(2)} on b\n")
    for at, ink in inks { file.add("ink {at}: {rng.below(1 + ink.parts / 2)} on b\n") }

    scales = "b: step 1 capacity {7 + rng.below(9)} error 0.{(3 * rng.below(4)).zero_pad(2)}"
    var job = rescue("{file_of(inks)} base", file, scales)
    job.batch = job.pot.total() + 9 * gram
    if not can_be_finished(job, 9) { continue }

    finished += 1
    expect solve(job).cups.is_empty()
    expect solve(Job { ..job, max: job.batch }).cups.is_empty()
  }

  expect finished >= 20
}

// Some base, a red and a black of up to 5%, with a --cup that's a part of their heaviest usual one.
fn any_tight_job(edit rng: random.Rng) -> Job? {
  (base, black) = (50 * (1 + rng.below(18)), 1 + rng.below(50))
  percents = List.filled_by(3, _ => [1, 2, 5][rng.below(3)])
  inks =
    "base: {base} within {percents[0]}% base\nred: {1_000 - base - black} within {percents[1]}%"
      + "\nblack: {black} within {percents[2]}%"
  scales = "b: step 1 capacity 3000 error {["1", "0.5", "0.05"][rng.below(3)]}"
  job = fresh(inks, scales, (100 + rng.below(400)) * gram, 600 * gram)
  usual = solve(job) catch _ { return none }
  heaviest = try usual.cups.map(cup => cup.premix().made() / gram).max()
  limited(job, max(heaviest * (20 + rng.below(80)) / 100, 1))
}

// Returns the usual plan for exactly this total, if there is one.
fn usual_plan_at(job: Job, total: Int) -> Plan? {
  solve(Job { ..job, batch: total, max: total, cup: none }) catch _ { none }
}

test "with errors, a batch never grows past a total whose usual cups fit" {
  set_time_limit(120s)
  var rng = random.new(each(0..4)), grown = 0
  for _ in 0..100 {
    job = any_tight_job(edit rng) else continue
    total = total_for(job) catch _ { job.max + gram }
    if total > job.batch { grown += 1 }
    for passed in max(job.batch, total - 30 * gram)..total by gram {
      usual = usual_plan_at(job, passed) else continue
      expect not usual.fits_cups(job)
    }
  }

  expect grown >= 10
}

// Whether any whole grams of red and base make a safe batch, beside a cup for all of the black. The
// cup is the heaviest of its dilution up to `most` grams, and so the truest, since it has two
// loads.
fn has_safe_cup(job: Job, dilution: Int, most: Int, is_cut: Bool) -> Bool {
  (total, ink) = (job.batch / gram, most / dilution)
  parts = job.recipe.ingredients.map(each => each.parts / 1_000_000)
  dose = (total * parts[2] * dilution + 500) / 1_000
  has_spare = if is_cut { 9 * ink * dilution >= 10 * dose } else { 4 * ink * dilution >= 5 * dose }
  if dose == 0 or not has_spare { return false }

  for red in total * parts[1] * 95 / 100_000..=min(total * parts[1] * 105 / 100_000, total - dose) {
    [in_cup, doses, direct] = [
      [ink * (dilution - 1), 0, ink],
      [dose, 0, 0],
      [total - dose - red, red, 0],
    ].map(weights => weights.map(weight => balances.loads(weight * gram, job.balances[0])))
      else panic("there are three")
    tried = Plan { cups: [Cup { name: "cup", loads: in_cup }], doses: doses[..1], direct }
    if job.is_met_by(tried.carried_out(job.pot)) { return true }
  }

  false
}

test "with errors, another strength is the lightest cup that leaves the whole pot safe" {
  set_time_limit(120s)
  dilutions = [2, 5, 10, 20, 50, 100, 200, 500, 1_000]
  var rng = random.new(each(0..4)), changed = 0
  for _ in 0..500 {
    drawn = any_tight_job(edit rng) else continue
    unlimited = solve(Job { ..drawn, cup: none })
    total = unlimited.carried_out(drawn.pot).total()
    job = Job { ..drawn, batch: total, max: total }
    limit = (try job.cup) / gram
    if unlimited.cups.size > 1 or unlimited.cups[0].loads[2].is_empty() or limit > 3_000 {
      continue
    }

    safe = dilutions.filter(dilution => has_safe_cup(job, dilution, limit, true))
    if safe.is_empty() { continue }

    // Cutting the usual cup down comes first, and only that keeps its strength and its dose.
    fitted = solve(job)
    if safe == [dilution_of(unlimited)] { continue }
    if (dilution_of(fitted), fitted.doses) == (dilution_of(unlimited), unlimited.doses) { continue }

    changed += 1
    lighter = fitted.cups[0].premix().made() / gram - 1
    expect fitted.direct[2].is_empty()
    expect not dilutions.any(dilution => has_safe_cup(job, dilution, lighter, false))
  }

  expect changed >= 3
}

fn dilution_of(made: Plan) -> Int {
  cup = made.cups[0].premix()
  cup.made() / cup.weights[2].shown
}

test "with errors, two cups share the room that the base has" {
  inks = "base: 200 within 2% base\nred: 722 within 2%\na: 40 within 3%\nb: 38 within 3%"
  job = fresh(inks, "b: step 1 capacity 3000 error 1", 539 * gram, 539 * gram)
  expect summary(limited(job, 1_849)) == "660 0 165 0, 897 0 0 897 | 108 41 | 0 390 0 0"
}

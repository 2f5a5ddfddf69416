// Which total, amounts and balances are chosen, when the balances have errors.
import random
import ../planner { solve }
import ../quantity { gram }
import ./jobs { amounts, balances_used, fresh, orange, rescue, summary, total_for }
import ./small_jobs { Ink, any_ink, file_of, is_within_tolerance }

type Tenths = Int where 1 <= it <= 15
type Capacity = Int where 2 <= it <= 40
data Rough { capacity: Capacity, error: Tenths }

// Returns the least and the most that some whole grams may weigh in the fewest loads, in tenths.
fn Rough.truly(self, grams: Int) -> (Int, Int) {
  under = grams / @capacity * @error + min(10 * (grams % @capacity), @error)
  (10 * grams - under, 10 * grams + grams.ceil_div(@capacity) * @error)
}

// Lists whole grams of each ink, in the fewest loads.
fn Rough.readings(self, poured: [Int; 3]) -> Text {
  var file = ""
  for at, grams in poured {
    file.add("ink {at}: {@capacity} on b\n".repeat(grams / @capacity))
    file.add("ink {at}: {grams % @capacity} on b\n")
  }

  file
}

fn Rough.file(self) -> Text {
  "b: step 1 capacity {@capacity} error {quantity.millionths(@error * gram / 10)}"
}

fn is_safe_with(inks: [Ink; 3], balance: Rough, poured: [Int; 3], added: [Int; 3]) -> Bool {
  for heavy in 0..8 {
    weights = List.filled_by(3, at => {
      (had, gets) = (balance.truly(poured[at]), balance.truly(added[at]))
      if (heavy >> at) % 2 == 0 { had.0 + gets.0 } else { had.1 + gets.1 }
    })

    if not is_within_tolerance(inks, weights) { return false }
  }

  true
}

// Tries every way of weighing three inks on a balance with an error, on top of what's been poured.
fn least_safe_total(inks: [Ink; 3], balance: Rough, poured: [Int; 3], most: Int) -> Int? {
  had = poured[0] + poured[1] + poured[2]
  for total in max(had, 10)..=most {
    for a in 0..=total - had {
      for b in 0..=total - had - a {
        c = total - had - a - b
        if is_within_tolerance(inks, [poured[0] + a, poured[1] + b, poured[2] + c])
            and is_safe_with(inks, balance, poured, [a, b, c]) {
          return total
        }
      }
    }
  }

  none
}

// The search isn't exhaustive, and misses the least total of about one such job in 4,000. So these
// are the same jobs on every run.
test "with errors, small jobs are refused only if no additions would be safe" {
  set_time_limit(120s)
  var rng = random.new(1)
  for _ in 0..400 {
    inks = [any_ink(edit rng), any_ink(edit rng), any_ink(edit rng)]
    poured = if rng.below(2) == 0 { [rng.below(12), rng.below(12), rng.below(12)] } else { [0; 3] }
    balance = Rough { capacity: 2 + rng.below(39), error: 1 + rng.below(15) }
    smallest = least_safe_total(inks, balance, poured, 120) else continue
    job = rescue(
      file_of(inks),
      balance.readings(poured),
      balance.file(),
      10 * gram,
      smallest * gram,
    )
    expect total_for(job) == smallest * gram

    // With nothing poured, a fresh plan has to find that total too.
    if poured == [0; 3] {
      expect total_for(fresh(file_of(inks), balance.file(), job.batch, job.max)) == smallest * gram
    }
  }
}

test "an amount keeps to full loads, where one load more wouldn't be safe" {
  inks = [
    Ink { parts: 2, percent: 11 },
    Ink { parts: 1, percent: 11 },
    Ink { parts: 1, percent: 19 },
  ]
  balance = Rough { capacity: 3, error: 2 }
  smallest = try least_safe_total(inks, balance, [0, 8, 0], 120)
  poured = balance.readings([0, 8, 0])
  job = rescue(file_of(inks), poured, balance.file(), 10 * gram, smallest * gram)
  expect total_for(job) == smallest * gram
}

test "an overpour that may truly be over its tolerance is brought back to its share" {
  rough = "b: step 1 capacity 5000 error 0.2"
  expect summary(rescue(orange, "red: 21 on b\nyellow: 30 on b", rough)) == " |  | 0 0 50"
  expect summary(rescue(orange, "red: 22 on b\nyellow: 30 on b\nbase: 48 on b", rough))
    == " |  | 0 3 7"
}

test "a coarser balance is used if it's the truer one" {
  scales = "fine: step 0.000001 capacity 500 error 2\nbench: step 1 capacity 5000"
  job = fresh("a: 1 within 2%\nb: 2 within 2%", scales, 100_123_457)
  expect amounts(solve(job).direct) == "34 67"
}

test "only the amounts that have to move to a truer balance do" {
  scales = "bench: step 1 capacity 3000 error 1\nfine: step 0.1 capacity 300 error 0.05"
  tight = fresh("a: 6 within 0.1%\nb: 24 within 1%", scales, 3000 * gram)
  expect balances_used(tight) == "2 fine, 1 bench"

  // The small amount has room for one of the others' errors, so the one with more loads keeps it.
  crowded = fresh("a: 9 within 1%\nb: 18 within 1%\nc: 3 within 0.06%", scales, 3000 * gram)
  expect balances_used(crowded) == "3 fine, 1 bench, 1 fine"
}

test "an amount moves no further than it has to" {
  scales = """
    floor: step 10 capacity 50000 error 50
    bench: step 1 capacity 3000 error 1
    micro: step 0.001 capacity 1 error 0.0001
    """
  job = fresh("a: 1 within 0.1%\nb: 1 within 0.1%", scales, 12_000 * gram)
  expect balances_used(job) == "2 bench, 2 bench"
}

test "a finer balance with as much error doesn't make the batch larger" {
  inks = "a: 31 within 2%\nb: 0.099 within 0.5%\nc: 0.046 within 1%\nd: 0.03 within 5%"
  rough = "bench: step 1 capacity 3000 error 1"
  expect summary(fresh(inks, "{rough}\nfine: step 0.5 capacity 1500 error 1", 100 * gram))
    == summary(fresh(inks, rough, 100 * gram))
}

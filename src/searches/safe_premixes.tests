// Which cup is made, when the balances have errors.
import ../quantity { gram }
import ./jobs { fresh, summary }
import ./small_jobs { Ink }

// Whether a pot of 200 g of gray is safe. The weights are in tenths of a gram, and every load may
// be off by half of one.
fn is_safe_gray(black: Ink, capacity: Int, ink: Int, dilution: Int, dose: Int) -> Bool {
  weights = [ink, ink * (dilution - 1), dose, 2_000 - dose]
  for heavy in 0..16 {
    truly = List.filled_by(4, at => {
      2 * weights[at] + weights[at].ceil_div(capacity) * if (heavy >> at) % 2 == 0 { -1 } else { 1 }
    })

    wanted = (truly[0] + truly[1]) * (truly[2] + truly[3]) * black.parts
    if (truly[0] * truly[2] * 10_000 - wanted).abs() * 100 > wanted * black.percent { return false }
  }

  true
}

// Tries every cup, from the lightest up. Returns its ink, its dilution and its dose.
fn lightest_gray(black: Ink, capacity: Int) -> (Int, Int, Int)? {
  for cup in 2..=100_000 {
    for dilution in [2, 5, 10, 20, 50, 100, 200, 500, 1_000, 2_000, 5_000] {
      dose = (2 * black.parts * dilution + 5) / 10
      if cup % dilution != 0 or not (0 < dose < 2_000) or 4 * cup < 5 * dose { continue }
      if is_safe_gray(black, capacity, cup / dilution, dilution, dose) {
        return (cup / dilution, dilution, dose)
      }
    }
  }

  none
}

test "no cup is lighter than the new one, or as light and stronger, and safe" {
  black = Ink { parts: each(1, 2, 3, 5, 7, 12), percent: each(2, 3, 5, 12) }
  capacity = each(700, 2_000, 50_000)
  inks = "black: {black.parts} within {black.percent}%\nbase: {10_000 - black.parts} within 5% base"
  job = fresh(inks, "b: step 0.1 capacity {capacity / 10} error 0.05", 200 * gram)
  (ink, dilution, dose) = try lightest_gray(black, capacity)
  tenths =
    [ink, ink * (dilution - 1), dose, 2_000 - dose].map(n => quantity.millionths(n * 100_000))
  expect summary(job) == "{tenths[0]} {tenths[1]} | {tenths[2]} | 0 {tenths[3]}"
}

test "a cup may be lighter on an exact balance than on a finer one" {
  scales = "bench: step 1 capacity 5000\nfine: step 0.1 capacity 300 error 0.05"
  job = fresh("black: 0.05 within 1%\nbase: 99.95 within 1% base", scales, 100 * gram)
  expect summary(job) == "1 19 | 1 | 0 99"
}

test "with errors, an ingredient is only premixed if no truer balance keeps it safe" {
  inks = "black: 2 within 1%\nbase: 98 within 1% base"
  rough = "rough: step 0.1 capacity 500 error 0.05"
  expect summary(fresh(inks, rough, 100 * gram)) == "10.1 40.4 | 10 | 0 90"
  expect summary(fresh(inks, "{rough}\nsmall: step 1 capacity 1 error 0.001", 100 * gram))
    == " |  | 2 98"
}

test "with errors and little base, a stronger cup comes before a larger batch" {
  scales = "b: step 0.1 capacity 500 error 0.05"
  enough = "black: 0.5 within 3%\nbase: 5.5 within 10% base\nred: 94 within 1%"
  expect summary(fresh(enough, scales, 100 * gram)) == "2.6 23.4 0 | 5 | 0 1 94"
  little = "black: 0.5 within 3%\nbase: 2.5 within 10% base\nred: 97 within 1%"
  expect summary(fresh(little, scales, 100 * gram)) == "5.4 21.6 0 | 2.5 | 0 0.5 97"
}

test "with errors and little base, only the last fraction of a step is premixed" {
  inks = "black: 2.5 within 1.5%\nbase: 1.5 within 3% base\nred: 96 within 1%"
  job = fresh(inks, "b: step 1 capacity 500 error 0.02", 100 * gram, 100 * gram)
  expect summary(job) == "2 2 0 | 1 | 2 1 96"
}

// How heavy cups are made to fit, on exact balances.
import ../plan { Job }
import ../quantity { gram }
import ./jobs { bench, fresh, limited, rescue, summary }

// A batch of 100 g that has this much black, and otherwise base.
fn with_black(grams: Str, percent: Int = 1) -> Job {
  black = quantity.read_weight(grams) else panic("not grams")
  base = quantity.millionths(100 * gram - black)
  fresh("black: {grams} within {percent}%\nbase: {base} within 2% base", bench, 100 * gram)
}

data Black { parts: Int, percent: Int }

// A cup of black, in whole grams, and the black that goes in beside its dose.
data BlackCup { ink: Int, dilution: Int, dose: Int, undiluted: Int }

// Sizes a cup for the dose that's closest to the black, which is in thousandths of the batch. It
// tries every dose, and returns none if none is within tolerance.
fn usual_cup(black: Black, total: Int, dilution: Int, undiluted: Int) -> BlackCup? {
  wanted = total * black.parts * dilution
  doses = List.filled_by(total - undiluted, less => total - undiluted - less)
  dose = try doses.min_by(each => (1_000 * (undiluted * dilution + each) - wanted).abs())
  off = (1_000 * (undiluted * dilution + dose) - wanted).abs()
  if off * 100 > wanted * black.percent { return none }

  var ink = 1
  while 4 * ink * dilution < 5 * dose { ink += 1 }
  BlackCup { ink, dilution, dose, undiluted }
}

fn cut_to(limit: Int, take cup: BlackCup) -> BlackCup? {
  while cup.ink * cup.dilution > limit { cup.ink -= 1 }
  if 10 * cup.dose <= 9 * cup.ink * cup.dilution { cup } else { none }
}

// Goes through the list in README.md, for one total. It returns the plan's summary.
fn black_plan(black: Black, total: Int, limit: Int) -> Text? {
  whole = (total * black.parts + 500) / 1_000
  if (1_000 * whole - total * black.parts).abs() * 100 <= total * black.parts * black.percent {
    return " |  | {whole} {total - whole}"
  }

  usual = try [10, 100, 1_000].filter_map(dilution => usual_cup(black, total, dilution, 0)).first()
  var found = cut_to(limit, usual)
  for undiluted in [0, total * black.parts / 1_000] {
    found = found
      else [2, 5, 10, 20, 50, 100, 200]
        .filter_map(dilution => cut_to(limit, try usual_cup(black, total, dilution, undiluted)))
        .min_by(cup => cup.ink * cup.dilution)
  }

  BlackCup { ink, dilution, dose, undiluted } = try found
  "{ink} {ink * (dilution - 1)} | {dose} | {undiluted} {total - dose - undiluted}"
}

test "a cup is cut down as far as its last tenth, and no further" {
  expect summary(limited(with_black("4.5"), 60)) == "6 54 | 45 | 0 55"
  expect summary(limited(with_black("4.5"), each(50, 59))) == "5 45 | 45 | 0 55"
  expect summary(limited(with_black("4.6"), 59)) == "6 24 | 23 | 0 77"
}

test "of the other strengths the lightest wins, and is cut down if it has to be" {
  expect summary(limited(with_black("4.5"), 49)) == "6 6 | 9 | 0 91"
  expect summary(limited(with_black("4.5"), 11)) == "5 5 | 9 | 0 91"
}

test "the last fraction of a step is only premixed if no cup for all of it fits" {
  expect summary(limited(with_black("4.6"), 30)) == "6 24 | 23 | 0 77"
  expect summary(limited(with_black("4.6"), 29)) == "1 4 | 3 | 4 93"
}

test "only the cups that can't be cut down change their strength" {
  inks = "a: 0.5 within 1%\nb: 1.8 within 1%\nc: 2.5 within 1%\nbase: 95.2 within 1% base"
  expect summary(limited(fresh(inks, bench, 100 * gram), 20))
    == "1 0 0 9, 0 2 0 18, 0 0 4 4 | 5 18 5 | 0 0 0 72"
}

test "two cups change together, where the base allows neither to change alone" {
  inks = "a: 2.4 within 5%\nb: 2.6 within 5%\nbase: 95 within 0% base"
  expect summary(limited(fresh(inks, bench, 100 * gram), 20)) == "4 0 4, 0 4 4 | 5 5 | 0 0 90"
}

test "a strength that puts the base out of tolerance is passed over" {
  inks = "black: 2.4 within 5%\nbase: 97.6 within 0.05% base"
  expect summary(limited(fresh(inks, bench, 100 * gram), 20)) == "3 12 | 12 | 0 88"
}

test "of two cups that weigh the same, the stronger wins" {
  // A 1 in 20 cup, cut down, would weigh 20 g too.
  expect summary(limited(with_black("4.9"), 25)) == "2 18 | 9 | 4 87"
}

test "a rescue whose cup can't fit grows, and only shrinks to keep within the maximum" {
  inks = "black: 0.007 within 5%\nred: 40 within 2%\nbase: 59.993 within 2% base"
  expect summary(rescue(inks, "red: 60.4")) == "1 0 999 | 11 | 0 0 80"
  expect summary(limited(rescue(inks, "red: 60.4"), 100)) == "1 0 99 | 2 | 0 49 161"
  expect summary(limited(rescue(inks, "red: 60.4", max: 200 * gram), 100)) == "1 0 99 | 1 | 0 0 87"
}

test "a cup takes the first way to fit that will do, at the least total that has one" {
  set_time_limit(120s)
  percent = each(5, 8)
  batch = each(100, 133)
  for parts in 1..=70 {
    inks = "black: {parts} within {percent}%\nbase: {1_000 - parts} within 5% base"
    for limit in [1, 2, 4, 5, 9, 10, 19, 20, 25, 39, 49, 50, 59, 99, 100] {
      var total = batch
      while black_plan(Black { parts, percent }, total, limit) is none { total += 1 }
      expect summary(limited(fresh(inks, bench, batch * gram), limit))
        == black_plan(Black { parts, percent }, total, limit)
    }
  }
}

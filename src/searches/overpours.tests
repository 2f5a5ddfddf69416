// How far a rescue grows, on exact balances.
import ../planner { NoPlan, solve }
import ../quantity { gram }
import ../weighed
import ./jobs { bench, fresh, gray, orange, rescue, rescue_with, summary, total_for }
import ./small_jobs { Few, Ink, can_be_weighed, file_of }

test "an overpour is brought back to its exact share" {
  expect summary(rescue(orange, "red: 30\nyellow: 30\nbase: 50")) == " |  | 0 15 25"
  expect summary(rescue(orange, "red: 30")) == " |  | 0 45 75"
  expect summary(rescue(orange, "red: 30\nyellow: 60")) == " |  | 10 0 100"
}

test "an overpour within tolerance doesn't make the rest grow" {
  expect summary(rescue(orange, "red: 21\nyellow: 30")) == " |  | 0 0 50"
  expect summary(rescue(orange, "red: 22\nyellow: 30")) == " |  | 0 0 50"
  expect summary(rescue(orange, "red: 21\nyellow: 30\nbase: 50")) == " |  | 0 0 0"
  expect summary(rescue(orange, "red: 42\nyellow: 60\nbase: 100")) == " |  | 0 0 0"
}

test "a reading needn't be a whole number of steps" {
  expect summary(rescue(orange, "red: 29.99")) == " |  | 0 45 75"
}

test "under a maximum, a rescue uses the tolerance" {
  expect summary(rescue(orange, "red: 30", max: 140 * gram)) == " |  | 0 41 66"
  expect solve(rescue(orange, "red: 30", max: 136 * gram)) fails NoPlan {
    smallest: some(137_000_000),
  }
}

test "a rescue doesn't grow far past the recipe's share when just short of it will do" {
  // The red is at its share of 110.1 g, but from 111 g to 182 g no whole grams of black fit.
  inks = "red: 40 within 0.5%\nyellow: 32.7 within 3%\nblack: 0.73 within 10%"
  expect summary(rescue(inks, "red: 60")) == " |  | 0 49 1"
}

test "a total with no room for an ingredient's whole steps is passed over" {
  // At 110 g the red needs 55 g, but only 50 g can be added.
  job = rescue("red: 1 within 0%\nbase: 1 within 50% base", "base: 60")
  expect summary(job) == " |  | 60 0"
}

test "a refusal advises the total that restores the recipe, if no smaller one is found" {
  // The search for the least total strides past this one, and then finds none.
  job = rescue("a: 1 within 50%\nb: 100002 within 0%", "a: 1", batch: gram, max: gram)
  expect solve(job) fails NoPlan { smallest: some(100_003_000_000) }
}

test "a pot that would need more than a tonne can't be rescued" {
  expect solve(rescue(gray, "black: 4000")) fails NoPlan { smallest: none }
}

test "an overpoured dose counts as color and as base" {
  job = rescue(gray, "[cup]\nblack: 1\nbase: 9\n[pot]\ncup: 6\nbase: 97")
  expect summary(job) == " | 0 | 0 97"
}

test "a rescue is refused only if no additions would do" (inks: [Ink; 3], poured: [Few; 3]) {
  pot = weighed.pot(poured.map(weight => weight * gram))
  var job = rescue_with(fresh(file_of(inks), bench, gram), pot)
  var smallest = poured[0] + poured[1] + poured[2]
  while not can_be_weighed(inks, [poured[0], poured[1], poured[2]], smallest) { smallest += 1 }

  job.max = smallest * gram
  expect total_for(job) == smallest * gram
  job.max -= 1
  expect solve(job) fails NoPlan { .. }
}

// It tries every small pot, since drawn ones seldom land just on the edge of a step or a tolerance.
test "with a base, a rescue never needs more ink than whole steps would" {
  color = Ink { parts: each(1, 2, 3), percent: each(0, 10, 30) }
  base = Ink { parts: each(1, 2, 5), percent: each(0, 10, 30) }
  batch = each(1, 4, 10)
  file = "a: {color.parts} within {color.percent}%\nb: {base.parts} within {base.percent}% base"
  for a in 0..=7 {
    for b in 0..=7 {
      var smallest = batch
      while not can_be_weighed([color, base], [a, b], smallest) { smallest += 1 }

      expect solve(
        rescue(file, "a: {a}\nb: {b}", batch: batch * gram, max: smallest * gram)
      ) succeeds
    }
  }
}

// A color of few steps can only be weighed at some totals, with wide gaps between them.
test "no total is a whole step closer than a rescue's to the overpour's exact share" {
  inks = [Ink { parts: 1, percent: each(0, 5, 20) }, Ink { parts: each(3, 7, 12), percent: 10 }]
  file = "a: 1 within {inks[0].percent}%\nb: {inks[1].parts} within 10%{each("", " base")}"
  all_parts = 1 + inks[1].parts
  for a in 0..=3 {
    for b in 2..=40 {
      job = rescue(file, "a: {a}\nb: {b}", batch: gram)
      if job.is_met_by(job.pot) { continue }

      at_share = max(a * all_parts * gram, (b * all_parts * gram).ceil_div(inks[1].parts))
      distance = (total_for(job) - at_share).abs()
      for total in a + b..=(at_share + distance) / gram {
        is_closer = (total * gram - at_share).abs() + gram <= distance
        expect not (is_closer and can_be_weighed(inks, [a, b], total))
      }
    }
  }
}

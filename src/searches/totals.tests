// Which total and which amounts a fresh plan gets, on exact balances.
import ../planner { NoPlan, solve }
import ../quantity { gram, max_weight }
import ./jobs { amounts, bench, fresh, total_for }
import ./small_jobs { Few, Ink, can_be_weighed, file_of }

const bench_and_fine = "bench: step 1 capacity 5000\nfine: step 0.01 capacity 200"

test "a recipe is scaled, and the largest amount takes up the rounding" {
  job = fresh("a: 1 within 5%\nb: 1 within 5%\nc: 4 within 5%", bench, 100 * gram)
  expect amounts(solve(job).direct) == "17 17 66"
}

test "an amount that's too heavy for the fine balance is rounded, if its tolerance allows" {
  loose = fresh("a: 1 within 1%\nb: 2 within 1%", bench_and_fine, 1000 * gram)
  expect amounts(solve(loose).direct) == "333 667"
  tight = fresh("a: 1 within 0.01%\nb: 2 within 0.01%", bench_and_fine, 1000 * gram)
  expect amounts(solve(tight).direct) == "333.33 666.67"
}

test "an amount is rounded to the larger balance's nearest step" {
  job = fresh("a: 2 within 1%\nb: 3 within 1%\nc: 4 within 1%", bench_and_fine, 1200 * gram)
  expect amounts(solve(job).direct) == "267 400 533"
}

test "the batch grows until it can be weighed, but not past the maximum" {
  thirds = "a: 1 within 0%\nb: 2 within 0%"
  expect amounts(solve(fresh(thirds, bench, 100 * gram, 102 * gram)).direct) == "34 68"
  expect solve(fresh(thirds, bench, 100 * gram, 102 * gram - 1)) fails NoPlan {
    smallest: some(102_000_000),
  }
}

test "a coarser balance is used when its step is the one that fits" {
  both = "a: step 0.2 capacity 9\nb: step 0.5 capacity 9"
  expect amounts(solve(fresh("a: 1 within 0%\nb: 1 within 0%", both, gram)).direct) == "0.5 0.5"
}

test "none of the first 10,000 totals is skipped" {
  job = fresh("a: 1 within 0%\nb: 9998 within 0%", bench, gram)
  expect amounts(solve(job).direct) == "1 9998"
}

test "the search ends when nothing up to a tonne works" {
  job = fresh("a: 0.000001 within 1%\nb: 999999999 within 1%", "a: step 0.000001 capacity 9", 1)
  expect solve(job) fails NoPlan { smallest: none }
}

test "doses that add up to many tonnes are refused, and don't overflow" {
  var inks = "base: 990508 within 1% base"
  for at in 0..12 { inks.add("\nink {at}: 791 within 0%") }
  expect solve(fresh(inks, "a: step 1000 capacity 5000", max_weight)) fails NoPlan {
    smallest: none,
  }
}

test "without a base, the batch is the smallest that can be weighed" (inks: [Ink; 3], batch: Few) {
  job = fresh(file_of(inks), bench, batch * gram)
  var smallest: Int = batch
  while not can_be_weighed(inks, [0, 0, 0], smallest) { smallest += 1 }
  expect total_for(job) == smallest * gram
}

// When an ingredient is premixed, and how, on exact balances.
import ../planner { NoPlan, solve }
import ../quantity { gram }
import ./jobs { bench, fresh, gray, rescue, summary }

test "an ingredient that can be weighed isn't premixed" {
  job = fresh("black: 1 within 5%\nbase: 99 within 1% base", bench, 100 * gram)
  expect summary(job) == " |  | 1 99"
}

test "a premix's base comes off the base that's weighed directly" {
  job = fresh("black: 0.3 within 0%\nbase: 99.7 within 0% base", bench, 100 * gram)
  expect summary(job) == "1 9 | 3 | 0 97"
}

test "each trace has its own premix, as strong as its tolerance allows" {
  inks = "black: 0.31 within 5%\nblue: 0.31 within 1%\nbase: 99.38 within 1% base"
  expect summary(fresh(inks, bench, 100 * gram)) == "1 0 9, 0 1 99 | 3 31 | 0 0 66"
}

test "a cup has more in it than the dose" {
  job = fresh("black: 2.5 within 1%\nbase: 97.5 within 1% base", bench, 100 * gram)
  expect summary(job) == "4 36 | 25 | 0 75"
}

test "with little base, only the last fraction of a step is premixed" {
  inks = "black: 2.5 within 1%\nbase: 1.5 within 1% base\nred: 96 within 1%"
  expect summary(fresh(inks, bench, 100 * gram)) == "1 1 0 | 1 | 2 1 96"
}

test "the last fraction of a step may be premixed at 1 in 5" {
  inks = "black: 2.2 within 1%\nbase: 1.8 within 1% base\nred: 96 within 1%"
  expect summary(fresh(inks, bench, 100 * gram)) == "1 4 0 | 1 | 2 1 96"
}

test "a premix may be 1 in a million, but its cup can't pass a tonne" {
  faint = "black: 0.000001 within 0%\nbase: 99.999999 within 1% base"
  expect summary(fresh(faint, bench, 100 * gram)) == "1 999999 | 1 | 0 99"

  coarse = fresh(faint, "bench: step 2 capacity 5000", 200 * gram, 210 * gram)
  expect solve(coarse) fails NoPlan { smallest: some(400_000_000) }
}

test "between two steps, the smaller total wins, and then the one with no premix" {
  inks = "black: 0.5 within 1%\nbase: 99.5 within 1% base"
  both = "a: step 0.2 capacity 200\nb: step 0.5 capacity 200"
  expect summary(fresh(inks, both, 99_800_000)) == "0.8 7.2 | 5 | 0 94.8"
  expect summary(fresh(inks, both, 100 * gram)) == " |  | 0.5 99.5"
}

test "a new premix isn't given an ingredient's name" {
  job = fresh("PREMIX 1: 0.3 within 1%\nbase: 99.7 within 1% base", bench, 100 * gram)
  expect solve(job).cups[0].name == "premix 2"
}

test "without a base, a trace needs a larger batch" {
  job = fresh("black: 0.1 within 0%\nred: 99.9 within 1%", bench, 100 * gram, 105 * gram)
  expect solve(job) fails NoPlan { smallest: some(1_000_000_000) }
}

test "a premix can't bring more base than the recipe has" {
  inks = "black: 0.1 within 0%\nbase: 0.1 within 0% base\nred: 99.8 within 1%"
  expect solve(fresh(inks, bench, 100 * gram, 105 * gram)) fails NoPlan {
    smallest: some(500_000_000),
  }
}

test "a rescue premixes a trace, under a name that's free" {
  job = rescue(gray, "[Premix 1]\nblack: 1\nbase: 2\n[pot]\nbase: 50")
  expect summary(job) == "1 9 | 0 3 | 0 47"
  expect solve(job).cups[0].name == "premix 2"
}

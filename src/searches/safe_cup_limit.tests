// How heavy cups are made to fit, when the balances have errors.
import random
import ../balances
import ../plan { Cup, Job, Plan }
import ../planner { solve }
import ../quantity { gram }
import ./jobs { balances_used, fresh, limited, summary, total_for }

fn on_rough(inks: Str, capacity: Int, error: Str, others: Str = "") -> Job {
  fresh(inks, "b: step 1 capacity {capacity} error {error}\n{others}", 100 * gram, 100 * gram)
}

// Some base, a red and a black of up to 5%, with a --cup that's a part of their heaviest usual one.
fn any_tight_job(edit rng: random.Rng) -> Job? {
  (base, black) = (50 * (1 + rng.below(18)), 1 + rng.below(50))
  percents = List.filled_by(3, _ => [1, 2, 5][rng.below(3)])
  inks =
    "base: {base} within {percents[0]}% base\nred: {1_000 - base - black} within {percents[1]}%"
      + "\nblack: {black} within {percents[2]}%"
  scales = "b: step 1 capacity 3000 error {["1", "0.5", "0.05"][rng.below(3)]}"
  job = fresh(inks, scales, (100 + rng.below(400)) * gram, 600 * gram)
  usual = solve(job) catch _ { return none }
  heaviest = try usual.cups.map(cup => cup.premix().made() / gram).max()
  limited(job, max(heaviest * (20 + rng.below(80)) / 100, 1))
}

// Returns the usual plan for exactly this total, if there is one.
fn usual_plan_at(job: Job, total: Int) -> Plan? {
  solve(Job { ..job, batch: total, max: total, cup: none }) catch _ { none }
}

// Whether any whole grams of red and base make a safe batch, beside a cup for all of the black. The
// cup is the heaviest of its dilution up to `most` grams, and so the truest, since it has two
// loads.
fn has_safe_cup(job: Job, dilution: Int, most: Int, is_cut: Bool) -> Bool {
  (total, ink) = (job.batch / gram, most / dilution)
  parts = job.recipe.ingredients.map(each => each.parts / 1_000_000)
  dose = (total * parts[2] * dilution + 500) / 1_000
  has_spare = if is_cut { 9 * ink * dilution >= 10 * dose } else { 4 * ink * dilution >= 5 * dose }
  if dose == 0 or not has_spare { return false }

  for red in total * parts[1] * 95 / 100_000..=min(total * parts[1] * 105 / 100_000, total - dose) {
    [in_cup, doses, direct] = [
      [ink * (dilution - 1), 0, ink],
      [dose, 0, 0],
      [total - dose - red, red, 0],
    ].map(weights => weights.map(weight => balances.loads(weight * gram, job.balances[0])))
      else panic("there are three")
    tried = Plan { cups: [Cup { name: "cup", loads: in_cup }], doses: doses[..1], direct }
    if job.is_met_by(tried.carried_out(job.pot)) { return true }
  }

  false
}

fn dilution_of(made: Plan) -> Int {
  cup = made.cups[0].premix()
  cup.made() / cup.weights[2].shown
}

test "with errors, a cup is only cut down if the pot stays safe" {
  loose = on_rough("black: 5.4 within 3%\nbase: 94.6 within 2% base", 50, "0.05")
  expect summary(limited(loose, 69)) == "6 54 | 54 | 0 46"
  tight = on_rough("black: 5.4 within 1%\nbase: 94.6 within 2% base", 50, "0.05")
  expect summary(tight) == "7 63 | 54 | 0 46"
  expect summary(limited(tight, 69)) == "7 28 | 27 | 0 73"
}

test "with errors, one cup may be cut down while another changes its strength" {
  job = on_rough("a: 4.8 within 3%\nb: 4.4 within 2%\nbase: 90.8 within 2% base", 50, "0.03")
  expect summary(job) == "6 0 54, 0 6 54 | 48 44 | 0 0 8"
  expect summary(limited(job, 59)) == "6 0 24, 0 5 45 | 24 44 | 0 0 32"
}

test "with errors, a cup that fits stays, although a lighter one would be safe" {
  inks = "a: 0.5 within 20%\nb: 3.4 within 1%\nbase: 96.1 within 2% base"
  job = on_rough(inks, 50, "0.04")
  expect summary(job) == "1 0 9, 0 5 45 | 5 34 | 0 0 61"
  expect summary(limited(job, 49)) == "1 0 9, 0 6 24 | 5 17 | 0 0 78"
}

test "with errors, the last fraction of a step is premixed if no other cup is safe and fits" {
  job = on_rough("black: 5.4 within 1%\nbase: 94.6 within 2% base", 50, "0.02")
  expect summary(limited(job, 20)) == "1 4 | 2 | 5 93"
}

test "amounts move to a truer balance for a cup that's cut down, sooner than the batch grows" {
  inks = "black: 0.9 within 3%\nbase: 99.1 within 2% base"
  job = on_rough(inks, 50, "0.02", "c: step 1 capacity 500 error 1")
  expect summary(job) == "2 18 | 9 | 0 91" and balances_used(job) == ", 1 c"
  expect summary(limited(job, 19)) == "1 9 | 9 | 0 91"
  expect balances_used(limited(job, 19)) == ", 1 b + 1 b"
}

test "with errors, two cups share the room that the base has" {
  inks = "base: 200 within 2% base\nred: 722 within 2%\na: 40 within 3%\nb: 38 within 3%"
  job = fresh(inks, "b: step 1 capacity 3000 error 1", 539 * gram, 539 * gram)
  expect summary(limited(job, 1_849)) == "660 0 165 0, 897 0 0 897 | 108 41 | 0 390 0 0"
}

test "with errors, a batch never grows past a total whose usual cups fit" {
  set_time_limit(120s)
  var rng = random.new(each(0..4)), grown = 0
  for _ in 0..100 {
    job = any_tight_job(edit rng) else continue
    total = total_for(job) catch _ { job.max + gram }
    if total > job.batch { grown += 1 }
    for passed in max(job.batch, total - 30 * gram)..total by gram {
      usual = usual_plan_at(job, passed) else continue
      expect not usual.fits_cups(job)
    }
  }

  expect grown >= 10
}

test "with errors, another strength is the lightest cup that leaves the whole pot safe" {
  set_time_limit(120s)
  dilutions = [2, 5, 10, 20, 50, 100, 200, 500, 1_000]
  var rng = random.new(each(0..4)), changed = 0
  for _ in 0..500 {
    drawn = any_tight_job(edit rng) else continue
    unlimited = solve(Job { ..drawn, cup: none })
    total = unlimited.carried_out(drawn.pot).total()
    job = Job { ..drawn, batch: total, max: total }
    limit = (try job.cup) / gram
    if unlimited.cups.size > 1 or unlimited.cups[0].loads[2].is_empty() or limit > 3_000 {
      continue
    }

    safe = dilutions.filter(dilution => has_safe_cup(job, dilution, limit, true))
    if safe.is_empty() { continue }

    // Cutting the usual cup down comes first, and only that keeps its strength and its dose.
    fitted = solve(job)
    if safe == [dilution_of(unlimited)] { continue }
    if (dilution_of(fitted), fitted.doses) == (dilution_of(unlimited), unlimited.doses) { continue }

    changed += 1
    lighter = fitted.cups[0].premix().made() / gram - 1
    expect fitted.direct[2].is_empty()
    expect not dilutions.any(dilution => has_safe_cup(job, dilution, lighter, false))
  }

  expect changed >= 3
}

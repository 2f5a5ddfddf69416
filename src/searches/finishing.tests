// Finishing a pot at the batch, with no new cup.
import random
import ../balances
import ../plan { Job, Loads, Plan }
import ../planner { solve }
import ../pot { Pot }
import ../quantity { gram, max_weight }
import ./jobs { bench, fresh, limited, rescue, rescue_with }
import ./small_jobs { any_ink, file_of }

// Returns the pot with all of a plan's cups made, and the lines whose bits are set in `done`.
fn after_lines(job: Job, planned: Plan, done: Int) -> Pot {
  var line = 0
  begun = (planned.direct + planned.doses).map(loads => {
    loads.filter(_ => {
      line += 1
      (done >> (line - 1)) % 2 == 1
    })
  })

  inks = planned.direct.size
  Plan { cups: planned.cups, direct: begun[..inks], doses: begun[inks..] }.carried_out(job.pot)
}

// Tries every way of adding some grams from the pot's cups and its ingredients, in that order.
fn can_be_finished(job: Job, grams: Int, chosen: List<Loads> = []) -> Bool {
  cups = job.pot.premixes.size
  if chosen.size == cups + job.recipe.ingredients.size {
    finished = Plan { cups: [], doses: chosen[..cups], direct: chosen[cups..] }.carried_out(job.pot)
    return job.is_met_by(finished) and finished.leaves_dregs(job.pot)
  }

  is_last = chosen.size + 1 == cups + job.recipe.ingredients.size
  for next in (if is_last { grams } else { 0 })..=grams {
    if can_be_finished(job, grams - next, chosen + [balances.loads(next * gram, job.balances[0])]) {
      return true
    }
  }

  false
}

test "whichever of a plan's lines are poured, the pot is finished with no new cup" {
  set_time_limit(120s)
  inks = each(
    "base: 55 within 2% base\na: 38 within 1%\nb: 6.985 within 1%\nc: 0.015 within 2%",
    "base: 70 within 2% base\na: 20 within 1%\nb: 2.5 within 5%",
  )
  scales = each(
    bench,
    "bench: step 1 capacity 3000 error 1\nfine: step 0.1 capacity 300 error 0.05",
    "a: step 0.3 capacity 15 error 0.015\nb: step 1 capacity 50 error 0.05",
  )
  cup = each(1_000_000, 500)
  for batch in [50, 150, 200, 250, 900] {
    job = limited(fresh(inks, scales, batch * gram, batch * gram), cup)
    planned = solve(job) catch _ { continue }
    lines = (planned.direct + planned.doses).sum(loads => loads.size)
    for done in 0..Int(2).pow(min(lines, 6)) {
      begun = rescue_with(job, after_lines(job, planned, done))
      expect solve(begun).cups.is_empty()
        and solve(Job { ..begun, max: max_weight }).cups.is_empty()
    }
  }
}

// The cups have any of the inks, and the pot is 9 g short of the batch.
test "a small rescue makes a new cup, or is refused, only if nothing finishes the pot" {
  set_time_limit(120s)
  var rng = random.new(each(0..4)), finished = 0
  for _ in 0..100 {
    inks = [any_ink(edit rng), any_ink(edit rng), any_ink(edit rng)]
    var file = ""
    for cup in 0..2 {
      file.add("[cup {cup}]\nink {rng.below(2)}: 2 on b\n")
      for at in 0..3 { file.add("ink {at}: {rng.below(2) * rng.below(8)} on b\n") }
    }

    file.add("[pot]\ncup 0: {rng.below(2)} on b\n")
    for at, ink in inks { file.add("ink {at}: {rng.below(1 + ink.parts / 2)} on b\n") }

    scales = "b: step 1 capacity {7 + rng.below(9)} error 0.{(3 * rng.below(4)).zero_pad(2)}"
    var job = rescue("{file_of(inks)} base", file, scales)
    job.batch = job.pot.total() + 9 * gram
    if not can_be_finished(job, 9) { continue }

    finished += 1
    expect solve(job).cups.is_empty()
    expect solve(Job { ..job, max: job.batch }).cups.is_empty()
  }

  expect finished >= 20
}

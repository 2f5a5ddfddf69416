// Builds jobs for the planner, and describes its plans.
import ../balances
import ../plan { Job, Loads }
import ../planner { solve }
import ../pot { Pot }
import ../quantity { gram, max_weight }
import ../readings
import ../recipe

pub const bench = "bench: step 1 capacity 5000"
pub const orange = "red: 20 within 10%\nyellow: 30 within 10%\nbase: 50 within 10% base"
pub const gray = "black: 0.3 within 1%\nbase: 99.7 within 1% base"

pub fn fresh(recipe_file: Str, balances_file: Str, batch: Int, max: Int = max_weight) -> Job {
  wanted = recipe.parse(recipe_file)
  Job {
    recipe: wanted,
    balances: balances.parse(balances_file),
    pot: Pot.empty(wanted),
    batch,
    max,
  }
}

// Builds a rescue as main does. Every rescue in the tests comes from here.
pub fn rescue_with(job: Job, pot: Pot) -> Job { Job { ..job, pot, is_rescue: true } }

pub fn rescue(
  recipe_file: Str,
  readings_file: Str,
  scales: Str = bench,
  batch: Int = 100 * gram,
  max: Int = max_weight,
) -> Job {
  job = fresh(recipe_file, scales, batch, max)
  rescue_with(job, readings.parse(readings_file, job.recipe, job.balances))
}

pub fn limited(job: Job, grams: Int) -> Job { Job { ..job, cup: grams * gram } }

pub fn amounts(loads: [Loads]) -> Text {
  loads.map(each => quantity.millionths(plan.amount_of(each).shown)).join(" ")
}

// Describes a plan as "each cup | the doses | the direct amounts".
pub fn summary(job: Job) -> Text {
  solved = solve(job)
  cups = solved.cups.map(cup => amounts(cup.loads)).join(", ")
  "{cups} | {amounts(solved.doses)} | {amounts(solved.direct)}"
}

// Names the balance of each load that goes straight into the pot.
pub fn balances_used(job: Job) -> Text {
  solve(job).direct
    .map(loads => loads.map(load => "{load.times} {load.balance.name}").join(" + "))
    .join(", ")
}

pub fn total_for(job: Job) -> Int { solve(job).carried_out(job.pot).total() }

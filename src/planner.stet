// Searches for a total at which the job can be weighed.
import ./balances { Balance }
import ./fit { Target }
import ./plan { Job, Loads, Plan }
import ./quantity { Weight, max_weight }
import ./recipe { Span }

// No plan was found within the job's maximum. `smallest` is a larger total that has one.
pub data NoPlan { smallest: Weight? }

data Found { total: Weight, plan: Plan }

pub fn solve(job: Job) -> Plan {
  claim if succeeds { result.carried_out(job.pot).matches(job.recipe) }
  claim if succeeds { job.batch <= result.carried_out(job.pot).total() <= job.max }
  claim if succeeds {
    every premix in result.carried_out(job.pot).premixes { premix.drawn <= premix.made() }
  }

  plan = propose(job)
  if not job.is_met_by(plan.carried_out(job.pot)) { panic("the plan doesn't meet the job") }
  plan
}

fn propose(job: Job) -> Plan {
  found = search(job, job.batch) else fail NoPlan { smallest: none }
  if found.total > job.max { fail NoPlan { smallest: found.total } }
  found.plan
}

// Returns a plan for the first total that has one, from `start` up.
fn search(job: Job, start: Weight) -> Found? {
  found = balances.finest(job.balances).filter_map(fine => search_on(fine, job, start))
  found.min_by(each => each.total)
}

fn search_on(fine: Balance, job: Job, start: Weight) -> Found? {
  contents = List.filled_by(job.recipe.ingredients.size, at => job.pot.content(at))
  poured = job.pot.total()
  first = (start - poured).ceil_div(fine.step)
  var extra = 0
  loop {
    steps = first + extra
    total = try Weight.of(poured + steps * fine.step)
    target = Target { total, aim: total, fine }
    if attempt(job, contents, target, steps) is some(plan) { return Found { total, plan } }
    extra += stride(extra)
  }
}

// The search tries each of the first 10,000 steps, and then only counts with four significant
// digits. So it tries fewer than 100,000 totals, however fine the balance is.
fn stride(extra: Int) -> Int {
  var size = 1
  while extra / size >= 10_000 { size *= 10 }
  size
}

fn attempt(job: Job, contents: [Span], target: Target, steps: Int) -> Plan? {
  shares = try target.share_out(job, contents, steps)
  Plan { cups: [], doses: [], direct: shares.map(share => weigh(share, target.fine, job)) }
}

fn weigh(steps: Int, fine: Balance, job: Job) -> Loads {
  balances.weigh(steps * fine.step, fine, job.balances)
}

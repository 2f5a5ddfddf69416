// Runs the searches in their order, and checks the plan that they propose.
import ./attempts { Counting }
import ./balances
import ./downsizing
import ./exact
import ./finishing
import ./plan { Job, Plan }
import ./problem { Problem }
import ./quantity { Weight }
import ./totals
import ./truth

// No plan was found within the job's maximum. `smallest` is a larger total that has one.
pub data NoPlan { smallest: Weight? }

// The searches aren't proved right, so what the printer is promised rests on the check here.
pub fn solve(job: Job) -> Plan {
  claim if succeeds { result.carried_out(job.pot).matches(job.recipe) }
  claim if succeeds { exact.is_on_color(result.carried_out(job.pot), job.recipe) }
  claim if succeeds and job.balances.any(balance => balance.error > 0) {
    truth.is_safe(result.carried_out(job.pot), job.recipe)
  }

  claim if succeeds {
    job.batch <= exact.weight(result.carried_out(job.pot)) <= job.max
  }

  claim if succeeds { exact.overdraws_no_cup(result.carried_out(job.pot)) }
  claim if succeeds { exact.scrapes_no_cup(job.pot, result.carried_out(job.pot)) }
  claim if succeeds { result.uses_only(job.balances) }
  claim if succeeds and job.cup is some(limit) { result.makes_no_cup_over(limit) }

  plan = propose(job)
  finished = plan.carried_out(job.pot)
  if not job.is_met_by(finished) { panic("the plan doesn't meet the job") }
  if not finished.leaves_dregs(job.pot) { panic("the plan asks for the last tenth of a cup") }
  if not plan.fits_cups(job) { panic("the plan asks for a cup that's too heavy") }
  plan
}

fn propose(job: Job) -> Plan {
  claim if succeeds { result.uses_only(job.balances) }

  if job.is_met_by(job.pot) { return Plan.nothing(job.pot) }

  // 1. The usual plan comes first, so that a limit on cups changes no sheet whose cups fit anyway.
  problem = Problem.of(job)
  usual = totals.usual_plan(problem)

  // 2. A rescue is finished at the batch, sooner than make a new cup or refuse.
  needs_no_cup = usual is some(known) and known.total() <= job.max and known.plan.cups.is_empty()
  if job.is_rescue and not needs_no_cup and finishing.at_batch(problem) is some(plan) {
    return plan
  }

  var found = usual else fail NoPlan { smallest: none }
  if job.cup is not none {
    // 3. The usual plan's heavy cups are made to fit, at the same total.
    counting: Counting = if balances.have_errors(job.balances) { :with_errors } else { :as_shown }
    if found.total() <= job.max and downsizing.fit_cups(problem, counting, found) is some(fitted) {
      return fitted.plan
    }

    // 4. Only then does the batch grow for its cups.
    found = totals.grown_plan(problem) else fail NoPlan { smallest: none }
  }

  // The advice comes from the last search alone, which finds the same totals whatever the maximum
  // is, so taking the advice gives a plan.
  if found.total() > job.max { fail NoPlan { smallest: found.total() } }
  found.plan
}

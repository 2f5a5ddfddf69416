// Finishes a pot at exactly the batch, with no new cup.
import ./attempts { Counting }
import ./balances { Balance }
import ./downsizing
import ./easing
import ./fit { Target }
import ./loading
import ./plan { Job, Plan }
import ./pot { Pot }
import ./problem { Problem }
import ./quantity { picograms_per_microgram }
import ./resuming
import ./rooms { Purity, foreign, pure }
import ./trial { Trial }

// Nearly every pot is settled in a few dozen looks, but the ways to combine many cups are endless.
const max_looks = 20_000

// Returns the usual plan for that total, the rest of the plan that the printer began, or else any
// other.
pub fn at_batch(problem: Problem) -> Plan? {
  claim if result is some(plan) { plan.uses_only(problem.job.balances) }

  job = problem.job
  if job.pot.total() >= job.batch { return none }

  for plan in plans_at_batch(problem.without_cup_limit()) {
    if finishes(plan, job) { return plan }
  }

  for fresh in plans_at_batch(Problem.of(Job { ..job, pot: Pot.empty(job.recipe) })) {
    rest = resuming.rest_of(fresh, job) else continue
    if finishes(rest, job) { return rest }
  }

  for step_balance in balances.finest_or_truer(job.balances) {
    target = batch_target(job, step_balance) else continue
    truest = any_finish(problem, target) else continue
    return easing.eased(truest, easing.places(truest), step_balance, job)
  }

  none
}

fn finishes(plan: Plan, job: Job) -> Bool {
  plan.cups.is_empty() and job.is_met_by(plan.carried_out(job.pot))
}

fn batch_target(job: Job, step_balance: Balance) -> Target? {
  claim if result is some(target) { target.step_balance == step_balance }

  added = job.batch - job.pot.total()
  if added % step_balance.step != 0 { return none }
  Target { total: job.batch, steps: added / step_balance.step, aim: job.batch, step_balance }
}

// Lists every plan that a search could choose for exactly the batch. Some may not be safe.
fn plans_at_batch(problem: Problem) -> List<Plan> {
  claim every plan in result { plan.uses_only(problem.job.balances) }

  job = problem.job
  var countings: List<Counting> = [:as_shown], plans = List<Plan>()
  if balances.have_errors(job.balances) { countings.push(:with_errors) }

  for counting in countings {
    for step_balance in attempts.step_balances(job, counting) {
      target = batch_target(job, step_balance) else continue
      usual = attempts.usual_at(problem, counting, target) else continue
      for fitting in countings {
        found = downsizing.fit_cups(problem, fitting, usual) else continue
        plans.push_unique(found.plan)
      }
    }
  }

  plans
}

data StepRange { least: Int, most: Int }

// The ranges are for each of the pot's cups, and then for each ingredient. So are an ingredient's
// purities, which say how much of each pour may truly be that ingredient.
data FinishSearch { trial: Trial, purities: List<List<Purity>> }

fn FinishSearch.of(problem: Problem, target: Target) -> FinishSearch {
  count = problem.contents.size
  FinishSearch {
    trial: Trial.hopeful(problem, target),
    purities: List.filled_by(count, at => {
      problem.purities.map(cup => cup[at])
        + List.filled_by(count, poured => if poured == at { pure } else { foreign })
    }),
  }
}

// Looks through all the ways to fill the pot, each weighed in the truest way. Each earlier cup and
// each ingredient gets a range of steps. It narrows the ranges to what could be safe, and then
// splits one, until each is a single count. It draws on as few cups as it can, and keeps close to
// the recipe.
fn any_finish(problem: Problem, target: Target) -> Plan? {
  proved require problem.job.balances.has(target.step_balance)
  claim if result is some(plan) { plan.uses_only(problem.job.balances) }

  (job, steps) = (problem.job, target.steps)
  search = FinishSearch.of(problem, target)
  doses = job.pot.premixes.map(cup => StepRange {
    least: 0,
    most: min(cup.usable() / target.step(), steps),
  })

  direct = List.filled(problem.contents.size, StepRange { least: 0, most: steps })
  var waiting: List<List<StepRange>> = [doses + direct]
  for _ in 0..max_looks {
    wider = try waiting.pop()
    ranges = search.narrowed(wider) else continue
    if ranges != wider {
      waiting.push(ranges)
    } else if search.next_to_split(ranges) is some(pour) {
      for piece in reverse search.pieces(ranges, pour) {
        var next = copy ranges
        next[pour] = piece
        waiting.push(next)
      }
    } else {
      plan = truest_plan(ranges, target.step_balance, job)
      if finishes(plan, job) { return plan }
    }
  }

  none
}

// Each range has to be a single count by now.
fn truest_plan(ranges: [StepRange], step_balance: Balance, job: Job) -> Plan {
  proved require job.balances.has(step_balance)
  claim result.uses_only(job.balances)

  pours = ranges.map(
    range => loading.loads_for(range.least * step_balance.step, step_balance, :least_error, job)
  )
  cups = job.pot.premixes.size
  Plan { cups: [], doses: pours[..cups], direct: pours[cups..] }
}

// Leaves out the steps that can't be safe, whatever the other pours are. Each pour counts with the
// least error of any amount in its range.
fn FinishSearch.narrowed(self, take ranges: List<StepRange>) -> List<StepRange>? {
  target = @trial.target
  (step, steps) = (F64(target.step()), F64(target.steps))
  spreads = ranges.map(range => @trial.least_spread(range.least, range.most))
  for at, purities in @purities {
    var room = @trial.room(at)
    for pour, purity in purities { room = room.after(0, spreads[pour], purity) }

    try keep_to(edit ranges, room.most / step, pour => purities[pour].most)
    try keep_to(edit ranges, -room.least / step, pour => -purities[pour].least)

    // All that's added and isn't base has to fit too, which ties the doses to each other.
    if at == @trial.problem.job.recipe.base {
      try keep_to(edit ranges, steps - room.least / step, pour => 1.0 - purities[pour].least)
      try keep_to(edit ranges, room.most / step - steps, pour => purities[pour].most - 1.0)
    }
  }

  try keep_to(edit ranges, steps, _ => 1.0)
  try keep_to(edit ranges, -steps, _ => -1.0)
  ranges
}

// Narrows the ranges so that the sum of each pour's steps times its factor can be at most `limit`.
// Returns none if it can't.
fn keep_to(edit ranges: List<StepRange>, limit: F64, factor: fn(Size) -> F64) -> ()? {
  var spare = limit + limit.abs() * rooms.rounding
  for pour, range in ranges {
    lowest = min(F64(range.least) * factor(pour), F64(range.most) * factor(pour))
    spare += lowest.abs() * rooms.rounding - lowest
  }

  if spare < 0.0 { return none }

  for pour, edit range in ranges {
    each_step = factor(pour)
    if F64(range.most - range.least) * each_step.abs() <= spare { continue }
    width = (spare / each_step.abs()).floor().to_int() else panic("it's narrower than the range")
    if each_step > 0.0 {
      range.most = range.least + width
    } else {
      range.least = range.most - width
    }
  }

  ()
}

// The doses go first, and then the small additions, so that the largest takes up the rounding.
fn FinishSearch.next_to_split(self, ranges: [StepRange]) -> Size? {
  List
    .filled_by(ranges.size, pour => pour)
    .filter(pour => ranges[pour].least < ranges[pour].most)
    .min_by(pour => (not @is_dose(pour), ranges[pour].most))
}

fn FinishSearch.is_dose(self, pour: Size) -> Bool { pour < @trial.problem.job.pot.premixes.size }

// Splits a pour's range, and lists the pieces from the best to the worst.
fn FinishSearch.pieces(self, ranges: [StepRange], pour: Size) -> List<StepRange> {
  StepRange { least, most } = ranges[pour]
  wanted = if @is_dose(pour) and least == 0 { 0 } else { @closest(ranges, pour) }
  middle = least + (most - least) / 2
  (lower, upper) = (StepRange { least, most: middle }, StepRange { least: middle + 1, most })
  if wanted < least { return [lower, upper] }
  if wanted > most { return [upper, lower] }

  [
    StepRange { least: wanted, most: wanted },
    StepRange { least, most: wanted - 1 },
    StepRange { least: wanted + 1, most },
  ].filter(piece => piece.least <= piece.most)
}

// Returns the steps of a pour that bring the first of its ingredients up to the recipe.
fn FinishSearch.closest(self, ranges: [StepRange], pour: Size) -> Int {
  target = @trial.target
  var steps = F64(target.steps)
  for at, purities in @purities {
    if purities[pour].most == 0.0 { continue }
    lacking = @trial.problem.job.recipe.ideal(at, target.total) - @trial.problem.contents[at].low
    var left = F64(lacking) / F64(picograms_per_microgram) / F64(target.step())
    for other, purity in purities {
      if other != pour { left -= F64(ranges[other].least) * purity.middle() }
    }

    steps = min(steps, max(left, 0.0) / purities[pour].middle())
  }

  steps.round().to_int() else panic("it's within the target's steps")
}

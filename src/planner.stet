// Searches for a total at which the job can be weighed.
import unicode
import ./balances { Balance }
import ./exact
import ./fit { Target }
import ./plan { Cup, Job, Loads, Plan, all_on }
import ./premixing { Dose, Style }
import ./quantity { Weight, max_weight }
import ./recipe { Span }
import ./rescue { Start }

// No plan was found within the job's maximum. `smallest` is a larger total that has one.
pub data NoPlan { smallest: Weight? }

data Found { total: Weight, plan: Plan }

pub fn solve(job: Job) -> Plan {
  claim if succeeds { result.carried_out(job.pot).matches(job.recipe) }
  claim if succeeds { exact.is_on_color(result.carried_out(job.pot), job.recipe) }
  claim if succeeds {
    job.batch <= exact.weight(result.carried_out(job.pot)) <= job.max
  }

  claim if succeeds { exact.overdraws_no_cup(result.carried_out(job.pot)) }
  claim if succeeds { exact.scrapes_no_cup(job.pot, result.carried_out(job.pot)) }
  claim if succeeds { result.uses_only(job.balances) }

  plan = propose(job)
  finished = plan.carried_out(job.pot)
  if not job.is_met_by(finished) { panic("the plan doesn't meet the job") }
  if not finished.leaves_dregs(job.pot) { panic("the plan asks for the last tenth of a cup") }
  plan
}

// Aims at the recipe itself. If that takes too much ink, it settles for the least that's within
// tolerance.
fn propose(job: Job) -> Plan {
  claim if succeeds { result.uses_only(job.balances) }

  if job.is_met_by(job.pot) { return Plan.nothing(job.pot) }

  contents = List.filled_by(job.recipe.ingredients.size, at => job.pot.content(at))
  var too_large = List<Weight>()
  for start in [rescue.to_restore(job, contents), rescue.to_tolerate(job, contents)] {
    found = search(job, contents, start) else continue
    if not job.is_safe(found.plan.carried_out(job.pot)) { continue }
    if found.total <= job.max { return found.plan }
    too_large.push(found.total)
  }

  // Each search skips some totals, so either may have found the smaller.
  fail NoPlan { smallest: too_large.min() }
}

// Returns a plan for the total that's closest to `start`, of those that have one.
fn search(job: Job, contents: [Span], start: Start?) -> Found? {
  claim if result is some(found) { found.plan.uses_only(job.balances) }

  from = try start
  found = balances.finest(job.balances).filter_map(fine => search_on(fine, job, contents, from))
  found.min_by(each => ((each.total - from.total).abs(), each.plan.cups.size))
}

fn search_on(fine: Balance, job: Job, contents: [Span], start: Start) -> Found? {
  proved require job.balances.has(fine)
  claim if result is some(found) { found.plan.uses_only(job.balances) }

  poured = job.pot.total()
  first = (start.total - poured).ceil_div(fine.step)
  var extra = 0
  loop {
    // It looks below the start too, since the next total above that works may be far larger.
    for steps in [first + extra, first - 1 - extra] {
      if poured + steps * fine.step < max(job.batch, poured) { continue }
      total = try Weight.of(poured + steps * fine.step)
      target = Target { total, steps, aim: total - start.surplus, fine }
      for style in Style.all {
        if attempt(job, contents, target, style) is some(plan) { return Found { total, plan } }
      }
    }

    extra += stride(extra)
  }
}

// The search tries each of the first 10,000 steps, and then only counts with four significant
// digits. So it tries fewer than 100,000 totals each way, however fine the balance is.
fn stride(extra: Int) -> Int {
  var size = 1
  while extra / size >= 10_000 { size *= 10 }
  size
}

fn attempt(job: Job, contents: [Span], target: Target, style: Style) -> Plan? {
  proved require job.balances.has(target.fine)
  claim if result is some(plan) { plan.uses_only(job.balances) }

  mix = try premixing.choose(job, target, style, contents)
  fine = target.fine
  var plan = Plan.nothing(job.pot)
  plan.direct = mix.direct.map(steps => weigh(steps * fine.step, fine, job))
  for dose in mix.doses {
    loads = weigh(dose.steps * fine.step, fine, job)
    if dose.cup is some(cup) {
      plan.doses[cup] = loads
    } else {
      plan.cups.push(cup_for(dose, unused_name(job, plan), fine, job))
      plan.doses.push(loads)
    }
  }

  plan
}

// Names a new premix, so that it can't be taken for anything else in the next readings.
fn unused_name(job: Job, plan: Plan) -> Text {
  var taken = Set<Text>()
  for ingredient in job.recipe.ingredients { taken.add(unicode.name_key(ingredient.name)) }
  for premix in job.pot.premixes { taken.add(unicode.name_key(premix.name)) }
  for cup in plan.cups { taken.add(cup.name) }

  var number = 1
  while taken.has("premix {number}") { number += 1 }
  "premix {number}"
}

fn cup_for(dose: Dose, name: Str, fine: Balance, job: Job) -> Cup {
  proved require job.balances.has(fine)
  claim all_on(result.loads, job.balances)

  base = premixing.base_of(job)
  var loads = List.filled(job.recipe.ingredients.size, Loads())
  loads[dose.ingredient] = weigh(dose.strength.ink, fine, job)
  loads[base] = weigh(dose.strength.whole - dose.strength.ink, fine, job)
  Cup { name, loads }
}

fn weigh(amount: Weight, fine: Balance, job: Job) -> Loads {
  proved require job.balances.has(fine)
  claim every weighing in result { job.balances.has(weighing.balance) }

  balances.weigh(amount, fine, job.balances)
}

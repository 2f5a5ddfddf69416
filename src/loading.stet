// Turns a mix, which counts in steps, into loads on the studio's balances.
import unicode
import ./balances { Balance }
import ./plan { Cup, Job, Loads, Plan, all_on }
import ./premixing { Dose, Mix }
import ./quantity { Weight }
import ./splits

// How an amount is split into loads.
pub type Way = fewest_loads | least_error

pub fn plan_for(mix: Mix, step_balance: Balance, way: Way, job: Job) -> Plan {
  proved require job.balances.has(step_balance)
  claim result.uses_only(job.balances)

  var plan = Plan.nothing(job.pot)
  plan.direct =
    mix.direct.map(steps => loads_for(steps * step_balance.step, step_balance, way, job))
  for dose in mix.doses {
    loads = loads_for(dose.steps * step_balance.step, step_balance, way, job)
    if dose.cup is some(cup) {
      plan.doses[cup] = loads
    } else {
      plan.cups.push(cup_for(dose, unused_name(job, plan), step_balance, way, job))
      plan.doses.push(loads)
    }
  }

  plan
}

// Names a new premix, so that it can't be taken for anything else in the next readings.
fn unused_name(job: Job, plan: Plan) -> Text {
  var taken = Set<Text>()
  for ingredient in job.recipe.ingredients { taken.add(unicode.name_key(ingredient.name)) }
  for premix in job.pot.premixes { taken.add(unicode.name_key(premix.name)) }
  for cup in plan.cups { taken.add(cup.name) }

  var number = 1
  while taken.has("premix {number}") { number += 1 }
  "premix {number}"
}

pub fn cup_for(dose: Dose, name: Str, step_balance: Balance, way: Way, job: Job) -> Cup {
  proved require job.balances.has(step_balance)
  claim all_on(result.loads, job.balances)

  base = premixing.base_of(job)
  var loads = List.filled(job.recipe.ingredients.size, Loads())
  loads[dose.ingredient] = loads_for(dose.strength.ink, step_balance, way, job)
  loads[base] = loads_for(dose.strength.whole - dose.strength.ink, step_balance, way, job)
  Cup { name, loads }
}

pub fn loads_for(amount: Weight, step_balance: Balance, way: Way, job: Job) -> Loads {
  proved require job.balances.has(step_balance)
  claim every weighing in result { job.balances.has(weighing.balance) }

  match way {
    :fewest_loads => balances.weigh(amount, step_balance, job.balances)
    :least_error => splits.truest(amount, job.balances).weighings(job.balances)
  }
}

// What's left of a plan that the printer began, and followed without a slip.
import ./amount { Amount }
import ./balances { Balance, Weighing }
import ./plan { Job, Loads, Plan }

// Returns the loads that a plan for a fresh batch still lacks. It's none unless all of the plan's
// cups are made, and what's in the pot of each amount is some of that amount's loads.
pub fn rest_of(fresh: Plan, job: Job) -> Plan? {
  proved require fresh.uses_only(job.balances)
  claim if result is some(rest) { rest.uses_only(job.balances) }

  pot = job.pot
  var rest = Plan.nothing(pot)
  for at, loads in fresh.direct { rest.direct[at] = try still_to_pour(loads, pot.direct[at]) }

  for at, cup in fresh.cups {
    weights = cup.premix().weights
    made = try pot.premixes.find_where(premix => premix.weights == weights)
    rest.doses[made] = try still_to_pour(fresh.doses[at], pot.premixes[made].drawn)
  }

  rest
}

// Tries each count of the first line's loads that the later lines could make up to `poured`.
fn still_to_pour(lines: [Weighing], poured: Amount, counted: Amount = Amount {}) -> Loads? {
  claim if result is some(rest) {
    every weighing in rest { lines.any(line => line.balance == weighing.balance) }
  }

  [line, ..] = lines else return if counted == poured { Loads() } else { none }

  later = lines[1..]
  uncounted = poured.shown - counted.shown
  fewest = max(uncounted - plan.amount_of(later).shown, 0).ceil_div(line.weight)
  for done in fewest..=min(uncounted / line.weight, line.times) {
    with_line = counted.plus(Amount.of_loads(line.weight, done, line.balance.error))
    rest = still_to_pour(later, poured, with_line) else continue
    return balances.loads((line.times - done) * line.weight, line.balance) + rest
  }

  none
}

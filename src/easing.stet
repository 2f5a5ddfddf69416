// The search weighs every amount in the truest way, however many loads that takes. This gives back
// the loads that safety doesn't need.
import ./balances { Balance }
import ./plan { Job, Loads, Plan }
import ./rooms
import ./splits { Split }

// Where an amount is in a plan.
pub type Place = direct(Size) | dose(Size) | in_cup(Size, Size)

fn loads_at(plan: Plan, place: Place) -> edit Loads {
  match place {
    :direct(at) => plan.direct[at]
    :dose(cup) => plan.doses[cup]
    :in_cup(cup, at) => plan.cups[cup].loads[at]
  }
}

// Returns the plan with these amounts in as few loads as are safe, or none if it can't be safe.
pub fn eased(truest: Plan, movable: [Place], step_balance: Balance, job: Job) -> Plan? {
  proved require job.balances.has(step_balance) and truest.uses_only(job.balances)
  claim if result is some(plan) { plan.uses_only(job.balances) }

  handier = fewer_loads(truest, movable, step_balance, job)
  if job.is_safe(handier.carried_out(job.pot)) { return handier }
  if job.is_safe(truest.carried_out(job.pot)) { return truest }
  none
}

// The amounts with the most loads go first, since there may not be room to ease them all.
fn fewer_loads(take plan: Plan, movable: [Place], step_balance: Balance, job: Job) -> Plan {
  proved require job.balances.has(step_balance) and plan.uses_only(job.balances)
  claim result.uses_only(job.balances)

  for place in movable.sorted_by(place => -balances.load_count(loads_at(plan, place))) {
    invariant plan.uses_only(job.balances)

    truest = copy loads_at(plan, place)
    for loads in handiest_first(truest, step_balance, job.balances) {
      loads_at(edit plan, place) = loads
      if loads == truest or seems_safe(plan, job) { break }
    }
  }

  plan
}

pub fn places(plan: Plan) -> List<Place> {
  var found = List<Place>()
  for at, loads in plan.direct {
    if not loads.is_empty() { found.push(:direct(at)) }
  }

  for cup, loads in plan.doses {
    if not loads.is_empty() { found.push(:dose(cup)) }
  }

  for cup, made in plan.cups {
    for at, loads in made.loads {
      if not loads.is_empty() { found.push(:in_cup(cup, at)) }
    }
  }

  found
}

// Lists the way that exact balances would weigh the same amount, any others that save loads, and
// last the truest way itself.
fn handiest_first(truest: Loads, step_balance: Balance, studio: [Balance]) -> List<Loads> {
  proved require studio.has(step_balance)
    and every weighing in truest { studio.has(weighing.balance) }
  claim plan.all_on(result, studio)

  weight = plan.amount_of(truest).shown
  var shorter = List<Split>()
  splits.for_each(weight, studio, split => {
    if split.loads < balances.load_count(truest) { shorter.push(split) }
  })

  var ways: List<Loads> = [balances.weigh(weight, step_balance, studio)]
  for split in shorter.sorted_by(split => (split.loads, split.amount.over)) {
    ways.push_unique(split.weighings(studio))
  }

  ways.push(truest)
  ways
}

pub fn seems_safe(plan: Plan, job: Job) -> Bool {
  pot = plan.carried_out(job.pot)
  total = pot.total()
  rooms.in_pot(pot, job.recipe).all(room => room.in_total(total, rooms.rounding).is_filled())
}

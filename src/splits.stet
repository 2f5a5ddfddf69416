// The ways to share an amount between two balances, for when their errors matter. The search asks
// about millions of amounts, so a split builds no weighings until they're wanted.
import ./amount { Amount }
import ./balances { Balance, Weighing, total_of }
import ./quantity { Weight }

// A weight on one of the studio's balances, by its position.
data Part { weight: Weight, on: Size }

// Both parts may be on the same balance, and either may be 0 g.
pub type Split { bulk: Part, rest: Part, pub readonly amount: Amount, pub readonly loads: Int }

// Visits the splits that use one balance, and then those that use two.
pub fn for_each(weight: Weight, studio: [Balance], visit: fn(Split)) {
  for_each_whole(weight, studio, visit)
  for_each_shared(weight, studio, (_, _) => true, visit)
}

fn for_each_whole(weight: Weight, studio: [Balance], visit: fn(Split)) {
  for on, balance in studio {
    if weight % balance.step == 0 { visit(split(weight, weight, on, on, studio)) }
  }
}

// The bulk is either all that its balance can take, or just its full loads.
fn for_each_shared(
  weight: Weight,
  studio: [Balance],
  is_wanted: fn(Balance, Balance) -> Bool,
  visit: fn(Split),
) {
  for rest_on, rest_balance in studio {
    for bulk_on, bulk_balance in studio {
      if bulk_on == rest_on
          or not is_wanted(bulk_balance, rest_balance)
          or weight % rest_balance.step != 0 {
        continue
      }

      most = balances.bulk_of(weight, bulk_balance.step, rest_balance.step)
      if 0 < most < weight { visit(split(weight, most, bulk_on, rest_on, studio)) }

      full = most - most % bulk_balance.full_load()
      if 0 < full < most and full % rest_balance.step == 0 {
        visit(split(weight, full, bulk_on, rest_on, studio))
      }
    }
  }
}

fn split(weight: Weight, bulk: Weight, bulk_on: Size, rest_on: Size, studio: [Balance]) -> Split {
  parts = [Part { weight: bulk, on: bulk_on }, Part { weight: weight - bulk, on: rest_on }]
  var amount = Amount {}, loads = 0
  for part in parts {
    if part.weight == 0 { continue }
    balance = studio[part.on]
    full = balance.full_load()
    (full_loads, last) = (part.weight / full, part.weight % full)
    amount = amount
      .plus(Amount.of_loads(full, full_loads, balance.error))
      .plus(Amount.of_loads(last, 1, balance.error))
    loads += if last > 0 { full_loads + 1 } else { full_loads }
  }

  Split { bulk: parts[0], rest: parts[1], amount, loads }
}

// Returns the split with the least error, and of those the one with the fewest loads.
pub fn truest(weight: Weight, studio: [Balance]) -> Split {
  var whole: Split? = none
  for_each_whole(weight, studio, next => { whole = truer(whole, next) })
  var best = whole else panic("every amount is whole steps of some balance")

  // Two balances have at least one load's error each.
  to_beat = best.amount.over
  for_each_shared(
    weight,
    studio,
    (bulk_balance, rest_balance) => bulk_balance.error + rest_balance.error <= to_beat,
    next => { best = truer(best, next) },
  )

  best
}

fn truer(known: Split?, next: Split) -> Split {
  best = known else return next
  if (next.amount.over, next.loads) < (best.amount.over, best.loads) { next } else { best }
}

pub fn Split.weighings(self, studio: [Balance]) -> List<Weighing> {
  claim total_of(result) == @bulk.weight + @rest.weight
  claim every weighing in result { studio.has(weighing.balance) }

  balances.loads(@bulk.weight, studio[@bulk.on]) + balances.loads(@rest.weight, studio[@rest.on])
}

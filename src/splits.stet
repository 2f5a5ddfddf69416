// The ways to share an amount between two balances, for when their errors matter. The search asks
// about millions of amounts, so a split builds no weighings until they're wanted.
import ./amount { Amount }
import ./balances { Balance, Weighing, total_of }
import ./quantity { Weight }

// A weight on one of the studio's balances, by its position.
data Part { weight: Weight, on: Size }

// Both parts may be on the same balance, and either may be 0 g.
pub type Split { bulk: Part, rest: Part, pub readonly amount: Amount, pub readonly loads: Int }

// The bulk is either all that its balance can take, or just its full loads.
pub fn for_each(weight: Weight, studio: [Balance], visit: fn(Split)) {
  for fine, rest_on in studio {
    if weight % rest_on.step != 0 { continue }

    for coarse, bulk_on in studio {
      most = balances.bulk_of(weight, bulk_on.step, rest_on.step)
      visit(
        split(Part { weight: most, on: coarse }, Part { weight: weight - most, on: fine }, studio)
      )

      full = most - most % bulk_on.full_load()
      if coarse != fine and 0 < full < most and full % rest_on.step == 0 {
        visit(
          split(Part { weight: full, on: coarse }, Part { weight: weight - full, on: fine }, studio)
        )
      }
    }
  }
}

fn split(bulk: Part, rest: Part, studio: [Balance]) -> Split {
  var amount = Amount {}, loads = 0
  for part in [bulk, rest] {
    if part.weight == 0 { continue }
    balance = studio[part.on]
    full = balance.full_load()
    amount = amount
      .plus(Amount.of_loads(full, part.weight / full, balance.error))
      .plus(Amount.of_loads(part.weight % full, 1, balance.error))
    loads += part.weight.ceil_div(full)
  }

  Split { bulk, rest, amount, loads }
}

// Returns the split with the least error, and of those the one with the fewest loads.
pub fn truest(weight: Weight, studio: [Balance]) -> Split {
  var best: Split? = none
  for_each(weight, studio, next => {
    if best is not some(known)
        or (next.amount.over, next.loads) < (known.amount.over, known.loads) {
      best = next
    }
  })

  best else panic("every amount is whole steps of some balance")
}

pub fn Split.weighings(self, studio: [Balance]) -> List<Weighing> {
  claim total_of(result) == @bulk.weight + @rest.weight
  claim every weighing in result { studio.has(weighing.balance) }

  balances.loads(@bulk.weight, studio[@bulk.on]) + balances.loads(@rest.weight, studio[@rest.on])
}

import ./balances
import ./readings

fn pot_of(inks: Recipe, file: Str) -> Pot {
  studio = balances.parse("rough: step 1 capacity 3000 error 1\ntrue: step 1 capacity 3000")
  readings.parse(file, inks, studio)
}

fn Share.equals(self, other: Share) -> Bool { not @exceeds(other) and not other.exceeds(self) }

test "exactly on the limit is safe, and a microgram less of the other ink isn't" {
  inks = recipe.parse("red: 1 within 2%\nblue: 1 within 2%")
  expect is_safe(pot_of(inks, "red: 50 on rough\nblue: 50 on rough"), inks)
  expect not is_safe(pot_of(inks, "red: 50 on rough\nblue: 49.999999 on rough"), inks)
  expect not is_safe(pot_of(inks, "red: 2 x 25 on rough\nblue: 50 on rough"), inks)
}

test "a third that comes through a cup may be exactly on the limit" {
  inks = recipe.parse("red: 1 within 0%\nbase: 2 within 0% base")
  poured = "[cup]\nred: 1 on true\nbase: 2 on true\n[pot]\ncup: 2 on rough"
  expect is_safe(pot_of(inks, poured), inks)
}

type Small = Int where 0 <= it <= 9
data Load { shown: Small, error: Small }
type Loads = [Load; 3]
data Cup { loads: Loads, dose: Load }
type Cups = List<Cup> where it.size <= 2

fn Load.amount(self) -> Amount { Amount.of_loads(@shown, 1, @error / 2) }

// Each load takes one bit of `corner`, which says whether it's as light or as heavy as it can be.
fn Load.truly(self, edit corner: Int) -> Int {
  error = if corner % 2 == 0 { -(@error / 2) } else { @error / 2 }
  corner /= 2
  if @shown == 0 { 0 } else { max(@shown + error, 0) }
}

// Returns the first ink's share, or none if the pot or a cup is truly empty.
fn share_at(corner: Int, direct: Loads, cups: Cups) -> Share? {
  var bits = corner, ink = 0, total = 0, denominator = 1
  for at, load in direct {
    weight = load.truly(edit bits)
    total += weight
    if at == 0 { ink = weight }
  }

  for cup in cups {
    var weights = List<Int>()
    for load in cup.loads { weights.push(load.truly(edit bits)) }
    if weights.sum() == 0 { return none }

    dose = cup.dose.truly(edit bits)
    ink = ink * weights.sum() + dose * weights[0] * denominator
    denominator *= weights.sum()
    total += dose
  }

  if total == 0 { none } else { Share.of(ink, total * denominator) }
}

test "the extremes are the least and the greatest of every way that the errors can fall" (
  direct: Loads,
  cups: Cups,
) {
  pot = Pot {
    direct: direct.map(load => load.amount()),
    premixes: cups.map(cup => {
      Premix {
        name: "cup",
        weights: cup.loads.map(load => load.amount()),
        drawn: cup.dose.amount(),
      }
    }),
  }

  low = lowest(pot, 0)
  high = highest(pot, 0)
  var reaches_low = false, reaches_high = false
  for corner in 0..Int(2).pow(3 + 4 * cups.size) {
    share = share_at(corner, direct, cups) else continue
    expect not low.exceeds(share) and not share.exceeds(high)
    reaches_low = reaches_low or share.equals(low)
    reaches_high = reaches_high or share.equals(high)
  }

  has_ink = pot.total() > 0 and pot.premixes.all(premix => premix.made() > 0)
  expect reaches_low == has_ink and reaches_high == has_ink
}

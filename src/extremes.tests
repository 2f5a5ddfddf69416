import ./balances
import ./drawn_pots { DrawnCup, Load, drawn_pot }
import ./readings

fn pot_of(inks: Recipe, file: Str) -> Pot {
  studio = balances.parse("rough: step 1 capacity 3000 error 1\ntrue: step 1 capacity 3000")
  readings.parse(file, inks, studio)
}

fn Share.equals(self, other: Share) -> Bool { not @exceeds(other) and not other.exceeds(self) }

test "exactly on the limit is safe, and a microgram less of the other ink isn't" {
  inks = recipe.parse("red: 1 within 2%\nblue: 1 within 2%")
  expect is_safe(pot_of(inks, "red: 50 on rough\nblue: 50 on rough"), inks)
  expect not is_safe(pot_of(inks, "red: 50 on rough\nblue: 49.999999 on rough"), inks)
  expect not is_safe(pot_of(inks, "red: 2 x 25 on rough\nblue: 50 on rough"), inks)
}

test "a third that comes through a cup may be exactly on the limit" {
  inks = recipe.parse("red: 1 within 0%\nbase: 2 within 0% base")
  poured = "[cup]\nred: 1 on true\nbase: 2 on true\n[pot]\ncup: 2 on rough"
  expect is_safe(pot_of(inks, poured), inks)
}

// A load may be empty, or lighter than its error.
type Speck = Load<0, 9>
type Loads = [Speck; 3]
type Cups = List<DrawnCup<3, 0, 9>> where it.size <= 2

// Each load takes one bit of `corner`, which says whether it's as light or as heavy as it can be.
fn truly(load: Speck, edit corner: Int) -> Int {
  error = if corner % 2 == 0 { -load.error } else { load.error }
  corner /= 2
  if load.shown == 0 { 0 } else { max(load.shown + error, 0) }
}

// Returns the first ink's share, or none if the pot or a cup is truly empty.
fn share_at(corner: Int, direct: Loads, cups: Cups) -> Share? {
  var bits = corner, ink = 0, total = 0, denominator = 1
  for at, load in direct {
    weight = truly(load, edit bits)
    total += weight
    if at == 0 { ink = weight }
  }

  for cup in cups {
    var weights = List<Int>()
    for load in cup.loads { weights.push(truly(load, edit bits)) }
    if weights.sum() == 0 { return none }

    dose = truly(cup.dose, edit bits)
    ink = ink * weights.sum() + dose * weights[0] * denominator
    denominator *= weights.sum()
    total += dose
  }

  if total == 0 { none } else { Share.of(ink, total * denominator) }
}

test "the extremes are the least and the greatest of every way that the errors can fall" (
  direct: Loads,
  cups: Cups,
) {
  pot = drawn_pot(direct, cups)
  low = lowest(pot, 0)
  high = highest(pot, 0)
  var reaches_low = false, reaches_high = false
  for corner in 0..Int(2).pow(3 + 4 * cups.size) {
    share = share_at(corner, direct, cups) else continue
    expect not low.exceeds(share) and not share.exceeds(high)
    reaches_low = reaches_low or share.equals(low)
    reaches_high = reaches_high or share.equals(high)
  }

  has_ink = pot.total() > 0 and pot.premixes.all(premix => premix.made() > 0)
  expect reaches_low == has_ink and reaches_high == has_ink
}

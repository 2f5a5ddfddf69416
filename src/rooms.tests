import ./drawn_pots { DrawnCup, Load, drawn_pot }
import ./extremes
import ./pot { Premix }

type Small = Int where 0 <= it <= 30

fn all_filled(pot: Pot, inks: Recipe, leeway: F64) -> Bool {
  in_pot(pot, inks).all(room => room.in_total(pot.total(), leeway).is_filled())
}

// It tries every tolerance, so that each pot is seen on both sides of its limit.
test "a pot's rooms are filled just if it's safe" (
  direct: [Load<1, 31>; 2],
  cups: [DrawnCup<2, 1, 31>; 2],
  parts: Small,
) {
  pot = drawn_pot(direct, cups)
  for percent in 0..100 {
    inks = recipe.parse("a: {parts + 5} within {percent}%\nb: 15 within {percent}%")
    is_safe = extremes.is_safe(pot, inks)
    expect all_filled(pot, inks, rounding) == is_safe
    expect is_safe or not all_filled(pot, inks, -rounding)
  }
}

// Every load is off by just a twentieth, which is the case that leaves the least to spare.
test "a total that has a safe pot isn't ruled out" (
  direct: [Small; 2],
  cup: [Small; 3],
  parts: Small,
) {
  loads = (direct[..] + cup[..]).map(size => Amount.of_loads(20 * (size + 1), 1, size + 1))
  pot = Pot {
    direct: loads[..2],
    premixes: [Premix { name: "cup", weights: loads[2..4], drawn: loads[4] }],
  }

  for percent in 0..100 {
    inks = recipe.parse("a: {parts + 5} within {percent}%\nb: 15 within {percent}%")
    empty = in_pot(Pot.empty(inks), inks)
    expect could_fill(empty, pot.total(), pot.total(), 0.05) or not extremes.is_safe(pot, inks)
  }
}

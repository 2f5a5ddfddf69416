import ./extremes
import ./pot { Premix }

type Small = Int where 0 <= it <= 30
data Load { shown: Small, error: Small }
data Cup { loads: [Load; 2], dose: Load }

fn Load.amount(self) -> Amount { Amount.of_loads(@shown + 1, 1, @error / 8) }

fn all_filled(pot: Pot, inks: Recipe, leeway: F64) -> Bool {
  in_pot(pot, inks).all(room => room.in_total(pot.total(), leeway).is_filled())
}

// It tries every tolerance, so that each pot is seen on both sides of its limit.
test "a pot's rooms are filled just if it's safe" (
  direct: [Load; 2],
  cups: [Cup; 2],
  parts: Small,
) {
  pot = Pot {
    direct: direct.map(load => load.amount()),
    premixes: cups.map(cup => {
      Premix {
        name: "cup",
        weights: cup.loads.map(load => load.amount()),
        drawn: cup.dose.amount(),
      }
    }),
  }

  for percent in 0..100 {
    inks = recipe.parse("a: {parts + 5} within {percent}%\nb: 15 within {percent}%")
    is_safe = extremes.is_safe(pot, inks)
    expect all_filled(pot, inks, rounding) == is_safe
    expect is_safe or not all_filled(pot, inks, -rounding)
  }
}

// Small drawn pots, whose every amount is one load with an error. The weights are in micrograms.
import ./amount { Amount }
import ./pot { Pot, Premix }

pub data Load<least, most> { shown: Int, error: Int }
  where least <= shown <= most and 0 <= error <= 4

pub data DrawnCup<inks, least, most> { loads: [Load<least, most>; inks], dose: Load<least, most> }

fn Load.amount(self) -> Amount { Amount.of_loads(@shown, 1, @error) }

pub fn drawn_pot<inks, least, most>(
  direct: [Load<least, most>; inks],
  cups: [DrawnCup<inks, least, most>],
) -> Pot {
  Pot {
    direct: direct.map(load => load.amount()),
    premixes: cups.map(cup => {
      Premix {
        name: "cup",
        weights: cup.loads.map(load => load.amount()),
        drawn: cup.dose.amount(),
      }
    }),
  }
}

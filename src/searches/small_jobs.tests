// Jobs in whole grams, that are small enough to try every weighing. It calls none of the program's
// code.
import random

pub type Few = Int where 1 <= it <= 12
pub type Percent = Int where 0 <= it <= 30
pub data Ink { parts: Few, percent: Percent }

pub fn any_ink(edit rng: random.Rng) -> Ink {
  Ink { parts: 1 + rng.below(12), percent: 5 + rng.below(26) }
}

pub fn file_of(inks: [Ink; 3]) -> Text {
  List.filled_by(3, at => "ink {at}: {inks[at].parts} within {inks[at].percent}%").join("\n")
}

pub fn is_within_tolerance(inks: [Ink], weights: [Int]) -> Bool {
  all_parts = inks.sum(ink => ink.parts)
  for at, ink in inks {
    wanted = weights.sum() * ink.parts
    if (weights[at] * all_parts - wanted).abs() * 100 > wanted * ink.percent { return false }
  }

  true
}

// Tries every way of weighing the inks in whole grams, on top of what's been poured. The earlier
// inks' weights are `chosen` already.
pub fn can_be_weighed(inks: [Ink], poured: [Int], total: Int, chosen: List<Int> = []) -> Bool {
  at = chosen.size
  most = total - chosen.sum() - poured[at + 1..].sum()
  if at == inks.size - 1 {
    return most >= poured[at] and is_within_tolerance(inks, chosen + [most])
  }

  for weight in poured[at]..=most {
    if can_be_weighed(inks, poured, total, chosen + [weight]) { return true }
  }

  false
}

// Pots and cups that were weighed with no error.
import ./amount { Amount }
import ./pot { Pot, Premix }

pub fn exactly(weights: [Int]) -> List<Amount> { weights.map(shown => Amount { shown }) }

pub fn cup(weights: [Int], drawn: Int, name: Str = "cup") -> Premix {
  Premix { name, weights: exactly(weights), drawn: Amount { shown: drawn } }
}

pub fn pot(direct: [Int], premixes: [Premix] = []) -> Pot {
  Pot { direct: exactly(direct), premixes }
}

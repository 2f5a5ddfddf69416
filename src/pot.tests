import ./quantity { gram }
import ./weighed

const gray = "black: 1 within 5%\nbase: 999 within 0.1% base"

fn tenth(drawn: Weight) -> Premix { weighed.cup([gram, 9 * gram], drawn) }

test "the edge of a tolerance is inside it, and a microgram more is outside" {
  for (black, is_inside) in [
    (949_999, false),
    (950_000, true),
    (1_050_000, true),
    (1_050_001, false),
  ] {
    pot = weighed.pot([black, 1000 * gram - black])
    expect pot.is_on_color(recipe.parse(gray)) == is_inside
  }
}

test "a premix counts with its color and its base" {
  pot = weighed.pot([0, 990 * gram], [tenth(10 * gram)])
  expect pot.total() == 1000 * gram
  expect pot.content(0).low == gram * picograms_per_microgram
  expect pot.content(1).high == 999 * gram * picograms_per_microgram
  expect pot.is_on_color(recipe.parse(gray))
}

test "what stays in the cup doesn't count" {
  pot = weighed.pot([0, 995 * gram], [tenth(5 * gram)])
  expect pot.premixes[0].left() == 5 * gram
  expect not pot.is_on_color(recipe.parse(gray))
}

test "a third is rounded both ways" {
  premix = weighed.cup([1, 2], 0)
  expect premix.delivers(0, 1) == Span { low: 333_333, high: 333_334 }
}

import ./quantity { gram }
import ./weighed

fn gray_job() -> Job {
  gray = recipe.parse("black: 1 within 5%\nbase: 99 within 1% base")
  Job { recipe: gray, balances: [], pot: Pot.empty(gray), batch: 100 * gram, max: 105 * gram }
}

fn gray_pot(black: Int, base: Int) -> Pot { weighed.pot([black, base]) }

test "a job isn't met by a pot that's short, too full or off color" {
  expect gray_job().is_met_by(gray_pot(gram, 99 * gram))
  expect gray_job().is_met_by(gray_pot(gram, 104 * gram))
  expect not gray_job().is_met_by(gray_pot(gram, 99 * gram - 1))
  expect not gray_job().is_met_by(gray_pot(gram, 104 * gram + 1))
  expect not gray_job().is_met_by(gray_pot(2 * gram, 99 * gram))
}

test "a job isn't met by drawing more than a cup holds" {
  for (half, is_met) in [(gram, true), (gram - 1, false)] {
    cup = weighed.cup([half, half], 2 * gram)
    expect gray_job().is_met_by(weighed.pot([0, 98 * gram], [cup])) == is_met
  }
}

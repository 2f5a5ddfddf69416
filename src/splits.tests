import ./plan

fn truest_text(grams: Str, file: Str) -> Text {
  studio = balances.parse(file)
  weight = quantity.read_weight(grams) else panic("the test gives a weight")
  truest(weight, studio)
    .weighings(studio)
    .map(load => "{load.times} x {quantity.grams(load.weight)} {load.balance.name}")
    .join(", ")
}

test "an amount goes on the truer balance, even in more loads" {
  file = "bench: step 1 capacity 3000 error 1\nfine: step 0.1 capacity 300 error 0.05"
  expect truest_text("0", file) == ""
  expect truest_text("700", file) == "2 x 300 g fine, 1 x 100 g fine"
}

test "enough loads make the larger balance the truer one" {
  file = "bench: step 1 capacity 3000 error 0.4\nfine: step 0.1 capacity 300 error 0.05"
  expect truest_text("2400", file) == "1 x 2400 g bench"
  expect truest_text("2900.5", file) == "1 x 2900 g bench, 1 x 0.5 g fine"
  expect truest_text("3100.5", file) == "1 x 3000 g bench, 1 x 100.5 g fine"
}

test "every split weighs the whole amount, with the error of its loads" (
  step_balance: Balance,
  others: [Balance; 2],
  wanted: Weight,
) {
  studio = [others[0], step_balance, others[1]]
  weight = wanted - wanted % step_balance.step
  for_each(weight, studio, split => {
    weighings = split.weighings(studio)
    expect split.amount.shown == weight and split.amount == plan.amount_of(weighings)
    expect split.loads == weighings.sum(load => load.times)
  })

  // It's never less true than the way with the fewest loads.
  expect truest(weight, studio).amount.over
    <= plan.amount_of(balances.weigh(weight, step_balance, studio)).over
}

const studio = "bench: step 1 g capacity 5000 g\nfine: step 0,01 capacity 200g"

fn weighed(amount: Str, file: Str) -> Text {
  balances = parse(file)
  weight = quantity.read_weight(amount) else panic("the test gives a weight")
  weigh(weight, finest(balances)[0], balances)
    .map(load => "{load.times} x {quantity.grams(load.weight)} {load.balance.name}")
    .join(", ")
}

test "an amount takes few loads, on the finer balance if that's no more work" {
  expect weighed("0", studio) == ""
  expect weighed("200", studio) == "1 x 200 g fine"
  expect weighed("201", studio) == "1 x 201 g bench"
  expect weighed("812.35", studio) == "1 x 812 g bench, 1 x 0.35 g fine"
  expect weighed("10001", studio) == "2 x 5000 g bench, 1 x 1 g bench"
}

test "a capacity between two steps is rounded down" {
  expect weighed("10", "odd: step 2 capacity 5") == "2 x 4 g odd, 1 x 2 g odd"
}

test "steps that don't divide each other" {
  file = "a: step 0.5 capacity 100\nb: step 0.2 capacity 1\nc: step 1 capacity 9"
  expect finest(parse(file)).map(balance => balance.name) == ["b", "a"]
  expect weighed("50.6", file) == "1 x 50 g a, 1 x 0.6 g b"
}

test "of two balances with one step, the larger is the one that a plan counts in" {
  file = "small: step 1 capacity 1\nlarge: step 1 capacity 9"
  expect finest(parse(file)).map(balance => balance.name) == ["large"]
}

test "any amount is weighed in full" (
  step_balance: Balance,
  others: List<Balance>,
  wanted: Weight,
) {
  amount = wanted - wanted % step_balance.step
  weighings = weigh(amount, step_balance, others)
  expect weighings.sum(load => load.weight * load.times) == amount
  for load in weighings {
    expect 0 < load.weight <= load.balance.capacity and load.weight % load.balance.step == 0
  }
}

test "a balance may have an error, of anything below its capacity" {
  file = "a: step 1 capacity 9\nb: step 1 g capacity 9 g error 0 g"
  expect not have_errors(parse(file))
  expect parse("{file}\nc: step 1 capacity 9 error 0,05g\nd: step 1 capacity 9 error 8.999999")
      .map(balance => balance.error)
    == [0, 0, 50_000, 8_999_999]
}

test "a wrong balance is refused, with its line" {
  wrong = each(
    "b: 0.1 200",
    "b: step 0 capacity 1",
    "b: step 2 capacity 1",
    "b: step 1 kg capacity 5 kg",
    "A: step 1 capacity 9",
    "b: step 1 capacity 9 error",
    "b: step 1 capacity 9 error 9",
    "b: step 1 capacity 9 error -1",
    "b: step 1 error 1 capacity 9",
  )
  expect parse("a: step 1 capacity 9\n{wrong}") fails Mistake { line: 2, .. }
  expect parse("# none yet") fails Mistake { line: none, .. }
}

test "a remark's figures aren't taken for the balance's" {
  line = "bench: step 1 capacity 3000  # old: step 0.1 capacity 200"
  expect parse(line) fails Mistake { line: 1, .. }
}

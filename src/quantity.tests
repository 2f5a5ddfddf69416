test "a weight is read exactly, with a point or a comma" {
  expect read_weight("250") == 250_000_000
  expect read_weight("0.05g") == 50_000
  expect read_weight("0,005") == 5_000
  expect read_weight("2,5") == 2_500_000
  expect read_weight("2.500") == 2_500_000
  expect read_weight("0.000001") == 1
  expect read_weight("1000000") == max_weight
}

test "anything else is refused" {
  text = each("", "g", ".", "-1", "+1", "1e3", "1.2.3", "1,2,3", "1 000", "2kg", "1_0", "NaN")
  expect read_weight(text) is none
}

test "a weight isn't rounded, capped or guessed at" {
  expect read_weight(each("0.0000001", "1000000.000001", "99999999999999999999", "2,500")) is none
}

test "a printed weight reads back the same" (weight: Weight) {
  expect read_weight(millionths(weight)) == weight
}

expect grams(0) == "0 g"
expect grams(100_000_000) == "100 g"
expect grams(10_050) == "0.01005 g"

const picograms_per_gram = 1_000_000_000_000

test "a recipe has parts, tolerances and perhaps a base" {
  recipe = parse("czerń: 0,02 within 5%\nclear base: 99.98 within 0.25% base")
  expect recipe.ingredients[0] == Ingredient { name: "czerń", parts: 20_000, tolerance: 500 }
  expect recipe.ingredients[1].tolerance == 25
  expect recipe.total_parts == 100_000_000
  expect recipe.base == 1
  expect parse("red: 1 within 0%").base is none
}

test "a tolerance is relative to the ingredient's own share" {
  recipe = parse("black: 1 within 5%\nred: 9 within 0%")
  expect recipe.allowed(0, 1000 * quantity.gram)
    == Span { low: 95 * picograms_per_gram, high: 105 * picograms_per_gram }
  expect recipe.allowed(1, 1000 * quantity.gram)
    == Span { low: 900 * picograms_per_gram, high: 900 * picograms_per_gram }
}

test "the largest recipe and batch don't overflow" {
  recipe = parse("red: 1000000000 within 99.99%")
  expect recipe.allowed(0, quantity.max_weight).high == 1_999_900 * picograms_per_gram
}

test "a wrong ingredient is refused, with its line" {
  wrong = each(
    "red: 5",
    "red: 5 within 2",
    "red: 0 within 2%",
    "red: -5 within 2%",
    "red: 5 within 100%",
    "red: 5 within 0.001%",
    "red: 5 within 2% bass",
    "red: 5 within 2% base",
    "red: 1000000000 within 2%",
    "ŻÓŁĆ: 5 within 2%",
  )
  expect parse("żółć: 1 within 1% base\n{wrong}") fails Mistake { line: 2, .. }
  expect parse("") fails Mistake { line: none, .. }
}

test "a remark's figures aren't taken for the ingredient's" {
  expect parse("red: 5 within 1%  # was: 6 within 1%") fails Mistake { line: 1, .. }
}

const marks: [Char; 11] = ['#', ':', ' ', '\t', '\u{a0}', '\u{200b}', '0', '9', 'C', 'ż', '-']

// Returns every line of up to four marks. None is a whole entry, so one that's read is refused.
fn short_lines() -> List<Text> {
  var all: List<Text> = [""]
  for _ in 0..4 {
    all = all.flat_map(text => marks.map(mark => "{text}{mark}"))
    all.push("")
  }

  all
}

test "a line is left out just if it's blank or plainly a comment" {
  for text in short_lines() {
    is_left_out = match unicode.trim(text).char_list() {
      [] | ['#', '#' | ' ' | '\t' | '\u{a0}', ..] => true
      ['#', '0' | '9', ..] => false
      ['#', ..] => not text.has(':')
      else => false
    }

    file = "red: 1 within 1%\n{text}"
    if is_left_out {
      expect parse(file).ingredients.size == 1
    } else {
      expect parse(file) fails Mistake { line: 2, .. }
    }
  }
}

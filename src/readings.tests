import ./lines { Mistake }
import ./quantity { gram }
import ./weighed

fn pot_of(file: Str, studio: Str = "Old Fine: step 0.1 capacity 300") -> Pot {
  parse(file, recipe.parse("czerń: 1 within 5%\nbase: 9 within 5% base"), balances.parse(studio))
}

test "readings of one ingredient add up, and one that's left out is zero" {
  expect pot_of("Czerń: 1 g\nCZERŃ: 0,5") == weighed.pot([1_500_000, 0])
  expect pot_of("") == weighed.pot([0, 0])
}

test "a reading may repeat a load and name its balance, as a sheet does" {
  expect pot_of("base: 3 x 300 g on old fine\nbase: 2 x 400\nczerń:\t0,5g\ton\tOld Fine")
    == pot_of("base: 1700\nczerń: 0.5")
}

const rough = "bench: step 1 capacity 3000 error 1\nfine: step 0.1 capacity 300"

test "each load brings its balance's error, but can't weigh less than nothing" {
  file = "base: 3 x 5 on bench\nbase: 0.25 on bench\nbase: 2 on fine\nczerń: 4 x 0 on bench"
  expect pot_of(file, rough).direct
    == [Amount {}, Amount { shown: 17_250_000, under: 3_250_000, over: 4 * gram }]
}

test "a cup's loads and its doses have errors too" {
  cup = pot_of("[cup]\nbase: 9 on bench\n[pot]\ncup: 2 x 3 on bench", rough).premixes[0]
  expect cup.weights[1] == Amount { shown: 9 * gram, under: gram, over: gram }
  expect cup.drawn == Amount { shown: 6 * gram, under: 2 * gram, over: 2 * gram }
}

test "once any balance has an error, every reading names its balance" {
  expect pot_of("base: 1 on fine\nbase: {each("1", "0", "2 x 1")}", rough) fails Mistake {
    line: 2,
    ..,
  }
}

test "an ink and a balance may have any names" {
  ink = each("red", "red on white", "red: 1 on red", "on")
  balance = each("g", "on", "red", "shelf:  2 on top", "3 x 5 g")
  inks = recipe.parse("{ink}: 1 within 1%")
  studio = balances.parse("{balance}: step 1 capacity 9")
  expect parse("{ink}: 2 x 3 g on {balance}\n{ink}: 1", inks, studio).total() == 7 * gram
}

const marks: List<Text> = ["", "[", "]", "#", " ", ":", "1", "(", "pot"]

// The marks go before the ink's name and after the balance's, whose files may have them or not.
test "a line with a colon is counted or refused at that line, unless it's plainly a comment" {
  heading = each("[pot]", "[cup]")
  are_names = each(true, false)
  pairs = marks.flat_map(first => marks.map(second => first + second))
  for before in pairs {
    for after in pairs {
      (ink, balance) = if are_names { ("{before}red", "fine{after}") } else { ("red", "fine") }
      inks = recipe.parse("{ink}: 1 within 1%") catch _ { continue }
      line = "{before}red: 7 on fine{after}"
      read_in = parse(
        "{heading}\n{line}\n[pot]",
        inks,
        balances.parse("{balance}: step 1 capacity 9"),
      ) catch mistake {
        expect mistake.line == 2
        continue
      }

      is_comment = line.trim().starts_with("# ") or line.trim().starts_with("##")
      counted = read_in.total() + read_in.premixes.sum(premix => premix.made())
      expect counted == if is_comment { 0 } else { 7 * gram }
    }
  }
}

test "a premix has the strength that it was really made at" {
  file = "base: 5\n[cup]\nczerń: 2\nbase: 9\n[empty]\n[Pot]\ncup: 4\nbase: 1\ncup: 7"
  cup = weighed.cup([2 * gram, 9 * gram], 11 * gram)
  expect pot_of(file) == weighed.pot([0, 6 * gram], [cup])
}

test "a reading that can't be right is refused, with its line" {
  wrong = each(
    "red: 1",
    "base: -1",
    "base: 1 2",
    "base: 1 kg",
    "base: 999999.5",
    "base: 0 x 1",
    "base: 1.5 x 1",
    "base: x 1",
    "base: 2 x 2 x 1",
    "base: 9000000000000000000 x 300",
    "base: 1 on",
    "base: on old fine",
    "base: 1 on bench",
    "base: 0 on bench",
    "base: 300.000001 on old fine",
    "base: 1 on old fine base: 1 on old fine",
    "cup: 2 x 0.6",
    "cup: 1.000001",
    "[cup]",
    "[base]",
    "[]",
  )
  expect pot_of("[cup]\nczerń: 2\n[pot]\ncup: 1\n{wrong}") fails Mistake { line: 5, .. }
}

test "a heading can't have a colon, and the refusal says so" {
  expect pot_of("[gray: 1 in 10]\nbase: 9\n[pot]") fails Mistake {
    line: 1,
    message: "a line with a colon isn't a heading: expected one reading, as in `red: 31.4 g`",
  }
}

test "a cup's name begins with # only if a digit comes next" {
  name = each("# 1", "#", "##1", "#C41", "#żółć", " # 1", "#٣")
  expect pot_of("base: 1\n[{name}]\n{each("", "czerń: 2")}\n[pot]") fails Mistake { line: 2, .. }

  allowed = each("#1", "cup # 1")
  expect pot_of("[{allowed}]\nczerń: 2\n[pot]\n{allowed}: 1").total() == gram
}

test "a pot or a cup may hold a tonne, and no more" {
  full = "{each("[pot]", "[cup]")}\nbase: 999999\nczerń: 1"
  expect pot_of("{full}\n[pot]") succeeds
  expect pot_of("{full}\nczerń: 0.000001") fails Mistake { line: 4, .. }
}

test "a forgotten [pot] is noticed when the premix is drawn" {
  expect pot_of("[cup]\nczerń: 2\nbase: 90\ncup: 1") fails Mistake { line: 4, .. }
}

type Entry = pot | shouted_pot | cup | ink | no_ink | comment

test "readings are refused just if no [pot] comes after the last cup with ink" (
  entries: List<Entry>,
) {
  file = List
    .filled_by(entries.size, at => match entries[at] {
      :pot => "[pot]"
      :shouted_pot => "[ POT ]"
      :cup => "[pot {at}]"
      :ink => "base: 0.000001"
      :no_ink => "czerń: 0"
      :comment => "# [pot]"
    })
    .join("\n")

  // The heading of each cup that has ink, and no [pot] anywhere below it.
  var unclosed = List<Int>()
  for at, entry in entries {
    below = entries[at + 1..]
    if entry != :cup or below.has(:pot) or below.has(:shouted_pot) { continue }
    if below[..(below.find(:cup) else below.size)].has(:ink) { unclosed.push(at + 1) }
  }

  _ = pot_of(file) catch mistake {
    expect mistake.line is some(line) and line == unclosed.last()
    return
  }

  expect unclosed.is_empty()
}

type Name = Int where 0 <= it <= 3
data Section { name: Name, grams: u8? }

// The planner names a new premix by what the pot has, so the reader has to agree with it.
test "a name is free for a new cup just if the pot has no premix of that name" (
  sections: [Section; 3],
  next: Name,
) {
  var file = "", filled = Set<Int>()
  for section in sections {
    if filled.has(section.name) { continue }
    file.add("[cup {section.name}]\n")
    if section.grams is some(weight) {
      file.add("base: {weight % 3}\n")
      if weight % 3 > 0 { filled.add(section.name) }
    }
  }

  before = pot_of("{file}[pot]")
  name = "cup {next}"
  longer = "{file}[{name}]\nczerń: 2\n[pot]\n{name}: 1"
  if before.premixes.any(premix => premix.name == name) {
    expect pot_of(longer) fails Mistake { .. }
  } else {
    expect pot_of(longer).premixes == before.premixes + [weighed.cup([2 * gram, 0], gram, name)]
  }
}

// Reads what was really weighed. Each line is one reading, and goes into the pot or the cup that
// the last heading named. A [pot] has to follow the last cup that has ink in it:
//
//     [premix 1]
//     black: 0.2 g
//     clear base: 9.9 g
//
//     [pot]
//     premix 1: 3.8 g
//     yellow: 2 x 108.4 g on fine
import unicode
import ./amount { Amount }
import ./balances { Balance }
import ./lines { Line }
import ./pot { Pot, Premix }
import ./quantity { Weight, grams, max_weight }
import ./recipe { Recipe }

// What a name stands for, by its position in the recipe or among the pot's premixes.
type Source = ingredient(Size) | premix(Size)

data CupHeading { line: Line, cup: Size }

type Reader {
  pot: Pot,
  sources: Map<Text, Source>,
  balances: Map<Text, Balance>,
  needs_balance: Bool,
  since_pot: List<CupHeading> = [],  // The cups since the latest [pot]. The last is being filled.
}

pub fn parse(file: Str, recipe: Recipe, studio: [Balance]) -> Pot {
  var reader = Reader {
    pot: Pot.empty(recipe),
    sources: Map(),
    balances: Map.of(studio, balance => (unicode.name_key(balance.name), balance)),
    needs_balance: balances.have_errors(studio),
  }

  for at, ingredient in recipe.ingredients {
    reader.sources[unicode.name_key(ingredient.name)] = :ingredient(at)
  }

  for line in lines.of(file) {
    match line.text.strip_prefix("[")?.strip_suffix("]") {
      none => reader.add_reading(line)
      some(heading) if not heading.has(':') => reader.start_section(line, line.name(heading))

      // Names may have brackets, so this can be a reading, as in `[C41] blue: 2 g on fine [2]`.
      some(_) => reader.add_reading(line) catch mistake {
        fail line.mistake("a line with a colon isn't a heading: {mistake.message}")
      }
    }
  }

  reader.check_ends_in_pot()

  // A cup that nothing went into has no strength, and nothing can have been drawn from it.
  reader.pot.premixes.retain(premix => premix.made() > 0)
  reader.pot
}

// Under a mistyped or forgotten [pot], the pot's ink would count as a cup's and be asked for again.
fn Reader.check_ends_in_pot(self) {
  filled = @since_pot.last_where(heading => @pot.premixes[heading.cup].made() > 0) else return
  fail filled.line.mistake(
    "{filled.line.text} is read as a cup, so a [pot] must follow it, above any readings for the pot"
  )
}

// A cup with ink in it can't be named a second time, because adding to it would change the strength
// of the doses that were already drawn.
fn Reader.start_section(edit self, line: Line, name: Str) {
  key = unicode.name_key(name)
  if key == "pot" {
    @since_pot.clear()
    return
  }

  // Its doses would be read as comments, or be refused.
  if name.strip_prefix("#") is some(rest) and not (rest.chars.first()?.is_digit() else false) {
    fail line.mistake("a cup's name can only begin with # if a digit comes next")
  }

  is_taken = match @sources.get(key) {
    some(:ingredient(_)) => true
    some(:premix(at)) => @pot.premixes[at].made() > 0
    none => false
  }

  if is_taken {
    fail line.mistake("{name} is already an ingredient or a premix")
  }

  @since_pot.push(CupHeading { line, cup: @pot.premixes.size })
  @sources[key] = :premix(@pot.premixes.size)
  @pot.premixes.push(Premix {
    name,
    weights: List.filled(@pot.direct.size, Amount {}),
    drawn: Amount {},
  })
}

// What one line says: `times` loads of `load` each.
data Reading { name: Text, load: Weight, times: Int, balance: Text? }

fn Reader.reading_on(self, line: Line) -> Reading {
  on = @find_on(line.text)
  (name, values) = if on is some(at) {
    Line { ..line, text: line.text[..at] }.entry()
  } else {
    line.entry()
  }

  (times, load) = match values {
    [word] => (1, line.weight(word))
    [count, "x", word] => (read_count(line, count), line.weight(word))
    else => fail line.mistake("expected one reading, as in `red: 31.4 g`")
  }

  balance = if on is some(at) { line.name(line.text[at + "on".size..]) } else { none }
  Reading { name, load, times, balance }
}

fn read_count(line: Line, word: Str) -> Int {
  if word.parse_digits(10) is some(count) and count > 0 { return count }
  fail line.mistake("expected a whole number of loads, from 1 up, but found {word}")
}

// Finds the "on" before a balance's name. Both names may have colons and that word in them, so the
// figures are taken to follow the longest name that's known, or else the last colon.
fn Reader.find_on(self, text: Str) -> Size? {
  first = try text.find(':')
  if not text[first + 1..].has(':') { return on_after(text, first) }

  last = try text.find_last(':')
  var colon = last
  while not @sources.has(unicode.name_key(text[..colon])) {
    colon = text[..colon].find_last(':') else return on_after(text, last)
  }

  on_after(text, colon)
}

fn on_after(text: [u8], colon: Size) -> Size? {
  for at in colon + 1..text.size - "on".size {
    if text[at - 1].is_space() and text[at..].starts_with("on") and text[at + 2].is_space() {
      return at
    }
  }

  none
}

// Returns how far each of a reading's loads may be off.
fn Reader.error_of(self, line: Line, reading: Reading) -> Weight {
  name = reading.balance else {
    if not @needs_balance { return 0 }
    fail line.mistake("a balance has an error, so name the one used, as in `red: 31.4 g on fine`")
  }

  balance =
    @balances.get(unicode.name_key(name)) else fail line.mistake("{name} isn't one of the balances")
  if reading.load > balance.capacity {
    fail line.mistake("{name} can't hold more than {grams(balance.capacity)} in one load")
  }

  balance.error
}

fn Reader.add_reading(edit self, line: Line) {
  reading = @reading_on(line)
  name = reading.name
  source = @sources.get(unicode.name_key(name))
    else fail line.mistake("{name} isn't in the recipe, and isn't a premix listed above")
  error = @error_of(line, reading)

  filling = @since_pot.last()?.cup
  held = if filling is some(cup) { @pot.premixes[cup].made() } else { @pot.total() }
  if held + i128(reading.load) * reading.times > max_weight {
    fail line.mistake("the readings add up to more than 1000000 g")
  }

  amount = Amount.of_loads(reading.load, reading.times, error)
  match (source, filling) {
    (:ingredient(at), none) => @pot.direct[at] = @pot.direct[at].plus(amount)
    (:ingredient(at), some(cup)) => {
      edit weight = @pot.premixes[cup].weights[at]
      weight = weight.plus(amount)
    }
    (:premix(_), some(_)) => fail line.mistake("a premix can only go in the pot, under [pot]")
    (:premix(at), none) => {
      edit premix = @pot.premixes[at]
      if amount.shown > premix.left() {
        fail line.mistake("only {grams(premix.left())} of {name} was left")
      }

      premix.drawn = premix.drawn.plus(amount)
    }
  }
}

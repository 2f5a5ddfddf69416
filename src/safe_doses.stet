// The doses of premix that would keep an ingredient safe, when no whole number of steps of it does.
import ./balances
import ./downsizing
import ./fit { Strength, Target }
import ./premixing { Dose, all_dilutions }
import ./quantity { max_weight, picograms_per_microgram }
import ./recipe { Span }
import ./rooms { Purity, Room, Spread, foreign, pure }
import ./trial { Trial }

// Where a cup's error grows about as fast as the cup, each look gains only a few loads. After this
// many, the cup is doubled at each look, so that the search ends.
const close_looks = 200

// A dose, and the undiluted steps that go with it.
pub data Offer { dose: Dose, purity: Purity, undiluted: Int }

// Each list of new cups goes from the lightest to the strongest.
pub data Offers {
  leftovers: List<Offer>,
  whole: List<Offer>,    // New cups for all of the ingredient.
  sparing: List<Offer>,  // New cups for the last fraction of a step.
}

// Lists the offers from the best to the worst.
pub fn Offers.in_order(self) -> List<Offer> { @leftovers + @whole + @sparing }

// What an ingredient still lacks after some undiluted steps.
data Need { at: Size, undiluted: Int, content: Span, room: Room }

fn Need.of(trial: Trial, at: Size) -> Need {
  Need { at, undiluted: 0, content: trial.problem.contents[at], room: trial.room(at) }
}

pub fn offers(trial: Trial, at: Size) -> Offers { offers_beside(trial, at, _ => Spread {}) }

// Returns the offers that leave the rest of the pot safe too. `beside` is none for one that
// doesn't, and otherwise says how much more error the other pours would have than the trial
// guessed.
pub fn offers_beside(trial: Trial, at: Size, beside: fn(Offer) -> Spread?) -> Offers {
  all = Need.of(trial, at)
  var found = Offers {
    leftovers: leftovers(trial, all),
    whole: new_cups(trial, all, beside),
    sparing: [],
  }

  if last_fraction(trial, all) is some(fraction) {
    found.leftovers.append(leftovers(trial, fraction))
    found.sparing = new_cups(trial, fraction, beside)
  }

  found.leftovers.retain(offer => beside(offer) is not none)
  if kept(trial, all) is some(offer) and beside(offer) is not none { found.whole.insert(0, offer) }
  found
}

// Lists the safe cups that are as heavy as the limit allows, of every strength.
pub fn heaviest_offers(trial: Trial, at: Size) -> List<Offer> {
  all = Need.of(trial, at)
  var found = List<Offer>()
  for each in [some(all), last_fraction(trial, all)] {
    need = each else continue
    for dilution in all_dilutions {
      steps = closest_dose(trial.target, trial, need, dilution) else continue
      strength =
        downsizing.fullest_cup(trial.problem.job, trial.target, steps, dilution) else continue
      if if_safe(trial, need, Dose { ingredient: at, strength, steps }) is some(offer) {
        found.push(offer)
      }
    }
  }

  found
}

// Returns a mix's dose as an offer.
pub fn Offer.of(trial: Trial, dose: Dose, undiluted: Int) -> Offer {
  if dose.cup is some(cup) {
    return Offer {
      dose,
      purity: rooms.purities_in(trial.problem.job.pot.premixes[cup])[dose.ingredient],
      undiluted,
    }
  }

  ink = dose.strength.ink / trial.target.step()
  Offer { dose, purity: Cup.of(trial, ink, dose.dilution()).purity(ink), undiluted }
}

// Whether each ingredient, taken alone, has room for whole steps or has a safe dose. The steps may
// be too few once their own error counts, since a dose for the last fraction could follow them.
pub fn each_has_a_safe_dose(trial: Trial) -> Bool {
  step = F64(trial.target.step())
  for at, content in trial.problem.contents {
    if at == trial.problem.job.recipe.base { continue }
    if trial.target.choice(trial.problem.job.recipe, at, content) is some(shown) {
      room = trial.room(at)
      left = room.after(0, trial.least_spread(shown.least, shown.most), pure)
      if max(left.least, (room.least / step).ceil() * step) <= left.most { continue }
    }

    if offers(trial, at).in_order().is_empty() { return false }
  }

  true
}

// Returns the usual mix's new cup for this ingredient, if it fits and is still safe.
fn kept(trial: Trial, need: Need) -> Offer? {
  limit = try trial.limit
  usual = try limit.usual
  dose = try usual.doses.first_where(each => each.ingredient == need.at and each.cup is none)
  if not dose.cup_fits(trial.problem.job) { return none }
  if_safe(trial, need.after(trial, usual.direct[need.at]), dose)
}

fn if_safe(trial: Trial, need: Need, dose: Dose) -> Offer? {
  offer = Offer.of(trial, dose, need.undiluted)
  weight = dose.steps * trial.target.step()
  if need.room.after(weight, trial.spread_of(dose.steps), offer.purity).is_filled() {
    offer
  } else {
    none
  }
}

// Returns the need after as many undiluted steps as stay short of it, or none if there are none.
fn last_fraction(trial: Trial, need: Need) -> Need? {
  step = trial.target.step()
  undiluted = try (need.room.least / F64(step)).to_int()
  if not (0 < undiluted <= trial.target.steps) { return none }
  need.after(trial, undiluted)
}

fn Need.after(self, trial: Trial, undiluted: Int) -> Need {
  step = trial.target.step()
  added = undiluted * step * picograms_per_microgram
  Need {
    at: @at,
    undiluted,
    content: @content.plus(Span { low: added, high: added }),
    room: @room.after(undiluted * step, trial.spread_of(undiluted), pure),
  }
}

fn leftovers(trial: Trial, need: Need) -> List<Offer> {
  job = trial.problem.job
  premixing.leftovers(job, trial.target, need.at, need.content).filter_map(leftover => {
    purity = rooms.purities_in(job.pot.premixes[leftover.cup])[need.at]
    safe = try trial.safe(leftover.choice, need.room, purity, Spread {})
    Offer { dose: leftover.dose(safe.best), purity, undiluted: need.undiluted }
  })
}

// A rescue may aim a little under the recipe, to leave an overpour as it is. If no dose is safe
// there, it aims at the recipe's share of the whole pot.
fn new_cups(trial: Trial, need: Need, beside: fn(Offer) -> Spread?) -> List<Offer> {
  found = cups_aimed_at(trial.target.aim, trial, need, beside)
  if not found.is_empty() or trial.target.aim == trial.target.total { return found }
  cups_aimed_at(trial.target.total, trial, need, beside)
}

// A weaker cup is only offered if it's lighter than every stronger one.
fn cups_aimed_at(aim: Int, trial: Trial, need: Need, beside: fn(Offer) -> Spread?) -> List<Offer> {
  target = Target { ..trial.target, aim }
  var found = List<Offer>(), heaviest: Int = trial.limit?.cup else max_weight
  for dilution in all_dilutions {
    // From here on, the dose alone would be heavier than the best cup, or than all that's to be
    // added.
    if need.room.least * F64(dilution) > F64(min(heaviest, target.steps * target.step())) { break }

    steps = closest_dose(target, trial, need, dilution) else continue
    offer = lightest_cup(trial, need, steps, dilution, heaviest, beside)
      else cut_cup(trial, need, steps, dilution, heaviest, beside)
      else continue
    heaviest = offer.dose.strength.whole - 1
    found.insert(0, offer)
  }

  found
}

fn closest_dose(target: Target, trial: Trial, need: Need, dilution: Int) -> Int? {
  diluted = Strength.one_in(dilution)
  shown = try target.choice(trial.problem.job.recipe, need.at, need.content, diluted)
  if shown.best > 0 { shown.best } else { none }
}

// Returns the cup that's cut down to the limit. The usual cup has had that chance already.
fn cut_cup(
  trial: Trial,
  need: Need,
  steps: Int,
  dilution: Int,
  heaviest: Int,
  beside: fn(Offer) -> Spread?,
) -> Offer? {
  limit = try trial.limit
  if limit.usual is some(usual) and usual.doses.any(dose => {
    (dose.ingredient, dose.steps, dose.dilution()) == (need.at, steps, dilution)
      and not dose.cup_fits(trial.problem.job)
  }) {
    return none
  }

  strength = try downsizing.fullest_cup(trial.problem.job, trial.target, steps, dilution)
  if strength.whole > heaviest { return none }
  offer = try if_safe(trial, need, Dose { ingredient: need.at, strength, steps })
  if beside(offer) is not none { offer } else { none }
}

// More loads have more error, so a heavier cup isn't always safer. But among the multiples of one
// balance's step, the error only grows. So it can skip to the first cup that would be safe with the
// error of the last one, and look again there.
fn lightest_cup(
  trial: Trial,
  need: Need,
  steps: Int,
  dilution: Int,
  heaviest: Int,
  beside: fn(Offer) -> Spread?,
) -> Offer? {
  step = trial.target.step()
  dose_spread = trial.spread_of(steps)

  // No cup, however heavy, is truer than one that's all full loads.
  error = balances.least_relative_error(trial.problem.job.balances)
  rest = dilution - 1
  purest = Purity.of(1, Spread.part_of(1, error), rest, Spread.part_of(rest, error))
  if not need.room.after(steps * step, dose_spread, purest).is_filled() { return none }

  dose = Dose { ingredient: need.at, strength: Strength.one_in(dilution), steps }
  unguessed = try beside(Offer { dose, purity: purest, undiluted: need.undiluted })
  room = need.room.after(0, unguessed, foreign)

  var found: Offer? = none, most = heaviest / step / dilution
  for unit in ink_units(trial, dilution) {
    var ink = premixing.ink_steps_for(steps, dilution).round_up(unit), looks = 0
    while ink <= most {
      cup = Cup.of(trial, ink, dilution)
      var enough = least_where(ink, most, more => {
        room.after(steps * step, dose_spread, cup.purity(more)).is_filled()
      }) else break

      // The rest of the pot takes far longer to judge, so it only sees cups that are safe so far.
      if enough == ink and beside(cup.offer(need, steps, ink)) is none {
        enough = least_where(ink, most, more => beside(cup.offer(need, steps, more)) is not none)
          else break
      }

      if enough == ink {
        found = cup.offer(need, steps, ink)
        most = ink - 1
      }

      looks += 1
      ink = (if looks < close_looks { enough } else { max(enough, 2 * ink) }).round_up(unit)
    }
  }

  found
}

data Cup { step: Int, dilution: Int, ink_spread: Spread, base_spread: Spread }

fn Cup.of(trial: Trial, ink_steps: Int, dilution: Int) -> Cup {
  Cup {
    step: trial.target.step(),
    dilution,
    ink_spread: trial.spread_of(ink_steps),
    base_spread: trial.spread_of(ink_steps * (dilution - 1)),
  }
}

fn Cup.purity(self, ink_steps: Int) -> Purity {
  ink = ink_steps * @step
  Purity.of(ink, @ink_spread, ink * (@dilution - 1), @base_spread)
}

fn Cup.offer(self, need: Need, dose_steps: Int, ink_steps: Int) -> Offer {
  ink = ink_steps * @step
  strength = Strength { ink, whole: ink * @dilution }
  dose = Dose { ingredient: need.at, strength, steps: dose_steps }
  Offer { dose, purity: @purity(ink_steps), undiluted: need.undiluted }
}

// Returns the counts of steps whose multiples put a cup's ink, or just its base, on one balance.
fn ink_units(trial: Trial, dilution: Int) -> List<Int> {
  var units = List<Int>()
  for balance in trial.problem.job.balances {
    unit = trial.unit(balance.step)
    units.push_unique(unit)
    units.push_unique(unit / unit.gcd(dilution - 1))
  }

  units
}

// Bisects for the first number that passes a test, which all the later ones must pass too.
fn least_where(first: Int, last: Int, passes: fn(Int) -> Bool) -> Int? {
  if not passes(last) { return none }

  var low = first, high = last
  while low < high {
    middle = low + (high - low) / 2
    if passes(middle) { high = middle } else { low = middle + 1 }
  }

  low
}

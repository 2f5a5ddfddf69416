// The doses of premix that would keep an ingredient safe, when no whole number of steps of it does.
import ./premixing { Dose, all_dilutions }
import ./quantity { max_weight, picograms_per_microgram }
import ./recipe { Span }
import ./rooms { Purity, Room, Spread, foreign, pure }
import ./safe_cups { Unsized }
import ./trial { Trial }

// A dose, and the undiluted steps that go with it.
pub data Offer { dose: Dose, purity: Purity, undiluted: Int }

// Returns a mix's dose as an offer.
pub fn Offer.of(trial: Trial, dose: Dose, undiluted: Int) -> Offer {
  Offer { dose, purity: purity_of(trial, dose), undiluted }
}

fn purity_of(trial: Trial, dose: Dose) -> Purity {
  if dose.cup is some(cup) {
    return rooms.purities_in(trial.problem.job.pot.premixes[cup])[dose.ingredient]
  }

  (ink, step) = (dose.strength.ink, trial.target.step())
  base = dose.strength.whole - ink
  Purity.of(ink, trial.spread_of(ink / step), base, trial.spread_of(base / step))
}

// Each list of new cups goes from the lightest to the strongest.
pub data Offers {
  leftovers: List<Offer>,
  whole: List<Offer>,    // New cups for all of the ingredient.
  sparing: List<Offer>,  // New cups for the last fraction of a step.
}

// Lists the offers from the best to the worst.
pub fn Offers.in_order(self) -> List<Offer> { @leftovers + @whole + @sparing }

// What an ingredient still lacks in a trial, after some undiluted steps.
pub data Need { trial: read Trial, at: Size, undiluted: Int, content: Span, room: Room }

pub fn Need.of(trial: Trial, at: Size) -> Need {
  Need { trial, at, undiluted: 0, content: trial.problem.contents[at], room: trial.room(at) }
}

pub fn Need.after(self, undiluted: Int) -> Need {
  weight = undiluted * @trial.target.step()
  added = weight * picograms_per_microgram
  Need {
    ..self,
    undiluted,
    content: @content.plus(Span { low: added, high: added }),
    room: @room.after(weight, @trial.spread_of(undiluted), pure),
  }
}

// Returns the need after as many undiluted steps as stay short of it, or none if there are none.
pub fn Need.last_fraction(self) -> Need? {
  undiluted = try (@room.least / F64(@trial.target.step())).to_int()
  if 0 < undiluted <= @trial.target.steps { @after(undiluted) } else { none }
}

pub fn Need.if_safe(self, dose: Dose) -> Offer? {
  offer = Offer.of(@trial, dose, @undiluted)
  left = @room.after(dose.steps * @trial.target.step(), @trial.spread_of(dose.steps), offer.purity)
  if left.is_filled() { offer } else { none }
}

pub fn offers(trial: Trial, at: Size) -> Offers { offers_beside(trial, at, _ => Spread {}) }

// Returns the offers that leave the rest of the pot safe too. `beside` is none for one that
// doesn't, and otherwise says how much more error the other pours would have than the trial
// guessed.
pub fn offers_beside(trial: Trial, at: Size, beside: fn(Offer) -> Spread?) -> Offers {
  all = Need.of(trial, at)
  var found = Offers {
    leftovers: leftovers(trial, all),
    whole: new_cups(trial, all, beside),
    sparing: [],
  }

  if all.last_fraction() is some(fraction) {
    found.leftovers.append(leftovers(trial, fraction))
    found.sparing = new_cups(trial, fraction, beside)
  }

  found.leftovers.retain(offer => beside(offer) is not none)
  if kept(trial, all) is some(offer) and beside(offer) is not none { found.whole.insert(0, offer) }
  found
}

// Lists the safe cups that are as heavy as the limit allows, of every strength.
pub fn heaviest_offers(trial: Trial, at: Size) -> List<Offer> {
  all = Need.of(trial, at)
  var found = List<Offer>()
  for each in [some(all), all.last_fraction()] {
    need = each else continue
    for dilution in all_dilutions {
      dose = Unsized.closest(need, dilution, trial.target.aim) else continue
      found.push(safe_cups.cut_down(dose, trial.problem.job.heaviest_cup()) else continue)
    }
  }

  found
}

// Whether each ingredient, taken alone, has room for whole steps or has a safe dose. The steps may
// be too few once their own error counts, since a dose for the last fraction could follow them.
pub fn each_has_a_safe_dose(trial: Trial) -> Bool {
  step = F64(trial.target.step())
  for at, content in trial.problem.contents {
    if at == trial.problem.job.recipe.base { continue }
    if trial.target.choice(trial.problem.job.recipe, at, content) is some(shown) {
      room = trial.room(at)
      left = room.after(0, trial.least_spread(shown.least, shown.most), pure)
      if max(left.least, (room.least / step).ceil() * step) <= left.most { continue }
    }

    if offers(trial, at).in_order().is_empty() { return false }
  }

  true
}

// Returns the usual mix's new cup for this ingredient, if it fits and is still safe.
fn kept(trial: Trial, need: Need) -> Offer? {
  limit = try trial.limit
  usual = try limit.usual
  dose = try usual.doses.first_where(each => each.ingredient == need.at and each.cup is none)
  if not dose.cup_fits(trial.problem.job) { return none }
  need.after(usual.direct[need.at]).if_safe(dose)
}

fn leftovers(trial: Trial, need: Need) -> List<Offer> {
  job = trial.problem.job
  premixing.leftovers(job, trial.target, need.at, need.content).filter_map(leftover => {
    purity = rooms.purities_in(job.pot.premixes[leftover.cup])[need.at]
    safe = try trial.safe(leftover.choice, need.room, purity, Spread {})
    Offer { dose: leftover.dose(safe.best), purity, undiluted: need.undiluted }
  })
}

// A rescue may aim a little under the recipe, to leave an overpour as it is. If no dose is safe
// there, it aims at the recipe's share of the whole pot.
fn new_cups(trial: Trial, need: Need, beside: fn(Offer) -> Spread?) -> List<Offer> {
  found = cups_aimed_at(trial.target.aim, trial, need, beside)
  if not found.is_empty() or trial.target.aim == trial.target.total { return found }
  cups_aimed_at(trial.target.total, trial, need, beside)
}

// A weaker cup is only offered if it's lighter than every stronger one.
fn cups_aimed_at(aim: Int, trial: Trial, need: Need, beside: fn(Offer) -> Spread?) -> List<Offer> {
  target = trial.target
  var found = List<Offer>(), heaviest: Int = trial.limit?.cup else max_weight
  for dilution in all_dilutions {
    // From here on, the dose alone would be heavier than the best cup, or than all that's to be
    // added.
    if need.room.least * F64(dilution) > F64(min(heaviest, target.steps * target.step())) { break }

    dose = Unsized.closest(need, dilution, aim) else continue
    offer = lightest_cup(dose, heaviest, beside) else cut_cup(dose, heaviest, beside) else continue
    heaviest = offer.dose.strength.whole - 1
    found.insert(0, offer)
  }

  found
}

fn lightest_cup(dose: Unsized, heaviest: Int, beside: fn(Offer) -> Spread?) -> Offer? {
  unguessed = try beside(try safe_cups.truest(dose))
  need = Need { ..dose.need, room: dose.need.room.after(0, unguessed, foreign) }
  safe_cups.lightest_where(Unsized { ..dose, need }, heaviest, offer => beside(offer) is not none)
}

// Returns the cup that's cut down to the limit. The usual cup has had that chance already.
fn cut_cup(dose: Unsized, heaviest: Int, beside: fn(Offer) -> Spread?) -> Offer? {
  trial = dose.need.trial
  if (try trial.limit).usual is some(usual) and usual.doses.any(old_dose => {
    (old_dose.ingredient, old_dose.steps, old_dose.dilution())
        == (dose.need.at, dose.steps, dose.dilution)
      and not old_dose.cup_fits(trial.problem.job)
  }) {
    return none
  }

  offer = try safe_cups.cut_down(dose, heaviest)
  if beside(offer) is not none { offer } else { none }
}

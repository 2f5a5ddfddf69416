// The doses of premix that would keep an ingredient safe, when no whole number of steps of it does.
import ./fit { Target }
import ./premixing { Dose, all_dilutions }
import ./quantity { max_weight, picograms_per_microgram }
import ./recipe { Span }
import ./rooms { Purity, Room, Spread, pure }
import ./safe_cups { Unsized }
import ./trial { Trial }

// A dose, and the undiluted steps that go with it.
pub data Offer { dose: Dose, purity: Purity, undiluted: Int }

// Returns a mix's dose as an offer.
pub fn Offer.of(trial: Trial, dose: Dose, undiluted: Int) -> Offer {
  Offer { dose, purity: purity_of(trial, dose), undiluted }
}

fn purity_of(trial: Trial, dose: Dose) -> Purity {
  if dose.cup is some(cup) { return trial.problem.purities[cup][dose.ingredient] }

  (ink, step) = (dose.strength.ink, trial.target.step())
  base = dose.strength.whole - ink
  Purity.of(ink, trial.spread_of(ink / step), base, trial.spread_of(base / step))
}

// Each list of new cups goes from the lightest to the strongest.
pub data Offers {
  leftovers: List<Offer>,
  whole: List<Offer>,    // New cups for all of the ingredient.
  sparing: List<Offer>,  // New cups for the last fraction of a step.
}

// Lists the offers from the best to the worst.
pub fn Offers.in_order(self) -> List<Offer> { @leftovers + @whole + @sparing }

// What an ingredient still lacks in a trial, after some undiluted steps.
pub data Need { trial: read Trial, at: Size, undiluted: Int, content: Span, room: Room }

pub fn Need.of(trial: Trial, at: Size) -> Need {
  Need { trial, at, undiluted: 0, content: trial.problem.contents[at], room: trial.room(at) }
}

pub fn Need.after(self, undiluted: Int) -> Need {
  weight = undiluted * @trial.target.step()
  added = weight * picograms_per_microgram
  Need {
    ..self,
    undiluted,
    content: @content.plus(Span { low: added, high: added }),
    room: @room.after(weight, @trial.spread_of(undiluted), pure),
  }
}

// Returns the need after as many undiluted steps as stay short of it, or none if there are none.
pub fn Need.last_fraction(self) -> Need? {
  undiluted = try (@room.least / F64(@trial.target.step())).to_int()
  if 0 < undiluted <= @trial.target.steps { @after(undiluted) } else { none }
}

pub fn Need.if_safe(self, dose: Dose) -> Offer? {
  offer = Offer.of(@trial, dose, @undiluted)
  left = @room.after(dose.steps * @trial.target.step(), @trial.spread_of(dose.steps), offer.purity)
  if left.is_filled() { offer } else { none }
}

// Returns the offers for a usual plan, whose cups may be any size.
pub fn usual_offers(trial: Trial, at: Size) -> Offers {
  offers(trial, at, max_weight, safe_cups.lightest)
}

// `sized` returns a safe cup for a dose, that's no heavier than the weight it's given.
pub fn offers(trial: Trial, at: Size, heaviest: Int, sized: fn(Unsized, Int) -> Offer?) -> Offers {
  all = Need.of(trial, at)
  var found = Offers {
    leftovers: leftover_offers(all),
    whole: new_cups(all, heaviest, sized),
    sparing: [],
  }

  if all.last_fraction() is some(fraction) {
    found.leftovers.append(leftover_offers(fraction))
    found.sparing = new_cups(fraction, heaviest, sized)
  }

  found
}

fn leftover_offers(need: Need) -> List<Offer> {
  trial = need.trial
  premixing.leftovers(trial.problem.job, trial.target, need.at, need.content)
    .filter_map(leftover => {
      purity = trial.problem.purities[leftover.cup][need.at]
      safe = try trial.safe(leftover.choice, need.room, purity, Spread {})
      Offer { dose: leftover.dose(safe.best), purity, undiluted: need.undiluted }
    })
}

// A weaker cup is only offered if it's lighter than every stronger one.
fn new_cups(need: Need, heaviest: Int, sized: fn(Unsized, Int) -> Offer?) -> List<Offer> {
  target = need.trial.target
  var found = List<Offer>(), most = heaviest

  // A rescue may aim a little under the recipe, to leave an overpour as it is. If no dose is safe
  // there, it aims at the recipe's share of the whole pot.
  for aim in [target.aim, target.total] {
    aimed = Target { ..target, aim }
    for dilution in all_dilutions {
      // From here on, the dose alone would be heavier than the best cup, or than all that's to be
      // added.
      if need.room.least * F64(dilution) > F64(min(most, target.steps * target.step())) { break }

      dose = Unsized.closest(need, dilution, aimed) else continue
      offer = sized(dose, most) else continue
      most = offer.dose.strength.whole - 1
      found.insert(0, offer)
    }

    if not found.is_empty() or aim == target.total { break }
  }

  found
}

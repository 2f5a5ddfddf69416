// Chooses what goes into the pot so that it ends safe, when the balances have errors.
import ./fit { Choice, Strength, Target }
import ./pot
import ./premixing { Dose, Mix }
import ./problem { Problem }
import ./rooms { Room, Spread, pure }
import ./safe_doses { Offer, Offers }
import ./trial { Trial }

// A guess is nearly always right by the second round, but two guesses can lead to each other.
const max_rounds = 4

// Which of its offers an ingredient takes, in the order that they're tried.
type Preference =
  | leftover   // A cup that was made earlier is used where it can be, and otherwise the lightest.
  | lightest   // All of the ingredient goes through the lightest new cup.
  | sparing    // Only the last fraction of a step does, for a recipe with little base to spare.
  | strongest  // Whatever brings the least base is used, however heavy its cup.

// For each ingredient, its undiluted steps and any dose.
pub data Draft { direct: List<Int>, dosed: List<Offer?> }

fn Draft.doses(self) -> List<Dose> { @dosed.filter_map(offer => offer?.dose) }

// Returns a mix that brings the pot to the target, and that's safe if it's weighed in the truest
// way, give or take the leeway. Its new cups may be any size.
pub fn usual_mix(problem: Problem, target: Target, leeway: F64) -> Mix? {
  best_mix(problem, target, leeway, blank => settled_draft(blank, safe_doses.usual_offers))
}

// Drafts a mix for each way of picking the amounts. They only leave the recipe for the sake of
// their errors if there's no other way, or if that saves a premix.
pub fn best_mix(
  problem: Problem,
  target: Target,
  leeway: F64,
  drafting: fn(Trial) -> Draft?,
) -> Mix? {
  var best: Mix? = none
  for picking in trial.Picking.all {
    draft = drafting(Trial { problem, target, leeway, picking }) else continue
    mix = Mix { doses: draft.doses(), direct: draft.direct }
    if mix.doses.is_empty() { return mix }
    if best is not some(known) or premixes_in(mix) < premixes_in(known) { best = mix }
  }

  best
}

fn premixes_in(mix: Mix) -> (Int, Int) {
  (mix.doses.count(dose => dose.cup is none), mix.doses.size)
}

// Returns a safe draft, whose doses are among the offers for their ingredients.
pub fn settled_draft(blank: Trial, offers_of: fn(Trial, Size) -> Offers) -> Draft? {
  settle(blank.guessing(blank.first_guess()), trial => draft_for(trial, offers_of))
}

// Returns a safe draft that has just these doses.
pub fn draft_with(first: Trial, dosed: [Offer?]) -> Draft? {
  settle(first, trial => completed_draft(trial, dosed))
}

// Takes each draft's errors as the next guess. A draft with doses may be safe before the guess is
// right, but only then are its cups the lightest.
fn settle(first: Trial, drafting: fn(Trial) -> Draft?) -> Draft? {
  var found: Draft? = none, trial = copy first
  for _ in 0..max_rounds {
    draft = drafting(trial) else break
    spreads = spreads_of(trial, draft)
    was_right = spreads == trial.spreads
    trial = first.guessing(spreads)
    if draft_seems_safe(trial, draft) {
      if draft.doses().is_empty() { return draft }
      found = draft
    }

    if was_right { break }
  }

  found
}

pub fn spreads_of(trial: Trial, draft: Draft) -> List<Spread> {
  List.filled_by(draft.direct.size, at => {
    trial.spread_of(draft.direct[at]).plus(dose_spread(trial, draft.dosed[at]))
  })
}

fn draft_for(trial: Trial, offers_of: fn(Trial, Size) -> Offers) -> Draft? {
  var choices = List<Choice>(), needy = List<Size>()
  for at, content in trial.problem.contents {
    if trial.undiluted(at, content, trial.room(at)) is some(choice) {
      choices.push(choice)
    } else if at != try trial.problem.job.recipe.base {
      needy.push(at)
    }
  }

  if not needy.is_empty() {
    return premixed(trial, needy, try offers_for(trial, needy, offers_of))
  }

  if choices.size < trial.problem.contents.size { return none }
  Draft { direct: try trial.share_out(choices, trial.target.steps), dosed: no_doses(trial) }
}

pub fn no_doses(trial: Trial) -> List<Offer?> {
  List<Offer?>.filled(trial.problem.contents.size, none)
}

fn premixed(trial: Trial, needy: [Size], offers: [Offers]) -> Draft? {
  var tried = List<List<Offer?>>()
  for preference in Preference.all {
    var dosed = no_doses(trial)
    for index, at in needy { dosed[at] = offer_in(preference, trial, offers[index]) }
    if tried.has(dosed) { continue }

    var draft = completed_draft(trial, dosed) else {
      tried.push(dosed)
      continue
    }

    // One weak cup can spoil a draft, so better offers are tried for each ingredient in turn.
    for index, at in needy {
      for offer in offers[index].in_order() {
        if offer == draft.dosed[at] or (offer.dose.cup is none and preference != :strongest) {
          break
        }

        var changed = copy draft.dosed
        changed[at] = offer
        draft = completed_draft(trial, changed) else continue
        break
      }
    }

    return draft
  }

  none
}

// Cups take long to work out, so this gives up as soon as they'd bring too much base.
fn offers_for(trial: Trial, needy: [Size], offers_of: fn(Trial, Size) -> Offers) -> List<Offers>? {
  base = premixing.base_of(trial.problem.job)
  var offers = List<Offers>()
  var spare = trial.problem.job.recipe.allowed(base, trial.target.total).high
    - trial.problem.contents[base].low
  for at in needy {
    found = offers_of(trial, at)
    spare -= try found.in_order().map(offer => base_in(trial, offer.dose)).min()
    if spare < 0 { return none }
    offers.push(found)
  }

  offers
}

// Returns the picograms of base that a dose brings.
fn base_in(trial: Trial, dose: Dose) -> Int {
  Strength { ink, whole } = dose.strength
  pot.portion(dose.steps * trial.target.step(), whole - ink, whole).low
}

fn offer_in(preference: Preference, trial: Trial, offers: Offers) -> Offer? {
  match preference {
    :leftover => offers.in_order().first()
    :lightest => offers.whole.first() else offers.in_order().first()
    :sparing => offers.sparing.first() else offer_in(:lightest, trial, offers)
    :strongest => offers.in_order().min_by(offer => base_in(trial, offer.dose))
  }
}

// Shares out the steps that the doses leave, or returns none if they can't end safe.
fn completed_draft(undosed: Trial, dosed: [Offer?]) -> Draft? {
  doses = dosed.filter_map(offer => offer?.dose)
  steps_left = undosed.target.steps - doses.sum(dose => dose.steps)
  if steps_left < 0 { return none }

  trial = undosed.guessing(List.filled_by(dosed.size, at => {
    offer = dosed[at] else return undosed.spreads[at]
    undosed.spread_of(offer.undiluted).plus(dose_spread(undosed, offer))
  }))

  var choices = List<Choice>()
  for at, content in premixing.after_doses(trial.problem, trial.target, doses) {
    if dosed[at] is some(offer) {
      choices.push(Choice { least: offer.undiluted, best: offer.undiluted, most: offer.undiluted })
    } else {
      choices.push(try trial.undiluted(at, content, room_after(trial, dosed, at)))
    }
  }

  Draft { direct: try trial.share_out(choices, steps_left), dosed }
}

fn dose_spread(trial: Trial, offer: Offer?) -> Spread { trial.spread_of(offer?.dose.steps else 0) }

// Returns the room that the doses leave for an ingredient's undiluted steps.
fn room_after(trial: Trial, dosed: [Offer?], at: Size) -> Room {
  step = trial.target.step()
  if at != trial.problem.job.recipe.base {
    offer = dosed[at] else return trial.room(at)
    return trial.room(at).after(offer.dose.steps * step, dose_spread(trial, offer), offer.purity)
  }

  spreads = dosed.map(offer => dose_spread(trial, offer))
  var room = trial.room(at, apart_from: Spread.sum(spreads))
  for index, each in dosed {
    offer = each else continue
    room = room.after(offer.dose.steps * step, spreads[index], offer.purity.of_the_rest())
  }

  room
}

// The trial's guess has to be this draft's own errors.
fn draft_seems_safe(trial: Trial, draft: Draft) -> Bool {
  for at, steps in draft.direct {
    room = room_after(trial, draft.dosed, at)
    if not room.after(steps * trial.target.step(), trial.spread_of(steps), pure).is_filled() {
      return false
    }
  }

  true
}

// Chooses mixes whose new cups fit, for downsizing.stet, when the balances have errors.
import ./downsizing
import ./fit { Target }
import ./premixing { Mix, all_dilutions }
import ./problem { Problem }
import ./rooms { Spread, foreign, pure }
import ./safe_cups { Unsized }
import ./safe_doses { Need, Offer, Offers }
import ./safe_mix { Draft }
import ./trial { Trial }

// Returns a mix that keeps the usual cups that fit, and has other strengths for the heavy ones.
pub fn with_other_strengths(problem: Problem, target: Target, usual: Mix, leeway: F64) -> Mix? {
  safe_mix.best_mix(problem, target, leeway, blank => {
    settled = safe_mix.settled_draft(blank, (trial, at) => replacements(trial, at, usual))
    hopeful = blank.guessing(blank.least_guess())
    lightened(hopeful, usual, settled else try replace_heavy(hopeful, usual))
  })
}

// Returns a mix that owes nothing to the usual one.
pub fn from_scratch(problem: Problem, target: Target, leeway: F64) -> Mix? {
  safe_mix.best_mix(problem, target, leeway, blank => safe_mix.settled_draft(blank, fitting_offers))
}

// Whether each ingredient, taken alone, has room for whole steps or has a safe dose. The steps may
// be too few once their own error counts, since a dose for the last fraction could follow them.
pub fn each_has_a_safe_dose(problem: Problem, target: Target) -> Bool {
  blank = Trial.hopeful(problem, target)
  trial = blank.guessing(blank.least_guess())
  step = F64(target.step())
  for at, content in problem.contents {
    if at == problem.job.recipe.base { continue }
    if target.choice(problem.job.recipe, at, content) is some(shown) {
      room = trial.room(at)
      left = room.after(0, trial.least_spread(shown.least, shown.most), pure)
      if max(left.least, (room.least / step).ceil() * step) <= left.most { continue }
    }

    if fitting_offers(trial, at).in_order().is_empty() { return false }
  }

  true
}

fn fitting_offers(trial: Trial, at: Size) -> Offers {
  safe_doses.offers(trial, at, trial.problem.job.heaviest_cup(), (dose, heaviest) => {
    safe_cups.lightest(dose, heaviest) else safe_cups.cut_to_limit(dose, heaviest)
  })
}

// The usual cup comes first, if it fits.
fn replacements(trial: Trial, at: Size, usual: Mix) -> Offers {
  var found = safe_doses.offers(trial, at, trial.problem.job.heaviest_cup(), (dose, heaviest) => {
    safe_cups.lightest(dose, heaviest) else newly_cut(dose, heaviest, usual)
  })

  if kept(trial, at, usual) is some(offer) { found.whole.insert(0, offer) }
  found
}

// Returns the usual mix's new cup for this ingredient, if it fits and is still safe.
fn kept(trial: Trial, at: Size, usual: Mix) -> Offer? {
  dose = try usual.doses.first_where(each => each.ingredient == at and each.cup is none)
  if not dose.cup_fits(trial.problem.job) { return none }
  Need.of(trial, at).after(usual.direct[at]).if_safe(dose)
}

// Cuts a cup down, unless it's a heavy one of the usual mix, which has had that chance already.
fn newly_cut(dose: Unsized, heaviest: Int, usual: Mix) -> Offer? {
  was_tried = usual.doses.any(each => {
    (each.ingredient, each.steps, each.dilution()) == (dose.need.at, dose.steps, dose.dilution)
      and not each.cup_fits(dose.need.trial.problem.job)
  })

  if was_tried { none } else { safe_cups.cut_to_limit(dose, heaviest) }
}

// Returns the usual mix with any cups that fit in place of its heavy ones. One light cup can use up
// all the room that the base has, so the heaviest cups that fit are tried too.
fn replace_heavy(hopeful: Trial, usual: Mix) -> Draft? {
  var dosed = safe_mix.no_doses(hopeful)
  for dose in usual.doses {
    dosed[dose.ingredient] = Offer.of(hopeful, dose, usual.direct[dose.ingredient])
  }

  whole_pot = WholePot { hopeful, dosed }
  heavy = usual.doses.filter(dose => not dose.cup_fits(hopeful.problem.job))
  choices = heavy.map(dose => {
    whole_pot.allowed_replacements(dose.ingredient, usual)
      + heaviest_offers(hopeful, dose.ingredient)
  })

  downsizing.first_combination(choices, offers => whole_pot.redrafted(offers))
}

// Lists the safe cups that are as heavy as the limit allows, of every strength.
fn heaviest_offers(trial: Trial, at: Size) -> List<Offer> {
  all = Need.of(trial, at)
  var found = List<Offer>()
  for each in [some(all), all.last_fraction()] {
    need = each else continue
    for dilution in all_dilutions {
      dose = Unsized.closest(need, dilution, trial.target) else continue
      offer = safe_cups.cut_to_limit(dose, trial.problem.job.heaviest_cup()) else continue
      found.push(offer)
    }
  }

  found
}

// The cups in a draft are each sized for their own ingredient, which may lead to a heavier strength
// than the pot needs. So each cup that replaces a usual one is chosen again, as the lightest that
// leaves the whole pot safe. The earlier ingredients choose first.
fn lightened(hopeful: Trial, usual: Mix, take draft: Draft) -> Draft? {
  for at, dosed in copy draft.dosed {
    offer = dosed else continue
    if offer.dose.cup is not none or usual.doses.has(offer.dose) { continue }
    whole_pot = WholePot { hopeful, dosed: draft.dosed }
    best = whole_pot.allowed_replacements(at, usual).min_by(each => offer_rank(each)) else continue
    if offer_rank(best) < offer_rank(offer) { draft = try whole_pot.redrafted([best]) }
  }

  draft
}

// An earlier cup is best, and then a cup for all of the ingredient, the lightest and the strongest.
fn offer_rank(offer: Offer) -> (Bool, Bool, Int, Int) {
  (offer.dose.cup is none, offer.undiluted > 0, offer.dose.strength.whole, offer.dose.dilution())
}

// Every ingredient's dose, so that an offer can be judged beside the others and the base.
data WholePot { hopeful: read Trial, dosed: [Offer?] }

// Returns a safe draft with these offers in place of their ingredients' doses.
fn WholePot.redrafted(self, offers: [Offer]) -> Draft? {
  var changed = copy @dosed
  for offer in offers { changed[offer.dose.ingredient] = offer }
  safe_mix.draft_with(@hopeful, changed)
}

fn WholePot.allows(self, offer: Offer) -> Bool { @redrafted([offer]) is not none }

// Lists an ingredient's replacements that leave the whole pot safe, from the best to the worst.
fn WholePot.allowed_replacements(self, at: Size, usual: Mix) -> List<Offer> {
  var found = safe_doses.offers(
    @hopeful,
    at,
    @hopeful.problem.job.heaviest_cup(),
    (dose, heaviest) => {
      @lightest_allowed(dose, heaviest) else @if_allowed(newly_cut(dose, heaviest, usual))
    },
  )

  found.leftovers.retain(offer => @allows(offer))
  if @if_allowed(kept(@hopeful, at, usual)) is some(offer) { found.whole.insert(0, offer) }
  found.in_order()
}

fn WholePot.if_allowed(self, take offer: Offer?) -> Offer? {
  if @allows(try offer) { offer } else { none }
}

// The ingredient's room is first narrowed by the error that even the truest cup would bring about.
fn WholePot.lightest_allowed(self, dose: Unsized, heaviest: Int) -> Offer? {
  unguessed = try @unguessed_error(try safe_cups.truest_offer(dose))
  need = Need { ..dose.need, room: dose.need.room.after(0, unguessed, foreign) }
  safe_cups.lightest_where(Unsized { ..dose, need }, heaviest, offer => @allows(offer))
}

// Returns how much more error the other pours would have beside this offer than the trial guessed,
// or none if they can't be safe.
fn WholePot.unguessed_error(self, offer: Offer) -> Spread? {
  at = offer.dose.ingredient
  real = @hopeful.guessing(safe_mix.spreads_of(@hopeful, try @redrafted([offer])))
  real.others(at).minus(@hopeful.others(at))
}

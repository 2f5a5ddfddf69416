// Replaces the new cups that are too heavy, at the same total.
import ./fit { Strength, Target }
import ./premixing { Dose, Mix }
import ./quantity { PositiveWeight }

// Returns a mix whose new cups all fit.
pub fn refit(usual: Mix, target: Target, limit: PositiveWeight) -> Mix? {
  var doses = List<Dose>()
  for dose in usual.doses { doses.push(try cut_down(dose, target.fine.step, limit)) }
  Mix { doses, direct: usual.direct }
}

// A cup in the readings may be any size.
fn fits(dose: Dose, limit: PositiveWeight) -> Bool {
  dose.cup is not none or dose.strength.whole <= limit
}

// Returns the same dose of the same strength, from a cup that fits.
fn cut_down(dose: Dose, step: PositiveWeight, limit: PositiveWeight) -> Dose? {
  if fits(dose, limit) { return dose }
  Dose { ..dose, strength: try heaviest_cup(dose.steps, dose.dilution(), step, limit) }
}

// Returns the heaviest cup of this dilution that fits, or none if the dose would take some of its
// last tenth.
fn heaviest_cup(
  dose_steps: Int,
  dilution: Int,
  step: PositiveWeight,
  limit: PositiveWeight,
) -> Strength? {
  require dose_steps > 0 and dilution > 0

  ink = limit / step / dilution
  if 10 * dose_steps > 9 * ink * dilution { return none }
  Strength { ink: ink * step, whole: ink * step * dilution }
}

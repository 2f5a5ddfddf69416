// Fits the additions to one exact total. With the total fixed, each ingredient's tolerance is just
// a range of steps, and they can be chosen one at a time.
import ./balances { Balance }
import ./plan { Job }
import ./quantity { PositiveWeight, Weight, picograms_per_microgram }
import ./recipe { Recipe, Span }

pub data Target {
  total: Weight,  // What the pot will weigh.
  steps: Int,  // How many steps are to be added to get there.
  aim: Weight,  // The size of the perfect batch that each ingredient should come close to.
  step_balance: Balance,  // Every addition is a whole number of its steps.
}

pub fn Target.step(self) -> PositiveWeight { @step_balance.step }

// How many steps may be added, and how many come closest to the recipe.
pub data Choice { least: Int, best: Int, most: Int } where 0 <= least <= best <= most

// How much of a mixture is the ingredient, and how much there is in all. For a cup, both are in
// micrograms.
pub data Strength { ink: PositiveWeight, whole: PositiveWeight }

// Only the ratio of this one means anything.
pub fn Strength.one_in(dilution: Int) -> Strength { Strength { ink: 1, whole: dilution } }

pub fn Strength.of_cup(ink_steps: Int, step: PositiveWeight, dilution: Int) -> Strength {
  Strength { ink: ink_steps * step, whole: ink_steps * step * dilution }
}

const undiluted = Strength { ink: 1, whole: 1 }

// Returns the steps that bring an ingredient within tolerance, given what the pot has of it.
pub fn Target.choice(
  self,
  recipe: Recipe,
  at: Size,
  content: Span,
  strength: Strength = undiluted,
) -> Choice? {
  // It offers every count of steps that fits in the total and is allowed, however the content is
  // rounded, and no other.
  spec limits = recipe.allowed(at, @total)
  claim every steps: Int {
    added = steps * @step_balance.step * picograms_per_microgram * strength.ink
    is_offered = result is some(choice) and choice.least <= steps <= choice.most
    is_offered
      == (0 <= steps <= @steps
        and content.low * strength.whole + added >= limits.low * strength.whole
        and content.high * strength.whole + added <= limits.high * strength.whole)
  }

  // A step brings `per_step / strength.whole` picograms.
  per_step = i128(@step()) * picograms_per_microgram * strength.ink
  allowed = recipe.allowed(at, @total)
  missing = i128(allowed.low - content.low) * strength.whole
  room = i128(allowed.high - content.high) * strength.whole
  least = max((missing + per_step - 1).floor_div(per_step), 0)
  most = min(room.floor_div(per_step), @steps)
  prove every steps: Int {
    (steps <= room.floor_div(per_step)) == (steps * per_step <= room)
      and (steps >= (missing + per_step - 1).floor_div(per_step)) == (steps * per_step >= missing)
  }

  if least > most { return none }

  wanted = i128(recipe.ideal(at, @aim) - content.low) * strength.whole
  nearest = (wanted + per_step / 2).floor_div(per_step)
  Choice { least: Int(least), best: Int(nearest.clamp(least, most)), most: Int(most) }
}

// Shares out exactly `steps` among the ingredients, or returns none if that can't be done within
// tolerance.
pub fn Target.share_out(self, job: Job, contents: [Span], steps: Int) -> List<Int>? {
  var choices = List<Choice>()
  for at, content in contents { choices.push(try @choice(job.recipe, at, content)) }
  share(choices, steps, choice => @handiest(choice, job.balances))
}

// The small additions choose first, so that the largest takes up the rounding. `pick` is offered
// only the steps that leave the others enough.
pub fn share(choices: [Choice], steps: Int, pick: fn(Choice) -> Int) -> List<Int>? {
  var others_least = choices.sum(choice => choice.least)
  var others_most = choices.sum(choice => choice.most)
  if not (others_least <= steps <= others_most) { return none }

  var shares = List.filled(choices.size, 0), left = steps
  for at in List.filled_by(choices.size, at => at).sorted_by(at => choices[at].best) {
    choice = choices[at]
    others_least -= choice.least
    others_most -= choice.most
    least = max(choice.least, left - others_most)
    most = min(choice.most, left - others_least)
    shares[at] = pick(Choice { least, best: choice.best.clamp(least, most), most })
    left -= shares[at]
  }

  shares
}

pub fn Target.handiest(self, choice: Choice, balances: [Balance]) -> Int {
  rounded = @rounded_for_one_balance(choice.best, balances)
  if choice.least <= rounded <= choice.most { rounded } else { choice.best }
}

// Rounds to the finest balance that holds the whole amount, or else to the one that holds most.
// That saves a trip to a second balance.
fn Target.rounded_for_one_balance(self, steps: Int, balances: [Balance]) -> Int {
  amount = steps * @step()
  usable = balances.filter(balance => balance.step % @step() == 0)
  holder = usable.min_by(balance => (max(amount - balance.capacity, 0), balance.step))
    else panic("the step balance is one of them")
  unit = holder.step / @step()
  (steps + unit / 2) / unit * unit
}

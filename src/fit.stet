// Fits the additions to one exact total. With the total fixed, each ingredient's tolerance is just
// a range of steps, and they can be chosen one at a time.
import ./balances { Balance }
import ./plan { Job }
import ./quantity { Weight, picograms_per_microgram }
import ./recipe { Recipe, Span }

pub data Target {
  total: Weight,  // What the pot will weigh.
  aim: Weight,    // The size of the perfect batch that each ingredient should come close to.
  fine: Balance,  // Every addition is a whole number of its steps.
}

// How many steps may be added, and how many come closest to the recipe.
pub data Choice { least: Int, best: Int, most: Int } where 0 <= least <= best <= most

// Returns the steps that bring an ingredient within tolerance, given what the pot has of it.
pub fn Target.choice(self, recipe: Recipe, at: Size, content: Span) -> Choice? {
  allowed = recipe.allowed(at, @total)
  step = @fine.step * picograms_per_microgram
  least = max((allowed.low - content.low).ceil_div(step), 0)
  most = (allowed.high - content.high).floor_div(step)
  if least > most { return none }
  nearest = (recipe.ideal(at, @aim) - content.low + step / 2).floor_div(step)
  Choice { least, best: nearest.clamp(least, most), most }
}

// Shares out exactly `steps` among the ingredients, or returns none if that can't be done within
// tolerance. The small additions choose first, so that the largest takes up the rounding.
pub fn Target.share_out(self, job: Job, contents: [Span], steps: Int) -> List<Int>? {
  var choices = List<Choice>()
  for at, content in contents { choices.push(try @choice(job.recipe, at, content)) }

  var others_least = choices.sum(choice => choice.least)
  var others_most = choices.sum(choice => choice.most)
  if not (others_least <= steps <= others_most) { return none }

  var shares = List.filled(choices.size, 0), left = steps
  for at in List.filled_by(choices.size, at => at).sorted_by(at => choices[at].best) {
    choice = choices[at]
    others_least -= choice.least
    others_most -= choice.most
    least = max(choice.least, left - others_most)
    most = min(choice.most, left - others_least)
    closest = choice.best.clamp(least, most)
    rounded = @rounded_for_one_balance(closest, job.balances)
    shares[at] = if least <= rounded <= most { rounded } else { closest }
    left -= shares[at]
  }

  shares
}

// Rounds to the finest balance that holds the whole amount, or else to the one that holds most.
// That saves a trip to a second balance.
fn Target.rounded_for_one_balance(self, steps: Int, balances: [Balance]) -> Int {
  amount = steps * @fine.step
  usable = balances.filter(balance => balance.step % @fine.step == 0)
  holder = usable.min_by(balance => (max(amount - balance.capacity, 0), balance.step))
    else panic("the fine balance is one of them")
  unit = holder.step / @fine.step
  (steps + unit / 2) / unit * unit
}

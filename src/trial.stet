// One try at a safe pot of one exact total. Every load's error narrows the other ingredients'
// ranges, so a trial guesses the errors first, and chooses its amounts under that guess. Each
// amount is taken to be weighed in the truest way.
import ./fit { Choice, Target }
import ./problem { Problem }
import ./quantity { picograms_per_microgram }
import ./recipe { Span }
import ./rooms { Purity, Room, Spread, foreign, pure }
import ./splits

// Which of an ingredient's safe amounts to take.
pub type Picking =
  | closest  // The closest to the recipe, as with exact balances.
  | truest   // The one with the least error: none at all, full loads, or a truer balance's steps.

// Allowing for an amount's error can add a load, with more error. That settles at once, unless the
// error is a large part of a load.
const max_looks = 16

pub data Trial {
  problem: read Problem,
  target: Target,
  leeway: F64,
  picking: Picking,
  spreads: List<Spread> = [],  // The guess, for all that goes into the pot for each ingredient.
  all: Spread = Spread {},     // Their sum.
}

// Guesses that nothing more has any error, so whatever is unsafe in this trial is unsafe in all.
pub fn Trial.hopeful(problem: Problem, target: Target) -> Trial {
  spreads = List.filled(problem.contents.size, Spread {})
  Trial { problem, target, leeway: rooms.rounding, picking: :truest, spreads }
}

pub fn Trial.guessing(self, take spreads: List<Spread>) -> Trial {
  Trial { ..self, all: Spread.sum(spreads), spreads }
}

// The first guess is for the amounts that exact balances would allow.
pub fn Trial.first_guess(self) -> List<Spread> {
  List.filled_by(@problem.contents.size, at => {
    shown = @target.choice(@problem.job.recipe, at, @problem.contents[at]) else return Spread {}
    @spread_of(@pick(shown, @picking))
  })
}

// No mix has less error than this guess. Each ingredient's pours weigh at least what it lacks,
// except that the base also comes with the others' doses.
pub fn Trial.least_guess(self) -> List<Spread> {
  in_cups = @problem.job.pot.premixes.sum(cup => cup.usable())
    + @problem.contents.size * @problem.job.heaviest_cup()
  List.filled_by(@problem.contents.size, at => {
    lacking = (@problem.job.recipe.allowed(at, @target.total).low - @problem.contents[at].high)
      / picograms_per_microgram
    poured = if at == @problem.job.recipe.base { lacking - in_cups } else { lacking }
    @least_spread((poured / @target.step()).clamp(0, @target.steps), @target.steps)
  })
}

pub fn Trial.spread_of(self, steps: Int) -> Spread {
  if steps == 0 { return Spread {} }
  Spread.of(splits.truest(steps * @target.step(), @problem.job.balances).amount)
}

// Returns the least error of any amount in a range of steps.
pub fn Trial.least_spread(self, least: Int, most: Int) -> Spread {
  @spread_of(@pick(Choice { least, best: least, most }, :truest))
}

// Returns the guess for all the other ingredients' pours.
pub fn Trial.others(self, at: Size) -> Spread { @all.minus(@spreads[at]) }

// Returns the room that the other ingredients' errors leave, apart from any that the caller counts.
pub fn Trial.room(self, at: Size, apart_from: Spread = Spread {}) -> Room {
  others = @others(at).minus(apart_from)
  @problem.rooms[at].in_total(@target.total, @leeway).after(0, others, foreign)
}

// Narrows the steps that exact balances would allow to those that are safe. It allows for the error
// of the best of them, and for no less than `expected`.
pub fn Trial.safe(self, shown: Choice, room: Room, purity: Purity, expected: Spread) -> Choice? {
  @narrowed(shown, room, purity, expected, @picking)
    else @narrowed(shown, room, purity, Spread {}, :truest)
}

fn Trial.narrowed(
  self,
  shown: Choice,
  room: Room,
  purity: Purity,
  expected: Spread,
  picking: Picking,
) -> Choice? {
  step = F64(@target.step())
  var own = expected
  for _ in 0..max_looks {
    left = room.after(0, own, purity)
    needed = if left.least > 0.0 { (left.least / (step * purity.least)).ceil() } else { 0.0 }
    fitting = (left.most / (step * purity.most)).floor()
    least = try max(needed, F64(shown.least)).to_int()
    most = try min(fitting, F64(shown.most)).to_int()
    if least > most { return none }

    best = @pick(Choice { least, best: shown.best.clamp(least, most), most }, picking)
    spread = @spread_of(best)
    if own.covers(spread) { return Choice { least, best, most } }
    own = own.covering(spread)
  }

  none
}

fn Trial.pick(self, choice: Choice, picking: Picking) -> Int {
  if picking == :closest or choice.least == choice.most { return choice.best }

  var best = choice.best, least_error = @spread_of(choice.best).over
  for balance in @problem.job.balances {
    for size in [balance.step, balance.full_load()] {
      unit = @unit(size)
      below = choice.best / unit * unit
      for steps in [below, below + unit, choice.least.round_up(unit)] {
        if not (choice.least <= steps <= choice.most) { continue }
        error = @spread_of(steps).over
        if (error, (steps - choice.best).abs()) < (least_error, (best - choice.best).abs()) {
          best = steps
          least_error = error
        }
      }
    }
  }

  best
}

// Returns the safe steps of an ingredient that isn't diluted.
pub fn Trial.undiluted(self, at: Size, content: Span, room: Room) -> Choice? {
  @safe(try @target.choice(@problem.job.recipe, at, content), room, pure, @spreads[at])
}

pub fn Trial.share_out(self, choices: [Choice], steps: Int) -> List<Int>? {
  if @picking == :closest {
    return fit.share(choices, steps, choice => @target.handiest(choice, @problem.job.balances))
  }

  // As few ingredients as possible take more loads than their truest amounts do.
  var held = choices.map(choice => Choice { ..choice, most: @topped_up(choice) })
  var short = steps - held.sum(choice => choice.most)
  for at in List.filled_by(held.size, at => at).sorted_by(at => held[at].most - choices[at].most) {
    if short <= 0 { break }
    short -= choices[at].most - held[at].most
    held[at] = choices[at]
  }

  fit.share(held, steps, choice => @pick(choice, :truest))
}

// Returns the most steps that have no more error than the best, as when its last load is filled.
fn Trial.topped_up(self, choice: Choice) -> Int {
  var top = choice.best
  for balance in @problem.job.balances {
    steps = min(choice.best.round_up(@unit(balance.full_load())), choice.most)
    if @spread_of(steps).over <= @spread_of(choice.best).over { top = max(top, steps) }
  }

  top
}

// Returns the fewest steps that are a whole number of this weight.
pub fn Trial.unit(self, weight: Int) -> Int { weight / weight.gcd(@target.step()) }

// Chooses what goes into the pot so that it ends safe, when the balances have errors.
import ./fit { Choice, Target }
import ./plan { Job }
import ./premixing { Mix }
import ./recipe { Span }
import ./rooms { Room, pure }
import ./trial { Picking, Trial }

// A guess is nearly always right by the second round, but two guesses can lead to each other.
const max_rounds = 4

// Returns a mix that brings the pot to the target, and that's safe if it's weighed in the truest
// way, give or take the leeway.
pub fn choose(job: Job, contents: [Span], rooms: [Room], target: Target, leeway: F64) -> Mix? {
  for picking in Picking.all {
    if settle(Trial { job, contents, rooms, target, leeway, picking }) is some(mix) { return mix }
  }

  none
}

// Takes each mix's errors as the next guess, until a mix is safe.
fn settle(take trial: Trial) -> Mix? {
  trial.guess(trial.first_guess())
  for _ in 0..max_rounds {
    mix = try mix_for(trial)
    spreads = mix.direct.map(steps => trial.spread_of(steps))
    was_right = spreads == trial.spreads
    trial.guess(spreads)
    if is_safe(trial, mix) { return mix }
    if was_right { break }
  }

  none
}

fn mix_for(trial: Trial) -> Mix? {
  var choices = List<Choice>()
  for at, content in trial.contents {
    choices.push(try trial.undiluted(at, content, trial.room(at)))
  }

  Mix { doses: [], direct: try trial.share_out(choices, trial.target.steps) }
}

// The trial's guess has to be this mix's own errors.
fn is_safe(trial: Trial, mix: Mix) -> Bool {
  for at, steps in mix.direct {
    room = trial.room(at).after(steps * trial.target.fine.step, trial.spreads[at], pure)
    if not room.is_filled() { return false }
  }

  true
}

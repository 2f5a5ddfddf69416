// What every search works from: the job, and what its pot has in it, worked out once.
import ./balances
import ./fit { Target }
import ./plan { Job }
import ./recipe { Span }
import ./rooms { Purity, Room }

pub type Problem {
  pub readonly job: Job,
  pub readonly contents: List<Span>,  // What the pot has of each ingredient, by shown weights.
  pub readonly rooms: List<Room>,  // The room that each has left, with the errors counted.
  pub readonly purities: List<List<Purity>>,  // For each of the pot's cups, and each ingredient.
  pub readonly least_error: F64,  // However an amount is weighed, it may be off by this part.
}

pub fn Problem.of(take job: Job) -> Problem {
  claim result.job.balances == job.balances

  Problem {
    contents: List.filled_by(job.recipe.ingredients.size, at => job.pot.content(at)),
    rooms: rooms.in_pot(job.pot, job.recipe),
    purities: job.pot.premixes.map(cup => rooms.purities_in(cup)),
    least_error: balances.least_relative_error(job.balances),
    job,
  }
}

// The plans for this problem are the *usual* ones, whose new cups may be any size.
pub fn Problem.without_cup_limit(self) -> Problem {
  claim result.job.balances == @job.balances

  Problem { ..self, job: Job { ..@job, cup: none } }
}

// A quick test, which is false only if no additions at all could be safe at this total.
pub fn Problem.could_end_safe(self, target: Target) -> Bool {
  added = target.steps * target.step()
  rooms.could_fill(@rooms, target.total, added, @least_error)
}

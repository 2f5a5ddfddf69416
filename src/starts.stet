// The totals that a search starts from. For a fresh plan that's the batch. A rescue may have to
// grow around what's already in the pot, since nothing can come out.
import ./balances
import ./plan { Job }
import ./problem { Problem }
import ./quantity { Weight, picograms_per_microgram }
import ./recipe { Span }
import ./rooms { Room, Spread, foreign }
import ./splits

// Where a search starts. `surplus` is the part of the total that's over the recipe but within
// tolerance, and that the other ingredients needn't make up for.
pub data Start { total: Weight, surplus: Weight = 0 }

// Lists the starts in the order that they're tried. The first aims at the recipe itself. If that
// takes too much ink, the second settles for the least that's within tolerance.
pub fn as_shown(problem: Problem) -> List<Start> {
  Problem { job, contents, .. } = problem
  var found = List<Start>()
  if to_restore(job, contents) is some(start) { found.push_unique(start) }
  if to_tolerate(job, contents) is some(start) { found.push_unique(start) }
  found
}

// Returns those two starts with the errors counted, so that "over" means that it may truly be. At
// the batch size, the loads that would fill the batch have errors too. Exact balances have none of
// these starts.
pub fn with_errors(problem: Problem) -> List<Start> {
  Problem { job, contents, rooms: in_pot, .. } = problem
  if not balances.have_errors(job.balances) { return [] }

  step = balances.finest(job.balances)[0].step
  filling = List.filled_by(contents.size, at => {
    missing = max(job.recipe.ideal(at, job.batch) - contents[at].low, 0) / picograms_per_microgram
    Spread.of(splits.truest(missing / step * step, job.balances).amount)
  })

  all = Spread.sum(filling)
  filled = List.filled_by(in_pot.size, at => in_pot[at].after(0, all.minus(filling[at]), foreign))

  var found = List<Start>()
  if at_worst(contents, filled) is some(worst) and to_restore(job, worst) is some(start) {
    found.push_unique(start)
  }

  if at_worst(contents, in_pot) is some(worst) and to_tolerate(job, worst) is some(start) {
    found.push_unique(start)
  }

  found
}

// Returns the total at which the worst overpour is back at its exact share. If nothing is over its
// tolerance, the batch keeps its size. Returns none if that's more than a tonne.
fn to_restore(job: Job, contents: [Span]) -> Start? {
  var size: Weight = job.batch
  for at, content in contents {
    if content.high > job.recipe.allowed(at, job.batch).high {
      size = max(size, try job.recipe.batch_holding(at, content.low, 0))
    }
  }

  var over = 0
  for at, content in contents { over += max(content.low - job.recipe.ideal(at, size), 0) }
  surplus = over / picograms_per_microgram
  Start { total: try Weight.of(max(size + surplus, job.pot.total())), surplus }
}

// Returns the least total at which nothing in the pot is over its tolerance.
fn to_tolerate(job: Job, contents: [Span]) -> Start? {
  var total: Weight = max(job.batch, job.pot.total())
  for at, ingredient in job.recipe.ingredients {
    total = max(total, try job.recipe.batch_holding(at, contents[at].high, ingredient.tolerance))
  }

  Start { total }
}

// Raises each content to the room that it takes up, or returns none if one takes up many tonnes.
fn at_worst(contents: [Span], taken: [Room]) -> List<Span>? {
  var worst = List<Span>()
  for at, content in contents {
    picograms = -taken[at].most * F64(picograms_per_microgram) * (1.0 - rooms.rounding)
    worst.push(Span { ..content, high: max(content.high, try picograms.to_int()) })
  }

  worst
}

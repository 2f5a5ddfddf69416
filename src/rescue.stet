// How large a batch has to grow around what's already in the pot, since nothing can come out.
import ./plan { Job }
import ./quantity { Weight, picograms_per_microgram }
import ./recipe { Span }

// Where a search starts. `surplus` is the part of the total that's over the recipe but within
// tolerance, and that the other ingredients needn't make up for.
pub data Start { total: Weight, surplus: Weight = 0 }

// Returns the total at which the worst overpour is back at its exact share. If nothing is over its
// tolerance, the batch keeps its size. Returns none if that's more than a tonne.
pub fn to_restore(job: Job, contents: [Span]) -> Start? {
  var size: Weight = job.batch
  for at, content in contents {
    if content.high > job.recipe.allowed(at, job.batch).high {
      size = max(size, try job.recipe.batch_holding(at, content.low, 0))
    }
  }

  var over = 0
  for at, content in contents { over += max(content.low - job.recipe.ideal(at, size), 0) }
  surplus = over / picograms_per_microgram
  Start { total: try Weight.of(max(size + surplus, job.pot.total())), surplus }
}

// Returns the least total at which nothing in the pot is over its tolerance.
pub fn to_tolerate(job: Job, contents: [Span]) -> Start? {
  var total: Weight = max(job.batch, job.pot.total())
  for at, ingredient in job.recipe.ingredients {
    total = max(total, try job.recipe.batch_holding(at, contents[at].high, ingredient.tolerance))
  }

  Start { total }
}

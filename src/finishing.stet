// Looks through all the ways to fill the pot to one exact total with no new cup. Each ingredient
// and each earlier cup gets a range of steps. It narrows the ranges to what could be safe, and then
// splits one, until each is a single count.
import ./fit { Target }
import ./problem { Problem }
import ./quantity { picograms_per_microgram }
import ./rooms { Purity, foreign, pure }
import ./trial { Trial }

// Nearly every pot is settled in a few dozen looks, but the ways to combine many cups are endless.
const max_looks = 20_000

// The steps to draw from each of the pot's cups, and to add of each ingredient.
pub data Finish { doses: List<Int>, direct: List<Int> }

data Range { least: Int, most: Int }

// The ranges are for each of the pot's cups, and then for each ingredient. So are an ingredient's
// purities, which say how much of each pour may truly be that ingredient.
data Search { trial: Trial, purities: List<List<Purity>> }

// Returns the first finish that passes a check, of those that seem safe when weighed in the truest
// way. It draws on as few cups as it can, and keeps close to the recipe.
pub fn first_where(problem: Problem, target: Target, passes: fn(Finish) -> Bool) -> Finish? {
  trial = Trial.hopeful(problem, target)
  cups = problem.job.pot.premixes
  in_cups = cups.map(cup => rooms.purities_in(cup))
  count = problem.contents.size
  search = Search {
    trial,
    purities: List.filled_by(count, at => {
      in_cups.map(cup => cup[at])
        + List.filled_by(count, ink => if ink == at { pure } else { foreign })
    }),
  }

  steps = target.steps
  usable = cups.map(cup => Range { least: 0, most: min(cup.usable() / target.step(), steps) })
  var waiting: List<List<Range>> = [usable + List.filled(count, Range { least: 0, most: steps })]
  for _ in 0..max_looks {
    wider = try waiting.pop()
    ranges = search.narrowed(wider) else continue
    if ranges != wider {
      waiting.push(ranges)
    } else if search.next_to_split(ranges) is some(pour) {
      for piece in reverse search.pieces(ranges, pour) {
        var next = copy ranges
        next[pour] = piece
        waiting.push(next)
      }
    } else {
      chosen = ranges.map(range => range.least)
      finish = Finish { doses: chosen[..cups.size], direct: chosen[cups.size..] }
      if passes(finish) { return finish }
    }
  }

  none
}

// Leaves out the steps that can't be safe, whatever the other pours are. Each pour counts with the
// least error of any amount in its range.
fn Search.narrowed(self, take ranges: List<Range>) -> List<Range>? {
  target = @trial.target
  (step, steps) = (F64(target.step()), F64(target.steps))
  spreads = ranges.map(range => @trial.least_spread(range.least, range.most))
  for at, purities in @purities {
    var room = @trial.room(at)
    for pour, purity in purities { room = room.after(0, spreads[pour], purity) }

    try keep_to(edit ranges, room.most / step, pour => purities[pour].most)
    try keep_to(edit ranges, -room.least / step, pour => -purities[pour].least)

    // All that's added and isn't base has to fit too, which ties the doses to each other.
    if at == @trial.problem.job.recipe.base {
      try keep_to(edit ranges, steps - room.least / step, pour => 1.0 - purities[pour].least)
      try keep_to(edit ranges, room.most / step - steps, pour => purities[pour].most - 1.0)
    }
  }

  try keep_to(edit ranges, steps, _ => 1.0)
  try keep_to(edit ranges, -steps, _ => -1.0)
  ranges
}

// Narrows the ranges so that the sum of each pour's steps times its factor can be at most `limit`.
// Returns none if it can't.
fn keep_to(edit ranges: List<Range>, limit: F64, factor: fn(Size) -> F64) -> ()? {
  var spare = limit + limit.abs() * rooms.rounding
  for pour, range in ranges {
    lowest = min(F64(range.least) * factor(pour), F64(range.most) * factor(pour))
    spare += lowest.abs() * rooms.rounding - lowest
  }

  if spare < 0.0 { return none }

  for pour, edit range in ranges {
    each_step = factor(pour)
    if F64(range.most - range.least) * each_step.abs() <= spare { continue }
    width = (spare / each_step.abs()).floor().to_int() else panic("it's narrower than the range")
    if each_step > 0.0 {
      range.most = range.least + width
    } else {
      range.least = range.most - width
    }
  }

  ()
}

// The doses go first, and then the small additions, so that the largest takes up the rounding.
fn Search.next_to_split(self, ranges: [Range]) -> Size? {
  List
    .filled_by(ranges.size, pour => pour)
    .filter(pour => ranges[pour].least < ranges[pour].most)
    .min_by(pour => (not @is_dose(pour), ranges[pour].most))
}

fn Search.is_dose(self, pour: Size) -> Bool { pour < @trial.problem.job.pot.premixes.size }

// Splits a pour's range, and lists the pieces from the best to the worst.
fn Search.pieces(self, ranges: [Range], pour: Size) -> List<Range> {
  Range { least, most } = ranges[pour]
  wanted = if @is_dose(pour) and least == 0 { 0 } else { @closest(ranges, pour) }
  middle = least + (most - least) / 2
  (lower, upper) = (Range { least, most: middle }, Range { least: middle + 1, most })
  if wanted < least { return [lower, upper] }
  if wanted > most { return [upper, lower] }

  [
    Range { least: wanted, most: wanted },
    Range { least, most: wanted - 1 },
    Range { least: wanted + 1, most },
  ].filter(piece => piece.least <= piece.most)
}

// Returns the steps of a pour that bring the first of its ingredients up to the recipe.
fn Search.closest(self, ranges: [Range], pour: Size) -> Int {
  target = @trial.target
  var steps = F64(target.steps)
  for at, purities in @purities {
    if purities[pour].most == 0.0 { continue }
    lacking = @trial.problem.job.recipe.ideal(at, target.total) - @trial.problem.contents[at].low
    var left = F64(lacking) / F64(picograms_per_microgram) / F64(target.step())
    for other, purity in purities {
      if other != pour { left -= F64(ranges[other].least) * purity.middle() }
    }

    steps = min(steps, max(left, 0.0) / purities[pour].middle())
  }

  steps.round().to_int() else panic("it's within the target's steps")
}

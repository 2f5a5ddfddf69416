// The sheet that the printer follows.
import unicode
import ./balances
import ./extremes { Share }
import ./plan { Job, Loads, Plan }
import ./pot { Pot }
import ./quantity { grams, picograms_per_microgram }
import ./recipe { Recipe }

type Percent = Decimal(2)

pub fn write(job: Job, plan: Plan) -> Text {
  if job.is_met_by(job.pot) {
    return "The pot is within tolerance. Add nothing.\n\n{as_read("It has", job)}"
  }

  var sections = List<Text>()
  if job.is_rescue { sections.push(as_read("The pot now has", job)) }

  sections.push("Weigh each line on its own, on a tared balance.\n")
  for cup in plan.cups {
    sections.push(
      weighings(
        "Make {cup.name} in a clean cup, and stir it well:",
        ingredient_rows(job.recipe, cup.loads),
      )
    )
  }

  finished = plan.carried_out(job.pot)
  var rows = ingredient_rows(job.recipe, plan.direct)
  for at, premix in finished.premixes { rows.append(weighing_rows(premix.name, plan.doses[at])) }
  sections.push(weighings("Add to the pot:", rows))
  sections.push(contents("That makes", job, finished))
  sections.join("\n")
}

// Says where the readings put all the ink. Under a mistyped or forgotten [pot] they count as a
// cup's, and if a [pot] comes later, only the printer can tell that from a real premix.
fn as_read(lead: Str, job: Job) -> Text {
  in_pot = if job.pot.total() > 0 { contents(lead, job, job.pot) } else { "The pot is empty.\n" }

  var rows = List<List<Text>>()
  for premix in job.pot.premixes {
    if premix.left() > 0 { rows.push([premix.name, grams(premix.left())]) }
  }

  if rows.is_empty() { return in_pot }
  "{in_pot}\n{weighings("Still in the cups, and not counted as in the pot:", rows)}"
}

fn weighings(heading: Str, rows: [List<Text>]) -> Text { section(heading, rows, [:left, :right]) }

fn ingredient_rows(recipe: Recipe, loads: [Loads]) -> List<List<Text>> {
  var rows = List<List<Text>>()
  for at, ingredient in recipe.ingredients {
    rows.append(weighing_rows(ingredient.name, loads[at]))
  }

  rows
}

fn weighing_rows(name: Str, loads: Loads) -> List<List<Text>> {
  var rows = List<List<Text>>()
  for load in loads {
    repeats = if load.times > 1 { "{load.times} x " } else { "" }
    rows.push([name, "{repeats}{grams(load.weight)}", "on {load.balance.name}"])
  }

  rows
}

fn contents(lead: Str, job: Job, pot: Pot) -> Text {
  total = pot.total()
  has_errors = balances.have_errors(job.balances)
  var headings: List<Text> = ["ingredient", "in the pot", "error"]
  if has_errors { headings.append(["lowest", "highest"]) }
  headings.push("allowed")

  var rows: List<List<Text>> = [headings]
  for at, ingredient in job.recipe.ingredients {
    content = pot.content(at).low
    var row: List<Text> = [
      ingredient.name,
      grams((content + picograms_per_microgram / 2) / picograms_per_microgram),
      share_error(job.recipe, at, Share.of(content, total * picograms_per_microgram)),
    ]

    if has_errors {
      row.push(share_error(job.recipe, at, extremes.lowest(pot, at)))
      row.push(share_error(job.recipe, at, extremes.highest(pot, at)))
    }

    row.push("{Percent.units(ingredient.tolerance).text().without_trailing_zeros()}%")
    rows.push(row)
  }

  var alignments = List.filled(headings.size, unicode.Align.right)
  alignments[0] = :left
  section("{lead} {grams(total)}:", rows, alignments)
}

// Returns how far an ingredient's share is from the recipe's, relative to the recipe's.
fn share_error(recipe: Recipe, at: Size, share: Share) -> Text {
  wanted = share.whole.mul_int(recipe.ingredients[at].parts)
  excess = share.part.mul_int(recipe.total_parts).sub(wanted)
  hundredths = excess.mul_int(10_000).div_rounded(wanted, :half_even) else panic("the pot is empty")
  error = Percent.units(hundredths.to_int() else panic("a tonne couldn't dilute this much"))
  if error > 0 { "+{error}%" } else { "{error}%" }
}

fn section(heading: Str, rows: [List<Text>], alignments: [unicode.Align]) -> Text {
  var text = "{heading}\n"
  for line in unicode.format_table(rows, alignments).lines() { text.add("  {line}\n") }
  text
}

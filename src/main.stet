// The command: it reads the files, hands the job to the planner and prints the sheet.
import cli
import io
import system
import ./balances
import ./lines { Mistake }
import ./plan { Job }
import ./planner { NoPlan }
import ./pot { Pot }
import ./quantity { PositiveWeight, Weight, grams, max_weight }
import ./readings
import ./recipe
import ./sheet

// A sheet is only written for a plan that `solve` returned, for the very job that was read.
claim before sheet.write(written_job, written_plan) {
  last read_job(_) returned job
    and job == written_job
    and last planner.solve(written_job) returned solved
    and solved == written_plan
}

// Scales an ink recipe to what the studio's balances can weigh.
type Command =
  | plan(recipe: cli.File, Options)                        // list what to weigh for a fresh batch
  | rescue(recipe: cli.File, readings: cli.File, Options)  // list what to add after an overpour

data Options {
  balances: cli.File,  // the file that lists the balances
  batch: Grams,        // the least ink to end with
  // the most ink to end with (by default, a plan may be 5% over and a rescue any size)
  max: Grams?,
  cup: Grams?,  // the most that each new premix may weigh
} where max is not some(most) or batch.weight <= most.weight, "--max is less than --batch"

Command is cli.Cli

Options is cli.Cli {
  balances as "--balances FILE",
  batch as "--batch GRAMS",
  max as "--max GRAMS",
  cup as "--cup GRAMS"
}

data Grams { weight: PositiveWeight }

Grams is Shown {
  fn text(self) -> Text { quantity.millionths(@weight) }
}

Grams is FromText {
  misfit = "must be grams above 0 and up to 1000000, such as 2500 or 12.5"

  fn read(text: Str) -> Grams? {
    Grams { weight: try PositiveWeight.of(try quantity.read_weight(text)) }
  }
}

table Exit    | code: u8 {
  no_plan     | 1
  bad_input   | 2
  output_lost | 3
}

data Failure { exit: Exit, message: Text }

fn load<T: Owned>(file: cli.File, parse: fn(Str) -> T fails Mistake) -> T {
  text = io.read_text(file.path()) catch e { fail Failure { exit: :bad_input, message: "{e}" } }
  parse(text) catch mistake {
    place = if mistake.line is some(line) { "{file}:{line}" } else { "{file}" }
    fail Failure { exit: :bad_input, message: "{place}: {mistake.message}" }
  }
}

fn read_job(command: Command) -> Job {
  match command {
    :plan(recipe_file, options) => {
      batch = options.batch.weight
      fresh_job(recipe_file, options, min(batch + batch / 20, max_weight))
    }
    :rescue(recipe_file, readings_file, options) => {
      job = fresh_job(recipe_file, options, max_weight)
      pot = load(readings_file, text => readings.parse(text, job.recipe, job.balances))
      Job { ..job, pot, is_rescue: true }
    }
  }
}

fn fresh_job(recipe_file: cli.File, options: Options, default_max: Weight) -> Job {
  wanted = load(recipe_file, text => recipe.parse(text))
  Job {
    recipe: wanted,
    balances: load(options.balances, text => balances.parse(text)),
    pot: Pot.empty(wanted),
    batch: options.batch.weight,
    max: options.max?.weight else default_max,
    cup: options.cup?.weight,
  }
}

fn explain(job: Job, refusal: NoPlan) -> Text {
  var message = "found no way to meet the tolerances with at most {grams(job.max)} of ink."
  if refusal.smallest is some(total) {
    message.add(" There is one with {grams(total)}: pass --max {quantity.millionths(total)}.")
  }

  if balances.have_errors(job.balances) { message.add(" The balances' errors were counted.") }

  if job.recipe.base is none {
    message.add(" The recipe marks no ingredient as `base`, so nothing could be premixed.")
  }

  if job.cup is some(most) { message.add(" The cups were limited to {grams(most)}.") }

  message
}

fn run(command: Command) {
  // All of that sheet is printed, and nothing else.
  claim if succeeds {
    any sheet.write(_, _) returned text { io.printed() == text.bytes }
  }

  job = read_job(command)
  solved = planner.solve(job) catch refusal {
    fail Failure { exit: :no_plan, message: explain(job, refusal) }
  }

  io.with_stdout(print => print(sheet.write(job, solved))) catch e {
    fail Failure { exit: :output_lost, message: "the sheet is incomplete: {e.text()}" }
  }
}

fn main() -> u8 {
  command = cli.read<Command>("inkweigh") catch e { return cli.report(e) }
  run(command) catch failure {
    return io.report(failure.exit.code, "inkweigh: {system.unquoted_line(failure.message)}")
  }

  0
}

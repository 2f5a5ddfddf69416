// Has the model printer ask the command for sheets, and follow them.
import server/scenarios { CommandResult, run_command, write_file }
import ../drawn { DrawnJob, Slip }
import ../main { refusal, with_tool }
import ../printer { Printer, tonne }
import ../sheets { in_grams, micrograms }

pub fn ask(command: Str, printer: Printer, options: Str) -> CommandResult {
  write_file("recipe", printer.recipe_file())
  write_file("scales", printer.balances_file())
  write_file("poured", printer.readings_file())
  cup = printer.cup_size.map(size => "--cup {in_grams(size)}") else ""
  run_command("{command} --balances scales {options} {cup}")
}

pub fn sheet_for(command: Str, printer: Printer, batch: Int) -> Text {
  ran = ask(command, printer, "--batch {batch}")
  expect ran.exit_code == 0 and ran.stderr == ""
  ran.stdout
}

pub fn sizes(batch: Int, max: Int?) -> Text {
  "--batch {in_grams(batch)}" + (max.map(most => " --max {in_grams(most)}") else "")
}

// A sheet, and the range that its total has to be in.
pub data Answer { sheet: Text, least: Int, most: Int }

// Asks for a sheet, and takes a refusal's advice. Returns none if there is no advice.
pub fn answer_to(command: Str, printer: Printer, job: DrawnJob) -> Answer? {
  batch = job.batch()
  most = job.max() else if command.starts_with("plan") { batch * 105 / 100 } else { tonne }
  ran = ask(command, printer, sizes(batch, job.max()))
  if printer.has_over_a_tonne() {
    expect ran.exit_code == 2 and ran.stdout == "" and ran.stderr.contains("1000000")
    return none
  }

  if ran.exit_code == 0 {
    expect ran.stderr == ""
    return Answer { sheet: ran.stdout, least: batch, most }
  }

  advice = ran.stderr.cut_text("pass --max ").1?.words().first()
  advised = advice.map(word => micrograms(word.trim_suffix(".")))
  expect ran == no_way(printer, most, advised)
  if printer.ample_max(batch) is some(ample) { expect advised is some(total) and total <= ample }

  total = advised else {
    expect ask(command, printer, sizes(batch, tonne)) == no_way(printer, tonne, none)
    return none
  }

  // The advice is the least --max that's accepted.
  expect total > most
  expect ask(command, printer, sizes(batch, total - 1)) == no_way(printer, total - 1, total)
  again = ask(command, printer, sizes(batch, total))
  expect again.exit_code == 0 and again.stderr == ""
  Answer { sheet: again.stdout, least: total, most: total }
}

fn no_way(printer: Printer, most: Int, advised: Int?) -> CommandResult {
  var message = "found no way to meet the tolerances with at most {in_grams(most)} g of ink."
  if advised is some(total) {
    message.add(" There is one with {in_grams(total)} g: pass --max {in_grams(total)}.")
  }

  if printer.has_errors() { message.add(" The balances' errors were counted.") }

  if not printer.has_base() {
    message.add(" The recipe marks no ingredient as `base`, so nothing could be premixed.")
  }

  if printer.cup_size is some(size) { message.add(" The cups were limited to {in_grams(size)} g.") }

  refusal(1, message)
}

pub fn follow_exactly(edit printer: Printer, answer: Answer) {
  printer.follow(answer.sheet, _ => 0)
  printer.expect_right_color()
  expect answer.least <= printer.total() <= answer.most
}

pub fn plan_and_rescue(job: DrawnJob, fresh: Printer, slips: [Slip]) {
  rescue = "rescue recipe poured"
  with_tool(() => {
    var printer = copy fresh
    var answer = answer_to("plan recipe", printer, job) else return
    for slip in slips {
      unlucky = printer.pours + slip.pour % max(answer.sheet.count(" g  on "), 1)
      over = slip.weight(answer.least)
      printer.follow(
        answer.sheet,
        pours => if pours == unlucky { over } else { 0 },
        slip.is_noticed,
      )
      answer = answer_to(rescue, printer, job) else return
    }

    follow_exactly(edit printer, answer)
    finished = ask(rescue, printer, sizes(job.batch(), answer.most))
    expect finished.stdout.starts_with("The pot is within tolerance. Add nothing.")
    follow_exactly(edit printer, Answer { ..answer, sheet: finished.stdout })
  })
}

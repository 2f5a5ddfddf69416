// These tests run the real main on a simulated machine.
import server/scenarios { CommandResult, run_command, start_command, write_file }
import ./drawn {
  Count, DrawnJob, Equipment, PlainColor, Roughness, Slip, Slips, bench, roomy_printer,
}
import ./printer { Printer, tonne }
import ./sheets { begun, heaviest_cup_in, in_grams, micrograms, weighings_in }

const studio = "bench: step 1 g capacity 3000 g\nfine: step 0.1 g capacity 300 g\n"
const orange = "żółć: 2 within 1%\nczerwień: 1 within 0,5%\n"
const green = """
  # Poster green
  clear base: 55 within 2% base
  żółć: 38 within 1%
  błękit: 6.985 within 1%
  czerń: 0.015 within 2%
  """

fn with_tool(scene: fn()) {
  files = [("studio", studio), ("orange", orange), ("green", green)]
  scenarios.run(main, autostart: false, files: files.map(x => (x.0, x.1.bytes)), scene)
}

fn refusal(exit_code: u8, message: Str) -> CommandResult {
  CommandResult { exit_code, stderr: "inkweigh: {message}\n" }
}

test "a sheet names a balance for every weight" with scenarios {
  sheet = """
    Weigh each line on its own, on a tared balance.

    Add to the pot:
      żółć      2 x 3000 g  on bench
      żółć           647 g  on bench
      czerwień      3000 g  on bench
      czerwień       323 g  on bench

    That makes 9970 g:
      ingredient  in the pot   error  allowed
      żółć            6647 g  +0.01%       1%
      czerwień        3323 g  -0.01%     0.5%

    """
  with_tool(() => {
    expect run_command("plan orange --balances studio --batch 9970")
      == CommandResult { stdout: sheet }
  })
}

test "a trace of black goes through a premix" with scenarios {
  sheet = """
    Weigh each line on its own, on a tared balance.

    Make premix 1 in a clean cup, and stir it well:
      clear base  9.9 g  on fine
      czerń       0.1 g  on fine

    Add to the pot:
      clear base  133.7 g  on fine
      żółć           95 g  on fine
      błękit       17.5 g  on fine
      premix 1      3.8 g  on fine

    That makes 250 g:
      ingredient  in the pot   error  allowed
      clear base   137.462 g  -0.03%       2%
      żółć              95 g   0.00%       1%
      błękit          17.5 g  +0.21%       1%
      czerń          0.038 g  +1.33%       2%

    """
  with_tool(() => {
    expect run_command("plan green --balances studio --batch 250")
      == CommandResult { stdout: sheet }
  })
}

test "a rescue shows the damage, and what mends it" with scenarios {
  sheet = """
    The pot now has 105 g:
      ingredient  in the pot    error  allowed
      żółć              60 g  -14.29%       1%
      czerwień          45 g  +28.57%     0.5%

    Weigh each line on its own, on a tared balance.

    Add to the pot:
      żółć  30 g  on fine

    That makes 135 g:
      ingredient  in the pot  error  allowed
      żółć              90 g  0.00%       1%
      czerwień          45 g  0.00%     0.5%

    """
  with_tool(() => {
    write_file("poured", "żółć: 60\nczerwień: 45")
    expect run_command("rescue orange poured --balances studio --batch 90")
      == CommandResult { stdout: sheet }
    expect run_command("rescue orange poured --balances studio --batch 90 --max 120").exit_code == 1

    write_file("poured", "żółć: 60\nczerwień: 45\nżółć: 30")
    again = run_command("rescue orange poured --balances studio --batch 90")
    expect again.stdout.starts_with("The pot is within tolerance. Add nothing.\n\nIt has 135 g:\n")
  })
}

const green_cup = "[premix 1]\nclear base: 9.9 g\nczerń: 0.1 g\n"
const fine_only = "fine: step 0.1 g capacity 300 g\n"

fn rescue_of(
  inks: Str,
  poured: Str,
  scales: Str = studio,
  batch: Int = 250,
  options: Str = "",
) -> CommandResult {
  write_file("inks", inks)
  write_file("poured", poured)
  write_file("scales", scales)
  run_command("rescue inks poured --balances scales --batch {batch} {options}")
}

fn no_pot_after(cup: Str, line: Int) -> CommandResult {
  refusal(
    2,
    "poured:{line}: [{cup}] is read as a cup, so a [pot] must follow it,"
      + " above any readings for the pot",
  )
}

test "a mistyped or forgotten [pot] is refused, at the last cup's heading" with scenarios {
  inks = "clear base: 133.7 g\nżółć: 95 g\n"
  blue = "błękit: 21.3 g\n"
  with_tool(() => {
    expect rescue_of(green, "{green_cup}\n[the pot]\n{inks}{blue}") == no_pot_after("the pot", 5)
    expect rescue_of(green, "[pot]\n{inks}{green_cup}{blue}") == no_pot_after("premix 1", 4)
  })
}

test "the [pot] after a cup may have nothing under it yet" with scenarios {
  sheet = """
    The pot is empty.

    Still in the cups, and not counted as in the pot:
      premix 1  10 g

    Weigh each line on its own, on a tared balance.

    Add to the pot:
      clear base  133.7 g  on fine
      żółć           95 g  on fine
      błękit       17.5 g  on fine
      premix 1      3.8 g  on fine

    That makes 250 g:
      ingredient  in the pot   error  allowed
      clear base   137.462 g  -0.03%       2%
      żółć              95 g   0.00%       1%
      błękit          17.5 g  +0.21%       1%
      czerń          0.038 g  +1.33%       2%

    """
  with_tool(() => {
    expect rescue_of(green, "{green_cup}[pot]\n") == CommandResult { stdout: sheet }
  })
}

// The premix is already poured, and 6.2 g of it is left.
fn green_with_blue(blue: Str) -> Text {
  "{green_cup}[pot]\nclear base: 133.7 g\nżółć: 95 g\npremix 1: 3.8 g\nbłękit: {blue} g\n"
}

test "a rescue takes a smaller dose, if that leaves a tenth of the cup" with scenarios {
  sheet = """
    The pot now has 275 g:
      ingredient  in the pot     error  allowed
      clear base   137.462 g    -9.12%       2%
      żółć              95 g    -9.09%       1%
      błękit          42.5 g  +121.25%       1%
      czerń          0.038 g    -7.88%       2%

    Still in the cups, and not counted as in the pot:
      premix 1  6.2 g

    Weigh each line on its own, on a tared balance.

    Add to the pot:
      clear base  192.1 g  on fine
      żółć        136.2 g  on fine
      premix 1      5.2 g  on fine

    That makes 608.5 g:
      ingredient  in the pot   error  allowed
      clear base    334.71 g  +0.01%       2%
      żółć           231.2 g  -0.01%       1%
      błękit          42.5 g  -0.01%       1%
      czerń           0.09 g  -1.40%       2%

    """
  with_tool(() => {
    expect rescue_of(green, green_with_blue("42.5")) == CommandResult { stdout: sheet }
  })
}

test "a rescue makes a new premix, sooner than empty a cup" with scenarios {
  sheet = """
    The pot now has 120 g:
      ingredient  in the pot    error  allowed
      base           79.95 g  -16.67%       1%
      red               40 g  +66.67%       1%
      black           0.05 g  -16.67%       1%

    Still in the cups, and not counted as in the pot:
      premix 1  0.5 g

    Weigh each line on its own, on a tared balance.

    Make premix 2 in a clean cup, and stir it well:
      base   0.9 g  on fine
      black  0.1 g  on fine

    Add to the pot:
      base      79.5 g  on fine
      premix 2   0.5 g  on fine

    That makes 200 g:
      ingredient  in the pot  error  allowed
      base           159.9 g  0.00%       1%
      red               40 g  0.00%       1%
      black            0.1 g  0.00%       1%

    """
  inks = "base: 79.95 within 1% base\nred: 20 within 1%\nblack: 0.05 within 1%\n"
  poured =
    "[premix 1]\nbase: 0.9 g\nblack: 0.1 g\n[pot]\nbase: 79.5 g\npremix 1: 0.5 g\nred: 40 g\n"
  with_tool(() => {
    expect rescue_of(inks, poured, fine_only, 100) == CommandResult { stdout: sheet }

    (shown, some(asked)) = rescue_of(green, green_with_blue("46.5")).stdout.cut_text("Weigh each")
      else panic("there's no sheet")
    expect shown.contains("  premix 1  6.2 g\n")
    expect asked.contains("Make premix 2 ") and not asked.contains("premix 1")
  })
}

// A [pot] further down hides the slip from the reader, so the sheet has to show it.
test "a rescue says so when it takes the pot's readings for a cup's" with scenarios {
  with_tool(() => {
    rescue = "rescue green poured --balances studio --batch 250"
    cups = "Still in the cups, and not counted as in the pot:"

    write_file("poured", "[the pot]\nclear base: 146.2\nżółć: 120\n[pot]")
    expect run_command(rescue).stdout
      .starts_with("The pot is empty.\n\n{cups}\n  the pot  266.2 g\n\n")

    // The second [pot] came a line too late.
    write_file(
      "poured",
      "[pot]\nżółć: 100\n[cup]\nclear base: 9.9\nczerń: 0.1\nclear base: 170\n[pot]",
    )
    expect run_command(rescue).stdout.contains("\n\n{cups}\n  cup  180 g\n\n")

    write_file("poured", "")
    expect run_command(rescue).stdout.starts_with("The pot is empty.\n\nWeigh each line")
  })
}

test "a premix can be written down under the name that the rescue gave it" with scenarios {
  with_tool(() => {
    rescue = "rescue green poured --balances studio --batch 250"
    poured = "[premix 1]\n[pot]\nclear base: 100\n"
    write_file("poured", poured)
    expect run_command(rescue).stdout.contains("Make premix 1 ")
    write_file("poured", "{poured}[premix 1]\nclear base: 9.9\nczerń: 0.2\n[pot]\n")
    expect run_command(rescue).stdout.contains("\n  premix 1     1.9 g  on fine\n")
  })
}

test "a trace that a tonne can only just dilute is rescued" with scenarios {
  with_tool(() => {
    write_file("faint", "black: 0.000001 within 99.99%\nbase: 999999999 within 1% base")
    write_file("poured", "[cup]\nblack: 0.000001\nbase: 0.001\n[pot]\ncup: 0.000001")
    rescued = run_command("rescue faint poured --balances studio --batch 90")
    expect rescued.stdout.contains("+99899999900000.10%")
  })
}

test "a batch that's too small is refused, and the advice works" with scenarios {
  with_tool(() => {
    expect run_command("plan orange --balances studio --batch 1") == refusal(
      1,
      "found no way to meet the tolerances with at most 1.05 g of ink."
        + " There is one with 1.2 g: pass --max 1.2."
        + " The recipe marks no ingredient as `base`, so nothing could be premixed.",
    )
    advised = run_command("plan orange --balances studio --batch 1 --max 1.2")
    expect advised.stdout.contains("That makes 1.2 g")
  })
}

test "a mistake in a file is reported with its place" with scenarios {
  with_tool(() => {
    write_file("twice", "red: 1 within 1%\n\nRed: 2 within 1%")
    write_file("empty", "")
    expect run_command("plan twice --balances studio --batch 1")
      == refusal(2, "twice:3: Red is listed twice")
    expect run_command("plan orange --balances empty --batch 1")
      == refusal(2, "empty: there are no balances")
    expect run_command("rescue orange twice --balances studio --batch 1")
      == refusal(2, "twice:1: expected one reading, as in `red: 31.4 g`")
    expect run_command("plan lost --balances studio --batch 1")
      == refusal(2, "\"lost\": no such file or folder")
  })
}

fn ink_or_comment(place: Str) -> CommandResult {
  refusal(
    2,
    "{place}: this line could be a comment or an entry, so put a space after the # for a comment,"
      + " or drop the # from a name",
  )
}

test "a line that could be an ink or a comment is refused" with scenarios {
  with_tool(() => {
    write_file(
      "inks",
      "clear base: 60 within 2% base\nyellow: 37 within 1%\n#C41 blue: 3 within 1%\n",
    )
    write_file("scales", studio)
    expect run_command("plan inks --balances scales --batch 250") == ink_or_comment("inks:3")
  })
}

test "a plain comment is skipped, and an ink may be known by its number" with scenarios {
  inks = """
    ## Poster: orange
    #draft
    clear base: 60 within 2% base
    yellow: 36 within 1%
    # C41 blue: 3 within 1%
    #185 red: 4 within 1%
    """
  sheet = """
    Weigh each line on its own, on a tared balance.

    Add to the pot:
      clear base  150 g  on fine
      yellow       90 g  on fine
      #185 red     10 g  on fine

    That makes 250 g:
      ingredient  in the pot  error  allowed
      clear base       150 g  0.00%       2%
      yellow            90 g  0.00%       1%
      #185 red          10 g  0.00%       1%

    """
  with_tool(() => {
    write_file("inks", inks)
    write_file("scales", studio)
    expect run_command("plan inks --balances scales --batch 250") == CommandResult { stdout: sheet }
  })
}

test "no file loses an entry whose name begins with #" with scenarios {
  name = each("#C41 blue", "#żółć", "#-5", "#(old) red", "#")
  indent = each("", " \t")
  with_tool(() => {
    inks = "red: 5 within 1%\n"
    odd = "{indent}{name}:"
    expect rescue_of("{inks}{odd} 1 within 1%", "") == ink_or_comment("inks:2")
    expect rescue_of(inks, "", "{fine_only}{odd} step 1 capacity 9") == ink_or_comment("scales:2")
    expect rescue_of(inks, "red: 1\n{odd} 1") == ink_or_comment("poured:2")
  })
}

const gray = "clear base: 99.95 within 1% base\nblack: 0.05 within 5%\n"

test "a cup that's named like a comment is refused" with scenarios {
  poured = "[# 1]\nclear base: 19.8 g\nblack: 0.2 g\n[pot]\n# 1: 10 g\n"
  with_tool(() => {
    expect rescue_of(gray, poured, "fine: step 0.1 g capacity 2000 g\n", 200)
      == refusal(2, "poured:1: a cup's name can only begin with # if a digit comes next")
  })
}

test "a comment ends at a carriage return" with scenarios {
  sheet = """
    The pot now has 101 g:
      ingredient  in the pot    error  allowed
      base              60 g   -0.99%       1%
      blue               5 g  +23.76%       1%
      yellow            36 g   -0.99%       1%

    Weigh each line on its own, on a tared balance.

    Add to the pot:
      base    15 g  on fine
      yellow   9 g  on fine

    That makes 125 g:
      ingredient  in the pot  error  allowed
      base              75 g  0.00%       1%
      blue               5 g  0.00%       1%
      yellow            45 g  0.00%       1%

    """
  inks = "base: 60 within 1% base\r\n# the blue\rblue: 4 within 1%\nyellow: 36 within 1%\n"
  poured = "# Tuesday\rbase: 60 g\ryellow: 36 g\rblue: 5 g\r"
  scales = each(fine_only, "# the studio\r{fine_only}")
  with_tool(() => {
    expect rescue_of(inks, poured, scales, 100) == CommandResult { stdout: sheet }
  })
}

test "a reading that begins and ends with a bracket is counted" with scenarios {
  sheet = """
    The pot now has 253.8 g:
      ingredient  in the pot    error   lowest  highest  allowed
      base           137.5 g   -1.50%   -1.55%   -1.44%       2%
      yellow            95 g   -1.50%   -1.57%   -1.43%       1%
      [C41] blue      21.3 g  +19.89%  +19.59%  +20.20%       1%

    Weigh each line on its own, on a tared balance.

    Add to the pot:
      base    29.9 g  on fine [2]
      yellow  20.6 g  on fine [2]

    That makes 304.3 g:
      ingredient  in the pot   error  lowest  highest  allowed
      base           167.4 g  +0.02%  -0.06%   +0.10%       2%
      yellow         115.6 g  -0.03%  -0.13%   +0.07%       1%
      [C41] blue      21.3 g   0.00%  -0.29%   +0.28%       1%

    """
  inks = "base: 55 within 2% base\nyellow: 38 within 1%\n[C41] blue: 7 within 1%\n"
  poured = "base: 137.5 g on fine [2]\nyellow: 95 g on fine [2]\n[C41] blue: 21.3 g on fine [2]\n"
  with_tool(() => {
    expect rescue_of(inks, poured, "fine [2]: step 0.1 g capacity 300 g error 0.05 g\n")
      == CommandResult { stdout: sheet }
  })
}

test "a reading in brackets is refused at its line" with scenarios {
  with_tool(() => {
    refused = rescue_of(green, "[pot]\nclear base: 133.7 g\nżółć: 95 g\n[błękit: 21.3 g]\n")
    expect refused.exit_code == 2 and refused.stdout == ""
    expect refused.stderr.starts_with("inkweigh: poured:4: ")
  })
}

test "a line of any file has one entry, whatever its name and whatever comes between two"
    with scenarios {
  name = each("red", "red 1:2", "PMS: 185", "#185 red", "within capacity")
  colon = each(":", ": ")
  second = "{each(" ", ", ", "; ", " # ", "  #", " // ")}{name}{colon}"
  files = [("inks", "5 within 1%"), ("scales", "step 1 g capacity 900 g"), ("poured", "7 g")]
  rescue = "rescue inks poured --balances scales --batch 9"
  with_tool(() => {
    for (file, figures) in files { write_file(file, "{name}{colon}{figures}") }
    expect run_command(rescue).stdout.contains("\n  {name}  2 g  on {name}\n")

    for (file, figures) in files {
      write_file(file, "{name}{colon}{figures}{second}{figures}")
      refused = run_command(rescue)
      expect refused.exit_code == 2 and refused.stderr.starts_with("inkweigh: {file}:1: ")
      write_file(file, "{name}{colon}{figures}")
    }
  })
}

test "a wrong size is refused" with scenarios {
  options =
    each("", "--batch 0", "--batch -1", "--batch 1,000", "--batch 1000001", "--batch 9 --max 8")
  with_tool(() => {
    refused = run_command("plan orange --balances studio {options}")
    expect refused.exit_code == 2 and refused.stdout == "" and refused.stderr.contains("--batch")
  })
}

test "a reader that goes away ends the tool with 141" with scenarios {
  with_tool(() => {
    process = start_command("plan orange --balances studio --batch 90")
    process.close_output()
    expect process.wait_for_exit(1m) == 141
  })
}

fn ask(command: Str, printer: Printer, options: Str) -> CommandResult {
  write_file("recipe", printer.recipe_file())
  write_file("scales", printer.balances_file())
  write_file("poured", printer.readings_file())
  cup = printer.cup_size.map(size => "--cup {in_grams(size)}") else ""
  run_command("{command} --balances scales {options} {cup}")
}

fn sheet_for(command: Str, printer: Printer, batch: Int) -> Text {
  ran = ask(command, printer, "--batch {batch}")
  expect ran.exit_code == 0 and ran.stderr == ""
  ran.stdout
}

test "a printer who follows a plan gets the color and the batch" (
  colors: [PlainColor; 4],
  equipment: [Equipment; 2],
  size: Count,
) with scenarios {
  batch = 500 + 37 * size
  with_tool(() => {
    var printer = roomy_printer(colors, equipment)
    printer.follow(sheet_for("plan recipe", printer, batch), _ => 0)
    printer.expect_right_color()
    expect batch * 1_000_000 <= printer.total() <= batch * 1_050_000
  })
}

test "a printer who overpours, even during a rescue, ends with the right color" (
  colors: [PlainColor; 3],
  equipment: [Equipment; 2],
  slips: [Count; 3],
) with scenarios {
  with_tool(() => {
    var printer = roomy_printer(colors, equipment)
    for round, command in ["plan recipe", "rescue recipe poured"] {
      // One of the sheet's first seven pours goes over, by as much as half a gram.
      unlucky = printer.pours + slips[round] % 7
      printer.follow(sheet_for(command, printer, 600), pours => {
        if pours == unlucky { slips[2] * 5_003 } else { 0 }
      })
    }

    printer.follow(sheet_for("rescue recipe poured", printer, 600), _ => 0)
    printer.expect_right_color()
    expect printer.total() >= 600_000_000
  })
}

fn sizes(batch: Int, max: Int?) -> Text {
  "--batch {in_grams(batch)}" + (max.map(most => " --max {in_grams(most)}") else "")
}

// A sheet, and the range that its total has to be in.
data Answer { sheet: Text, least: Int, most: Int }

// Asks for a sheet, and takes a refusal's advice. Returns none if there is no advice.
fn answer_to(command: Str, printer: Printer, job: DrawnJob) -> Answer? {
  batch = job.batch()
  most = job.max() else if command.starts_with("plan") { batch * 105 / 100 } else { tonne }
  ran = ask(command, printer, sizes(batch, job.max()))
  if printer.has_over_a_tonne() {
    expect ran.exit_code == 2 and ran.stdout == "" and ran.stderr.contains("1000000")
    return none
  }

  if ran.exit_code == 0 {
    expect ran.stderr == ""
    return Answer { sheet: ran.stdout, least: batch, most }
  }

  advice = ran.stderr.cut_text("pass --max ").1?.words().first()
  advised = advice.map(word => micrograms(word.trim_suffix(".")))
  expect ran == no_way(printer, most, advised)
  if printer.ample_max(batch) is some(ample) { expect advised is some(total) and total <= ample }

  total = advised else {
    expect ask(command, printer, sizes(batch, tonne)) == no_way(printer, tonne, none)
    return none
  }

  // The advice is the least --max that's accepted.
  expect total > most
  expect ask(command, printer, sizes(batch, total - 1)) == no_way(printer, total - 1, total)
  again = ask(command, printer, sizes(batch, total))
  expect again.exit_code == 0 and again.stderr == ""
  Answer { sheet: again.stdout, least: total, most: total }
}

fn no_way(printer: Printer, most: Int, advised: Int?) -> CommandResult {
  var message = "found no way to meet the tolerances with at most {in_grams(most)} g of ink."
  if advised is some(total) {
    message.add(" There is one with {in_grams(total)} g: pass --max {in_grams(total)}.")
  }

  if printer.has_errors() { message.add(" The balances' errors were counted.") }

  if not printer.has_base() {
    message.add(" The recipe marks no ingredient as `base`, so nothing could be premixed.")
  }

  if printer.cup_size is some(size) { message.add(" The cups were limited to {in_grams(size)} g.") }

  refusal(1, message)
}

fn follow_exactly(edit printer: Printer, answer: Answer) {
  printer.follow(answer.sheet, _ => 0)
  printer.expect_right_color()
  expect answer.least <= printer.total() <= answer.most
}

test "any recipe gets a right plan, or a refusal whose advice gives one" (job: DrawnJob)
    with scenarios {
  set_time_limit(120s)
  with_tool(() => {
    var printer = job.printer()
    follow_exactly(edit printer, answer_to("plan recipe", printer, job) else return)
  })
}

test "any overpours get a right rescue, or a refusal whose advice gives one" (
  job: DrawnJob,
  slips: Slips,
) with scenarios {
  set_time_limit(120s)
  plan_and_rescue(job, job.printer(), slips)
}

test "on balances with errors, every sheet is safe and its figures are right" (
  job: DrawnJob,
  errors: [Roughness; 3],
  slips: Slips?,
) with scenarios {
  set_time_limit(120s)
  plan_and_rescue(job, job.printer(errors), slips else [])
}

fn plan_and_rescue(job: DrawnJob, fresh: Printer, slips: [Slip]) {
  rescue = "rescue recipe poured"
  with_tool(() => {
    var printer = copy fresh
    var answer = answer_to("plan recipe", printer, job) else return
    for slip in slips {
      unlucky = printer.pours + slip.pour % max(answer.sheet.count(" g  on "), 1)
      over = slip.weight(answer.least)
      printer.follow(
        answer.sheet,
        pours => if pours == unlucky { over } else { 0 },
        slip.is_noticed,
      )
      answer = answer_to(rescue, printer, job) else return
    }

    follow_exactly(edit printer, answer)
    finished = ask(rescue, printer, sizes(job.batch(), answer.most))
    expect finished.stdout.starts_with("The pot is within tolerance. Add nothing.")
    follow_exactly(edit printer, Answer { ..answer, sheet: finished.stdout })
  })
}

test "a printer who stops after making the premixes can carry on with a rescue" (
  colors: [PlainColor; 4],
  size: Count,
) with scenarios {
  set_time_limit(120s)
  with_tool(() => {
    // A small batch on a coarse balance needs premixes of every style.
    var printer = roomy_printer(colors, [bench])
    options = "--batch {20 + size} --max 1000000"
    sheet = ask("plan recipe", printer, options).stdout
    (premixes, some(_)) = sheet.cut_text("\n\nAdd to the pot:") else panic("there's no plan")
    printer.follow(premixes, _ => 0)
    printer.follow(ask("rescue recipe poured", printer, options).stdout, _ => 0)
    printer.expect_right_color()
  })
}

test "a printer who mistypes or forgets [pot] gets no sheet" (
  colors: [PlainColor; 4],
  size: Count,
  last_pour: Count,
  is_forgotten: Bool,
) with scenarios {
  set_time_limit(120s)
  with_tool(() => {
    var printer = roomy_printer(colors, [bench])
    options = "--batch {20 + size} --max 1000000"
    sheet = ask("plan recipe", printer, options).stdout
    unlucky = last_pour % sheet.count(" g  on ")
    printer.follow(sheet, pours => if pours == unlucky { 1_000 } else { 0 }, stops: true)

    // Readings with no cup need no heading, so only a mistyped one spoils them.
    heading = if is_forgotten and printer.readings.contains("[premix") { "" } else { "[the pot]" }
    write_file("poured", printer.readings.trim_prefix("[pot]\n").replace("[pot]", heading))
    ran = run_command("rescue recipe poured --balances scales {options}")
    expect ran.exit_code == 2 and ran.stdout == "" and ran.stderr.contains("[pot]")
  })
}

test "a damaged file is answered or refused, and never crashes the tool" (
  which: u8,
  position: u16,
  new_byte: u8?,
) with scenarios {
  poured = "[cup]\nczerń: 0.2\nclear base: 9.9\n[pot]\ncup: 3.8\nżółć: 108,4 g\n"
  files: List<Text> = [green, studio, poured]
  with_tool(() => {
    for at, file in files {
      var bytes = copy file.bytes
      index = Int(position) % bytes.size
      if at == Int(which) % 3 {
        if new_byte is some(byte) { bytes[index] = byte } else { bytes.truncate(index) }
      }

      write_file("file{at}", bytes)
    }

    ran = run_command("rescue file0 file2 --balances file1 --batch 250")
    expect ran.exit_code <= 2 and ran.stdout.is_empty() == (ran.exit_code != 0)
  })
}

const real_bench = "bench: step 1 g capacity 3000 g error 1 g\n"
const real_studio = "{real_bench}fine: step 0.1 g capacity 300 g error 0.05 g\n"
const purple = "red: 1 within 2%\nblue: 1 within 2%\n"

test "with errors, each table shows how far every ingredient could truly be off" with scenarios {
  sheet = """
    The pot now has 1013.8 g:
      ingredient  in the pot    error   lowest  highest  allowed
      clear base    549.85 g   -1.39%   -1.49%   -1.29%       2%
      żółć             380 g   -1.36%   -1.48%   -1.24%       1%
      błękit          83.8 g  +18.34%  +18.14%  +18.54%       1%
      czerń           0.15 g   -1.36%   -4.25%   +1.55%       5%

    Still in the cups, and not counted as in the pot:
      premix 1  185 g

    Weigh each line on its own, on a tared balance.

    Add to the pot:
      clear base  107.1 g  on fine
      żółć         75.9 g  on fine
      premix 1        3 g  on fine

    That makes 1199.8 g:
      ingredient  in the pot   error  lowest  highest  allowed
      clear base    659.92 g   0.00%  -0.09%   +0.10%       2%
      żółć           455.9 g  -0.01%  -0.13%   +0.12%       1%
      błękit          83.8 g  -0.01%  -0.17%   +0.16%       1%
      czerń           0.18 g  +0.02%  -3.12%   +3.19%       5%

    """
  poured = """
    [premix 1]
    clear base: 198 g on fine
    czerń: 2 g on fine
    [pot]
    clear base: 535 g on bench
    żółć: 2 x 190 g on fine
    błękit: 83.8 g on fine
    premix 1: 15 g on fine
    """
  inks = green.replace("0.015 within 2%", "0.015 within 5%")
  with_tool(() => {
    expect rescue_of(inks, poured, real_studio, 1000) == CommandResult { stdout: sheet }
  })
}

test "a reading with no balance is refused, even if only another one has an error" with scenarios {
  with_tool(() => {
    expect rescue_of(purple, "[pot]\nred: 30 g on Fine\nblue: 30 g\n", real_bench + fine_only, 60)
      == refusal(
        2,
        "poured:3: a balance has an error, so name the one used, as in `red: 31.4 g on fine`",
      )
  })
}

test "a sheet that was safe already has the same weighings" (job: DrawnJob, errors: [Roughness; 3])
    with scenarios {
  set_time_limit(120s)
  options = sizes(job.batch(), job.max())
  with_tool(() => {
    exact = ask("plan recipe", job.printer(), options)
    if exact.exit_code != 0 { return }

    var printer = job.printer(errors)
    printer.follow(exact.stdout.cut_text("\n\nThat makes").0, _ => 0)
    if not printer.has_right_color() { return }
    expect weighings_in(ask("plan recipe", printer, options).stdout) == weighings_in(exact.stdout)
  })
}

test "a pot that only looks right isn't told to add nothing" with scenarios {
  with_tool(() => {
    expect rescue_of(purple, "red: 50 on bench\nblue: 50 on bench", real_bench, 60).stdout
      .starts_with("The pot is within tolerance. Add nothing.")
    expect not rescue_of(purple, "red: 49 on bench\nblue: 49 on bench", real_bench, 60).stdout
      .contains("Add nothing")
  })
}

fn plan_of(inks: Str, scales: Str, options: Str) -> CommandResult {
  write_file("inks", inks)
  write_file("scales", scales)
  run_command("plan inks --balances scales {options}")
}

test "an amount moves to a truer balance, even in more loads" with scenarios {
  sheet = """
    Weigh each line on its own, on a tared balance.

    Add to the pot:
      yellow  2 x 300 g  on fine
      yellow      100 g  on fine
      red         100 g  on fine

    That makes 800 g:
      ingredient  in the pot  error  lowest  highest  allowed
      yellow           700 g  0.00%  -0.01%   +0.01%     0.1%
      red              100 g  0.00%  -0.06%   +0.06%     0.1%

    """
  with_tool(() => {
    expect plan_of("yellow: 7 within 0.1%\nred: 1 within 0.1%\n", real_studio, "--batch 800")
      == CommandResult { stdout: sheet }
  })
}

test "a rescue grows a pot until its errors are within tolerance" with scenarios {
  sheet = """
    The pot now has 60 g:
      ingredient  in the pot  error  lowest  highest  allowed
      red               30 g  0.00%  -3.33%   +3.33%       2%
      blue              30 g  0.00%  -3.33%   +3.33%       2%

    Weigh each line on its own, on a tared balance.

    Add to the pot:
      red   70 g  on bench
      blue  70 g  on bench

    That makes 200 g:
      ingredient  in the pot  error  lowest  highest  allowed
      red              100 g  0.00%  -2.00%   +2.00%       2%
      blue             100 g  0.00%  -2.00%   +2.00%       2%

    """
  with_tool(() => {
    expect rescue_of(purple, "[pot]\nred: 30 g on bench\nblue: 30 g on bench\n", real_bench, 60)
      == CommandResult { stdout: sheet }
  })
}

test "a batch that's too small to be safe is refused, and the advice works" with scenarios {
  with_tool(() => {
    expect plan_of(purple, real_bench, "--batch 60") == refusal(
      1,
      "found no way to meet the tolerances with at most 63 g of ink."
        + " There is one with 100 g: pass --max 100. The balances' errors were counted."
        + " The recipe marks no ingredient as `base`, so nothing could be premixed.",
    )
    expect plan_of(purple, real_bench, "--batch 60 --max 100").stdout.contains("That makes 100 g")
  })
}

const real_fine = "fine: step 0.1 g capacity 2000 g error 0.05 g\n"

test "a new cup is the lightest that keeps its ingredient safe" with scenarios {
  sheet = """
    Weigh each line on its own, on a tared balance.

    Make premix 1 in a clean cup, and stir it well:
      clear base  776.1 g  on fine
      czerń         3.9 g  on fine

    Add to the pot:
      clear base   130 g  on fine
      żółć          95 g  on fine
      błękit      17.5 g  on fine
      premix 1     7.5 g  on fine

    That makes 250 g:
      ingredient  in the pot   error  lowest  highest  allowed
      clear base  137.4625 g  -0.03%  -0.10%   +0.05%       2%
      żółć              95 g   0.00%  -0.09%   +0.09%       1%
      błękit          17.5 g  +0.21%  -0.11%   +0.54%       1%
      czerń         0.0375 g   0.00%  -1.98%   +2.00%       2%

    """
  with_tool(() => {
    expect plan_of(green, real_fine, "--batch 250") == CommandResult { stdout: sheet }
  })
}

test "a cup whose strength is too uncertain isn't drawn on" with scenarios {
  sheet = """
    The pot is empty.

    Still in the cups, and not counted as in the pot:
      premix 1  20 g

    Weigh each line on its own, on a tared balance.

    Make premix 2 in a clean cup, and stir it well:
      clear base  39.9 g  on fine
      black        2.1 g  on fine

    Add to the pot:
      clear base  198 g  on fine
      premix 2      2 g  on fine

    That makes 200 g:
      ingredient  in the pot  error  lowest  highest  allowed
      clear base     199.9 g  0.00%   0.00%    0.00%       1%
      black            0.1 g  0.00%  -4.82%   +4.94%       5%

    """
  poured = "[premix 1]\nclear base: 19.8 g on fine\nblack: 0.2 g on fine\n[pot]\n"
  with_tool(() => {
    expect rescue_of(gray, poured, real_fine, 200) == CommandResult { stdout: sheet }
  })
}

const bench_only = "bench: step 1 g capacity 3000 g\n"
const pink = "base: 59.94 within 2% base\nred: 40 within 2%\nblack: 0.06 within 5%\n"
const faint_pink = "base: 59.993 within 2% base\nred: 40 within 2%\nblack: 0.007 within 5%\n"

test "a wrong size of cup is refused" with scenarios {
  size = each("0", "-1", "1,000", "1000001", "0.0000001", "big", "")
  with_tool(() => {
    refused = plan_of(pink, bench_only, "--batch 100 --cup {size}")
    expect refused.exit_code == 2 and refused.stdout == "" and refused.stderr.contains("--cup")
  })
}

test "a cup of exactly the limit fits" with scenarios {
  sheet = """
    Weigh each line on its own, on a tared balance.

    Make premix 1 in a clean cup, and stir it well:
      clear base  2 x 300 g  on fine
      clear base      196 g  on fine
      czerń             4 g  on fine

    Add to the pot:
      clear base   130 g  on fine
      żółć          95 g  on fine
      błękit      17.5 g  on fine
      premix 1     7.5 g  on fine

    That makes 250 g:
      ingredient  in the pot   error  lowest  highest  allowed
      clear base  137.4625 g  -0.03%  -0.10%   +0.05%       2%
      żółć              95 g   0.00%  -0.09%   +0.09%       1%
      błękit          17.5 g  +0.21%  -0.11%   +0.54%       1%
      czerń         0.0375 g   0.00%  -1.96%   +1.98%       2%

    """
  with_tool(() => {
    expect plan_of(green, real_studio, "--batch 250 --cup 800") == CommandResult { stdout: sheet }
    expect plan_of(green, real_studio, "--batch 250 --cup 799,999999g").stdout != sheet
  })
}

test "a cup in the readings may be heavier than the limit" with scenarios {
  sheet = """
    The pot now has 250 g:
      ingredient  in the pot     error  allowed
      clear base     133.7 g    -2.76%       2%
      żółć              95 g     0.00%       1%
      błękit          21.3 g   +21.98%       1%
      czerń              0 g  -100.00%       2%

    Still in the cups, and not counted as in the pot:
      premix 1  10 g

    Weigh each line on its own, on a tared balance.

    Add to the pot:
      clear base  29.5 g  on fine
      żółć        20.9 g  on fine
      premix 1     4.6 g  on fine

    That makes 305 g:
      ingredient  in the pot   error  allowed
      clear base   167.754 g   0.00%       2%
      żółć           115.9 g   0.00%       1%
      błękit          21.3 g  -0.02%       1%
      czerń          0.046 g  +0.55%       2%

    """
  poured = "{green_cup}\n[pot]\nclear base: 133.7 g\nżółć: 95 g\nbłękit: 21.3 g\n"
  with_tool(() => {
    expect rescue_of(green, poured, options: "--cup 2") == CommandResult { stdout: sheet }
  })
}

test "a batch grows until its cup fits, and a refusal says what the limit was" with scenarios {
  sheet = """
    Weigh each line on its own, on a tared balance.

    Make premix 1 in a clean cup, and stir it well:
      base   99 g  on bench
      black   1 g  on bench

    Add to the pot:
      base      81 g  on bench
      red       55 g  on bench
      premix 1   1 g  on bench

    That makes 137 g:
      ingredient  in the pot   error  allowed
      base           81.99 g  -0.24%       2%
      red               55 g  +0.36%       2%
      black           0.01 g  +4.28%       5%

    """
  with_tool(() => {
    expect plan_of(faint_pink, bench_only, "--batch 100 --cup 200") == refusal(
      1,
      "found no way to meet the tolerances with at most 105 g of ink."
        + " There is one with 137 g: pass --max 137. The cups were limited to 200 g.",
    )
    expect plan_of(faint_pink, bench_only, "--batch 100 --cup 200 --max {each(137, 150)}")
      == CommandResult { stdout: sheet }
  })
}

test "a heavy cup is cut down, and the rest of the sheet stays" with scenarios {
  sheet = """
    Weigh each line on its own, on a tared balance.

    Make premix 1 in a clean cup, and stir it well:
      base  45 g  on bench
      blue   5 g  on bench

    Make premix 2 in a clean cup, and stir it well:
      base   9 g  on bench
      black  1 g  on bench

    Add to the pot:
      base      23 g  on bench
      red       30 g  on bench
      premix 1  42 g  on bench
      premix 2   5 g  on bench

    That makes 100 g:
      ingredient  in the pot  error  allowed
      base            65.3 g  0.00%       2%
      red               30 g  0.00%       2%
      blue             4.2 g  0.00%       2%
      black            0.5 g  0.00%       5%

    """
  inks = "base: 65.3 within 2% base\nred: 30 within 2%\nblue: 4.2 within 2%\nblack: 0.5 within 5%\n"
  with_tool(() => {
    expect plan_of(inks, bench_only, "--batch 100 --cup 55") == CommandResult { stdout: sheet }
  })
}

test "a cup that can't be cut down takes another strength" with scenarios {
  sheet = """
    Weigh each line on its own, on a tared balance.

    Make premix 1 in a clean cup, and stir it well:
      base   49 g  on bench
      black   1 g  on bench

    Add to the pot:
      base      57 g  on bench
      red       40 g  on bench
      premix 1   3 g  on bench

    That makes 100 g:
      ingredient  in the pot  error  allowed
      base           59.94 g  0.00%       2%
      red               40 g  0.00%       2%
      black           0.06 g  0.00%       5%

    """
  with_tool(() => {
    expect plan_of(pink, bench_only, "--batch 100 --cup 60") == CommandResult { stdout: sheet }
  })
}

test "a rescue's new cup keeps to the limit too" with scenarios {
  sheet = """
    The pot now has 134 g:
      ingredient  in the pot     error  allowed
      base              54 g   -32.77%       2%
      red               80 g   +49.25%       2%
      black              0 g  -100.00%       5%

    Weigh each line on its own, on a tared balance.

    Make premix 1 in a clean cup, and stir it well:
      base   49 g  on bench
      black   1 g  on bench

    Add to the pot:
      base      60 g  on bench
      premix 1   6 g  on bench

    That makes 200 g:
      ingredient  in the pot  error  allowed
      base          119.88 g  0.00%       2%
      red               80 g  0.00%       2%
      black           0.12 g  0.00%       5%

    """
  with_tool(() => {
    expect rescue_of(pink, "[pot]\nbase: 54 g\nred: 80 g\n", bench_only, 100, "--cup 50")
      == CommandResult { stdout: sheet }
  })
}

// The limit is a part of the heaviest usual cup, so that it's in the way.
test "with small cups, every sheet is right and keeps to them, and advice gives a sheet" (
  job: DrawnJob,
  errors: [Roughness; 3]?,
  slips: Slips?,
  percent: Count,
) with scenarios {
  set_time_limit(120s)
  var printer = job.printer(errors else [:exact; 3]), heaviest = 0
  with_tool(() => {
    heaviest = heaviest_cup_in(ask("plan recipe", printer, sizes(job.batch(), tonne)).stdout)
  })

  printer.cup_size = max(heaviest, job.batch() / 10) * (100 - percent) / 100
  plan_and_rescue(job, printer, slips else [])
}

test "a sheet whose cups all fit is the same with --cup" (
  job: DrawnJob,
  errors: [Roughness; 3]?,
  slip: Slip?,
) with scenarios {
  set_time_limit(120s)
  options = sizes(job.batch(), job.max())
  with_tool(() => {
    var printer = job.printer(errors else [:exact; 3]), command = "plan recipe"
    if slip is some(over) {
      sheet = ask(command, printer, options).stdout
      if sheet.is_empty() { return }
      unlucky = over.pour % sheet.count(" g  on ")
      printer.follow(sheet, pours => if pours == unlucky { over.weight(job.batch()) } else { 0 })
      command = "rescue recipe poured"
    }

    usual = ask(command, printer, options)
    if usual.exit_code != 0 { return }
    printer.cup_size = max(heaviest_cup_in(usual.stdout), 1)
    expect ask(command, printer, options) == usual
  })
}

test "a pot that I began is finished from its own cup" with scenarios {
  sheet = """
    The pot now has 20 g:
      ingredient  in the pot     error    lowest   highest  allowed
      clear base      5.97 g   -45.73%   -46.18%   -45.27%       2%
      żółć               0 g  -100.00%  -100.00%  -100.00%       1%
      błękit            14 g  +902.15%  +898.57%  +905.73%       1%
      czerń           0.03 g  +900.00%  +880.73%  +919.46%       2%

    Still in the cups, and not counted as in the pot:
      premix 1  914 g

    Weigh each line on its own, on a tared balance.

    Add to the pot:
      clear base  104 g  on fine
      żółć         76 g  on fine

    That makes 200 g:
      ingredient  in the pot   error  lowest  highest  allowed
      clear base    109.97 g  -0.03%  -0.12%   +0.06%       2%
      żółć              76 g   0.00%  -0.12%   +0.12%       1%
      błękit            14 g  +0.21%  -0.19%   +0.62%       1%
      czerń           0.03 g   0.00%  -1.98%   +2.00%       2%

    """
  poured = """
    [premix 1]
    clear base: 3 x 300 g on fine
    clear base: 15.4 g on fine
    czerń: 4.6 g on fine
    [pot]
    błękit: 14 g on fine
    premix 1: 6 g on fine
    """
  with_tool(() => {
    expect rescue_of(green, poured, real_studio, 200, each("", "--cup 1000"))
      == CommandResult { stdout: sheet }
  })
}

test "a pot that whole steps would finish gets no cup" with scenarios {
  sheet = """
    The pot now has 117 g:
      ingredient  in the pot     error  allowed
      base             117 g   +28.57%       2%
      red                0 g  -100.00%       1%

    Weigh each line on its own, on a tared balance.

    Add to the pot:
      red  33 g  on bench

    That makes 150 g:
      ingredient  in the pot   error  allowed
      base             117 g  +0.29%       2%
      red               33 g  -1.00%       1%

    """
  with_tool(() => {
    expect rescue_of(
      "base: 70 within 2% base\nred: 20 within 1%\n",
      "base: 117 g\n",
      bench_only,
      150,
    ) == CommandResult { stdout: sheet }
  })
}

test "the last dose of a sheet isn't refused" with scenarios {
  sheet = """
    The pot now has 32.5 g:
      ingredient  in the pot     error    lowest   highest  allowed
      clear base   13.4925 g   -24.52%   -24.96%   -24.07%       2%
      żółć              19 g   +53.85%   +53.21%   +54.49%       1%
      błękit             0 g  -100.00%  -100.00%  -100.00%       1%
      czerń         0.0075 g   +53.85%   +50.89%   +56.84%       2%

    Still in the cups, and not counted as in the pot:
      premix 1      85 g
      premix 2  4592.5 g

    Weigh each line on its own, on a tared balance.

    Add to the pot:
      premix 1  17.5 g  on fine

    That makes 50 g:
      ingredient  in the pot   error  lowest  highest  allowed
      clear base   27.4925 g  -0.03%  -0.37%   +0.32%       2%
      żółć              19 g   0.00%  -0.46%   +0.46%       1%
      błękit           3.5 g  +0.21%  -0.56%   +1.00%       1%
      czerń         0.0075 g   0.00%  -1.97%   +1.99%       2%

    """
  poured = """
    [premix 1]
    clear base: 68 g on fine
    błękit: 17 g on fine
    [premix 2]
    clear base: 3000 g on bench
    clear base: 5 x 300 g on fine
    clear base: 95.4 g on fine
    czerń: 4.6 g on fine
    [pot]
    clear base: 6 g on fine
    żółć: 19 g on fine
    premix 2: 7.5 g on fine
    """
  with_tool(() => {
    expect rescue_of(green, poured, real_studio, 50, each("--max 52.5", ""))
      == CommandResult { stdout: sheet }
  })
}

test "a dose that brings all the missing base finishes the pot" with scenarios {
  sheet = """
    The pot now has 52 g:
      ingredient  in the pot     error    lowest   highest  allowed
      base              52 g   +15.00%   +15.00%   +15.00%       2%
      red                0 g  -100.00%  -100.00%  -100.00%       3%

    Still in the cups, and not counted as in the pot:
      premix 1  1320 g

    Weigh each line on its own, on a tared balance.

    Add to the pot:
      premix 1  98 g  on post

    That makes 150 g:
      ingredient  in the pot   error  lowest  highest  allowed
      base           130.4 g  -0.03%  -0.45%   +0.39%       2%
      red             19.6 g  +0.18%  -2.61%   +3.00%       3%

    """
  poured = """
    [premix 1]
    base: 1056 g on post
    red: 264 g on post
    [pot]
    base: 52 g on post
    """
  inks = "base: 40 within 2% base\nred: 6 within 3%\n"
  with_tool(() => {
    expect rescue_of(inks, poured, "post: step 2 g capacity 5000 g error 2 g\n", 150)
      == CommandResult { stdout: sheet }
  })
}

// A plan that came out larger than its batch is rescued with its own total, as README.md says.
test "a printer who stops partway through a plan finishes it with no new cup" (
  job: DrawnJob,
  errors: [Roughness; 3]?,
  cup_percent: Count?,
  stops: [[u8; 7]; 3],
) with scenarios {
  set_time_limit(120s)
  with_tool(() => {
    var fresh = job.printer(errors else [:exact; 3])
    var planned = ask("plan recipe", fresh, sizes(job.batch(), tonne)).stdout
    if cup_percent is some(percent) and heaviest_cup_in(planned) > 0 {
      fresh.cup_size = heaviest_cup_in(planned) * percent / 100
      planned = ask("plan recipe", fresh, sizes(job.batch(), tonne)).stdout
    }

    total = micrograms(planned.cut_text("That makes ").1?.words().first() else return)
    for done in stops {
      var printer = copy fresh
      printer.follow(begun(planned, done), _ => 0)
      most = if done[0] % 2 == 0 { total } else { tonne }
      rescued = ask("rescue recipe poured", printer, sizes(total, most))
      expect rescued.exit_code == 0 and heaviest_cup_in(rescued.stdout) == 0
      follow_exactly(edit printer, Answer { sheet: rescued.stdout, least: total, most })
    }
  })
}

test "a batch grows no further than a total whose usual sheet fits" with scenarios {
  sheet = """
    Weigh each line on its own, on a tared balance.

    Make premix 1 in a clean cup, and stir it well:
      base  796 g  on bench
      red   199 g  on bench

    Make premix 2 in a clean cup, and stir it well:
      base   268 g  on bench
      black   67 g  on bench

    Add to the pot:
      premix 1  203 g  on bench
      premix 2   29 g  on bench

    That makes 232 g:
      ingredient  in the pot  error  lowest  highest  allowed
      base           185.6 g  0.00%  -0.16%   +0.16%       5%
      red             40.6 g  0.00%  -0.99%   +1.00%       1%
      black            5.8 g  0.00%  -4.89%   +4.99%       5%

    """
  inks = "base: 80 within 5% base\nred: 17.5 within 1%\nblack: 2.5 within 5%\n"
  with_tool(() => {
    expect plan_of(inks, real_bench, "--batch 225 --cup 1000") == CommandResult { stdout: sheet }
  })
}

test "another strength comes in the lightest cup that keeps the base safe too" with scenarios {
  sheet = """
    Weigh each line on its own, on a tared balance.

    Make premix 1 in a clean cup, and stir it well:
      base   28 g  on fine
      black   7 g  on fine

    Add to the pot:
      base       4.4 g  on fine
      red       34.1 g  on fine
      premix 1   5.5 g  on fine

    That makes 44 g:
      ingredient  in the pot  error  lowest  highest  allowed
      base             8.8 g  0.00%  -2.00%   +2.00%       2%
      red             34.1 g  0.00%  -0.52%   +0.52%       1%
      black            1.1 g  0.00%  -3.44%   +3.51%       5%

    """
  inks = "base: 20 within 2% base\nred: 77.5 within 1%\nblack: 2.5 within 5%\n"
  with_tool(() => {
    expect plan_of(inks, "fine: step 0.1 g capacity 500 g error 0.1 g\n", "--batch 44 --cup 50")
      == CommandResult { stdout: sheet }
  })
}

test "a pot that's within tolerance and big enough gets nothing" with scenarios {
  sheet = """
    The pot is within tolerance. Add nothing.

    It has 101 g:
      ingredient  in the pot   error  allowed
      red               21 g  +3.96%      10%
      yellow            30 g  -0.99%      10%
      base              50 g  -0.99%      10%

    """
  inks = "red: 20 within 10%\nyellow: 30 within 10%\nbase: 50 within 10% base\n"
  poured = "red: 21 g\nyellow: 30 g\nbase: 50 g\n"
  with_tool(() => {
    expect rescue_of(inks, poured, bench_only, 100) == CommandResult { stdout: sheet }
  })
}

test "under a maximum, a rescue ends at the least total that's within tolerance" with scenarios {
  sheet = """
    The pot now has 30 g:
      ingredient  in the pot     error  allowed
      red               30 g  +400.00%       5%
      yellow             0 g  -100.00%       5%
      base               0 g  -100.00%       5%

    Weigh each line on its own, on a tared balance.

    Add to the pot:
      yellow  43 g  on bench
      base    70 g  on bench

    That makes 143 g:
      ingredient  in the pot   error  allowed
      red               30 g  +4.90%       5%
      yellow            43 g  +0.23%       5%
      base              70 g  -2.10%       5%

    """
  inks = "red: 20 within 5%\nyellow: 30 within 5%\nbase: 50 within 5% base\n"
  poured = "red: 30 g\n"
  with_tool(() => {
    expect rescue_of(inks, poured, bench_only, 100, "--max 145") == CommandResult { stdout: sheet }
  })
}

test "with little base, a premix brings just the last fraction of a step" with scenarios {
  sheet = """
    Weigh each line on its own, on a tared balance.

    Make premix 1 in a clean cup, and stir it well:
      black  1 g  on bench
      base   1 g  on bench

    Add to the pot:
      black      3 g  on bench
      base       2 g  on bench
      red       94 g  on bench
      premix 1   1 g  on bench

    That makes 100 g:
      ingredient  in the pot  error  allowed
      black            3.5 g  0.00%       1%
      base             2.5 g  0.00%       1%
      red               94 g  0.00%       1%

    """
  inks = "black: 3.5 within 1%\nbase: 2.5 within 1% base\nred: 94 within 1%\n"
  with_tool(() => {
    expect plan_of(inks, bench_only, "--batch 100") == CommandResult { stdout: sheet }
  })
}

test "a plan counts in the step of the balance that needs no premix" with scenarios {
  sheet = """
    Weigh each line on its own, on a tared balance.

    Add to the pot:
      black   0.5 g  on right
      base   99.5 g  on right

    That makes 100 g:
      ingredient  in the pot  error  allowed
      black            0.5 g  0.00%       1%
      base            99.5 g  0.00%       1%

    """
  inks = "black: 0.5 within 1%\nbase: 99.5 within 1% base\n"
  scales = "left: step 0.2 g capacity 200 g\nright: step 0.5 g capacity 200 g\n"
  with_tool(() => {
    expect plan_of(inks, scales, "--batch 100") == CommandResult { stdout: sheet }
  })
}

test "a pot is finished from a cup of several colors" with scenarios {
  sheet = """
    The pot now has 60 g:
      ingredient  in the pot     error  allowed
      base              60 g    +1.01%       1%
      blue               0 g  -100.00%       2%
      black              0 g  -100.00%       2%

    Still in the cups, and not counted as in the pot:
      navy  50 g

    Weigh each line on its own, on a tared balance.

    Add to the pot:
      base  30 g  on bench
      navy  10 g  on bench

    That makes 100 g:
      ingredient  in the pot  error  allowed
      base              99 g  0.00%       1%
      blue             0.6 g  0.00%       2%
      black            0.4 g  0.00%       2%

    """
  inks = "base: 99 within 1% base\nblue: 0.6 within 2%\nblack: 0.4 within 2%\n"
  poured = "[navy]\nbase: 45 g\nblue: 3 g\nblack: 2 g\n[pot]\nbase: 60 g\n"
  with_tool(() => {
    expect rescue_of(inks, poured, bench_only, 100) == CommandResult { stdout: sheet }
  })
}

test "a pot is finished from two cups of one color" with scenarios {
  sheet = """
    The pot now has 50 g:
      ingredient  in the pot     error  allowed
      base              50 g    +0.50%       1%
      black              0 g  -100.00%       2%

    Still in the cups, and not counted as in the pot:
      left   4 g
      right  3 g

    Weigh each line on its own, on a tared balance.

    Add to the pot:
      base   45 g  on bench
      left    3 g  on bench
      right   2 g  on bench

    That makes 100 g:
      ingredient  in the pot  error  allowed
      base            99.5 g  0.00%       1%
      black            0.5 g  0.00%       2%

    """
  inks = "base: 99.5 within 1% base\nblack: 0.5 within 2%\n"
  poured = """
    [left]
    base: 3.6 g
    black: 0.4 g
    [right]
    base: 2.7 g
    black: 0.3 g
    [pot]
    base: 50 g
    """
  with_tool(() => {
    expect rescue_of(inks, poured, bench_only, 100) == CommandResult { stdout: sheet }
  })
}

test "readings that draw more than a cup had left are refused" with scenarios {
  inks = "base: 99.5 within 1% base\nblack: 0.5 within 2%\n"
  poured = "[premix 1]\nbase: 9 g\nblack: 1 g\n[pot]\npremix 1: 5 g\npremix 1: 6 g\n"
  with_tool(() => {
    expect rescue_of(inks, poured, bench_only, 100)
      == refusal(2, "poured:6: only 5 g of premix 1 was left")
  })
}

test "with errors, a rescue that needs no new cup may end above the batch" with scenarios {
  sheet = """
    The pot now has 498.6 g:
      ingredient  in the pot     error    lowest   highest  allowed
      base          466.62 g    +0.26%    +0.26%    +0.26%       2%
      blue            7.58 g    +0.55%    +0.55%    +0.55%     0.5%
      yellow          24.4 g    +0.15%    +0.15%    +0.15%       2%
      black              0 g  -100.00%  -100.00%  -100.00%       5%

    Still in the cups, and not counted as in the pot:
      premix 1  20.2 g
      premix 2    78 g

    Weigh each line on its own, on a tared balance.

    Add to the pot:
      premix 2  1.6 g  on fine

    That makes 500.2 g:
      ingredient    in the pot   error  lowest  highest  allowed
      base        466.952308 g  +0.01%  +0.01%   +0.01%       2%
      blue              7.58 g  +0.23%  +0.23%   +0.23%     0.5%
      yellow            24.4 g  -0.17%  -0.17%   -0.17%       2%
      black         1.267692 g  -1.81%  -1.81%   -1.81%       5%

    """
  inks = """
    base: 839 within 2% base
    blue: 13.59 within 0.5%
    yellow: 43.92 within 2%
    black: 2.32 within 5%
    """
  scales = "bench: step 0.5 g capacity 3000 g error 0.25 g\nfine: step 0.2 g capacity 200 g\n"
  poured = """
    [premix 1]
    base: 86.4 g on fine
    blue: 9.6 g on fine
    [premix 2]
    base: 16.2 g on fine
    black: 61.8 g on fine
    [pot]
    base: 200 g on fine
    base: 198.4 g on fine
    yellow: 24.4 g on fine
    premix 1: 75.8 g on fine
    """
  with_tool(() => {
    expect rescue_of(inks, poured, scales, 500, "--max 551") == CommandResult { stdout: sheet }

    exact = rescue_of(inks, poured, scales.replace(" error 0.25 g", ""), 500, "--max 551")
    expect exact.stdout.contains("That makes 500 g")
  })
}

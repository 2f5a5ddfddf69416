// How the readings are taken, and which are refused.
import server/scenarios { CommandResult, run_command, write_file }
import ../drawn { Count, PlainColor, bench, roomy_printer }
import ../main { refusal, rescue_of, with_tool }
import ./asking { ask }
import ./samples { bench_only, fine_only, gray, green, green_cup, purple, real_bench }

fn no_pot_after(cup: Str, line: Int) -> CommandResult {
  refusal(
    2,
    "poured:{line}: [{cup}] is read as a cup, so a [pot] must follow it,"
      + " above any readings for the pot",
  )
}

test "a mistyped or forgotten [pot] is refused, at the last cup's heading" with scenarios {
  inks = "clear base: 133.7 g\nżółć: 95 g\n"
  blue = "błękit: 21.3 g\n"
  with_tool(() => {
    expect rescue_of(green, "{green_cup}\n[the pot]\n{inks}{blue}") == no_pot_after("the pot", 5)
    expect rescue_of(green, "[pot]\n{inks}{green_cup}{blue}") == no_pot_after("premix 1", 4)
  })
}

test "the [pot] after a cup may have nothing under it yet" with scenarios {
  sheet = """
    The pot is empty.

    Still in the cups, and not counted as in the pot:
      premix 1  10 g

    Weigh each line on its own, on a tared balance.

    Add to the pot:
      clear base  133.7 g  on fine
      żółć           95 g  on fine
      błękit       17.5 g  on fine
      premix 1      3.8 g  on fine

    That makes 250 g:
      ingredient  in the pot   error  allowed
      clear base   137.462 g  -0.03%       2%
      żółć              95 g   0.00%       1%
      błękit          17.5 g  +0.21%       1%
      czerń          0.038 g  +1.33%       2%

    """
  with_tool(() => {
    expect rescue_of(green, "{green_cup}[pot]\n") == CommandResult { stdout: sheet }
  })
}

// A [pot] further down hides the slip from the reader, so the sheet has to show it.
test "a rescue says so when it takes the pot's readings for a cup's" with scenarios {
  with_tool(() => {
    rescue = "rescue green poured --balances studio --batch 250"
    cups = "Still in the cups, and not counted as in the pot:"

    write_file("poured", "[the pot]\nclear base: 146.2\nżółć: 120\n[pot]")
    expect run_command(rescue).stdout
      .starts_with("The pot is empty.\n\n{cups}\n  the pot  266.2 g\n\n")

    // The second [pot] came a line too late.
    write_file(
      "poured",
      "[pot]\nżółć: 100\n[cup]\nclear base: 9.9\nczerń: 0.1\nclear base: 170\n[pot]",
    )
    expect run_command(rescue).stdout.contains("\n\n{cups}\n  cup  180 g\n\n")

    write_file("poured", "")
    expect run_command(rescue).stdout.starts_with("The pot is empty.\n\nWeigh each line")
  })
}

test "a printer who mistypes or forgets [pot] gets no sheet" (
  colors: [PlainColor; 4],
  size: Count,
  last_pour: Count,
  is_forgotten: Bool,
) with scenarios {
  set_time_limit(120s)
  with_tool(() => {
    var printer = roomy_printer(colors, [bench])
    options = "--batch {20 + size} --max 1000000"
    sheet = ask("plan recipe", printer, options).stdout
    unlucky = last_pour % sheet.count(" g  on ")
    printer.follow(sheet, pours => if pours == unlucky { 1_000 } else { 0 }, stops: true)

    // Readings with no cup need no heading, so only a mistyped one spoils them.
    heading = if is_forgotten and printer.readings.contains("[premix") { "" } else { "[the pot]" }
    write_file("poured", printer.readings.trim_prefix("[pot]\n").replace("[pot]", heading))
    ran = run_command("rescue recipe poured --balances scales {options}")
    expect ran.exit_code == 2 and ran.stdout == "" and ran.stderr.contains("[pot]")
  })
}

test "a cup that's named like a comment is refused" with scenarios {
  poured = "[# 1]\nclear base: 19.8 g\nblack: 0.2 g\n[pot]\n# 1: 10 g\n"
  with_tool(() => {
    expect rescue_of(gray, poured, "fine: step 0.1 g capacity 2000 g\n", 200)
      == refusal(2, "poured:1: a cup's name can only begin with # if a digit comes next")
  })
}

test "a reading that begins and ends with a bracket is counted" with scenarios {
  sheet = """
    The pot now has 253.8 g:
      ingredient  in the pot    error   lowest  highest  allowed
      base           137.5 g   -1.50%   -1.55%   -1.44%       2%
      yellow            95 g   -1.50%   -1.57%   -1.43%       1%
      [C41] blue      21.3 g  +19.89%  +19.59%  +20.20%       1%

    Weigh each line on its own, on a tared balance.

    Add to the pot:
      base    29.9 g  on fine [2]
      yellow  20.6 g  on fine [2]

    That makes 304.3 g:
      ingredient  in the pot   error  lowest  highest  allowed
      base           167.4 g  +0.02%  -0.06%   +0.10%       2%
      yellow         115.6 g  -0.03%  -0.13%   +0.07%       1%
      [C41] blue      21.3 g   0.00%  -0.29%   +0.28%       1%

    """
  inks = "base: 55 within 2% base\nyellow: 38 within 1%\n[C41] blue: 7 within 1%\n"
  poured = "base: 137.5 g on fine [2]\nyellow: 95 g on fine [2]\n[C41] blue: 21.3 g on fine [2]\n"
  with_tool(() => {
    expect rescue_of(inks, poured, "fine [2]: step 0.1 g capacity 300 g error 0.05 g\n")
      == CommandResult { stdout: sheet }
  })
}

test "a reading in brackets is refused at its line" with scenarios {
  with_tool(() => {
    refused = rescue_of(green, "[pot]\nclear base: 133.7 g\nżółć: 95 g\n[błękit: 21.3 g]\n")
    expect refused.exit_code == 2 and refused.stdout == ""
    expect refused.stderr.starts_with("inkweigh: poured:4: ")
  })
}

test "readings that draw more than a cup had left are refused" with scenarios {
  inks = "base: 99.5 within 1% base\nblack: 0.5 within 2%\n"
  poured = "[premix 1]\nbase: 9 g\nblack: 1 g\n[pot]\npremix 1: 5 g\npremix 1: 6 g\n"
  with_tool(() => {
    expect rescue_of(inks, poured, bench_only, 100)
      == refusal(2, "poured:6: only 5 g of premix 1 was left")
  })
}

test "a reading with no balance is refused, even if only another one has an error" with scenarios {
  with_tool(() => {
    expect rescue_of(purple, "[pot]\nred: 30 g on Fine\nblue: 30 g\n", real_bench + fine_only, 60)
      == refusal(
        2,
        "poured:3: a balance has an error, so name the one used, as in `red: 31.4 g on fine`",
      )
  })
}

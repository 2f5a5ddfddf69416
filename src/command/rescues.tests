// Rescues after an overpour, on exact balances.
import server/scenarios { CommandResult, run_command, write_file }
import ../drawn { Count, DrawnJob, Equipment, PlainColor, Slips, roomy_printer }
import ../main { rescue_of, with_tool }
import ./asking { plan_and_rescue, sheet_for }
import ./samples { bench_only, fine_only, green, green_cup }

// The premix is already poured, and 6.2 g of it is left.
fn green_with_blue(blue: Str) -> Text {
  "{green_cup}[pot]\nclear base: 133.7 g\nżółć: 95 g\npremix 1: 3.8 g\nbłękit: {blue} g\n"
}

test "a rescue shows the damage, and what mends it" with scenarios {
  sheet = """
    The pot now has 105 g:
      ingredient  in the pot    error  allowed
      żółć              60 g  -14.29%       1%
      czerwień          45 g  +28.57%     0.5%

    Weigh each line on its own, on a tared balance.

    Add to the pot:
      żółć  30 g  on fine

    That makes 135 g:
      ingredient  in the pot  error  allowed
      żółć              90 g  0.00%       1%
      czerwień          45 g  0.00%     0.5%

    """
  with_tool(() => {
    write_file("poured", "żółć: 60\nczerwień: 45")
    expect run_command("rescue orange poured --balances studio --batch 90")
      == CommandResult { stdout: sheet }
    expect run_command("rescue orange poured --balances studio --batch 90 --max 120").exit_code == 1

    write_file("poured", "żółć: 60\nczerwień: 45\nżółć: 30")
    again = run_command("rescue orange poured --balances studio --batch 90")
    expect again.stdout.starts_with("The pot is within tolerance. Add nothing.\n\nIt has 135 g:\n")
  })
}

test "a pot that's within tolerance and big enough gets nothing" with scenarios {
  sheet = """
    The pot is within tolerance. Add nothing.

    It has 101 g:
      ingredient  in the pot   error  allowed
      red               21 g  +3.96%      10%
      yellow            30 g  -0.99%      10%
      base              50 g  -0.99%      10%

    """
  inks = "red: 20 within 10%\nyellow: 30 within 10%\nbase: 50 within 10% base\n"
  poured = "red: 21 g\nyellow: 30 g\nbase: 50 g\n"
  with_tool(() => {
    expect rescue_of(inks, poured, bench_only, 100) == CommandResult { stdout: sheet }
  })
}

test "under a maximum, a rescue ends at the least total that's within tolerance" with scenarios {
  sheet = """
    The pot now has 30 g:
      ingredient  in the pot     error  allowed
      red               30 g  +400.00%       5%
      yellow             0 g  -100.00%       5%
      base               0 g  -100.00%       5%

    Weigh each line on its own, on a tared balance.

    Add to the pot:
      yellow  43 g  on bench
      base    70 g  on bench

    That makes 143 g:
      ingredient  in the pot   error  allowed
      red               30 g  +4.90%       5%
      yellow            43 g  +0.23%       5%
      base              70 g  -2.10%       5%

    """
  inks = "red: 20 within 5%\nyellow: 30 within 5%\nbase: 50 within 5% base\n"
  poured = "red: 30 g\n"
  with_tool(() => {
    expect rescue_of(inks, poured, bench_only, 100, "--max 145") == CommandResult { stdout: sheet }
  })
}

test "a rescue takes a smaller dose, if that leaves a tenth of the cup" with scenarios {
  sheet = """
    The pot now has 275 g:
      ingredient  in the pot     error  allowed
      clear base   137.462 g    -9.12%       2%
      żółć              95 g    -9.09%       1%
      błękit          42.5 g  +121.25%       1%
      czerń          0.038 g    -7.88%       2%

    Still in the cups, and not counted as in the pot:
      premix 1  6.2 g

    Weigh each line on its own, on a tared balance.

    Add to the pot:
      clear base  192.1 g  on fine
      żółć        136.2 g  on fine
      premix 1      5.2 g  on fine

    That makes 608.5 g:
      ingredient  in the pot   error  allowed
      clear base    334.71 g  +0.01%       2%
      żółć           231.2 g  -0.01%       1%
      błękit          42.5 g  -0.01%       1%
      czerń           0.09 g  -1.40%       2%

    """
  with_tool(() => {
    expect rescue_of(green, green_with_blue("42.5")) == CommandResult { stdout: sheet }
  })
}

test "a rescue makes a new premix, sooner than empty a cup" with scenarios {
  sheet = """
    The pot now has 120 g:
      ingredient  in the pot    error  allowed
      base           79.95 g  -16.67%       1%
      red               40 g  +66.67%       1%
      black           0.05 g  -16.67%       1%

    Still in the cups, and not counted as in the pot:
      premix 1  0.5 g

    Weigh each line on its own, on a tared balance.

    Make premix 2 in a clean cup, and stir it well:
      base   0.9 g  on fine
      black  0.1 g  on fine

    Add to the pot:
      base      79.5 g  on fine
      premix 2   0.5 g  on fine

    That makes 200 g:
      ingredient  in the pot  error  allowed
      base           159.9 g  0.00%       1%
      red               40 g  0.00%       1%
      black            0.1 g  0.00%       1%

    """
  inks = "base: 79.95 within 1% base\nred: 20 within 1%\nblack: 0.05 within 1%\n"
  poured =
    "[premix 1]\nbase: 0.9 g\nblack: 0.1 g\n[pot]\nbase: 79.5 g\npremix 1: 0.5 g\nred: 40 g\n"
  with_tool(() => {
    expect rescue_of(inks, poured, fine_only, 100) == CommandResult { stdout: sheet }

    (shown, some(asked)) = rescue_of(green, green_with_blue("46.5")).stdout.cut_text("Weigh each")
      else panic("there's no sheet")
    expect shown.contains("  premix 1  6.2 g\n")
    expect asked.contains("Make premix 2 ") and not asked.contains("premix 1")
  })
}

test "a premix can be written down under the name that the rescue gave it" with scenarios {
  with_tool(() => {
    rescue = "rescue green poured --balances studio --batch 250"
    poured = "[premix 1]\n[pot]\nclear base: 100\n"
    write_file("poured", poured)
    expect run_command(rescue).stdout.contains("Make premix 1 ")
    write_file("poured", "{poured}[premix 1]\nclear base: 9.9\nczerń: 0.2\n[pot]\n")
    expect run_command(rescue).stdout.contains("\n  premix 1     1.9 g  on fine\n")
  })
}

test "a trace that a tonne can only just dilute is rescued" with scenarios {
  with_tool(() => {
    write_file("faint", "black: 0.000001 within 99.99%\nbase: 999999999 within 1% base")
    write_file("poured", "[cup]\nblack: 0.000001\nbase: 0.001\n[pot]\ncup: 0.000001")
    rescued = run_command("rescue faint poured --balances studio --batch 90")
    expect rescued.stdout.contains("+99899999900000.10%")
  })
}

test "a printer who overpours, even during a rescue, ends with the right color" (
  colors: [PlainColor; 3],
  equipment: [Equipment; 2],
  slips: [Count; 3],
) with scenarios {
  with_tool(() => {
    var printer = roomy_printer(colors, equipment)
    for round, command in ["plan recipe", "rescue recipe poured"] {
      // One of the sheet's first seven pours goes over, by as much as half a gram.
      unlucky = printer.pours + slips[round] % 7
      printer.follow(sheet_for(command, printer, 600), pours => {
        if pours == unlucky { slips[2] * 5_003 } else { 0 }
      })
    }

    printer.follow(sheet_for("rescue recipe poured", printer, 600), _ => 0)
    printer.expect_right_color()
    expect printer.total() >= 600_000_000
  })
}

test "any overpours get a right rescue, or a refusal whose advice gives one" (
  job: DrawnJob,
  slips: Slips,
) with scenarios {
  set_time_limit(120s)
  plan_and_rescue(job, job.printer(), slips)
}

// Plans and rescues with --cup.
import server/scenarios { CommandResult }
import ../drawn { Count, DrawnJob, Roughness, Slip, Slips }
import ../main { plan_of, refusal, rescue_of, with_tool }
import ../printer { tonne }
import ../sheets { heaviest_cup_in }
import ./asking { ask, plan_and_rescue, sizes }
import ./samples { bench_only, green, green_cup, real_bench, real_studio }

const pink = "base: 59.94 within 2% base\nred: 40 within 2%\nblack: 0.06 within 5%\n"
const faint_pink = "base: 59.993 within 2% base\nred: 40 within 2%\nblack: 0.007 within 5%\n"

test "a wrong size of cup is refused" with scenarios {
  size = each("0", "-1", "1,000", "1000001", "0.0000001", "big", "")
  with_tool(() => {
    refused = plan_of(pink, bench_only, "--batch 100 --cup {size}")
    expect refused.exit_code == 2 and refused.stdout == "" and refused.stderr.contains("--cup")
  })
}

test "a cup of exactly the limit fits" with scenarios {
  sheet = """
    Weigh each line on its own, on a tared balance.

    Make premix 1 in a clean cup, and stir it well:
      clear base  2 x 300 g  on fine
      clear base      196 g  on fine
      czerń             4 g  on fine

    Add to the pot:
      clear base   130 g  on fine
      żółć          95 g  on fine
      błękit      17.5 g  on fine
      premix 1     7.5 g  on fine

    That makes 250 g:
      ingredient  in the pot   error  lowest  highest  allowed
      clear base  137.4625 g  -0.03%  -0.10%   +0.05%       2%
      żółć              95 g   0.00%  -0.09%   +0.09%       1%
      błękit          17.5 g  +0.21%  -0.11%   +0.54%       1%
      czerń         0.0375 g   0.00%  -1.96%   +1.98%       2%

    """
  with_tool(() => {
    expect plan_of(green, real_studio, "--batch 250 --cup 800") == CommandResult { stdout: sheet }
    expect plan_of(green, real_studio, "--batch 250 --cup 799,999999g").stdout != sheet
  })
}

test "a cup in the readings may be heavier than the limit" with scenarios {
  sheet = """
    The pot now has 250 g:
      ingredient  in the pot     error  allowed
      clear base     133.7 g    -2.76%       2%
      żółć              95 g     0.00%       1%
      błękit          21.3 g   +21.98%       1%
      czerń              0 g  -100.00%       2%

    Still in the cups, and not counted as in the pot:
      premix 1  10 g

    Weigh each line on its own, on a tared balance.

    Add to the pot:
      clear base  29.5 g  on fine
      żółć        20.9 g  on fine
      premix 1     4.6 g  on fine

    That makes 305 g:
      ingredient  in the pot   error  allowed
      clear base   167.754 g   0.00%       2%
      żółć           115.9 g   0.00%       1%
      błękit          21.3 g  -0.02%       1%
      czerń          0.046 g  +0.55%       2%

    """
  poured = "{green_cup}\n[pot]\nclear base: 133.7 g\nżółć: 95 g\nbłękit: 21.3 g\n"
  with_tool(() => {
    expect rescue_of(green, poured, options: "--cup 2") == CommandResult { stdout: sheet }
  })
}

test "a heavy cup is cut down, and the rest of the sheet stays" with scenarios {
  sheet = """
    Weigh each line on its own, on a tared balance.

    Make premix 1 in a clean cup, and stir it well:
      base  45 g  on bench
      blue   5 g  on bench

    Make premix 2 in a clean cup, and stir it well:
      base   9 g  on bench
      black  1 g  on bench

    Add to the pot:
      base      23 g  on bench
      red       30 g  on bench
      premix 1  42 g  on bench
      premix 2   5 g  on bench

    That makes 100 g:
      ingredient  in the pot  error  allowed
      base            65.3 g  0.00%       2%
      red               30 g  0.00%       2%
      blue             4.2 g  0.00%       2%
      black            0.5 g  0.00%       5%

    """
  inks = "base: 65.3 within 2% base\nred: 30 within 2%\nblue: 4.2 within 2%\nblack: 0.5 within 5%\n"
  with_tool(() => {
    expect plan_of(inks, bench_only, "--batch 100 --cup 55") == CommandResult { stdout: sheet }
  })
}

test "a cup that can't be cut down takes another strength" with scenarios {
  sheet = """
    Weigh each line on its own, on a tared balance.

    Make premix 1 in a clean cup, and stir it well:
      base   49 g  on bench
      black   1 g  on bench

    Add to the pot:
      base      57 g  on bench
      red       40 g  on bench
      premix 1   3 g  on bench

    That makes 100 g:
      ingredient  in the pot  error  allowed
      base           59.94 g  0.00%       2%
      red               40 g  0.00%       2%
      black           0.06 g  0.00%       5%

    """
  with_tool(() => {
    expect plan_of(pink, bench_only, "--batch 100 --cup 60") == CommandResult { stdout: sheet }
  })
}

test "another strength comes in the lightest cup that keeps the base safe too" with scenarios {
  sheet = """
    Weigh each line on its own, on a tared balance.

    Make premix 1 in a clean cup, and stir it well:
      base   28 g  on fine
      black   7 g  on fine

    Add to the pot:
      base       4.4 g  on fine
      red       34.1 g  on fine
      premix 1   5.5 g  on fine

    That makes 44 g:
      ingredient  in the pot  error  lowest  highest  allowed
      base             8.8 g  0.00%  -2.00%   +2.00%       2%
      red             34.1 g  0.00%  -0.52%   +0.52%       1%
      black            1.1 g  0.00%  -3.44%   +3.51%       5%

    """
  inks = "base: 20 within 2% base\nred: 77.5 within 1%\nblack: 2.5 within 5%\n"
  with_tool(() => {
    expect plan_of(inks, "fine: step 0.1 g capacity 500 g error 0.1 g\n", "--batch 44 --cup 50")
      == CommandResult { stdout: sheet }
  })
}

test "a rescue's new cup keeps to the limit too" with scenarios {
  sheet = """
    The pot now has 134 g:
      ingredient  in the pot     error  allowed
      base              54 g   -32.77%       2%
      red               80 g   +49.25%       2%
      black              0 g  -100.00%       5%

    Weigh each line on its own, on a tared balance.

    Make premix 1 in a clean cup, and stir it well:
      base   49 g  on bench
      black   1 g  on bench

    Add to the pot:
      base      60 g  on bench
      premix 1   6 g  on bench

    That makes 200 g:
      ingredient  in the pot  error  allowed
      base          119.88 g  0.00%       2%
      red               80 g  0.00%       2%
      black           0.12 g  0.00%       5%

    """
  with_tool(() => {
    expect rescue_of(pink, "[pot]\nbase: 54 g\nred: 80 g\n", bench_only, 100, "--cup 50")
      == CommandResult { stdout: sheet }
  })
}

test "a batch grows until its cup fits, and a refusal says what the limit was" with scenarios {
  sheet = """
    Weigh each line on its own, on a tared balance.

    Make premix 1 in a clean cup, and stir it well:
      base   99 g  on bench
      black   1 g  on bench

    Add to the pot:
      base      81 g  on bench
      red       55 g  on bench
      premix 1   1 g  on bench

    That makes 137 g:
      ingredient  in the pot   error  allowed
      base           81.99 g  -0.24%       2%
      red               55 g  +0.36%       2%
      black           0.01 g  +4.28%       5%

    """
  with_tool(() => {
    expect plan_of(faint_pink, bench_only, "--batch 100 --cup 200") == refusal(
      1,
      "found no way to meet the tolerances with at most 105 g of ink."
        + " There is one with 137 g: pass --max 137. The cups were limited to 200 g.",
    )
    expect plan_of(faint_pink, bench_only, "--batch 100 --cup 200 --max {each(137, 150)}")
      == CommandResult { stdout: sheet }
  })
}

test "a batch grows no further than a total whose usual sheet fits" with scenarios {
  sheet = """
    Weigh each line on its own, on a tared balance.

    Make premix 1 in a clean cup, and stir it well:
      base  796 g  on bench
      red   199 g  on bench

    Make premix 2 in a clean cup, and stir it well:
      base   268 g  on bench
      black   67 g  on bench

    Add to the pot:
      premix 1  203 g  on bench
      premix 2   29 g  on bench

    That makes 232 g:
      ingredient  in the pot  error  lowest  highest  allowed
      base           185.6 g  0.00%  -0.16%   +0.16%       5%
      red             40.6 g  0.00%  -0.99%   +1.00%       1%
      black            5.8 g  0.00%  -4.89%   +4.99%       5%

    """
  inks = "base: 80 within 5% base\nred: 17.5 within 1%\nblack: 2.5 within 5%\n"
  with_tool(() => {
    expect plan_of(inks, real_bench, "--batch 225 --cup 1000") == CommandResult { stdout: sheet }
  })
}

test "a sheet whose cups all fit is the same with --cup" (
  job: DrawnJob,
  errors: [Roughness; 3]?,
  slip: Slip?,
) with scenarios {
  set_time_limit(120s)
  options = sizes(job.batch(), job.max())
  with_tool(() => {
    var printer = job.printer(errors else [:exact; 3]), command = "plan recipe"
    if slip is some(over) {
      sheet = ask(command, printer, options).stdout
      if sheet.is_empty() { return }
      unlucky = over.pour % sheet.count(" g  on ")
      printer.follow(sheet, pours => if pours == unlucky { over.weight(job.batch()) } else { 0 })
      command = "rescue recipe poured"
    }

    usual = ask(command, printer, options)
    if usual.exit_code != 0 { return }
    printer.cup_size = max(heaviest_cup_in(usual.stdout), 1)
    expect ask(command, printer, options) == usual
  })
}

// The limit is a part of the heaviest usual cup, so that it's in the way.
test "with small cups, every sheet is right and keeps to them, and advice gives a sheet" (
  job: DrawnJob,
  errors: [Roughness; 3]?,
  slips: Slips?,
  percent: Count,
) with scenarios {
  set_time_limit(120s)
  var printer = job.printer(errors else [:exact; 3]), heaviest = 0
  with_tool(() => {
    heaviest = heaviest_cup_in(ask("plan recipe", printer, sizes(job.batch(), tonne)).stdout)
  })

  printer.cup_size = max(heaviest, job.batch() / 10) * (100 - percent) / 100
  plan_and_rescue(job, printer, slips else [])
}

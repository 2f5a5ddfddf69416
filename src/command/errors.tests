// Plans and rescues on balances that have errors.
import server/scenarios { CommandResult }
import ../drawn { DrawnJob, Roughness, Slips }
import ../main { plan_of, refusal, rescue_of, with_tool }
import ../sheets { weighings_in }
import ./asking { ask, plan_and_rescue, sizes }
import ./samples { gray, green, purple, real_bench, real_fine, real_studio }

test "with errors, each table shows how far every ingredient could truly be off" with scenarios {
  sheet = """
    The pot now has 1013.8 g:
      ingredient  in the pot    error   lowest  highest  allowed
      clear base    549.85 g   -1.39%   -1.49%   -1.29%       2%
      żółć             380 g   -1.36%   -1.48%   -1.24%       1%
      błękit          83.8 g  +18.34%  +18.14%  +18.54%       1%
      czerń           0.15 g   -1.36%   -4.25%   +1.55%       5%

    Still in the cups, and not counted as in the pot:
      premix 1  185 g

    Weigh each line on its own, on a tared balance.

    Add to the pot:
      clear base  107.1 g  on fine
      żółć         75.9 g  on fine
      premix 1        3 g  on fine

    That makes 1199.8 g:
      ingredient  in the pot   error  lowest  highest  allowed
      clear base    659.92 g   0.00%  -0.09%   +0.10%       2%
      żółć           455.9 g  -0.01%  -0.13%   +0.12%       1%
      błękit          83.8 g  -0.01%  -0.17%   +0.16%       1%
      czerń           0.18 g  +0.02%  -3.12%   +3.19%       5%

    """
  poured = """
    [premix 1]
    clear base: 198 g on fine
    czerń: 2 g on fine
    [pot]
    clear base: 535 g on bench
    żółć: 2 x 190 g on fine
    błękit: 83.8 g on fine
    premix 1: 15 g on fine
    """
  inks = green.replace("0.015 within 2%", "0.015 within 5%")
  with_tool(() => {
    expect rescue_of(inks, poured, real_studio, 1000) == CommandResult { stdout: sheet }
  })
}

test "a pot that only looks right isn't told to add nothing" with scenarios {
  with_tool(() => {
    expect rescue_of(purple, "red: 50 on bench\nblue: 50 on bench", real_bench, 60).stdout
      .starts_with("The pot is within tolerance. Add nothing.")
    expect not rescue_of(purple, "red: 49 on bench\nblue: 49 on bench", real_bench, 60).stdout
      .contains("Add nothing")
  })
}

test "an amount moves to a truer balance, even in more loads" with scenarios {
  sheet = """
    Weigh each line on its own, on a tared balance.

    Add to the pot:
      yellow  2 x 300 g  on fine
      yellow      100 g  on fine
      red         100 g  on fine

    That makes 800 g:
      ingredient  in the pot  error  lowest  highest  allowed
      yellow           700 g  0.00%  -0.01%   +0.01%     0.1%
      red              100 g  0.00%  -0.06%   +0.06%     0.1%

    """
  with_tool(() => {
    expect plan_of("yellow: 7 within 0.1%\nred: 1 within 0.1%\n", real_studio, "--batch 800")
      == CommandResult { stdout: sheet }
  })
}

test "a new cup is the lightest that keeps its ingredient safe" with scenarios {
  sheet = """
    Weigh each line on its own, on a tared balance.

    Make premix 1 in a clean cup, and stir it well:
      clear base  776.1 g  on fine
      czerń         3.9 g  on fine

    Add to the pot:
      clear base   130 g  on fine
      żółć          95 g  on fine
      błękit      17.5 g  on fine
      premix 1     7.5 g  on fine

    That makes 250 g:
      ingredient  in the pot   error  lowest  highest  allowed
      clear base  137.4625 g  -0.03%  -0.10%   +0.05%       2%
      żółć              95 g   0.00%  -0.09%   +0.09%       1%
      błękit          17.5 g  +0.21%  -0.11%   +0.54%       1%
      czerń         0.0375 g   0.00%  -1.98%   +2.00%       2%

    """
  with_tool(() => {
    expect plan_of(green, real_fine, "--batch 250") == CommandResult { stdout: sheet }
  })
}

test "a cup whose strength is too uncertain isn't drawn on" with scenarios {
  sheet = """
    The pot is empty.

    Still in the cups, and not counted as in the pot:
      premix 1  20 g

    Weigh each line on its own, on a tared balance.

    Make premix 2 in a clean cup, and stir it well:
      clear base  39.9 g  on fine
      black        2.1 g  on fine

    Add to the pot:
      clear base  198 g  on fine
      premix 2      2 g  on fine

    That makes 200 g:
      ingredient  in the pot  error  lowest  highest  allowed
      clear base     199.9 g  0.00%   0.00%    0.00%       1%
      black            0.1 g  0.00%  -4.82%   +4.94%       5%

    """
  poured = "[premix 1]\nclear base: 19.8 g on fine\nblack: 0.2 g on fine\n[pot]\n"
  with_tool(() => {
    expect rescue_of(gray, poured, real_fine, 200) == CommandResult { stdout: sheet }
  })
}

test "a rescue grows a pot until its errors are within tolerance" with scenarios {
  sheet = """
    The pot now has 60 g:
      ingredient  in the pot  error  lowest  highest  allowed
      red               30 g  0.00%  -3.33%   +3.33%       2%
      blue              30 g  0.00%  -3.33%   +3.33%       2%

    Weigh each line on its own, on a tared balance.

    Add to the pot:
      red   70 g  on bench
      blue  70 g  on bench

    That makes 200 g:
      ingredient  in the pot  error  lowest  highest  allowed
      red              100 g  0.00%  -2.00%   +2.00%       2%
      blue             100 g  0.00%  -2.00%   +2.00%       2%

    """
  with_tool(() => {
    expect rescue_of(purple, "[pot]\nred: 30 g on bench\nblue: 30 g on bench\n", real_bench, 60)
      == CommandResult { stdout: sheet }
  })
}

test "a batch that's too small to be safe is refused, and the advice works" with scenarios {
  with_tool(() => {
    expect plan_of(purple, real_bench, "--batch 60") == refusal(
      1,
      "found no way to meet the tolerances with at most 63 g of ink."
        + " There is one with 100 g: pass --max 100. The balances' errors were counted."
        + " The recipe marks no ingredient as `base`, so nothing could be premixed.",
    )
    expect plan_of(purple, real_bench, "--batch 60 --max 100").stdout.contains("That makes 100 g")
  })
}

test "a sheet that was safe already has the same weighings" (job: DrawnJob, errors: [Roughness; 3])
    with scenarios {
  set_time_limit(120s)
  options = sizes(job.batch(), job.max())
  with_tool(() => {
    exact = ask("plan recipe", job.printer(), options)
    if exact.exit_code != 0 { return }

    var printer = job.printer(errors)
    printer.follow(exact.stdout.cut_text("\n\nThat makes").0, _ => 0)
    if not printer.has_right_color() { return }
    expect weighings_in(ask("plan recipe", printer, options).stdout) == weighings_in(exact.stdout)
  })
}

test "on balances with errors, every sheet is safe and its figures are right" (
  job: DrawnJob,
  errors: [Roughness; 3],
  slips: Slips?,
) with scenarios {
  set_time_limit(120s)
  plan_and_rescue(job, job.printer(errors), slips else [])
}

// Rescues that finish a pot which was begun, with no new cup.
import server/scenarios { CommandResult }
import ../drawn { Count, DrawnJob, PlainColor, Roughness, bench, roomy_printer }
import ../main { rescue_of, with_tool }
import ../printer { tonne }
import ../sheets { begun, heaviest_cup_in, micrograms }
import ./asking { Answer, ask, follow_exactly, sizes }
import ./samples { bench_only, green, real_studio }

test "a pot that whole steps would finish gets no cup" with scenarios {
  sheet = """
    The pot now has 117 g:
      ingredient  in the pot     error  allowed
      base             117 g   +28.57%       2%
      red                0 g  -100.00%       1%

    Weigh each line on its own, on a tared balance.

    Add to the pot:
      red  33 g  on bench

    That makes 150 g:
      ingredient  in the pot   error  allowed
      base             117 g  +0.29%       2%
      red               33 g  -1.00%       1%

    """
  with_tool(() => {
    expect rescue_of(
      "base: 70 within 2% base\nred: 20 within 1%\n",
      "base: 117 g\n",
      bench_only,
      150,
    ) == CommandResult { stdout: sheet }
  })
}

test "a pot that I began is finished from its own cup" with scenarios {
  sheet = """
    The pot now has 20 g:
      ingredient  in the pot     error    lowest   highest  allowed
      clear base      5.97 g   -45.73%   -46.18%   -45.27%       2%
      żółć               0 g  -100.00%  -100.00%  -100.00%       1%
      błękit            14 g  +902.15%  +898.57%  +905.73%       1%
      czerń           0.03 g  +900.00%  +880.73%  +919.46%       2%

    Still in the cups, and not counted as in the pot:
      premix 1  914 g

    Weigh each line on its own, on a tared balance.

    Add to the pot:
      clear base  104 g  on fine
      żółć         76 g  on fine

    That makes 200 g:
      ingredient  in the pot   error  lowest  highest  allowed
      clear base    109.97 g  -0.03%  -0.12%   +0.06%       2%
      żółć              76 g   0.00%  -0.12%   +0.12%       1%
      błękit            14 g  +0.21%  -0.19%   +0.62%       1%
      czerń           0.03 g   0.00%  -1.98%   +2.00%       2%

    """
  poured = """
    [premix 1]
    clear base: 3 x 300 g on fine
    clear base: 15.4 g on fine
    czerń: 4.6 g on fine
    [pot]
    błękit: 14 g on fine
    premix 1: 6 g on fine
    """
  with_tool(() => {
    expect rescue_of(green, poured, real_studio, 200, each("", "--cup 1000"))
      == CommandResult { stdout: sheet }
  })
}

test "the last dose of a sheet isn't refused" with scenarios {
  sheet = """
    The pot now has 32.5 g:
      ingredient  in the pot     error    lowest   highest  allowed
      clear base   13.4925 g   -24.52%   -24.96%   -24.07%       2%
      żółć              19 g   +53.85%   +53.21%   +54.49%       1%
      błękit             0 g  -100.00%  -100.00%  -100.00%       1%
      czerń         0.0075 g   +53.85%   +50.89%   +56.84%       2%

    Still in the cups, and not counted as in the pot:
      premix 1      85 g
      premix 2  4592.5 g

    Weigh each line on its own, on a tared balance.

    Add to the pot:
      premix 1  17.5 g  on fine

    That makes 50 g:
      ingredient  in the pot   error  lowest  highest  allowed
      clear base   27.4925 g  -0.03%  -0.37%   +0.32%       2%
      żółć              19 g   0.00%  -0.46%   +0.46%       1%
      błękit           3.5 g  +0.21%  -0.56%   +1.00%       1%
      czerń         0.0075 g   0.00%  -1.97%   +1.99%       2%

    """
  poured = """
    [premix 1]
    clear base: 68 g on fine
    błękit: 17 g on fine
    [premix 2]
    clear base: 3000 g on bench
    clear base: 5 x 300 g on fine
    clear base: 95.4 g on fine
    czerń: 4.6 g on fine
    [pot]
    clear base: 6 g on fine
    żółć: 19 g on fine
    premix 2: 7.5 g on fine
    """
  with_tool(() => {
    expect rescue_of(green, poured, real_studio, 50, each("--max 52.5", ""))
      == CommandResult { stdout: sheet }
  })
}

test "a dose that brings all the missing base finishes the pot" with scenarios {
  sheet = """
    The pot now has 52 g:
      ingredient  in the pot     error    lowest   highest  allowed
      base              52 g   +15.00%   +15.00%   +15.00%       2%
      red                0 g  -100.00%  -100.00%  -100.00%       3%

    Still in the cups, and not counted as in the pot:
      premix 1  1320 g

    Weigh each line on its own, on a tared balance.

    Add to the pot:
      premix 1  98 g  on post

    That makes 150 g:
      ingredient  in the pot   error  lowest  highest  allowed
      base           130.4 g  -0.03%  -0.45%   +0.39%       2%
      red             19.6 g  +0.18%  -2.61%   +3.00%       3%

    """
  poured = """
    [premix 1]
    base: 1056 g on post
    red: 264 g on post
    [pot]
    base: 52 g on post
    """
  inks = "base: 40 within 2% base\nred: 6 within 3%\n"
  with_tool(() => {
    expect rescue_of(inks, poured, "post: step 2 g capacity 5000 g error 2 g\n", 150)
      == CommandResult { stdout: sheet }
  })
}

test "a pot is finished from a cup of several colors" with scenarios {
  sheet = """
    The pot now has 60 g:
      ingredient  in the pot     error  allowed
      base              60 g    +1.01%       1%
      blue               0 g  -100.00%       2%
      black              0 g  -100.00%       2%

    Still in the cups, and not counted as in the pot:
      navy  50 g

    Weigh each line on its own, on a tared balance.

    Add to the pot:
      base  30 g  on bench
      navy  10 g  on bench

    That makes 100 g:
      ingredient  in the pot  error  allowed
      base              99 g  0.00%       1%
      blue             0.6 g  0.00%       2%
      black            0.4 g  0.00%       2%

    """
  inks = "base: 99 within 1% base\nblue: 0.6 within 2%\nblack: 0.4 within 2%\n"
  poured = "[navy]\nbase: 45 g\nblue: 3 g\nblack: 2 g\n[pot]\nbase: 60 g\n"
  with_tool(() => {
    expect rescue_of(inks, poured, bench_only, 100) == CommandResult { stdout: sheet }
  })
}

test "a pot is finished from two cups of one color" with scenarios {
  sheet = """
    The pot now has 50 g:
      ingredient  in the pot     error  allowed
      base              50 g    +0.50%       1%
      black              0 g  -100.00%       2%

    Still in the cups, and not counted as in the pot:
      left   4 g
      right  3 g

    Weigh each line on its own, on a tared balance.

    Add to the pot:
      base   45 g  on bench
      left    3 g  on bench
      right   2 g  on bench

    That makes 100 g:
      ingredient  in the pot  error  allowed
      base            99.5 g  0.00%       1%
      black            0.5 g  0.00%       2%

    """
  inks = "base: 99.5 within 1% base\nblack: 0.5 within 2%\n"
  poured = """
    [left]
    base: 3.6 g
    black: 0.4 g
    [right]
    base: 2.7 g
    black: 0.3 g
    [pot]
    base: 50 g
    """
  with_tool(() => {
    expect rescue_of(inks, poured, bench_only, 100) == CommandResult { stdout: sheet }
  })
}

test "with errors, a rescue that needs no new cup may end above the batch" with scenarios {
  sheet = """
    The pot now has 498.6 g:
      ingredient  in the pot     error    lowest   highest  allowed
      base          466.62 g    +0.26%    +0.26%    +0.26%       2%
      blue            7.58 g    +0.55%    +0.55%    +0.55%     0.5%
      yellow          24.4 g    +0.15%    +0.15%    +0.15%       2%
      black              0 g  -100.00%  -100.00%  -100.00%       5%

    Still in the cups, and not counted as in the pot:
      premix 1  20.2 g
      premix 2    78 g

    Weigh each line on its own, on a tared balance.

    Add to the pot:
      premix 2  1.6 g  on fine

    That makes 500.2 g:
      ingredient    in the pot   error  lowest  highest  allowed
      base        466.952308 g  +0.01%  +0.01%   +0.01%       2%
      blue              7.58 g  +0.23%  +0.23%   +0.23%     0.5%
      yellow            24.4 g  -0.17%  -0.17%   -0.17%       2%
      black         1.267692 g  -1.81%  -1.81%   -1.81%       5%

    """
  inks = """
    base: 839 within 2% base
    blue: 13.59 within 0.5%
    yellow: 43.92 within 2%
    black: 2.32 within 5%
    """
  scales = "bench: step 0.5 g capacity 3000 g error 0.25 g\nfine: step 0.2 g capacity 200 g\n"
  poured = """
    [premix 1]
    base: 86.4 g on fine
    blue: 9.6 g on fine
    [premix 2]
    base: 16.2 g on fine
    black: 61.8 g on fine
    [pot]
    base: 200 g on fine
    base: 198.4 g on fine
    yellow: 24.4 g on fine
    premix 1: 75.8 g on fine
    """
  with_tool(() => {
    expect rescue_of(inks, poured, scales, 500, "--max 551") == CommandResult { stdout: sheet }

    exact = rescue_of(inks, poured, scales.replace(" error 0.25 g", ""), 500, "--max 551")
    expect exact.stdout.contains("That makes 500 g")
  })
}

test "a printer who stops after making the premixes can carry on with a rescue" (
  colors: [PlainColor; 4],
  size: Count,
) with scenarios {
  set_time_limit(120s)
  with_tool(() => {
    // A small batch on a coarse balance needs premixes of every style.
    var printer = roomy_printer(colors, [bench])
    options = "--batch {20 + size} --max 1000000"
    sheet = ask("plan recipe", printer, options).stdout
    (premixes, some(_)) = sheet.cut_text("\n\nAdd to the pot:") else panic("there's no plan")
    printer.follow(premixes, _ => 0)
    printer.follow(ask("rescue recipe poured", printer, options).stdout, _ => 0)
    printer.expect_right_color()
  })
}

// A plan that came out larger than its batch is rescued with its own total, as README.md says.
test "a printer who stops partway through a plan finishes it with no new cup" (
  job: DrawnJob,
  errors: [Roughness; 3]?,
  cup_percent: Count?,
  stops: [[u8; 7]; 3],
) with scenarios {
  set_time_limit(120s)
  with_tool(() => {
    var fresh = job.printer(errors else [:exact; 3])
    var planned = ask("plan recipe", fresh, sizes(job.batch(), tonne)).stdout
    if cup_percent is some(percent) and heaviest_cup_in(planned) > 0 {
      fresh.cup_size = heaviest_cup_in(planned) * percent / 100
      planned = ask("plan recipe", fresh, sizes(job.batch(), tonne)).stdout
    }

    total = micrograms(planned.cut_text("That makes ").1?.words().first() else return)
    for done in stops {
      var printer = copy fresh
      printer.follow(begun(planned, done), _ => 0)
      most = if done[0] % 2 == 0 { total } else { tonne }
      rescued = ask("rescue recipe poured", printer, sizes(total, most))
      expect rescued.exit_code == 0 and heaviest_cup_in(rescued.stdout) == 0
      follow_exactly(edit printer, Answer { sheet: rescued.stdout, least: total, most })
    }
  })
}

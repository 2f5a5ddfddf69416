// Fresh batches, on exact balances.
import server/scenarios { CommandResult, run_command }
import ../drawn { Count, DrawnJob, Equipment, PlainColor, roomy_printer }
import ../main { plan_of, refusal, with_tool }
import ./asking { answer_to, follow_exactly, sheet_for }
import ./samples { bench_only }

test "a sheet names a balance for every weight" with scenarios {
  sheet = """
    Weigh each line on its own, on a tared balance.

    Add to the pot:
      żółć      2 x 3000 g  on bench
      żółć           647 g  on bench
      czerwień      3000 g  on bench
      czerwień       323 g  on bench

    That makes 9970 g:
      ingredient  in the pot   error  allowed
      żółć            6647 g  +0.01%       1%
      czerwień        3323 g  -0.01%     0.5%

    """
  with_tool(() => {
    expect run_command("plan orange --balances studio --batch 9970")
      == CommandResult { stdout: sheet }
  })
}

test "a trace of black goes through a premix" with scenarios {
  sheet = """
    Weigh each line on its own, on a tared balance.

    Make premix 1 in a clean cup, and stir it well:
      clear base  9.9 g  on fine
      czerń       0.1 g  on fine

    Add to the pot:
      clear base  133.7 g  on fine
      żółć           95 g  on fine
      błękit       17.5 g  on fine
      premix 1      3.8 g  on fine

    That makes 250 g:
      ingredient  in the pot   error  allowed
      clear base   137.462 g  -0.03%       2%
      żółć              95 g   0.00%       1%
      błękit          17.5 g  +0.21%       1%
      czerń          0.038 g  +1.33%       2%

    """
  with_tool(() => {
    expect run_command("plan green --balances studio --batch 250")
      == CommandResult { stdout: sheet }
  })
}

test "with little base, a premix brings just the last fraction of a step" with scenarios {
  sheet = """
    Weigh each line on its own, on a tared balance.

    Make premix 1 in a clean cup, and stir it well:
      black  1 g  on bench
      base   1 g  on bench

    Add to the pot:
      black      3 g  on bench
      base       2 g  on bench
      red       94 g  on bench
      premix 1   1 g  on bench

    That makes 100 g:
      ingredient  in the pot  error  allowed
      black            3.5 g  0.00%       1%
      base             2.5 g  0.00%       1%
      red               94 g  0.00%       1%

    """
  inks = "black: 3.5 within 1%\nbase: 2.5 within 1% base\nred: 94 within 1%\n"
  with_tool(() => {
    expect plan_of(inks, bench_only, "--batch 100") == CommandResult { stdout: sheet }
  })
}

test "a plan counts in the step of the balance that needs no premix" with scenarios {
  sheet = """
    Weigh each line on its own, on a tared balance.

    Add to the pot:
      black   0.5 g  on right
      base   99.5 g  on right

    That makes 100 g:
      ingredient  in the pot  error  allowed
      black            0.5 g  0.00%       1%
      base            99.5 g  0.00%       1%

    """
  inks = "black: 0.5 within 1%\nbase: 99.5 within 1% base\n"
  scales = "left: step 0.2 g capacity 200 g\nright: step 0.5 g capacity 200 g\n"
  with_tool(() => {
    expect plan_of(inks, scales, "--batch 100") == CommandResult { stdout: sheet }
  })
}

test "a batch that's too small is refused, and the advice works" with scenarios {
  with_tool(() => {
    expect run_command("plan orange --balances studio --batch 1") == refusal(
      1,
      "found no way to meet the tolerances with at most 1.05 g of ink."
        + " There is one with 1.2 g: pass --max 1.2."
        + " The recipe marks no ingredient as `base`, so nothing could be premixed.",
    )
    advised = run_command("plan orange --balances studio --batch 1 --max 1.2")
    expect advised.stdout.contains("That makes 1.2 g")
  })
}

test "a printer who follows a plan gets the color and the batch" (
  colors: [PlainColor; 4],
  equipment: [Equipment; 2],
  size: Count,
) with scenarios {
  batch = 500 + 37 * size
  with_tool(() => {
    var printer = roomy_printer(colors, equipment)
    printer.follow(sheet_for("plan recipe", printer, batch), _ => 0)
    printer.expect_right_color()
    expect batch * 1_000_000 <= printer.total() <= batch * 1_050_000
  })
}

test "any recipe gets a right plan, or a refusal whose advice gives one" (job: DrawnJob)
    with scenarios {
  set_time_limit(120s)
  with_tool(() => {
    var printer = job.printer()
    follow_exactly(edit printer, answer_to("plan recipe", printer, job) else return)
  })
}

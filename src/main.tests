// These tests run the real main on a simulated machine.
import server/scenarios { CommandResult, run_command, start_command, write_file }

const studio = "bench: step 1 g capacity 2000 g\nfine: step 0.1 g capacity 200 g\n"
const orange = "żółć: 2 within 1%\nczerwień: 1 within 0,5%\n"

fn with_tool(scene: fn()) {
  scenarios.run(main, autostart: false, files: [("studio", studio), ("orange", orange)], scene)
}

fn refusal(exit_code: u8, message: Str) -> CommandResult {
  CommandResult { exit_code, stderr: "inkweigh: {message}\n" }
}

test "a sheet names a balance for every weight" with scenarios {
  sheet = """
    Weigh each line on its own, on a tared balance.

    Add to the pot:
      żółć      2 x 2000 g  on bench
      żółć           667 g  on bench
      czerwień      2000 g  on bench
      czerwień       333 g  on bench

    That makes 7000 g:
      ingredient  in the pot   error  allowed
      żółć            4667 g  +0.01%       1%
      czerwień        2333 g  -0.01%     0.5%

    """
  with_tool(() => {
    expect run_command("plan orange --balances studio --batch 7000")
      == CommandResult { stdout: sheet }
  })
}

test "a batch that's too small is refused, and the advice works" with scenarios {
  with_tool(() => {
    expect run_command("plan orange --balances studio --batch 1") == refusal(
      1,
      "found no way to meet the tolerances with at most 1.05 g of ink."
        + " There is one with 1.2 g: pass --max 1.2.",
    )
    advised = run_command("plan orange --balances studio --batch 1 --max 1.2")
    expect advised.stdout.contains("That makes 1.2 g")
  })
}

test "a mistake in a file is reported with its place" with scenarios {
  with_tool(() => {
    write_file("twice", "red: 1 within 1%\n\nRed: 2 within 1%")
    write_file("empty", "")
    expect run_command("plan twice --balances studio --batch 1")
      == refusal(2, "twice:3: Red is listed twice")
    expect run_command("plan orange --balances empty --batch 1")
      == refusal(2, "empty: there are no balances")
    expect run_command("plan lost --balances studio --batch 1")
      == refusal(2, "\"lost\": no such file or folder")
  })
}

test "a wrong size is refused" with scenarios {
  options =
    each("", "--batch 0", "--batch -1", "--batch 1,000", "--batch 1000001", "--batch 9 --max 8")
  with_tool(() => {
    refused = run_command("plan orange --balances studio {options}")
    expect refused.exit_code == 2 and refused.stdout == "" and refused.stderr.contains("--batch")
  })
}

test "a reader that goes away ends the tool with 141" with scenarios {
  with_tool(() => {
    process = start_command("plan orange --balances studio --batch 90")
    process.close_output()
    expect process.wait_for_exit(1m) == 141
  })
}

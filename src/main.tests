// Runs the real main on a simulated machine. The tests of what it answers are in command/.
import server/scenarios { CommandResult, run_command, start_command, write_file }
import ./command/samples { green, orange, studio }

pub fn with_tool(scene: fn()) {
  files = [("studio", studio), ("orange", orange), ("green", green)]
  scenarios.run(main, autostart: false, files: files.map(x => (x.0, x.1.bytes)), scene)
}

pub fn plan_of(inks: Str, scales: Str, options: Str) -> CommandResult {
  write_file("inks", inks)
  write_file("scales", scales)
  run_command("plan inks --balances scales {options}")
}

pub fn rescue_of(
  inks: Str,
  poured: Str,
  scales: Str = studio,
  batch: Int = 250,
  options: Str = "",
) -> CommandResult {
  write_file("inks", inks)
  write_file("poured", poured)
  write_file("scales", scales)
  run_command("rescue inks poured --balances scales --batch {batch} {options}")
}

pub fn refusal(exit_code: u8, message: Str) -> CommandResult {
  CommandResult { exit_code, stderr: "inkweigh: {message}\n" }
}

test "a wrong size is refused" with scenarios {
  options =
    each("", "--batch 0", "--batch -1", "--batch 1,000", "--batch 1000001", "--batch 9 --max 8")
  with_tool(() => {
    refused = run_command("plan orange --balances studio {options}")
    expect refused.exit_code == 2 and refused.stdout == "" and refused.stderr.contains("--batch")
  })
}

test "a reader that goes away ends the tool with 141" with scenarios {
  with_tool(() => {
    process = start_command("plan orange --balances studio --batch 90")
    process.close_output()
    expect process.wait_for_exit(1m) == 141
  })
}

// What the three files have in common: lines, comments and mistakes.
import server/scenarios { CommandResult, run_command, write_file }
import ../main { refusal, rescue_of, with_tool }
import ./samples { fine_only, green, studio }

fn ink_or_comment(place: Str) -> CommandResult {
  refusal(
    2,
    "{place}: this line could be a comment or an entry, so put a space after the # for a comment,"
      + " or drop the # from a name",
  )
}

test "a mistake in a file is reported with its place" with scenarios {
  with_tool(() => {
    write_file("twice", "red: 1 within 1%\n\nRed: 2 within 1%")
    write_file("empty", "")
    expect run_command("plan twice --balances studio --batch 1")
      == refusal(2, "twice:3: Red is listed twice")
    expect run_command("plan orange --balances empty --batch 1")
      == refusal(2, "empty: there are no balances")
    expect run_command("rescue orange twice --balances studio --batch 1")
      == refusal(2, "twice:1: expected one reading, as in `red: 31.4 g`")
    expect run_command("plan lost --balances studio --batch 1")
      == refusal(2, "\"lost\": no such file or folder")
  })
}

test "a line that could be an ink or a comment is refused" with scenarios {
  with_tool(() => {
    write_file(
      "inks",
      "clear base: 60 within 2% base\nyellow: 37 within 1%\n#C41 blue: 3 within 1%\n",
    )
    write_file("scales", studio)
    expect run_command("plan inks --balances scales --batch 250") == ink_or_comment("inks:3")
  })
}

test "a plain comment is skipped, and an ink may be known by its number" with scenarios {
  inks = """
    ## Poster: orange
    #draft
    clear base: 60 within 2% base
    yellow: 36 within 1%
    # C41 blue: 3 within 1%
    #185 red: 4 within 1%
    """
  sheet = """
    Weigh each line on its own, on a tared balance.

    Add to the pot:
      clear base  150 g  on fine
      yellow       90 g  on fine
      #185 red     10 g  on fine

    That makes 250 g:
      ingredient  in the pot  error  allowed
      clear base       150 g  0.00%       2%
      yellow            90 g  0.00%       1%
      #185 red          10 g  0.00%       1%

    """
  with_tool(() => {
    write_file("inks", inks)
    write_file("scales", studio)
    expect run_command("plan inks --balances scales --batch 250") == CommandResult { stdout: sheet }
  })
}

test "no file loses an entry whose name begins with #" with scenarios {
  name = each("#C41 blue", "#żółć", "#-5", "#(old) red", "#")
  indent = each("", " \t")
  with_tool(() => {
    inks = "red: 5 within 1%\n"
    odd = "{indent}{name}:"
    expect rescue_of("{inks}{odd} 1 within 1%", "") == ink_or_comment("inks:2")
    expect rescue_of(inks, "", "{fine_only}{odd} step 1 capacity 9") == ink_or_comment("scales:2")
    expect rescue_of(inks, "red: 1\n{odd} 1") == ink_or_comment("poured:2")
  })
}

test "a comment ends at a carriage return" with scenarios {
  sheet = """
    The pot now has 101 g:
      ingredient  in the pot    error  allowed
      base              60 g   -0.99%       1%
      blue               5 g  +23.76%       1%
      yellow            36 g   -0.99%       1%

    Weigh each line on its own, on a tared balance.

    Add to the pot:
      base    15 g  on fine
      yellow   9 g  on fine

    That makes 125 g:
      ingredient  in the pot  error  allowed
      base              75 g  0.00%       1%
      blue               5 g  0.00%       1%
      yellow            45 g  0.00%       1%

    """
  inks = "base: 60 within 1% base\r\n# the blue\rblue: 4 within 1%\nyellow: 36 within 1%\n"
  poured = "# Tuesday\rbase: 60 g\ryellow: 36 g\rblue: 5 g\r"
  scales = each(fine_only, "# the studio\r{fine_only}")
  with_tool(() => {
    expect rescue_of(inks, poured, scales, 100) == CommandResult { stdout: sheet }
  })
}

test "a line of any file has one entry, whatever its name and whatever comes between two"
    with scenarios {
  name = each("red", "red 1:2", "PMS: 185", "#185 red", "within capacity")
  colon = each(":", ": ")
  second = "{each(" ", ", ", "; ", " # ", "  #", " // ")}{name}{colon}"
  files = [("inks", "5 within 1%"), ("scales", "step 1 g capacity 900 g"), ("poured", "7 g")]
  rescue = "rescue inks poured --balances scales --batch 9"
  with_tool(() => {
    for (file, figures) in files { write_file(file, "{name}{colon}{figures}") }
    expect run_command(rescue).stdout.contains("\n  {name}  2 g  on {name}\n")

    for (file, figures) in files {
      write_file(file, "{name}{colon}{figures}{second}{figures}")
      refused = run_command(rescue)
      expect refused.exit_code == 2 and refused.stderr.starts_with("inkweigh: {file}:1: ")
      write_file(file, "{name}{colon}{figures}")
    }
  })
}

test "a damaged file is answered or refused, and never crashes the tool" (
  which: u8,
  position: u16,
  new_byte: u8?,
) with scenarios {
  poured = "[cup]\nczerń: 0.2\nclear base: 9.9\n[pot]\ncup: 3.8\nżółć: 108,4 g\n"
  files: List<Text> = [green, studio, poured]
  with_tool(() => {
    for at, file in files {
      var bytes = copy file.bytes
      index = Int(position) % bytes.size
      if at == Int(which) % 3 {
        if new_byte is some(byte) { bytes[index] = byte } else { bytes.truncate(index) }
      }

      write_file("file{at}", bytes)
    }

    ran = run_command("rescue file0 file2 --balances file1 --batch 250")
    expect ran.exit_code <= 2 and ran.stdout.is_empty() == (ran.exit_code != 0)
  })
}

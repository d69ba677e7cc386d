// These tests run the real main on a simulated machine.
import server/scenarios {
  CommandResult, check_all_or_nothing, read_file, run_command, start_command,
}

const sales = "date,buns\n2026-03-02,10\n2026-03-03,12\n2026-03-05,30\n"

fn with_tool(scene: fn()) {
  scenarios.run(main, autostart: false, files: [("sales.csv", sales)], scene)
}

fn refusal(exit_code: u8, message: Str) -> CommandResult {
  CommandResult { exit_code, stderr: "mixer: {message}\n" }
}

test "the same chart comes from a file or a pipe, and goes to either" with scenarios {
  with_tool(() => {
    printed = run_command("sales.csv")
    expect printed.stdout.starts_with("<svg ") and printed.stdout.ends_with("</svg>\n")
    expect printed == CommandResult { stdout: printed.stdout }
    expect run_command(each("", "-"), input: sales) == printed
    expect run_command("sales.csv -o walk.svg") == CommandResult {}
    expect read_file("walk.svg") == printed.stdout
  })
}

test "the sample year can be drawn" with scenarios {
  with_tool(() => {
    expect run_command("--sample -o year.csv") == CommandResult {}
    expect run_command("year.csv --cycle {each(Cycle.all).name}").stdout.ends_with("</svg>\n")
    expect run_command("sales.csv --sample") == refusal(2, "--sample reads no FILE")
  })
}

test "each refusal says why, and draws nothing" with scenarios {
  with_tool(() => {
    expect run_command("", input: "2026-03-02,1\n2026-03-03,lots")
      == refusal(1, `line 2: "lots" isn't an amount`)
    expect run_command("", input: "2026-03-02;1.200") == refusal(
      1,
      `line 1: "1.200" can be read two ways, so give --decimal point or --decimal comma`,
    )
    expect run_command("--decimal comma", input: "2026-03-02,1.5")
      == refusal(1, `line 1: "1.5" isn't an amount in a file with a decimal comma`)
    expect run_command("sales.csv --decimal dot").exit_code == 2
    expect run_command("sales.csv --amount-column pies") == refusal(1, `no column is named "pies"`)
    expect run_command("sales.csv --cycle day")
      == refusal(1, "--cycle day needs times of day, as in 2026-03-14 09:30")
    expect run_command("", input: "\"2026").exit_code == 1
    expect run_command("x") == refusal(2, `"x": no such file or folder`)
    expect run_command("sales.csv -o ./sales.csv") == refusal(2, "--out would overwrite the input")
    expect run_command("sales.csv --cycle decade").exit_code == 2
    expect run_command("sales.csv -o nowhere/walk.svg").exit_code == 3
    expect read_file("sales.csv") == sales
  })
}

test "the page says when the shop is open, and a wrong part of that is refused" with scenarios {
  with_tool(() => {
    expect run_command("sales.csv --open mon-thu --shut 2026-03-04").stdout
      .contains(`aria-label="Open Mon-Thu, except holidays"`)
    expect not run_command("sales.csv").stdout.contains(`aria-label="Open`)
    expect run_command(`sales.csv --open "Sat-Tue, Mon 09:00-12:00"`)
      == refusal(2, `--open: "Mon 09:00-12:00" names Monday a second time`)
    expect run_command("sales.csv --shut 2026-03-04..2026-03-03")
      == refusal(2, `--shut: "2026-03-04..2026-03-03" ends before it begins`)
  })
}

test "a shop with one open day has no week" with scenarios {
  with_tool(() => {
    expect run_command("sales.csv --open Mon").stdout.contains(`aria-label="just one open day"`)
    expect run_command("sales.csv --open Mon --cycle week")
      == refusal(2, "--cycle week needs two open days or more")
  })
}

test "a tile that can't be used is quoted, and nothing is saved" with scenarios {
  amount = each("0", "1,000", "-5", "1e3", "")
  with_tool(() => {
    expect run_command("sales.csv --tile \"{amount}\" -o walk.svg")
      == refusal(2, "--tile: \"{amount}\" isn't an amount above 0, such as 2500 or 2.5")
    expect read_file("walk.svg") is none
  })
}

test "a tile that's too small for the walk is refused, with one that isn't" with scenarios {
  with_tool(() => {
    expect run_command("sales.csv --tile 0.50 -o walk.svg")
      == refusal(2, `--tile: "0.50" is too small for the whole walk to fit on the floor, so try 5`)
    expect read_file("walk.svg") is none
    expect run_command("sales.csv --tile 5").stdout.contains(`aria-label="= 5"`)
  })
}

test "whatever fails, no half of a chart is saved" with scenarios {
  with_tool(() => check_all_or_nothing("sales.csv -o walk.svg"))
}

test "a damaged file is drawn or refused" (position: u16, new_byte: u8?) with scenarios {
  var input = copy "date,time,buns\n2026-03-02,06:00,\"1,200.5\"\n2026-03-05,14:00,-3\n".bytes
  index = Int(position) % input.size
  if new_byte is some(byte) { input[index] = byte } else { input.truncate(index) }
  with_tool(() => {
    scenarios.write_file("damaged.csv", input)
    run = run_command("damaged.csv")
    expect run.exit_code == if run.stdout.is_empty() { 1 } else { 0 }
  })
}

test "a reader that goes away ends the tool with 141" with scenarios {
  with_tool(() => {
    process = start_command("sales.csv")
    process.close_output()
    expect process.wait_for_exit(1m) == 141
  })
}

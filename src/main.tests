// These tests run the real main on a simulated machine.
import server/scenarios { CommandResult, run_command, write_file }

const march: [u8] = embed "../demo/march.json"
const march_declines: [u8] = embed "../demo/declines.csv"
const march_report: Str = embed "../demo/report.txt"

fn with_demo(scene: fn()) {
  scenarios.run(main, autostart: false, () => {
    write_file("march.json", march)
    write_file("declines.csv", march_declines)
    scene()
  })
}

fn refused(message: Str) -> CommandResult {
  CommandResult { exit_code: 1, stderr: "allot: {message}\n" }
}

test "the demo prints its report" with scenarios {
  with_demo(() => {
    expect run_command("march.json --declines declines.csv")
      == CommandResult { stdout: march_report }
  })
}

test "--csv prints a row for each car" with scenarios {
  with_demo(() => {
    rows = csv.rows(run_command("march.json --csv").stdout, ',')
    expect rows.size == 11
    expect rows[4]
      == ["4", "Ashby", "Sport", "choice 1", "lowest supply, 1.3 days (1 car, 8 sold in 10 days)"]
  })
}

test "a mistake in a file is named, and no list is printed" with scenarios {
  with_demo(() => {
    write_file("bad.json", march.replace(`"sold": 8`, `"sold": -8`))
    expect run_command("bad.json")
      == refused(`bad.json: "dealers[0].sold": must be 0 to 4294967295`)
    write_file("bad.json", march.replace("Brook", "Cole"))
    expect run_command("bad.json") == refused("bad.json: two dealers are named Cole")
    write_file("twice.csv", "car,dealer\n4,Ashby\n4,Ashby\n")
    expect run_command("march.json --declines twice.csv")
      == refused("twice.csv: Ashby can't decline car 4: it isn't awarded to that dealer")
  })
}

test "a decline that can't be read isn't skipped, even after a good one" with scenarios {
  with_demo(() => {
    write_file("bad.csv", "car,dealer\n4,Ashby\nfive,Ashby\n")
    expect run_command("march.json --declines bad.csv")
      == refused("bad.csv: car: must be a whole number, on line 3")
    write_file("bad.csv", "")
    expect run_command("march.json --declines bad.csv")
      == refused("bad.csv: car: there's no column with this name, on line 1")
  })
}

test "a wrong argument exits with 2, and prints no list" with scenarios {
  with_demo(() => {
    outcome = run_command(each("--csv", "march.json --decline declines.csv"))
    expect outcome.exit_code == 2 and outcome.stdout == ""
  })
}

test "a second file of declines is refused, so that the first can't be lost" with scenarios {
  with_demo(() => {
    write_file("later.csv", "car,dealer\n5,Ashby\n")
    outcome = run_command("march.json --declines declines.csv --declines later.csv")
    expect outcome.exit_code == 2 and outcome.stdout == ""
    expect outcome.stderr.contains("--declines")
  })
}

test "a missing file of declines isn't taken for an empty one" with scenarios {
  with_demo(() => {
    expect run_command("march.json --declines x")
      == CommandResult { exit_code: 2, stderr: "allot: \"x\": no such file or folder\n" }
  })
}

test "a damaged month is refused or allocated, and never crashes" (position: u16, byte: u8) {
  var source = copy march
  source[Int(position) % source.size] = byte
  outcome = allocation.allocate(Month.from_json(source)) catch _ { return }
  expect report.to_text(outcome).starts_with("Awarded")
}

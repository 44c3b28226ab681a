// These tests run the real main on a simulated machine.
import random
import server/scenarios { CommandResult, run_command, write_file }
import ./samples { march, march_json }

const march_declines: [u8] = embed "../demo/declines.csv"
const march_changes: [u8] = embed "../demo/changes.csv"
const march_report: Str = embed "../demo/report.txt"
const readme: Str = embed "../README.md"

const headings = "change,dealer,car,order,version,option,count\n"

fn with_demo(scene: fn()) {
  scenarios.run(main, autostart: false, () => {
    write_file("march.json", march_json)
    write_file("declines.csv", march_declines)
    scene()
  })
}

fn run_changes(rows: Str, arguments: Str = "") -> CommandResult {
  write_file("changes.csv", "{headings}{rows}")
  run_command("march.json --changes changes.csv {arguments}")
}

fn refused(message: Str) -> CommandResult {
  CommandResult { exit_code: 1, stderr: "allot: {message}\n" }
}

// What the command prints when it refuses this row of `run_changes`, counting from 1.
fn refused_change(number: Int, row: Str, reason: Str) -> CommandResult {
  refused("changes.csv: change {number} ({row}) is refused: {reason}")
}

// The list, and the command's arguments

test "README.md's example runs as shown" with scenarios {
  with_demo(() => {
    expect readme.contains("```text\n{run_command("march.json").stdout}```\n")
  })
}

test "the demo prints its report" with scenarios {
  with_demo(() => {
    expect run_command("march.json --declines declines.csv")
      == CommandResult { stdout: march_report }
  })
}

test "--csv prints a row for each car" with scenarios {
  with_demo(() => {
    rows = csv.rows(run_command("march.json --csv").stdout, ',')
    expect rows.size == 11
    expect rows[4]
      == ["4", "Ashby", "Sport", "choice 1", "lowest supply, 1.3 days (1 car, 8 sold in 10 days)"]
  })
}

test "a wrong argument exits with 2, and prints no list" with scenarios {
  with_demo(() => {
    outcome = run_command(each("--csv", "march.json --decline declines.csv"))
    expect outcome.exit_code == 2 and outcome.stdout == ""
  })
}

test "a second file of declines is refused, so that the first can't be lost" with scenarios {
  with_demo(() => {
    write_file("later.csv", "car,dealer\n5,Ashby\n")
    outcome = run_command("march.json --declines declines.csv --declines later.csv")
    expect outcome.exit_code == 2 and outcome.stdout == ""
    expect outcome.stderr.contains("--declines")
  })
}

test "a missing file of declines isn't taken for an empty one" with scenarios {
  with_demo(() => {
    expect run_command("march.json --declines x")
      == CommandResult { exit_code: 2, stderr: "allot: \"x\": no such file or folder\n" }
  })
}

// The month's file

test "a mistake in a month is named, and no list is printed" with scenarios {
  with_demo(() => {
    write_file("bad.json", march_json.replace(`"sold": 8`, `"sold": -8`))
    expect run_command("bad.json")
      == refused(`bad.json: "dealers[0].sold": must be 0 to 4294967295`)
    write_file("bad.json", march_json.replace("Brook", "Cole"))
    expect run_command("bad.json") == refused("bad.json: two dealers are named Cole")
  })
}

test "a month with an empty name or id is refused, and says which kind" with scenarios {
  with_demo(() => {
    (before, after, mistake) = each(
      (`"B-17"`, `""`, "Brook has an order with an empty id"),
      (`"Dale"`, `""`, "a dealer's name is empty"),
      (`"Base": []`, `"Base": [], "": []`, "a version's name is empty"),
      (`"sunroof": 1`, `"sunroof": 1, "": 1`, "an option's name is empty"),
    )
    write_file("bad.json", march_json.replace(before, after))
    expect run_command("bad.json") == refused("bad.json: {mistake}")
  })
}

test "a name that's only a space is accepted, and a change can use it" with scenarios {
  with_demo(() => {
    var month = march_json.replace("B-17", " ")
    if each(false, true) {
      month = month.replace("Dale", " ").replace("Eco", " ").replace("red", " ")
    }

    write_file("march.json", month)
    rows = csv.rows(run_changes("cancel,,, ,,,", "--csv").stdout, ',')
    expect rows[1][..4] == ["1", "Cole", "Top", "order C-3"]
  })
}

test "a damaged month is refused or allocated, and never crashes" (position: u16, byte: u8) {
  var source = copy march_json
  source[Int(position) % source.size] = byte
  outcome = allocation.allocate(Month.from_json(source)) catch _ { return }
  expect report.to_text(outcome).starts_with("Awarded")
}

// Headings and cells

test "a heading that isn't the file's own is named, and no list is printed" with scenarios {
  with_demo(() => {
    own = "change, dealer, car, order, version, option, count"
    write_file("bad.csv", "{headings.trim()},note\nlimit,,,,,hybrid,1,000\n")
    expect run_command("march.json --changes bad.csv")
      == refused("bad.csv: the heading \"note\" isn't one of {own}")
    write_file("bad.csv", "{headings.trim()},\nlimit,,,,,hybrid,1,000\n")
    expect run_command("march.json --changes bad.csv") == refused("bad.csv: a heading is empty")

    for declines in ["car,dealer,note\n5,Ashby,\"\n7,Ashby,\"\n", "car,dealer,note\n"] {
      write_file("bad.csv", declines)
      expect run_command("march.json --declines bad.csv")
        == refused(`bad.csv: the heading "note" isn't one of car, dealer`)
    }
  })
}

test "a file's own headings may come in any order, and every decline is made" with scenarios {
  with_demo(() => {
    write_file("declines.csv", "dealer,car\nAshby,4\n")
    expect run_command("march.json --declines declines.csv")
      == CommandResult { stdout: march_report }
    write_file("declines.csv", "car,dealer\n5,Ashby\n7,Ashby\n")
    rows = csv.rows(run_command("march.json --declines declines.csv --csv").stdout, ',')
    expect rows[5][..3] == ["5", "Brook", "Base"] and rows[7][..3] == ["7", "Brook", "Base"]
  })
}

// A demo file's columns in any order, and perhaps others among them, each with its heading first.
fn random_columns(edit rng: random.Rng, demo: [u8]) -> List<List<Text>> {
  rows = csv.rows(demo.utf8_lossy(), ',')
  var columns = List.filled_by(rows[0].size, at => rows.map(row => row[at]))
  others: List<Text> = ["", " ", "note", "Car", "dealer ", "car", "version", "count"]
  for _ in 0..rng.below(3) {
    columns.push([others[rng.below(others.size)]] + List.filled(rows.size - 1, Text("")))
  }

  rng.shuffle(edit columns)
  columns
}

fn run_columns(flag: Str, columns: [List<Text>]) -> CommandResult {
  var writer = csv.Writer.for_programs(',')
  for row in 0..columns[0].size { writer.write_row(columns.map(column => column[row])) }
  write_file("file.csv", writer.take_text())
  run_command("march.json {flag} file.csv")
}

test "a file is refused, or else every one of its cells matters" with scenarios {
  with_demo(() => {
    (flag, demo) = each(("--declines", march_declines), ("--changes", march_changes))
    write_file("demo.csv", demo)
    right = run_command("march.json {flag} demo.csv")
    var rng = random.new(1), accepted = 0
    for _ in 0..30 {
      columns = random_columns(edit rng, demo)
      outcome = run_columns(flag, columns)
      if outcome.exit_code == 1 and outcome.stdout == "" { continue }
      expect outcome == right
      accepted += 1
      for at, column in columns {
        for row in 0..column.size {
          var slipped = copy columns
          slipped[at][row].add("?")
          expect run_columns(flag, slipped) != right
        }
      }
    }

    expect accepted >= 5
  })
}

test "a file of changes that's missing, repeated or misshapen prints no list" with scenarios {
  with_demo(() => {
    short = run_changes("cancel,,,B-17\n")
    expect short.exit_code == 1 and short.stdout == "" and short.stderr.contains("line 2")
    repeated = run_changes("", "--changes changes.csv")
    expect repeated.exit_code == 2 and repeated.stdout == ""
    expect run_command("march.json --changes x")
      == CommandResult { exit_code: 2, stderr: "allot: \"x\": no such file or folder\n" }
    expect run_command("march.json --changes declines.csv")
      == refused("declines.csv: change: there's no column with this name, on line 1")
  })
}

test "a byte-order mark, CR LF and empty rows don't change a file of declines" with scenarios {
  with_demo(() => {
    write_file("declines.csv", "\u{feff}car,dealer\r\n\r\n,\r\n4,Ashby\r\n")
    expect run_command("march.json --declines declines.csv")
      == CommandResult { stdout: march_report }
  })
}

test "an id with a line break is accepted, and --csv keeps it" with scenarios {
  with_demo(() => {
    rows = csv.rows(run_changes("order,Cole,,\"C\n6\",Base,,", "--csv").stdout, ',')
    expect rows[10][..4] == ["10", "Cole", "Base", "order C\n6"]
  })
}

// Declines

test "a refused decline is named, and no list is printed" with scenarios {
  with_demo(() => {
    write_file("twice.csv", "car,dealer\n4,Ashby\n4,Ashby\n")
    expect run_command("march.json --declines twice.csv")
      == refused("twice.csv: Ashby can't decline car 4: it isn't awarded to that dealer")
  })
}

test "a decline that can't be read isn't skipped, even after a good one" with scenarios {
  with_demo(() => {
    write_file("bad.csv", "car,dealer\n4,Ashby\nfive,Ashby\n")
    expect run_command("march.json --declines bad.csv")
      == refused("bad.csv: car: must be a whole number, on line 3")
    write_file("bad.csv", "")
    expect run_command("march.json --declines bad.csv")
      == refused("bad.csv: car: there's no column with this name, on line 1")
  })
}

test "a decline that names the car's version, or none, is made" with scenarios {
  with_demo(() => {
    list = run_changes("amend,,,C-4,Sport,,\ndecline,Ashby,4,,{each("Eco", "")},,", "--csv").stdout
    why = "lowest supply, 10.0 days (5 cars, 15 sold in 30 days); no red left for a higher choice; "
      + "taken from Ashby as Sport for order C-4; declined by Ashby as Eco"
    expect csv.rows(list, ',').get(4) == ["4", "Brook", "Base", "choice 2", why]
    expect run_changes("decline,Ashby,4,,Sport,,") == CommandResult { stdout: march_report }
  })
}

test "a decline that names an earlier list's version is refused" with scenarios {
  with_demo(() => {
    row = "decline,Ashby,4,,{each("Sport", "Van")},,"
    expect run_changes("amend,,,C-4,Sport,,\n{row}")
      == refused_change(2, row, "the car's version is now Eco")
  })
}

test "a decline that's refused anyway keeps its reason, whatever version it names" with scenarios {
  with_demo(() => {
    (row, reason) = each(
      ("decline,Brook,4,,Eco,,", "it isn't awarded to that dealer"),
      ("decline,Cole,2,,Eco,,", "it fills a customer's order"),
      ("decline,Cole,2,,Base,,", "it fills a customer's order"),
      ("decline,Ashby,11,,Eco,,", "it isn't on the build list"),
    )
    expect run_changes(row) == refused_change(1, row, reason)
  })
}

// Changes of every kind

test "each kind of change is read from its cells, and made in turn" with scenarios {
  with_demo(() => {
    var outcome = march()
    outcome.decline(4, "Ashby")
    outcome.add_order("Ashby", "A-1", "Sport")
    outcome.verify("C-5")
    outcome.cancel("B-17")
    outcome.set_limit("hybrid", 2)
    outcome.amend("C-4", "Base")
    write_file("changes.csv", march_changes)
    expect run_command("march.json --changes changes.csv")
      == CommandResult { stdout: report.to_text(outcome) }
    expect run_changes(`order,Cole,,"C,6",Base,,`).stdout.contains("for order C,6\n")
  })
}

test "changes are made after the declines, whichever is named first" with scenarios {
  with_demo(() => {
    expect run_changes("", "--declines declines.csv") == CommandResult { stdout: march_report }
    expect run_changes("decline,Brook,4,,,,", "--declines declines.csv").stdout
      .contains("declined by Ashby as Sport; declined by Brook as Sport")
  })
}

test "a file of declines can change which car a late order gets" with scenarios {
  with_demo(() => {
    order = "order,Cole,,C-6,Eco,,"
    alone = csv.rows(run_changes(order, "--csv").stdout, ',')
    expect alone[7][..4] == ["7", "Cole", "Eco", "order C-6"]
    expect alone[7][4].ends_with("taken from Ashby as Eco for order C-6")

    write_file("declines.csv", "car,dealer\n5,Ashby\n")
    beside = csv.rows(run_changes(order, "--csv --declines declines.csv").stdout, ',')
    expect beside[10][..4] == ["10", "Cole", "Eco", "order C-6"]
    expect beside[10][4].ends_with("taken from Brook as Base for order C-6")
    expect beside[7][..3] == ["7", "Ashby", "Eco"]
  })
}

const bad_count = "count must be a whole number from 0 to 4294967295"

test "a refused change is named, with the reason, and no list is printed" with scenarios {
  with_demo(() => {
    cases: List<(Str, Str)> = [
      ("cancel,,,A-1,,,", "the order was cancelled"),
      ("verify,,,A-1,,,", "the order was cancelled"),
      ("order,Cole,,A-1,Base,,", "that order id has already been used"),
      ("verify,,,C-4,,,", "the order is already verified"),
      ("verify,,,C-9,,,", "no order has that id"),
      ("order,Eve,,E-1,Base,,", "no dealer has that name"),
      ("order,Cole,,C-6,Van,,", "the factory has no such version"),
      ("decline,Eve,4,,,,", "it isn't awarded to that dealer"),
      ("decline,Brook,four,,,,", "car must be a car's number"),
      ("limit,,,,,blue,1", "the factory has no such option"),
      ("limit,,,,,red,-1", bad_count),
      ("limit,,,,,red,1.5", bad_count),
      ("limit,,,,,red,4294967296", bad_count),
      ("limit,,,,,red,", "count must be filled"),
      ("order,Cole,,,Base,,", "order must be filled"),
      ("cancel,Cole,,C-4,,,", "dealer must be empty"),
      ("cancel,,,C-4,,, ", "count must be empty"),
      ("amend,,,C-9,Base,,", "no order has that id"),
      ("amend,,,C-4,Van,,", "the factory has no such version"),
      ("amend,,,C-4,,,", "version must be filled"),
      ("amend,Cole,,C-4,Base,,", "dealer must be empty"),
      ("amend,,,A-1,Base,,", "the order was cancelled"),
      (
        "amend,,,C-4,Top,,",
        "its car would go over the limit for sunroof, even with no showroom cars",
      ),
      ("Cancel,,,C-4,,,", "a change is one of decline, order, verify, cancel, limit, amend"),
      (",,,,,,", "a change is one of decline, order, verify, cancel, limit, amend"),
    ]
    for (row, reason) in cases {
      expect run_changes("decline,Ashby,4,,,,\norder,Ashby,,A-1,Sport,,\ncancel,,,A-1,,,\n{row}\n")
        == refused_change(4, row, reason)
    }
  })
}

// Amendments

test "an amendment is printed, unless it's to the same version or is refused" with scenarios {
  with_demo(() => {
    expect run_changes("amend,,,C-4,Base,,").stdout.contains("order C-4 changed from Eco to Base\n")
    expect run_changes("amend,,,C-4,Eco,,") == run_command("march.json")
    expect run_changes("cancel,,,C-4,,,\namend,,,C-4,Base,,")
      == refused_change(2, "amend,,,C-4,Base,,", "the order was cancelled")
  })
}

test "a refused amendment names each option that's short, and no other" with scenarios {
  with_demo(() => {
    (earlier, version, short) = each(
      ("limit,,,,,red,2", "Top", "sunroof"),
      ("limit,,,,,red,1", "Top", "red and sunroof"),
      ("limit,,,,,red,0", "Sport", "red"),
    )
    row = "amend,,,C-4,{version},,"
    reason = "its car would go over the limit for {short}, even with no showroom cars"
    expect run_changes("{earlier}\n{row}") == refused_change(2, row, reason)
  })
}

test "an order can't switch back once another has taken its option" with scenarios {
  with_demo(() => {
    reason = "its car would go over the limit for sunroof, even with no showroom cars"
    expect run_changes("amend,,,B-17,Eco,,\namend,,,B-17,Top,,")
      == refused_change(2, "amend,,,B-17,Top,,", reason)
  })
}

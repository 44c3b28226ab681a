// The command: reads a month, its declines and its changes, and prints the build list.
import cli
import csv
import io
import system
import ./allocation { Allocation }
import ./change_row { ChangeRow }
import ./month { Month }
import ./report

// Shares a month's cars among dealers, and prints the build list with a reason for each award.
data Options {
  month: cli.File,      // a JSON file of production, option limits and dealers
  declines: cli.File?,  // a CSV file with the columns car and dealer, oldest first
  changes: cli.File?,   // a CSV file of changes to make after the declines, oldest first
  csv: Bool,            // print only the cars to build, as CSV
}

Options is cli.Cli {
  month as "MONTH", declines as "--declines FILE", changes as "--changes FILE"
}

data Decline { car: Int, dealer: Text }
Decline is csv.Csv

// A file that could be read, but has a mistake in it.
data BadInput { message: Text }

fn allocate_month(file: cli.File) -> Allocation {
  source = io.read(file.path())
  allocation.allocate(Month.from_json(source)) catch e { fail BadInput { message: "{file}: {e}" } }
}

// A heading that isn't one of its file's own.
data StrayHeading { heading: Text, own: List<Text> }

StrayHeading is Shown {
  fn text(self) -> Text {
    if @heading.is_empty() { return "a heading is empty" }
    "the heading \"{@heading}\" isn't one of {@own.join(", ")}"
  }
}

// By itself, csv.decode would skip a column that T lacks, and any slip that spilled into it.
fn decode_rows<T: csv.Csv + Owned>(source: Str) -> List<T> {
  own = csv.column_names<T>()
  var reader = csv.reader(source, ',')
  if reader.next() and reader.row.first_where(one => not own.has(one)) is some(heading) {
    fail StrayHeading { heading, own }
  }

  csv.decode<T>(source, ',')
}

fn read_rows<T: csv.Csv + Owned>(file: cli.File) -> List<T> {
  source = io.read_text(file.path())
  decode_rows<T>(source) catch e { fail BadInput { message: "{file}: {e}" } }
}

fn apply_declines(edit outcome: Allocation, file: cli.File) {
  for decline in read_rows<Decline>(file) {
    outcome.decline(decline.car, decline.dealer) catch refusal {
      fail BadInput {
        message: "{file}: {decline.dealer} can't decline car {decline.car}: {refusal}",
      }
    }
  }
}

fn apply_changes(edit outcome: Allocation, file: cli.File) {
  for at, row in read_rows<ChangeRow>(file) {
    row.apply_to(edit outcome) catch bad {
      fail BadInput {
        message: "{file}: change {at + 1} ({row.to_line()}) is refused: {bad.reason}",
      }
    }
  }
}

fn run(options: Options) {
  var outcome = allocate_month(options.month)
  if options.declines is some(file) { apply_declines(edit outcome, file) }
  if options.changes is some(file) { apply_changes(edit outcome, file) }
  output = if options.csv { report.to_csv(outcome) } else { report.to_text(outcome) }
  io.with_stdout(add => add(output))
}

fn main() -> u8 {
  // By default a second --declines or --changes would replace the first, which would be lost.
  options = cli.read<Options>("allot", reject_repeats: true) catch e { return cli.report(e) }
  run(options) catch failure {
    return match failure {
      BadInput(bad) => io.report(1, "allot: {system.unquoted_line(bad.message)}")
      io.Error(e) => io.report(2, "allot: {e}")
    }
  }

  0
}

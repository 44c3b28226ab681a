// One row of the command's file of changes.
import csv
import ./allocation { Allocation, Refusal }

// The cells are read as text, so that a wrong one is refused along with the change that it's in.
pub data ChangeRow {
  change: Text,
  dealer: Text,
  car: Text,
  order: Text,
  version: Text,
  option: Text,
  count: Text,
}

pub ChangeRow is csv.Csv

// Why a row's change can't be made.
pub data BadRow { reason: Text }

table Kind | filled: [Str]     | optional: [Str] = [] {
  decline  | ["dealer", "car"] | ["version"]
  order    | ["dealer", "order", "version"]
  verify   | ["order"]
  cancel   | ["order"]
  limit    | ["option", "count"]
  amend    | ["order", "version"]
}

fn ChangeRow.cells(self) -> List<(Str, Str)> {
  [
    ("dealer", @dealer),
    ("car", @car),
    ("order", @order),
    ("version", @version),
    ("option", @option),
    ("count", @count),
  ]
}

// The row's cells, with commas between them.
pub fn ChangeRow.to_line(self) -> Text { "{@change},{@cells().map(((_, cell)) => cell).join(",")}" }

// Makes the row's change, or fails and changes nothing.
pub fn ChangeRow.apply_to(self, edit outcome: Allocation) fails BadRow {
  kind = Kind.from_name(@change)
    else fail BadRow { reason: "a change is one of {Kind.all.map(one => one.name).join(", ")}" }
  for (heading, cell) in @cells() {
    if cell.is_empty() == kind.filled.has(heading) and not kind.optional.has(heading) {
      fail BadRow { reason: "{heading} must be {if cell.is_empty() { "filled" } else { "empty" }}" }
    }
  }

  {
    match kind {
      :decline => outcome.decline(read_car(@car), @dealer, read_optional(@version))
      :order => outcome.add_order(@dealer, @order, @version)
      :verify => outcome.verify(@order)
      :cancel => outcome.cancel(@order)
      :limit => outcome.set_limit(@option, read_count(@count))
      :amend => outcome.amend(@order, @version)
    }
  } catch Refusal(refusal) {
    fail BadRow { reason: "{refusal}" }
  }
}

fn read_optional(cell: Str) -> Str? {
  if cell.is_empty() { none } else { cell }
}

fn read_car(cell: Str) -> Int {
  cell.to_int() else fail BadRow { reason: "car must be a car's number" }
}

fn read_count(cell: Str) -> u32 {
  if cell.to_int() is some(number) and u32.of(number) is some(count) { return count }
  fail BadRow { reason: "count must be a whole number from 0 to {u32.max_value()}" }
}

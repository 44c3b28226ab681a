// How a dealer is ranked when it had something to sell on only a few days.
import ./allocation { Allocation, allocate }
import ./month { Dealer, Month }
import ./report
import ./samples { dealer_named, factory, month_of, wants }

fn wanting_base(name: Str, sold: u32, days_out_of_stock: u16, in_stock: u32) -> Dealer {
  dealer_named(name, sold, days_out_of_stock, in_stock, choices: [wants(9, "Base")])
}

// Ashby's figures vary. Brook has 20 days of supply, and Cole has 600.
fn month_with_ashby(sold: u32, days_out: u16, in_stock: u32, production: u32 = 1) -> Month {
  month_of(factory(production), [
    wanting_base("Ashby", sold, days_out, in_stock),
    wanting_base("Brook", 30, 0, 20),
    wanting_base("Cole", 1, 0, 20),
  ])
}

// Each car's dealer, and why it got the car.
fn awards(outcome: Allocation) -> List<Text> {
  outcome.list.cars.map(car => {
    award = car.award else return Text("nobody")
    "{outcome.dealers[award.request.dealer].name}: {report.explain(outcome, car)}"
  })
}

// Whether the report has this row, with one space between columns.
fn has_row(outcome: Allocation, row: Str) -> Bool {
  report.to_text(outcome).lines().any(line => line.words().list().join(" ") == row)
}

test "one day in stock without a sale doesn't rank a dealer last" {
  outcome = allocate(month_with_ashby(sold: 0, days_out: 29, in_stock: 1, production: 4))
  rate = "the dealers' average of 31 sold in 61 days"
  expect awards(outcome) == [
    "Ashby: lowest supply, 2.0 days (1 car, {rate})",
    "Ashby: lowest supply, 3.9 days (2 cars, {rate})",
    "Ashby: lowest supply, 5.9 days (3 cars, {rate})",
    "Ashby: lowest supply, 7.9 days (4 cars, {rate})",
  ]
  expect has_row(outcome, each("Ashby 0 4 9.8", "Brook 0 0 20.0", "Cole 0 0 600.0"))
}

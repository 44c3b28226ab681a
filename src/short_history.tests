// How a dealer is ranked when it had something to sell on only a few days.
import ./allocation { Allocation, allocate }
import ./month { Dealer, Month }
import ./report
import ./samples { dealer_named, factory, lines_of, month_of, ordered, wants }

fn wanting_base(name: Str, sold: u32, days_out_of_stock: u16, in_stock: u32) -> Dealer {
  dealer_named(name, sold, days_out_of_stock, in_stock, choices: [wants(9, "Base")])
}

// Ashby's figures vary. Brook has 20 days of supply, and Cole has 600.
fn month_with_ashby(sold: u32, days_out: u16, in_stock: u32, production: u32 = 1) -> Month {
  month_of(factory(production), [
    wanting_base("Ashby", sold, days_out, in_stock),
    wanting_base("Brook", 30, 0, 20),
    wanting_base("Cole", 1, 0, 20),
  ])
}

// Each car's dealer, and why it got the car.
fn awards(outcome: Allocation) -> List<Text> {
  outcome.list.cars.map(car => {
    award = car.award else return Text("nobody")
    "{outcome.dealers[award.request.dealer].name}: {report.explain(outcome, car)}"
  })
}

test "one day in stock without a sale doesn't rank a dealer last" {
  outcome = allocate(month_with_ashby(sold: 0, days_out: 29, in_stock: 1, production: 4))
  rate = "the dealers' average of 31 sold in 61 days"
  expect awards(outcome) == [
    "Ashby: lowest supply, 2.0 days (1 car, {rate})",
    "Ashby: lowest supply, 3.9 days (2 cars, {rate})",
    "Ashby: lowest supply, 5.9 days (3 cars, {rate})",
    "Ashby: lowest supply, 7.9 days (4 cars, {rate})",
  ]
  expect lines_of(outcome).has(each("Ashby 0 4 9.8", "Brook 0 0 20.0", "Cole 0 0 600.0"))
}

test "six days in stock are short of history, and seven aren't" {
  expect awards(allocate(month_with_ashby(sold: 1, days_out: 24, in_stock: 4)))
    == ["Ashby: lowest supply, 8.3 days (4 cars, the dealers' average of 32 sold in 66 days)"]

  outcome = allocate(month_with_ashby(sold: 1, days_out: 23, in_stock: 4))
  expect awards(outcome) == ["Brook: lowest supply, 20.0 days (20 cars, 30 sold in 30 days)"]
  expect lines_of(outcome).has("Ashby 0 0 28.0")
}

test "a dealer that beat the average in its few days keeps its own rate" {
  expect awards(allocate(month_with_ashby(sold: 4, days_out: 28, in_stock: 1)))
    == ["Ashby: lowest supply, 0.5 days (1 car, 4 sold in 2 days)"]
}

test "a dealer that just matched the average is ranked by its own rate" {
  var plan = month_with_ashby(sold: 1, days_out: 28, in_stock: 1)
  plan.dealers[2].sold = 0
  expect awards(allocate(plan)) == ["Ashby: lowest supply, 2.0 days (1 car, 1 sold in 2 days)"]
}

test "an average that's higher by the smallest amount counts" {
  outcome = allocate(month_of(factory(1), [
    wanting_base("Ashby", sold: 100_000_000, days_out_of_stock: 29, in_stock: 1),
    wanting_base("Brook", sold: 3_000_000_001, days_out_of_stock: 0, in_stock: 1),
  ]))
  expect outcome.standings[0].is_rate_average
}

test "in a period under a week, only a dealer that ran out is short of history" {
  var plan = month_of(factory(1), [wanting_base("Ashby", 0, 0, 1), wanting_base("Brook", 5, 0, 20)])
  plan.period_days = 5
  outcome = allocate(plan)
  expect awards(outcome) == ["Brook: lowest supply, 20.0 days (20 cars, 5 sold in 5 days)"]
  expect lines_of(outcome).has("Ashby 0 0 unlimited")

  plan.dealers[0].days_out_of_stock = 1
  expect awards(allocate(plan))
    == ["Ashby: lowest supply, 1.8 days (1 car, the dealers' average of 5 sold in 9 days)"]
}

test "the average ranks a dealer's orders too" {
  var plan = month_with_ashby(sold: 0, days_out: 29, in_stock: 1)
  plan.dealers[0].orders = [ordered("A-1", "Base")]
  plan.dealers[1].orders = [ordered("B-1", "Base")]
  outcome = allocate(plan)
  why = "lowest supply, 2.0 days (1 car, the dealers' average of 31 sold in 61 days)"
  expect lines_of(outcome).has("1 Ashby Base order A-1 {why}")
  expect lines_of(outcome).has("B-1 Brook Base other orders took all the production")
}

test "the average decides who's offered a declined car" {
  var outcome = allocate(month_with_ashby(sold: 0, days_out: 29, in_stock: 31))
  outcome.decline(1, "Brook")
  why = "lowest supply, 61.0 days (31 cars, the dealers' average of 31 sold in 61 days)"
  expect awards(outcome) == ["Ashby: {why}; declined by Brook as Base"]
}

test "the average breaks a tie between empty lots" {
  var plan = month_with_ashby(sold: 0, days_out: 29, in_stock: 0)
  plan.dealers[2].in_stock = 0
  expect awards(allocate(plan))
    == ["Ashby: lowest supply, 0.0 days (0 cars, the dealers' average of 31 sold in 61 days)"]
}

test "a lone dealer is its own average" {
  expect awards(allocate(month_of(factory(1), [wanting_base("Ashby", 0, 29, 1)])))
    == ["Ashby: lowest supply, unlimited days (1 car, 0 sold in 1 day)"]
}

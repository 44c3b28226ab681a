import ./month
import ./samples { dealer_named, factory, month_of, ordered, wants }

fn reasons(outcome: Allocation) -> List<Text> {
  outcome.list.cars.map(car => explain(outcome, car))
}

test "an award gives the dealer's supply at that moment, and what ruled out its better choices" {
  choices = [wants(1, "Eco"), wants(1, "Sport"), wants(2, "Base")]
  dealer = dealer_named("A", sold: 3, days_out_of_stock: 10, in_transit: 1, choices: choices)
  shortages = "no hybrid or red left for a higher choice"
  expect reasons(allocation.allocate(month_of(factory(2, hybrid: 0, red: 0), [dealer]))) == [
    "lowest supply, 6.7 days (1 car, 3 sold in 20 days); {shortages}",
    "lowest supply, 13.3 days (2 cars, 3 sold in 20 days); {shortages}",
  ]
}

test "an average rate and a rate of zero are put into words" {
  outcome = allocation.allocate(month_of(factory(2), [
    dealer_named("Busy", sold: 12),
    dealer_named("Idle", sold: 0, in_stock: 2, choices: [wants(1, "Base")]),
    dealer_named("New", sold: 0, days_out_of_stock: 30, in_transit: 1, choices: [wants(1, "Base")]),
  ]))
  expect reasons(outcome) == [
    "lowest supply, 5.0 days (1 car, the dealers' average of 12 sold in 60 days)",
    "lowest supply, unlimited days (2 cars, 0 sold in 30 days)",
  ]
}

test "a launch doesn't make up a rate" {
  dealer = dealer_named("A", sold: 0, days_out_of_stock: 30, choices: [wants(1, "Base")])
  expect reasons(allocation.allocate(month_of(factory(1), [dealer])))
    == ["lowest supply, 0.0 days (0 cars, no sales anywhere yet)"]
}

test "a waiting order blames the option that orders used up, and not one that showrooms did" {
  orders = [ordered("1", "Sport"), ordered("2", "Top"), ordered("3", "Base", verified: false)]
  dealers = [dealer_named("A", orders: orders, choices: [wants(1, "Eco")])]
  expect waiting_order_rows(
    allocation.allocate(month_of(factory(9, hybrid: 1, red: 1), dealers))
  )[1..].map(row => row[3]) == ["no red left after other orders", "not verified"]
  expect waiting_order_rows(allocation.allocate(month_of(factory(1), dealers)))[1][3]
    == "other orders took all the production"
}

fn why_sole_order_waits(take plant: month.Factory) -> Text {
  dealer = dealer_named("A", orders: [ordered("1", "Sport")])
  waiting_order_rows(allocation.allocate(month_of(plant, [dealer])))[1][3]
}

test "other orders aren't blamed for what the factory never had" {
  expect why_sole_order_waits(factory(9, red: 0)) == "the factory has no red this month"
  expect why_sole_order_waits(factory(0)) == "the factory builds no cars this month"
}

test "other orders aren't blamed for an order that couldn't have been built without them" {
  dealer = dealer_named("A", orders: [ordered("1", "Eco"), ordered("2", "Top")])
  outcome = allocation.allocate(month_of(factory(9, hybrid: 1, red: 0), [dealer]))
  expect waiting_order_rows(outcome)[1][3] == "the factory has no red this month"
}

test "a declined car that nobody takes is reported, but isn't built" {
  var outcome =
    allocation.allocate(month_of(factory(1), [dealer_named("A", choices: [wants(1, "Eco")])]))
  outcome.decline(1, "A")
  expect to_csv(outcome) == "Car,Dealer,Version,For,Why\n"
  expect to_text(outcome).starts_with("""
    Awarded 0 of 1 car.

    Declined, and no other dealer can take them
    Car  Why
      1  declined by A as Eco
    """)
}

test "the largest numbers that a month can hold are allocated and printed" {
  most = u32.max_value()
  dealer =
    dealer_named("A", sold: most, in_stock: most, in_transit: most, choices: [wants(1, "Top")])
  var plan = month_of(factory(most, hybrid: most, red: most), [dealer])
  plan.period_days = u16.max_value()
  expect reasons(allocation.allocate(plan))
    == ["lowest supply, 131070.0 days (8,589,934,590 cars, 4,294,967,295 sold in 65,535 days)"]
}

import ./samples { dealer_named, factory, month_of, ordered, wants }

fn mistake_in(take dealers: List<Dealer>) -> Text {
  month_of(factory(1), dealers).validate() catch mistake { return "{mistake}" }
  "none"
}

fn read_factory(fields: Str) -> Factory {
  Month.from_json(`{"period_days":30,"dealers":[],"factory":{` + fields + "}}").factory
}

test "JSON that could lose a limit is refused" {
  expect read_factory(`"production":2,"versions":{},"limits":{"red":1}`).limits.get("red") == 1
  expect read_factory(`"production":2,"versions":{},"limit":{"red":1}`) fails json.Error { .. }
  expect read_factory(`"production":2,"versions":{},"limits":{"red":-1}`) fails json.Error { .. }
  expect read_factory(`"production":2,"versions":{},"limits":{"a":1,"a":9}`) fails json.Error { .. }
}

fn read_dealer(fields: Str) -> Dealer {
  figures = `"name":"A","sold":1,"days_out_of_stock":0,"in_stock":0,"in_transit":0,`
  start = `{"factory":{"production":1,"versions":{}},"period_days":30,"dealers":[{`
  Month.from_json(start + figures + fields + "}]}").dealers[0]
}

test "limits, orders and choices may be left out" {
  expect read_factory(`"production":2,"versions":{}`).limits.is_empty()
  expect read_dealer(each(`"orders":[]`, `"choices":[]`)) == dealer_named("A", sold: 1)
}

test "an order has to say whether it's verified, and a choice how many cars it's for" {
  expect read_dealer(`"orders":[{"id":"7","version":"Eco","verified":false}]`).orders
    == [ordered("7", "Eco", verified: false)]
  expect read_dealer(`"orders":[{"id":"7","version":"Eco"}]`) fails json.Error { .. }
  expect read_dealer(`"choices":[{"version":"Eco","quantity":2}]`).choices == [wants(2, "Eco")]
  expect read_dealer(`"choices":[{"version":"Eco"}]`) fails json.Error { .. }
}

test "a misspelled option doesn't escape its limit" {
  var misspelled = factory(1)
  misspelled.versions["Eco"] = ["hybird"]
  expect month_of(misspelled, []).validate() fails :unknown_option("Eco", "hybird")
  expect "{Mistake.unknown_option("Eco", "hybird")}"
    == `Eco has "hybird", which isn't in the limits`
}

test "names have to be known, and used once" {
  expect mistake_in([dealer_named("A"), dealer_named("A")]) == "two dealers are named A"
  expect mistake_in([dealer_named("A", choices: [wants(1, "Van")])])
    == `A wants "Van", which isn't a version`
  expect mistake_in([dealer_named("A", orders: [ordered("7", "Van")])])
    == `A wants "Van", which isn't a version`

  order = ordered("7", "Eco")
  expect mistake_in([dealer_named("A", orders: [order]), dealer_named("B", orders: [order])])
    == "two orders have the id 7"
}

test "an empty name or id is called empty, even if it's also repeated" {
  unnamed = dealer_named("", orders: [ordered("", "Eco")])
  expect mistake_in([unnamed, unnamed]) == "a dealer's name is empty"
  expect mistake_in([dealer_named("A", orders: [ordered("", "Eco", false), ordered("", "Eco")])])
    == "A has an order with an empty id"
}

test "sales have to fit the period" {
  expect mistake_in([dealer_named("A", sold: 0, days_out_of_stock: 30)]) == "none"
  expect mistake_in([dealer_named("A", sold: 1, days_out_of_stock: 30)])
    == "A sold cars, but was out of stock on every day"
  expect mistake_in([dealer_named("A", days_out_of_stock: 31)])
    == "A was out of stock for longer than the period"
  expect mistake_in([dealer_named("A", sold: u32.max_value()), dealer_named("B", sold: 1)])
    == "the dealers' sales add up to more than 4294967295"
}

test "a dealer that never had a car gets the average rate" {
  standings = month_of(factory(1), [
    dealer_named("A", sold: 9),
    dealer_named("B", sold: 6, days_out_of_stock: 20),
    dealer_named("C", sold: 0, days_out_of_stock: 30),
  ]).standings()
  expect standings[2].rate == Rate { sold: 15, days: 40 }
}

import ./samples { dealer_named, factory, month_of, ordered, wants }

// Each car's dealer and version, as in "A Eco, B Base".
fn Allocation.summary(self) -> Text {
  @list.cars
    .map(car => {
      award = car.award else return Text("nobody")
      "{@dealers[award.request.dealer].name} {award.version}"
    })
    .join(", ")
}

test "each car goes to the dealer with the fewest days of supply at that moment" {
  allocation = allocate(month_of(factory(5), [
    dealer_named("Slow", sold: 10, in_stock: 1, choices: [wants(9, "Base")]),
    dealer_named("Fast", sold: 30, in_transit: 1, choices: [wants(9, "Base")]),
  ]))
  expect allocation.summary() == "Fast Base, Fast Base, Fast Base, Slow Base, Fast Base"
}

test "a dealer that sold out isn't taken for a slow seller" {
  allocation = allocate(month_of(factory(1), [
    dealer_named("Stocked", sold: 12, in_stock: 2, choices: [wants(1, "Base")]),
    dealer_named("Starved", sold: 6, days_out_of_stock: 20, in_transit: 2, choices: [
      wants(1, "Base"),
    ]),
  ]))
  expect allocation.summary() == "Starved Base"
}

test "a dealer that never had a car isn't ranked behind the slowest seller" {
  choices = [wants(9, "Base")]
  allocation = allocate(month_of(factory(3), [
    dealer_named("Slow", sold: 3, in_stock: 1, choices: choices),
    dealer_named("Fast", sold: 15, in_stock: 50, choices: choices),
    dealer_named("New", sold: 0, days_out_of_stock: 30, in_transit: 1, choices: choices),
  ]))
  expect allocation.summary() == "New Base, New Base, New Base"
}

test "a dealer moves down its choices as they're filled or run short" {
  choices = [wants(2, "Top"), wants(1, "Eco"), wants(1, "Base")]
  allocation = allocate(month_of(factory(9, red: 1), [dealer_named("A", choices: choices)]))
  expect allocation.summary() == "A Top, A Eco, A Base"
  expect allocation.list.cars[1].award is some(award) and award.shortages == ["red"]
}

test "a dealer whose choices can't be built doesn't hold up the rest" {
  allocation = allocate(month_of(factory(1, red: 0), [
    dealer_named("A", choices: [wants(1, "Sport")]),
    dealer_named("B", in_stock: 50, choices: [wants(1, "Eco")]),
  ]))
  expect allocation.summary() == "B Eco"
}

test "a verified order at a full lot gets the last car, or option, before an empty showroom" {
  allocation = allocate(month_of(each(factory(1), factory(9, hybrid: 1)), [
    dealer_named("Empty", choices: [wants(5, "Eco")]),
    dealer_named("Full", in_stock: 500, orders: [ordered("1", "Top")]),
  ]))
  expect allocation.summary() == "Full Top"
}

test "an order that isn't verified gets no car" {
  orders = [ordered("1", "Top", verified: false), ordered("2", "Eco")]
  expect allocate(month_of(factory(9), [dealer_named("A", orders: orders)])).summary() == "A Eco"
}

test "an order still waits for the same reason after a showroom car is declined" {
  orders = [ordered("1", "Sport"), ordered("2", "Top"), ordered("3", "Base", verified: false)]
  dealer = dealer_named("A", orders: orders, choices: [wants(1, "Eco")])
  var allocation = allocate(month_of(factory(2, hybrid: 1, red: 1), [dealer]))
  if each(false, true) { allocation.decline(2, "A") }
  expect allocation.why_waiting(0, 0) is none
  expect allocation.why_waiting(0, 1) == :orders_took_option("red")
  expect allocation.why_waiting(0, 2) == :unverified
}

test "at a launch, the dealers take turns" {
  dealers = ["A", "B"].map(name => dealer_named(name, sold: 0, days_out_of_stock: 30, choices: [
    wants(9, "Eco"),
  ]))
  expect allocate(month_of(factory(4), dealers)).summary() == "A Eco, B Eco, A Eco, B Eco"
}

test "no production or no dealers make an empty list" {
  expect allocate(month_of(factory(9), [])).summary() == ""
  waiting = dealer_named("A", orders: [ordered("1", "Eco")])
  expect allocate(month_of(factory(0), [waiting])).summary() == ""
}

// A has the only showroom car, and C and then B are next in line for it.
fn one_showroom_car() -> Allocation {
  allocate(month_of(factory(2, red: 1), [
    dealer_named("A", orders: [ordered("1", "Eco")], choices: [wants(9, "Top"), wants(9, "Base")]),
    dealer_named("B", in_stock: 9, choices: [wants(1, "Base")]),
    dealer_named("C", in_stock: 5, choices: [wants(1, "Sport")]),
  ]))
}

test "a declined car goes down the line, and never back to a dealer that declined it" {
  var allocation = one_showroom_car()
  expect allocation.summary() == "A Eco, A Top"
  allocation.decline(2, "A")
  expect allocation.summary() == "A Eco, C Sport"
  allocation.decline(2, "C")
  expect allocation.summary() == "A Eco, B Base"
  allocation.decline(2, "B")
  expect allocation.summary() == "A Eco, nobody"
  expect allocation.decline(2, "B") fails :not_theirs
}

test "a dealer can decline only its own showroom car" {
  var allocation = one_showroom_car()
  expect allocation.decline(each(Int.min_value(), 0, 3), "A") fails :no_such_car
  expect allocation.decline(2, "B") fails :not_theirs
  expect allocation.decline(1, "A") fails :customers_car
  expect allocation.summary() == "A Eco, A Top"
}

test "a declined car's options can let more than one car be built" {
  var allocation = allocate(month_of(factory(2, hybrid: 1, red: 1), [
    dealer_named("A", choices: [wants(1, "Top")]),
    dealer_named("B", in_stock: 5, choices: [wants(1, "Eco"), wants(1, "Sport")]),
  ]))
  allocation.decline(1, "A")
  expect allocation.summary() == "B Eco, B Sport"
}

test "a declined version doesn't come back as another car, even if it was listed twice" {
  choices = [wants(1, "Eco"), wants(1, "Eco")]
  var allocation = allocate(month_of(factory(9, hybrid: 1), [dealer_named("A", choices: choices)]))
  allocation.decline(1, "A")
  expect allocation.summary() == "nobody"
}

test "a decline leaves open the dealer's other versions, and other dealers' choices" {
  var allocation = allocate(month_of(factory(2, red: 1), [
    dealer_named("A", choices: [wants(1, "Sport"), wants(1, "Top")]),
    dealer_named("B", in_stock: 9, choices: [wants(1, "Sport")]),
  ]))
  expect allocation.summary() == "A Sport"
  allocation.decline(1, "A")
  expect allocation.summary() == "nobody, A Top"
  allocation.decline(2, "A")
  expect allocation.summary() == "B Sport, nobody"
}

test "a car that's offered again is explained by how things stand then" {
  var allocation = allocate(month_of(factory(3, hybrid: 1, red: 1), [
    dealer_named("A", choices: [wants(1, "Sport")]),
    dealer_named("B", in_stock: 1, choices: [wants(2, "Eco"), wants(1, "Top"), wants(9, "Base")]),
  ]))
  expect allocation.summary() == "A Sport, B Eco, B Base"
  expect allocation.list.cars[0].award?.standing.cars == 0
  allocation.decline(1, "A")
  expect allocation.list.cars[0].award is some(award)
    and award.standing.cars == 3
    and award.shortages == ["hybrid"]
  expect allocation.list.cars[0].history.map(
    loss => (loss.request.dealer, loss.version, loss.cause)
  ) == [(0, "Sport", :declined)]
}

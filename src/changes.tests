// Changes to a list that's already out.
import ./allocation { Allocation, allocate }
import ./report
import ./samples { dealer_named, factory, lines_of, march, month_of, ordered, wants }

// Ashby and Brook each have one of the two cars, and Cole has asked for nothing.
fn two_showroom_cars() -> Allocation {
  allocate(month_of(factory(2, red: 1), [
    dealer_named("Ashby", sold: 1, choices: [wants(1, "Base")]),
    dealer_named("Brook", sold: 30, in_stock: 5, choices: [wants(1, "Sport")]),
    dealer_named("Cole", sold: 30, in_stock: 9),
  ]))
}

// Each car that isn't as it was, as in "4 Brook Base choice 2".
fn moved(before: Allocation, after: Allocation) -> List<Text> {
  var cars = List<Text>()
  for at, car in after.list.cars {
    if before.list.cars.get(at) == car { continue }
    cars.push(
      if car.award is some(award) {
        dealer = after.dealers[award.request.dealer]
        request = match award.request.purpose {
          :customer => dealer.orders[award.request.position].id
          :showroom => "choice {award.request.position + 1}"
        }

        "{at + 1} {dealer.name} {award.version} {request}"
      } else {
        "{at + 1} free"
      }
    )
  }

  cars
}

fn why(outcome: Allocation, car: Int) -> Text {
  report.explain(outcome, outcome.list.cars[car - 1])
}

test "a late order takes one car, from the dealer that can best spare it" {
  var outcome = march()
  outcome.add_order("Cole", "C-6", "Base")
  expect moved(march(), outcome) == ["10 Cole Base C-6"]
  expect why(outcome, 10)
    == "lowest supply, 52.5 days (7 cars, 4 sold in 30 days); "
      + "no sunroof left for an earlier order; taken from Brook as Base for order C-6"
  expect lines_of(outcome).has("Brook 1 1 8.0") and lines_of(outcome).has("Cole 2 0 60.0")
}

test "a dealer gives up its own car first, and is ranked as it was before that" {
  var outcome = march()
  outcome.add_order("Ashby", "A-1", "Base")
  expect moved(march(), outcome) == ["7 Ashby Base A-1"]
  expect why(outcome, 7)
    == "lowest supply, 5.0 days (4 cars, 8 sold in 10 days); taken from Ashby as Eco for order A-1"
  expect lines_of(outcome).has("hybrid 3 4")
}

test "a dealer's order can get the car that it declined" {
  var outcome = march()
  outcome.decline(4, "Ashby")
  outcome.add_order("Ashby", "A-1", "Sport")
  expect moved(march(), outcome) == ["4 Ashby Sport A-1"]
  expect why(outcome, 4)
    == "lowest supply, 3.8 days (3 cars, 8 sold in 10 days); "
      + "declined by Ashby as Sport; taken from Brook as Sport for order A-1"
}

test "dealers are compared as they'd be without the car" {
  var outcome = two_showroom_cars()
  outcome.add_order("Cole", "C-1", "Base")
  expect moved(two_showroom_cars(), outcome) == ["2 Cole Base C-1"]
}

test "an order takes one car with both of its options, and not two of its own dealer's" {
  before = allocate(month_of(factory(3, hybrid: 2, red: 2), [
    dealer_named("A", choices: [wants(1, "Top")]),
    dealer_named("B", in_stock: 9, choices: [wants(1, "Eco"), wants(1, "Sport")]),
  ]))
  var outcome = copy before
  outcome.add_order("B", "1", "Top")
  expect moved(before, outcome) == ["1 B Top 1"]
}

test "an option that a version lists twice is lacked once" {
  var plant = factory(2, hybrid: 1, red: 1)
  plant.versions["Top"] = ["red", "red", "hybrid"]
  before = allocate(month_of(plant, [
    dealer_named("A", choices: [wants(1, "Sport")]),
    dealer_named("B", in_stock: 9, choices: [wants(1, "Eco")]),
  ]))
  var outcome = copy before
  outcome.add_order("B", "1", "Top")
  expect moved(before, outcome) == ["1 free", "2 B Top 1"]
  expect lines_of(outcome).has("Freed, and no dealer can take them")
}

test "an order that other customers crowd out takes nothing" {
  var outcome = march()
  outcome.add_order("Dale", "D-1", "Top")
  expect moved(march(), outcome).is_empty()
  expect lines_of(outcome).has("D-1 Dale Top no sunroof left after other orders")
}

test "a refused order changes nothing" {
  var outcome = march()
  expect outcome.add_order("cole", "C-6", "Base") fails :no_such_dealer
  expect outcome.add_order("Cole", each("B-17", "C-5"), "Base") fails :id_was_used
  expect outcome.add_order("Cole", "", "Base") fails :empty_id
  expect outcome.add_order("Cole", "C-6", "Van") fails :no_such_version
  expect lines_of(outcome) == lines_of(march())
}

test "an order that's verified late takes a car with the option that it lacks" {
  var outcome = march()
  outcome.verify("C-5")
  expect moved(march(), outcome) == ["7 Cole Eco C-5"]
  expect why(outcome, 7).ends_with("; taken from Ashby as Eco for order C-5")
}

test "a cancelled order's car goes to an order that was waiting" {
  var outcome = march()
  outcome.cancel("B-17")
  expect moved(march(), outcome) == ["1 Cole Top C-3"]
  expect why(outcome, 1)
    == "lowest supply, 52.5 days (7 cars, 4 sold in 30 days); order B-17 cancelled"
  expect lines_of(outcome)
    .join("\n")
    .contains("Order Dealer Version Why\nC-5 Cole Eco not verified\n\n")
  expect outcome.why_waiting(1, 0) == :cancelled
}

test "an order with no car can be cancelled, and then never gets one" {
  var outcome = march()
  outcome.cancel("C-3")
  outcome.cancel("C-5")
  expect moved(march(), outcome).is_empty()
  outcome.cancel("B-17")
  expect moved(march(), outcome) == ["1 Ashby Sport choice 1"]
  expect not lines_of(outcome).has("Orders still waiting")
}

test "a declined car doesn't return to that showroom by way of an order" {
  var outcome = march()
  outcome.decline(4, "Ashby")
  outcome.add_order("Ashby", "A-1", "Sport")
  outcome.cancel("A-1")
  expect moved(march(), outcome) == ["4 Brook Sport choice 1"]

  before = lines_of(outcome)
  expect outcome.cancel("A-1") fails :order_cancelled
  expect outcome.verify("A-1") fails :order_cancelled
  expect outcome.add_order("Cole", "A-1", "Base") fails :id_was_used
  expect outcome.verify("C-4") fails :already_verified
  expect outcome.verify("C-9") fails :no_such_order
  expect outcome.cancel("C-9") fails :no_such_order
  expect lines_of(outcome) == before
}

test "a raised limit serves an order, which may take back two cars" {
  var outcome = march()
  outcome.set_limit("sunroof", 2)
  expect moved(march(), outcome) == ["4 Brook Base choice 2", "7 Cole Top C-3"]
  expect why(outcome, 4)
    == "lowest supply, 10.0 days (5 cars, 15 sold in 30 days); "
      + "no red left for a higher choice; taken from Ashby as Sport for order C-3"
}

test "a raised limit changes no car that's already awarded" {
  var outcome = march()
  outcome.set_limit("red", 3)
  expect moved(march(), outcome).is_empty()
  expect lines_of(outcome).has("red 2 3")
}

test "a cut takes a customer's car only after every showroom's" {
  var outcome = march()
  outcome.set_limit("hybrid", 1)
  expect moved(march(), outcome)
    == ["2 Cole Base choice 1", "5 Brook Base choice 2", "7 Brook Base choice 2"]
  expect why(outcome, 7).starts_with("lowest supply, 10.0 days")
  expect why(outcome, 5).starts_with("lowest supply, 12.0 days")
  expect why(outcome, 2)
    == "lowest supply, 45.0 days (6 cars, 4 sold in 30 days); "
      + "taken from Cole as Eco when hybrid was cut"
  expect lines_of(outcome).has("C-3 Cole Top no hybrid left after other orders")
  expect lines_of(outcome).has("C-4 Cole Eco no hybrid left after other orders")
}

test "a car that was cut is listed as freed, and its dealer can get it again" {
  var outcome = two_showroom_cars()
  outcome.set_limit("red", 0)
  expect lines_of(outcome)[0] == "Awarded 1 of 2 cars."
  expect report.to_text(outcome).contains("""
    Freed, and no dealer can take them
    Car  Why
      2  taken from Brook as Sport when red was cut
    """)
  outcome.set_limit("red", 1)
  expect moved(two_showroom_cars(), outcome) == ["2 Brook Sport choice 1"]
  expect why(outcome, 2)
    == "lowest supply, 5.0 days (5 cars, 30 sold in 30 days); "
      + "taken from Brook as Sport when red was cut"
}

test "raising a limit again doesn't undo a cut" {
  var outcome = march()
  outcome.set_limit("hybrid", 2)
  outcome.set_limit("hybrid", 4)
  expect moved(march(), outcome) == ["5 Brook Base choice 2", "7 Brook Base choice 2"]
  expect why(outcome, each(5, 7)).ends_with("taken from Ashby as Eco when hybrid was cut")
  expect lines_of(outcome).has(each("Ashby 0 1 2.5", "Brook 1 4 14.0", "hybrid 2 4"))
}

test "a car that's kept from the showroom that declined it can go to that dealer's order" {
  var outcome = allocate(month_of(factory(1, red: 1), [
    dealer_named("Ashby", sold: 30, in_stock: 1, choices: [wants(1, "Sport"), wants(1, "Base")]),
    dealer_named("Brook", sold: 30, in_stock: 5, choices: [wants(1, "Sport")]),
  ]))
  outcome.decline(1, "Ashby")
  outcome.set_limit("red", 0)
  expect lines_of(outcome)[..5] == [
    "Awarded 0 of 1 car.",
    "",
    "Freed, and no dealer can take them",
    "Car Why",
    "1 declined by Ashby as Sport; taken from Brook as Sport when red was cut",
  ]

  before = outcome
  outcome.add_order("Ashby", "A-1", "Base")
  expect moved(before, outcome) == ["1 Ashby Base A-1"]
}

test "a dealer that loses a car to one order moves up the line for its own" {
  var outcome = allocate(month_of(factory(3, red: 0), [
    dealer_named("A", orders: [ordered("a", "Sport")]),
    dealer_named("B", in_stock: 3, orders: [ordered("b", "Sport")]),
    dealer_named("C", orders: [ordered("c", "Sport")], choices: [wants(3, "Base")]),
  ]))
  outcome.set_limit("red", 2)
  expect outcome.why_waiting(2, 0) is none
  expect outcome.why_waiting(1, 0) == :orders_took_option("red")
}

test "the largest limit can be set, and an unknown option can't" {
  var outcome = march()
  expect outcome.set_limit("blue", 1) fails :no_such_option
  expect lines_of(outcome) == lines_of(march())
  outcome.set_limit("red", u32.max_value())
  expect lines_of(outcome).has("red 2 4294967295")
}

test "an amended order keeps its car and its explanation, and releases its options" {
  var outcome = march()
  outcome.amend("C-4", "Base")
  expect moved(march(), outcome) == ["2 Cole Base C-4"]
  expect why(outcome, 2)
    == "lowest supply, 45.0 days (6 cars, 4 sold in 30 days); "
      + "no sunroof left for an earlier order; order C-4 changed from Eco to Base"
  expect lines_of(outcome).has("hybrid 3 4")
  expect outcome.dealers[2].orders[1] == ordered("C-4", "Base")
}

test "amending an order to its own version changes nothing" {
  var outcome = march()
  (id, version) = each(("C-4", "Eco"), ("B-17", "Top"), ("C-3", "Top"), ("C-5", "Eco"))
  outcome.amend(id, version)
  expect lines_of(outcome) == lines_of(march())
}

test "an option that an amendment releases goes to an order that was waiting" {
  var outcome = march()
  outcome.amend("B-17", "Eco")
  expect moved(march(), outcome) == ["1 Brook Eco B-17", "7 Cole Top C-3"]
  expect why(outcome, 1)
    == "lowest supply, 4.0 days (2 cars, 15 sold in 30 days); order B-17 changed from Top to Eco"
  expect why(outcome, 7)
    == "lowest supply, 52.5 days (7 cars, 4 sold in 30 days); taken from Ashby as Eco for order C-3"
  expect lines_of(outcome)
    .join("\n")
    .contains("Order Dealer Version Why\nC-5 Cole Eco not verified\n\n")
}

test "a waiting order that's amended is served, and no history records the amendment" {
  var outcome = march()
  outcome.amend("C-3", "Base")
  expect moved(march(), outcome) == ["10 Cole Base C-3"]
  expect why(outcome, 10)
    == "lowest supply, 52.5 days (7 cars, 4 sold in 30 days); "
      + "taken from Brook as Base for order C-3"
}

test "a late or amended order is served in a version that nobody had asked for" {
  before = allocate(month_of(factory(1, red: 0), [
    dealer_named("Ashby", sold: 30, in_stock: 1, choices: [wants(1, "Sport")]),
  ]))
  expect before.list.cars.is_empty()

  var late = copy before
  late.add_order("Ashby", "A-1", "Base")
  expect moved(before, late) == ["1 Ashby Base A-1"]
  expect why(late, 1) == "lowest supply, 1.0 days (1 car, 30 sold in 30 days)"

  var amended = copy before
  amended.add_order("Ashby", "A-1", "Sport")
  amended.amend("A-1", "Base")
  expect report.to_text(amended) == report.to_text(late)
}

test "an unverified order stays unverified when it's amended" {
  var outcome = march()
  outcome.amend("C-5", "Base")
  expect moved(march(), outcome).is_empty()
  expect lines_of(outcome).has("C-5 Cole Base not verified")
}

test "a car's history keeps the versions that each amendment named" {
  var outcome = march()
  outcome.set_limit("red", 3)
  outcome.amend("C-4", "Sport")
  expect moved(march(), outcome) == ["2 Cole Sport C-4"]
  expect lines_of(outcome).has("red 3 3") and lines_of(outcome).has("hybrid 3 4")

  outcome.amend("C-4", "Base")
  outcome.cancel("C-4")
  expect moved(march(), outcome) == ["2 Ashby Sport choice 1"]
  expect why(outcome, 2)
    == "lowest supply, 5.0 days (4 cars, 8 sold in 10 days); order C-4 changed from Eco to Sport; "
      + "order C-4 changed from Sport to Base; order C-4 cancelled"
}

// Ashby's customer has the only red car, and Brook wants one for its showroom.
fn one_red_car(production: u32, brook_stock: u32 = 5) -> Allocation {
  allocate(month_of(factory(production, red: 1), [
    dealer_named("Ashby", sold: 30, in_stock: 2, orders: [ordered("A-1", "Sport")]),
    dealer_named("Brook", sold: 30, in_stock: brook_stock, choices: [wants(1, "Sport")]),
  ]))
}

test "an option that an amendment releases goes to a showroom" {
  var outcome = one_red_car(2)
  expect outcome.list.cars.size == 1
  outcome.amend("A-1", "Base")
  expect moved(one_red_car(2), outcome) == ["1 Ashby Base A-1", "2 Brook Sport choice 1"]
  expect why(outcome, 2) == "lowest supply, 5.0 days (5 cars, 30 sold in 30 days)"
}

test "an amended order's car isn't offered to a waiting order, however needy" {
  before = one_red_car(1, brook_stock: each(5, 0))
  var outcome = copy before
  outcome.add_order("Brook", "B-1", "Base")
  outcome.amend("A-1", "Base")
  expect moved(before, outcome) == ["1 Ashby Base A-1"]
  expect lines_of(outcome).has("B-1 Brook Base other orders took all the production")
}

test "an amended car takes an option from a showroom, and still keeps its own number" {
  var outcome = march()
  outcome.amend("C-4", "Sport")
  expect moved(march(), outcome) == ["2 Cole Sport C-4", "4 Ashby Eco choice 2"]
  expect why(outcome, 4).ends_with("; taken from Ashby as Sport for order C-4")
  expect lines_of(outcome).has("red 2 2") and lines_of(outcome).has("hybrid 4 4")
}

test "an amended car gets an option ahead of a waiting order, whose reason then changes" {
  var outcome = march()
  outcome.set_limit("hybrid", 2)
  outcome.set_limit("sunroof", 2)
  expect lines_of(outcome).has("C-3 Cole Top no hybrid left after other orders")

  before = outcome
  outcome.amend("C-4", "Sport")
  expect moved(before, outcome) == ["2 Cole Sport C-4", "4 Ashby Eco choice 2"]
  expect lines_of(outcome).has("C-3 Cole Top no red left after other orders")
}

test "an amendment isn't a decline, so the dealer's showroom may get the old version" {
  before = allocate(month_of(factory(2, red: 1), [
    dealer_named("A", orders: [ordered("1", "Sport")], choices: [wants(1, "Sport")]),
  ]))
  var outcome = copy before
  outcome.amend("1", "Base")
  expect moved(before, outcome) == ["1 A Base 1", "2 A Sport choice 1"]
}

test "a car can keep a used-up option, but can't gain one that showrooms can't give up" {
  var outcome = one_red_car(1)
  outcome.set_limit("hybrid", 0)
  expect outcome.amend("A-1", "Top") fails :option_used_up(["hybrid"])
  outcome.set_limit("hybrid", 1)
  outcome.amend("A-1", "Top")
  expect moved(one_red_car(1), outcome) == ["1 Ashby Top A-1"]
}

test "a refused amendment names an option once, in the version's order" {
  var plant = factory(1, hybrid: 0, red: 0)
  plant.versions["Top"] = ["red", "hybrid", "red"]
  var outcome = allocate(month_of(plant, [dealer_named("A", orders: [ordered("1", "Base")])]))
  expect outcome.amend("1", "Top") fails :option_used_up(["red", "hybrid"])
}

test "an order with no car can be amended to a version that other customers crowd out" {
  var outcome = march()
  outcome.amend("C-5", "Top")
  outcome.verify("C-5")
  expect moved(march(), outcome).is_empty()
  expect lines_of(outcome).has("C-5 Cole Top no sunroof left after other orders")
}

test "a refused amendment changes nothing" {
  var outcome = march()
  expect outcome.amend("C-9", "Base") fails :no_such_order
  expect outcome.amend("C-4", "Van") fails :no_such_version

  // B-17 has the only sunroof.
  expect outcome.amend("C-4", "Top") fails :option_used_up(["sunroof"])
  expect lines_of(outcome) == lines_of(march()) and outcome.dealers == march().dealers

  outcome.cancel("C-4")
  before = lines_of(outcome)
  expect outcome.amend("C-4", each("Base", "Eco")) fails :order_cancelled
  expect lines_of(outcome) == before
}

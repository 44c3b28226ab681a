#!/bin/sh
# Uses the library as another Stet project would, without trusting it or granting it anything. It
# runs README.md's example, and each other call that README.md offers.
set -eu
library=$(cd "$(dirname "$0")/.." && pwd)

stet new caller tool empty
cd caller
stet add "$library" maker/new_cars
cp "$library/demo/march.json" "$library/demo/report.txt" src/
sed -n '/^```stet$/,/^```$/p' "$library/README.md" | grep -v '^```' > src/example.stet

cat > src/example.tests <<'STET'
import maker/new_cars { Choice, Dealer, Factory, Mistake, Order, Refusal }

const march: Str = embed "march.json"
const march_report: Str = embed "report.txt"

expect list_after_a_decline(march) == march_report

test "a caller can build a month, and read its awards, reasons and failures" {
  factory = Factory { production: 1, versions: Map.of_pairs([("Base", List<Text>())]) }
  dealer = Dealer {
    name: "A",
    sold: 3,
    days_out_of_stock: 0,
    in_stock: 1,
    in_transit: 0,
    orders: [Order { id: "7", version: "Base", verified: false }],
    choices: [Choice { version: "Base", quantity: 1 }],
  }

  var outcome = new_cars.allocate(Month { factory, period_days: 30, dealers: [dealer] })
  expect outcome.list.cars[0].award is some(award) and award.standing.rate.sold == 3
  reason = "lowest supply, 10.0 days (1 car, 3 sold in 30 days)"
  expect new_cars.explain(outcome, outcome.list.cars[0]) == reason
  expect new_cars.to_csv(outcome) == "Car,Dealer,Version,For,Why\n1,A,Base,choice 1,\"{reason}\"\n"
  expect outcome.why_waiting(0, 0) == :unverified
  expect outcome.decline(1, "B") fails Refusal.not_theirs
  expect new_cars.allocate(Month { factory, period_days: 30, dealers: [dealer, dealer] })
    fails Mistake.repeated_dealer("A")
}

test "a caller can make each change, and read a car's history" {
  var outcome = new_cars.allocate(Month.from_json(march))
  outcome.add_order("Cole", "C-6", "Base")
  expect outcome.add_order("Cole", "", "Base") fails Refusal.empty_id
  outcome.verify("C-5")
  outcome.cancel("B-17")
  outcome.set_limit("red", 1)
  expect outcome.list.cars[0].history.map(loss => loss.cause) == [new_cars.Cause.cancelled]
  expect outcome.list.used_of("red") == 1 and outcome.list.shortage("Sport") == "red"
  expect outcome.why_waiting(1, 0) == :cancelled
  expect outcome.cancel("B-17") fails Refusal.order_cancelled

  expect outcome.amend("C-4", "Sport") fails Refusal.option_used_up(["red"])
  outcome.amend("C-4", "Base")
  expect outcome.list.cars[1].history.map(loss => (loss.version, loss.cause))
    == [("Eco", new_cars.Cause.amended("Base"))]
}

test "a caller can say which version it declines" {
  var outcome = new_cars.allocate(Month.from_json(march))
  expect outcome.decline(4, "Ashby", each("Eco", "")) fails Refusal.other_version("Sport")
  expect "{Refusal.other_version("Sport")}" == "the car's version is now Sport"
  expect Refusal.not_theirs.message == "it isn't awarded to that dealer"
  outcome.decline(4, "Ashby", "Sport")
  expect new_cars.to_text(outcome) == march_report
}

test "a caller can tell whether a dealer was ranked by its own rate or the average" {
  var plan = Month.from_json(march)
  plan.dealers[0].days_out_of_stock = 24
  plan.dealers[0].sold = each(1, 8)
  standing = new_cars.allocate(plan).standings[0]
  expect standing.is_rate_average == (plan.dealers[0].sold == 1)
  expect (standing.rate.sold, standing.rate.days)
    == if standing.is_rate_average { (20, 66) } else { (8, 6) }
}
STET
stet test src/example.stet

// Puts an allocation into words: the build list, the reason for each award, and what's left over.
import csv
import unicode { Align }
import ./allocation { Allocation, Wait }
import ./build_list { Car, Loss, Purpose, Request }
import ./month { Dealer }
import ./supply { Standing }

// Why a car went to its dealer in its version, and what happened to it before that.
pub fn explain(outcome: Allocation, car: Car) -> Text {
  var reasons = List<Text>()
  if car.award is some(award) {
    reasons.push(explain_supply(award.standing))
    if not award.shortages.is_empty() {
      passed_over = match award.request.purpose {
        :customer => "an earlier order"
        :showroom => "a higher choice"
      }

      reasons.push("no {award.shortages.join(" or ")} left for {passed_over}")
    }
  }

  for loss in car.history { reasons.push(explain_loss(outcome.dealers, loss)) }
  reasons.join("; ")
}

fn explain_loss(dealers: [Dealer], loss: Loss) -> Text {
  dealer = dealers[loss.request.dealer]
  taken = "taken from {dealer.name} as {loss.version}"
  match loss.cause {
    :declined => "declined by {dealer.name} as {loss.version}"
    :cancelled => "{describe_request(dealer, loss.request)} cancelled"
    :amended(version) =>
      "{describe_request(dealer, loss.request)} changed from {loss.version} to {version}"
    :cut(option) => "{taken} when {option} was cut"
    :order(request) => "{taken} for {describe_request(dealers[request.dealer], request)}"
  }
}

fn explain_supply(standing: Standing) -> Text {
  days = format_days(standing)
  "lowest supply, {days} days ({standing.cars.with_noun("car")}, {describe_rate(standing)})"
}

fn describe_rate(standing: Standing) -> Text {
  sales = "{Int(standing.rate.sold).with_commas()} sold in {standing.rate.days.with_noun("day")}"
  if not standing.is_rate_average { return sales }
  if standing.rate.sold == 0 { "no sales anywhere yet" } else { "the dealers' average of {sales}" }
}

fn format_days(standing: Standing) -> Text {
  tenths = standing.tenths_of_days() else return "unlimited"
  "{tenths / 10}.{tenths % 10}"
}

fn describe_request(dealer: Dealer, request: Request) -> Text {
  match request.purpose {
    :customer => "order {dealer.orders[request.position].id}"
    :showroom => "choice {request.position + 1}"
  }
}

type Rows = List<List<Text>>  // The first row has the headings.

fn car_rows(outcome: Allocation) -> Rows {
  var rows: Rows = [["Car", "Dealer", "Version", "For", "Why"]]
  for at, car in outcome.list.cars {
    award = car.award else continue
    dealer = outcome.dealers[award.request.dealer]
    request = describe_request(dealer, award.request)
    rows.push(["{at + 1}", dealer.name, award.version, request, explain(outcome, car)])
  }

  rows
}

// The free cars whose last event was a decline, or else the other free cars.
fn untaken_car_rows(outcome: Allocation, was_declined: Bool) -> Rows {
  var rows: Rows = [["Car", "Why"]]
  for at, car in outcome.list.cars {
    if car.award is none and (car.history.last()?.cause == :declined) == was_declined {
      rows.push(["{at + 1}", explain(outcome, car)])
    }
  }

  rows
}

fn waiting_order_rows(outcome: Allocation) -> Rows {
  var rows: Rows = [["Order", "Dealer", "Version", "Why"]]
  for at, dealer in outcome.dealers {
    for position, order in dealer.orders {
      wait = outcome.why_waiting(at, position) else continue
      if wait is :cancelled { continue }
      rows.push([order.id, dealer.name, order.version, explain_wait(wait)])
    }
  }

  rows
}

fn explain_wait(wait: Wait) -> Text {
  match wait {
    :cancelled => "cancelled"
    :unverified => "not verified"
    :option_unavailable(option) => "the factory has no {option} this month"
    :orders_took_option(option) => "no {option} left after other orders"
    :no_production => "the factory builds no cars this month"
    :orders_took_production => "other orders took all the production"
  }
}

fn dealer_rows(outcome: Allocation) -> Rows {
  var awards = Map<(Size, Purpose), Int>()
  for car in outcome.list.cars {
    if car.award is some(award) {
      awards.increment((award.request.dealer, award.request.purpose))
    }
  }

  var rows: Rows = [["Dealer", "For orders", "For showroom", "Days of supply now"]]
  for at, dealer in outcome.dealers {
    for_orders = awards.get((at, :customer)) else 0
    for_showroom = awards.get((at, :showroom)) else 0
    days = format_days(outcome.standings[at])
    rows.push([dealer.name, "{for_orders}", "{for_showroom}", days])
  }

  rows
}

fn option_rows(outcome: Allocation) -> Rows {
  var rows: Rows = [["Option", "Used", "Limit"]]
  for option, limit in outcome.list.factory.limits {
    rows.push([option, "{outcome.list.used_of(option)}", "{limit}"])
  }

  rows
}

// A table with nothing below its headings is left out.
fn section(title: Str, rows: Rows, alignments: [Align] = []) -> Text {
  if rows.size == 1 { "" } else { "\n{title}\n{unicode.format_table(rows, alignments)}" }
}

// The whole outcome, for people to read.
pub fn to_text(outcome: Allocation) -> Text {
  awarded = outcome.list.cars.count(car => car.award is not none)
  production = Int(outcome.list.factory.production)
  declined = untaken_car_rows(outcome, was_declined: true)
  freed = untaken_car_rows(outcome, was_declined: false)
  "Awarded {awarded.with_commas()} of {production.with_noun("car")}.\n"
    + section("Build list", car_rows(outcome), [:right])
    + section("Declined, and no other dealer can take them", declined, [:right])
    + section("Freed, and no dealer can take them", freed, [:right])
    + section("Orders still waiting", waiting_order_rows(outcome))
    + section("Dealers", dealer_rows(outcome), [:left, :right, :right, :right])
    + section("Scarce options", option_rows(outcome), [:left, :right, :right])
}

// Just the cars to build, for another program to read.
pub fn to_csv(outcome: Allocation) -> Text {
  var writer = csv.Writer.for_programs(',', line_ending: :lf)
  for row in car_rows(outcome) { writer.write_row(row) }
  writer.take_text()
}

// A slow model of the rules, which counts everything afresh for each car and calls none of the
// library's code. The library has to agree with it on random months, in every award and in every
// word of the report.
import random
import ./allocation { Allocation, allocate }
import ./month { Month }
import ./report
import ./samples { dealer_named, factory, month_of, ordered, wants }

data Want { dealer: Int, is_order: Bool, position: Int, version: Text }
data Decline { car: Int, dealer: Int, version: Text }

data Model {
  plan: Month,
  cars: List<Want?> = [],
  declines: List<Decline> = [],
  reasons: Map<Int, Text> = Map(),  // for each car's latest award, written just before it was made
}

// The cars that these dealers sold, and the days on which they had something to sell.
fn Model.sales_of(self, dealers: [month.Dealer]) -> (Int, Int) {
  days = dealers.sum(one => Int(@plan.period_days) - one.days_out_of_stock)
  (dealers.sum(one => Int(one.sold)), days)
}

// Cars sold in a span that every count of selling days divides: each dealer's, which is at most 12
// in these months, and their total.
fn Model.speed_of(self, dealers: [month.Dealer]) -> Int {
  (sold, days) = @sales_of(dealers)
  if days == 0 { 0 } else { sold * 27_720 * @sales_of(@plan.dealers).1 / days }
}

fn Model.gets_average(self, dealer: Int) -> Bool {
  own = @plan.dealers[dealer]
  match @sales_of([own]).1 {
    0 => true
    1..=6 if own.days_out_of_stock > 0 => @speed_of(@plan.dealers) > @speed_of([own])
    else => false
  }
}

// The dealers whose figures give the rate that this one is ranked by.
fn Model.rated_by(self, dealer: Int) -> [month.Dealer] {
  if @gets_average(dealer) { @plan.dealers } else { @plan.dealers[dealer..dealer + 1] }
}

fn Model.sales(self, dealer: Int) -> (Int, Int) { @sales_of(@rated_by(dealer)) }

fn Model.speed(self, dealer: Int) -> Int { @speed_of(@rated_by(dealer)) }

fn Model.cars_at(self, dealer: Int) -> Int {
  own = @plan.dealers[dealer]
  @cars.count(car => car?.dealer == dealer) + own.in_stock + own.in_transit
}

fn Model.place_in_line(self, dealer: Int) -> (F64, Int, Int, Int) {
  cars = @cars_at(dealer)
  supply = if cars == 0 { 0.0 } else { F64(cars) / F64(@speed(dealer)) }
  (supply, -@speed(dealer), cars, dealer)
}

fn Model.used(self, option: Str, cars: [Want?]) -> Int {
  cars.count(car => car is some(want) and @plan.factory.versions[want.version].has(option))
}

// The options of this version that these cars use up.
fn Model.lacking(self, version: Str, cars: [Want?]) -> List<Text> {
  @plan.factory.versions[version].filter(one => @used(one, cars) >= @plan.factory.limits[one])
}

fn Model.can_build(self, version: Str) -> Bool { @lacking(version, @cars).is_empty() }

fn Model.open_wants(self) -> List<Want> {
  var open = List<Want>()
  for dealer, own in @plan.dealers {
    for position, order in own.orders {
      want = Want { dealer, is_order: true, position, version: order.version }
      if order.verified and not @cars.has(want) { open.push(want) }
    }

    for position, choice in own.choices {
      want = Want { dealer, is_order: false, position, version: choice.version }
      if @declines.any(past => past.dealer == dealer and past.version == want.version) { continue }
      if @cars.count(car => car == want) < choice.quantity { open.push(want) }
    }
  }

  open
}

fn Model.car_for(self, dealer: Int) -> Int? {
  List
    .filled_by(@plan.factory.production, car => Int(car))
    .filter(car => car >= @cars.size or @cars[car] is none)
    .filter(car => not @declines.any(past => past.car == car and past.dealer == dealer))
    .min_by(car => @declines.find_last_where(past => past.car == car) else (@declines.size + car))
}

fn Model.award_all(edit self) {
  loop {
    possible =
      @open_wants().filter(want => @can_build(want.version) and @car_for(want.dealer) is not none)
    best = possible.min_by(want => (not want.is_order, @place_in_line(want.dealer), want.position))
      else return
    car = @car_for(best.dealer) else panic("a possible want has a car")
    @reasons[car] = @reason_for(best)
    if car == @cars.size { @cars.push(best) } else { @cars[car] = best }
  }
}

fn Model.days_of_supply(self, dealer: Int) -> Text {
  (sold, days) = @sales(dealer)
  if @cars_at(dealer) == 0 { return "0.0" }
  if sold == 0 { return "unlimited" }
  ((F64(10 * @cars_at(dealer) * days) / F64(sold)).round() / 10.0).to_fixed(1)
}

fn Model.reason_for(self, want: Want) -> Text {
  (sold, days) = @sales(want.dealer)
  var rate = "{sold} sold in {days.with_noun("day")}"
  if @gets_average(want.dealer) {
    rate = if sold == 0 { "no sales anywhere yet" } else { "the dealers' average of {rate}" }
  }

  var shortages = List<Text>()
  for other in @open_wants() {
    if other.dealer != want.dealer or other.is_order != want.is_order { continue }
    if other.position < want.position { shortages.push_unique(@lacking(other.version, @cars)[0]) }
  }

  cars = @cars_at(want.dealer).with_noun("car")
  supply = "lowest supply, {@days_of_supply(want.dealer)} days ({cars}, {rate})"
  if shortages.is_empty() { return supply }
  passed_over = if want.is_order { "an earlier order" } else { "a higher choice" }
  "{supply}; no {shortages.join(" or ")} left for {passed_over}"
}

fn Model.reason_to_wait(self, order: month.Order) -> Text {
  if not order.verified { return "not verified" }
  if @lacking(order.version, []).first() is some(option) {
    return "the factory has no {option} this month"
  }

  for_orders = @cars.filter(car => car?.is_order == true)
  if @lacking(order.version, for_orders).first() is some(option) {
    return "no {option} left after other orders"
  }

  if for_orders.size < @plan.factory.production { panic("order {order.id} needn't wait") }
  if for_orders.is_empty() { return "the factory builds no cars this month" }
  "other orders took all the production"
}

fn Model.declines_of(self, car: Int) -> List<Text> {
  @declines
    .filter(past => past.car == car)
    .map(past => "declined by {@plan.dealers[past.dealer].name} as {past.version}")
}

fn section(title: Str, headings: Str, rows: List<Text>) -> List<Text> {
  if rows.is_empty() { [] } else { [Text(""), title, headings] + rows }
}

fn Model.car_sections(self) -> List<Text> {
  var built = List<Text>(), untaken = List<Text>()
  for at, car in @cars {
    if car is some(want) {
      own = @plan.dealers[want.dealer]
      request = if want.is_order {
        "order {own.orders[want.position].id}"
      } else {
        "choice {want.position + 1}"
      }

      why = ([@reasons[at]] + @declines_of(at)).join("; ")
      built.push("{at + 1} {own.name} {want.version} {request} {why}")
    } else {
      untaken.push("{at + 1} {@declines_of(at).join("; ")}")
    }
  }

  section("Build list", "Car Dealer Version For Why", built)
    + section("Declined, and no other dealer can take them", "Car Why", untaken)
}

fn Model.dealer_sections(self) -> List<Text> {
  var waiting = List<Text>(), totals = List<Text>()
  for dealer, own in @plan.dealers {
    awards = @cars.filter_map(car => car).filter(want => want.dealer == dealer)
    for position, order in own.orders {
      if awards.any(want => want.is_order and want.position == position) { continue }
      waiting.push("{order.id} {own.name} {order.version} {@reason_to_wait(order)}")
    }

    for_orders = awards.count(want => want.is_order)
    totals.push("{own.name} {for_orders} {awards.size - for_orders} {@days_of_supply(dealer)}")
  }

  section("Orders still waiting", "Order Dealer Version Why", waiting)
    + section("Dealers", "Dealer For orders For showroom Days of supply now", totals)
}

// The report's lines, with one space between columns.
fn Model.report_lines(self) -> List<Text> {
  awarded = @cars.count(car => car is not none)
  options = @plan.factory.limits.map((option, limit) => "{option} {@used(option, @cars)} {limit}")
  ["Awarded {awarded} of {Int(@plan.factory.production).with_noun("car")}."]
    + @car_sections()
    + @dealer_sections()
    + section("Scarce options", "Option Used Limit", options)
}

fn report_lines_of(real: Allocation) -> List<Text> {
  report.to_text(real).lines().map(line => line.words().list().join(" "))
}

fn cars_of(real: Allocation) -> List<Want?> {
  real.list.cars.map(car => car.award.map(award => Want {
    dealer: award.request.dealer,
    is_order: award.request.purpose is :customer,
    position: award.request.position,
    version: award.version,
  }))
}

const version_names: List<Text> = ["Base", "Eco", "Sport", "Top"]

// The numbers are small, so that ties, empty lots and shortages are common.
fn random_month(edit rng: random.Rng, period_days: month.PeriodDays) -> Month {
  plant = factory(u32(rng.below(20)), hybrid: u32(rng.below(6)), red: u32(rng.below(6)))
  var plan = Month { ..month_of(plant, []), period_days }
  for at in 0..1 + rng.below(4) {
    var dealer = dealer_named("{at}", days_out_of_stock: u16(rng.below(period_days + 1)))
    dealer.sold = if dealer.days_out_of_stock == period_days { 0 } else { u32(rng.below(5)) }
    dealer.in_stock = u32(rng.below(3))
    dealer.in_transit = u32(rng.below(3))
    for order in 0..rng.below(4) {
      dealer.orders.push(ordered("{at}-{order}", version_names[rng.below(4)], rng.below(4) > 0))
    }

    for _ in 0..rng.below(5) {
      dealer.choices.push(wants(u32(rng.below(5)), version_names[rng.below(4)]))
    }

    plan.dealers.push(dealer)
  }

  plan
}

test "the library agrees with the model, before and after each decline" {
  set_time_limit(120s)

  // One period is shorter than a week, and in the other, dealers fall on both sides of a week.
  period_days: month.PeriodDays = each(3, 10)
  var rng = random.new(1), declined = 0
  for _ in 0..2_000 {
    var model = Model { plan: random_month(edit rng, period_days) }
    var real = allocate(model.plan)
    model.award_all()
    expect cars_of(real) == model.cars
    expect report_lines_of(real) == model.report_lines()

    for _ in 0..model.cars.size {
      car = rng.below(model.cars.size)
      want = model.cars[car] else continue
      if want.is_order { continue }
      real.decline(car + 1, "{want.dealer}")
      model.declines.push(Decline { car, dealer: want.dealer, version: want.version })
      model.cars[car] = none
      model.award_all()
      expect cars_of(real) == model.cars
      expect report_lines_of(real) == model.report_lines()
      declined += 1
    }
  }

  expect declined > 2_000
}

// A slow model of the rules, which counts everything afresh for each car and calls none of the
// library's code. The library has to agree with it on random months, in every award and in every
// word of the report.
import random
import ./allocation { Allocation, allocate }
import ./change_row { ChangeRow }
import ./month { Month }
import ./samples { dealer_named, factory, lines_of, month_of, ordered, wants }

data Want { dealer: Int, is_order: Bool, position: Int, version: Text }
data Decline { car: Int, dealer: Int, version: Text }
data Event { car: Int, words: Text }

data Model {
  plan: Month,
  cars: List<Want?> = [],
  declines: List<Decline> = [],
  events: List<Event> = [],  // each time that a car became free or changed version, oldest first
  cancelled: List<Text> = [],
  reasons: Map<Int, Text> = Map(),  // for each car's latest award, written just before it was made
}

// The cars that these dealers sold, and the days on which they had something to sell.
fn Model.sales_of(self, dealers: [month.Dealer]) -> (Int, Int) {
  days = dealers.sum(one => Int(@plan.period_days) - one.days_out_of_stock)
  (dealers.sum(one => Int(one.sold)), days)
}

// Cars sold in a span that every count of selling days divides: each dealer's, which is at most 12
// in these months, and their total.
fn Model.speed_of(self, dealers: [month.Dealer]) -> Int {
  (sold, days) = @sales_of(dealers)
  if days == 0 { 0 } else { sold * 27_720 * @sales_of(@plan.dealers).1 / days }
}

fn Model.gets_average(self, dealer: Int) -> Bool {
  own = @plan.dealers[dealer]
  match @sales_of([own]).1 {
    0 => true
    1..=6 if own.days_out_of_stock > 0 => @speed_of(@plan.dealers) > @speed_of([own])
    else => false
  }
}

// The dealers whose figures give the rate that this one is ranked by.
fn Model.rated_by(self, dealer: Int) -> [month.Dealer] {
  if @gets_average(dealer) { @plan.dealers } else { @plan.dealers[dealer..dealer + 1] }
}

fn Model.sales(self, dealer: Int) -> (Int, Int) { @sales_of(@rated_by(dealer)) }

fn Model.speed(self, dealer: Int) -> Int { @speed_of(@rated_by(dealer)) }

fn Model.cars_at(self, dealer: Int) -> Int {
  own = @plan.dealers[dealer]
  @cars.count(car => car?.dealer == dealer) + own.in_stock + own.in_transit
}

fn Model.place_in_line(self, dealer: Int, fewer: Int = 0) -> (F64, Int, Int, Int) {
  cars = @cars_at(dealer) - fewer
  supply = if cars == 0 { 0.0 } else { F64(cars) / F64(@speed(dealer)) }
  (supply, -@speed(dealer), cars, dealer)
}

fn Model.used(self, option: Str, cars: [Want?]) -> Int {
  cars.count(car => car is some(want) and @plan.factory.versions[want.version].has(option))
}

// The options of this version that these cars use up.
fn Model.lacking(self, version: Str, cars: [Want?]) -> List<Text> {
  @plan.factory.versions[version].filter(one => @used(one, cars) >= @plan.factory.limits[one])
}

fn Model.customers_cars(self) -> List<Want?> { @cars.filter(car => car?.is_order == true) }

fn Model.lacking_for(self, want: Want) -> List<Text> {
  if want.is_order {
    @lacking(want.version, @customers_cars())
  } else {
    @lacking(want.version, @cars)
  }
}

fn Model.can_have(self, want: Want) -> Bool {
  @lacking_for(want).is_empty()
    and if want.is_order {
      @customers_cars().size < @plan.factory.production
    } else {
      @car_for(want) is not none
    }
}

fn Model.open_wants(self) -> List<Want> {
  var open = List<Want>()
  for dealer, own in @plan.dealers {
    for position, order in own.orders {
      want = Want { dealer, is_order: true, position, version: order.version }
      if order.verified and not @cars.has(want) and not @cancelled.has(order.id) { open.push(want) }
    }

    for position, choice in own.choices {
      want = Want { dealer, is_order: false, position, version: choice.version }
      if @declines.any(past => past.dealer == dealer and past.version == want.version) { continue }
      if @cars.count(car => car == want) < choice.quantity { open.push(want) }
    }
  }

  open
}

fn Model.car_for(self, want: Want) -> Int? {
  List
    .filled_by(@plan.factory.production, car => Int(car))
    .filter(car => car >= @cars.size or @cars[car] is none)
    .filter(
      car => want.is_order
        or not @declines.any(past => past.car == car and past.dealer == want.dealer)
    )
    .min_by(car => @events.find_last_where(past => past.car == car) else (@events.size + car))
}

// The cars that have a dealer, each with its position.
fn Model.awards(self) -> List<(Int, Want)> {
  List.filled_by(@cars.size, at => Int(at)).filter_map(at => @cars[at].map(want => (at, want)))
}

fn Model.free(edit self, car: Int, words: Str) {
  @cars[car] = none
  @events.push(Event { car, words })
}

fn Model.decline(edit self, car: Int, want: Want) {
  @declines.push(Decline { car, dealer: want.dealer, version: want.version })
  @free(car, "declined by {@plan.dealers[want.dealer].name} as {want.version}")
}

fn Model.take_one_of(edit self, choices: [(Int, Want)], why: Str) {
  (car, want) = choices.max_by(((at, one)) => (@place_in_line(one.dealer, 1), one.position, at))
    else panic("some car is in the way")
  @free(car, "taken from {@plan.dealers[want.dealer].name} as {want.version} {why}")
}

fn Model.set_limit(edit self, option: Str, count: u32) {
  @plan.factory.limits[option] = count
  while @used(option, @cars) > count {
    having = @awards().filter(((_, want)) => @plan.factory.versions[want.version].has(option))
    showroom = having.filter(((_, want)) => not want.is_order)
    @take_one_of(if showroom.is_empty() { having } else { showroom }, "when {option} was cut")
  }
}

fn Model.take_one_for(edit self, order: Want, lacking: [Text]) {
  showroom = @awards().filter(((_, want)) => not want.is_order)
  helps = showroom.map(
    ((_, want)) => (
      lacking.count(option => @plan.factory.versions[want.version].has(option)),
      want.dealer == order.dealer,
    )
  )
  var best = List<(Int, Want)>()
  for at, award in showroom {
    if helps.max() == helps[at] { best.push(award) }
  }

  @take_one_of(best, "for order {@plan.dealers[order.dealer].orders[order.position].id}")
}

fn Model.make_room(edit self, order: Want) {
  while not @lacking(order.version, @cars).is_empty() or @car_for(order) is none {
    @take_one_for(order, @lacking(order.version, @cars))
  }
}

fn Model.over_limit(self, cars: [Want?]) -> List<Text> {
  @plan.factory.limits.keys().filter(one => @used(one, cars) > @plan.factory.limits[one])
}

// The model after an amendment, or none if customers' cars alone would then be over a limit.
fn Model.amended(self, order: Want, version: Str) -> Model? {
  var after = copy self
  after.plan.dealers[order.dealer].orders[order.position].version = version
  car = @cars.find(order) else return after
  if version == order.version { return after }

  id = @plan.dealers[order.dealer].orders[order.position].id
  after.cars[car] = Want { ..order, version }
  after.events.push(Event { car, words: "order {id} changed from {order.version} to {version}" })
  if not after.over_limit(after.customers_cars()).is_empty() { return none }
  while not after.over_limit(after.cars).is_empty() {
    after.take_one_for(order, after.over_limit(after.cars))
  }

  after
}

fn Model.award_all(edit self) {
  loop {
    possible = @open_wants().filter(want => @can_have(want))
    best = possible.min_by(want => (not want.is_order, @place_in_line(want.dealer), want.position))
      else return
    reason = @reason_for(best)
    if best.is_order { @make_room(best) }
    car = @car_for(best) else panic("a possible want has a car")
    @reasons[car] = reason
    if car == @cars.size { @cars.push(best) } else { @cars[car] = best }
  }
}

fn Model.days_of_supply(self, dealer: Int) -> Text {
  (sold, days) = @sales(dealer)
  if @cars_at(dealer) == 0 { return "0.0" }
  if sold == 0 { return "unlimited" }
  ((F64(10 * @cars_at(dealer) * days) / F64(sold)).round() / 10.0).to_fixed(1)
}

fn Model.reason_for(self, want: Want) -> Text {
  (sold, days) = @sales(want.dealer)
  var rate = "{sold} sold in {days.with_noun("day")}"
  if @gets_average(want.dealer) {
    rate = if sold == 0 { "no sales anywhere yet" } else { "the dealers' average of {rate}" }
  }

  var shortages = List<Text>()
  for other in @open_wants() {
    if other.dealer != want.dealer or other.is_order != want.is_order { continue }
    if other.position < want.position { shortages.push_unique(@lacking_for(other)[0]) }
  }

  cars = @cars_at(want.dealer).with_noun("car")
  supply = "lowest supply, {@days_of_supply(want.dealer)} days ({cars}, {rate})"
  if shortages.is_empty() { return supply }
  passed_over = if want.is_order { "an earlier order" } else { "a higher choice" }
  "{supply}; no {shortages.join(" or ")} left for {passed_over}"
}

fn Model.reason_to_wait(self, order: month.Order) -> Text {
  if not order.verified { return "not verified" }
  if @lacking(order.version, []).first() is some(option) {
    return "the factory has no {option} this month"
  }

  for_orders = @customers_cars()
  if @lacking(order.version, for_orders).first() is some(option) {
    return "no {option} left after other orders"
  }

  if for_orders.size < @plan.factory.production { panic("order {order.id} needn't wait") }
  if for_orders.is_empty() { return "the factory builds no cars this month" }
  "other orders took all the production"
}

fn Model.history_of(self, car: Int) -> List<Text> {
  @events.filter(past => past.car == car).map(past => past.words)
}

fn section(title: Str, headings: Str, rows: List<Text>) -> List<Text> {
  if rows.is_empty() { [] } else { [Text(""), title, headings] + rows }
}

fn Model.car_sections(self) -> List<Text> {
  var built = List<Text>(), declined = List<Text>(), freed = List<Text>()
  for at, car in @cars {
    history = @history_of(at)
    if car is some(want) {
      own = @plan.dealers[want.dealer]
      request = if want.is_order {
        "order {own.orders[want.position].id}"
      } else {
        "choice {want.position + 1}"
      }

      why = ([@reasons[at]] + history).join("; ")
      built.push("{at + 1} {own.name} {want.version} {request} {why}")
    } else if history[history.size - 1].starts_with("declined") {
      declined.push("{at + 1} {history.join("; ")}")
    } else {
      freed.push("{at + 1} {history.join("; ")}")
    }
  }

  section("Build list", "Car Dealer Version For Why", built)
    + section("Declined, and no other dealer can take them", "Car Why", declined)
    + section("Freed, and no dealer can take them", "Car Why", freed)
}

fn Model.dealer_sections(self) -> List<Text> {
  var waiting = List<Text>(), totals = List<Text>()
  for dealer, own in @plan.dealers {
    awards = @cars.filter_map(car => car).filter(want => want.dealer == dealer)
    for position, order in own.orders {
      if awards.any(want => want.is_order and want.position == position) { continue }
      if @cancelled.has(order.id) { continue }
      waiting.push("{order.id} {own.name} {order.version} {@reason_to_wait(order)}")
    }

    for_orders = awards.count(want => want.is_order)
    totals.push("{own.name} {for_orders} {awards.size - for_orders} {@days_of_supply(dealer)}")
  }

  section("Orders still waiting", "Order Dealer Version Why", waiting)
    + section("Dealers", "Dealer For orders For showroom Days of supply now", totals)
}

// The report's lines, with one space between columns.
fn Model.report_lines(self) -> List<Text> {
  awarded = @cars.count(car => car is not none)
  options = @plan.factory.limits.map((option, limit) => "{option} {@used(option, @cars)} {limit}")
  ["Awarded {awarded} of {Int(@plan.factory.production).with_noun("car")}."]
    + @car_sections()
    + @dealer_sections()
    + section("Scarce options", "Option Used Limit", options)
}

fn cars_of(real: Allocation) -> List<Want?> {
  real.list.cars.map(car => car.award.map(award => Want {
    dealer: award.request.dealer,
    is_order: award.request.purpose is :customer,
    position: award.request.position,
    version: award.version,
  }))
}

const version_names: List<Text> = ["Base", "Eco", "Sport", "Top"]

// The numbers are small, so that ties, empty lots and shortages are common.
fn random_month(edit rng: random.Rng, period_days: month.PeriodDays) -> Month {
  plant = factory(u32(rng.below(20)), hybrid: u32(rng.below(6)), red: u32(rng.below(6)))
  var plan = Month { ..month_of(plant, []), period_days }
  for at in 0..1 + rng.below(4) {
    var dealer = dealer_named("{at}", days_out_of_stock: u16(rng.below(period_days + 1)))
    dealer.sold = if dealer.days_out_of_stock == period_days { 0 } else { u32(rng.below(5)) }
    dealer.in_stock = u32(rng.below(3))
    dealer.in_transit = u32(rng.below(3))
    for order in 0..rng.below(4) {
      dealer.orders.push(ordered("{at}-{order}", version_names[rng.below(4)], rng.below(4) > 0))
    }

    for _ in 0..rng.below(5) {
      dealer.choices.push(wants(u32(rng.below(5)), version_names[rng.below(4)]))
    }

    plan.dealers.push(dealer)
  }

  plan
}

test "the library agrees with the model, before and after each decline" {
  set_time_limit(120s)

  // One period is shorter than a week, and in the other, dealers fall on both sides of a week.
  period_days: month.PeriodDays = each(3, 10)
  var rng = random.new(1), declined = 0
  for _ in 0..2_000 {
    var model = Model { plan: random_month(edit rng, period_days) }
    var real = allocate(model.plan)
    model.award_all()
    expect cars_of(real) == model.cars
    expect lines_of(real) == model.report_lines()

    for _ in 0..model.cars.size {
      car = rng.below(model.cars.size)
      want = model.cars[car] else continue
      if want.is_order { continue }
      real.decline(car + 1, "{want.dealer}")
      model.decline(car, want)
      model.award_all()
      expect cars_of(real) == model.cars
      expect lines_of(real) == model.report_lines()
      declined += 1
    }
  }

  expect declined > 2_000
}

fn Model.orders(self) -> List<Want> {
  var orders = List<Want>()
  for dealer, own in @plan.dealers {
    for position, order in own.orders {
      orders.push(Want { dealer, is_order: true, position, version: order.version })
    }
  }

  orders
}

const no_cells = ChangeRow {
  change: "",
  dealer: "",
  car: "",
  order: "",
  version: "",
  option: "",
  count: "",
}

// Why a row is refused, or none if its change was made.
fn refusal_of(row: ChangeRow, edit real: Allocation) -> Text? {
  row.apply_to(edit real) catch bad { return bad.reason }
  none
}

// Makes one change in both, and leaves it to the caller to have the model award cars.
fn make_random_change(edit rng: random.Rng, edit model: Model, edit real: Allocation) {
  match rng.below(9) {
    0 => {
      (car, want) = rng.choice(model.awards().filter(((_, one)) => not one.is_order)) else return
      real.decline(car + 1, "{want.dealer}")
      model.decline(car, want)
    }
    1 => {
      order = rng.choice(model.orders()) else return
      edit own = model.plan.dealers[order.dealer].orders[order.position]
      if model.cancelled.has(own.id) {
        expect real.verify(own.id) fails :order_cancelled
      } else if own.verified {
        expect real.verify(own.id) fails :already_verified
      } else {
        real.verify(own.id)
        own.verified = true
      }
    }
    2 => {
      order = rng.choice(model.orders()) else return
      id = model.plan.dealers[order.dealer].orders[order.position].id
      if model.cancelled.has(id) {
        expect real.cancel(id) fails :order_cancelled
        return
      }

      real.cancel(id)
      model.cancelled.push(id)
      if model.cars.find(order) is some(car) { model.free(car, "order {id} cancelled") }
    }
    3 | 4 => {
      option = model.plan.factory.limits.keys()[rng.below(3)]
      count = u32(rng.below(8))
      real.set_limit(option, count)
      model.set_limit(option, count)
    }
    5 | 6 => {
      order = rng.choice(model.orders()) else return
      id = model.plan.dealers[order.dealer].orders[order.position].id
      version = version_names[rng.below(4)]
      if model.cancelled.has(id) {
        expect real.amend(id, version) fails :order_cancelled
      } else if model.amended(order, version) is some(after) {
        real.amend(id, version)
        model = after
      } else {
        expect real.amend(id, version) fails :option_used_up(..)
        short = model.lacking(version, model.customers_cars().filter(car => car != order))
        expect refusal_of(ChangeRow { ..no_cells, change: "amend", order: id, version }, edit real)
          == "its car would go over the limit for {short.join(" and ")}, even with no showroom cars"
      }
    }
    else => {
      dealer = rng.below(model.plan.dealers.size)
      id = "{dealer}-{model.plan.dealers[dealer].orders.size}"
      version = version_names[rng.below(4)]
      real.add_order("{dealer}", id, version)
      model.plan.dealers[dealer].orders.push(ordered(id, version))
    }
  }
}

// With a third option, there's a choice of how many lacking options a car has.
fn month_to_change(edit rng: random.Rng) -> Month {
  var plan = random_month(edit rng, 10)
  plan.factory.limits["sunroof"] = u32(rng.below(6))
  for version in ["Eco", "Sport", "Top"] {
    if rng.below(2) == 0 { plan.factory.versions[version].push("sunroof") }
    rng.shuffle(edit plan.factory.versions[version])  // Shortages are named in the version's order.
  }

  plan
}

test "the library agrees with the model after each change" {
  set_time_limit(120s)

  var rng = random.new(each(2, 3)), events = List<Event>()
  for _ in 0..3_000 {
    var model = Model { plan: month_to_change(edit rng) }
    var real = allocate(model.plan)
    model.award_all()
    for _ in 0..20 {
      make_random_change(edit rng, edit model, edit real)
      model.award_all()
      expect cars_of(real) == model.cars
      expect lines_of(real) == model.report_lines()
    }

    events.append(model.events)
  }

  for words in ["declined", "for order", "cancelled", "was cut", "changed from"] {
    expect events.count(event => event.words.contains(words)) > 300
  }
}

test "a decline from an earlier list gives up the car that it means, or nothing" {
  set_time_limit(120s)

  var rng = random.new(4), stale = 0
  for _ in 0..2_000 {
    var model = Model { plan: month_to_change(edit rng) }
    var real = allocate(model.plan)
    model.award_all()
    earlier = model.awards()
    for _ in 0..10 {
      make_random_change(edit rng, edit model, edit real)
      model.award_all()
    }

    for (car, meant) in earlier {
      row = ChangeRow {
        ..no_cells,
        change: "decline",
        dealer: "{meant.dealer}",
        car: "{car + 1}",
        version: meant.version,
      }

      refusal = refusal_of(row, edit real)
      match model.cars[car] {
        some(now) if now.dealer == meant.dealer and not now.is_order => {
          if now.version == meant.version {
            expect refusal is none
            model.decline(car, now)
            model.award_all()
          } else {
            expect refusal == "the car's version is now {now.version}"
            stale += 1
          }
        }
        else => expect refusal is not none
      }

      expect cars_of(real) == model.cars
    }

    expect lines_of(real) == model.report_lines()
  }

  expect stale > 50
}

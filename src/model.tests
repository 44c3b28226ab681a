// A slow model of the rules, which counts everything afresh for each car and calls none of the
// library's code. agreement.tests compares the library with it.
import ./month { Month }

pub data Want { dealer: Int, is_order: Bool, position: Int, version: Text }
pub data Decline { car: Int, dealer: Int, version: Text }
pub data Event { car: Int, words: Text }

pub data Model {
  plan: Month,
  cars: List<Want?> = [],
  declines: List<Decline> = [],
  events: List<Event> = [],  // each time that a car became free or changed version, oldest first
  cancelled: List<Text> = [],
  reasons: Map<Int, Text> = Map(),  // for each car's latest award, written just before it was made
}

// The cars that these dealers sold, and the days on which they had something to sell.
fn Model.sales_of(self, dealers: [month.Dealer]) -> (Int, Int) {
  days = dealers.sum(one => Int(@plan.period_days) - one.days_out_of_stock)
  (dealers.sum(one => Int(one.sold)), days)
}

// Cars sold in a span that every count of selling days divides: each dealer's, which is at most 12
// in these months, and their total.
fn Model.speed_of(self, dealers: [month.Dealer]) -> Int {
  (sold, days) = @sales_of(dealers)
  if days == 0 { 0 } else { sold * 27_720 * @sales_of(@plan.dealers).1 / days }
}

fn Model.gets_average(self, dealer: Int) -> Bool {
  own = @plan.dealers[dealer]
  match @sales_of([own]).1 {
    0 => true
    1..=6 if own.days_out_of_stock > 0 => @speed_of(@plan.dealers) > @speed_of([own])
    else => false
  }
}

// The dealers whose figures give the rate that this one is ranked by.
fn Model.rated_by(self, dealer: Int) -> [month.Dealer] {
  if @gets_average(dealer) { @plan.dealers } else { @plan.dealers[dealer..dealer + 1] }
}

fn Model.sales(self, dealer: Int) -> (Int, Int) { @sales_of(@rated_by(dealer)) }

fn Model.speed(self, dealer: Int) -> Int { @speed_of(@rated_by(dealer)) }

fn Model.cars_at(self, dealer: Int) -> Int {
  own = @plan.dealers[dealer]
  @cars.count(car => car?.dealer == dealer) + own.in_stock + own.in_transit
}

fn Model.place_in_line(self, dealer: Int, fewer: Int = 0) -> (F64, Int, Int, Int) {
  cars = @cars_at(dealer) - fewer
  supply = if cars == 0 { 0.0 } else { F64(cars) / F64(@speed(dealer)) }
  (supply, -@speed(dealer), cars, dealer)
}

fn Model.used(self, option: Str, cars: [Want?]) -> Int {
  cars.count(car => car is some(want) and @plan.factory.versions[want.version].has(option))
}

// The options of this version that these cars use up.
pub fn Model.lacking(self, version: Str, cars: [Want?]) -> List<Text> {
  @plan.factory.versions[version].filter(one => @used(one, cars) >= @plan.factory.limits[one])
}

pub fn Model.customers_cars(self) -> List<Want?> { @cars.filter(car => car?.is_order == true) }

fn Model.lacking_for(self, want: Want) -> List<Text> {
  if want.is_order {
    @lacking(want.version, @customers_cars())
  } else {
    @lacking(want.version, @cars)
  }
}

fn Model.can_have(self, want: Want) -> Bool {
  @lacking_for(want).is_empty()
    and if want.is_order {
      @customers_cars().size < @plan.factory.production
    } else {
      @car_for(want) is not none
    }
}

fn Model.open_wants(self) -> List<Want> {
  var open = List<Want>()
  for dealer, own in @plan.dealers {
    for position, order in own.orders {
      want = Want { dealer, is_order: true, position, version: order.version }
      if order.verified and not @cars.has(want) and not @cancelled.has(order.id) { open.push(want) }
    }

    for position, choice in own.choices {
      want = Want { dealer, is_order: false, position, version: choice.version }
      if @declines.any(past => past.dealer == dealer and past.version == want.version) { continue }
      if @cars.count(car => car == want) < choice.quantity { open.push(want) }
    }
  }

  open
}

fn Model.car_for(self, want: Want) -> Int? {
  List
    .filled_by(@plan.factory.production, car => Int(car))
    .filter(car => car >= @cars.size or @cars[car] is none)
    .filter(
      car => want.is_order
        or not @declines.any(past => past.car == car and past.dealer == want.dealer)
    )
    .min_by(car => @events.find_last_where(past => past.car == car) else (@events.size + car))
}

// The cars that have a dealer, each with its position.
pub fn Model.awards(self) -> List<(Int, Want)> {
  List.filled_by(@cars.size, at => Int(at)).filter_map(at => @cars[at].map(want => (at, want)))
}

pub fn Model.orders(self) -> List<Want> {
  var orders = List<Want>()
  for dealer, own in @plan.dealers {
    for position, order in own.orders {
      orders.push(Want { dealer, is_order: true, position, version: order.version })
    }
  }

  orders
}

pub fn Model.free(edit self, car: Int, words: Str) {
  @cars[car] = none
  @events.push(Event { car, words })
}

pub fn Model.decline(edit self, car: Int, want: Want) {
  @declines.push(Decline { car, dealer: want.dealer, version: want.version })
  @free(car, "declined by {@plan.dealers[want.dealer].name} as {want.version}")
}

fn Model.take_one_of(edit self, choices: [(Int, Want)], why: Str) {
  (car, want) = choices.max_by(((at, one)) => (@place_in_line(one.dealer, 1), one.position, at))
    else panic("some car is in the way")
  @free(car, "taken from {@plan.dealers[want.dealer].name} as {want.version} {why}")
}

pub fn Model.set_limit(edit self, option: Str, count: u32) {
  @plan.factory.limits[option] = count
  while @used(option, @cars) > count {
    having = @awards().filter(((_, want)) => @plan.factory.versions[want.version].has(option))
    showroom = having.filter(((_, want)) => not want.is_order)
    @take_one_of(if showroom.is_empty() { having } else { showroom }, "when {option} was cut")
  }
}

fn Model.take_one_for(edit self, order: Want, lacking: [Text]) {
  showroom = @awards().filter(((_, want)) => not want.is_order)
  helps = showroom.map(
    ((_, want)) => (
      lacking.count(option => @plan.factory.versions[want.version].has(option)),
      want.dealer == order.dealer,
    )
  )
  var best = List<(Int, Want)>()
  for at, award in showroom {
    if helps.max() == helps[at] { best.push(award) }
  }

  @take_one_of(best, "for order {@plan.dealers[order.dealer].orders[order.position].id}")
}

fn Model.make_room(edit self, order: Want) {
  while not @lacking(order.version, @cars).is_empty() or @car_for(order) is none {
    @take_one_for(order, @lacking(order.version, @cars))
  }
}

fn Model.over_limit(self, cars: [Want?]) -> List<Text> {
  @plan.factory.limits.keys().filter(one => @used(one, cars) > @plan.factory.limits[one])
}

// The model after an amendment, or none if customers' cars alone would then be over a limit.
pub fn Model.amended(self, order: Want, version: Str) -> Model? {
  var after = copy self
  after.plan.dealers[order.dealer].orders[order.position].version = version
  car = @cars.find(order) else return after
  if version == order.version { return after }

  id = @plan.dealers[order.dealer].orders[order.position].id
  after.cars[car] = Want { ..order, version }
  after.events.push(Event { car, words: "order {id} changed from {order.version} to {version}" })
  if not after.over_limit(after.customers_cars()).is_empty() { return none }
  while not after.over_limit(after.cars).is_empty() {
    after.take_one_for(order, after.over_limit(after.cars))
  }

  after
}

pub fn Model.award_all(edit self) {
  loop {
    possible = @open_wants().filter(want => @can_have(want))
    best = possible.min_by(want => (not want.is_order, @place_in_line(want.dealer), want.position))
      else return
    reason = @reason_for(best)
    if best.is_order { @make_room(best) }
    car = @car_for(best) else panic("a possible want has a car")
    @reasons[car] = reason
    if car == @cars.size { @cars.push(best) } else { @cars[car] = best }
  }
}

fn Model.days_of_supply(self, dealer: Int) -> Text {
  (sold, days) = @sales(dealer)
  if @cars_at(dealer) == 0 { return "0.0" }
  if sold == 0 { return "unlimited" }
  ((F64(10 * @cars_at(dealer) * days) / F64(sold)).round() / 10.0).to_fixed(1)
}

fn Model.reason_for(self, want: Want) -> Text {
  (sold, days) = @sales(want.dealer)
  var rate = "{sold} sold in {days.with_noun("day")}"
  if @gets_average(want.dealer) {
    rate = if sold == 0 { "no sales anywhere yet" } else { "the dealers' average of {rate}" }
  }

  var shortages = List<Text>()
  for other in @open_wants() {
    if other.dealer != want.dealer or other.is_order != want.is_order { continue }
    if other.position < want.position { shortages.push_unique(@lacking_for(other)[0]) }
  }

  cars = @cars_at(want.dealer).with_noun("car")
  supply = "lowest supply, {@days_of_supply(want.dealer)} days ({cars}, {rate})"
  if shortages.is_empty() { return supply }
  passed_over = if want.is_order { "an earlier order" } else { "a higher choice" }
  "{supply}; no {shortages.join(" or ")} left for {passed_over}"
}

fn Model.reason_to_wait(self, order: month.Order) -> Text {
  if not order.verified { return "not verified" }
  if @lacking(order.version, []).first() is some(option) {
    return "the factory has no {option} this month"
  }

  for_orders = @customers_cars()
  if @lacking(order.version, for_orders).first() is some(option) {
    return "no {option} left after other orders"
  }

  if for_orders.size < @plan.factory.production { panic("order {order.id} needn't wait") }
  if for_orders.is_empty() { return "the factory builds no cars this month" }
  "other orders took all the production"
}

fn Model.history_of(self, car: Int) -> List<Text> {
  @events.filter(past => past.car == car).map(past => past.words)
}

fn section(title: Str, headings: Str, rows: List<Text>) -> List<Text> {
  if rows.is_empty() { [] } else { [Text(""), title, headings] + rows }
}

fn Model.car_sections(self) -> List<Text> {
  var built = List<Text>(), declined = List<Text>(), freed = List<Text>()
  for at, car in @cars {
    history = @history_of(at)
    if car is some(want) {
      own = @plan.dealers[want.dealer]
      request = if want.is_order {
        "order {own.orders[want.position].id}"
      } else {
        "choice {want.position + 1}"
      }

      why = ([@reasons[at]] + history).join("; ")
      built.push("{at + 1} {own.name} {want.version} {request} {why}")
    } else if history[history.size - 1].starts_with("declined") {
      declined.push("{at + 1} {history.join("; ")}")
    } else {
      freed.push("{at + 1} {history.join("; ")}")
    }
  }

  section("Build list", "Car Dealer Version For Why", built)
    + section("Declined, and no other dealer can take them", "Car Why", declined)
    + section("Freed, and no dealer can take them", "Car Why", freed)
}

fn Model.dealer_sections(self) -> List<Text> {
  var waiting = List<Text>(), totals = List<Text>()
  for dealer, own in @plan.dealers {
    awards = @cars.filter_map(car => car).filter(want => want.dealer == dealer)
    for position, order in own.orders {
      if awards.any(want => want.is_order and want.position == position) { continue }
      if @cancelled.has(order.id) { continue }
      waiting.push("{order.id} {own.name} {order.version} {@reason_to_wait(order)}")
    }

    for_orders = awards.count(want => want.is_order)
    totals.push("{own.name} {for_orders} {awards.size - for_orders} {@days_of_supply(dealer)}")
  }

  section("Orders still waiting", "Order Dealer Version Why", waiting)
    + section("Dealers", "Dealer For orders For showroom Days of supply now", totals)
}

// The report's lines, with one space between columns.
pub fn Model.report_lines(self) -> List<Text> {
  awarded = @cars.count(car => car is not none)
  options = @plan.factory.limits.map((option, limit) => "{option} {@used(option, @cars)} {limit}")
  ["Awarded {awarded} of {Int(@plan.factory.production).with_noun("car")}."]
    + @car_sections()
    + @dealer_sections()
    + section("Scarce options", "Option Used Limit", options)
}

// A slow model of the rules, which counts everything afresh for each car and calls none of the
// library's code. The library has to agree with it on random months.
import random
import ./allocation { Allocation, allocate }
import ./month { Month }
import ./samples { dealer_named, factory, month_of, ordered, wants }

data Want { dealer: Int, is_order: Bool, position: Int, version: Text }
data Decline { car: Int, dealer: Int, version: Text }
data Model { plan: Month, cars: List<Want?> = [], declines: List<Decline> = [] }

// Cars sold in 27,720 days, which every count of selling days in these months divides.
fn Model.speed(self, dealer: Int) -> Int {
  own = @plan.dealers[dealer]
  counted: List<month.Dealer> = if own.days_out_of_stock < @plan.period_days {
    [own]
  } else {
    @plan.dealers
  }

  days = counted.sum(one => Int(@plan.period_days) - one.days_out_of_stock)
  if days == 0 { 0 } else { counted.sum(one => Int(one.sold)) * 27_720 / days }
}

fn Model.place_in_line(self, dealer: Int) -> (F64, Int, Int, Int) {
  own = @plan.dealers[dealer]
  cars = @cars.count(car => car?.dealer == dealer) + own.in_stock + own.in_transit
  supply = if cars == 0 { 0.0 } else { F64(cars) / F64(@speed(dealer)) }
  (supply, -@speed(dealer), cars, dealer)
}

fn Model.can_build(self, version: Str) -> Bool {
  versions = @plan.factory.versions
  versions[version].all(option => {
    used = @cars.count(car => car is some(want) and versions[want.version].has(option))
    used < @plan.factory.limits[option]
  })
}

fn Model.open_wants(self) -> List<Want> {
  var open = List<Want>()
  for dealer, own in @plan.dealers {
    for position, order in own.orders {
      want = Want { dealer, is_order: true, position, version: order.version }
      if order.verified and not @cars.has(want) { open.push(want) }
    }

    for position, choice in own.choices {
      want = Want { dealer, is_order: false, position, version: choice.version }
      if @declines.any(past => past.dealer == dealer and past.version == want.version) { continue }
      if @cars.count(car => car == want) < choice.quantity { open.push(want) }
    }
  }

  open
}

fn Model.car_for(self, dealer: Int) -> Int? {
  List
    .filled_by(@plan.factory.production, car => Int(car))
    .filter(car => car >= @cars.size or @cars[car] is none)
    .filter(car => not @declines.any(past => past.car == car and past.dealer == dealer))
    .min_by(car => @declines.find_last_where(past => past.car == car) else (@declines.size + car))
}

fn Model.award_all(edit self) {
  loop {
    possible =
      @open_wants().filter(want => @can_build(want.version) and @car_for(want.dealer) is not none)
    best = possible.min_by(want => (not want.is_order, @place_in_line(want.dealer), want.position))
      else return
    car = @car_for(best.dealer) else panic("a possible want has a car")
    if car == @cars.size { @cars.push(best) } else { @cars[car] = best }
  }
}

fn cars_of(real: Allocation) -> List<Want?> {
  real.list.cars.map(car => car.award.map(award => Want {
    dealer: award.request.dealer,
    is_order: award.request.purpose is :customer,
    position: award.request.position,
    version: award.version,
  }))
}

const version_names: List<Text> = ["Base", "Eco", "Sport", "Top"]

// The numbers are small, so that ties, empty lots and shortages are common.
fn random_month(edit rng: random.Rng) -> Month {
  plant = factory(u32(rng.below(20)), hybrid: u32(rng.below(6)), red: u32(rng.below(6)))
  var plan = Month { ..month_of(plant, []), period_days: 3 }
  for at in 0..1 + rng.below(4) {
    var dealer = dealer_named("{at}", days_out_of_stock: u16(rng.below(4)))
    dealer.sold = if dealer.days_out_of_stock == 3 { 0 } else { u32(rng.below(5)) }
    dealer.in_stock = u32(rng.below(3))
    dealer.in_transit = u32(rng.below(3))
    for order in 0..rng.below(4) {
      dealer.orders.push(ordered("{at}-{order}", version_names[rng.below(4)], rng.below(4) > 0))
    }

    for _ in 0..rng.below(5) {
      dealer.choices.push(wants(u32(rng.below(5)), version_names[rng.below(4)]))
    }

    plan.dealers.push(dealer)
  }

  plan
}

test "the library agrees with the model, before and after each decline" {
  var rng = random.new(1), declined = 0
  for _ in 0..2_000 {
    var model = Model { plan: random_month(edit rng) }
    var real = allocate(model.plan)
    model.award_all()
    expect cars_of(real) == model.cars

    for _ in 0..model.cars.size {
      car = rng.below(model.cars.size)
      want = model.cars[car] else continue
      if want.is_order { continue }
      real.decline(car + 1, "{want.dealer}")
      model.declines.push(Decline { car, dealer: want.dealer, version: want.version })
      model.cars[car] = none
      model.award_all()
      expect cars_of(real) == model.cars
      declined += 1
    }
  }

  expect declined > 2_000
}

// The cars that the factory is asked to build. Only this module can change the list, so its claims
// about production and options hold whoever decides the awards.
import ./month { Factory }
import ./supply { Standing }

pub type Purpose = customer | showroom

// One of a dealer's orders or showroom choices, by its position in the month's lists.
pub data Request { dealer: Size, purpose: Purpose, position: Size }

// Who gets a car, in what version, and why.
pub data Award {
  request: Request,
  version: Text,
  standing: Standing,          // the dealer's, just before this award
  shortages: List<Text> = [],  // used-up options that ruled out what the dealer listed higher
}

// What happened to an awarded car. An amended car stays with its order, and any other is taken
// back.
pub type Cause =
  | declined
  | cancelled       // the order that it filled was cancelled
  | order(Request)  // this order lacked room
  | cut(Text)       // this option's limit was cut
  | amended(Text)   // its order switched to this version

// One event in a car's history, with the request that the car filled and its version until then.
pub data Loss { request: Request, version: Text, cause: Cause }

// A place in the month's production. It takes the version of whoever is awarded it.
pub data Car {
  award: Award?,             // none if it was taken back, and nobody has taken it since
  history: List<Loss> = [],  // each decline, taking back or amendment, oldest first
}

// How many more cars may have an option.
data Left {
  now: u32,
  for_orders: u32,  // if every showroom car were taken back
}

pub type BuildList {
  pub readonly factory: Factory,
  pub readonly cars: List<Car> = [],

  // The rest is kept so that no award has to search the cars or their histories. The claims below
  // say how it agrees with them.
  options_left: Map<Text, Left>,
  customers_cars: Size = 0,
  awarded: Map<Request, Size> = Map(),
  returned: Deque<Size> = Deque(),  // the positions of the free cars, longest waiting first
  declined_cars: Set<(Size, Size)> = Set(),  // each a dealer and a car's position
}
  claim @cars.size <= @factory.production
  claim every option, limit in @factory.limits {
    @cars.count(car => has_option(@factory, car, option)) <= limit
  }
  // No car is awarded to the showroom of a dealer that has declined it.
  claim every car in @cars {
    if car.award is some(award) and award.request.purpose is :showroom {
      not was_declined_by(car, award.request.dealer)
    }
  }
  claim @factory.limits_every_option()
  claim every car in @cars {
    if car.award is some(award) { @factory.versions.has(award.version) }
  }
  // The running totals agree with the cars.
  claim every option, limit in @factory.limits {
    @options_left.get(option) is some(left)
      and left.now + @cars.count(car => has_option(@factory, car, option)) == limit
      and left.for_orders
          + @cars.count(car => is_for_customer(car) and has_option(@factory, car, option))
        == limit
  }
  claim @customers_cars == @cars.count(car => is_for_customer(car))
  claim every request: Request {
    (@awarded.get(request) else 0) == @cars.count(car => fills(car, request))
  }
  claim every option, _ in @options_left { @factory.limits.has(option) }
  claim every at in @returned { at < @cars.size and @cars[at].award is none }
  claim every at, car in @cars { car.award is not none or @returned.items().has(at) }
  claim every at: Size { @returned.items().count_of(at) <= 1 }
  claim every dealer: Size {
    every at: Size {
      @declined_cars.has((dealer, at)) == (at < @cars.size and was_declined_by(@cars[at], dealer))
    }
  }

pub spec fn BuildList.award_count(self) -> Int { @cars.count(car => car.award is not none) }

pub spec fn BuildList.used(self, option: Str) -> Int {
  @cars.count(car => has_option(@factory, car, option))
}

pub spec fn BuildList.used_by_orders(self, option: Str) -> Int {
  @cars.count(car => is_for_customer(car) and has_option(@factory, car, option))
}

// Every car counts against a showroom, but only customers' cars count against an order.
pub spec fn BuildList.used_against(self, purpose: Purpose, option: Str) -> Int {
  if purpose is :customer { @used_by_orders(option) } else { @used(option) }
}

// Whether the limits allow one more car of this version, for this purpose.
pub spec fn BuildList.can_build(self, version: Str, purpose: Purpose) -> Bool {
  every option, limit in @factory.limits {
    not needs_option(@factory, version, option) or @used_against(purpose, option) < limit
  }
}

// Whether the other customers' cars leave one of each of a version's options for this customer's.
pub spec fn BuildList.has_room_to_switch(self, car: Car, version: Str) -> Bool {
  every option, limit in @factory.limits {
    not needs_option(@factory, version, option)
      or @used_by_orders(option) - Int(has_option(@factory, car, option)) < limit
  }
}

// Whether this version has this option, and the other customers' cars leave none for this one.
pub spec fn BuildList.is_short_for(self, car: Car, version: Str, option: Str) -> Bool {
  needs_option(@factory, version, option)
    and @factory.limits.get(option) is some(limit)
    and @used_by_orders(option) - Int(has_option(@factory, car, option)) >= limit
}

// Whether this version has this option, and the cars that count for this purpose use it all.
pub spec fn BuildList.is_ruled_out_by(self, version: Str, purpose: Purpose, option: Str) -> Bool {
  needs_option(@factory, version, option)
    and @factory.limits.get(option) is some(limit)
    and @used_against(purpose, option) >= limit
}

// A showroom can have a free car that it hasn't declined, and an order any that isn't a customer's.
pub spec fn BuildList.has_car_for(self, dealer: Int, purpose: Purpose) -> Bool {
  match purpose {
    :customer => @cars.count(car => is_for_customer(car)) < @factory.production
    :showroom => @has_free_car_for(dealer, purpose)
  }
}

pub spec fn BuildList.has_free_car_for(self, dealer: Int, purpose: Purpose) -> Bool {
  @cars.size < @factory.production or any car in @cars { is_free_for(car, dealer, purpose) }
}

// Whether any car's history shows that this dealer declined this version.
pub spec fn BuildList.has_decline(self, dealer: Int, version: Str) -> Bool {
  opaque
  any car in @cars {
    any earlier in declines_of(car) {
      earlier.request.dealer == dealer and earlier.version == version
    }
  }
}

pub spec fn BuildList.has_declines_of(self, before: BuildList) -> Bool {
  every dealer: Int {
    every version: Text {
      @has_decline(dealer, version) == before.has_decline(dealer, version)
    }
  }
}

// Whether this list's totals are another's, plus this award.
pub spec fn BuildList.has_totals_of(self, other: BuildList, award: Award) -> Bool {
  is_order = award.request.purpose is :customer
  @award_count() == other.award_count() + 1
    and @cars.count(car => is_for_customer(car))
      == other.cars.count(car => is_for_customer(car)) + Int(is_order)
    and (every request: Request {
      @cars.count(car => fills(car, request))
        == other.cars.count(car => fills(car, request)) + Int(request == award.request)
    })
    and (every dealer: Int {
      @cars.count(car => goes_to(car, dealer))
        == other.cars.count(car => goes_to(car, dealer)) + Int(dealer == award.request.dealer)
    })
    and every option, _ in @factory.limits {
      @used(option) == other.used(option) + Int(needs_option(@factory, award.version, option))
        and @used_by_orders(option)
          == other.used_by_orders(option)
            + Int(is_order and needs_option(@factory, award.version, option))
    }
}

// Whether the declines on record are those from before, and that of this award.
pub spec fn BuildList.adds_decline_to(self, before: BuildList, award: Award) -> Bool {
  every dealer: Int {
    every version: Text {
      @has_decline(dealer, version)
        == (before.has_decline(dealer, version)
          or (dealer == award.request.dealer and version == award.version))
    }
  }
}

pub spec fn declines_of(car: Car) -> [Loss] { car.history.filter(loss => loss.cause is :declined) }

spec fn was_declined_by(car: Car, dealer: Int) -> Bool {
  any earlier in declines_of(car) { earlier.request.dealer == dealer }
}

// The event that this cause adds to the history of a car with this award.
pub spec fn loss_of(award: Award, cause: Cause) -> Loss {
  Loss { request: award.request, version: award.version, cause }
}

pub spec fn is_free_for(car: Car, dealer: Int, purpose: Purpose) -> Bool {
  car.award is none and (purpose is :customer or not was_declined_by(car, dealer))
}

pub spec fn is_for_customer(car: Car) -> Bool {
  car.award is some(award) and award.request.purpose is :customer
}

pub spec fn is_for_showroom(car: Car) -> Bool {
  car.award is some(award) and award.request.purpose is :showroom
}

pub spec fn goes_to(car: Car, dealer: Int) -> Bool {
  car.award is some(award) and award.request.dealer == dealer
}

pub spec fn fills(car: Car, request: Request) -> Bool {
  car.award is some(award) and award.request == request
}

pub spec fn needs_option(factory: Factory, version: Str, option: Str) -> Bool {
  factory.versions.get(version) is some(options) and options.has(option)
}

pub spec fn has_option(factory: Factory, car: Car, option: Str) -> Bool {
  car.award is some(award) and needs_option(factory, award.version, option)
}

pub fn BuildList.new(take factory: Factory) -> BuildList {
  proved require factory.limits_every_option()

  var options_left = Map<Text, Left>()
  for option, limit in factory.limits {
    options_left[option] = Left { now: limit, for_orders: limit }
  }

  BuildList { options_left, factory }
}

pub fn BuildList.awarded_for(self, request: Request) -> Size {
  claim result == @cars.count(car => fills(car, request))

  @awarded.get(request) else 0
}

// How many more cars may have this option.
pub fn BuildList.left_of(self, option: Str) -> u32 { @options_left[option].now }

// How many cars have this option.
pub fn BuildList.used_of(self, option: Str) -> u32 {
  claim result == @used(option)

  @factory.limits[option] - @left_of(option)
}

fn BuildList.is_used_up(self, option: Str, purpose: Purpose) -> Bool {
  match purpose {
    :customer => @options_left[option].for_orders == 0
    :showroom => @options_left[option].now == 0
  }
}

// The options that no award for this purpose can have.
pub fn BuildList.used_up_options(self, purpose: Purpose = :showroom) -> List<Text> {
  claim every option, limit in @factory.limits {
    result.has(option) == (@used_against(purpose, option) == limit)
  }

  claim every option in result { @factory.limits.has(option) }

  @options_left.keys().filter(option => @is_used_up(option, purpose))
}

// One of this version's options that has run out for this purpose, or none if there isn't one.
pub fn BuildList.shortage(self, version: Str, purpose: Purpose = :showroom) -> read Text? {
  proved require @factory.versions.has(version)
  claim (result is none) == @can_build(version, purpose)
  claim if result is some(option) { @is_ruled_out_by(version, purpose, option) }

  @factory.versions[version].first_where(option => @is_used_up(option, purpose))
}

// The options that would keep a customer's car from going from one version to another, even if
// showroom cars gave way. Each is named once, in the new version's order.
pub fn BuildList.shortages_to_switch(self, from: Str, to: Str) -> List<Text> {
  proved require @factory.versions.has(from) and @factory.versions.has(to)
  claim every option: Text {
    result.count_of(option)
      == Int(@is_ruled_out_by(to, :customer, option) and not needs_option(@factory, from, option))
  }

  kept = @factory.versions[from]
  needed = @factory.versions[to]
  var shortages = List<Text>()
  for at, option in needed {
    invariant every one: Text {
      shortages.count_of(one)
        == Int(needed[..at].has(one) and not kept.has(one) and @is_ruled_out_by(to, :customer, one))
    }

    if not kept.has(option) and @is_used_up(option, :customer) { shortages.push_unique(option) }
  }

  shortages
}

pub fn BuildList.has_free_car(self) -> Bool {
  claim result == (@cars.size < @factory.production or any car in @cars { car.award is none })

  not @returned.is_empty() or @cars.size < @factory.production
}

// Whether any car could go to this purpose. An order may have one that's a showroom's for now.
pub fn BuildList.has_cars_for(self, purpose: Purpose) -> Bool {
  claim result or every dealer: Int { not @has_car_for(dealer, purpose) }
  claim if purpose is :customer {
    result == (@cars.count(car => is_for_customer(car)) < @factory.production)
  }

  match purpose {
    :customer => @customers_cars < @factory.production
    :showroom => @has_free_car()
  }
}

// The position of the next car for this dealer: one that was taken back, or else a new one.
pub fn BuildList.free_car_for(self, dealer: Size, purpose: Purpose = :showroom) -> Size? {
  claim (result is not none) == @has_free_car_for(dealer, purpose)
  claim if result is some(at) {
    at < @factory.production
      and (at == @cars.size or (at < @cars.size and is_free_for(@cars[at], dealer, purpose)))
  }

  for place, at in @returned {
    invariant every earlier in @returned.items()[..place] {
      not is_free_for(@cars[earlier], dealer, purpose)
    }

    if purpose is :customer or not @declined_cars.has((dealer, at)) { return at }
  }

  if @cars.size < @factory.production { @cars.size } else { none }
}

// Awards the car that `free_car_for` named, or gives an amended order its own car back.
internal fn BuildList.assign(edit self, at: Size, take award: Award) {
  require at < @factory.production, at == @cars.size or @cars[at].award is none
  proved require @factory.versions.has(award.version) and @can_build(award.version, :showroom)
  proved require at == @cars.size
    or (at < @cars.size and is_free_for(@cars[at], award.request.dealer, award.request.purpose))

  claim identical(@factory, old @factory)
  claim @cars.size == max(old @cars.size, at + 1) and @cars[at].award == old award
  claim every other, car in old @cars { other == at or @cars[other] == car }
  claim @has_totals_of(old self, old award)

  claim every other, car in old @cars { @cars[other].history == car.history }
  claim at < old @cars.size or @cars[at].history.is_empty()
  claim @has_declines_of(old self)

  // An award never makes room for another.
  claim every version: Text {
    every purpose: Purpose {
      if @can_build(version, purpose) { (old self).can_build(version, purpose) }
    }
  }

  claim every dealer: Int {
    every purpose: Purpose {
      if @has_car_for(dealer, purpose) { (old self).has_car_for(dealer, purpose) }
    }
  }

  options = @factory.versions[award.version]
  is_order = award.request.purpose is :customer
  for option, edit left in @options_left {
    if not options.has(option) { continue }
    left.now -= 1
    if is_order { left.for_orders -= 1 }
  }

  if is_order { @customers_cars += 1 }
  @awarded.get_or_insert(award.request, 0) += 1
  if at == @cars.size {
    @cars.push(Car { award })
  } else {
    @cars[at].award = award
    leave_queue(edit @returned, at)
  }
}

// The car is nearly always at the front, so this is quick even when thousands are waiting.
fn leave_queue(edit queue: Deque<Size>, car: Size) {
  proved require queue.items().count_of(car) == 1
  claim every other: Size {
    queue.items().count_of(other)
      == if other == car { 0 } else { (old queue).items().count_of(other) }
  }

  for place in 0..queue.size {
    if queue[place] == car {
      queue.remove(place)
      return
    }
  }
}

// Takes back an awarded car, and releases its options.
internal fn BuildList.take_back(edit self, at: Size, take cause: Cause) {
  proved require at < @cars.size and @cars[at].award is not none
  claim identical(@factory, old @factory)
  claim @cars.size == old @cars.size and @cars[at].award is none
  claim (old @cars)[at].award is some(award)
    and @cars[at].history == (old @cars)[at].history + [loss_of(award, old cause)]
  claim every other, car in old @cars { other == at or @cars[other] == car }
  claim (old @cars)[at].award is some(award) and (old self).has_totals_of(self, award)
  claim if old cause is :declined {
    (old @cars)[at].award is some(award) and @adds_decline_to(old self, award)
  } else {
    @has_declines_of(old self)
  }

  award = @cars[at].award.take() else panic("only an awarded car is taken back")
  options = @factory.versions[award.version]
  is_order = award.request.purpose is :customer
  prove every option, left in @options_left {
    if options.has(option) {
      left.now < @factory.limits[option]
        and (not is_order or left.for_orders < @factory.limits[option])
    }
  }

  for option, edit left in @options_left {
    invariant every one, was in old @options_left {
      @options_left.get(one) is some(is_left)
        and is_left.now == was.now + Int(options.has(one) and not _rest.has(one))
        and is_left.for_orders
          == was.for_orders + Int(is_order and options.has(one) and not _rest.has(one))
    }

    if not options.has(option) { continue }
    left.now += 1
    if is_order { left.for_orders += 1 }
  }

  if is_order { @customers_cars -= 1 }
  @awarded[award.request] -= 1
  if cause is :declined { @declined_cars.add((award.request.dealer, at)) }
  @cars[at].history.push(Loss { request: award.request, version: award.version, cause })
  @returned.push_back(at)
}

// Raises or cuts an option's limit. Any cars that are over it have to be taken back first.
internal fn BuildList.set_limit(edit self, option: Str, count: u32) {
  proved require @factory.limits.has(option) and @used(option) <= count
  claim @cars == old @cars and @has_declines_of(old self)
  claim @factory.has_new_limit(old @factory, option, count)

  limit = @factory.limits[option]
  left = @options_left[option]
  @options_left[option] = Left {
    now: count - (limit - left.now),
    for_orders: count - (limit - left.for_orders),
  }

  @factory.limits[option] = count
}

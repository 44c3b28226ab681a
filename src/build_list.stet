// The cars that the factory is asked to build. Only this module can change the list, so its claims
// about production and options hold whoever decides the awards.
import ./month { Factory }
import ./supply { Standing }

pub type Purpose = customer | showroom

// One of a dealer's orders or showroom choices, by its position in the month's lists.
pub data Request { dealer: Size, purpose: Purpose, position: Size }

// Who gets a car, in what version, and why.
pub data Award {
  request: Request,
  version: Text,
  standing: Standing,          // the dealer's, just before this award
  shortages: List<Text> = [],  // used-up options that ruled out what the dealer listed higher
}

// Why a car was taken from a dealer.
pub type Cause = declined

// An award that a car once had, and why it ended.
pub data Loss { request: Request, version: Text, cause: Cause }

// A place in the month's production. It takes the version of whoever is awarded it.
pub data Car {
  award: Award?,               // none if it was taken back, and nobody has taken it since
  declined: List<Award> = [],  // the awards that were declined, oldest first
  history: List<Loss> = [],    // each time that it was declined or taken back, oldest first
}

pub fn Car.was_declined_by(self, dealer: Size) -> Bool {
  @declined.any(award => award.request.dealer == dealer)
}

pub type BuildList {
  pub readonly factory: Factory,
  pub readonly cars: List<Car> = [],
  options_left: Map<Text, u32>,
  awarded: Map<Request, Size> = Map(),
  // the positions of the cars with no award, longest waiting first
  returned: Deque<Size> = Deque(),
}
  claim @cars.size <= @factory.production
  claim every option, limit in @factory.limits {
    @cars.count(car => has_option(@factory, car, option)) <= limit
  }
  // No car is awarded to a dealer that has declined it.
  claim every car in @cars {
    if car.award is some(award) {
      every earlier in car.declined { earlier.request.dealer != award.request.dealer }
    }
  }
  claim @factory.limits_every_option()
  claim every car in @cars {
    if car.award is some(award) { @factory.versions.has(award.version) }
  }
  // The running totals agree with the cars.
  claim every option, limit in @factory.limits {
    @options_left.get(option) is some(left)
      and left + @cars.count(car => has_option(@factory, car, option)) == limit
  }
  claim every request: Request {
    (@awarded.get(request) else 0) == @cars.count(car => fills(car, request))
  }
  claim every option, _ in @options_left { @factory.limits.has(option) }
  claim every at in @returned { at < @cars.size and @cars[at].award is none }
  claim every at, car in @cars { car.award is not none or @returned.items().has(at) }
  claim every at: Size { @returned.items().count_of(at) <= 1 }

pub spec fn BuildList.award_count(self) -> Int { @cars.count(car => car.award is not none) }

// Whether the limits allow one more car of this version.
pub spec fn BuildList.can_build(self, version: Str) -> Bool {
  every option, limit in @factory.limits {
    not needs_option(@factory, version, option)
      or @cars.count(car => has_option(@factory, car, option)) < limit
  }
}

// Whether this version has this option, and the cars on the list have used it all.
pub spec fn BuildList.is_ruled_out_by(self, version: Str, option: Str) -> Bool {
  needs_option(@factory, version, option)
    and @factory.limits.get(option) is some(limit)
    and @cars.count(car => has_option(@factory, car, option)) >= limit
}

// Whether there's a free car that this dealer hasn't declined.
pub spec fn BuildList.has_car_for(self, dealer: Int) -> Bool {
  @cars.size < @factory.production or any car in @cars { is_free_for(car, dealer) }
}

// Whether any car's record shows that this dealer declined this version.
pub spec fn BuildList.has_decline(self, dealer: Int, version: Str) -> Bool {
  opaque
  any car in @cars {
    any earlier in car.declined {
      earlier.request.dealer == dealer and earlier.version == version
    }
  }
}

// Whether the declines on record are those from before, and that of this award.
pub spec fn BuildList.adds_decline_to(self, before: BuildList, award: Award) -> Bool {
  every dealer: Int {
    every version: Text {
      @has_decline(dealer, version)
        == (before.has_decline(dealer, version)
          or (dealer == award.request.dealer and version == award.version))
    }
  }
}

pub spec fn is_free_for(car: Car, dealer: Int) -> Bool {
  car.award is none and every earlier in car.declined { earlier.request.dealer != dealer }
}

pub spec fn fills(car: Car, request: Request) -> Bool {
  car.award is some(award) and award.request == request
}

pub spec fn needs_option(factory: Factory, version: Str, option: Str) -> Bool {
  factory.versions.get(version) is some(options) and options.has(option)
}

pub spec fn has_option(factory: Factory, car: Car, option: Str) -> Bool {
  car.award is some(award) and needs_option(factory, award.version, option)
}

pub fn BuildList.new(take factory: Factory) -> BuildList {
  proved require factory.limits_every_option()

  BuildList { options_left: factory.limits, factory }
}

pub fn BuildList.awarded_for(self, request: Request) -> Size {
  claim result == @cars.count(car => fills(car, request))

  @awarded.get(request) else 0
}

// How many more cars may have this option.
pub fn BuildList.left_of(self, option: Str) -> u32 { @options_left[option] }

pub fn BuildList.used_up_options(self) -> List<Text> {
  claim every option, limit in @factory.limits {
    result.has(option) == (@cars.count(car => has_option(@factory, car, option)) == limit)
  }

  @options_left.keys().filter(option => @left_of(option) == 0)
}

// One of this version's options that has run out, or none if the version can be built.
pub fn BuildList.shortage(self, version: Str) -> read Text? {
  proved require @factory.versions.has(version)
  claim (result is none) == @can_build(version)
  claim if result is some(option) { @is_ruled_out_by(version, option) }

  @factory.versions[version].first_where(option => @options_left[option] == 0)
}

pub fn BuildList.has_free_car(self) -> Bool {
  claim result or every dealer: Int { not @has_car_for(dealer) }

  not @returned.is_empty() or @cars.size < @factory.production
}

// The position of the next car for this dealer: one that others declined, or else a new one.
pub fn BuildList.free_car_for(self, dealer: Size) -> Size? {
  claim (result is not none) == @has_car_for(dealer)
  claim if result is some(at) {
    at < @factory.production
      and (at == @cars.size or (at < @cars.size and is_free_for(@cars[at], dealer)))
  }

  for at in @returned {
    if not @cars[at].was_declined_by(dealer) { return at }
  }

  if @cars.size < @factory.production { @cars.size } else { none }
}

// Awards the car that `free_car_for` named.
pub fn BuildList.assign(edit self, at: Size, take award: Award) {
  require at < @factory.production, at == @cars.size or @cars[at].award is none
  proved require @factory.versions.has(award.version) and @can_build(award.version)
  proved require at == @cars.size
    or (at < @cars.size and is_free_for(@cars[at], award.request.dealer))

  claim identical(@factory, old @factory)
  claim @cars.size == max(old @cars.size, at + 1) and @cars[at].award == old award
  claim every other, car in old @cars { other == at or @cars[other] == car }
  claim @award_count() == (old self).award_count() + 1

  claim every other, car in old @cars { @cars[other].declined == car.declined }
  claim at < old @cars.size or @cars[at].declined.is_empty()
  claim every dealer: Int {
    every version: Text {
      @has_decline(dealer, version) == (old self).has_decline(dealer, version)
    }
  }

  // An award never makes room for another.
  claim every version: Text {
    if @can_build(version) { (old self).can_build(version) }
  }

  claim every dealer: Int {
    if @has_car_for(dealer) { (old self).has_car_for(dealer) }
  }

  options = @factory.versions[award.version]
  for option, edit left in @options_left {
    if options.has(option) { left -= 1 }
  }

  @awarded.get_or_insert(award.request, 0) += 1
  if at == @cars.size {
    @cars.push(Car { award })
  } else {
    @cars[at].award = award
    leave_queue(edit @returned, at)
  }
}

// The car is nearly always at the front, so this is quick even when thousands are waiting.
fn leave_queue(edit queue: Deque<Size>, car: Size) {
  for place in 0..queue.size {
    if queue[place] == car {
      queue.remove(place)
      return
    }
  }
}

// Takes back an awarded car, and releases its options.
pub fn BuildList.take_back(edit self, at: Size, take cause: Cause) {
  proved require at < @cars.size and @cars[at].award is not none
  claim identical(@factory, old @factory)
  claim @cars.size == old @cars.size and @cars[at].award is none
  claim (old @cars)[at].award is some(award)
    and @cars[at].declined == (old @cars)[at].declined + [award]
    and @cars[at].history
      == (old @cars)[at].history
        + [Loss { request: award.request, version: award.version, cause: old cause }]
  claim every other, car in old @cars { other == at or @cars[other] == car }
  claim (old @cars)[at].award is some(award) and @adds_decline_to(old self, award)

  award = @cars[at].award.take() else panic("only an awarded car is taken back")
  options = @factory.versions[award.version]
  for option, edit left in @options_left {
    if options.has(option) { left += 1 }
  }

  @awarded[award.request] -= 1
  @cars[at].declined.push(award)
  @cars[at].history.push(Loss { request: award.request, version: award.version, cause })
  @returned.push_back(at)
}

// The terms that allocation's claims are written in. None of this runs.
part of allocation

spec fn has_same_rate(a: Standing, b: Standing) -> Bool {
  a.rate == b.rate and a.is_rate_average == b.is_rate_average
}

spec fn asked_quantity(dealers: [Dealer], request: Request) -> Int {
  dealer = dealers.get(request.dealer) else return 0
  match request.purpose {
    :customer => if dealer.orders.get(request.position) is some(order) and order.verified {
      1
    } else {
      0
    }
    :showroom => if dealer.choices.get(request.position) is some(choice) {
      choice.quantity
    } else {
      0
    }
  }
}

spec fn asked_version(dealers: [Dealer], request: Request) -> Text? {
  dealer = try dealers.get(request.dealer)
  match request.purpose {
    :customer => (try dealer.orders.get(request.position)).version
    :showroom => (try dealer.choices.get(request.position)).version
  }
}

// Whether a request is a showroom choice of the same dealer as this award, for the same version.
spec fn is_choice_of_same(dealers: [Dealer], request: Request, award: Award) -> Bool {
  request.purpose is :showroom
    and request.dealer == award.request.dealer
    and asked_version(dealers, request) == award.version
}

spec fn Allocation.wants_another(self, request: Request) -> Bool {
  @list.cars.count(car => fills(car, request)) < asked_quantity(@dealers, request)
    and not @withdrawn.has(request)
}

// Whether a request wants another car, of a version that the limits allow.
spec fn Allocation.can_fill(self, request: Request) -> Bool {
  @wants_another(request)
    and asked_version(@dealers, request) is some(version)
    and @list.can_build(version, request.purpose)
}

// Whether a request could be awarded a car right now.
spec fn Allocation.can_award(self, request: Request) -> Bool {
  @can_fill(request) and @list.has_car_for(request.dealer, request.purpose)
}

spec fn Allocation.has_served_all(self, purpose: Purpose) -> Bool {
  every request: Request { request.purpose != purpose or not @can_award(request) }
}

// Whether an award is the one to make next. It can be made and is truly explained, no needier
// dealer could have a car, and this one couldn't have anything higher on its list.
spec fn Allocation.is_due(self, award: Award) -> Bool {
  @can_award(award.request)
    and asked_version(@dealers, award.request) == award.version
    and @is_explained_truly(award)
    and every other: Request {
      if other.purpose == award.request.purpose and @can_award(other) {
        not supply.runs_out_sooner(@standings[other.dealer], @standings[award.request.dealer])
          and (other.dealer != award.request.dealer or other.position >= award.request.position)
      }
    }
}

// Whether this award has been made, and has made no room for another of its purpose.
spec fn Allocation.has_given(self, before: Allocation, award: Award) -> Bool {
  @only_serves(before)
    and (any car in @list.cars { car.award == award })
    and @room_for(award.request.purpose) == before.room_for(award.request.purpose) - 1
    and @keeps_shortages_of(before, award.request)
    and every request: Request {
      if request.purpose == award.request.purpose and @can_award(request) {
        before.can_award(request)
      }
    }
}

// Whether the line holds the present standing of every dealer that can take a car.
spec fn Allocation.is_lined_up(self, round: Round) -> Bool { @is_lined_up_but_for(round, none, []) }

// During a turn, one dealer is away from the line, and those that lost a car have yet to move up.
spec fn Allocation.is_lined_up_but_for(self, round: Round, away: Size?, losers: [Size]) -> Bool {
  (every standing in round.line.waiting() {
    standing.dealer != away
      and (@standings.get(standing.dealer) == standing or losers.has(standing.dealer))
  })
    and every request: Request {
      if request.purpose == round.purpose and @can_award(request) and request.dealer != away {
        round.line.waiting().has(@standings[request.dealer]) or losers.has(request.dealer)
      }
    }
}

// Whether an award's figures and shortages say how things stand right now.
spec fn Allocation.is_explained_truly(self, award: Award) -> Bool {
  @standings.get(award.request.dealer) == award.standing
    and @are_shortages_above(award.request, award.shortages)
}

// Each of these options rules out something that the dealer listed higher and still wants, and
// each such thing is ruled out by one of them.
spec fn Allocation.are_shortages_above(self, request: Request, shortages: [Text]) -> Bool {
  (every option in shortages {
    any higher: Request { is_above(higher, request) and @is_held_up_by(higher, option) }
  })
    and every higher: Request {
      if is_above(higher, request) and @wants_another(higher) {
        any option in shortages { @is_held_up_by(higher, option) }
      }
    }
}

spec fn Allocation.is_true_bookmark(self, dealer: Size, purpose: Purpose, mark: Bookmark) -> Bool {
  @are_shortages_above(Request { dealer, purpose, position: mark.position }, mark.shortages)
}

spec fn Allocation.has_true_bookmarks(self, round: Round) -> Bool {
  every dealer, bookmark in round.bookmarks { @is_true_bookmark(dealer, round.purpose, bookmark) }
}

// Whether every other request of the served one's purpose still wants what it did, and is still
// held up.
spec fn Allocation.keeps_shortages_of(self, before: Allocation, served: Request) -> Bool {
  every other: Request {
    other == served
      or other.purpose != served.purpose
      or (@wants_another(other) == before.wants_another(other) and every option: Text {
        if before.is_held_up_by(other, option) { @is_held_up_by(other, option) }
      })
  }
}

proof fn bookmarks_stay_true(before: Allocation, after: Allocation, served: Request) {
  require after.keeps_shortages_of(before, served)
  claim every request: Request {
    every shortages: List<Text> {
      if request.purpose == served.purpose
          and not is_above(served, request)
          and before.are_shortages_above(request, shortages) {
        after.are_shortages_above(request, shortages)
      }
    }
  }
}

spec fn is_above(a: Request, b: Request) -> Bool {
  a.dealer == b.dealer and a.purpose == b.purpose and a.position < b.position
}

spec fn Allocation.is_held_up_by(self, request: Request, option: Str) -> Bool {
  @wants_another(request)
    and asked_version(@dealers, request) is some(version)
    and @list.is_ruled_out_by(version, request.purpose, option)
}

// Whether customers' cars alone use up the production, or one of this version's options.
spec fn is_crowded_out_by_orders(list: BuildList, version: Str) -> Bool {
  opaque
  list.cars.count(car => is_for_customer(car)) >= list.factory.production
    or any option, limit in list.factory.limits {
      needs_option(list.factory, version, option) and list.used_by_orders(option) >= limit
    }
}

proof fn stays_crowded_out(before: BuildList, after: BuildList) {
  require identical(before.factory, after.factory)
  require before.cars.count(car => is_for_customer(car))
    <= after.cars.count(car => is_for_customer(car))
  require every option, _ in before.factory.limits {
    before.used_by_orders(option) <= after.used_by_orders(option)
  }

  claim every version: Text {
    if is_crowded_out_by_orders(before, version) { is_crowded_out_by_orders(after, version) }
  }
}

proof fn orders_were_served(allocation: Allocation) {
  require allocation.has_served_all(:customer)
  claim allocation.puts_orders_first()
}

// A verified order waits only if it wouldn't fit even with every showroom car removed.
pub spec fn Allocation.puts_orders_first(self) -> Bool {
  every request: Request {
    if request.purpose is :customer and @wants_another(request) {
      asked_version(@dealers, request) is some(version) and is_crowded_out_by_orders(@list, version)
    }
  }
}

// Whether this is what stands in an order's way, and would even with every showroom car removed.
// Other orders are only blamed if they took something.
spec fn is_real_reason(list: BuildList, order: Order, wait: Wait) -> Bool {
  order.verified == (wait is not :unverified) and match wait {
    :cancelled => false
    :unverified => true
    :option_unavailable(option) =>
      needs_option(list.factory, order.version, option) and list.factory.limits.get(option) == 0
    :orders_took_option(option) => needs_option(list.factory, order.version, option)
      and list.factory.limits.get(option) is some(limit)
      and 0 < limit <= list.used_by_orders(option)
    :no_production => list.factory.production == 0
    :orders_took_production =>
      0 < list.factory.production <= list.cars.count(car => is_for_customer(car))
  }
}

// Whether the factory could build one car of this version, if nobody else wanted anything.
spec fn could_be_built_alone(factory: Factory, version: Str) -> Bool {
  factory.production > 0 and every option, limit in factory.limits {
    limit > 0 or not needs_option(factory, version, option)
  }
}

spec fn Allocation.keeps_rates_of(self, before: Allocation) -> Bool {
  @standings.size == before.standings.size
    and every at, standing in before.standings { has_same_rate(@standings[at], standing) }
}

// Whether the selling rates, and the record of declines, are as they were.
spec fn Allocation.keeps_records_of(self, before: Allocation) -> Bool {
  @keeps_rates_of(before)
    and @list.cars.size >= before.list.cars.size
    and (every at, car in before.list.cars { declines_of(@list.cars[at]) == declines_of(car) })
    and (every at, car in @list.cars { at < before.list.cars.size or declines_of(car).is_empty() })
}

// Whether the factory, and what each dealer has asked for, are as they were.
spec fn Allocation.keeps_plan_of(self, before: Allocation) -> Bool {
  identical(@list.factory, before.list.factory)
    and @dealers == before.dealers
    and identical(@withdrawn, before.withdrawn)
    and @keeps_records_of(before)
}

// What any run of showroom awards preserves. They change no earlier award, decline or selling rate,
// nor what orders use. They never make room for another award, or put a showroom ahead of an order.
spec fn Allocation.only_adds_to(self, before: Allocation) -> Bool {
  @keeps_plan_of(before)
    and (every at, car in before.list.cars { car.award is none or @list.cars[at] == car })
    and (every option, _ in @list.factory.limits {
      @list.used_by_orders(option) == before.list.used_by_orders(option)
    })
    and (every request: Request { before.can_award(request) or not @can_award(request) })
    and (@puts_orders_first() or not before.puts_orders_first())
}

// Whether the latest thing that happened to a car is new, and is that an order needed its room.
spec fn was_taken_for_order(before: Car, after: Car) -> Bool {
  after.history.size > before.history.size
    and after.history[after.history.size - 1].cause is :order(_)
}

// Whether a car keeps its award, unless it was a showroom's and was taken for an order.
spec fn only_yields_to_orders(before: Car, after: Car) -> Bool {
  before.award is none
    or after == before
    or (is_for_showroom(before) and was_taken_for_order(before, after))
}

// Whether this order now asks for this version, and nothing else about any dealer has changed.
spec fn is_amended(before: [Dealer], after: [Dealer], order: Request, version: Str) -> Bool {
  before.get(order.dealer) is some(dealer)
    and dealer.orders.get(order.position) is some(was)
    and after.get(order.dealer) is some(now)
    and after == before.with_item_at(order.dealer, Dealer { ..dealer, orders: now.orders })
    and now.orders == dealer.orders.with_item_at(order.position, Order { ..was, version })
}

// Whether a car has the award that it had, but for its version, and its history has gained that.
spec fn was_switched(before: Car, after: Car, version: Str) -> Bool {
  before.award is some(award)
    and after.award == Award { ..award, version }
    and after.history == before.history + [loss_of(award, :amended(version))]
}

// What any run of awards preserves, including those that make room for themselves.
spec fn Allocation.only_serves(self, before: Allocation) -> Bool {
  @keeps_plan_of(before) and every at, car in before.list.cars {
    only_yields_to_orders(car, @list.cars[at])
      and (@list.cars[at].history == car.history or was_taken_for_order(car, @list.cars[at]))
  }
}

// Whether the list is as it has to be after any change.
spec fn Allocation.is_settled(self) -> Bool {
  @puts_orders_first() and every request: Request { not @can_award(request) }
}

// Whether an order could have a car but for the showrooms, and taking this one gives it something
// that it lacks: an option, or else a free car.
spec fn Allocation.is_in_way_of(self, car: Car, order: Request) -> Bool {
  is_for_showroom(car)
    and order.purpose is :customer
    and @can_award(order)
    and asked_version(@dealers, order) is some(version)
    and if @list.can_build(version, :showroom) {
      not @list.has_free_car_for(order.dealer, :customer)
    } else {
      any option, _ in @list.factory.limits {
        @list.is_ruled_out_by(version, :showroom, option) and has_option(@list.factory, car, option)
      }
    }
}

spec fn Allocation.may_take_back(self, car: Car, cause: Cause) -> Bool {
  match cause {
    :declined => is_for_showroom(car)
    :cancelled | :amended(_) => is_for_customer(car)
    :order(request) => @is_in_way_of(car, request)
    :cut(option) => has_option(@list.factory, car, option)
  }
}

// Whether every order has the car that it had, and customers' cars use what they did.
spec fn Allocation.keeps_customers_of(self, before: Allocation) -> Bool {
  @list.cars.count(car => is_for_customer(car))
      == before.list.cars.count(car => is_for_customer(car))
    and (every option, _ in @list.factory.limits {
      @list.used_by_orders(option) == before.list.used_by_orders(option)
    })
    and every request: Request {
      request.purpose is :showroom
        or @list.cars.count(car => fills(car, request))
          == before.list.cars.count(car => fills(car, request))
    }
}

spec fn Allocation.is_indexed_by(self, showrooms: Showrooms?) -> Bool {
  if showrooms is some(held) { held.matches(@list, @dealers.size) }
}

// How many more cars could be awarded for this purpose, at most.
spec fn Allocation.room_for(self, purpose: Purpose) -> Int {
  @list.factory.production
    - if purpose is :customer {
      @list.cars.count(car => is_for_customer(car))
    } else {
      @list.award_count()
    }
}

spec fn Allocation.has_order(self, id: Str) -> Bool {
  any dealer in @dealers {
    any order in dealer.orders { order.id == id }
  }
}

proof fn nothing_is_left_to_cut(list: BuildList, option: Str, purpose: Purpose) {
  require every at: Int { not recall.can_cut(list, at, option, purpose) }
  claim list.used_by_orders(option) == if purpose is :showroom { list.used(option) } else { 0 }
}

proof fn some_showroom_is_in_way(list: BuildList, version: Str, dealer: Int) {
  require list.can_build(version, :customer), list.has_car_for(dealer, :customer)
  require not list.can_build(version, :showroom) or not list.has_free_car_for(dealer, :customer)
  claim any car in list.cars { is_for_showroom(car) }

  if not list.cars.any(car => is_for_showroom(car)) {
    prove every option, _ in list.factory.limits {
      list.used(option) == list.used_by_orders(option)
    }
  }
}

// If an order lacks an option, then some showroom car has it, so the best match has one too.
proof fn best_match_is_in_way(allocation: Allocation, award: Award, lacking: [Text], best: Car) {
  spec list = allocation.list

  require award.request.purpose is :customer,
    allocation.can_award(award.request),
    is_for_showroom(best)
  require asked_version(allocation.dealers, award.request) == award.version
  require not list.can_build(award.version, :showroom)
    or not list.has_free_car_for(award.request.dealer, :customer)
  require every option in lacking { list.is_ruled_out_by(award.version, :showroom, option) }
  require lacking.size > 0 or list.can_build(award.version, :showroom)
  require every car in list.cars {
    if is_for_showroom(car) {
      lacking.count(option => has_option(list.factory, car, option))
        <= lacking.count(option => has_option(list.factory, best, option))
    }
  }

  claim allocation.is_in_way_of(best, award.request)

  if lacking.first() is some(first) {
    prove list.used_by_orders(first) < list.used(first)
    prove any car in list.cars {
      is_for_showroom(car) and has_option(list.factory, car, first)
    }

    prove lacking.count(option => has_option(list.factory, best, option)) > 0
  }
}

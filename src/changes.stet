// Changes to a list that's already out. Each is checked before anything is edited.
part of allocation

// Adds a verified order to the end of a dealer's list, and serves it if it can be built.
pub fn Allocation.add_order(edit self, dealer_name: Str, id: Str, version: Str) fails Refusal {
  claim never panics
  claim terminates
  claim never uses BuildList.assign except [Allocation.give]
  claim never uses BuildList.take_back except [Allocation.take_back]
  claim if fails {
    identical(self, old self)
  } else {
    @is_settled() and @keeps_records_of(old self)
  }

  claim succeeds
    == (id != ""
      and not (old self).has_order(id)
      and (old @list.factory).versions.has(version)
      and any dealer in old @dealers { dealer.name == dealer_name })
  claim identical(@list.factory, old @list.factory) and identical(@withdrawn, old @withdrawn)
  claim if succeeds {
    any at, dealer in old @dealers {
      dealer.name == dealer_name
        and @dealers
          == (old @dealers).with_item_at(at, Dealer { ..dealer, orders: @dealers[at].orders })
        and @dealers[at].orders == dealer.orders + [Order { id, version, verified: true }]
    }
  }

  claim every at, car in old @list.cars { only_yields_to_orders(car, @list.cars[at]) }

  dealer = @dealers.find_where(one => one.name == dealer_name) else fail Refusal.no_such_dealer
  if id.is_empty() { fail Refusal.empty_id }
  if @find_order(id) is not none { fail Refusal.id_was_used }
  if not @list.factory.versions.has(version) { fail Refusal.no_such_version }

  @wanted.add(version)
  @dealers[dealer].orders.push(Order { id, version, verified: true })
  @settle()
}

// Verifies an order, which keeps its place on its dealer's list, and serves it if it can be built.
pub fn Allocation.verify(edit self, id: Str) fails Refusal {
  claim never panics
  claim terminates
  claim never uses BuildList.assign except [Allocation.give]
  claim never uses BuildList.take_back except [Allocation.take_back]
  claim if fails {
    identical(self, old self)
  } else {
    @is_settled() and @keeps_records_of(old self)
  }

  claim succeeds
    == ((old self).find_order(id) is some(order)
      and not (old @withdrawn).has(order)
      and asked_quantity(old @dealers, order) == 0)
  claim identical(@list.factory, old @list.factory) and identical(@withdrawn, old @withdrawn)
  claim if succeeds {
    (old self).find_order(id) is some(order) and every request: Request {
      asked_version(@dealers, request) == asked_version(old @dealers, request)
        and asked_quantity(@dealers, request)
          == if request == order { 1 } else { asked_quantity(old @dealers, request) }
    }
  }

  claim every at, car in old @list.cars { only_yields_to_orders(car, @list.cars[at]) }

  order = @find_order(id) else fail Refusal.no_such_order
  if @withdrawn.has(order) { fail Refusal.order_cancelled }
  if @dealers[order.dealer].orders[order.position].verified { fail Refusal.already_verified }

  @dealers[order.dealer].orders[order.position].verified = true
  @settle()
}

// Drops an order, and offers any car that it had to other orders, and then to showrooms.
pub fn Allocation.cancel(edit self, id: Str) fails Refusal {
  claim never panics
  claim terminates
  claim never uses BuildList.assign except [Allocation.give]
  claim never uses BuildList.take_back except [Allocation.take_back]
  claim if fails {
    identical(self, old self)
  } else {
    @is_settled() and @keeps_records_of(old self)
  }

  claim succeeds == ((old self).find_order(id) is some(order) and not (old @withdrawn).has(order))
  claim identical(@list.factory, old @list.factory) and @dealers == old @dealers
  claim if succeeds {
    (old self).find_order(id) is some(order)
      and (every request: Request {
        @withdrawn.has(request) == ((old @withdrawn).has(request) or request == order)
      })
      and every at, car in old @list.cars {
        fills(car, order) or only_yields_to_orders(car, @list.cars[at])
      }
  }

  order = @find_order(id) else fail Refusal.no_such_order
  if @withdrawn.has(order) { fail Refusal.order_cancelled }

  if @find_car(order) is some(at) { _ = @take_back(at, :cancelled) }
  @withdrawn.add(order)
  @settle()
}

// Switches an order to another version. It keeps its place on its dealer's list, and any car that
// it has. That's refused if the car would need an option that other customers' cars use up.
pub fn Allocation.amend(edit self, id: Str, version: Str) fails Refusal {
  claim never panics
  claim terminates
  claim never uses BuildList.assign except [Allocation.give, Allocation.switch_car]
  claim never uses BuildList.take_back except [Allocation.take_back]
  claim if fails
      or ((old self).find_order(id) is some(order)
        and asked_version(old @dealers, order) == version) {
    identical(self, old self)
  } else {
    @is_settled() and @keeps_records_of(old self)
  }

  claim succeeds
    == ((old self).find_order(id) is some(order)
      and not (old @withdrawn).has(order)
      and (old @list.factory).versions.has(version)
      and every car in old @list.cars {
        if fills(car, order) { (old @list).has_room_to_switch(car, version) }
      })

  // The refusal names each option that's short, once, and no other.
  claim if fails :option_used_up(options) {
    @find_order(id) is some(order) and @find_car(order) is some(at) and every option: Text {
      options.count_of(option) == Int(@list.is_short_for(@list.cars[at], version, option))
    }
  }

  claim identical(@list.factory, old @list.factory) and identical(@withdrawn, old @withdrawn)
  claim if succeeds {
    (old self).find_order(id) is some(order)
      and is_amended(old @dealers, @dealers, order, version)
      and every at, car in old @list.cars {
        if not fills(car, order) {
          only_yields_to_orders(car, @list.cars[at])
        } else {
          car.award?.version == version or was_switched(car, @list.cars[at], version)
        }
      }
  }

  // Whatever is asked for, no customer loses a car, and nobody else's changes at all.
  claim every at, car in old @list.cars {
    if car.award is some(award) and award.request.purpose is :customer {
      fills(@list.cars[at], award.request)
        and (@list.cars[at] == car or (old self).find_order(id) == award.request)
    }
  }

  order = @find_order(id) else fail Refusal.no_such_order
  if @withdrawn.has(order) { fail Refusal.order_cancelled }
  if not @list.factory.versions.has(version) { fail Refusal.no_such_version }
  if @version_of(order) == version { return }

  if @find_car(order) is some(at) {
    if not @list.can_switch(@version_of(order), version) {
      fail Refusal.option_used_up(@list.shortages_to_switch(@version_of(order), version))
    }

    @switch_car(at, version)
  } else {
    @wanted.add(version)
    @dealers[order.dealer].orders[order.position].version = version
  }

  @settle()
}

// Changes the version of a customer's car and of its order, and takes back any showroom cars that
// are in the way. The car is freed first, so that its own options don't count against it.
fn Allocation.switch_car(edit self, at: Size, version: Str) {
  proved require at < @list.cars.size and is_for_customer(@list.cars[at])
  proved require @list.factory.versions.has(version)
    and @list.has_room_to_switch(@list.cars[at], version)
  claim identical(@list.factory, old @list.factory) and identical(@withdrawn, old @withdrawn)
  claim @keeps_records_of(old self)
  claim (old @list.cars)[at].award is some(award)
    and is_amended(old @dealers, @dealers, award.request, version)
  claim was_switched((old @list.cars)[at], @list.cars[at], version)
  claim every other, car in old @list.cars {
    other == at or only_yields_to_orders(car, @list.cars[other])
  }

  before = @list.cars[at].award else panic("only an awarded car is switched")
  award = Award { ..before, version }
  dealer = @take_back(at, :amended(version))
  @wanted.add(version)
  @dealers[dealer].orders[award.request.position].version = version

  var showrooms: Showrooms? = none
  _ = @make_room(award, edit showrooms)
  @list.assign(at, award)
  @standings[dealer].cars += 1
}

// Raises or cuts an option's limit. A cut takes back showrooms' cars before any customer's.
pub fn Allocation.set_limit(edit self, option: Str, count: u32) fails Refusal {
  claim never panics
  claim terminates
  claim never uses BuildList.assign except [Allocation.give]
  claim never uses BuildList.take_back except [Allocation.take_back]
  claim if fails {
    identical(self, old self)
  } else {
    @is_settled() and @keeps_records_of(old self)
  }

  claim succeeds == (old @list.factory).limits.has(option)
  claim if succeeds {
    @list.factory.has_new_limit(old @list.factory, option, count)
  }

  claim @dealers == old @dealers and identical(@withdrawn, old @withdrawn)

  // A cut takes a customer's car only if customers' cars alone are over the new limit.
  claim every at, car in old @list.cars {
    only_yields_to_orders(car, @list.cars[at])
      or (has_option(old @list.factory, car, option)
        and car.award is some(award)
        and (old @list).used_against(award.request.purpose, option) > count)
  }

  // It takes no more cars than it has to.
  claim before BuildList.set_limit(list, _, _) {
    list.used(option) == min((old @list).used(option), count)
      and list.used_by_orders(option) == min((old @list).used_by_orders(option), count)
  }

  if not @list.factory.limits.has(option) { fail Refusal.no_such_option }

  @cut(option, count, :showroom)
  @cut(option, count, :customer)
  @list.set_limit(option, count)
  @settle()
}

// Takes back this purpose's cars with an option, until only `count` cars have it or none is left.
fn Allocation.cut(edit self, option: Str, count: u32, purpose: Purpose) {
  proved require @list.factory.limits.has(option)
  proved require purpose is :showroom
    or @list.used(option) <= count
    or @list.used(option) == @list.used_by_orders(option)
  claim @keeps_plan_of(old self)
  claim if purpose is :showroom {
    @list.used_by_orders(option) == (old @list).used_by_orders(option)
      and @list.used(option)
        == max(min((old @list).used(option), count), @list.used_by_orders(option))
  } else {
    @list.used(option) == min((old @list).used(option), count)
      and @list.used_by_orders(option) == min((old @list).used_by_orders(option), count)
  }

  claim every at, car in old @list.cars {
    @list.cars[at] == car
      or (recall.can_cut(old @list, at, option, purpose) and (old @list).used(option) > count)
  }

  if @list.used_of(option) <= count { return }
  var cars = Cut(@list, @standings, option, purpose)
  while @list.used_of(option) > count {
    decreases @list.award_count()
    invariant @list.factory.limits.has(option)
    invariant cars.matches(@list, option, purpose)
    invariant @list.used(option) >= count
    invariant if purpose is :showroom {
      @list.used_by_orders(option) == (old @list).used_by_orders(option)
    } else {
      @list.used(option) == @list.used_by_orders(option)
    }

    invariant @keeps_plan_of(old self)
    invariant every at, car in old @list.cars {
      @list.cars[at] == car or recall.can_cut(old @list, at, option, purpose)
    }

    at = cars.take_next() else return
    _ = @take_back(at, :cut(option))
  }
}

fn Allocation.find_order(self, id: Str) -> Request? {
  claim (result is not none) == @has_order(id)
  claim if result is some(order) {
    order.purpose is :customer
      and order.dealer < @dealers.size
      and @dealers[order.dealer].orders.get(order.position)?.id == id
  }

  for dealer, one in @dealers {
    if one.orders.find_where(order => order.id == id) is some(position) {
      return Request { dealer, purpose: :customer, position }
    }
  }

  none
}

// The position of an order's car, if it has one.
fn Allocation.find_car(self, order: Request) -> Size? {
  claim if result is some(at) { at < @list.cars.size and fills(@list.cars[at], order) }
  claim if order.purpose is :customer {
    every at, car in @list.cars {
      if fills(car, order) { result == at }
    }
  }

  @list.cars.find_where(car => car.award?.request == order)
}

// Takes back showroom cars until an order has its options and a free car. It returns the dealers
// that lost one. `showrooms` is filled in when it's first needed.
fn Allocation.make_room(edit self, award: Award, edit showrooms: Showrooms?) -> List<Size> {
  proved require award.request.purpose is :customer and @can_award(award.request)
  proved require asked_version(@dealers, award.request) == award.version
    and @is_indexed_by(showrooms)
  claim @list.can_build(award.version, :showroom)
    and @list.has_free_car_for(award.request.dealer, :customer)
  claim @only_serves(old self) and @keeps_customers_of(old self) and @is_indexed_by(showrooms)
  claim every at, car in old @list.cars { is_for_showroom(car) or @list.cars[at] == car }
  claim every loser in result { loser < @dealers.size }
  claim every dealer, standing in old @standings {
    result.has(dealer) or @standings[dealer] == standing
  }

  var losers = List<Size>()
  while @list.shortage(award.version, :showroom) is not none or not @list.has_free_car() {
    decreases @list.award_count()
    invariant @only_serves(old self) and @keeps_customers_of(old self) and @is_indexed_by(showrooms)
    invariant every at, car in old @list.cars { is_for_showroom(car) or @list.cars[at] == car }
    invariant every loser in losers { loser < @dealers.size }
    invariant every dealer, standing in old @standings {
      losers.has(dealer) or @standings[dealer] == standing
    }

    options = @list.factory.versions[award.version]
    lacking = @list.used_up_options(:showroom).filter(option => options.has(option))
    proof some_showroom_is_in_way(@list, award.version, award.request.dealer)
    var held = showrooms.take() else Showrooms(@list, @dealers.size)
    at = held.take_for_order(@list, @standings, award.request.dealer, lacking)
      else panic("a showroom car is in the way")
    showrooms = held
    proof best_match_is_in_way(self, award, lacking, @list.cars[at])
    losers.push(@take_back(at, :order(award.request)))
  }

  losers
}

// Takes back a car, and returns the dealer that had it. A decline also closes that dealer's choices
// of the car's version.
fn Allocation.take_back(edit self, at: Size, take cause: Cause) -> Size {
  proved require at < @list.cars.size and @may_take_back(@list.cars[at], cause)
  claim identical(@list.factory, old @list.factory) and @dealers == old @dealers
  claim @keeps_rates_of(old self) and @list.cars.size == old @list.cars.size
  claim if old cause is :declined {
    (old @list.cars)[at].award is some(award) and every request: Request {
      @withdrawn.has(request)
        == ((old @withdrawn).has(request) or is_choice_of_same(@dealers, request, award))
    }
  } else {
    @keeps_plan_of(old self)
  }

  claim every other, car in old @list.cars { other == at or @list.cars[other] == car }
  claim @list.cars[at].award is none
    and (old @list.cars)[at].award is some(award)
    and @list.cars[at].history == (old @list.cars)[at].history + [loss_of(award, old cause)]
  claim (old @list.cars)[at].award is some(award)
    and (old @list).has_totals_of(@list, award)
    and result == award.request.dealer
  claim result < @dealers.size and every dealer, standing in old @standings {
    dealer == result or @standings[dealer] == standing
  }

  award = @list.cars[at].award else panic("only an awarded car is taken back")
  dealer = award.request.dealer
  if cause is :declined { close_choices(edit @withdrawn, @dealers, award) }
  @list.take_back(at, cause)
  @standings[dealer].cars -= 1
  dealer
}

// Closes each of the award's dealer's choices that names its version.
fn close_choices(edit withdrawn: Set<Request>, dealers: [Dealer], award: Award) {
  proved require award.request.dealer < dealers.size
  claim every request: Request {
    withdrawn.has(request)
      == ((old withdrawn).has(request) or is_choice_of_same(dealers, request, award))
  }

  dealer = award.request.dealer
  for position, choice in dealers[dealer].choices {
    invariant every request: Request {
      withdrawn.has(request)
        == ((old withdrawn).has(request)
          or (is_choice_of_same(dealers, request, award) and request.position < position))
    }

    if choice.version == award.version {
      withdrawn.add(Request { dealer, purpose: :showroom, position })
    }
  }
}

// Changes to a list that's already out. Each is checked before anything is edited. The claims that
// they share are below `Allocation`, and at the end of new_cars.stet.
part of allocation

// Why a decline or another change can't be made. In a string, it also names what it holds.
pub table Refusal              | message: Str {
  no_such_car                  | "it isn't on the build list"
  not_theirs                   | "it isn't awarded to that dealer"
  customers_car                | "it fills a customer's order"
  other_version(present: Text) | "the car is now another version"
  no_such_dealer               | "no dealer has that name"
  no_such_version              | "the factory has no such version"
  empty_id                     | "an order's id can't be empty"
  id_was_used                  | "that order id has already been used"
  no_such_option               | "the factory has no such option"
  no_such_order                | "no order has that id"
  already_verified             | "the order is already verified"
  order_cancelled              | "the order was cancelled"
  option_used_up(List<Text>)   | "its car would go over an option's limit, even with no showroom cars"
}

Refusal is Shown {
  fn text(self) -> Text {
    match self {
      :other_version(present) => "the car's version is now {present}"
      :option_used_up(options) =>
        "its car would go over the limit for {options.join(" and ")}, even with no showroom cars"
      else => @message
    }
  }
}

// Takes back a showroom car, by its number from 1, and offers it to the other dealers. Its dealer
// is offered no more of that version this month. If it names a version, the car has to match.
pub fn Allocation.decline(edit self, car_number: Int, dealer_name: Str, version: Str? = none)
    fails Refusal {
  claim never panics
  claim terminates
  claim @dealers == old @dealers and @keeps_rates_of(old self)

  // A dealer can decline any showroom car of its own that's of the version it means, and no other.
  claim succeeds
    == (1 <= car_number <= old @list.cars.size
      and (old @list.cars)[car_number - 1].award is some(award)
      and award.request.purpose is :showroom
      and @dealers[award.request.dealer].name == dealer_name
      and (version is none or version == award.version))
  claim if fails :other_version(present) {
    @list.cars.get(car_number - 1)?.award?.version == present
  }

  // The car remembers the decline, and is left over only if no showroom can take it.
  claim if succeeds {
    (old @list.cars)[car_number - 1].award is some(award)
      and declines_of(@list.cars[car_number - 1])
        == declines_of((old @list.cars)[car_number - 1]) + [loss_of(award, :declined)]
  }

  claim if succeeds { @has_served_all(:showroom) }

  // It closes this dealer's choices of this version, and nothing else.
  claim if succeeds {
    (old @list.cars)[car_number - 1].award is some(award) and every request: Request {
      @withdrawn.has(request)
        == ((old @withdrawn).has(request) or is_choice_of_same(@dealers, request, award))
    }
  }

  // No other car is marked as declined, which would keep it from a dealer.
  claim every at, car in @list.cars {
    at == car_number - 1
      or if (old @list.cars).get(at) is some(before) {
        declines_of(car) == declines_of(before)
      } else {
        declines_of(car).is_empty()
      }
  }

  // Every other award stands.
  claim @list.cars.size >= old @list.cars.size and every at, car in old @list.cars {
    at == car_number - 1 or car.award is none or @list.cars[at] == car
  }

  if not 1 <= car_number <= @list.cars.size { fail Refusal.no_such_car }
  award = @list.cars[car_number - 1].award else fail Refusal.not_theirs
  if @dealers[award.request.dealer].name != dealer_name { fail Refusal.not_theirs }
  if award.request.purpose is :customer { fail Refusal.customers_car }
  if version is some(meant) and meant != award.version { fail Refusal.other_version(award.version) }

  _ = @take_back(car_number - 1, :declined)
  proof stays_crowded_out(old @list, @list)

  // An order that's still waiting didn't fit before any showroom had a car, so it won't fit now.
  @stock_showrooms()
}

// Adds a verified order to the end of a dealer's list, and serves it if it can be built.
pub fn Allocation.add_order(edit self, dealer_name: Str, id: Str, version: Str) fails Refusal {
  claim never panics
  claim terminates
  claim succeeds
    == (id != ""
      and not (old self).has_order(id)
      and (old @list.factory).versions.has(version)
      and any dealer in old @dealers { dealer.name == dealer_name })
  claim if succeeds {
    any at, dealer in old @dealers {
      dealer.name == dealer_name
        and @dealers
          == (old @dealers).with_item_at(at, Dealer { ..dealer, orders: @dealers[at].orders })
        and @dealers[at].orders == dealer.orders + [Order { id, version, verified: true }]
    }
  }

  claim every at, car in old @list.cars { only_yields_to_orders(car, @list.cars[at]) }

  dealer = @dealers.find_where(one => one.name == dealer_name) else fail Refusal.no_such_dealer
  if id.is_empty() { fail Refusal.empty_id }
  if @find_order(id) is not none { fail Refusal.id_was_used }
  if not @list.factory.versions.has(version) { fail Refusal.no_such_version }

  @wanted.add(version)
  @dealers[dealer].orders.push(Order { id, version, verified: true })
  @settle()
}

// Verifies an order, which keeps its place on its dealer's list, and serves it if it can be built.
pub fn Allocation.verify(edit self, id: Str) fails Refusal {
  claim never panics
  claim terminates
  claim succeeds
    == ((old self).find_order(id) is some(order)
      and not (old @withdrawn).has(order)
      and asked_quantity(old @dealers, order) == 0)
  claim if succeeds {
    (old self).find_order(id) is some(order) and every request: Request {
      asked_version(@dealers, request) == asked_version(old @dealers, request)
        and asked_quantity(@dealers, request)
          == if request == order { 1 } else { asked_quantity(old @dealers, request) }
    }
  }

  claim every at, car in old @list.cars { only_yields_to_orders(car, @list.cars[at]) }

  order = @order_to_change(id)
  if @dealers[order.dealer].orders[order.position].verified { fail Refusal.already_verified }

  @dealers[order.dealer].orders[order.position].verified = true
  @settle()
}

// Drops an order, and offers any car that it had to other orders, and then to showrooms.
pub fn Allocation.cancel(edit self, id: Str) fails Refusal {
  claim never panics
  claim terminates
  claim succeeds == ((old self).find_order(id) is some(order) and not (old @withdrawn).has(order))
  claim @dealers == old @dealers
  claim if succeeds {
    (old self).find_order(id) is some(order)
      and (every request: Request {
        @withdrawn.has(request) == ((old @withdrawn).has(request) or request == order)
      })
      and every at, car in old @list.cars {
        fills(car, order) or only_yields_to_orders(car, @list.cars[at])
      }
  }

  order = @order_to_change(id)
  if @find_car(order) is some(at) { _ = @take_back(at, :cancelled) }
  @withdrawn.add(order)
  @settle()
}

// Switches an order to another version. It keeps its place on its dealer's list, and any car that
// it has. That's refused if the car would need an option that other customers' cars use up.
pub fn Allocation.amend(edit self, id: Str, version: Str) fails Refusal {
  claim never panics
  claim terminates

  // Amending an order to the version that it has changes nothing, so there's nothing to settle.
  claim if (old self).find_order(id) is some(order)
      and asked_version(old @dealers, order) == version {
    identical(self, old self)
  } else {
    fails or @is_settled()
  }

  claim succeeds
    == ((old self).find_order(id) is some(order)
      and not (old @withdrawn).has(order)
      and (old @list.factory).versions.has(version)
      and every car in old @list.cars {
        if fills(car, order) { (old @list).has_room_to_switch(car, version) }
      })

  // The refusal names each option that's short, once, and no other.
  claim if fails :option_used_up(options) {
    @find_order(id) is some(order) and @find_car(order) is some(at) and every option: Text {
      options.count_of(option) == Int(@list.is_short_for(@list.cars[at], version, option))
    }
  }

  claim if succeeds {
    (old self).find_order(id) is some(order)
      and is_amended(old @dealers, @dealers, order, version)
      and every at, car in old @list.cars {
        if not fills(car, order) {
          only_yields_to_orders(car, @list.cars[at])
        } else {
          car.award?.version == version or was_switched(car, @list.cars[at], version)
        }
      }
  }

  // Whatever is asked for, no customer loses a car, and nobody else's changes at all.
  claim every at, car in old @list.cars {
    if car.award is some(award) and award.request.purpose is :customer {
      fills(@list.cars[at], award.request)
        and (@list.cars[at] == car or (old self).find_order(id) == award.request)
    }
  }

  order = @order_to_change(id)
  if not @list.factory.versions.has(version) { fail Refusal.no_such_version }
  if @version_of(order) == version { return }

  if @find_car(order) is some(at) {
    shortages = @list.shortages_to_switch(@version_of(order), version)
    prove if shortages.first() is some(option) {
      @list.is_short_for(@list.cars[at], version, option)
    }

    if not shortages.is_empty() { fail Refusal.option_used_up(shortages) }
    @switch_car(at, version)
  } else {
    @wanted.add(version)
    @dealers[order.dealer].orders[order.position].version = version
  }

  @settle()
}

// Changes the version of a customer's car and of its order, and takes back any showroom cars that
// are in the way. The car is freed first, so that its own options don't count against it.
fn Allocation.switch_car(edit self, at: Size, version: Str) {
  proved require at < @list.cars.size and is_for_customer(@list.cars[at])
  proved require @list.factory.versions.has(version)
    and @list.has_room_to_switch(@list.cars[at], version)
  claim identical(@list.factory, old @list.factory) and identical(@withdrawn, old @withdrawn)
  claim @keeps_records_of(old self)
  claim (old @list.cars)[at].award is some(award)
    and is_amended(old @dealers, @dealers, award.request, version)
  claim was_switched((old @list.cars)[at], @list.cars[at], version)
  claim every other, car in old @list.cars {
    other == at or only_yields_to_orders(car, @list.cars[other])
  }

  before = @list.cars[at].award else panic("only an awarded car is switched")
  award = Award { ..before, version }
  dealer = @take_back(at, :amended(version))
  @wanted.add(version)
  @dealers[dealer].orders[award.request.position].version = version

  spec freed = @list.cars[at]
  var showrooms: Showrooms? = none
  _ = @make_room(award, edit showrooms)

  // Making room takes only showroom cars, so it adds nothing to this one's history.
  prove @list.cars[at] == freed
  @assign(at, award)
}

// Raises or cuts an option's limit. A cut takes back showrooms' cars before any customer's.
pub fn Allocation.set_limit(edit self, option: Str, count: u32) fails Refusal {
  claim never panics
  claim terminates
  claim succeeds == (old @list.factory).limits.has(option)
  claim if succeeds {
    @list.factory.has_new_limit(old @list.factory, option, count)
  }

  claim @dealers == old @dealers

  // A cut takes a customer's car only if customers' cars alone are over the new limit.
  claim every at, car in old @list.cars {
    only_yields_to_orders(car, @list.cars[at])
      or (has_option(old @list.factory, car, option)
        and car.award is some(award)
        and (old @list).used_against(award.request.purpose, option) > count)
  }

  // It takes no more cars than it has to.
  claim before BuildList.set_limit(list, _, _) {
    list.used(option) == min((old @list).used(option), count)
      and list.used_by_orders(option) == min((old @list).used_by_orders(option), count)
  }

  if not @list.factory.limits.has(option) { fail Refusal.no_such_option }

  @cut(option, count, :showroom)
  @cut(option, count, :customer)
  @list.set_limit(option, count)
  @settle()
}

// Takes back this purpose's cars with an option, until only `count` cars have it or none is left.
fn Allocation.cut(edit self, option: Str, count: u32, purpose: Purpose) {
  proved require @list.factory.limits.has(option)
  proved require purpose is :showroom
    or @list.used(option) <= count
    or @list.used(option) == @list.used_by_orders(option)
  claim @keeps_plan_of(old self)
  claim if purpose is :showroom {
    @list.used_by_orders(option) == (old @list).used_by_orders(option)
      and @list.used(option)
        == max(min((old @list).used(option), count), @list.used_by_orders(option))
  } else {
    @list.used(option) == min((old @list).used(option), count)
      and @list.used_by_orders(option) == min((old @list).used_by_orders(option), count)
  }

  claim every at, car in old @list.cars {
    @list.cars[at] == car
      or (recall.can_cut(old @list, at, option, purpose) and (old @list).used(option) > count)
  }

  if @list.used_of(option) <= count { return }
  var cars = Cut(@list, @standings, option, purpose)
  while @list.used_of(option) > count {
    decreases @list.award_count()
    invariant @list.factory.limits.has(option)
    invariant cars.matches(@list, option, purpose)
    invariant @list.used(option) >= count
    invariant if purpose is :showroom {
      @list.used_by_orders(option) == (old @list).used_by_orders(option)
    } else {
      @list.used(option) == @list.used_by_orders(option)
    }

    invariant @keeps_plan_of(old self)
    invariant every at, car in old @list.cars {
      @list.cars[at] == car or recall.can_cut(old @list, at, option, purpose)
    }

    at = cars.take_next() else {
      proof nothing_is_left_to_cut(@list, option, purpose)
      return
    }

    _ = @take_back(at, :cut(option))
  }
}

// The order with this id, unless there's none or it was cancelled.
fn Allocation.order_to_change(self, id: Str) -> Request fails Refusal {
  order = @find_order(id) else fail Refusal.no_such_order
  if @withdrawn.has(order) { fail Refusal.order_cancelled }
  order
}

fn Allocation.find_order(self, id: Str) -> Request? {
  claim (result is not none) == @has_order(id)
  claim if result is some(order) {
    order.purpose is :customer
      and order.dealer < @dealers.size
      and @dealers[order.dealer].orders.get(order.position)?.id == id
  }

  for dealer, one in @dealers {
    if one.orders.find_where(order => order.id == id) is some(position) {
      return Request { dealer, purpose: :customer, position }
    }
  }

  none
}

// The position of an order's car, if it has one.
fn Allocation.find_car(self, order: Request) -> Size? {
  claim if result is some(at) { at < @list.cars.size and fills(@list.cars[at], order) }
  claim if order.purpose is :customer {
    every at, car in @list.cars {
      if fills(car, order) { result == at }
    }
  }

  @list.cars.find_where(car => car.award?.request == order)
}

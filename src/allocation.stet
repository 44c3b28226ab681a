// Shares a month's cars among the dealers. Start with `allocate`. sharing.stet makes the awards,
// round.stet says whose turn it is, and changes.stet has what can happen to a list that's out.
part allocation_terms, changes, round, sharing

import ./build_list {
  Award, BuildList, Car, Cause, Purpose, Request, declines_of, fills, goes_to, has_option,
  is_for_customer, is_free_for, is_for_showroom, loss_of, needs_option,
}
import ./line { Line }
import ./month { Dealer, Factory, Month, Order }
import ./recall { Cut, Showrooms }
import ./supply { Standing }

pub type Allocation {
  pub readonly dealers: List<Dealer>,
  pub readonly standings: List<Standing>,  // one for each dealer, counting its awards
  pub readonly list: BuildList,
  withdrawn: Set<Request> = Set(),  // cancelled orders, and choices of a declined version
  wanted: Set<Text>,                // each version that an order or a choice has ever named
}
  // Nobody gets more cars than it asked for, or a version that it didn't ask for.
  claim every request: Request {
    @list.cars.count(car => fills(car, request)) <= asked_quantity(@dealers, request)
  }
  claim every car in @list.cars {
    if car.award is some(award) { asked_version(@dealers, award.request) == award.version }
  }
  // Every version that's asked for is one of the factory's.
  claim every dealer in @dealers { dealer.asks_only_for(@wanted) }
  claim every version in @wanted { @list.factory.versions.has(version) }
  // A change can name every dealer, order, version and option, since none has an empty name.
  claim @list.factory.has_no_empty_name()
    and every dealer in @dealers { dealer.has_no_empty_name() }
  // A choice is closed exactly when its own dealer has declined that version.
  claim every request: Request {
    request.purpose is :customer
      or @withdrawn.has(request)
        == (asked_version(@dealers, request) is some(version)
          and @list.has_decline(request.dealer, version))
  }
  // A cancelled order stays on its dealer's list, so that its id stays used, but it has no car.
  claim every request: Request {
    if request.purpose is :customer and @withdrawn.has(request) {
      asked_version(@dealers, request) is not none
        and @list.cars.count(car => fills(car, request)) == 0
    }
  }
  // A dealer's supply counts exactly its stock, its cars in transit and its awards.
  claim @standings.size == @dealers.size and every at, dealer in @dealers {
    @standings[at].dealer == at
      and @standings[at].cars
        == dealer.in_stock + dealer.in_transit + @list.cars.count(car => goes_to(car, at))
  }
  // The public methods that edit an allocation are the six changes in changes.stet.
  claim every pub method {
    if fails { identical(self, old self) }
  }
  // Orders come first once `allocate` has filled them, and no change undoes that.
  claim every pub method { @puts_orders_first() or not (old self).puts_orders_first() }
  // A change serves whoever it can. `decline` and `amend` say so for themselves.
  claim every pub method except [decline, amend] { fails or @is_settled() }
  // What the changes leave alone.
  claim every pub method except [decline] { @keeps_records_of(old self) }
  claim every pub method except [decline, cancel] { identical(@withdrawn, old @withdrawn) }
  claim every pub method except [set_limit] { identical(@list.factory, old @list.factory) }

// Why a customer's order has no car.
pub type Wait =
  | cancelled
  | unverified
  | option_unavailable(Text)  // its limit is 0
  | orders_took_option(Text)
  | no_production
  | orders_took_production

// Fills the verified orders, and then shares what's left among the showrooms. It fails with a
// `month.Mistake` if the month isn't valid.
pub fn allocate(plan: Month) -> Allocation {
  claim succeeds == plan.is_valid()
  claim never panics
  claim terminates
  claim if succeeds {
    identical(result.list.factory, plan.factory) and result.dealers == plan.dealers
  }

  claim if succeeds { result.puts_orders_first() }

  // Nothing starts out closed or declined, and it stops only when no request can be awarded a car.
  claim if succeeds {
    result.withdrawn.is_empty() and every car in result.list.cars { declines_of(car).is_empty() }
  }

  claim if succeeds {
    every request: Request { not result.can_award(request) }
  }

  // No day with nothing to sell goes into any dealer's rate.
  claim if succeeds {
    every at, dealer in plan.dealers { plan.rates_fairly(dealer, result.standings[at]) }
  }

  plan.validate()
  var allocation = Allocation {
    dealers: plan.dealers,
    standings: plan.standings(),
    list: BuildList(plan.factory),
    wanted: plan.wanted_versions(),
  }

  allocation.settle()
  allocation
}

// Why a dealer's order has no car, or none if it has one. Both are given by position, from 0.
pub fn Allocation.why_waiting(self, dealer: Size, position: Size) -> Wait? {
  require dealer < @dealers.size, position < @dealers[dealer].orders.size
  claim never panics
  claim (result is none)
    == any car in @list.cars { fills(car, Request { dealer, purpose: :customer, position }) }

  claim (result == :cancelled) == @withdrawn.has(Request { dealer, purpose: :customer, position })

  // Every allocation that a caller can have puts orders first.
  claim if @puts_orders_first() and result is some(wait) {
    wait is :cancelled or is_real_reason(@list, @dealers[dealer].orders[position], wait)
  }

  // Other orders are blamed only if this one would have had a car without them.
  claim if result is some(:orders_took_option(_) | :orders_took_production) {
    could_be_built_alone(@list.factory, @dealers[dealer].orders[position].version)
  }

  request = Request { dealer, purpose: :customer, position }
  if @list.awarded_for(request) > 0 { return none }
  if @withdrawn.has(request) { return :cancelled }
  order = @dealers[dealer].orders[position]
  if not order.verified { return :unverified }
  options = @list.factory.versions[order.version]
  if options.first_where(one => @list.factory.limits[one] == 0) is some(option) {
    return :option_unavailable(option)
  }

  match @list.shortage(order.version, :customer) {
    some(option) => :orders_took_option(option)
    none if @list.factory.production == 0 => :no_production
    none => :orders_took_production
  }
}

// Puts an award on a free car, and counts it toward its dealer's supply.
fn Allocation.assign(edit self, at: Size, award: Award) {
  proved require @wants_another(award.request)
    and asked_version(@dealers, award.request) == award.version
    and @list.can_build(award.version, :showroom)
  proved require at < @list.factory.production
    and (at == @list.cars.size
      or (at < @list.cars.size
        and is_free_for(@list.cars[at], award.request.dealer, award.request.purpose)))
  claim @keeps_plan_of(old self) and @list.has_totals_of(old @list, award)
  claim @list.cars[at].award == award and every other, car in old @list.cars {
    @list.cars[other].history == car.history and (other == at or @list.cars[other] == car)
  }

  claim every dealer, standing in old @standings {
    dealer == award.request.dealer or @standings[dealer] == standing
  }

  @list.assign(at, award)
  @standings[award.request.dealer].cars += 1
}

// Takes back a car, and returns the dealer that had it. A decline also closes that dealer's choices
// of the car's version.
fn Allocation.take_back(edit self, at: Size, take cause: Cause) -> Size {
  proved require at < @list.cars.size and @may_take_back(@list.cars[at], cause)
  claim identical(@list.factory, old @list.factory) and @dealers == old @dealers
  claim @keeps_rates_of(old self) and @list.cars.size == old @list.cars.size
  claim if old cause is :declined {
    (old @list.cars)[at].award is some(award) and every request: Request {
      @withdrawn.has(request)
        == ((old @withdrawn).has(request) or is_choice_of_same(@dealers, request, award))
    }
  } else {
    @keeps_plan_of(old self)
  }

  claim every other, car in old @list.cars { other == at or @list.cars[other] == car }
  claim @list.cars[at].award is none
    and (old @list.cars)[at].award is some(award)
    and @list.cars[at].history == (old @list.cars)[at].history + [loss_of(award, old cause)]
  claim (old @list.cars)[at].award is some(award)
    and (old @list).has_totals_of(@list, award)
    and result == award.request.dealer
  claim result < @dealers.size and every dealer, standing in old @standings {
    dealer == result or @standings[dealer] == standing
  }

  award = @list.cars[at].award else panic("only an awarded car is taken back")
  dealer = award.request.dealer
  if cause is :declined { close_choices(edit @withdrawn, @dealers, award) }
  @list.take_back(at, cause)
  @standings[dealer].cars -= 1
  dealer
}

// Closes each of the award's dealer's choices that names its version.
fn close_choices(edit withdrawn: Set<Request>, dealers: [Dealer], award: Award) {
  proved require award.request.dealer < dealers.size
  claim every request: Request {
    withdrawn.has(request)
      == ((old withdrawn).has(request) or is_choice_of_same(dealers, request, award))
  }

  dealer = award.request.dealer
  for position, choice in dealers[dealer].choices {
    invariant every request: Request {
      withdrawn.has(request)
        == ((old withdrawn).has(request)
          or (is_choice_of_same(dealers, request, award) and request.position < position))
    }

    if choice.version == award.version {
      withdrawn.add(Request { dealer, purpose: :showroom, position })
    }
  }
}

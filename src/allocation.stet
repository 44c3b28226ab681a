// Shares a month's cars among the dealers, one car at a time. Start with `allocate`.
part allocation_terms, changes

import ./build_list {
  Award, BuildList, Car, Cause, Purpose, Request, declines_of, fills, goes_to, has_option,
  is_for_customer, is_for_showroom, loss_of, needs_option,
}
import ./line { Line }
import ./month { Dealer, Factory, Month, Order }
import ./recall { Cut, Showrooms }
import ./supply { Standing }

pub type Allocation {
  pub readonly dealers: List<Dealer>,
  pub readonly standings: List<Standing>,  // one for each dealer, counting its awards
  pub readonly list: BuildList,
  withdrawn: Set<Request> = Set(),  // cancelled orders, and choices of a declined version
  wanted: Set<Text>,                // each version that an order or a choice has ever named
}
  // Nobody gets more cars than it asked for, or a version that it didn't ask for.
  claim every request: Request {
    @list.cars.count(car => fills(car, request)) <= asked_quantity(@dealers, request)
  }
  claim every car in @list.cars {
    if car.award is some(award) { asked_version(@dealers, award.request) == award.version }
  }
  claim every dealer in @dealers { @list.factory.offers_all_of(dealer) }
  claim every dealer in @dealers { dealer.asks_only_for(@wanted) }
  claim every version in @wanted { @list.factory.versions.has(version) }
  // A change can name every dealer, order, version and option, since none has an empty name.
  claim @list.factory.has_no_empty_name()
    and every dealer in @dealers { dealer.has_no_empty_name() }
  // A choice is closed exactly when its own dealer has declined that version.
  claim every request: Request {
    request.purpose is :customer
      or @withdrawn.has(request)
        == (asked_version(@dealers, request) is some(version)
          and @list.has_decline(request.dealer, version))
  }
  // A cancelled order stays on its dealer's list, so that its id stays used, but it has no car.
  claim every request: Request {
    if request.purpose is :customer and @withdrawn.has(request) {
      asked_version(@dealers, request) is not none
        and @list.cars.count(car => fills(car, request)) == 0
    }
  }
  // A dealer's supply counts exactly its stock, its cars in transit and its awards.
  claim @standings.size == @dealers.size and every at, dealer in @dealers {
    @standings[at].dealer == at
      and @standings[at].cars
        == dealer.in_stock + dealer.in_transit + @list.cars.count(car => goes_to(car, at))
  }
  // This only holds once the orders are filled. `allocate` makes it true, and it stays true.
  claim every pub method { @puts_orders_first() or not (old self).puts_orders_first() }

// Why a decline or another change can't be made. In a string, it also names what it holds.
pub table Refusal              | message: Str {
  no_such_car                  | "it isn't on the build list"
  not_theirs                   | "it isn't awarded to that dealer"
  customers_car                | "it fills a customer's order"
  other_version(present: Text) | "the car is now another version"
  no_such_dealer               | "no dealer has that name"
  no_such_version              | "the factory has no such version"
  empty_id                     | "an order's id can't be empty"
  id_was_used                  | "that order id has already been used"
  no_such_option               | "the factory has no such option"
  no_such_order                | "no order has that id"
  already_verified             | "the order is already verified"
  order_cancelled              | "the order was cancelled"
  option_used_up(List<Text>)   | "its car would go over an option's limit, even with no showroom cars"
}

Refusal is Shown {
  fn text(self) -> Text {
    match self {
      :other_version(present) => "the car's version is now {present}"
      :option_used_up(options) =>
        "its car would go over the limit for {options.join(" and ")}, even with no showroom cars"
      else => @message
    }
  }
}

// Why a customer's order has no car.
pub type Wait =
  | cancelled
  | unverified
  | option_unavailable(Text)  // its limit is 0
  | orders_took_option(Text)
  | no_production
  | orders_took_production

// Fills the verified orders, and then shares what's left among the showrooms. It fails with a
// `month.Mistake` if the month isn't valid.
pub fn allocate(plan: Month) -> Allocation {
  claim succeeds == plan.is_valid()
  claim never panics
  claim terminates
  claim never uses BuildList.assign except [Allocation.give]
  claim if succeeds {
    identical(result.list.factory, plan.factory) and result.dealers == plan.dealers
  }

  claim if succeeds { result.puts_orders_first() }

  // Nothing starts out closed or declined, and it stops only when no request can be awarded a car.
  claim if succeeds {
    result.withdrawn.is_empty() and every car in result.list.cars { declines_of(car).is_empty() }
  }

  claim if succeeds {
    every request: Request { not result.can_award(request) }
  }

  // No day with nothing to sell goes into any dealer's rate.
  claim if succeeds {
    every at, dealer in plan.dealers { plan.rates_fairly(dealer, result.standings[at]) }
  }

  plan.validate()
  var allocation = Allocation {
    dealers: plan.dealers,
    standings: plan.standings(),
    list: BuildList(plan.factory),
    wanted: plan.wanted_versions(),
  }

  allocation.settle()
  allocation
}

// Serves the verified orders that wait, and then shares what's free among the showrooms.
fn Allocation.settle(edit self) {
  claim @is_settled() and @only_serves(old self)

  @share(:customer)
  proof orders_were_served(self)
  @share(:showroom)
}

// Takes back a showroom car, by its number from 1, and offers it to the other dealers. Its dealer
// is offered no more of that version this month. If it names a version, the car has to match.
pub fn Allocation.decline(edit self, car_number: Int, dealer_name: Str, version: Str? = none)
    fails Refusal {
  claim never panics
  claim terminates
  claim never uses BuildList.assign except [Allocation.give]
  claim never uses BuildList.take_back except [Allocation.take_back]
  claim if fails { identical(self, old self) }
  claim identical(@list.factory, old @list.factory) and @dealers == old @dealers
  claim every at, standing in old @standings { has_same_rate(@standings[at], standing) }

  // A dealer can decline any showroom car of its own that's of the version it means, and no other.
  claim succeeds
    == (1 <= car_number <= old @list.cars.size
      and (old @list.cars)[car_number - 1].award is some(award)
      and award.request.purpose is :showroom
      and @dealers[award.request.dealer].name == dealer_name
      and (version is none or version == award.version))
  claim if fails :other_version(present) {
    @list.cars.get(car_number - 1)?.award?.version == present
  }

  // The car remembers the decline, and is left over only if no showroom can take it.
  claim if succeeds {
    (old @list.cars)[car_number - 1].award is some(award)
      and declines_of(@list.cars[car_number - 1])
        == declines_of((old @list.cars)[car_number - 1]) + [loss_of(award, :declined)]
  }

  claim if succeeds {
    every request: Request { request.purpose != :showroom or not @can_award(request) }
  }

  // It closes this dealer's choices of this version, and nothing else.
  claim if succeeds {
    (old @list.cars)[car_number - 1].award is some(award) and every request: Request {
      @withdrawn.has(request)
        == ((old @withdrawn).has(request) or is_choice_of_same(@dealers, request, award))
    }
  }

  // No other car is marked as declined, which would keep it from a dealer.
  claim every at, car in @list.cars {
    at == car_number - 1
      or if (old @list.cars).get(at) is some(before) {
        declines_of(car) == declines_of(before)
      } else {
        declines_of(car).is_empty()
      }
  }

  // Every other award stands.
  claim @list.cars.size >= old @list.cars.size and every at, car in old @list.cars {
    at == car_number - 1 or car.award is none or @list.cars[at] == car
  }

  if not 1 <= car_number <= @list.cars.size { fail Refusal.no_such_car }
  award = @list.cars[car_number - 1].award else fail Refusal.not_theirs
  if @dealers[award.request.dealer].name != dealer_name { fail Refusal.not_theirs }
  if award.request.purpose is :customer { fail Refusal.customers_car }
  if version is some(meant) and meant != award.version { fail Refusal.other_version(award.version) }

  _ = @take_back(car_number - 1, :declined)
  proof stays_crowded_out(old @list, @list)

  // An order that's still waiting didn't fit before any showroom had a car, so it won't fit now.
  @share(:showroom)
}

// Why a dealer's order has no car, or none if it has one. Both are given by position, from 0.
pub fn Allocation.why_waiting(self, dealer: Size, position: Size) -> Wait? {
  require dealer < @dealers.size, position < @dealers[dealer].orders.size
  claim never panics
  claim (result is none)
    == any car in @list.cars { fills(car, Request { dealer, purpose: :customer, position }) }

  claim (result == :cancelled) == @withdrawn.has(Request { dealer, purpose: :customer, position })

  // Every allocation that a caller can have puts orders first.
  claim if @puts_orders_first() and result is some(wait) {
    wait is :cancelled or is_real_reason(@list, @dealers[dealer].orders[position], wait)
  }

  // Other orders are blamed only if this one would have had a car without them.
  claim if result is some(:orders_took_option(_) | :orders_took_production) {
    could_be_built_alone(@list.factory, @dealers[dealer].orders[position].version)
  }

  request = Request { dealer, purpose: :customer, position }
  if @list.awarded_for(request) > 0 { return none }
  if @withdrawn.has(request) { return :cancelled }
  order = @dealers[dealer].orders[position]
  if not order.verified { return :unverified }
  options = @list.factory.versions[order.version]
  if options.first_where(one => @list.factory.limits[one] == 0) is some(option) {
    return :option_unavailable(option)
  }

  match @list.shortage(order.version, :customer) {
    some(option) => :orders_took_option(option)
    none if @list.factory.production == 0 => :no_production
    none => :orders_took_production
  }
}

// How far down a dealer's list the awards have got, and what ruled out the wants above that.
data Bookmark { position: Size = 0, shortages: List<Text> = [] }

// Awards cars for one purpose, until no dealer can take another.
fn Allocation.share(edit self, purpose: Purpose) {
  claim every request: Request { request.purpose != purpose or not @can_award(request) }
  claim @only_serves(old self)
  claim if purpose is :showroom { @only_adds_to(old self) }

  // Once options rule out every wanted version, there's no need to read each dealer's list.
  if not @can_build_any_wanted(purpose) { return }
  var queue = Line(@standings)
  var bookmarks = Map<Size, Bookmark>()  // by dealer, so that no award rereads a long list
  var showrooms: Showrooms? = none
  while @list.has_cars_for(purpose) {
    decreases (@room_for(purpose), queue.waiting().size)

    // The line holds the present standing of every dealer that can take a car.
    invariant every standing in queue.waiting() { @standings.get(standing.dealer) == standing }
    invariant every request: Request {
      if request.purpose == purpose and @can_award(request) {
        queue.waiting().has(@standings[request.dealer])
      }
    }

    invariant every dealer, bookmark in bookmarks { @is_true_bookmark(dealer, purpose, bookmark) }

    neediest = queue.take_neediest() else return
    start = bookmarks.get(neediest.dealer) else Bookmark {}

    // Awards only use things up, so a dealer that can't take a car now needn't be asked again.
    award = @best_offer(neediest.dealer, purpose, start) else continue
    if purpose is :showroom and @list.free_car_for(neediest.dealer, purpose) is none { continue }
    spec before = self
    losers = @give(award, edit showrooms)
    proof bookmarks_stay_true(before, self, award.request)
    queue.rejoin(@standings[neediest.dealer])
    for at, loser in losers {
      invariant every standing in queue.waiting() {
        standing.dealer < @standings.size
          and (@standings[standing.dealer] == standing
            or (standing.dealer != neediest.dealer and losers[at..].has(standing.dealer)))
      }

      invariant every request: Request {
        if request.purpose == purpose and @can_award(request) {
          queue.waiting().has(@standings[request.dealer])
            or (request.dealer != neediest.dealer and losers[at..].has(request.dealer))
        }
      }

      if loser != neediest.dealer { queue.move_up(@standings[loser]) }
    }

    // When an option runs out, it may become the shortage to name for what was passed over.
    if @list.shortage(award.version, purpose) is none {
      bookmarks[neediest.dealer] = Bookmark {
        position: award.request.position,
        shortages: award.shortages,
      }
    } else {
      if not @can_build_any_wanted(purpose) { return }
      bookmarks.clear()
    }
  }
}

// Whether the limits allow any version that a dealer has named.
fn Allocation.can_build_any_wanted(self, purpose: Purpose) -> Bool {
  claim result or every request: Request { request.purpose != purpose or not @can_fill(request) }

  @wanted.any(version => @list.shortage(version, purpose) is none)
}

// Every award is made here, so these conditions hold for each one. It returns the dealers that lost
// a showroom car to make room for it.
fn Allocation.give(edit self, award: Award, edit showrooms: Showrooms?) -> List<Size> {
  proved require @can_award(award.request)
  proved require asked_version(@dealers, award.request) == award.version

  proved require @is_explained_truly(award)

  // No needier dealer could have had a car, and this one couldn't have had a higher choice.
  proved require every other: Request {
    if other.purpose == award.request.purpose and @can_award(other) {
      not supply.runs_out_sooner(@standings[other.dealer], @standings[award.request.dealer])
        and (other.dealer != award.request.dealer or other.position >= award.request.position)
    }
  }

  proved require award.request.purpose is :showroom or @is_indexed_by(showrooms)
  claim award.request.purpose is :showroom or @is_indexed_by(showrooms)

  claim @only_serves(old self)
  claim any car in @list.cars { car.award == award }
  claim @room_for(award.request.purpose) == (old self).room_for(award.request.purpose) - 1
  claim every loser in result { loser < @dealers.size }
  claim every dealer, standing in old @standings {
    dealer == award.request.dealer or result.has(dealer) or @standings[dealer] == standing
  }

  claim @keeps_shortages_of(old self, award.request)
  claim every request: Request {
    if request.purpose == award.request.purpose and @can_award(request) {
      (old self).can_award(request)
    }
  }

  claim if award.request.purpose is :showroom { @only_adds_to(old self) }

  losers = if award.request.purpose is :customer { @make_room(award, edit showrooms) } else { [] }
  at = @list.free_car_for(award.request.dealer, award.request.purpose) else panic("a car is free")
  @list.assign(at, award)
  prove @standings[award.request.dealer].cars < 3 * u32.max_value()
  @standings[award.request.dealer].cars += 1
  proof stays_crowded_out(old @list, @list)

  prove if award.request.purpose is :showroom {
    every request: Request { (old self).can_award(request) or not @can_award(request) }
  }

  losers
}

// The first of a dealer's orders or choices that it still wants and that can be built.
fn Allocation.best_offer(self, dealer: Size, purpose: Purpose, start: Bookmark) -> Award? {
  proved require dealer < @dealers.size and @is_true_bookmark(dealer, purpose, start)
  claim if result is some(award) {
    award.request.dealer == dealer
      and award.request.purpose == purpose
      and asked_version(@dealers, award.request) == award.version
      and @can_fill(award.request)
      and @is_explained_truly(award)
  }

  claim every other: Request {
    if other.dealer == dealer and other.purpose == purpose and @can_fill(other) {
      result is some(award) and award.request.position <= other.position
    }
  }

  var shortages = start.shortages
  for position in start.position..@request_count(dealer, purpose) {
    invariant @are_shortages_above(Request { dealer, purpose, position }, shortages)

    request = Request { dealer, purpose, position }
    if not @is_open(request) { continue }
    version = @version_of(request)
    option = @list.shortage(version, purpose)
      else return Award { request, version, standing: @standings[dealer], shortages }
    shortages.push_unique(option)
  }

  none
}

fn Allocation.request_count(self, dealer: Size, purpose: Purpose) -> Size {
  proved require dealer < @dealers.size

  match purpose {
    :customer => @dealers[dealer].orders.size
    :showroom => @dealers[dealer].choices.size
  }
}

fn Allocation.version_of(self, request: Request) -> Str {
  match request.purpose {
    :customer => @dealers[request.dealer].orders[request.position].version
    :showroom => @dealers[request.dealer].choices[request.position].version
  }
}

// The most cars that a request may be awarded.
fn Allocation.quantity_of(self, request: Request) -> u32 {
  match request.purpose {
    :customer => if @dealers[request.dealer].orders[request.position].verified { 1 } else { 0 }
    :showroom => @dealers[request.dealer].choices[request.position].quantity
  }
}

// Whether a request would take another car.
fn Allocation.is_open(self, request: Request) -> Bool {
  @list.awarded_for(request) < @quantity_of(request) and not @withdrawn.has(request)
}

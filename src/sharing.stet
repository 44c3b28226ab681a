// Awards the cars one at a time: first to verified orders, and then to showrooms.
part of allocation

// Serves the verified orders that wait, and then shares what's free among the showrooms.
fn Allocation.settle(edit self) {
  claim @is_settled() and @only_serves(old self)

  @share(:customer)
  proof orders_were_served(self)
  @share(:showroom)
}

// How far down a dealer's list the awards have got, and what ruled out the wants above that.
data Bookmark { position: Size = 0, shortages: List<Text> = [] }

// Awards cars for one purpose, until no dealer can take another.
fn Allocation.share(edit self, purpose: Purpose) {
  claim every request: Request { request.purpose != purpose or not @can_award(request) }
  claim @only_serves(old self)
  claim if purpose is :showroom { @only_adds_to(old self) }

  // Once options rule out every wanted version, there's no need to read each dealer's list.
  if not @can_build_any_wanted(purpose) { return }
  var queue = Line(@standings)
  var bookmarks = Map<Size, Bookmark>()  // by dealer, so that no award rereads a long list
  var showrooms: Showrooms? = none
  while @list.has_cars_for(purpose) {
    decreases (@room_for(purpose), queue.waiting().size)

    // The line holds the present standing of every dealer that can take a car.
    invariant every standing in queue.waiting() { @standings.get(standing.dealer) == standing }
    invariant every request: Request {
      if request.purpose == purpose and @can_award(request) {
        queue.waiting().has(@standings[request.dealer])
      }
    }

    invariant every dealer, bookmark in bookmarks { @is_true_bookmark(dealer, purpose, bookmark) }

    neediest = queue.take_neediest() else return
    start = bookmarks.get(neediest.dealer) else Bookmark {}

    // Awards only use things up, so a dealer that can't take a car now needn't be asked again.
    award = @best_offer(neediest.dealer, purpose, start) else continue
    if purpose is :showroom and @list.free_car_for(neediest.dealer, purpose) is none { continue }
    spec before = self
    losers = @give(award, edit showrooms)
    proof bookmarks_stay_true(before, self, award.request)
    queue.rejoin(@standings[neediest.dealer])
    for at, loser in losers {
      invariant every standing in queue.waiting() {
        standing.dealer < @standings.size
          and (@standings[standing.dealer] == standing
            or (standing.dealer != neediest.dealer and losers[at..].has(standing.dealer)))
      }

      invariant every request: Request {
        if request.purpose == purpose and @can_award(request) {
          queue.waiting().has(@standings[request.dealer])
            or (request.dealer != neediest.dealer and losers[at..].has(request.dealer))
        }
      }

      if loser != neediest.dealer { queue.move_up(@standings[loser]) }
    }

    // When an option runs out, it may become the shortage to name for what was passed over.
    if @list.shortage(award.version, purpose) is none {
      bookmarks[neediest.dealer] = Bookmark {
        position: award.request.position,
        shortages: award.shortages,
      }
    } else {
      if not @can_build_any_wanted(purpose) { return }
      bookmarks.clear()
    }
  }
}

// Whether the limits allow any version that a dealer has named.
fn Allocation.can_build_any_wanted(self, purpose: Purpose) -> Bool {
  claim result or every request: Request { request.purpose != purpose or not @can_fill(request) }

  @wanted.any(version => @list.shortage(version, purpose) is none)
}

// Every award is made here, so these conditions hold for each one. It returns the dealers that lost
// a showroom car to make room for it.
fn Allocation.give(edit self, award: Award, edit showrooms: Showrooms?) -> List<Size> {
  proved require @can_award(award.request)
  proved require asked_version(@dealers, award.request) == award.version

  proved require @is_explained_truly(award)

  // No needier dealer could have had a car, and this one couldn't have had a higher choice.
  proved require every other: Request {
    if other.purpose == award.request.purpose and @can_award(other) {
      not supply.runs_out_sooner(@standings[other.dealer], @standings[award.request.dealer])
        and (other.dealer != award.request.dealer or other.position >= award.request.position)
    }
  }

  proved require award.request.purpose is :showroom or @is_indexed_by(showrooms)
  claim award.request.purpose is :showroom or @is_indexed_by(showrooms)

  claim @only_serves(old self)
  claim any car in @list.cars { car.award == award }
  claim @room_for(award.request.purpose) == (old self).room_for(award.request.purpose) - 1
  claim every loser in result { loser < @dealers.size }
  claim every dealer, standing in old @standings {
    dealer == award.request.dealer or result.has(dealer) or @standings[dealer] == standing
  }

  claim @keeps_shortages_of(old self, award.request)
  claim every request: Request {
    if request.purpose == award.request.purpose and @can_award(request) {
      (old self).can_award(request)
    }
  }

  claim if award.request.purpose is :showroom { @only_adds_to(old self) }

  losers = if award.request.purpose is :customer { @make_room(award, edit showrooms) } else { [] }
  at = @list.free_car_for(award.request.dealer, award.request.purpose) else panic("a car is free")
  @list.assign(at, award)
  prove @standings[award.request.dealer].cars < 3 * u32.max_value()
  @standings[award.request.dealer].cars += 1
  proof stays_crowded_out(old @list, @list)

  prove if award.request.purpose is :showroom {
    every request: Request { (old self).can_award(request) or not @can_award(request) }
  }

  losers
}

// Takes back showroom cars until an order has its options and a free car. It returns the dealers
// that lost one. `showrooms` is filled in when it's first needed.
fn Allocation.make_room(edit self, award: Award, edit showrooms: Showrooms?) -> List<Size> {
  proved require award.request.purpose is :customer and @can_award(award.request)
  proved require asked_version(@dealers, award.request) == award.version
    and @is_indexed_by(showrooms)
  claim @list.can_build(award.version, :showroom)
    and @list.has_free_car_for(award.request.dealer, :customer)
  claim @only_serves(old self) and @keeps_customers_of(old self) and @is_indexed_by(showrooms)
  claim every at, car in old @list.cars { is_for_showroom(car) or @list.cars[at] == car }
  claim every loser in result { loser < @dealers.size }
  claim every dealer, standing in old @standings {
    result.has(dealer) or @standings[dealer] == standing
  }

  var losers = List<Size>()
  while @list.shortage(award.version, :showroom) is not none or not @list.has_free_car() {
    decreases @list.award_count()
    invariant @only_serves(old self) and @keeps_customers_of(old self) and @is_indexed_by(showrooms)
    invariant every at, car in old @list.cars { is_for_showroom(car) or @list.cars[at] == car }
    invariant every loser in losers { loser < @dealers.size }
    invariant every dealer, standing in old @standings {
      losers.has(dealer) or @standings[dealer] == standing
    }

    options = @list.factory.versions[award.version]
    lacking = @list.used_up_options(:showroom).filter(option => options.has(option))
    proof some_showroom_is_in_way(@list, award.version, award.request.dealer)
    var held = showrooms.take() else Showrooms(@list, @dealers.size)
    at = held.take_for_order(@list, @standings, award.request.dealer, lacking)
      else panic("a showroom car is in the way")
    showrooms = held
    proof best_match_is_in_way(self, award, lacking, @list.cars[at])
    losers.push(@take_back(at, :order(award.request)))
  }

  losers
}

// The first of a dealer's orders or choices that it still wants and that can be built.
fn Allocation.best_offer(self, dealer: Size, purpose: Purpose, start: Bookmark) -> Award? {
  proved require dealer < @dealers.size and @is_true_bookmark(dealer, purpose, start)
  claim if result is some(award) {
    award.request.dealer == dealer
      and award.request.purpose == purpose
      and asked_version(@dealers, award.request) == award.version
      and @can_fill(award.request)
      and @is_explained_truly(award)
  }

  claim every other: Request {
    if other.dealer == dealer and other.purpose == purpose and @can_fill(other) {
      result is some(award) and award.request.position <= other.position
    }
  }

  var shortages = start.shortages
  for position in start.position..@request_count(dealer, purpose) {
    invariant @are_shortages_above(Request { dealer, purpose, position }, shortages)

    request = Request { dealer, purpose, position }
    if not @is_open(request) { continue }
    version = @version_of(request)
    option = @list.shortage(version, purpose)
      else return Award { request, version, standing: @standings[dealer], shortages }
    shortages.push_unique(option)
  }

  none
}

fn Allocation.request_count(self, dealer: Size, purpose: Purpose) -> Size {
  proved require dealer < @dealers.size

  match purpose {
    :customer => @dealers[dealer].orders.size
    :showroom => @dealers[dealer].choices.size
  }
}

fn Allocation.version_of(self, request: Request) -> Str {
  match request.purpose {
    :customer => @dealers[request.dealer].orders[request.position].version
    :showroom => @dealers[request.dealer].choices[request.position].version
  }
}

// The most cars that a request may be awarded.
fn Allocation.quantity_of(self, request: Request) -> u32 {
  match request.purpose {
    :customer => if @dealers[request.dealer].orders[request.position].verified { 1 } else { 0 }
    :showroom => @dealers[request.dealer].choices[request.position].quantity
  }
}

// Whether a request would take another car.
fn Allocation.is_open(self, request: Request) -> Bool {
  @list.awarded_for(request) < @quantity_of(request) and not @withdrawn.has(request)
}

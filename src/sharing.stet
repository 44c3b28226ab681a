// Awards the cars one at a time: first to verified orders, and then to showrooms.
part of allocation

// Serves the verified orders that wait, and then shares what's free among the showrooms.
fn Allocation.settle(edit self) {
  claim @is_settled() and @only_serves(old self)

  @serve_orders()
  proof orders_were_served(self)
  @stock_showrooms()
}

// Awards cars to verified orders, until no other can have one.
fn Allocation.serve_orders(edit self) {
  claim @has_served_all(:customer) and @only_serves(old self)

  var round = @start_round(:customer)
  var showrooms: Showrooms? = none
  loop {
    decreases @room_for(:customer)
    invariant round.purpose is :customer and @is_lined_up(round) and @has_true_bookmarks(round)
    invariant @only_serves(old self) and @is_indexed_by(showrooms)

    award = @start_turn(edit round) else return
    spec before = self
    losers = @give_to_order(award, edit showrooms)
    proof bookmarks_stay_true(before, self, award.request)
    @move_losers_up(edit round, losers, award.request.dealer)
    @end_turn(edit round, award)
  }
}

// Awards free cars to showrooms, until none can take another.
fn Allocation.stock_showrooms(edit self) {
  claim @has_served_all(:showroom) and @only_serves(old self) and @only_adds_to(old self)

  var round = @start_round(:showroom)
  loop {
    decreases @room_for(:showroom)
    invariant round.purpose is :showroom and @is_lined_up(round) and @has_true_bookmarks(round)
    invariant @only_serves(old self) and @only_adds_to(old self)

    award = @start_turn(edit round) else return
    spec before = self
    @give_to_showroom(award)
    proof bookmarks_stay_true(before, self, award.request)
    @end_turn(edit round, award)
  }
}

// Every award to an order is made here, as new_cars.stet claims, so each one has to be due. It
// returns the dealers that lost a showroom car to make room for it.
fn Allocation.give_to_order(edit self, award: Award, edit showrooms: Showrooms?) -> List<Size> {
  proved require award.request.purpose is :customer and @is_due(award)
  proved require @is_indexed_by(showrooms)
  claim @has_given(old self, award)
  claim @is_indexed_by(showrooms)
  claim every loser in result { loser < @dealers.size }
  claim every dealer, standing in old @standings {
    dealer == award.request.dealer or result.has(dealer) or @standings[dealer] == standing
  }

  losers = @make_room(award, edit showrooms)
  at = @list.free_car_for(award.request.dealer, :customer) else panic("room has been made")
  @assign(at, award)
  prove @only_serves(old self)
  prove @list.cars[at].award == award
  prove @keeps_shortages_of(old self, award.request)
  prove every request: Request {
    if request.purpose is :customer and @can_award(request) { (old self).can_award(request) }
  }

  losers
}

// Every award to a showroom is made here, so each of those has to be due too.
fn Allocation.give_to_showroom(edit self, award: Award) {
  proved require award.request.purpose is :showroom and @is_due(award)
  claim @has_given(old self, award) and @only_adds_to(old self)
  claim every dealer, standing in old @standings {
    dealer == award.request.dealer or @standings[dealer] == standing
  }

  at = @list.free_car_for(award.request.dealer, :showroom) else panic("a car is free")
  @assign(at, award)
  proof stays_crowded_out(old @list, @list)
}

// Takes back showroom cars until an order has its options and a free car. It returns the dealers
// that lost one. `showrooms` is filled in when it's first needed.
fn Allocation.make_room(edit self, award: Award, edit showrooms: Showrooms?) -> List<Size> {
  proved require award.request.purpose is :customer and @can_award(award.request)
  proved require asked_version(@dealers, award.request) == award.version
    and @is_indexed_by(showrooms)
  claim @list.can_build(award.version, :showroom)
    and @list.has_free_car_for(award.request.dealer, :customer)
  claim @only_serves(old self) and @keeps_customers_of(old self) and @is_indexed_by(showrooms)
  claim every at, car in old @list.cars { is_for_showroom(car) or @list.cars[at] == car }
  claim every loser in result { loser < @dealers.size }
  claim every dealer, standing in old @standings {
    result.has(dealer) or @standings[dealer] == standing
  }

  var losers = List<Size>()
  while @list.shortage(award.version, :showroom) is not none or not @list.has_free_car() {
    decreases @list.award_count()
    invariant @only_serves(old self) and @keeps_customers_of(old self) and @is_indexed_by(showrooms)
    invariant every at, car in old @list.cars { is_for_showroom(car) or @list.cars[at] == car }
    invariant every loser in losers { loser < @dealers.size }
    invariant every dealer, standing in old @standings {
      losers.has(dealer) or @standings[dealer] == standing
    }

    options = @list.factory.versions[award.version]
    lacking = @list.used_up_options(:showroom).filter(option => options.has(option))
    proof some_showroom_is_in_way(@list, award.version, award.request.dealer)
    var held = showrooms.take() else Showrooms(@list, @dealers.size)
    at = held.take_for_order(@list, @standings, award.request.dealer, lacking)
      else panic("a showroom car is in the way")
    showrooms = held
    proof best_match_is_in_way(self, award, lacking, @list.cars[at])
    losers.push(@take_back(at, :order(award.request)))
  }

  losers
}

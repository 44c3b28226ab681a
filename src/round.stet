// Works out whose turn it is, and for what. Nothing here changes the allocation.
part of allocation

// A run of awards for one purpose. It ends when there's no car to give, or nobody is left in line.
type Round {
  purpose: Purpose,
  line: Line,
  bookmarks: Map<Size, Bookmark> = Map(),  // by dealer, so that no award rereads a long list
}

// How far down a dealer's list the awards have got, and what ruled out the wants above that.
data Bookmark { position: Size = 0, shortages: List<Text> = [] }

fn Allocation.start_round(self, purpose: Purpose) -> Round {
  claim result.purpose == purpose and @is_lined_up(result) and @has_true_bookmarks(result)

  Round { purpose, line: if @can_build_any_wanted(purpose) { Line(@standings) } else { Line([]) } }
}

// The award that's due next, or none if the round is over. Its dealer is out of line until
// `end_turn`.
fn Allocation.start_turn(self, edit round: Round) -> Award? {
  proved require @is_lined_up(round) and @has_true_bookmarks(round)
  claim round.purpose == old round.purpose and @has_true_bookmarks(round)
  claim if result is some(award) {
    award.request.purpose == round.purpose
      and @is_due(award)
      and @is_lined_up_but_for(round, award.request.dealer, [])
      and (round.bookmarks.get(award.request.dealer)?.position else 0) == award.request.position
  } else {
    @has_served_all(round.purpose)
  }

  purpose = round.purpose
  if not @list.has_cars_for(purpose) { return none }
  loop {
    decreases round.line.waiting().size
    invariant @is_lined_up(round)

    // Awards only use things up, so a dealer that can't take a car now needn't be asked again.
    dealer = (try round.line.take_neediest()).dealer
    start = round.bookmarks.get(dealer) else Bookmark {}
    award = @best_offer(dealer, purpose, start) else continue
    if purpose is :showroom and @list.free_car_for(dealer, purpose) is none { continue }
    position = award.request.position
    if position > start.position {
      round.bookmarks[dealer] = Bookmark { position, shortages: award.shortages }
    }

    return award
  }
}

// Puts a dealer back in line, once its award has been made.
fn Allocation.end_turn(self, edit round: Round, award: Award) {
  proved require award.request.dealer < @dealers.size and @list.factory.versions.has(award.version)
  proved require @is_lined_up_but_for(round, award.request.dealer, [])
    and @has_true_bookmarks(round)
  claim round.purpose == old round.purpose and @is_lined_up(round) and @has_true_bookmarks(round)

  round.line.rejoin(@standings[award.request.dealer])

  // When an option runs out, it may become the shortage to name for what was passed over.
  if @list.shortage(award.version, round.purpose) is not none {
    round.bookmarks.clear()
    if not @can_build_any_wanted(round.purpose) { round.line = Line([]) }
  }
}

// Gives the dealers that lost a car to the buyer's order their new places in line.
fn Allocation.move_losers_up(self, edit round: Round, losers: [Size], buyer: Size) {
  proved require every loser in losers { loser < @dealers.size }
  proved require @is_lined_up_but_for(round, buyer, losers)
  claim identical(round, Round { ..old round, line: round.line })
    and @is_lined_up_but_for(round, buyer, [])

  for at, loser in losers {
    invariant @is_lined_up_but_for(round, buyer, losers[at..])

    if loser != buyer { round.line.move_up(@standings[loser]) }
  }
}

// Whether the limits allow any version that a dealer has named. If not, a round can end without
// reading each dealer's list.
fn Allocation.can_build_any_wanted(self, purpose: Purpose) -> Bool {
  claim result or every request: Request { request.purpose != purpose or not @can_fill(request) }

  @wanted.any(version => @list.shortage(version, purpose) is none)
}

// The first of a dealer's orders or choices that it still wants and that can be built.
fn Allocation.best_offer(self, dealer: Size, purpose: Purpose, start: Bookmark) -> Award? {
  proved require dealer < @dealers.size and @is_true_bookmark(dealer, purpose, start)
  claim if result is some(award) {
    award.request.dealer == dealer
      and award.request.purpose == purpose
      and award.request.position >= start.position
      and asked_version(@dealers, award.request) == award.version
      and @can_fill(award.request)
      and @is_explained_truly(award)
  }

  claim every other: Request {
    if other.dealer == dealer and other.purpose == purpose and @can_fill(other) {
      result is some(award) and award.request.position <= other.position
    }
  }

  var shortages = start.shortages
  for position in start.position..@request_count(dealer, purpose) {
    invariant @are_shortages_above(Request { dealer, purpose, position }, shortages)

    request = Request { dealer, purpose, position }
    if not @is_open(request) { continue }
    version = @version_of(request)
    option = @list.shortage(version, purpose)
      else return Award { request, version, standing: @standings[dealer], shortages }
    shortages.push_unique(option)
  }

  none
}

fn Allocation.request_count(self, dealer: Size, purpose: Purpose) -> Size {
  proved require dealer < @dealers.size

  match purpose {
    :customer => @dealers[dealer].orders.size
    :showroom => @dealers[dealer].choices.size
  }
}

fn Allocation.version_of(self, request: Request) -> Str {
  match request.purpose {
    :customer => @dealers[request.dealer].orders[request.position].version
    :showroom => @dealers[request.dealer].choices[request.position].version
  }
}

// The most cars that a request may be awarded.
fn Allocation.quantity_of(self, request: Request) -> u32 {
  match request.purpose {
    :customer => if @dealers[request.dealer].orders[request.position].verified { 1 } else { 0 }
    :showroom => @dealers[request.dealer].choices[request.position].quantity
  }
}

// Whether a request would take another car.
fn Allocation.is_open(self, request: Request) -> Bool {
  @list.awarded_for(request) < @quantity_of(request) and not @withdrawn.has(request)
}

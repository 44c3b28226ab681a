// Changes to a list that's already out. Each is checked before anything is edited.
part of allocation

// Adds a verified order to the end of a dealer's list, and serves it if it can be built.
pub fn Allocation.add_order(edit self, dealer_name: Str, id: Str, version: Str) fails Refusal {
  dealer = @dealers.find_where(one => one.name == dealer_name) else fail Refusal.no_such_dealer
  if @find_order(id) is not none { fail Refusal.id_was_used }
  if not @list.factory.versions.has(version) { fail Refusal.no_such_version }

  @dealers[dealer].orders.push(Order { id, version, verified: true })
  @settle()
}

// Verifies an order, which keeps its place on its dealer's list, and serves it if it can be built.
pub fn Allocation.verify(edit self, id: Str) fails Refusal {
  order = @find_order(id) else fail Refusal.no_such_order
  if @withdrawn.has(order) { fail Refusal.order_cancelled }
  if @dealers[order.dealer].orders[order.position].verified { fail Refusal.already_verified }

  @dealers[order.dealer].orders[order.position].verified = true
  @settle()
}

// Drops an order, and offers any car that it had to other orders, and then to showrooms.
pub fn Allocation.cancel(edit self, id: Str) fails Refusal {
  order = @find_order(id) else fail Refusal.no_such_order
  if @withdrawn.has(order) { fail Refusal.order_cancelled }

  if @list.cars.find_where(car => car.award?.request == order) is some(at) {
    _ = @take_back(at, :cancelled)
  }

  @withdrawn.add(order)
  @settle()
}

// Raises or cuts an option's limit. A cut takes back showrooms' cars before any customer's.
pub fn Allocation.set_limit(edit self, option: Str, count: u32) fails Refusal {
  if not @list.factory.limits.has(option) { fail Refusal.no_such_option }

  @cut(option, count, :showroom)
  @cut(option, count, :customer)
  @list.set_limit(option, count)
  @settle()
}

// Takes back this purpose's cars with an option, until only `count` cars have it or none is left.
fn Allocation.cut(edit self, option: Str, count: u32, purpose: Purpose) {
  if @list.used_of(option) <= count { return }
  var cars = Cut(@list, @standings, option, purpose)
  while @list.used_of(option) > count {
    at = cars.take_next() else return
    _ = @take_back(at, :cut(option))
  }
}

fn Allocation.find_order(self, id: Str) -> Request? {
  for dealer, one in @dealers {
    if one.orders.find_where(order => order.id == id) is some(position) {
      return Request { dealer, purpose: :customer, position }
    }
  }

  none
}

// Takes back showroom cars until an order has its options and a free car. It returns the dealers
// that lost one. `showrooms` is filled in when it's first needed.
fn Allocation.make_room(edit self, award: Award, edit showrooms: Showrooms?) -> List<Size> {
  var losers = List<Size>()
  while @list.shortage(award.version, :showroom) is not none or not @list.has_free_car() {
    options = @list.factory.versions[award.version]
    lacking = @list.used_up_options(:showroom).filter(option => options.has(option))
    var held = showrooms.take() else Showrooms(@list, @dealers.size)
    at = held.take_for_order(@list, @standings, award.request.dealer, lacking)
      else panic("a showroom car is in the way")
    showrooms = held
    losers.push(@take_back(at, :order(award.request)))
  }

  losers
}

// Takes back a car that wasn't declined, and returns the dealer that had it.
fn Allocation.take_back(edit self, at: Size, take cause: Cause) -> Size {
  dealer = @list.cars[at].award?.request.dealer else panic("only an awarded car is taken back")
  @list.take_back(at, cause)
  @standings[dealer].cars -= 1
  dealer
}

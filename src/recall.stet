// Chooses which car to take back, where several would do. It's taken from the dealer that would
// rank last with one car fewer: the car furthest down its list, and then the highest-numbered.
import ./build_list { BuildList, Purpose }
import ./month { Factory }
import ./supply { Standing, comes_before }

// Where a dealer would stand if it gave up a car.
fn without_a_car(standing: Standing) -> Standing {
  Standing { ..standing, cars: standing.cars - 1 }
}

// A car, its place on its dealer's list, and where that dealer would stand once it was taken.
data Turn { car: Size, position: Size, standing: Standing }

fn goes_first(a: Turn, b: Turn) -> Bool { comes_before(b.standing, a.standing) }

// The cars that a cut in an option could take, from showrooms or from customers.
pub type Cut { turns: Heap<Turn> }

pub fn Cut.new(list: BuildList, standings: [Standing], option: Str, purpose: Purpose) -> Cut {
  var turns = List<Turn>()
  for at, car in list.cars {
    award = car.award else continue
    if award.request.purpose == purpose and list.factory.versions[award.version].has(option) {
      standing = standings[award.request.dealer]
      turns.push(Turn { car: at, position: award.request.position, standing })
    }
  }

  // Each car that a dealer gives up ranks it earlier, so all its turns can be worked out now.
  turns.sort_by_int(turn => turn.position)
  var remaining = copy standings
  for edit turn in reverse turns {
    turn.standing = without_a_car(remaining[turn.standing.dealer])
    remaining[turn.standing.dealer] = turn.standing
  }

  Cut { turns: Heap.of(turns, goes_first) }
}

// Removes the next car to take back, and returns its position in the list.
pub fn Cut.take_next(edit self) -> Size? { @turns.pop(goes_first)?.car }

// A showroom's car, by its positions in the build list, its dealer's choices and the versions.
data Held { car: Size, choice: Size, version: Size }

// The showrooms' cars. One change may serve thousands of orders, and they all search this.
pub type Showrooms { by_dealer: List<List<Held>>, count_by_version: List<Size> }

pub fn Showrooms.new(list: BuildList, dealer_count: Size) -> Showrooms {
  var by_dealer = List.filled(dealer_count, List<Held>())
  var count_by_version = List.filled(list.factory.versions.size, Size(0))
  for at, car in list.cars {
    award = car.award else continue
    if award.request.purpose is :customer { continue }
    version = list.factory.versions.position(award.version) else panic("an award has a version")
    by_dealer[award.request.dealer].push(Held { car: at, choice: award.request.position, version })
    count_by_version[version] += 1
  }

  Showrooms { by_dealer, count_by_version }
}

// Removes the car to take back for an order of the buyer's, and returns its position in the list.
// It has as many of the lacking options as any showroom car, and is the buyer's own if possible.
pub fn Showrooms.take_for_order(
  edit self,
  list: BuildList,
  standings: [Standing],
  buyer: Size,
  lacking: [Text],
) -> Size? {
  would_do = @best_versions(list.factory, lacking)
  dealer = try @giver(standings, buyer, would_do)
  place =
    try @by_dealer[dealer].find_max_by(held => (would_do[held.version], held.choice, held.car))
  held = @by_dealer[dealer].swap_remove(place)
  @count_by_version[held.version] -= 1
  held.car
}

// For each version, whether it has as many of these options as any showroom car does.
fn Showrooms.best_versions(self, factory: Factory, lacking: [Text]) -> List<Bool> {
  scores = factory.versions.map((_, options) => lacking.count(option => options.has(option)))
  var most = 0
  for version, count in @count_by_version {
    if count > 0 { most = max(most, scores[version]) }
  }

  scores.map(score => score == most)
}

// The dealer to take a car of one of these versions from.
fn Showrooms.giver(self, standings: [Standing], buyer: Size, would_do: [Bool]) -> Size? {
  if @by_dealer[buyer].any(held => would_do[held.version]) { return buyer }
  var last: Standing? = none
  for dealer, cars in @by_dealer {
    if cars.is_empty() { continue }
    standing = without_a_car(standings[dealer])
    if last is some(other) and comes_before(standing, other) { continue }
    if cars.any(held => would_do[held.version]) { last = standing }
  }

  last?.dealer
}

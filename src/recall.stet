// Chooses which car to take back, where several would do. It's taken from the dealer that would
// rank last with one car fewer: the car furthest down its list, and then the highest-numbered.
import ./build_list { BuildList, Purpose }
import ./supply { Standing, comes_before }

// Where a dealer would stand if it gave up a car.
fn without_a_car(standing: Standing) -> Standing {
  Standing { ..standing, cars: standing.cars - 1 }
}

// A car, its place on its dealer's list, and where that dealer would stand once it was taken.
data Turn { car: Size, position: Size, standing: Standing }

fn goes_first(a: Turn, b: Turn) -> Bool { comes_before(b.standing, a.standing) }

// The cars that a cut in an option could take, from showrooms or from customers.
pub type Cut { turns: Heap<Turn> }

pub fn Cut.new(list: BuildList, standings: [Standing], option: Str, purpose: Purpose) -> Cut {
  var turns = List<Turn>()
  for at, car in list.cars {
    award = car.award else continue
    if award.request.purpose == purpose and list.factory.versions[award.version].has(option) {
      standing = standings[award.request.dealer]
      turns.push(Turn { car: at, position: award.request.position, standing })
    }
  }

  // Each car that a dealer gives up ranks it earlier, so all its turns can be worked out now.
  turns.sort_by_int(turn => turn.position)
  var remaining = copy standings
  for edit turn in reverse turns {
    turn.standing = without_a_car(remaining[turn.standing.dealer])
    remaining[turn.standing.dealer] = turn.standing
  }

  Cut { turns: Heap.of(turns, goes_first) }
}

// Removes the next car to take back, and returns its position in the list.
pub fn Cut.take_next(edit self) -> Size? { @turns.pop(goes_first)?.car }

// A showroom's car, by its positions in the build list, its dealer's choices and the versions.
data Held { car: Size, choice: Size, version: Size }

// Each dealer's showroom cars. One change may serve thousands of orders, and they share this.
pub type Showrooms { by_dealer: List<List<Held>> }

pub fn Showrooms.new(list: BuildList, dealer_count: Size) -> Showrooms {
  var by_dealer = List.filled(dealer_count, List<Held>())
  for at, car in list.cars {
    award = car.award else continue
    if award.request.purpose is :customer { continue }
    version = list.factory.versions.position(award.version) else panic("an award has a version")
    by_dealer[award.request.dealer].push(Held { car: at, choice: award.request.position, version })
  }

  Showrooms { by_dealer }
}

// The car that a dealer would give up, and how many of an order's lacking options it has.
data Offer { dealer: Size, place: Size, score: Int }

// Removes the car to take back for an order of the buyer's, and returns its position in the list.
// It has as many of the lacking options as any showroom car, and is the buyer's own if possible.
pub fn Showrooms.take_for_order(
  edit self,
  list: BuildList,
  standings: [Standing],
  buyer: Size,
  lacking: [Text],
) -> Size? {
  scores = list.factory.versions.map((_, options) => lacking.count(one => options.has(one)))
  var best = @offer_of(buyer, scores)
  for dealer, cars in @by_dealer {
    if cars.is_empty() { continue }

    // The score that this dealer's car needs, to be taken in place of the best so far.
    needed = match best {
      none => 0
      some(offer)
        if offer.dealer != buyer
          and comes_before(
            without_a_car(standings[offer.dealer]),
            without_a_car(standings[dealer]),
          ) => offer.score
      some(offer) => offer.score + 1
    }

    if needed > lacking.size { continue }
    if @offer_of(dealer, scores) is some(offer) and offer.score >= needed { best = offer }
  }

  offer = try best
  @by_dealer[offer.dealer].swap_remove(offer.place).car
}

fn Showrooms.offer_of(self, dealer: Size, scores: [Int]) -> Offer? {
  cars = @by_dealer[dealer]
  place = try cars.find_max_by(held => (scores[held.version], held.choice, held.car))
  Offer { dealer, place, score: scores[cars[place].version] }
}

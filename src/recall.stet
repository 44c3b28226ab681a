// Chooses which car to take back, where several would do. It's taken from the dealer that would
// rank last with one car fewer: the car furthest down its list, and then the highest-numbered.
part recall_terms

import ./build_list { BuildList, Car, Purpose, goes_to, has_option, is_for_showroom, needs_option }
import ./month { Factory }
import ./supply { Standing, comes_before }

// Where a dealer would stand if it gave up a car.
fn without_a_car(standing: Standing) -> Standing {
  Standing { ..standing, cars: standing.cars - 1 }
}

// A car, its place on its dealer's list, and where that dealer would stand once it was taken.
data Turn { car: Size, position: Size, standing: Standing }

fn goes_first(a: Turn, b: Turn) -> Bool { comes_before(b.standing, a.standing) }

// The cars that a cut in an option could take, from showrooms or from customers.
pub type Cut { turns: Heap<Turn> }

pub fn Cut.new(list: BuildList, standings: [Standing], option: Str, purpose: Purpose) -> Cut {
  proved require count_awards_in(standings, list)
  claim result.matches(list, option, purpose)

  var turns = List<Turn>()
  for at, car in list.cars {
    invariant every other: Int {
      turns.count(turn => turn.car == other)
        == Int(other < at and can_cut(list, other, option, purpose))
    }

    invariant every dealer: Int {
      turns.count(turn => turn.standing.dealer == dealer)
        <= list.cars[..at].count(one => goes_to(one, dealer))
    }

    award = car.award else continue
    if award.request.purpose == purpose and list.factory.versions[award.version].has(option) {
      standing = standings[award.request.dealer]
      turns.push(Turn { car: at, position: award.request.position, standing })
    }
  }

  // Each car that a dealer gives up ranks it earlier, so all its turns can be worked out now. They
  // were pushed in the cars' order and the sort is stable, so reading backward meets the car that's
  // furthest down a list first, and among those the highest-numbered.
  turns.sort_by_int(turn => turn.position)
  var remaining = copy standings
  for place in reverse 0..turns.size {
    invariant remaining.size == standings.size
    invariant every turn in turns { turn.standing.dealer < standings.size }
    invariant every dealer, standing in remaining {
      standing.dealer == dealer
        and turns[..place].count(turn => turn.standing.dealer == dealer) <= standing.cars
    }

    invariant every other: Int {
      turns.count(turn => turn.car == other) == Int(can_cut(list, other, option, purpose))
    }

    dealer = turns[place].standing.dealer
    remaining[dealer] = without_a_car(remaining[dealer])
    turns[place].standing = remaining[dealer]
  }

  Cut { turns: Heap.of(turns, goes_first) }
}

// Removes the next car to take back, and returns its position in the list.
pub fn Cut.take_next(edit self) -> Size? {
  claim if result is some(at) { (old self).turns_of(at) > 0 }
  claim every at: Int {
    if result is none { (old self).turns_of(at) == 0 }
  }

  claim every at: Int {
    @turns_of(at) == (old self).turns_of(at) - Int(result is some(taken) and taken == at)
  }

  @turns.pop(goes_first)?.car
}

// A version is a name, which is slow to look up, so the showrooms' index numbers them in two ways.
type FactoryIndex = Size  // a position among all the factory's versions
type Slot = Size          // a position among just the versions that showrooms hold

// A showroom's car, by its positions in the build list and its dealer's choices.
data Held { car: Size, choice: Size, slot: Slot }

// The showrooms' cars. One change may serve thousands of orders, and they all search this, so it
// knows only the versions that showrooms hold, and compares each with an option only once.
pub type Showrooms {
  by_dealer: List<List<Held>>,
  index_by_slot: List<FactoryIndex>,
  count_by_slot: List<Size>,                  // how many of the cars are of each slot's version
  slots_with: Map<Text, List<Bool>> = Map(),  // for each option that an order has lacked
}
  claim @index_by_slot.size == @count_by_slot.size and are_counted(@by_dealer, @count_by_slot)
  claim every cars in @by_dealer { are_distinct(cars) }

pub fn Showrooms.new(list: BuildList, dealer_count: Size) -> Showrooms {
  proved require every car in list.cars {
    if car.award is some(award) { award.request.dealer < dealer_count }
  }

  claim result.matches(list, dealer_count)

  var by_dealer = List.filled(dealer_count, List<Held>())
  var index_by_slot = List<FactoryIndex>(), count_by_slot = List<Size>()
  var slot_by_index: List<Slot?> = List.filled(list.factory.versions.size, none)
  for at, car in list.cars {
    invariant by_dealer.size == dealer_count and count_by_slot.size == index_by_slot.size
    invariant slot_by_index.size == list.factory.versions.size
    invariant every index in index_by_slot { index < slot_by_index.size }
    invariant every index, known in slot_by_index {
      if known is some(slot) { index_by_slot.get(slot) == index }
    }

    invariant are_counted(by_dealer, count_by_slot)
    invariant every count in count_by_slot { count <= at }
    invariant every cars in by_dealer { are_distinct(cars) }
    invariant every dealer, cars in by_dealer {
      every held in cars {
        held.car < at and is_in_showroom(held, dealer, list, index_by_slot)
      }
    }

    invariant every other in 0..at { is_held_if_showrooms(by_dealer, list, other) }

    award = car.award else continue
    if award.request.purpose is :customer { continue }
    index = list.factory.versions.position(award.version) else panic("an award has a version")
    slot = slot_by_index[index] else index_by_slot.size
    if slot == index_by_slot.size {
      slot_by_index[index] = slot
      index_by_slot.push(index)
      count_by_slot.push(0)
    }

    by_dealer[award.request.dealer].push(Held { car: at, choice: award.request.position, slot })
    count_by_slot[slot] += 1
  }

  Showrooms { by_dealer, index_by_slot, count_by_slot }
}

// Removes the car to take back for an order of the buyer's, and returns its position in the list.
// It has as many of the lacking options as any showroom car, and is the buyer's own if possible.
pub fn Showrooms.take_for_order(
  edit self,
  list: BuildList,
  standings: [Standing],
  buyer: Size,
  lacking: [Text],
) -> Size? {
  proved require @matches(list, standings.size)
    and count_awards_in(standings, list)
    and buyer < standings.size
  claim (result is not none) == any car in list.cars { is_for_showroom(car) }
  claim if result is some(at) {
    at < list.cars.size
      and is_for_showroom(list.cars[at])
      and @matches_without(list, standings.size, at)
  }

  claim if result is some(at) {
    every car in list.cars {
      if is_for_showroom(car) {
        lacking.count(option => has_option(list.factory, car, option))
          <= lacking.count(option => has_option(list.factory, list.cars[at], option))
      }
    }
  }

  would_do = @best_slots(list.factory, lacking)
  prove every at, car in list.cars {
    if is_for_showroom(car) { @counts_car(list, car, lacking) }
  } by {
    car_is_counted(self, list, standings.size, at, lacking)
  }

  prove every slot, count in @count_by_slot {
    (count > 0) == any cars in @by_dealer {
      any held in cars { held.slot == slot }
    }
  }

  dealer = try @giver(standings, buyer, would_do)
  place = try @by_dealer[dealer].find_max_by(held => (would_do[held.slot], held.choice, held.car))
  prove is_in_showroom(@by_dealer[dealer][place], dealer, list, @index_by_slot)
  spec best = @by_dealer[dealer][place]
  prove would_do[best.slot]
    and score_of(list.factory, @index_by_slot[best.slot], lacking)
      == lacking.count(option => has_option(list.factory, list.cars[best.car], option))
  held = @by_dealer[dealer].swap_remove(place)
  @count_by_slot[held.slot] -= 1
  held.car
}

// For each slot, whether its version has as many of these options as any showroom car does.
fn Showrooms.best_slots(edit self, factory: Factory, lacking: [Text]) -> List<Bool> {
  proved require @knows_versions_of(factory)
  claim @knows_versions_of(factory)
  claim identical(self, Showrooms { ..old self, slots_with: @slots_with })
  claim result.size == @count_by_slot.size
  claim (any count in @count_by_slot { count > 0 })
    == any slot, count in @count_by_slot { count > 0 and result[slot] }
  claim every best, is_best in result {
    every slot, count in @count_by_slot {
      if is_best and count > 0 {
        score_of(factory, @index_by_slot[slot], lacking)
          <= score_of(factory, @index_by_slot[best], lacking)
      }
    }
  }

  var scores = List.filled(@index_by_slot.size, Size(0))
  for done, option in lacking {
    invariant @knows_versions_of(factory) and scores.size == @index_by_slot.size
    invariant every slot, score in scores {
      score == score_of(factory, @index_by_slot[slot], lacking[..done])
    }

    if not @slots_with.has(option) {
      @slots_with[option] =
        @index_by_slot.map(index => factory.versions.value_at(index).has(option))
    }

    has_it = @slots_with[option]
    for slot, edit score in scores { score += Int(has_it[slot]) }
  }

  var most = 0
  for slot, count in @count_by_slot {
    invariant every done in 0..slot { @count_by_slot[done] == 0 or scores[done] <= most }
    invariant (most == 0 and every done in 0..slot { @count_by_slot[done] == 0 })
      or any done in 0..slot { @count_by_slot[done] > 0 and scores[done] == most }

    if count > 0 { most = max(most, scores[slot]) }
  }

  scores.map(score => score == most)
}

// The dealer to take a car from. `would_do` says of each slot whether its cars will serve.
fn Showrooms.giver(self, standings: [Standing], buyer: Size, would_do: [Bool]) -> Size? {
  proved require buyer < @by_dealer.size
    and standings.size == @by_dealer.size
    and would_do.size == @count_by_slot.size
  proved require every dealer, cars in @by_dealer {
    standings[dealer].dealer == dealer and (cars.is_empty() or standings[dealer].cars > 0)
  }

  claim if result is some(dealer) {
    dealer < @by_dealer.size and any held in @by_dealer[dealer] { would_do[held.slot] }
  } else {
    every cars in @by_dealer {
      every held in cars { not would_do[held.slot] }
    }
  }

  if @by_dealer[buyer].any(held => would_do[held.slot]) { return buyer }
  var last: Standing? = none
  for dealer, cars in @by_dealer {
    invariant if last is some(other) {
      other.dealer < @by_dealer.size
        and any held in @by_dealer[other.dealer] { would_do[held.slot] }
    } else {
      every done in 0..dealer {
        every held in @by_dealer[done] { not would_do[held.slot] }
      }
    }

    if cars.is_empty() { continue }
    standing = without_a_car(standings[dealer])
    if last is some(other) and comes_before(standing, other) { continue }
    if cars.any(held => would_do[held.slot]) { last = standing }
  }

  last?.dealer
}

// The terms that recall's claims are written in. None of this runs.
part of recall

// Whether every award's dealer has a standing, whose cars include its awards.
pub spec fn count_awards_in(standings: [Standing], list: BuildList) -> Bool {
  (every car in list.cars {
    if car.award is some(award) { award.request.dealer < standings.size }
  })
    and every dealer, standing in standings {
      standing.dealer == dealer and list.cars.count(car => goes_to(car, dealer)) <= standing.cars
    }
}

// Whether the car at this position is awarded for this purpose, and has this option.
pub spec fn can_cut(list: BuildList, at: Int, option: Str, purpose: Purpose) -> Bool {
  0 <= at < list.cars.size
    and list.cars[at].award is some(award)
    and award.request.purpose == purpose
    and needs_option(list.factory, award.version, option)
}

pub spec fn Cut.turns_of(self, at: Int) -> Int { @turns.items().count(turn => turn.car == at) }

// Whether it has each car that could be cut, once, and no other.
pub spec fn Cut.matches(self, list: BuildList, option: Str, purpose: Purpose) -> Bool {
  every at: Int { @turns_of(at) == Int(can_cut(list, at, option, purpose)) }
}

spec fn held_of(by_dealer: [List<Held>], slot: Int) -> Int {
  by_dealer.sum(cars => cars.count(held => held.slot == slot))
}

spec fn are_counted(by_dealer: [List<Held>], counts: [Size]) -> Bool {
  (every cars in by_dealer {
    every held in cars { held.slot < counts.size }
  }) and every slot, count in counts { count == held_of(by_dealer, slot) }
}

spec fn are_distinct(cars: [Held]) -> Bool {
  every later in 0..cars.size {
    every earlier in 0..later { cars[earlier].car != cars[later].car }
  }
}

// Whether the list has this car, in its slot's version, in this dealer's showroom.
spec fn is_in_showroom(
  held: Held,
  dealer: Int,
  list: BuildList,
  index_by_slot: [FactoryIndex],
) -> Bool {
  held.car < list.cars.size
    and list.cars[held.car].award is some(award)
    and award.request.purpose is :showroom
    and award.request.dealer == dealer
    and held.slot < index_by_slot.size
    and list.factory.versions.position(award.version) == index_by_slot[held.slot]
}

spec fn is_held_if_showrooms(by_dealer: [List<Held>], list: BuildList, at: Int) -> Bool {
  if 0 <= at < list.cars.size
      and list.cars[at].award is some(award)
      and award.request.purpose is :showroom {
    award.request.dealer < by_dealer.size
      and any held in by_dealer[award.request.dealer] { held.car == at }
  }
}

// Whether its versions are this factory's, and what it remembers of their options is true.
spec fn Showrooms.knows_versions_of(self, factory: Factory) -> Bool {
  (every index in @index_by_slot { index < factory.versions.size })
    and every option, has_it in @slots_with {
      has_it.size == @index_by_slot.size and every slot, index in @index_by_slot {
        has_it[slot] == factory.versions.value_at(index).has(option)
      }
    }
}

// Whether it has exactly the list's showroom cars, apart from any that's about to be taken back.
pub spec fn Showrooms.matches_without(
  self,
  list: BuildList,
  dealer_count: Int,
  taken: Size?,
) -> Bool {
  @by_dealer.size == dealer_count
    and @knows_versions_of(list.factory)
    and (every dealer, cars in @by_dealer {
      every held in cars {
        held.car != taken and is_in_showroom(held, dealer, list, @index_by_slot)
      }
    })
    and every at in 0..list.cars.size { at == taken or is_held_if_showrooms(@by_dealer, list, at) }
}

pub spec fn Showrooms.matches(self, list: BuildList, dealer_count: Int) -> Bool {
  @matches_without(list, dealer_count, none)
}

// How many of these options the factory's version at this index has.
spec fn score_of(factory: Factory, index: Int, options: [Text]) -> Int {
  entry = factory.versions.entry_list().get(index) else return 0
  options.count(option => entry.value.has(option))
}

// Whether a car is counted under a slot, and scores what that slot's version does.
spec fn Showrooms.counts_car(self, list: BuildList, car: Car, lacking: [Text]) -> Bool {
  any slot, count in @count_by_slot {
    count > 0
      and score_of(list.factory, @index_by_slot[slot], lacking)
        == lacking.count(option => has_option(list.factory, car, option))
  }
}

proof fn car_is_counted(
  showrooms: Showrooms,
  list: BuildList,
  dealer_count: Int,
  at: Int,
  lacking: [Text],
) {
  require showrooms.matches(list, dealer_count),
    0 <= at < list.cars.size,
    is_for_showroom(list.cars[at])
  claim showrooms.counts_car(list, list.cars[at], lacking)

  award = list.cars[at].award else return
  held = showrooms.by_dealer[award.request.dealer].first_where(one => one.car == at) else return
  prove showrooms.count_by_slot[held.slot] > 0
  prove score_of(list.factory, showrooms.index_by_slot[held.slot], lacking)
    == lacking.count(option => has_option(list.factory, list.cars[at], option))
}

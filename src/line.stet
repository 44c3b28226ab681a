// The dealers that are waiting for a car, neediest first.
import ./supply { Standing, comes_before }

pub type Line { heap: Heap<Standing> }
  claim is_heap(@heap.items(), comes_before)
  // No dealer is in line twice.
  claim every dealer: Int { places_of(dealer, @heap.items()) <= 1 }

spec fn places_of(dealer: Int, standings: [Standing]) -> Int {
  standings.count(standing => standing.dealer == dealer)
}

pub spec fn Line.waiting(self) -> [Standing] { @heap.items() }

pub fn Line.new(standings: [Standing]) -> Line {
  proved require every at, standing in standings { standing.dealer == at }
  claim every standing: Standing { result.waiting().has(standing) == standings.has(standing) }

  proof can_be_ranked(standings)
  Line { heap: Heap.of(standings, comes_before) }
}

pub fn Line.take_neediest(edit self) -> Standing? {
  claim (result is none) == ((old self).waiting().size == 0)
  claim @waiting().size == max((old self).waiting().size - 1, 0)
  claim if result is some(neediest) {
    (old self).waiting().has(neediest) and is_minimum(neediest, (old self).waiting(), comes_before)
  }

  claim if result is some(neediest) {
    every other: Standing {
      @waiting().has(other) == ((old self).waiting().has(other) and other.dealer != neediest.dealer)
    }
  }

  proof can_be_ranked(@waiting())
  first = @heap.pop(comes_before)
  prove if first is some(neediest) {
    places_of(neediest.dealer, @waiting()) + 1 == places_of(neediest.dealer, (old self).waiting())
  }

  first
}

pub fn Line.rejoin(edit self, standing: Standing) {
  proved require every other in @waiting() { other.dealer != standing.dealer }
  claim every other: Standing {
    @waiting().has(other) == ((old self).waiting().has(other) or other == standing)
  }

  proof can_be_ranked(@waiting() + [standing])
  @heap.push(standing, comes_before)
}

// Gives a dealer that has lost a car its new place.
pub fn Line.move_up(edit self, standing: Standing) {
  claim every other: Standing {
    @waiting().has(other)
      == (((old self).waiting().has(other) and other.dealer != standing.dealer)
        or other == standing)
  }

  proof can_be_ranked(@waiting())
  @heap.retain(other => other.dealer != standing.dealer, comes_before)
  @rejoin(standing)
}

// The ranking and its tie-breaks have no cycles.
proof fn can_be_ranked(standings: [Standing]) {
  claim is_strict_weak_order(standings, comes_before)
}

// The terms that month's claims are written in. None of this runs.
part of month

// A month is accepted exactly when this holds.
pub spec fn Month.is_valid(self) -> Bool {
  @factory.limits_every_option()
    and @factory.has_no_empty_name()
    and are_distinct(@dealers)
    and (every dealer in @dealers { @is_valid_dealer(dealer) and dealer.has_no_empty_name() })
    and @dealers.sum(dealer => dealer.sold) <= u32.max_value()
}

pub spec fn Factory.limits_every_option(self) -> Bool {
  every _, options in @versions {
    every option in options { @limits.has(option) }
  }
}

pub spec fn Factory.has_no_empty_name(self) -> Bool {
  not @versions.has("") and not @limits.has("")
}

pub spec fn Dealer.has_no_empty_name(self) -> Bool {
  @name != "" and every order in @orders { order.id != "" }
}

// Whether this option's limit is now `count`, and the factory is otherwise as it was.
pub spec fn Factory.has_new_limit(self, before: Factory, option: Str, count: u32) -> Bool {
  @production == before.production
    and identical(@versions, before.versions)
    and @limits.get(option) == count
    and every other: Text {
      other == option or @limits.get(other) == before.limits.get(other)
    }
}

// Whether every version that this dealer asks for is one of the factory's.
spec fn Factory.offers_all_of(self, dealer: Dealer) -> Bool {
  (every order in dealer.orders { @versions.has(order.version) })
    and every choice in dealer.choices { @versions.has(choice.version) }
}

pub spec fn Dealer.asks_only_for(self, versions: Set<Text>) -> Bool {
  (every order in @orders { versions.has(order.version) })
    and every choice in @choices { versions.has(choice.version) }
}

spec fn Month.is_valid_dealer(self, dealer: Dealer) -> Bool {
  @factory.offers_all_of(dealer)
    and dealer.days_out_of_stock <= @period_days
    and (dealer.days_out_of_stock < @period_days or dealer.sold == 0)
}

// Whether no two dealers have the same name, and no two orders the same id.
spec fn are_distinct(dealers: [Dealer]) -> Bool {
  every at, dealer in dealers {
    has_distinct_ids(dealer.orders) and every earlier in dealers[..at] {
      earlier.name != dealer.name
        and every order in dealer.orders { not has_order(earlier.orders, order.id) }
    }
  }
}

spec fn has_distinct_ids(orders: [Order]) -> Bool {
  every at, order in orders { not has_order(orders[..at], order.id) }
}

spec fn has_order(orders: [Order], id: Str) -> Bool {
  any order in orders { order.id == id }
}

// A dealer is ranked by its sales on the days when it had something to sell. If there was no such
// day, or if it's short of history and the average rate is higher, it's ranked by the average, and
// marked so.
pub spec fn Month.rates_fairly(self, dealer: Dealer, standing: Standing) -> Bool {
  if @days_with_stock(dealer) <= 0
      or (@is_short_of_history(dealer) and @sold_below_average(dealer)) {
    @is_average_rate(standing.rate) and standing.is_rate_average
  } else {
    standing.rate.sold == dealer.sold
      and standing.rate.days == @days_with_stock(dealer)
      and not standing.is_rate_average
  }
}

pub spec fn Month.is_short_of_history(self, dealer: Dealer) -> Bool {
  dealer.days_out_of_stock >= 1 and @days_with_stock(dealer) < 7
}

spec fn Month.sold_below_average(self, dealer: Dealer) -> Bool {
  dealer.sold * @all_days_with_stock() < @all_sales() * @days_with_stock(dealer)
}

pub spec fn Month.days_with_stock(self, dealer: Dealer) -> Int {
  @period_days - dealer.days_out_of_stock
}

pub spec fn Month.all_sales(self) -> Int { @dealers.sum(dealer => dealer.sold) }

pub spec fn Month.all_days_with_stock(self) -> Int {
  @dealers.sum(dealer => @days_with_stock(dealer))
}

// All the sales, over all the days with something to sell. If there were none, the rate is zero.
spec fn Month.is_average_rate(self, rate: Rate) -> Bool {
  rate.sold == @all_sales() and rate.days == max(@all_days_with_stock(), 1)
}

// Whether a dealer had something to sell, and sold it no faster than this.
pub spec fn Month.sold_no_faster(self, dealer: Dealer, rate: Rate) -> Bool {
  @days_with_stock(dealer) > 0 and dealer.sold * rate.days <= rate.sold * @days_with_stock(dealer)
}

// A dealer that never had a car is never taken to sell more slowly than all of those that had one,
// nor to sell nothing while another sold something.
pub proof fn having_no_stock_never_hurts(plan: Month, starved: Dealer, standing: Standing) {
  require plan.is_valid(), plan.days_with_stock(starved) == 0, plan.rates_fairly(starved, standing)
  claim if any dealer in plan.dealers { plan.days_with_stock(dealer) > 0 } {
    any dealer in plan.dealers { plan.sold_no_faster(dealer, standing.rate) }
  }

  claim if any dealer in plan.dealers { dealer.sold > 0 } { standing.rate.sold > 0 }

  if not plan.dealers.any(dealer => plan.sold_no_faster(dealer, standing.rate)) {
    faster_ones_add_up(plan, plan.dealers, standing.rate)
  }
}

// If each dealer that had stock beats a rate, then so do they all together.
proof fn faster_ones_add_up(plan: Month, dealers: [Dealer], rate: Rate) {
  require every dealer in dealers {
    plan.days_with_stock(dealer) >= 0 and not plan.sold_no_faster(dealer, rate)
  }

  spec sold = dealers.sum(dealer => dealer.sold)
  spec days = dealers.sum(dealer => plan.days_with_stock(dealer))
  claim sold * rate.days >= rate.sold * days + if days > 0 { 1 } else { 0 }

  if dealers.size > 0 { faster_ones_add_up(plan, dealers[..dealers.size - 1], rate) }
}

// A dealer that's short of history is ranked no slower than the average, nor than its own rate. So
// it's never taken to sell nothing while another sold something.
pub proof fn short_history_never_hurts(plan: Month, starved: Dealer, standing: Standing) {
  require plan.is_valid(), plan.dealers.has(starved), plan.rates_fairly(starved, standing)
  require plan.is_short_of_history(starved)
  claim standing.rate.sold * plan.all_days_with_stock() >= plan.all_sales() * standing.rate.days
  claim standing.rate.sold * plan.days_with_stock(starved) >= starved.sold * standing.rate.days
  claim if any dealer in plan.dealers { dealer.sold > 0 } { standing.rate.sold > 0 }
}

// Whether two months have the same period and sales, and each dealer was out of stock for at least
// as long in this one.
pub spec fn Month.has_less_stock_than(self, other: Month) -> Bool {
  @period_days == other.period_days
    and @dealers.size == other.dealers.size
    and every at, dealer in @dealers {
      dealer.sold == other.dealers[at].sold
        and dealer.days_out_of_stock >= other.dealers[at].days_out_of_stock
    }
}

// With the same sales, more days out of stock never lower the rate that a dealer is ranked by, even
// where they make it short of history, or move the average.
pub proof fn running_out_never_hurts(
  stocked: Month,
  starved: Month,
  at: Size,
  before: Standing,
  after: Standing,
) {
  require stocked.is_valid(), starved.is_valid(), starved.has_less_stock_than(stocked)
  require at < stocked.dealers.size
  require stocked.rates_fairly(stocked.dealers[at], before)
  require starved.rates_fairly(starved.dealers[at], after)
  claim after.rate.sold * before.rate.days >= before.rate.sold * after.rate.days
}

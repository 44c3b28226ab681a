// The terms that month's claims are written in. None of this runs.
part of month

// A month is accepted exactly when this holds.
pub spec fn Month.is_valid(self) -> Bool {
  @factory.limits_every_option()
    and are_distinct(@dealers)
    and (every dealer in @dealers { @is_valid_dealer(dealer) })
    and @dealers.sum(dealer => dealer.sold) <= u32.max_value()
}

pub spec fn Factory.limits_every_option(self) -> Bool {
  every _, options in @versions {
    every option in options { @limits.has(option) }
  }
}

// Whether every version that this dealer asks for is one of the factory's.
pub spec fn Factory.offers_all_of(self, dealer: Dealer) -> Bool {
  (every order in dealer.orders { @versions.has(order.version) })
    and every choice in dealer.choices { @versions.has(choice.version) }
}

spec fn Month.is_valid_dealer(self, dealer: Dealer) -> Bool {
  @factory.offers_all_of(dealer)
    and dealer.days_out_of_stock <= @period_days
    and (dealer.days_out_of_stock < @period_days or dealer.sold == 0)
}

// Whether no two dealers have the same name, and no two orders the same id.
spec fn are_distinct(dealers: [Dealer]) -> Bool {
  every at, dealer in dealers {
    has_distinct_ids(dealer.orders) and every earlier in dealers[..at] {
      earlier.name != dealer.name
        and every order in dealer.orders { not has_order(earlier.orders, order.id) }
    }
  }
}

spec fn has_distinct_ids(orders: [Order]) -> Bool {
  every at, order in orders { not has_order(orders[..at], order.id) }
}

spec fn has_order(orders: [Order], id: Str) -> Bool {
  any order in orders { order.id == id }
}

// Draws random months, and random changes to make to them.
import random
import ./model { Model, Want }
import ./month { Month }
import ./samples { dealer_named, factory, month_of, ordered, wants }

const version_names: List<Text> = ["Base", "Eco", "Sport", "Top"]

// The numbers are small, so that ties, empty lots and shortages are common.
pub fn random_month(edit rng: random.Rng, period_days: month.PeriodDays) -> Month {
  plant = factory(u32(rng.below(20)), hybrid: u32(rng.below(6)), red: u32(rng.below(6)))
  var plan = Month { ..month_of(plant, []), period_days }
  for at in 0..1 + rng.below(4) {
    var dealer = dealer_named("{at}", days_out_of_stock: u16(rng.below(period_days + 1)))
    dealer.sold = if dealer.days_out_of_stock == period_days { 0 } else { u32(rng.below(5)) }
    dealer.in_stock = u32(rng.below(3))
    dealer.in_transit = u32(rng.below(3))
    for order in 0..rng.below(4) {
      dealer.orders.push(ordered("{at}-{order}", version_names[rng.below(4)], rng.below(4) > 0))
    }

    for _ in 0..rng.below(5) {
      dealer.choices.push(wants(u32(rng.below(5)), version_names[rng.below(4)]))
    }

    plan.dealers.push(dealer)
  }

  plan
}

// With a third option, there's a choice of how many lacking options a car has.
pub fn month_to_change(edit rng: random.Rng) -> Month {
  var plan = random_month(edit rng, 10)
  plan.factory.limits["sunroof"] = u32(rng.below(6))
  for version in ["Eco", "Sport", "Top"] {
    if rng.below(2) == 0 { plan.factory.versions[version].push("sunroof") }
    rng.shuffle(edit plan.factory.versions[version])  // Shortages are named in the version's order.
  }

  plan
}

pub type Change =
  | decline(car: Int, want: Want)
  | verify(order: Want)
  | cancel(order: Want)
  | limit(option: Text, count: u32)
  | amend(order: Want, version: Text)
  | order(dealer: Int, version: Text)

// A change, which may be one to refuse. It's none if there's no car or order for the kind drawn.
pub fn random_change(edit rng: random.Rng, model: Model) -> Change? {
  match rng.below(9) {
    0 => {
      (car, want) = try rng.choice(model.awards().filter(((_, one)) => not one.is_order))
      :decline(car, want)
    }
    1 => :verify(try rng.choice(model.orders()))
    2 => :cancel(try rng.choice(model.orders()))
    3 | 4 => :limit(model.plan.factory.limits.keys()[rng.below(3)], u32(rng.below(8)))
    5 | 6 => :amend(try rng.choice(model.orders()), version_names[rng.below(4)])
    else => :order(rng.below(model.plan.dealers.size), version_names[rng.below(4)])
  }
}

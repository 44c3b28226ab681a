// What's known at the start of a month: what the factory can build, and how each dealer stands.
part month_terms

import json { Json }
import ./supply { Rate, Standing }

pub data Month {
  factory: Factory,
  period_days: PeriodDays,  // how many days the dealers' recent sales cover
  dealers: List<Dealer>,
}

pub type PeriodDays = u16 where it >= 1

pub data Factory {
  production: u32,
  limits: Map<Text, u32> = Map(),   // how many cars may have each scarce option
  versions: Map<Text, List<Text>>,  // the scarce options that each version has
}

pub data Dealer {
  name: Text,
  sold: u32,
  days_out_of_stock: u16,
  in_stock: u32,
  in_transit: u32,
  orders: List<Order> = [],    // oldest first
  choices: List<Choice> = [],  // for the showroom, best first
}

// A customer's order for one car.
pub data Order { id: Text, version: Text, verified: Bool }

// A version that a dealer wants for its showroom, and the most that it will take.
pub data Choice { version: Text, quantity: u32 }

Month is Json

// The ways in which a month can contradict itself, or have something that no change could name.
pub type Mistake =
  | unknown_option(version: Text, option: Text)
  | unknown_version(dealer: Text, version: Text)
  | repeated_dealer(Text)
  | repeated_order(Text)
  | out_of_stock_too_long(dealer: Text)
  | sold_without_stock(dealer: Text)
  | too_many_sales
  | empty_dealer_name
  | empty_version_name
  | empty_option_name
  | empty_order_id(dealer: Text)

Mistake is Shown {
  fn text(self) -> Text {
    match self {
      :unknown_option(version, option) => "{version} has \"{option}\", which isn't in the limits"
      :unknown_version(dealer, version) => "{dealer} wants \"{version}\", which isn't a version"
      :repeated_dealer(name) => "two dealers are named {name}"
      :repeated_order(id) => "two orders have the id {id}"
      :out_of_stock_too_long(dealer) => "{dealer} was out of stock for longer than the period"
      :sold_without_stock(dealer) => "{dealer} sold cars, but was out of stock on every day"
      :too_many_sales => "the dealers' sales add up to more than {u32.max_value()}"
      :empty_dealer_name => "a dealer's name is empty"
      :empty_version_name => "a version's name is empty"
      :empty_option_name => "an option's name is empty"
      :empty_order_id(dealer) => "{dealer} has an order with an empty id"
    }
  }
}

// A misspelled or repeated field is refused, so that a limit can't be lost unnoticed.
pub fn Month.from_json(source: [u8]) -> Month fails json.Error { json.decode_strict<Month>(source) }

// Fails with the first mistake that it finds.
pub fn Month.validate(self) fails Mistake {
  claim succeeds == @is_valid()
  claim if succeeds { @dealers.size <= u32.max_value() }  // A Set holds no more names than this.

  @factory.validate()
  var names = Set<Text>(), order_ids = Set<Text>()
  for at, dealer in @dealers {
    invariant every name: Text {
      names.has(name) == any one in @dealers[..at] { one.name == name }
    }

    invariant every id: Text {
      order_ids.has(id) == any one in @dealers[..at] { has_order(one.orders, id) }
    }

    invariant names.size == at
    invariant are_distinct(@dealers[..at])
    invariant every one in @dealers[..at] { @is_valid_dealer(one) and one.has_no_empty_name() }

    if dealer.name.is_empty() { fail Mistake.empty_dealer_name }
    if dealer.orders.any(order => order.id.is_empty()) { fail Mistake.empty_order_id(dealer.name) }
    if not names.add(dealer.name) { fail Mistake.repeated_dealer(dealer.name) }
    for position, order in dealer.orders {
      invariant every id: Text {
        order_ids.has(id)
          == (has_order(dealer.orders[..position], id)
            or any one in @dealers[..at] { has_order(one.orders, id) })
      }

      invariant has_distinct_ids(dealer.orders[..position])
      invariant every one in @dealers[..at] {
        every done in dealer.orders[..position] { not has_order(one.orders, done.id) }
      }

      if not order_ids.add(order.id) { fail Mistake.repeated_order(order.id) }
    }

    @validate_dealer(dealer)
  }

  if @total_sold() > u32.max_value() { fail Mistake.too_many_sales }
}

fn Factory.validate(self) {
  claim succeeds == (@limits_every_option() and @has_no_empty_name())

  if @versions.has("") { fail Mistake.empty_version_name }
  if @limits.has("") { fail Mistake.empty_option_name }
  for version, options in @versions {
    if options.first_where(option => not @limits.has(option)) is some(unknown) {
      fail Mistake.unknown_option(version, unknown)
    }
  }
}

fn Month.validate_dealer(self, dealer: Dealer) {
  claim succeeds == @is_valid_dealer(dealer)

  if dealer.days_out_of_stock > @period_days { fail Mistake.out_of_stock_too_long(dealer.name) }
  if dealer.days_out_of_stock == @period_days and dealer.sold > 0 {
    fail Mistake.sold_without_stock(dealer.name)
  }

  for version in dealer.wanted_versions() {
    if not @factory.versions.has(version) { fail Mistake.unknown_version(dealer.name, version) }
  }
}

fn Dealer.wanted_versions(self) -> List<Text> {
  @orders.map(order => order.version) + @choices.map(choice => choice.version)
}

// The versions that any order or choice names.
pub fn Month.wanted_versions(self) -> Set<Text> {
  proved require @is_valid()
  claim every dealer in @dealers { dealer.asks_only_for(result) }
  claim every version in result { @factory.versions.has(version) }

  var wanted = Set<Text>()
  for at, dealer in @dealers {
    invariant every done in @dealers[..at] { done.asks_only_for(wanted) }

    wanted.extend(dealer.wanted_versions())
  }

  wanted
}

fn Month.total_sold(self) -> i128 {
  claim result == @dealers.sum(dealer => dealer.sold)

  @dealers.sum(dealer => i128(dealer.sold))
}

// All the dealers' sales, over all the days on which they had something to sell.
fn Month.average_rate(self) -> Rate {
  proved require @is_valid() and @dealers.size <= u32.max_value()
  claim @is_average_rate(result)

  days = @dealers.sum(dealer => Int(@period_days) - dealer.days_out_of_stock)
  if days == 0 { return Rate { sold: 0, days: 1 } }  // At a launch, nobody has had a car yet.
  Rate { sold: u32(@total_sold()), days }
}

// A dealer that ran out, and had something to sell on fewer days than this, is short of history.
const enough_selling_days = 7

// A dealer's own rate, or none if it's ranked by the average: it never had anything to sell, or
// it's short of history and the average is higher.
fn Month.own_rate_to_rank_by(self, dealer: Dealer, average: Rate) -> Rate? {
  own = try supply.selling_rate(dealer.sold, @period_days, dealer.days_out_of_stock)
  is_short = dealer.days_out_of_stock > 0 and own.days < enough_selling_days
  if is_short and average.is_faster_than(own) { none } else { own }
}

// Where each dealer of a valid month stands before any award.
pub fn Month.standings(self) -> List<Standing> {
  proved require @is_valid() and @dealers.size <= u32.max_value()
  claim result.size == @dealers.size
  claim every at, dealer in @dealers {
    result[at].dealer == at and result[at].cars == dealer.in_stock + dealer.in_transit
  }

  claim every at, dealer in @dealers { @rates_fairly(dealer, result[at]) }

  average = @average_rate()
  List.filled_by(@dealers.size, at => {
    dealer = @dealers[at]
    own_rate = @own_rate_to_rank_by(dealer, average)
    Standing {
      dealer: at,
      cars: Int(dealer.in_stock) + dealer.in_transit,
      rate: own_rate else average,
      is_rate_average: own_rate is none,
    }
  })
}

// Selling rates and days of supply, which decide whose turn it is. Both are kept as exact
// fractions, so that rounding never decides who gets a car.

// So many cars sold in so many days on which there was something to sell.
pub data Rate { sold: u32, days: SellingDays }

pub type SellingDays = Size where it >= 1

// A dealer's own selling rate. It has none if it never had anything to sell.
pub fn selling_rate(sold: u32, period_days: u16, days_out_of_stock: u16) -> Rate? {
  claim (result is none) == (days_out_of_stock >= period_days)
  claim if result is some(rate) {
    rate.sold == sold and rate.days + days_out_of_stock == period_days
  }

  Rate { sold, days: try SellingDays.of(Int(period_days) - days_out_of_stock) }
}

pub fn Rate.is_faster_than(self, other: Rate) -> Bool {
  i128(@sold) * other.days > i128(other.sold) * @days
}

// Making the period longer by days with nothing to sell leaves a dealer's own rate just as it was.
pub proof fn empty_days_change_nothing(sold: u32, period: u16, empty: u16, more: u16) {
  require empty <= period, period + more <= u16.max_value()
  claim selling_rate(sold, u16(period + more), u16(empty + more))
    == selling_rate(sold, period, empty)
}

// Of two dealers with the same sales, the one that was out of stock for longer is never slower.
pub proof fn empty_days_never_hurt(sold: u32, period: u16, fewer: u16, more: u16) {
  require fewer <= more
  claim if selling_rate(sold, period, fewer) is some(stocked)
      and selling_rate(sold, period, more) is some(starved) {
    not stocked.is_faster_than(starved)
  }
}

// Where a dealer stands in the line for the next car.
pub data Standing {
  dealer: Size,                   // its position in the month's list of dealers
  cars: Cars,                     // in stock, in transit and awarded so far
  rate: Rate,                     // the one that it's ranked by
  is_rate_average: Bool = false,  // whether that's the dealers' average, and not its own
}

// A dealer's cars are the sum of three counts that each fit a u32: in stock, in transit and
// awarded.
const most_cars = 3 * Int(u32.max_value())

pub type Cars = Int where 0 <= it <= most_cars

// A number of days, as a fraction. A denominator of 0 means forever.
pub data Days { numerator: i128, denominator: u32 }

// How long the dealer's cars will last. An empty lot lasts no time, even if nothing sells there.
pub fn Standing.days_of_supply(self) -> Days {
  if @cars == 0 { return Days { numerator: 0, denominator: 1 } }
  Days { numerator: i128(@cars) * @rate.days, denominator: @rate.sold }
}

// The days of supply to the nearest tenth, for printing, or none if the cars will last forever.
pub fn Standing.tenths_of_days(self) -> i128? {
  claim never panics
  claim (result is none) == (@cars > 0 and @rate.sold == 0)
  claim if @cars == 0 { result == 0 }

  // It's within half a tenth of the cars divided by the rate.
  claim if result is some(tenths) {
    (2 * tenths - 1) * @rate.sold <= 20 * @cars * @rate.days <= (2 * tenths + 1) * @rate.sold
  }

  days = @days_of_supply()
  if days.denominator == 0 { return none }
  (days.numerator * 10 + days.denominator / 2) / days.denominator
}

pub fn Days.is_less_than(self, other: Days) -> Bool {
  @numerator * other.denominator < other.numerator * @denominator
}

// The fewest days of supply come first. A tie goes to the faster seller, then to the dealer with
// fewer cars, and then to the one that's listed first.
pub fn comes_before(a: Standing, b: Standing) -> Bool {
  claim never panics
  claim if runs_out_sooner(a, b) { result }
  claim if runs_out_sooner(b, a) { not result }

  if a.days_of_supply().is_less_than(b.days_of_supply()) { return true }
  if b.days_of_supply().is_less_than(a.days_of_supply()) { return false }
  if a.rate.is_faster_than(b.rate) { return true }
  if b.rate.is_faster_than(a.rate) { return false }
  (a.cars, a.dealer) < (b.cars, b.dealer)
}

pub spec fn runs_out_sooner(a: Standing, b: Standing) -> Bool {
  (a.cars == 0 and b.cars > 0)
    or a.cars * a.rate.days * b.rate.sold < b.cars * b.rate.days * a.rate.sold
}

// What the tests share: the demo's month, ways to build small ones, and a way to read the report.
import ./allocation { Allocation, allocate }
import ./month { Choice, Dealer, Factory, Month, Order }
import ./report

pub const march_json: [u8] = embed "../demo/march.json"

pub fn march() -> Allocation { allocate(Month.from_json(march_json)) }

pub fn factory(production: u32, hybrid: u32 = 99, red: u32 = 99) -> Factory {
  var versions = Map<Text, List<Text>>()
  versions["Base"] = []
  versions["Eco"] = ["hybrid"]
  versions["Sport"] = ["red"]
  versions["Top"] = ["hybrid", "red"]
  Factory { production, limits: Map.of_pairs([("hybrid", hybrid), ("red", red)]), versions }
}

pub fn month_of(take plant: Factory, take dealers: List<Dealer>) -> Month {
  Month { factory: plant, period_days: 30, dealers }
}

pub fn dealer_named(
  name: Str,
  sold: u32 = 10,
  days_out_of_stock: u16 = 0,
  in_stock: u32 = 0,
  in_transit: u32 = 0,
  take orders: List<Order> = [],
  take choices: List<Choice> = [],
) -> Dealer {
  Dealer { name, sold, days_out_of_stock, in_stock, in_transit, orders, choices }
}

pub fn wants(quantity: u32, version: Str) -> Choice { Choice { version, quantity } }

pub fn ordered(id: Str, version: Str, verified: Bool = true) -> Order {
  Order { id, version, verified }
}

// The report's lines, with one space between columns.
pub fn lines_of(outcome: Allocation) -> List<Text> {
  report.to_text(outcome).lines().map(line => line.words().list().join(" "))
}

// The library has to agree with the slow model on random months, in every award and in every word
// of the report.
import random
import ./allocation { Allocation, allocate }
import ./change_row { ChangeRow }
import ./draws { Change, month_to_change, random_change, random_month }
import ./model { Event, Model, Want }
import ./month
import ./samples { lines_of, ordered }

fn cars_of(real: Allocation) -> List<Want?> {
  real.list.cars.map(car => car.award.map(award => Want {
    dealer: award.request.dealer,
    is_order: award.request.purpose is :customer,
    position: award.request.position,
    version: award.version,
  }))
}

const no_cells = ChangeRow {
  change: "",
  dealer: "",
  car: "",
  order: "",
  version: "",
  option: "",
  count: "",
}

// Why a row is refused, or none if its change was made.
fn refusal_of(row: ChangeRow, edit real: Allocation) -> Text? {
  row.apply_to(edit real) catch bad { return bad.reason }
  none
}

// Makes a change in both, and leaves it to the caller to have the model award cars.
fn make_change(change: Change, edit model: Model, edit real: Allocation) {
  match change {
    :decline(car, want) => {
      real.decline(car + 1, "{want.dealer}")
      model.decline(car, want)
    }
    :verify(order) => {
      edit own = model.plan.dealers[order.dealer].orders[order.position]
      if model.cancelled.has(own.id) {
        expect real.verify(own.id) fails :order_cancelled
      } else if own.verified {
        expect real.verify(own.id) fails :already_verified
      } else {
        real.verify(own.id)
        own.verified = true
      }
    }
    :cancel(order) => {
      id = model.plan.dealers[order.dealer].orders[order.position].id
      if model.cancelled.has(id) {
        expect real.cancel(id) fails :order_cancelled
        return
      }

      real.cancel(id)
      model.cancelled.push(id)
      if model.cars.find(order) is some(car) { model.free(car, "order {id} cancelled") }
    }
    :limit(option, count) => {
      real.set_limit(option, count)
      model.set_limit(option, count)
    }
    :amend(order, version) => {
      id = model.plan.dealers[order.dealer].orders[order.position].id
      if model.cancelled.has(id) {
        expect real.amend(id, version) fails :order_cancelled
      } else if model.amended(order, version) is some(after) {
        real.amend(id, version)
        model = after
      } else {
        expect real.amend(id, version) fails :option_used_up(..)
        short = model.lacking(version, model.customers_cars().filter(car => car != order))
        expect refusal_of(ChangeRow { ..no_cells, change: "amend", order: id, version }, edit real)
          == "its car would go over the limit for {short.join(" and ")}, even with no showroom cars"
      }
    }
    :order(dealer, version) => {
      id = "{dealer}-{model.plan.dealers[dealer].orders.size}"
      real.add_order("{dealer}", id, version)
      model.plan.dealers[dealer].orders.push(ordered(id, version))
    }
  }
}

test "the library agrees with the model, before and after each decline" {
  set_time_limit(120s)

  // One period is shorter than a week, and in the other, dealers fall on both sides of a week.
  period_days: month.PeriodDays = each(3, 10)
  var rng = random.new(1), declined = 0
  for _ in 0..2_000 {
    var model = Model { plan: random_month(edit rng, period_days) }
    var real = allocate(model.plan)
    model.award_all()
    expect cars_of(real) == model.cars
    expect lines_of(real) == model.report_lines()

    for _ in 0..model.cars.size {
      car = rng.below(model.cars.size)
      want = model.cars[car] else continue
      if want.is_order { continue }
      real.decline(car + 1, "{want.dealer}")
      model.decline(car, want)
      model.award_all()
      expect cars_of(real) == model.cars
      expect lines_of(real) == model.report_lines()
      declined += 1
    }
  }

  expect declined > 2_000
}

test "the library agrees with the model after each change" {
  set_time_limit(120s)

  var rng = random.new(each(2, 3)), events = List<Event>()
  for _ in 0..3_000 {
    var model = Model { plan: month_to_change(edit rng) }
    var real = allocate(model.plan)
    model.award_all()
    for _ in 0..20 {
      if random_change(edit rng, model) is some(change) {
        make_change(change, edit model, edit real)
      }

      model.award_all()
      expect cars_of(real) == model.cars
      expect lines_of(real) == model.report_lines()
    }

    events.append(model.events)
  }

  for words in ["declined", "for order", "cancelled", "was cut", "changed from"] {
    expect events.count(event => event.words.contains(words)) > 300
  }
}

test "a decline from an earlier list gives up the car that it means, or nothing" {
  set_time_limit(120s)

  var rng = random.new(4), stale = 0
  for _ in 0..2_000 {
    var model = Model { plan: month_to_change(edit rng) }
    var real = allocate(model.plan)
    model.award_all()
    earlier = model.awards()
    for _ in 0..10 {
      if random_change(edit rng, model) is some(change) {
        make_change(change, edit model, edit real)
      }

      model.award_all()
    }

    for (car, meant) in earlier {
      row = ChangeRow {
        ..no_cells,
        change: "decline",
        dealer: "{meant.dealer}",
        car: "{car + 1}",
        version: meant.version,
      }

      refusal = refusal_of(row, edit real)
      match model.cars[car] {
        some(now) if now.dealer == meant.dealer and not now.is_order => {
          if now.version == meant.version {
            expect refusal is none
            model.decline(car, now)
            model.award_all()
          } else {
            expect refusal == "the car's version is now {now.version}"
            stale += 1
          }
        }
        else => expect refusal is not none
      }

      expect cars_of(real) == model.cars
    }

    expect lines_of(real) == model.report_lines()
  }

  expect stale > 50
}

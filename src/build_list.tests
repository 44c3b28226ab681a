import ./samples { factory }
import ./supply { Rate }

fn award_of(version: Str, dealer: Size = 0, purpose: Purpose = :showroom) -> Award {
  Award {
    request: Request { dealer, purpose, position: 0 },
    version,
    standing: Standing { dealer, cars: 0, rate: Rate { sold: 1, days: 1 } },
  }
}

test "an award uses up a car, and one of each of its options" {
  var list = BuildList(factory(2, hybrid: 2, red: 1))
  list.assign(0, award_of("Top"))
  expect list.left_of("hybrid") == 1 and list.left_of("red") == 0
  expect list.shortage("Top", :showroom) == "red"
  expect list.shortage("Eco", :showroom) is none

  list.assign(1, award_of("Base"))
  expect list.awarded_for(award_of("Base").request) == 2
  expect not list.has_free_car()
}

test "an option that a version lists twice is used once" {
  var plant = factory(1, red: 1)
  plant.versions["Sport"] = ["red", "red"]
  var list = BuildList(plant)
  list.assign(0, award_of("Sport"))
  expect list.left_of("red") == 0
}

test "a car that's taken back releases its options, and is free for other dealers" {
  var list = BuildList(factory(1, red: 1))
  list.assign(0, award_of("Sport", dealer: 4))
  list.take_back(0, :declined)
  expect list.left_of("red") == 1
  expect list.free_car_for(4, :showroom) is none
  expect list.free_car_for(5, :showroom) == 0
  expect list.free_car_for(4, :customer) == 0
}

test "free cars keep their order when one is awarded from the middle of the queue" {
  var list = BuildList(factory(3))
  for at in 0..3 { list.assign(at, award_of("Base", dealer: at)) }
  for at in [2, 0, 1] { list.take_back(at, :declined) }
  expect list.free_car_for(2, :showroom) == 0
  list.assign(0, award_of("Base", dealer: 2))
  expect list.free_car_for(0, :showroom) == 2
  expect list.free_car_for(2, :showroom) == 1
  expect list.cars[0].history.map(loss => (loss.request.dealer, loss.cause)) == [(0, :declined)]
}

test "only customers' cars count against an order" {
  var list = BuildList(factory(2, hybrid: 1, red: 1))
  list.assign(0, award_of("Eco"))
  list.assign(1, award_of("Sport", purpose: :customer))
  expect list.shortage("Top", :showroom) == "hybrid"
  expect list.shortage("Top", :customer) == "red"
  expect list.used_up_options(:customer) == ["red"]
  expect list.has_cars_for(:customer) and not list.has_cars_for(:showroom)
}

fn standing(cars: Cars, sold: u32, days: SellingDays, dealer: Size = 0) -> Standing {
  Standing { dealer, cars, rate: Rate { sold, days } }
}

test "a rate counts only the days with something to sell" {
  expect selling_rate(12, 60, 0) == Rate { sold: 12, days: 60 }
  expect selling_rate(12, 60, 59) == Rate { sold: 12, days: 1 }
  expect selling_rate(0, 60, 60) is none
}

test "days of supply are rounded to the nearest tenth, and up from a half" {
  expect standing(1, 3, 1).tenths_of_days() == 3
  expect standing(1, 4, 1).tenths_of_days() == 3
  expect standing(0, 0, 30).tenths_of_days() == 0
  expect standing(1, 0, 30).tenths_of_days() is none
}

test "a fast seller with more cars can be needier than a slow one" {
  expect comes_before(standing(10, 30, 30), standing(2, 3, 30))
}

test "a dealer that sells nothing comes last, unless its lot is empty" {
  expect comes_before(standing(1_000, 1, 60), standing(1, 0, 60))
  expect comes_before(standing(0, 0, 60), standing(1, 1_000, 60))
}

test "a tie goes to the faster seller, then to fewer cars, then to the first listed" {
  expect comes_before(standing(4, 20, 30, dealer: 1), standing(2, 10, 30))
  expect comes_before(standing(1, 0, 30, dealer: 1), standing(2, 0, 30))
  expect comes_before(standing(2, 10, 30), standing(2, 20, 60, dealer: 1))
}

test "the smallest difference between the largest numbers counts" {
  most = u32.max_value()
  expect comes_before(standing(most - 2, most - 1, 65_535), standing(most - 1, most, 65_535))
}

test "of two dealers, exactly one comes first" (cars: (u32, u32), rates: (Rate, Rate)) {
  a = Standing { dealer: 0, cars: cars.0, rate: rates.0 }
  b = Standing { dealer: 1, cars: cars.1, rate: rates.1 }
  expect comes_before(a, b) != comes_before(b, a)
}

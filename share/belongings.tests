import ./terms { WearCeiling, WearRate, starting_terms }

pub fn thing(
  description: Description,
  category: Category,
  price: Price,
  years: Years = 0,
) -> Belonging {
  Belonging { description, category, price, years }
}

fn at(wear_rate: WearRate, wear_ceiling: WearCeiling = 100) -> Cover {
  Cover { category: :other, wear_rate, wear_ceiling, limit: 0 }
}

test "wear is the yearly rate times the age, counted by the month" {
  chairs = Belonging { ..thing("Chair", :furniture, 150, years: 2), quantity: 4, months: 6 }
  expect chairs.replacement() == 600 and chairs.wear(at(8)) == 120
  expect chairs.value(starting_terms) == 480
}

test "part of a cent goes to the policyholder" {
  expect thing("Pan", :kitchenware, 19.99, years: 1).wear(at(7.5)) == 1.49
}

test "something new has no wear, and something old loses no more than its price" {
  expect thing("Coat", :clothing, 200).value(starting_terms) == 200
  old_coat = thing("Coat", :clothing, 200, years: each(5, 6, 999))
  expect old_coat.wear(at(20)) == 200 and not old_coat.is_held_at_ceiling(at(20))
}

test "wear stops at the ceiling, and is rounded down there too" {
  coat = thing("Coat", :clothing, 19.99, years: 4)
  expect coat.wear(at(20, wear_ceiling: 80)) == 15.99
  expect not coat.is_held_at_ceiling(at(20, wear_ceiling: 80))
  expect coat.wear(at(20, wear_ceiling: 79.9)) == 15.97
  expect coat.is_held_at_ceiling(at(20, wear_ceiling: 79.9))
  expect coat.wear(at(20, wear_ceiling: 0)) == 0
  expect thing("Coat", :clothing, 200, years: each(5, 6, 999)).value(starting_terms) == 40
}

test "the largest figures that can be typed don't overflow" {
  hoard = Belonging { ..thing("Gem", :valuables, 1_000_000, years: 999), quantity: 9_999 }
  expect hoard.wear(at(100)) == 9_999_000_000
}

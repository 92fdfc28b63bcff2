import ./terms { starting_terms }

pub fn thing(
  description: Description,
  category: Category,
  price: Price,
  years: Years = 0,
) -> Belonging {
  Belonging { description, category, price, years }
}

test "wear is the yearly rate times the age, counted by the month" {
  chairs = Belonging { ..thing("Chair", :furniture, 150, years: 2), quantity: 4, months: 6 }
  expect chairs.replacement() == 600 and chairs.wear(8) == 120
  expect chairs.value(starting_terms) == 480
}

test "part of a cent goes to the policyholder" {
  expect thing("Pan", :kitchenware, 19.99, years: 1).wear(7.5) == 1.49
}

test "something new has no wear, and something old loses no more than its price" {
  expect thing("Coat", :clothing, 200).value(starting_terms) == 200
  expect thing("Coat", :clothing, 200, years: each(5, 6, 999)).value(starting_terms) == 0
}

test "the largest figures that can be typed don't overflow" {
  hoard = Belonging { ..thing("Gem", :valuables, 1_000_000, years: 999), quantity: 9_999 }
  expect hoard.wear(100) == 9_999_000_000
}

import ./belongings { thing }
import ./terms { starting_terms }

fn line_for(settled: Belonging, quantity: Quantity, spent: Spent, before: Int = 0) -> ReceiptLine {
  day = time.Date.parse("2025-04-01") else panic("that's a date")
  Receipt { item_id: "a", settled, purchase: Purchase { quantity, spent, day } }.line(
    before, starting_terms,
  )
}

test "a receipt is worth the wear, less any shortfall, and spending more adds nothing" {
  sofa = thing("Sofa", :furniture, 2_000, years: 6)
  expect line_for(sofa, 1, each(2_000, 2_000.01, 2_300)).value == 960
  expect line_for(sofa, 1, 1_200) is ReceiptLine { wear, shortfall, value, .. }
    and (wear, shortfall, value) == (960, 800, 160)
  expect line_for(sofa, 1, 1_040.01).value == 0.01
  expect line_for(sofa, 1, each(1_040, 0.01)).value == 0
}

test "receipts for one at a time add up to all of the wear, to the cent" {
  bowls = Belonging { ..thing("Bowl", :kitchenware, 33.35, years: 1), quantity: 3, months: 1 }
  expect [0, 1, 2].map(before => line_for(bowls, 1, 50, before: before).value) == [2.70, 2.71, 2.71]
  expect line_for(bowls, 3, 150).value == 8.12
}

test "the largest figures that can be typed don't overflow" {
  hoard = Belonging { ..thing("Throne", :furniture, 1_000_000, years: 999), quantity: 9_999 }
  expect line_for(hoard, 9_999, Usd.units(Int.max_value())).value == 7_999_200_000
  expect line_for(hoard, 9_999, 0.01).shortfall == 9_998_999_999.99
}

import ../share/belongings { Belonging, thing }
import ../share/terms { Cover, Percent, WearCeiling, starting_terms }

fn all_accepted(batch: [Belonging]) -> Map<Text, Item> {
  var items = Map<Text, Item>()
  for i, listed in batch {
    items["{i}"] = Item {
      listed: :belonging(listed),
      sent_at: Moment.epoch(),
      ruling: some(:accepted),
    }
  }

  items
}

fn settled(chosen: Terms, batches: [List<Belonging>]) -> Ledger {
  var book = Ledger { terms: chosen }
  signature = Signature { signer_id: "jo", limit: 10_000_000, at: Moment.epoch() }
  for batch in batches { book.settle(all_accepted(batch), signature) }
  book
}

fn payments(batches: [List<Belonging>]) -> List<Usd> {
  settled(starting_terms, batches).settlements.map(it => it.worksheet.payment)
}

// The limit before wear would give $2,050, and the deductible before the limit $2,900.
test "wear comes off first, then the limit applies, and then the deductible" {
  sheet = Ledger { terms: starting_terms }.work_out([
    :belonging(thing("TV", :electronics, 4_000, years: 1)),
  ])
  expect sheet.wear() == 600 and sheet.over_limits() == 400
  expect sheet.deductible == 500 and sheet.payment == 2_500
}

test "what's left of the deductible comes off the next settlement, and then no more does" {
  lamp = thing("Lamp", :furniture, 300)
  expect payments([[], [lamp], [lamp], [lamp]]) == [0, 0, 100, 300]
}

test "a later settlement gets only what's left of its own category's limit" {
  (ring, lamp) = (thing("Ring", :valuables, 1_200), thing("Lamp", :furniture, 300))
  expect payments([[ring], [ring], [ring, lamp]]) == [700, 300, 300]
}

test "a further worksheet says what the first one left of each limit and of the deductible" {
  book = settled(starting_terms, [[thing("Atlas", :books, 300)]])
  sheet = book.work_out([
    :belonging(thing("Folio", :books, 1_000, years: 2)),
    :belonging(thing("Map", :books, 50)),
  ])
  expect sheet.categories.filter(it => it.value > 0)
    == [CategoryLine { category: :books, value: 950, limit_left: 700, covered: 700 }]
  expect sheet.deductible_left == 200 and sheet.payment == 500
}

// Small figures in three categories, so that limits and the deductible are often reached.
data Sample { category: u8, cents: u16, months: u8 }

fn Sample.belonging(self) -> Belonging {
  listed =
    thing("Thing", Category.all[@category % 3], Usd.units(Int(@cents) + 1), years: @months / 12)
  Belonging { ..listed, months: @months % 12 }
}

test "any series of settlements pays what a plain sum over all their items does" (
  batches: List<List<Sample>>,
  limits: [u16; 3],
  rate: u8,
  ceiling: WearCeiling,
  deductible: u16,
) {
  var covers = List<Cover>(), covered = 0
  for i, limit in limits {
    covers.push(Cover {
      category: Category.all[i],
      wear_rate: Percent.units(rate),
      wear_ceiling: ceiling,
      limit: Usd.units(limit),
    })

    var worth = 0
    for sample in batches.flat_map(it => it).filter(it => it.category % 3 == i) {
      price = Int(sample.cents) + 1
      worth += price - min(price * rate * sample.months / 12_000, price * ceiling.units / 1_000)
    }

    covered += min(worth, limit)
  }

  chosen = Terms { deductible: Usd.units(deductible), covers }
  book = settled(chosen, batches.map(batch => batch.map(it => it.belonging())))
  expect book.paid().units == max(0, covered - deductible)
}

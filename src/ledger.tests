import time
import ../share/belongings { Belonging, thing }
import ../share/receipts { Purchase, Receipt }
import ../share/terms { Cover, Percent, WearCeiling, starting_terms }

const signature = Signature { signer_id: "jo", limit: 10_000_000, at: Moment.epoch() }

fn all_accepted(batch: [Belonging]) -> Map<Text, Item> {
  var items = Map<Text, Item>()
  for i, listed in batch {
    items["{i}"] = Item {
      listed: :belonging(listed),
      sent_at: Moment.epoch(),
      ruling: some(:accepted),
    }
  }

  items
}

fn settled(chosen: Terms, batches: [List<Belonging>]) -> Ledger {
  var book = Ledger { terms: chosen }
  for batch in batches { book.settle(all_accepted(batch), signature) }
  book
}

fn payments(batches: [List<Belonging>]) -> List<Usd> {
  settled(starting_terms, batches).settlements.map(it => it.worksheet.payment)
}

// The limit before wear would give $2,050, and the deductible before the limit $2,900.
test "wear comes off first, then the limit applies, and then the deductible" {
  sheet = Ledger { terms: starting_terms }.work_out([
    :belonging(thing("TV", :electronics, 4_000, years: 1)),
  ])
  expect sheet.wear() == 600 and sheet.over_limits() == 400
  expect sheet.deductible == 500 and sheet.payment == 2_500
}

test "what's left of the deductible comes off the next settlement, and then no more does" {
  lamp = thing("Lamp", :furniture, 300)
  expect payments([[], [lamp], [lamp], [lamp]]) == [0, 0, 100, 300]
}

test "a later settlement gets only what's left of its own category's limit" {
  (ring, lamp) = (thing("Ring", :valuables, 1_200), thing("Lamp", :furniture, 300))
  expect payments([[ring], [ring], [ring, lamp]]) == [700, 300, 300]
}

test "a further worksheet says what the first one left of each limit and of the deductible" {
  book = settled(starting_terms, [[thing("Atlas", :books, 300)]])
  sheet = book.work_out([
    :belonging(thing("Folio", :books, 1_000, years: 2)),
    :belonging(thing("Map", :books, 50)),
  ])
  expect sheet.categories.filter(it => it.value > 0)
    == [CategoryLine { category: :books, value: 950, limit_left: 700, covered: 700 }]
  expect sheet.deductible_left == 200 and sheet.payment == 500
}

// Small figures in three categories, so that limits and the deductible are often reached.
data Sample { category: u8, cents: u16, months: u8 }

fn Sample.belonging(self) -> Belonging {
  listed =
    thing("Thing", Category.all[@category % 3], Usd.units(Int(@cents) + 1), years: @months / 12)
  Belonging { ..listed, months: @months % 12 }
}

test "any series of settlements pays what a plain sum over all their items does" (
  batches: List<List<Sample>>,
  limits: [u16; 3],
  rate: u8,
  ceiling: WearCeiling,
  deductible: u16,
) {
  var covers = List<Cover>(), covered = 0
  for i, limit in limits {
    covers.push(Cover {
      category: Category.all[i],
      wear_rate: Percent.units(rate),
      wear_ceiling: ceiling,
      limit: Usd.units(limit),
    })

    var worth = 0
    for sample in batches.flat_map(it => it).filter(it => it.category % 3 == i) {
      price = Int(sample.cents) + 1
      worth += price - min(price * rate * sample.months / 12_000, price * ceiling.units / 1_000)
    }

    covered += min(worth, limit)
  }

  chosen = Terms { deductible: Usd.units(deductible), covers }
  book = settled(chosen, batches.map(batch => batch.map(it => it.belonging())))
  expect book.paid().units == max(0, covered - deductible)
}

// A receipt for up to four of a set, which may be signed along with the receipts before it.
data Replacement { set: u8, count: u8, cents: u16, starts_settlement: Bool }

const set_size = 9

test "any series of receipts pays what a plain sum over each set does" (
  samples: [Sample; 3],
  replacements: List<Replacement>,
  limits: [u16; 3],
  rate: u8,
  ceiling: WearCeiling,
  deductible: u16,
) {
  covers = List.filled_by(3, i => Cover {
    category: Category.all[i],
    wear_rate: Percent.units(rate),
    wear_ceiling: ceiling,
    limit: Usd.units(Int(limits[i]) * set_size),
  })

  sets = samples.map(it => Belonging { ..it.belonging(), quantity: set_size })
  var book = settled(Terms { deductible: Usd.units(deductible), covers }, [sets])

  // This is in cents, by set.
  var worth = samples.map(it => it.price() * set_size - it.wear(set_size, rate, ceiling))
  var replaced = [0, 0, 0], open = Map<Text, Item>()
  for replacement in replacements {
    (i, spent) = (Int(replacement.set % 3), Int(replacement.cents) * 2 + 1)
    count = min(Int(replacement.count % 4) + 1, set_size - replaced[i])
    if count == 0 { continue }
    wear = samples[i].wear(replaced[i] + count, rate, ceiling)
      - samples[i].wear(replaced[i], rate, ceiling)
    worth[i] += max(0, wear - max(0, samples[i].price() * count - spent))
    replaced[i] += count

    if replacement.starts_settlement or open.has("for {i}") {
      book.settle(replace(edit open, Map()), signature)
    }

    purchase = Purchase { quantity: count, spent: Usd.units(spent), day: time.date(Moment.epoch()) }
    receipt = Receipt { item_id: "{i}", settled: sets[i], purchase }
    open["for {i}"] = Item {
      listed: :receipt(receipt),
      sent_at: Moment.epoch(),
      ruling: some(:accepted),
    }
  }

  book.settle(open, signature)
  var covered = 0
  for category, limit in limits {
    in_category = [0, 1, 2].sum(i => if samples[i].category % 3 == category { worth[i] } else { 0 })
    covered += min(in_category, Int(limit) * set_size)
  }

  expect book.paid().units == max(0, covered - deductible)
}

fn Sample.price(self) -> Int { Int(@cents) + 1 }

fn Sample.wear(self, count: Int, rate: u8, ceiling: WearCeiling) -> Int {
  min(@price() * count * rate * @months / 12_000, @price() * count * ceiling.units / 1_000)
}

// What the policy pays for, which a manager sets.
import fields
import json { Json }
import ./money { Amount }

pub table Category | label: Str {
  furniture        | "Furniture"
  electronics      | "Electronics"
  appliances       | "Appliances"
  clothing         | "Clothing and shoes"
  textiles         | "Rugs and linens"
  kitchenware      | "Kitchenware"
  books            | "Books and media"
  valuables        | "Jewelry and art"
  hobbies          | "Tools and hobbies"
  other            | "Everything else"
}

pub type Percent = Decimal(1)

// The part of an item's price that it loses each year.
pub type WearRate = Percent where 0 <= it <= 100, "Enter a rate from 0 to 100."

// The most of an item's price that wear can take.
pub type WearCeiling = Percent where 0 <= it <= 100, "Enter a ceiling from 0 to 100."

// How many days after a loss a replacement may be bought. With 0, wear isn't paid back.
pub type Period = Int where 0 <= it <= 730, "Enter from 0 to 730 days."

// The defaults here and in Terms are for terms that were saved without them, which pay as before.
pub data Cover {
  key category: Category,
  wear_rate: WearRate,
  wear_ceiling: WearCeiling = 100,
  limit: Amount,
}

pub Cover is fields.Fields

pub data Terms { deductible: Amount, covers: List<Cover>, replacement_days: Period = 0 }

pub Terms is Json

// A category that the terms don't list isn't covered, so saved terms still make sense if a later
// release adds one.
pub fn Terms.cover(self, category: Category) -> Cover {
  claim result.category == category
  claim if @covers.any(it => it.category == category) {
    @covers.has(result)
  } else {
    result.limit == 0
  }

  @covers.first_where(it => it.category == category) else Cover { category, wear_rate: 0, limit: 0 }
}

// A new server has these until a manager changes them.
pub const starting_terms = Terms {
  deductible: 500,
  replacement_days: 365,
  covers: [
    Cover { category: :furniture, wear_rate: 8, wear_ceiling: 80, limit: 10_000 },
    Cover { category: :electronics, wear_rate: 15, wear_ceiling: 80, limit: 3_000 },
    Cover { category: :appliances, wear_rate: 10, wear_ceiling: 80, limit: 5_000 },
    Cover { category: :clothing, wear_rate: 20, wear_ceiling: 80, limit: 4_000 },
    Cover { category: :textiles, wear_rate: 10, wear_ceiling: 80, limit: 2_500 },
    Cover { category: :kitchenware, wear_rate: 7.5, wear_ceiling: 80, limit: 1_500 },
    Cover { category: :books, wear_rate: 5, wear_ceiling: 80, limit: 1_000 },
    Cover { category: :valuables, wear_rate: 0, wear_ceiling: 80, limit: 1_500 },
    Cover { category: :hobbies, wear_rate: 10, wear_ceiling: 80, limit: 2_500 },
    Cover { category: :other, wear_rate: 10, wear_ceiling: 80, limit: 2_000 },
  ],
}

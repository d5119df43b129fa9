// Days of supply, which are items divided by daily sales.
import ./plans { Refill }

// These limits keep the product of the two in an i128. Each is enough for over 250 million of the
// largest slots in one machine.
type Items = i128 where 0 <= it <= 1 << 58
type Sales = i128 where 0 < it <= 1 << 68

// The items in one slot or in several, and how fast they sell. It's kept as a fraction, so that
// equal supplies compare as equal.
pub data Supply { items: Items, daily_millionths: Sales }

// How many items a supply gives up before it's compared.
pub type Spared = Int where 0 <= it <= 1

// The slot has to sell.
pub fn Supply.of(refill: Refill) -> Supply {
  Supply { items: refill.filled, daily_millionths: refill.slot.daily_sales.units }
}

// Returns the days of this supply and of `other`, once each has given up what it spares. Both are
// scaled by the same amount to make them whole, so they're only good for comparing with each other.
pub fn Supply.days_beside(
  self,
  other: Supply,
  spared: Spared = 0,
  other_spared: Spared = 0,
) -> (i128, i128) {
  ((@items - spared) * other.daily_millionths, (other.items - other_spared) * @daily_millionths)
}

test "supplies are compared as fractions, less what each spares" {
  fast = Supply { items: 6, daily_millionths: 3 }
  slow = Supply { items: 2, daily_millionths: 1 }
  expect fast.days_beside(slow) == (6, 6)
  expect fast.days_beside(slow, spared: 1) == (5, 6)
  expect fast.days_beside(slow, spared: 1, other_spared: 1) == (5, 3)
}

// Days of supply, which are items divided by daily sales.
import ./plans { Refill }

// These limits keep the product of the two in an i128. Each is enough for over 250 million of the
// largest slots in one machine.
type Items = i128 where 0 <= it <= 1 << 58
type Sales = i128 where 0 < it <= 1 << 68

// The items in one slot or in several, and how fast they sell. It's kept as a fraction, so that
// equal supplies compare as equal.
pub data Supply { items: Items, daily_millionths: Sales }

// How many items a supply gives up before it's compared.
pub type Spared = Int where 0 <= it <= 1

// The slot has to sell.
pub fn Supply.of(refill: Refill) -> Supply {
  Supply { items: refill.filled, daily_millionths: refill.slot.daily_sales.units }
}

// Says whether this would last longer than `other`, once each has given up what it spares.
pub fn Supply.outlasts(self, other: Supply, spared: Spared = 0, other_spared: Spared = 0) -> Bool {
  (@items - spared) * other.daily_millionths > (other.items - other_spared) * @daily_millionths
}

test "equal days of supply are a tie, unless an item is spared" {
  (fast, slow) =
    (Supply { items: 6, daily_millionths: 3 }, Supply { items: 2, daily_millionths: 1 })
  expect not fast.outlasts(slow) and not slow.outlasts(fast)
  expect fast.outlasts(slow, other_spared: 1) and slow.outlasts(fast, other_spared: 1)
  expect fast.outlasts(slow, spared: 1, other_spared: 1)
  expect not slow.outlasts(fast, spared: 1, other_spared: 1)
}

// The room in each machine's tote, and how much of it an item takes.
import ./names { caseless }
import ./slots { Slot }

// This limit is part of the command line and of the file layout.
pub type Room = Int where 1 <= it <= 1_000_000_000

// Every machine has one of these. `sizes` is by product, as the slots spell it.
pub data Tote { room: Room, sizes: Map<Text, Room> = Map() }

// An item takes 1 unless it's given a size.
pub fn Tote.size_of(self, product: Str) -> Room { @sizes.get(product) else 1 }

pub data NoSize { product: Text }

// Takes the sizes by `caseless` product, and returns them under each of the slots' spellings.
pub fn sizes_for(all_slots: [Slot], listed: Map<Text, Room>) -> Map<Text, Room> {
  // Each slot's product gets the size that's listed for it, and never the default.
  claim succeeds == every slot in all_slots { listed.has(caseless(slot.product)) }
  claim if succeeds {
    every slot in all_slots {
      result.get(slot.product) == listed.get(caseless(slot.product))
    }
  }

  var sizes = Map<Text, Room>()
  for slot in all_slots {
    size = listed.get(caseless(slot.product)) else fail NoSize { product: slot.product }
    sizes[slot.product] = size
  }

  sizes
}

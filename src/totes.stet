// The room in each machine's tote, and how much of it an item takes.

// This limit is part of the command line and of the file layout.
pub type Room = Int where 1 <= it <= 1_000_000_000

// Every machine has one of these. `sizes` is by product, as the slots spell it.
pub data Tote { room: Room, sizes: Map<Text, Room> = Map() }

// An item takes 1 unless it's given a size.
pub fn Tote.size_of(self, product: Str) -> Room { @sizes.get(product) else 1 }

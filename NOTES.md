# Notes

## Open questions about the spec
- **Is it enough for an item to reach the front in date?** The spec asks only that, so that's the
  rule. An item may still expire while it waits at the front for its own buyer, most of all in a
  slow slot.
- **Do the items that are already in a slot all sell?** They're taken to. "Current contents" is read
  as a count with no dates, so a driver who throws some out leaves a shorter line than was planned.
- **Whose days of supply are evened out?** The spec says machines, so two slots of one product in
  one machine count together, even if one is full and the other is empty.
- **Should an empty machine come first, however slowly it sells?** It does. The last item goes to an
  empty one that sells 0.01 a day, and lasts 100 days there, while a busy one has an hour's supply.
- **Are `Cola` and `cola` one name?** They're two. So a slot that's listed as both A1 and a1 is
  packed twice, and `Cola` can be "out of stock" while `cola` stays in the warehouse, unreported.
- **Should input that's valid but suspicious be refused?** It's trusted. A `--date` in the past
  packs stock that has expired since, a stock row that's pasted twice counts twice, and a file
  that's cut short inside its last number is read with the smaller one.

## Rules that must always hold
1. No packed item is expected to expire before it reaches the front of its slot, counting what's
   there already and the new items that are loaded ahead of it.
2. No slot is overfilled, or given another slot's product.
3. The lists never promise more of a product with a given date than the warehouse holds.
4. A scarce product is shared fairly: no item could go to a machine with fewer days of supply than
   its own machine would have without it, unless room or freshness rules that out.
5. No slot that sells is left short while the warehouse could fill it, even by swapping dates
   between slots.
6. The order of the rows in the files changes nothing.

## Other rules
- A tie in days of supply goes to the faster seller, and then to the earlier name.
- Machines and slots are listed by name as people count, with A2 before A10, and not in file order.
- An item that expires on the delivery day can only go at the front of an empty slot. Stock that
  has already expired is passed over, and counts as out of stock.
- The items in a slot with no sales aren't part of its machine's days of supply.
- Daily sales are rounded down to six places.
- A cell loses the spaces around it and its invisible characters, such as a zero-width space or a
  joiner. Every kind of space is a plain one, and an accent is the same however it was typed. Names
  are then compared exactly, and printed that way. One that's blank, or has a control character or
  a mark of text direction, is refused.
- Stock rows with the same product and date are added up, and refused if they pass a billion.
- The first mistake in a file, such as contents above capacity, stops the run before any list is
  printed, and is reported with its line. Empty rows are skipped.
- Every machine has a list, even if it gets nothing. The stock file is never changed.

# Notes

## Open questions about the spec
- **Should Turkish `ı` and `İ` pair with `I` and `i`?** They don't, so `Işık` and `IŞIK` are two
  names, as are `İpek` and `ipek`. That's the one exception to "in any alphabet", and to rules 7 and
  8. Elsewhere `I` is the capital of `i`, so pairing them would make all four one letter, and merge
  names that differ by more than capitals, such as `kır` and `kir`.

## Rules that must always hold
1. No packed item is expected to expire before it reaches the front of its slot, counting what's
   there already and the new items that are loaded ahead of it.
2. No slot is overfilled, or given another slot's product.
3. The lists never promise more of a product with a given date than the warehouse holds.
4. A scarce product is shared fairly: no item could go to a machine with fewer days of supply than
   its own machine would have without it, unless room or freshness rules that out.
5. No slot that sells is left short while the warehouse could fill it, even by swapping dates
   between slots.
6. The order of the rows in the files changes nothing, including the spelling that's printed.
7. Changing the capitals of a name in any row never changes whether the files are accepted, or how
   many of each product are packed in all.
8. No slot is packed twice, and no machine gets two lists, whatever capitals its rows use.

## Other rules
- A tie in days of supply goes to the faster seller, and then to the earlier name.
- Machines and slots are listed by name as people count, with A2 before A10, and not in file order.
  Both the order and the ties go by the printed name.
- An item that expires on the delivery day can only go at the front of an empty slot. Stock that
  has already expired is passed over, and counts as out of stock.
- The items in a slot with no sales aren't part of its machine's days of supply.
- Daily sales are rounded down to six places.
- A cell loses the spaces around it and its invisible characters, such as a zero-width space or a
  joiner. Every kind of space is a plain one, and an accent is the same however it was typed. Names
  are printed that way. One that's blank, or has a control character or a mark of text direction, is
  refused.
- Stock rows with the same product and date are added up, and refused if they pass a billion.
- The first mistake in a file, such as contents above capacity, stops the run before any list is
  printed, and is reported with its line, in that line's spelling. Empty rows are skipped.
- Every machine has a list, even if it gets nothing. The stock file is never changed.

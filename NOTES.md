# Notes

## Open questions about the spec
None.

## Rules that must always hold
1. No packed item is expected to expire before it reaches the front of its slot, counting what's
   there already and the new items that are loaded ahead of it.
2. No slot is overfilled, or given another slot's product.
3. The lists never promise more of a product with a given date than the warehouse holds.
4. A scarce product is shared fairly: no item could go to a machine with fewer days of supply than
   its own machine would have without it, unless freshness, or room in the slot or the tote, rules
   that out.
5. No slot that sells is left short while the warehouse could fill it, even by swapping dates
   between slots. A slot counts as full if its tote has no room for one more of its product.
6. The order of the rows in the files changes nothing, including the spelling that's printed.
7. Changing the capitals of a name in any row never changes whether the files are accepted. Nor does
   it change how many of each product are packed in all, except with `--tote`, by changing the order
   of two names.
8. No slot is packed twice, and no machine gets two lists, whatever capitals its rows use.
9. No list takes more room than its tote has.
10. Room goes to what would run out first. If a slot that sells could take an item that's left in
    the warehouse, that item doesn't fit its tote. Nor would it fit in place of any one packed item
    whose product, even without that one, would last longer in that machine.
11. A tote that holds each of the lists that are printed without `--tote` changes only the titles.
12. A slot with no sales never gets more than one item, and gets none unless it was empty and
    `--samples` was given.
13. A file with two ditto marks in an ignored column is either refused, or read with all of its rows.
14. Swapping `'`, U+2018 and U+2019 for each other in any row changes nothing in the lists. Nor does
    swapping `-`, U+2010, U+2011 and U+2013, even in a date.
15. The reasons change nothing that's packed, and the tote is only blamed when it has no room for
    one more of that product.

## Other rules
- A tie in days of supply goes to the faster seller, then to the earlier machine name, and then to
  the earlier product name. Among a machine's slots of one product, it goes to the faster seller and
  then to the earlier slot name.
- Machines and slots are listed by name as people count, with A2 before A10, and not in file order.
  Both the order and the ties go by the printed name.
- An item that expires on the delivery day can only go at the front of an empty slot. Stock that
  has already expired is passed over, and counts as out of stock.
- The items in a slot with no sales aren't part of its machine's days of supply.
- Unless its tote is to blame, a slot that sells gets its reason from what's left after the samples.
  So it's "out of stock" if a sample took the last item, and that was too old for this slot.
- Daily sales are rounded down to six places. Less than a millionth is no sales, for samples too.
- A cell loses the spaces around it and its invisible characters, such as a zero-width space or a
  joiner. Every kind of space is a plain one, and an accent is the same however it was typed. Names
  are printed that way. One that's blank, or has a control character or a mark of text direction, is
  refused.
- Stock rows with the same product and date are added up, and refused if they pass a billion.
- The first mistake in a file, such as contents above capacity, stops the run before any list is
  printed, and is reported with its line, in that line's spelling. Empty rows are skipped.
- A cell that could hide a row is refused in the header too. A lone CR in it counts as a line break.
- With `--sizes`, a product needs a size even if its slots are full or have no sales. A product that
  only the stock file has needs none. The sizes of extra products are checked like the rest.
- When several products have no size, the refusal names the first in the slots file, in that row's
  spelling. Rule 6 is about the lists and whether there are any, and not the report of a mistake.
- Every machine has a list, even if it gets nothing. The stock file is never changed.

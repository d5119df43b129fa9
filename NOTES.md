# Notes

## Rules that must always hold
1. No packed item is expected to expire before it reaches the front of its slot, counting what's
   there already and the new items that are loaded ahead of it.
2. No slot is overfilled, or given another slot's product.
3. The lists never promise more of a product with a given date than the warehouse holds.
4. A scarce product is shared fairly: no item could go to a machine with fewer days of supply than
   its own machine would have without it, unless freshness, or room in the slot or the tote, rules
   that out.
5. No slot that sells is left short while the warehouse could fill it, even by swapping dates
   between slots. A slot counts as full if its tote has no room for one more of its product.
6. However the rows are typed, no slot is packed twice, no machine gets two lists, and the same
   files are accepted:
   - The order of the rows changes nothing in the lists, not even the spelling that's printed.
   - Nor does swapping `'`, U+2018 and U+2019 for each other, or `-`, U+2010, U+2011 and U+2013,
     even in a date.
   - The capitals of a name don't change how many of each product are packed in all, except with
     `--tote`, by changing the order of two names.
7. No list takes more room than its tote has.
8. Room goes to what would run out first. If a slot that sells could take an item that's left in
   the warehouse, that item doesn't fit its tote. Nor would it fit in place of any one packed item
   whose product, even without that one, would last longer in that machine.
9. A tote that holds each of the lists that are printed without `--tote` changes only the titles.
10. A slot with no sales never gets more than one item, and gets none unless it was empty and
    `--samples` was given.
11. A file with two ditto marks in an ignored column is either refused, or read with all of its rows.
12. The reasons change nothing that's packed, and the tote is only blamed when it has no room for
    one more of that product.

## Other rules
- Machines and slots are listed by their printed names as people count, with A2 before A10.
- A tie in days of supply goes to the faster seller, then to the machine that's listed first, and
  then to the earlier product name. Among a machine's slots of one product, it goes to the faster
  seller and then to the slot that's listed first.
- The items in a slot with no sales aren't part of its machine's days of supply.
- Daily sales are rounded down to six places, so less than a millionth is no sales.
- A cell loses the spaces around it and its invisible characters, such as a zero-width space or a
  joiner. Every kind of space is a plain one, and an accent is the same however it was typed. Names
  are printed that way. One that's blank, or has a control character or a mark of text direction, is
  refused.
- Empty rows are skipped.
- Stock rows with the same product and date are added up, and refused if they pass a billion.
- The first mistake in a file, such as contents above capacity, stops the run before any list is
  printed, and is reported with its line, in that line's spelling. When several products have no
  size, the refusal names the first in the slots file, in that row's spelling.
- A cell that could hide a row is refused in the header too. A lone CR in it counts as a line break.
- The sizes of products that no slot has are checked like the rest.

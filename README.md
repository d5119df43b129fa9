# totes

`totes` is a terminal command for the packer at a vending warehouse. Drivers leave with one tote, a
bin of refills, for each machine on their route, and this command prints the list of what goes in
each. It shares scarce stock so that machines end up with about the same days of supply, and it
leaves out any item that would expire before it reached the front of its slot.

## Making the lists
Build the command with `stet build`, which writes tmp/main. Then give it a file of the machines'
slots and a file of the warehouse's stock:

    tmp/main example/slots.csv example/stock.csv --date 2027-01-06

    == Gym: 25 items for 2027-01-06 ==
    Slot  Product   Count  Expires
    A1    Cola         18  2027-09-01
    A2    Sandwich      4  2027-01-08
    A2    Sandwich      3  2027-01-12
    Not full after loading:
      A1  Cola  20 of 24  out of stock

    == Library: 6 items for 2027-01-06 ==
    Slot  Product   Count  Expires
    A1    Cola          4  2027-09-01
    A2    Sandwich      2  2027-01-12
    Not full after loading:
      A1  Cola      5 of 24  out of stock
      A2  Sandwich   4 of 8  what's left would expire first
      B1  Gum       4 of 10  no sales

Load each machine from the top of its list down: within a slot, an earlier line goes in first, and
ends up nearer the front. Above, both machines get five days of cola, and the library gets none of
the older sandwiches, which would expire behind the two that it has. Every machine has a list, even
if it gets nothing, and the stock file is never changed.

`--date` is the day that the machines are refilled. It's today by default, so give it if you pack
the night before. The exit code is 0 if the lists were printed, even with slots left short, 2 for a
mistake in the command or a file, and 3 if the lists couldn't be written.

## The files
The files are CSV in UTF-8, with the columns named in the first row, in any order. Other columns are
ignored. Counts are whole numbers from 0 to a billion.

The slots file has a row for each slot. One with no slots is refused.

| Column | What it holds |
|-|-|
| `machine`, `slot` | Their names. Each slot of a machine is listed once. |
| `product` | Its name, as in the stock file. |
| `capacity` | How many items the slot holds when it's full. |
| `daily_sales` | How many it sells in a day, such as 2.5, up to a million. A slot with 0 gets at most a sample. |
| `contents` | How many are in it when the driver arrives. |

The stock file has a row for each product and date. It may have only its header.

| Column | What it holds |
|-|-|
| `product` | Its name. A product can have many rows. |
| `quantity` | How many the warehouse has with this date. |
| `expires` | The last day that they're good, such as 2027-03-31. Use a far date for goods that keep. |

The sizes file is only needed for `--sizes`, which is explained under "Fitting the totes".

| Column | What it holds |
|-|-|
| `product` | Its name, listed once. Every product in the slots file needs a row, even if its slots are full or have no sales. Other products may have one. |
| `size` | The room that one item takes, a whole number from 1 to a billion. |

An export with semicolons, with only CR between lines, or in another encoding is refused. Save the
file again as comma-separated UTF-8, with LF or CRLF line ends.

Two stray quotes, such as ditto marks in a notes column, would make one cell of the rows between
them. So a cell is refused if it runs over several lines and has enough commas to hide a row: at
least the number of columns less one. A real note of that shape is refused too, so put it on one
line or take out some commas.

**Valid input is trusted,** so these are all taken as given: a `--date` in the past packs stock that
has expired since, a stock row that's pasted twice counts twice, and a file that's cut short inside
its last number is read with the smaller number.

## Names
Two names of a machine, a slot or a product are one if they differ only by capitals, within a file
or between files. That goes letter for letter, in any alphabet: `É` is `é`, but `ß` isn't `ss`.
Several spaces in a row count as one, and print as one. The curly apostrophes U+2018 and U+2019 are
read and printed as `'`, and the hyphens U+2010, U+2011 and U+2013 as `-`, so `Lay’s` is `Lay's`.

Other look-alikes are still two names, such as a Latin `A` and a Cyrillic `А`. So are `A1` and
`A01`, or `Cafe` and `Café`. The Turkish `ı` and `İ` match only themselves, so `Işık` and `IŞIK` are
two as well.

The lists use the slots file's spelling. If it spells a machine or a product in several ways, they
use the one that comes first by character code: `GYM`, then `Gym`, then `gym`. Ties go by that
printed name, so with `--tote`, capitals that change the order of two names can change the totals
that are packed.

## Why a slot isn't full
Each list ends with the machine's slots that aren't full after loading, and gives a reason for each.
A slot that sells is given the first of these that applies:

- `no room in the tote` means that the tote was too full for an item that would have stayed fresh at
  the slot's back. That item is left in the warehouse, or went as a sample, or went to another
  machine that, even without it, ends up with more days of supply than this one. This reason only
  appears with `--tote`.
- `not in the stock file` means that no stock row has the slot's product, so check its spelling.
- `what's left would expire first` means that the warehouse still has some in date, after any
  samples are taken, but they wouldn't reach the front of this slot in time.
- `out of stock` means that the warehouse ends up with none in date.

A slot with no sales says `no sales`. The exception is an empty one that goes without its sample
under `--samples`, which is given the first of these that applies:

- `no sample: not in the stock file` means that no stock row has its product.
- `no sample: no room in the tote` means that an item in date was left at its turn, even one that a
  later sample took.
- `no sample: out of stock` means that none was.

## How it decides
- **Freshness.** An item's wait is the number of items ahead of it, old and new, divided by the
  slot's daily sales. It's packed only if that's no more than the days from the delivery to its date.
  It need only reach the front in date, and may expire there while it waits for a buyer. What's
  already in a slot has no dates, and is taken to sell. An item that expires on the delivery day can
  only go at the front of an empty slot, and stock that has already expired counts as out of stock.
- **Sharing.** A machine's days of supply are its items of a product divided by its daily sales of
  that product, so its slots of one product count together. Each item goes to the machine with the
  fewest that can still take one, and there to the slot that would run out first. It's the oldest
  item that would stay fresh in that slot. An empty machine comes first, however slowly it sells.

## Fitting the totes
A list can be any size, unless `--tote N` gives the room in every machine's tote, from 1 to a
billion. Each packed item takes 1, or its product's size if you add `--sizes FILE`. What's already
in the machine takes none. In example/sizes.csv, a cola takes 3, a sandwich 2 and gum 1:

    tmp/main example/slots.csv example/stock.csv --date 2027-01-06 --tote 38 --sizes example/sizes.csv

    == Gym: 14 items for 2027-01-06, tote 37 of 38 ==
    Slot  Product   Count  Expires
    A1    Cola          9  2027-09-01
    A2    Sandwich      4  2027-01-08
    A2    Sandwich      1  2027-01-12
    Not full after loading:
      A1  Cola      11 of 24  no room in the tote
      A2  Sandwich    6 of 8  no room in the tote

    == Library: 13 items for 2027-01-06, tote 37 of 38 ==
    Slot  Product   Count  Expires
    A1    Cola         11  2027-09-01
    A2    Sandwich      2  2027-01-12
    Not full after loading:
      A1  Cola      12 of 24  no room in the tote
      A2  Sandwich    4 of 8  what's left would expire first
      B1  Gum        4 of 10  no sales

The gym's tote runs out at about three days of each product, and the cola that doesn't fit there
goes to the library. `--sizes` without `--tote` is a mistake in the command.

With totes, all products are shared out together. Each item goes to the machine and product with the
fewest days of supply that can still take one, which includes fitting the tote. When an item doesn't
fit, smaller products may still use the room. Where totes run out of room, even days of supply come
before packing the most items.

## Samples
A slot with no sales gets nothing, so one that's given a new product would stay empty. A slot needs
a sample if it's empty, has no sales and has a capacity of at least 1. With `--samples`, each such
slot gets one item:

    tmp/main example/pool_slots.csv example/stock.csv --date 2027-01-06 --samples

    == Pool: 23 items for 2027-01-06 ==
    Slot  Product   Count  Expires
    A1    Cola         22  2027-09-01
    A3    Sandwich      1  2027-01-12
    Not full after loading:
      A2  Cola      0 of 24  no sample: out of stock
      A3  Sandwich   1 of 8  no sales
      B1  Gum       4 of 10  no sales

Samples come from the stock and the tote's room that are left once the slots that sell are served.
Above, A3 gets one, but A2 goes without because A1 needs all of the cola, and B1 isn't empty. A
machine whose tote is always full gets no samples.

A sample has the latest date that's left, which may be the delivery day but no earlier. They're given
in the order of the lists, so if the items run out, the later slots go without. When one doesn't fit
its tote, a later and smaller one may still use the room.

## What's proved, and what's only tested
`stet prove` checks the proofs, which hold for every input, and `stet test --scripts` runs the
tests. The proofs start from the slots, the stock and the sizes as they were read, and end at the
rows of the printed lists. They cover every run that prints lists.

### What's proved
**The plan is safe.** Each packed item is its slot's product, and reaches the front in date by the
rule above. No slot is filled past its capacity, and no machine's items take more room than its tote
has. Each item in stock is either packed once or left in the warehouse. These claims are in
src/plans.stet.

**The stock is shared fairly.** No packed item could be moved to the back of a slot in a machine
with fewer days of supply than its own would have without it, unless room or freshness rules that
out. The same goes for the slots within a machine. No machine that sells a product and has room is
left with none, while another is packed to hold more than one. Nothing that's left in the warehouse
could go in a slot, and no other safe plan packs more of any product. All of this counts only the
slots that sell and the items in them, and it treats a slot as full if its tote ends up with no room
for one more of its product.

**Older stock goes first.** Nothing that's left in the warehouse could take the place of a newer
item in a slot that sells.

**A tote's room goes to what would run out first.** Say that a slot that sells could take an item
that's left in the warehouse, but its tote has no room. Taking out one packed item either wouldn't
make room, or would leave that item's product with no more days of supply than this slot's has.

**Samples cost the slots that sell nothing.** Each slot that sells gets the same items, with the
same dates, as it does without `--samples`, and all of the above still holds. A slot with no sales
never gets more than one item, and gets none unless it was empty and `--samples` was given. With that
option, each slot that needs a sample gets one, unless none of its product is left in date by its
turn, or its tote ends up without room for one. A sample has the latest date that's left after the
slots that sell and the earlier samples. The claims about sharing, room and samples are in
src/sharing.stet, and the rules that they name are in src/fairness.stet.

**A name is one name,** provided that `names.caseless` rightly tells which names differ only by
capitals. No slot is planned twice, whatever capitals its rows use. Each machine, and each product
that a slot has, is planned under one spelling, which is the slots file's first by character code.
Choosing it merges no other names, and changes nothing else. These claims are in src/main.stet and
src/spelling.stet.

**The order of the rows doesn't matter.** The order of the slots and of the stock changes none of
those spellings, and without `--sizes` it changes nothing in the plan. These claims are in
src/spelling.stet and src/sharing.stet.

**The lists are the plan.** There's at least one list, and each machine has just one. Its rows are
the items planned for that machine, each once, slot by slot and from front to back, and its title
has their total. With `--tote`, the title also has the room that they take, and the room that was
given. Each slot's product has the size that was read for it with `--sizes`, and otherwise 1. The
lists are for the slots and stock that were read, they follow `--date` and `--samples`, and they're
written once, as they were made. These claims are in src/lists.stet and src/main.stet.

**The reasons are true.** Each slot that isn't full is given the reason that the rules above call
for. The tote is only blamed when it has no room for one more of that product. These claims are in
src/reasons.stet.

### What's only tested
**Reading the files is only tested.** That covers reading their cells, adding up the stock's rows,
and refusing a mistake, such as stray quotes that would hide a row. It also covers evening out
spaces, accents, apostrophes and hyphens, and telling which names differ only by capitals. Nothing
but tests shows that good files do get lists, without a refusal or a panic.

**Some of the sharing is only tested.** The proofs don't cover the fair share of a slot whose tote
is full. Nor do they say that it wouldn't be fairer to move an item in ahead of another slot's new
items, or to exchange several at once, so src/exhaustive_model.tests compares the plan with every
other way to pack thousands of small routes. src/stepwise_model.tests compares it with a plan that's
made by following the rules for totes and samples slowly. That checks who wins a tie, and that the
earlier slots get the last room in a tote when several samples want it. It also checks that a tote
which holds each of the lists changes only the titles.

**The effect of capitals on the totals is only tested.** src/mixed_capitals.tests checks, on
generated files, that changing capitals changes neither whether the files are accepted nor the total
packed of each product, unless it reorders names under `--tote`. It also checks that the order of
the rows changes nothing with `--sizes`.

**The look of the lists is only tested.** That covers laying the rows out as a table, the order of
names such as A2 and A10, and printing each reason in its words on its slot's line. So is working
out which day is today.

**Large routes are tested on the built command.** test/large.sh checks the printed lists for 5,000
machines of 60 slots against rules 1 to 5 in NOTES.md, and that shuffled rows and mixed capitals
give the same lists. Planning those takes about 2 seconds. The time grows with the number of items
packed, and test/dates.sh checks that thousands of dates in the stock file add little to it.
test/large_totes.sh checks the same route with totes, against rules 7 to 9 too, and planning it
takes 3 to 5 seconds. test/large_samples.sh makes a fifth of its slots need a sample, and checks
each sample, with totes and without.

# Reviews

## 2027-01-06, of f96cfd4: no bug found

Tried, on the built program:
- 6,000 small random routes with many ties, with and without `--tote`, `--sizes` and `--samples`.
  Every title, row and reason matched a separate model of the rules in README.md and NOTES.md.
- Odd files: a byte-order mark, stray quotes, CR line ends, an empty file, one pasted twice or cut
  short, a link, a pipe, and the program's own output. Also odd numbers, dates and spaces, names in
  other alphabets, repeated options, several time zones and a full disk.
- 300,000 slots as one machine, as that many machines with 30,000 dates, and as that many products.
  Each took under 6 seconds. One slot that takes a billion items took 54, but no route has one.

### For the owner to decide
Each of these was seen. They keep to the written rules, but could hurt a user. The delivery is on
2027-01-06, and slots are given as `machine,slot,product,capacity,daily_sales,contents`.

1. **A new slot can go without its sample on every trip** (the open question in NOTES.md). With
   `M,A1,Cola,24,0.2,10` and `M,A2,Gum,10,0,0`, plenty of both, and `--tote 10 --samples`, the tote
   takes 10 colas, which makes 100 days of cola, and no gum. With no tote and 14 colas in stock, A1
   takes all 14, and a new cola slot gets none. Should a sample come first?
2. **Nothing says why a sample is missing.** The line is `0 of 10  no sales`, as the ticket asks,
   whether the tote is full, the stock is out or the product is misspelled, as `Gumm` for `Gum`.
3. **A slow slot can get an item that's likely to expire at its front.** `M,A1,Wrap,4,0.2,0` sells
   one in five days. It gets a wrap that expires on the delivery day, though 50 last until March.
4. **A tote's room can go to a slow slot because a fast one has the same product.** With
   `M,A1,Cola,10,10,10`, `M,A2,Cola,20,0.1,0`, `M,A3,Chips,20,5,0` and `--tote 20`, A2 gets 100 days
   of cola, while the chips stop at 2 days for lack of room.
5. **A large product can stay empty while a small one fills the tote.** With `M,A1,Gum,20,2,0` of
   size 1, `M,A2,Cola,20,1,0` of size 10, and `--tote 10`, it packs 10 gum and no cola.
6. **Items in a slot with no sales aren't counted as supply.** With `A,A1,Cola,10,1,0`,
   `A,A2,Cola,10,0,10` and `B,A1,Cola,10,1,0`, the only cola goes to A. It then has 11, and B none.
7. **A sample can hide why a slot is short.** With `M,A1,Wrap,5,1,3`, `N,A1,Wrap,5,0,0` and one wrap
   that expires on 2027-01-07, M is told "out of stock", though that wrap was too old for it.
8. **Some slips in valid input give wrong lists, with no warning:**
   - A lone `"`, typed by hand as a ditto mark in a notes column on two rows, makes one quoted cell.
     The second row is lost, and its machine has no list if that was its only row.
   - A stock row of 5 that's pasted twice packs 10.
   - A file that's cut short from `M,A1,Cola,20,2,15` to `M,A1,Cola,20,2,1` packs 19 where 5 fit.
   - `--date 2026-01-06`, with last year's number, packs stock that expired on 2026-06-01.
   - Slot A1 listed under both `Işık` and `IŞIK` is packed twice, on two lists.

## 2027-01-06, of 3bdd39c: no bug found

Tried, on the built program, where the review above didn't look:
- The fair share of a slot whose tote is full, which isn't proved. In 4,000 random routes with totes
  and sizes, a quarter of them with numbers at the limits, no slot could gain an item for nothing, or
  for one or two from better supplied machines or products, with the dates dealt out in any way.
- Other large inputs: a million stock rows, sizes or blank rows, 16,384 columns, long quoted notes,
  and 300,000 slots with Cyrillic names. Each took under 5 seconds and 350 MB.
- Output to a terminal, a reader that waits a minute, a non-blocking pipe, a closed output and a file
  size limit, and signals in mid-run. The lists were whole, or else the exit code wasn't 0.
- About 1,400 letters against their capitals, line numbers after notes of several lines, names such
  as `#1`, leap days, years 0000 and 9999, `--sizes=FILE`, and a time zone that doesn't exist.

### For the owner to decide
As above, each was seen, and keeps to the written rules.

9. **Names that look alike can still be two.** Slot `A1`, listed again with a Cyrillic `А`, is packed
   twice, in two rows that look the same. So is a slot under both `Joe's` and `Joe’s`. With 2 of
   `Lay's` and 50 of `Lay’s` in stock, a `Lay's` slot gets 2 and "out of stock". README.md's
   "treating names that look the same as one" covers only spaces, accents and invisible characters.
10. **An empty machine comes first, even if that makes the days of supply far less even.** With
    `A,A1,Cola,24,0.01,0` and `B,A1,Cola,24,20,1`, the only cola goes to A. It then has 100 days of
    supply, while B runs out in about an hour.
11. **A full slow slot can keep its machine's best slot empty,** which is case 4 the other way round.
    With `A,A1,Cola,20,0.1,20`, `A,A2,Cola,20,5,0` and `B,A1,Cola,20,5,10`, all 10 colas go to B.
    That's right only if A's buyers move to A1.
12. **"Out of stock" can hide a full tote.** With `A,A1,Cola,20,10,0`, `B,A1,Cola,20,1,15`, 15 colas
    and `--tote 10`, A gets 1 day of supply and B 20. A is told "out of stock", though more stock
    wouldn't help it, and a larger tote would.
13. **A slots file with only its header prints nothing, and exits with 0.** An export that lost all
    of its rows gives no warning.
14. **Only A to Z are in alphabetical order.** `Zoo` comes before `École`, and `Банк` before `аптека`.
    That also decides ties, and who gets the last sample.

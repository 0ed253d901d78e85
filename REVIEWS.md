# Reviews

## 2027-01-07, at 7538a5a
**No bug found.**

### What was tried
All of it called a release build from Go.
- 400,000 random books against a new model, written from NOTES.md and the ticket. They mixed levels and changes, with gaps, repeated and shuffled months, series that begin together, both kinds of return, and many rows on one day. The 215,000 that were accepted agreed in every column. The rest were refused for a problem that they had, with the columns untouched.
- The edges: the years 1000 and 9999, the largest and smallest 64-bit numbers as changes, months, dates and originals, an amount on each side of overflow, no series, an empty one, and an output that's also a series' changes.
- Books made to be slow or deep, with returns in forward, reverse, random and zigzag order, and stock that keeps being sold and returned. About a million rows took at most 3.5 s, and seven million 5 s. Some also ran on a 256 KB stack.
- 400,000 calls in one process, whose memory stayed level, and the wrapper's tests with Go's race detector and its strict cgo checks.

Running out of memory wasn't tried.

### For the owner to decide
Each of these follows README.md or NOTES.md, but could hurt a user. Months are in 2024, and amounts are in pesos.
1. **Of two series that begin in the same month, the first is ignored without warning.** That's easy to do with changes, which begin a month before they seem to. Take levels 100, 125 and 160 for January to March, and changes of 1000 for February and March. January's 1000 is 1210 in March if the changes are passed last, and 1600 if the levels are. Should series that disagree like this be refused?
2. **A supplier return can show a loss on a full refund.** With no inflation, buy 1 for 100, buy 1 for 900, sell 1, and send the first purchase back for 100. The sale has used that unit, so the return takes the other, and its margin is -800. If the customer then returns the sale, the stock is valued at 100, on the purchase that was sent back in full. The totals still balance.
3. **Rounding each row adds up in a sale.** With a change of 5000 for February, 100 January purchases of 10.01 that are sold at cost in January show a loss of 0.50.
4. **The order of one day's rows can decide whether books are accepted.** With one unit in stock, "sell, return that sale, sell" is accepted. "Sell, sell, return the second sale" is refused as not held, though the day ends at zero in both.
5. **A skipped change is refused,** which is the open question in NOTES.md. With changes for February, April and May, that goes for March's money too, though it only needs April's and May's, and is accepted once February's is left out. The message is "the price index has no level for 2024-03", to someone who passed no levels.
6. **A long series of changes slows every row,** even if the movements are all in one month, which README.md's note on size doesn't say. With 90,000 changes, 10,000 rows took 4 s and 40,000 took 9 s. Real series are far shorter: 1,000 changes and a million rows took 2.7 s.

## 2027-01-07, at 2d97ed6
**No bug found.** This looked where the review above didn't.

### What was tried
All of it called a release build from Go.
- Running out of memory, by making one allocation fail, or all from that one on, at about 14,000 points in seven sets of books. Each call gave its usual answer, or `Stopped` with the columns untouched. None leaked, and a later call worked.
- The big integers, which the proofs take on trust. 74,000 chains of up to 2,000 changes and links were built to cancel to a known ratio, from numbers such as powers of two and their neighbours. All 3.1 million amounts were right, of which 200,000 fell exactly on half a cent.
- The sort and the calendar, likewise. 2,700 books full of ties, in nine orders and of up to a million purchases, agreed with the Go tests' model. Every day from 1000 to 9999 was accepted, and 870,000 impossible ones were refused.
- Changing one argument, in 300 books with returns: renumbering products, counting in a smaller unit, shuffling whole days, and putting junk in the unused originals. No figure changed, and nor did a margin when later days were dropped.
- A search of 27,000 repeating patterns of purchases, sales and returns for slow ones. The 12 that it picked took at most 2.2 s when grown to a million steps. Ten million rows peaked at 1.8 GB, within README.md's figure.
- 40,000 threads that each made a stopped call and a good one and then exited, under Go's profiler. The answers agreed, and memory stayed level.
- Building a job statically, as PIE, and with AddressSanitizer, link-time optimization, `go mod tidy` or a workspace. Two ways fail at build time: `-linkmode=internal`, and keeping hosts/go under a folder named `año (1)`, which cgo rejects. A space in the path is fine.

### For the owner to decide
These are in addition to the six above, and they too follow README.md or NOTES.md. Each is for one product, closing in May 2024, with levels of 100, 125, 160, 200 and 250 for January to May.

7. **Opening stock can't take returns of what came before it.** README.md says to pass the whole history, or else enter opening stock as purchases, and doesn't warn of this.
   - Open April with what the ticket's books leave, which is 8 units of 10 February for 1200. April's return of 3 units for 600 is refused, since its sale has no row. With the whole history, it has a cost of -850 and a margin of 100. Entering it as a purchase is accepted, but values it at 750, with no margin.
   - Open with 3 units that are left of a purchase of 10, and 10 of another. Sending back 4 of the first is refused as too many. With the whole history it's accepted.
8. **An original that the job forgets to set means row 0,** since Go fills a new column with zeros. Buy 10 for 1000 in January and 10 for 1500 in February, and in May send back 4 of February's for 600. The margin is -600, but with its original left at 0 it's -400, with no warning. That only happens if row 0 is a row that the return could reverse.
9. **A supplier's credit note that only lowers the price can't be entered,** though a customer's can. A supplier return of 0 units for 100 is refused for its quantity, as the ticket on returns asked. So the job still has to net a rebate against its purchase, which treats it as money of the purchase's month.

# Reviews

## 2027-01-07, at 7538a5a
**No bug found.**

### What was tried
All of it called a release build from Go.
- 400,000 random books against a new model, written from NOTES.md and the ticket. They mixed levels and changes, with gaps, repeated and shuffled months, series that begin together, both kinds of return, and many rows on one day. The 215,000 that were accepted agreed in every column. The rest were refused for a problem that they had, with the columns untouched.
- The edges: the years 1000 and 9999, the largest and smallest 64-bit numbers as changes, months, dates and originals, an amount on each side of overflow, no series, an empty one, and an output that's also a series' changes.
- Books made to be slow or deep, with returns in forward, reverse, random and zigzag order, and stock that keeps being sold and returned. About a million rows took at most 3.5 s, and seven million 5 s. Some also ran on a 256 KB stack.
- 400,000 calls in one process, whose memory stayed level, and the wrapper's tests with Go's race detector and its strict cgo checks.

Running out of memory wasn't tried.

### For the owner to decide
Each of these follows README.md or NOTES.md, but could hurt a user. Months are in 2024, and amounts are in pesos.
1. **Of two series that begin in the same month, the first is ignored without warning.** That's easy to do with changes, which begin a month before they seem to. Take levels 100, 125 and 160 for January to March, and changes of 1000 for February and March. January's 1000 is 1210 in March if the changes are passed last, and 1600 if the levels are. Should series that disagree like this be refused?
2. **A supplier return can show a loss on a full refund.** With no inflation, buy 1 for 100, buy 1 for 900, sell 1, and send the first purchase back for 100. The sale has used that unit, so the return takes the other, and its margin is -800. If the customer then returns the sale, the stock is valued at 100, on the purchase that was sent back in full. The totals still balance.
3. **Rounding each row adds up in a sale.** With a change of 5000 for February, 100 January purchases of 10.01 that are sold at cost in January show a loss of 0.50.
4. **The order of one day's rows can decide whether books are accepted.** With one unit in stock, "sell, return that sale, sell" is accepted. "Sell, sell, return the second sale" is refused as not held, though the day ends at zero in both.
5. **A skipped change is refused,** which is the open question in NOTES.md. With changes for February, April and May, that goes for March's money too, though it only needs April's and May's, and is accepted once February's is left out. The message is "the price index has no level for 2024-03", to someone who passed no levels.
6. **A long series of changes slows every row,** even if the movements are all in one month, which README.md's note on size doesn't say. With 90,000 changes, 10,000 rows took 4 s and 40,000 took 9 s. Real series are far shorter: 1,000 changes and a million rows took 2.7 s.

# Notes

## Open questions
None.

## Rules that must always hold
1. **No cent is lost or made up.** For each product, the restated costs of sales and customer returns, plus the remaining stock, equal the restated costs of purchases and supplier returns.
2. **A missing index month is never guessed.**
3. **A refused call changes nothing.** After an overflow, a sale of stock not held or any other refusal, all my output columns are as I left them.
4. **I can't sell or send back what I don't hold** when that row's turn comes.
5. **A sale uses up my oldest purchases first.** Units that a customer has returned keep their purchase's age.
6. **What I paid, received or refunded is restated to the nearest cent,** from its own month, however many series are spliced or changes compounded, since no level or link is rounded.
7. **A sale costs what its own units did,** and my stock is worth what the units in it did.
8. **Good books are accepted,** and a refusal names a problem that I really have.
9. **Nothing comes back that didn't go.** Returns against a row never total more than its quantity, and no purchase ever has more left than was bought, or less than nothing.
10. **A return never changes the cost or margin of a row that comes before it.**
11. **No series that lists two months or more is ignored** because the next begins in the same month.

## Other rules
- A series gives either a level or a change for each of its months, and a call may mix the two kinds of series. A change is in hundredths of a percent, and has to be above -10000.
- A series of changes begins in the calendar month before its earliest change, and counts as listing that month. Each later level is the last one times (10000 + the month's change) / 10000.
- A series of changes may skip a month, but the call is refused if that month is needed, as it is for a movement in it. A skipped change is never taken to be 0.
- Two series are linked at the newer one's first month, so the job chooses a link month by where it starts the newer series. The older one isn't used after that, even for a month that the newer one lacks.
- A series that begins in the same month as the one before it is refused, whether they agree or not, and even if no movement needs them. The refusal names the later-passed series and that month. The one exception is if the one before it lists no other month, and then the later-passed one is used. A series of changes always lists at least two.
- A series that begins before its predecessor is refused as unlinked.
- Half a cent is rounded up.
- Cents are rounded in each row, before sales are matched. A sale's cost and margin can therefore be off by about half a cent for each purchase that it draws on: at 50% inflation, 100 purchases of 10.01 that are sold at cost in the same month show a loss of 0.50.
- What's left of a purchase is its share by units of the restated cost, to the nearest cent, and a sale is charged the fall in that value. So equal sales from one purchase may differ by a cent, and a return may differ by a cent from what its sale was charged for that purchase.
- A stock value is what's left of a purchase at closing, and not a running balance.
- On one date, a product's movements take their turns in this order, and by row within each step: purchases; customer returns of earlier days' sales; sales, each followed at once by its own returns of that day; supplier returns. So goods can be sold on the day that they're bought.
- A customer return puts units back into the purchases that its sale took them from, the last taken first, going on from where that sale's previous return stopped.
- A supplier return takes what's left of its own purchase first, and any more from the oldest purchases held.
- A return's original has to be a row of the same product, with the same date or an earlier one: a sale for a customer return, and a purchase for a supplier return.
- A movement after the closing month is refused.
- What a sale brought in is restated from the sale's own month, so margins from different months can be added.
- An amount may be 0, as for a free sample, and a refund may be more than was paid. Only a customer return may have a quantity of 0, as a credit note that lowers the price.
- A year has four digits, so that a month or a short date isn't taken for a full date.
- An overflow is a restated amount, or the value that one sale or return moves, of more than 2^63 - 1 cents. Totals across rows aren't limited.
- A gap in a series only matters if the closing month, a movement or a link falls in it, or if it's in a series of changes that's in force then, and comes between a movement and closing. That refusal names the first such month after the movement. But every series has to be well formed and linked, and the closing month has to be listed, even if no movement needs them.
- A series may list its months in any order, and may repeat a month only with the same level or change.
- A call reports one problem, and if there are several kinds, it may be any of them. If several rows are short, or return too many units, it names the first in turn, of the product with the lowest number. A supplier return that does both is reported as returning too many.

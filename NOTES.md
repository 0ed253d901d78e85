# Notes

## Open questions
None.

## Rules that must always hold
1. **No cent is lost or made up.** For each product, the restated costs of sales and customer returns, plus the remaining stock, equal the restated costs of purchases and supplier returns.
2. **A missing index month is never guessed.**
3. **A refused call changes nothing.** After an overflow, a sale of stock not held or any other refusal, all my output columns are as I left them.
4. **I can't sell or send back what I don't hold** when that row's turn comes.
5. **A sale uses up my oldest purchases first.** Units that a customer has returned keep their purchase's age.
6. **What I paid, received or refunded is restated to the nearest cent,** from its own month, however many series are spliced or changes compounded, since no level or link is rounded.
7. **A sale costs what its own units did,** and my stock is worth what the units in it did.
8. **Good books are accepted,** and a refusal names a problem that I really have.
9. **Nothing comes back that didn't go.** Returns against a row never total more than its quantity, and no purchase ever has more left than was bought, or less than nothing.
10. **A return never changes the cost or margin of a row that comes before it.**
11. **No series that lists two months or more is ignored** because the next begins in the same month.

## Other rules
These are the ones that neither SPEC.md nor README.md gives.

### Series
- A series may list its months in any order, and may repeat a month only with the same level or change. A change has to be above -10000, and multiplies the level of the month before by (10000 + the change) / 10000.
- Where a series begins is its link to the one before it, which isn't used after that, even for a month that the newer one lacks. A series that begins before its predecessor is refused as unlinked. One that begins in the same month is refused whether they agree or not, and the refusal names the later-passed series and that month. But if the predecessor lists no other month, the later-passed one is used. A series of changes counts as listing its first month, so it always lists at least two.
- A skipped month only matters if the closing month, a movement or a link falls in it, or if a series of changes is in force then and it comes between a movement and closing. That refusal names the first such month after the movement, and a skipped change is never taken to be 0.
- Every series has to be well formed and properly linked, and the closing month has to be listed, even if no movement needs them.

### Movements
- A year has four digits, so that a month or a short date isn't taken for a full date.
- An amount may be 0, as for a free sample, and a refund may be more than was paid. Only a customer return may have a quantity of 0, so a supplier's credit note that only lowers the price can't be entered.
- A return's original has to be a row of the same product, with the same date or an earlier one: a sale for a customer return, and a purchase for a supplier return.
- On one date, a product's movements take their turns in this order, and by row within each step: purchases; customer returns of earlier days' sales; sales, each followed at once by its own returns of that day; supplier returns. So goods can be sold on the day that they're bought.
- A customer return goes on from where its sale's previous return stopped.
- A supplier return that's both short and returns too many units is reported as returning too many.

### Cents
- Half a cent is rounded up.
- Cents are rounded in each row, before sales are matched. A sale's cost and margin can therefore be off by about half a cent for each purchase that it draws on: at 50% inflation, 100 purchases of 10.01 that are sold at cost in the same month show a loss of 0.50.
- A sale is charged the fall in the rounded value of what's left of a purchase. So equal sales from one purchase may differ by a cent, and a return may differ by a cent from what its sale was charged for that purchase.
- Totals across rows aren't limited to 64 bits.

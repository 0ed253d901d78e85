# Notes

## Open questions
SPEC.md is silent on these. Each says what the library does until the owner decides.

- **Which month links two series that overlap for longer than one?** The newer series' first month. The older one isn't used after that, even for a month that the newer one lacks: two indexes drift apart, so its figure would be a guess.
- **What if a newer series reaches back as far as the older one?** If both begin in the same month, the one that's passed last is used and the other isn't, so passing them in the wrong order goes unnoticed. If it begins earlier, it's refused as unlinked. The alternative is for the job to name each link month.
- **Where are cents rounded?** In each row, before sales are matched, so that the columns add up to the cent. A sale's cost and margin can therefore be off by about half a cent for each purchase that it draws on: at 50% inflation, 100 purchases of 10.01 that are sold at cost in the same month show a loss of 0.50. The alternative is to round each product's running total, and then equal purchases could differ by a cent.
- **Can goods be sold on the day that they're bought?** Yes, whichever row comes first, since a date has no time of day.
- **What about a movement after the closing month?** It's refused, since it isn't part of the stock at closing.
- **What about returns and credit notes?** There's no such kind of movement, and a negative quantity or amount is refused. The job has to net them against the rows that they correct.
- **Is the remaining stock value a running balance?** No. It's what is left of each purchase at closing, so that the column adds up to the stock on hand.

## Rules that must always hold
1. **No cent is lost or made up.** For each product, the restated cost of goods sold plus the remaining stock equals the restated purchases.
2. **A missing index month is never guessed.**
3. **A refused call changes nothing.** After an overflow, a sale of stock not held or any other refusal, all my output columns are as I left them.
4. **I can't sell what I don't hold** on the day of the sale.
5. **A sale uses up my oldest purchases first.**
6. **What I paid or received is restated to the nearest cent,** however many series are spliced, since no level or link is rounded.
7. **A sale costs what its own units did,** and my stock is worth what its unsold units did.
8. **Good books are accepted,** and a refusal names a problem that I really have.

## Other rules
- Half a cent is rounded up.
- What's left of a purchase is its share by units of the restated cost, to the nearest cent, and a sale is charged the fall in that value. So equal sales from one purchase may differ by a cent.
- On one date, a product's purchases keep the order of their rows, and so do its sales.
- What a sale brought in is restated from the sale's own month, so margins from different months can be added.
- An amount may be 0, as for a free sample. A quantity may not.
- A year has four digits, so that a month or a short date isn't taken for a full date.
- An overflow is a restated amount, or one sale's cost, of more than 2^63 - 1 cents. Totals across rows aren't limited.
- A gap in a series only matters if the closing month, a movement or a link falls in it. But every series has to be well formed and linked, and the closing month has to be listed, even if no movement needs them.
- A series may list its months in any order, and may repeat a month only with the same level.
- A call reports one problem, and if there are several kinds, it may be any of them. If several products are short, it names the earliest short sale of the one with the lowest number. If that day has several sales, it's the first row that can't be filled.

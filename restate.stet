// Restates purchases and sales in one month's money.

# Notes

## Open questions about the spec

1. **Does usage that a credit paid for count toward the commitment?** Here it does: the shortfall
   is the commitment less the charges *before* credits. With charges of 80, a credit of 30 and a
   commitment of 100, the customer pays 80 - 30 + 20 = 70. The spec names credits before the
   commitment, so it could also mean that they pay 100. But then the credit would be used up and
   save them nothing.
2. **May a credit pay for the month in which it expires?** Here it may, for all of that month's
   charges, even if it expires on the 1st. Tiers price a month as a whole, so a charge has no day.
3. **Which product does a credit pay for first?** Here, the first in the plan. That can change
   what's due, and can cost the customer a credit. Say that messages come to 30 and seats to 50,
   that a credit of 50 for both expires on the 15th, and that one of 30 for messages expires on the
   31st. With messages listed first, the customer pays 30, and the second credit expires unused.
   With seats first, they pay nothing. The same can happen to two credits that expire together, as
   when the one for messages also names products that have left the plan, and so goes second. The
   alternative is to search for the lowest bill that still spends the soonest credit first.
4. **What is a block price?** Here it's a price for each started block of so many units, as in 5.00
   for each 1,000 requests. Some billing systems use the word for a flat price for a range.
5. **Do free units count toward reaching a tier?** Here they don't. They come off first, and the
   tiers count from the first billable unit.
6. **May a credit for all products pay for a shortfall?** Here no credit does. With charges of 80, a
   commitment of 100 and a credit of 500, the customer pays 20, even if the other 420 then expires.
7. **Should a readings file have to end with a line break?** Here it needn't, as CSV allows. So a
   file that's cut off inside its last quantity, from 15500 to 155, is billed as it stands. Asking
   for the line break would catch that, but would refuse some good files, and would still miss a
   cut between rows.

## Rules that must always hold

1. Every billable unit lands in exactly one tier.
2. I'm billed only for what my meter counted in this month, less my free allowance.
3. A credit pays only for the products it covers, and never for a month after it has expired.
4. The eligible credit that expires soonest is spent first, and I'm never asked to pay for
   something that a credit I still hold could have paid for.
5. Opening credit always equals credit spent plus credit remaining.
6. The invoice adds up to the cent. No charge is paid twice, and what's due is never negative.
7. A shortfall brings my spending up to what I promised and no further, and never cancels what a
   credit saved me.
8. A valid month always gets an invoice, unless its charges are over 2^63 - 1 cents.
9. The text and the JSON that I read have the same figures as the invoice.

## Other rules

- Quantities are whole numbers, and a reading can't be negative, so it can't correct an earlier one.
- There's one currency, with two decimal places. A price may have ten, and more are refused.
- Each tier's amount is rounded by itself, with half a cent going up, and nothing else is rounded.
- Volume tiers can make a larger month cost less than a smaller one. That isn't corrected.
- Free units that aren't used are worth nothing, and don't carry over.
- Every row of the readings counts, so a row that's repeated is added twice by a `sum` meter.
- One bad reading refuses the whole month. So does a readings file with no header, but a header
  alone is a month with no usage.
- The readings have to be UTF-8, even in a column that's ignored. Such columns may share a name, but
  `date`, `product`, `quantity` and `user` can't be repeated.
- A meter of distinct users needs a user even on a reading of 0. For other meters the user may be
  empty, but can't be just spaces.
- Dates have no time zone. Names and user ids are compared exactly, with their case, spaces and
  line endings.
- An option that's given twice is refused, so all the credits have to be in one file.
- An unknown field in the plan or the credits is refused.
- Of credits that expire on the same day, the one that names fewer products is spent first, and then
  the one that's listed first. Credits that never expire go last, in the same order.
- A credit may name a product that isn't in the plan.
- An expired credit is still listed, with its whole balance remaining.
- A count over 2^63 - 1, an amount over that many cents, or a price over 922,337,203.6854775807 is
  refused.

# Notes

## Open questions
SPEC.md is a brief, so these were decided without the owner.

- **What do the files look like?** Two CSV files with columns of our own. A bank's export needs its
  header renamed, and its withdrawals removed.
- **Is a payment after the due date still a deposit?** Yes, up to the day of check-in. It's marked late.
- **Does an overpayment settle a booking?** No. It may be a namesake's money, or be meant for another
  room too, so the front desk gets it and none of it is applied.
- **Two like payments for two like bookings under one name?** They're left to the staff, as a tie.
  One guest may have paid twice, and the other not at all.
- **Is a bank's fee forgiven?** No. A deposit that's ¥440 short is a shortfall.

## Rules that must always hold
1. Every yen that came in is applied once, or is listed as unmatched.
2. Every booking is in the report once, and is called settled only if its deposit came in full.
3. Nobody's money goes to a booking under another name, however well the amount fits.
4. Voicing marks are never discarded: Yamasaki doesn't pay for Yamazaki.
5. When two matches are equally good, the staff choose, and the order of the rows never does.
6. No payment goes to a booking that wasn't made yet, or whose guest had already arrived.

# Inn Deposit Name Matcher

Matches bank transfers, whose payers are named in half-width katakana, to an inn's bookings.

# Inn Deposit Name Matcher

Matches bank transfers, whose payers are named in half-width katakana, to an inn's bookings. It
prints settled bookings, shortfalls, cases for the front desk and bookings with no payment.

    stet release -o out/match-deposits
    out/match-deposits sample/bookings.csv sample/payments.csv

Building needs Python 3.11 or later and a C compiler. Ship the whole of out/. The report has cases
like these, and ends with the yen received, applied and unmatched:

    Paid in full: ¥45,000
      booking B2     due  2027-01-11  ¥20,000  かぶしきがいしゃ さくらしょうじ
      booking B3     due  2027-01-11  ¥25,000  ㈱サクラショージ
      payment row 3  paid 2027-01-06  ¥45,000  ｶ)ｻｸﾗｼﾖｳｼﾞ

    No booking found for ¥15,000
      payment row 6  paid 2027-01-07  ¥15,000  ﾔﾏｻｷ ﾏｲ
      check B7  ¥15,000  やまざき まい (differs in voicing marks, so may be someone else)

## The files
Both are CSV with a header, in UTF-8 or Shift_JIS. Other columns are ignored.

| File | Columns |
|-|-|
| Bookings | `id`, `reading` (in kana or Latin letters), `deposit`, `booked_on`, `due_on`, `check_in` |
| Payments | `date`, `payer`, `amount` |

Dates are `2027-01-05` or `2027/1/5`, and amounts are `30000` or `"30,000"`. Nothing is kept between
runs, so give it all of those bookings' payments each time.

It exits with 0 after a report, 1 for a mistake in a file, 2 for a wrong command line or a file that
can't be read, and 3 if the report couldn't be written.

## How it matches
- **Names** are normalized by Python's unicodedata. Then hiragana counts as katakana and small
  letters as large ones, サトウ, サトー and サトオ are one name, and so are ｶ), ㈱ and かぶしきがいしゃ.
  A company's form may be missing on one side, but may not differ. Voicing marks and the length of a
  vowel always count.
- **Dates.** A payment can go to a booking from `booked_on` to `check_in`, and is late after `due_on`.
- **Amounts.** A match is up to six payments and bookings under one name, whose sums are equal.
- **The better match wins.** That's the one whose company forms agree, then the one with fewer pieces,
  and then the one that's on time. Equally good rivals go to the front desk, and no worse match takes
  any part of them.
- **What's left** under a name settles if it adds up exactly. Too little for the only booking that it
  fits is a shortfall. Anything else goes to the front desk, and its money counts as unmatched.

## What's proved
- Every payment and every booking is in exactly one case, and each case's yen are either applied or
  unmatched.
- A settled case's payments equal its deposits, a shortfall's are less, and no other case applies money.
- Money is applied only where every payer's name, once evened out, is every booking's, and the dates
  allow it. So an amount alone settles nothing.
- Evening out scripts, small letters and long vowels never drops, adds or changes a voicing mark.
- A case that the search calls a tie applies no money.

## What's only tested
- That the search finds the best matches and all the ties, in any order of the rows. It's compared
  with a slow model that tries every subset.
- Python's normalizing and decoding, which spellings count as one name, that a voicing mark stays with
  its letter, and cutting a company's form from its name.
- Reading the files, the suggestions to check, and printing the report. A year of 20,000 guests is run
  through the built program, and takes about three seconds.

That Python returns one name for each that it was given is checked on every call.

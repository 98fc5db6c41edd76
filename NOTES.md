# Notes

## Rules that must always hold
1. Every yen that came in is applied once, or is listed as unmatched.
2. Every booking is in the report once, takes no more than its deposit, and is called settled only if
   all of that came.
3. Nobody's money goes to a booking under another name, however well the amount fits. Voicing marks are
   never discarded, so Yamasaki doesn't pay for Yamazaki. Two names also differ if neither has a
   company's form, and each has a break where the other has none.
4. No payment goes to a booking that wasn't made yet, or whose guest had already arrived.
5. Slips from two kinds of company are never applied together, with or without a number.
6. When two matches are equally good, the staff choose, in a crowd too, and the order of the rows
   never does.
7. A run that prints a report has followed every decision that it was given. A decided payment goes to
   no booking that the staff didn't name, whatever number it has, and one that's set aside goes to none.
   Only a decision can overrule 3, 4 and 5, and only for the payment that it names.

## Other rules
These are the ones that neither SPEC.md nor README.md gives.

### Files
- One bad row refuses the run. So does an amount of 0, an empty or repeated booking id, or a `due_on`
  that isn't from `booked_on` to `check_in`. Rows with only empty cells are skipped.
- A file needs its header, even if it has no other row. Rows are numbered as in a spreadsheet.
- A cell may have several lines. But if two lines of one row could each be the header, or a whole row
  with a date, they're taken for rows that stray quotes have joined, and the run is refused.
- A file's encoding is guessed. Bytes that could be either UTF-8 or half-width katakana in Shift_JIS
  are read as katakana, unless UTF-8 gives a Latin word with an accent, such as Yūko. So a statement in
  Shift_JIS whose only name is JRﾃｲ is read as JRò, and goes unmatched.

### Names
- The case and accents of Latin letters don't count in a name, and nor does an apostrophe.
- ヰ, ヱ and ヲ count as イ, エ and オ, and ゝ as the letter that it repeats. ヅ isn't ズ, nor ヂ ジ.
- A name with no letters matches nothing. A reading in kanji is accepted, but no slip will match it.
- A break is a run of spaces, round brackets or the marks ・ . , 、 。 / between two of a name's letters.
  A digit or another sign counts as a letter here. A hyphen is never a break.
- Breaks are compared between a payment and a booking, and never two payments or two bookings. So
  ﾓﾘ ﾀﾏｷ and ﾓﾘﾀ ﾏｷ can pay for one booking of もりたまき together.
- A vowel after a break lengthens nothing: ｱﾍﾞ ｲﾂｺ isn't あべ えつこ, or あべえつこ.

### Companies
- The company forms are the sixteen in src/company.stet, and each is a different kind of company. 国立
  and 公立 universities are one kind. (一社) and (公社) are read as (社), and (一財) and (公財) as (財).
- Other forms, such as (税), (弁), (独) and (大), and branches, such as (ｴｲ, count as letters of the name,
  so their payments mostly go unmatched.
- If a name has two forms, ｾﾞｲ), ﾍﾞﾝ), ﾄﾞｸ) and ﾀﾞｲ), however they're written, give way to any other, and
  are then letters of the name. Otherwise the longest counts.
- ｶ)ｻｸﾗ and ｻｸﾗ(ｶ are one company, since a reading may put the form on the wrong side.

### Matches and cases
- A deposit that lacks a bank's fee is a shortfall, even by ¥440.
- Like payments for like bookings under one name are a tie. One guest may have paid twice, and the other
  not at all.
- A payment is never divided between cases.
- A case for the front desk includes every payment and booking that's left and that its own could go
  with, unless its numbered slips alone reached its deposit.
- A crowd with too many combinations still settles if it's one payment for all of the bookings, or the
  reverse.
- Whether rows whose forms agree are a crowd is decided after their own single matches, and late
  payments count. Namesakes outside it, such as another company's, keep the usual order of matches.
- In each section of the report, the soonest check-in comes first, and payments with no booking come last.

### Decisions and numbers
- A decision is refused if its action isn't exactly `aside` or `apply`, `aside` has bookings or `apply`
  has none, or an id is empty or repeated. The order of its ids doesn't count, and nor do the spaces,
  narrow or wide, around an id or a payer. Nor do those before a slip's number.
- A decided or numbered payment is late only for the bookings that it names.
- The decided and numbered payments of a booking that still owes money are in whichever case it ends in,
  and aren't applied if that's for the front desk. They don't count towards a match's six rows or a
  crowd's 24.
- A decided payment's company form counts for nothing. A numbered slip's can rule a match out, but never
  makes one better or worse.

### Suggestions
- A payment with no booking shows at most three bookings to check, and counts the rest. They come in the
  order of the clues in src/leads.stet, then by how like the payer's their names begin, and then by which
  is due soonest. A payment that's set aside gets none.
- A booking that's settled, or whose dates don't fit, is suggested only for its own name. One that's both
  isn't suggested at all.
- A booking whose numbered slips reached its deposit is "already paid in full" for a slip that fits it,
  even if it's at the front desk because they came to too much, or from two companies. For other
  suggestions, it's then unsettled. One in the staff's shortfall of several is "decided by staff".
- A name that the bank cut short, or that has a branch or a number that can't be used, is only suggested.
- "One name is part of the other" needs three letters, whichever name is the longer. A part that follows
  a break is found whatever comes before it. One may also run across a break, long vowels included. It
  may stop just before a voicing mark, with no warning, as ﾀｶﾀ does in たかだ たろう.
- For a shortfall, "same amount" is what its case still owes. For a part-paid booking whose case is at
  the front desk, it's the whole deposit.

# Notes

## Open questions
These were decided without the owner.

- **Which form counts if a name has two?** ｾﾞｲ), ﾍﾞﾝ), ﾄﾞｸ) and ﾀﾞｲ), however they're written, give way to
  any other form, and are then letters of the name. Otherwise the longest counts. If the longest always
  did, ｶ)ﾓﾘ(ﾀﾞｲ would stop matching かぶしきがいしゃ もり(だい), and rule 8 forbids that.
- **Should (税), (弁), (独) and (大) be read as (株) is?** They aren't, since the owner didn't list them.

## Rules that must always hold
1. Every yen that came in is applied once, or is listed as unmatched.
2. Every booking is in the report once, and is called settled only if its deposit came in full.
3. Nobody's money goes to a booking under another name, however well the amount fits.
4. Voicing marks are never discarded: Yamasaki doesn't pay for Yamazaki.
5. When two matches are equally good, the staff choose, and the order of the rows never does.
6. No payment goes to a booking that wasn't made yet, or whose guest had already arrived.
7. No money goes to a booking whose name is parted differently from its payer's, however well the
   amount fits. That's when neither has a company's form, and each has a break where the other has none.
8. Two names that match go on matching, unless rule 7 or a newly known form tells them apart.

## Other rules
- The files are two CSVs with the columns in README.md. A bank's export needs its header renamed, and
  its withdrawals removed.
- A late payment counts up to the day of check-in, and is marked late.
- An overpayment goes to the front desk, and none of it is applied.
- Like payments for like bookings under one name go to the front desk, as a tie. One guest may have
  paid twice, and the other not at all.
- A deposit that lacks a bank's fee is a shortfall, even by ¥440.
- A payment is never divided between cases. It's applied whole, or is unmatched whole.
- One bad row refuses the run. So does an amount of 0, a repeated booking id, or a `due_on` that isn't
  from `booked_on` to `check_in`. Rows with only empty cells are skipped.
- A cell may have several lines. But if two lines of one row could each be the header, or a whole row
  with a date, they're taken for rows that stray quotes have joined, and the run is refused.
- Two payment rows that are alike are two payments. Rows are numbered as in a spreadsheet.
- A file's encoding is guessed. Bytes that could be either UTF-8 or half-width katakana in Shift_JIS
  are read as katakana, unless UTF-8 gives a Latin word with an accent, such as Yūko. So a statement in
  Shift_JIS whose only name is JRﾃｲ is read as JRò, and goes unmatched.
- The case and accents of Latin letters don't count in a name, and nor does an apostrophe.
- A break is a run of spaces, round brackets or the marks ・ . , 、 。 / between two of a name's letters.
  A digit or another sign counts as a letter here. A hyphen is never a break.
- Breaks are compared between a payment and a booking, and never two payments or two bookings. So
  ﾓﾘ ﾀﾏｷ and ﾓﾘﾀ ﾏｷ can pay for one booking of もりたまき together.
- A vowel after a break lengthens nothing: ｱﾍﾞ ｲﾂｺ isn't あべ えつこ, or あべえつこ.
- A booking that differs from a payer only in its breaks is suggested if it's unsettled and the dates
  fit, just after those that differ in a vowel.
- ヰ, ヱ and ヲ count as イ, エ and オ, and ゝ as the letter that it repeats. ヅ isn't ズ, nor ヂ ジ.
- The company forms are the sixteen in src/company.stet, and each is a different kind of company. 国立
  and 公立 universities are one kind. Other forms, and branches such as (ｴｲ, count as letters of the
  name, so their payments mostly go unmatched.
- ｶ)ｻｸﾗ and ｻｸﾗ(ｶ are one company, since a reading may put the form on the wrong side.
- (一社) and (公社) are read as (社), and (一財) and (公財) as (財).
- A name with no letters matches nothing. A reading in kanji is accepted, but no slip will match it.
- A name that the bank cut short, or that has a number or a branch added, is only suggested.
- In a match, every payment has to fit every booking's name and dates, and there's at most one
  company form among them all. So ｶ)ﾓﾘ and ﾕ)ﾓﾘ can't pay for one booking of もり together.
- If over 24 payments and bookings under one name still could go together after the single matches,
  no combinations are tried, and the front desk gets them. They do settle if they're one payment for
  all of the bookings, or the reverse.
- A case for the front desk includes every open booking and payment that its own could go with.
- A payment with no booking shows at most three bookings to check, and counts the rest. The
  likeliest come first, and then those that are due soonest.
- In each section, the soonest check-in comes first, and payments with no booking come last.

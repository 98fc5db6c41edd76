# Notes

## Open questions
SPEC.md is a brief, so these were decided without the owner.

- **What do the files look like?** Two CSV files with columns of our own. A bank's export needs its
  header renamed, and its withdrawals removed.
- **Is a payment after the due date still a deposit?** Yes, up to the day of check-in. It's marked late.
- **Does an overpayment settle a booking?** No. It may be a namesake's money, or be meant for another
  room too, so the front desk gets it and none of it is applied.
- **Two like payments for two like bookings under one name?** They're left to the staff, as a tie.
  One guest may have paid twice, and the other not at all.
- **Is a bank's fee forgiven?** No. A deposit that's ¥440 short is a shortfall.
- **Is ｶ)ｻｸﾗ the same company as ｻｸﾗ(ｶ?** Yes, since a reading may put the form on the wrong side. In
  law they may be two companies.
- **Which form counts if a name has two?** ｾﾞｲ), ﾍﾞﾝ), ﾄﾞｸ) and ﾀﾞｲ), however they're written, give way to
  any other form, and are then letters of the name. Otherwise the longest counts. If the longest always
  did, ｶ)ﾓﾘ(ﾀﾞｲ would stop matching かぶしきがいしゃ もり(だい), and the ticket says that matches stay.
- **Should (税), (弁), (独) and (大) be read as (株) is?** They aren't, since the ticket doesn't list them.
- **Should the user name a file's encoding?** It's guessed. A short file can fit both, so a statement in
  Shift_JIS whose only name is JRﾃｲ is read as JRò, and goes unmatched. An option would end the guess.

## Rules that must always hold
1. Every yen that came in is applied once, or is listed as unmatched.
2. Every booking is in the report once, and is called settled only if its deposit came in full.
3. Nobody's money goes to a booking under another name, however well the amount fits.
4. Voicing marks are never discarded: Yamasaki doesn't pay for Yamazaki.
5. When two matches are equally good, the staff choose, and the order of the rows never does.
6. No payment goes to a booking that wasn't made yet, or whose guest had already arrived.
7. No money goes to a booking whose name is parted differently from its payer's, however well the
   amount fits. That's when neither has a company's form, and each has a break where the other has none.

## Other rules
- A payment is never divided between cases. It's applied whole, or is unmatched whole.
- One bad row refuses the run. So does an amount of 0, a repeated booking id, or a `due_on` that isn't
  from `booked_on` to `check_in`. Rows with only empty cells are skipped.
- A cell may have several lines. But if two lines of one row could each be the header, or a whole row
  with a date, they're taken for rows that stray quotes have joined, and the run is refused.
- Two payment rows that are alike are two payments. Rows are numbered as in a spreadsheet.
- A file whose bytes could be either UTF-8 or half-width katakana in Shift_JIS is read as katakana,
  unless UTF-8 gives a Latin word with an accent, such as Yūko.
- The case and accents of Latin letters don't count in a name, and nor does an apostrophe.
- A break is a run of spaces, round brackets or the marks ・ . , 、 。 / between two of a name's letters.
  A digit or another sign counts as a letter here. A hyphen is never a break.
- Breaks are compared between a payment and a booking, and never two payments or two bookings. So
  ﾓﾘ ﾀﾏｷ and ﾓﾘﾀ ﾏｷ can pay for one booking of もりたまき together.
- A vowel after a break lengthens nothing: ｱﾍﾞ ｲﾂｺ isn't あべ えつこ, or あべえつこ.
- A booking that differs from a payer only in its breaks is suggested if it's unsettled and the dates
  fit, just after those that differ in a vowel.
- ヰ, ヱ and ヲ count as イ, エ and オ, and ゝ as the letter that it repeats. ヅ isn't ズ, nor ヂ ジ.
- The company forms are the sixteen in src/company.stet, and each is a different kind of company. 国立
  and 公立 universities are one kind. Other forms, and branches such as (ｴｲ, count as letters of the
  name, so their payments mostly go unmatched.
- (一社) and (公社) are read as (社), and (一財) and (公財) as (財).
- A name with no letters matches nothing. A reading in kanji is accepted, but no slip will match it.
- A name that the bank cut short, or that has a number or a branch added, is only suggested.
- In a match, every payment has to fit every booking's name and dates, and there's at most one
  company form among them all. So ｶ)ﾓﾘ and ﾕ)ﾓﾘ can't pay for one booking of もり together.
- If over 24 payments and bookings under one name still could go together after the single matches,
  no combinations are tried, and the front desk gets them. They do settle if they're one payment for
  all of the bookings, or the reverse.
- A case for the front desk includes every open booking and payment that its own could go with.
- A payment with no booking shows at most three bookings to check, and counts the rest. The
  likeliest come first, and then those that are due soonest.
- In each section, the soonest check-in comes first, and payments with no booking come last.

# Notes

## Rules that must always hold
1. Every yen that came in is applied once, or is listed as unmatched.
2. Every booking is in the report once, takes no more than its deposit, and is called settled only if
   all of that came.
3. Nobody's money goes to a booking under another name, however well the amount fits. Voicing marks are
   never discarded, so Yamasaki doesn't pay for Yamazaki. Two names also differ if neither has a
   company's form, and each has a break where the other has none.
4. No payment goes to a booking that wasn't made yet, or whose guest had already arrived.
5. Slips from two kinds of company are never applied together, with or without a number.
6. When two matches are equally good, the staff choose, in a crowd too, and the order of the rows
   never does.
7. A run that prints a report has followed every decision that it was given. A decided payment goes to
   no booking that the staff didn't name, whatever number it has, and one that's set aside goes to none.
   Only a decision can overrule 3, 4 and 5, and only for the payment that it names.

## Other rules
- The files are CSVs with the columns in README.md. A bank's export needs its header renamed, and
  its withdrawals removed.
- A late payment counts up to the day of check-in, and is marked late.
- An overpayment goes to the front desk, and none of it is applied, unless the staff decided all of it.
- Like payments for like bookings under one name go to the front desk, as a tie. One guest may have
  paid twice, and the other not at all.
- A deposit that lacks a bank's fee is a shortfall, even by ¥440.
- A payment is never divided between cases. It's applied whole, or is unmatched whole, unless the staff
  gave its bookings more than their deposits.
- One bad row refuses the run. So does an amount of 0, a repeated booking id, or a `due_on` that isn't
  from `booked_on` to `check_in`. Rows with only empty cells are skipped.
- A cell may have several lines. But if two lines of one row could each be the header, or a whole row
  with a date, they're taken for rows that stray quotes have joined, and the run is refused.
- Two payment rows that are alike are two payments. Rows are numbered as in a spreadsheet.
- A file's encoding is guessed. Bytes that could be either UTF-8 or half-width katakana in Shift_JIS
  are read as katakana, unless UTF-8 gives a Latin word with an accent, such as Yūko. So a statement in
  Shift_JIS whose only name is JRﾃｲ is read as JRò, and goes unmatched.
- The case and accents of Latin letters don't count in a name, and nor does an apostrophe.
- A break is a run of spaces, round brackets or the marks ・ . , 、 。 / between two of a name's letters.
  A digit or another sign counts as a letter here. A hyphen is never a break.
- Breaks are compared between a payment and a booking, and never two payments or two bookings. So
  ﾓﾘ ﾀﾏｷ and ﾓﾘﾀ ﾏｷ can pay for one booking of もりたまき together.
- A vowel after a break lengthens nothing: ｱﾍﾞ ｲﾂｺ isn't あべ えつこ, or あべえつこ.
- A booking that differs from a payer only in its breaks is suggested if it's unsettled and the dates
  fit, just after those that differ in a vowel.
- ヰ, ヱ and ヲ count as イ, エ and オ, and ゝ as the letter that it repeats. ヅ isn't ズ, nor ヂ ジ.
- The company forms are the sixteen in src/company.stet, and each is a different kind of company. 国立
  and 公立 universities are one kind. Other forms, and branches such as (ｴｲ, count as letters of the
  name, so their payments mostly go unmatched.
- If a name has two forms, ｾﾞｲ), ﾍﾞﾝ), ﾄﾞｸ) and ﾀﾞｲ), however they're written, give way to any other, and
  are then letters of the name. Otherwise the longest counts.
- (税), (弁), (独) and (大) aren't read as forms.
- ｶ)ｻｸﾗ and ｻｸﾗ(ｶ are one company, since a reading may put the form on the wrong side.
- (一社) and (公社) are read as (社), and (一財) and (公財) as (財).
- A name with no letters matches nothing. A reading in kanji is accepted, but no slip will match it.
- A name that the bank cut short, or that has a branch or a number that can't be used, is only suggested.
- "One name is part of the other" needs three letters, whichever name is the longer. A part that follows
  a break is found whatever comes before it. One may also run across a break, long vowels included. It
  may stop just before a voicing mark, with no warning, as ﾀｶﾀ does in たかだ たろう.
- In a match, every payment has to fit every booking's name and dates, and there's at most one
  company form among them all. So ｶ)ﾓﾘ and ﾕ)ﾓﾘ can't pay for one booking of もり together.
- If over 24 payments and bookings under one name still could go together after the single matches,
  no combinations are tried, and the front desk gets them. They do settle if they're one payment for
  all of the bookings, or the reverse.
- Whether rows whose forms agree are a crowd is decided after their own single matches, and late
  payments count. Namesakes outside it, such as another company's, keep the usual order of matches.
- A case for the front desk includes every open booking and payment that its own could go with,
  unless its numbered slips alone reached its deposit.
- A payment with no booking shows at most three bookings to check, and counts the rest. The
  likeliest come first, and then those that are due soonest.
- In each section, the soonest check-in comes first, and payments with no booking come last.

## Rules for the staff's decisions
- A file of no bytes is refused for having no header. One with only its header changes nothing.
- A booking whose id has a `+` can't be named, since `+` always joins two ids.
- A row names one payment by its date, its amount and its payer's exact text. Among payments that are
  alike in all three, the rows take one each, the earliest first.
- The spaces around a payer or an id that don't count include wide ones.
- A payment that's set aside matches nothing, gets no suggestions, and is a case in the last section.
- Rows that apply payments to the same bookings, in any order, make one case. It's settled if at least
  the deposits came, and what's over is set aside.
- Several bookings that were given too little are one shortfall, and take no other payment. Each is
  suggested for a payment that fits its name and dates, just after those that are already paid in full.
- One booking that was given too little is matched as if its deposit were what it still owes. Its
  decided payments are in whichever case it ends in, and aren't applied if that's for the front desk.
  They don't count towards a match's six pieces, a crowd's 24 rows or its company forms.
- For a shortfall, "same amount" is what its case still owes. For a part-paid booking whose case is at
  the front desk, it's the whole deposit.
- An applied payment that the staff decided is late only for the bookings that they named.
- Money that's set aside counts as unmatched.
- The run is refused if no payment is left for a row, its action isn't exactly `aside` or `apply`,
  `aside` has bookings or `apply` has none, an id is unknown, empty or repeated, or the row shares only
  some of an earlier row's bookings or adds to them.

## Rules for numbered slips
- A slip's number is all of its payer's leading digits, narrow or wide, after any spaces. It's compared
  with the ids as text, so 01023 isn't 1023, and an id in wide digits is never a slip's number. The rest
  of the payer is the name.
- A number is used if the payment has no decision, the decisions have left that booking open, the name
  and the date fit it, and the whole payer and the date fit no booking, even a closed one. Otherwise the
  digits stay in the name, for matching and for suggestions. So a relative who types the number still
  needs a decision.
- A booking's numbered slips are added to any part that the staff gave it, before the usual matching.
  Just the deposit settles it, unless two companies sent them, and more is "Over by". In each case it
  takes no other slip, and is suggested for one that fits it as "already paid in full".
- For other suggestions, a booking that they overpaid is unsettled, like any at the front desk.
- With less, the booking is matched by what it still owes. Its numbered slips are in whichever case it
  ends in, and aren't applied if that's for the front desk. They don't count towards a match's six
  pieces or a crowd's 24 rows.
- A numbered slip's form can rule a match out, but never makes one better or worse. Whether a match's
  forms agree goes by its readings and its other payments.
- A numbered slip has to fit only its own booking, and is late only for that one. It has no mark in the
  report, and a decision gives its payer with the number.

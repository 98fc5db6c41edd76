# Reviews
The bugs that the reviews at dca8307 and fabf6f6 found are fixed, and the owner has answered their
questions. README.md and NOTES.md say what holds today.

## 2027-01-07, at dca8307
One bug was found. It needs two companies of one name, so it should be rare.

### Bug: another company's slip is matched to a booking that a numbered slip part-paid
Bookings:

    id,reading,deposit,booked_on,due_on,check_in
    1023,もり,30000,2027-01-04,2027-01-11,2027-02-05
    1024,もり,20000,2027-01-04,2027-01-05,2027-02-05

Payments:

    date,payer,amount
    2027-01-05,1023 ｶ)ﾓﾘ,10000
    2027-01-06,ﾕ)ﾓﾘ,20000
    2027-01-07,ｶ)ﾓﾘ,12000
    2027-01-08,ｶ)ﾓﾘ,8000

**The right answer** is that ｶ)ﾓﾘ's three slips settle 1023, and ﾕ)ﾓﾘ's settles 1024, late. README.md
says that no two forms in a match may differ, and NOTES.md that a numbered slip counts towards the
forms. So ﾕ)ﾓﾘ is no match for the rest of 1023, and is the best match for 1024, having the fewest
pieces. The program gives just that answer if `1023` is taken off the first slip.

**The program** calls 1024 "Paid in full" with ｶ)ﾓﾘ's ¥12,000 and ¥8,000, with no warning on that case.
It sends 1023 to the front desk with `1023 ｶ)ﾓﾘ` and ﾕ)ﾓﾘ, as "More than one company has this name".
NOTES.md does let those two slips send a booking to the front desk. But here a worse match also wins
1024, and one company's money settles the other's booking.

Without booking 1024, the ¥12,000 and ¥8,000 are each under "No booking found", and 1023 is suggested
as "already paid in full", though nothing was applied to it.

### For the owner to decide
Each was seen, and follows from a rule or a gap that README.md or NOTES.md gives.

1. **Should a number that can't be used still lead the staff to its booking?** Today, typing the right
   number can make the suggestions worse. With booking 1023 of さとう たろう:
   - `1023 ｻﾄｳ ﾀﾛｳ`, paid the day after check-in, gets no suggestion. Without the number, 1023 is suggested.
   - A relative's `1023 ｻﾄｳ ﾊﾅｺ` gets three strangers who owe the same amount sooner, and 1023 is hidden
     in "and 3 more". Without the number, 1023 comes first.
   - Likewise, a part payment from `1023 ﾔﾏｻｷ ﾏｲ` gets no suggestion of booking 1023 of やまざき まい.
2. **Should two payment rows that are alike be pointed out?** A ¥15,000 row that's there twice, as when
   overlapping statements are pasted together, settles a ¥30,000 deposit.
3. **Should these damaged files be refused?** Each loses yen from Received, and exits with 0.
   - An unquoted `30,000` in a row that leaves out its memo is read as ¥30.
   - A file that's cut inside its last amount is read as it stands, so ¥100 becomes ¥10.
   - Two stray quotes still hide a row if it leaves out its memo, or has a date such as `2027-1-5`. Under
     `date,payer,amount,memo`, the lines `2027-01-05,ｱ,100,"a` and `2027-01-05,ｻﾄｳ ﾀﾛｳ,100"` give ¥100.
4. **Should an id in wide digits count as a number?** `１０２３ ｻﾄｳ ﾀﾛｳ` doesn't pay for that guest's
   booking `１０２３`, which is only suggested.
5. **Should a slip that can be read as two guests go to the front desk?** `7ｲﾚﾌﾞﾝ` settles booking 7 of
   いれぶん, though 7いれぶん owes the same. ﾓﾘﾀﾏｷ settles もり たまき rather than もりた まき by its amount.
6. **Should two people pay for a reading with no space?** `1023 ﾓﾘ ﾀﾏｷ` and ﾓﾘﾀ ﾏｷ settle もりたまき
   together, though the numbered slip shows which of them the guest is.

### What was tried
- 30,000 random groups of namesakes, with decisions, numbers, forms and dates, in shuffled rows. The
  cases and totals all agreed with a separate model that tries every subset, and nothing panicked. That
  model treats a numbered slip's form as the program does, so it doesn't show the bug.
- Numbers in wide and mixed digits, with leading zeros, extra digits, odd separators or no name. Numbers
  with decisions, ties and overpayments. Each edge of the dates, and odd spellings and amounts.
- Both encodings, UTF-16, a byte order mark, blank rows, control characters, stray quotes, a file cut
  short, a link, a pipe and a full disk.
- 100,000 numbered guests took 1.2 s, an agent's 5,000 part-paid rooms 0.9 s, 5,000 wrong numbers 1.8 s,
  and 200 names with 24 rows each 4.1 s.

## 2027-01-07, at fabf6f6
The code is as it was for the review above, whose bug and questions are still open. Three more bugs
were found. Only the first can apply money wrongly. Unless it says otherwise, each booking was made on
2027-01-04, is due on 2027-01-11 and checks in on 2027-02-05, and each payment came on 2027-01-05.

### Bug 1: with two `--decisions` files, the first is ignored, and a refunded payment settles a booking
Booking B1 of さとう たろう is for ¥20,000. The payments are ¥20,000 from ｻﾄｳ ﾀﾛｳ and ¥12 from ﾘｿｸ. Under
the usual header, refunds.csv has the first of these rows and interest.csv has the second:

    2027-01-05,ｻﾄｳ ﾀﾛｳ,20000,aside,
    2027-01-05,ﾘｿｸ,12,aside,

    tmp/main bookings.csv payments.csv --decisions refunds.csv --decisions interest.csv

**The right answer** is to refuse the command line with exit 2, or else to set both payments aside.
README.md asks for all of the decisions each time, and by rule 9 a payment that's set aside goes to no
booking. Many commands let an option's last value win, but here that undoes what the staff decided.

**The program** calls B1 "Paid in full" with the refunded ¥20,000, and exits with 0 and no warning. It
does the same if the first file doesn't exist.

### Bug 2: one reading that's typed with its company's form holds back 24 exact payments
An agent has bookings B1 to B24 of さくらとらべる, for ¥21,000, ¥22,000 and so on up to ¥44,000. There's
one payment from ｶ)ｻｸﾗﾄﾗﾍﾞﾙ for each of those amounts. B25, of ㈱さくらとらべる, is for ¥7,000 and isn't paid.

**The right answer** is 24 bookings paid in full, and B25 waiting. Each payment is exactly right for one
booking, a form may be missing, and B25 is in no match at all. NOTES.md sends a crowd to the front desk
only if over 24 rows are left "after the single matches", and here one would be left. The program gives
just that answer if ㈱ is taken off B25.

**The program** puts all 49 rows in one case, "Too many combinations to try: ¥780,000 came for ¥787,000",
and applies nothing. With 23 paid bookings, all of them settle.

The 24 needn't be open together. The same happens to 24 stays a week apart, each paid in its own week,
if one unpaid booking with ㈱ is open all that time.

### Bug 3: a guest whose name is on the slip isn't suggested, if it starts with ウ after an o, or イ after an e
Bookings B1 of うえだ たろう and B2 of すずき たろう are each for ¥30,000. Their employer pays, less the fee:

    2027-01-05,ｶ)ﾔﾏﾀﾞｺｳｷﾞﾖｳ ｳｴﾀﾞ ﾀﾛｳ,29560
    2027-01-05,ｶ)ﾔﾏﾀﾞｺｳｷﾞﾖｳ ｽｽﾞｷ ﾀﾛｳ,29560

**The right answer** is to suggest each guest's booking, as "one name is part of the other". Each name
is on its slip letter for letter, and NOTES.md says that a vowel after a break lengthens nothing.

**The program** suggests B2 for the second slip, and nothing for the first. Likewise `ﾀﾅｶ ﾕｷｴ ｲﾄｳ ｹﾝ` gets
no suggestion of いとう けん, though `ﾀﾅｶ ﾕｷｴ ｶﾄｳ ｹﾝ` gets かとう けん. The money is rightly left unmatched.

### For the owner to decide
7. **Should a decision whose note is a booking's id be refused?** Under README.md's header, a row that
   ends `45000,apply,B2,B3` has B3 taken for its note. So B2 settles, ¥25,000 is set aside and B3 still
   waits, with exit 0. It's the gap that README.md gives for amounts, in another column.
8. **Should a suggestion warn when a part of a name stops just before a voicing mark?** For ﾀｶﾀ,
   たかだ たろう is "one name is part of the other", and comes before たかた はなこ if it's due sooner. A bank
   could have cut ﾀｶﾀﾞ there, but nothing says that it may be someone else.

### What was tried
- The command line: repeated, empty and swapped arguments, a folder, and file names in Shift_JIS. A
  release that was moved, reached by a link, given an empty or misleading environment or closed streams,
  and run 20 times at once.
- 40,000 generated guests and companies, each spelled one way on its booking and another on its slip,
  with long vowels, small letters, breaks, forms and numbers. All of them settled.
- Crowds of 24 and 25 rows with mixed forms, dates that choose between bookings, a form's word inside a
  company's own name, and the suggestions for slips with two names.
- Row numbers after blank lines and cells of several lines, and odd amounts and dates. EUC-JP and
  ISO-2022-JP aren't refused, but give garbled names that match nothing.
- 3,000 runs with a few bytes of one of the three files damaged. Each exited with 0 or 1.
- In the release, 5,000 payments with no booking took 7.8 s against 20,000 unpaid bookings. 5,000 rows
  that were tied, blank or of two companies took at most 1.2 s, and a 60 MB statement 0.6 s.

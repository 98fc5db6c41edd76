# Reviews

## 2027-01-07, at dca8307
One bug was found. It needs two companies of one name, so it should be rare.

### Bug: another company's slip is matched to a booking that a numbered slip part-paid
Bookings:

    id,reading,deposit,booked_on,due_on,check_in
    1023,もり,30000,2027-01-04,2027-01-11,2027-02-05
    1024,もり,20000,2027-01-04,2027-01-05,2027-02-05

Payments:

    date,payer,amount
    2027-01-05,1023 ｶ)ﾓﾘ,10000
    2027-01-06,ﾕ)ﾓﾘ,20000
    2027-01-07,ｶ)ﾓﾘ,12000
    2027-01-08,ｶ)ﾓﾘ,8000

**The right answer** is that ｶ)ﾓﾘ's three slips settle 1023, and ﾕ)ﾓﾘ's settles 1024, late. README.md
says that no two forms in a match may differ, and NOTES.md that a numbered slip counts towards the
forms. So ﾕ)ﾓﾘ is no match for the rest of 1023, and is the best match for 1024, having the fewest
pieces. The program gives just that answer if `1023` is taken off the first slip.

**The program** calls 1024 "Paid in full" with ｶ)ﾓﾘ's ¥12,000 and ¥8,000, with no warning on that case.
It sends 1023 to the front desk with `1023 ｶ)ﾓﾘ` and ﾕ)ﾓﾘ, as "More than one company has this name".
NOTES.md does let those two slips send a booking to the front desk. But here a worse match also wins
1024, and one company's money settles the other's booking.

Without booking 1024, the ¥12,000 and ¥8,000 are each under "No booking found", and 1023 is suggested
as "already paid in full", though nothing was applied to it.

### For the owner to decide
Each was seen, and follows from a rule or a gap that README.md or NOTES.md gives.

1. **Should a number that can't be used still lead the staff to its booking?** Today, typing the right
   number can make the suggestions worse. With booking 1023 of さとう たろう:
   - `1023 ｻﾄｳ ﾀﾛｳ`, paid the day after check-in, gets no suggestion. Without the number, 1023 is suggested.
   - A relative's `1023 ｻﾄｳ ﾊﾅｺ` gets three strangers who owe the same amount sooner, and 1023 is hidden
     in "and 3 more". Without the number, 1023 comes first.
   - Likewise, a part payment from `1023 ﾔﾏｻｷ ﾏｲ` gets no suggestion of booking 1023 of やまざき まい.
2. **Should two payment rows that are alike be pointed out?** A ¥15,000 row that's there twice, as when
   overlapping statements are pasted together, settles a ¥30,000 deposit.
3. **Should these damaged files be refused?** Each loses yen from Received, and exits with 0.
   - An unquoted `30,000` in a row that leaves out its memo is read as ¥30.
   - A file that's cut inside its last amount is read as it stands, so ¥100 becomes ¥10.
   - Two stray quotes still hide a row if it leaves out its memo, or has a date such as `2027-1-5`. Under
     `date,payer,amount,memo`, the lines `2027-01-05,ｱ,100,"a` and `2027-01-05,ｻﾄｳ ﾀﾛｳ,100"` give ¥100.
4. **Should an id in wide digits count as a number?** `１０２３ ｻﾄｳ ﾀﾛｳ` doesn't pay for that guest's
   booking `１０２３`, which is only suggested.
5. **Should a slip that can be read as two guests go to the front desk?** `7ｲﾚﾌﾞﾝ` settles booking 7 of
   いれぶん, though 7いれぶん owes the same. ﾓﾘﾀﾏｷ settles もり たまき rather than もりた まき by its amount.
6. **Should two people pay for a reading with no space?** `1023 ﾓﾘ ﾀﾏｷ` and ﾓﾘﾀ ﾏｷ settle もりたまき
   together, though the numbered slip shows which of them the guest is.

### What was tried
- 30,000 random groups of namesakes, with decisions, numbers, forms and dates, in shuffled rows. The
  cases and totals all agreed with a separate model that tries every subset, and nothing panicked. That
  model treats a numbered slip's form as the program does, so it doesn't show the bug.
- Numbers in wide and mixed digits, with leading zeros, extra digits, odd separators or no name. Numbers
  with decisions, ties and overpayments. Each edge of the dates, and odd spellings and amounts.
- Both encodings, UTF-16, a byte order mark, blank rows, control characters, stray quotes, a file cut
  short, a link, a pipe and a full disk.
- 100,000 numbered guests took 1.2 s, an agent's 5,000 part-paid rooms 0.9 s, 5,000 wrong numbers 1.8 s,
  and 200 names with 24 rows each 4.1 s.

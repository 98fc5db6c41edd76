# Inn Deposit Name Matcher

Matches bank transfers, whose payers are named in half-width katakana, to an inn's bookings. It
prints settled bookings, shortfalls, cases for the front desk and bookings with no payment.

    stet release -o out/match-deposits
    out/match-deposits sample/bookings.csv sample/payments.csv

Building needs Python 3.11 or later and a C compiler. Ship the whole of out/. The report has cases
like these, and ends with the yen received, applied and unmatched:

    Paid in full: ¥45,000
      booking B2     due  2027-01-11  ¥20,000  かぶしきがいしゃ さくらしょうじ
      booking B3     due  2027-01-11  ¥25,000  ㈱サクラショージ
      payment row 3  paid 2027-01-06  ¥45,000  ｶ)ｻｸﾗｼﾖｳｼﾞ

    No booking found for ¥15,000
      payment row 6  paid 2027-01-07  ¥15,000  ﾔﾏｻｷ ﾏｲ
      check B7  ¥15,000  やまざき まい (differs in voicing marks, so may be someone else)

## The files
All are CSV with a header, in UTF-8 or Shift_JIS. Other columns are ignored.

| File | Columns |
|-|-|
| Bookings | `id`, `reading` (in kana or Latin letters), `deposit`, `booked_on`, `due_on`, `check_in` |
| Payments | `date`, `payer`, `amount` |
| Decisions, if any | `date`, `payer`, `amount`, `action`, `bookings` |

Dates are `2027-01-05` or `2027/1/5`, and amounts are `30000` or `"30,000"`. Nothing is kept between
runs, so give it all of those bookings' payments and decisions each time.

**An amount with a comma needs its quotes.** Without them, a row can be read as ¥30 with no error. That
happens to `2027-01-05,ﾓﾘ,30,000` under the header `date,payer,amount,memo`, where `000` is taken for
the memo.

**A payment's row that's pasted twice counts twice,** as when statements overlap. So one transfer of
¥15,000 can settle a deposit of ¥30,000.

**A file that's cut short, or has stray quotes, can lose money unnoticed.** A cut drops the rows after it,
and can turn ¥100 into ¥10. Two stray quotes can hide the rows between them. Only some such files are
refused, so compare Received with the bank's own total.

It exits with 0 after a report, 1 for a mistake in a file, 2 for a wrong command line or a file that
can't be read, and 3 if the report couldn't be written.

The time grows with the square of the rows under one name, and with the payments that have no booking
times the size of the files. 5,000 of either take a few seconds, and 20,000 can take minutes.

## Recording what the front desk decided
Keep one file like this, and pass it with `--decisions`. Giving that option twice is a wrong command line.

    date,payer,amount,action,bookings,note
    2027-01-12,ﾓﾘ ﾊﾅｺ,20000,apply,B1,his mother
    2027-01-07,ｶ)ｻｸﾗ,25000,apply,B2 + B3,their employer
    2027-01-08,ﾘｿｸ,12,aside,,interest

Each row names one payment by its date, its amount and its payer's exact text, so copy those from the
statement. If several payments are alike, each row takes the earliest that's left. A row says nothing
of that payer's other payments. The report marks a decided payment "(by staff)".

- **`aside`** says that it's no deposit, or was refunded. It's listed last, under "Set aside".
- **`apply`** gives it to the bookings, whatever the names and dates are. Rows that name the same
  bookings are added up. If they reach the deposits, the case is settled, and anything over is set aside.
- **Too little for several bookings** is one shortfall, which takes no other payment.
- **Too little for one booking** leaves it to be matched as usual, by what it still owes. If its case
  then goes to the front desk, none of that case's money is applied.

Money that's set aside counts as unmatched, and a fourth total gives it. The run is refused if a row
names a payment or a booking that isn't there, so remove a row when they leave the files. It's also
refused if two rows share a booking but don't name the same ones. An id that has a `+` can't be named.

**Join ids with `+`, and never a comma.** In a row that ends `apply,B2,B3`, B3 can be taken for the note.
Then all of the money is given to B2, with no error.

## Slips with a booking's number
A guest may type their booking's id before their name, as in `1023 ｻﾄｳ ﾀﾛｳ` or `１０２３ｻﾄｳ ﾀﾛｳ`, if the id
is all narrow digits. All of the leading digits are read, so neither 10234 nor 01023 is 1023. These
slips are counted after the decisions and before any other payment, and one booking's are added up:

- **Just what it still owes** settles it.
- **Too little** leaves it to be matched as usual for the rest. If nothing more comes, it's a shortfall.
- **Too much** goes to the front desk as "Over by", even if it was meant for several rooms.

A booking that they settle or overpay takes no other slip.

**The name and the date still have to fit that booking,** as below, so a mistyped number can't pay for
a guest of another name. If they don't, or no booking has the number, or the decisions have closed that
booking, the digits count as a part of the name, and the slip usually ends under "No booking found". A
decision outranks a number, and has to give the whole payer, number included.

**A slip can't always show whether its digits are a number.** If the whole payer, digits included, fits
any booking's name and dates, they're a part of the name, whatever the amounts are, and even if that
booking is already paid. So while there's a booking of 7いれぶん, neither `7ｲﾚﾌﾞﾝ` nor `7 ｲﾚﾌﾞﾝ` pays for
booking 7 of いれぶん. If that guest did mean the number, it takes a decision.

**Two companies can't share a deposit by its number.** After `1023 ｶ)ﾓﾘ`, ﾕ)ﾓﾘ is no match for the rest of
1023. If neither finds another match, they go to the front desk together.

## How it matches
This is for the payments that have no decision, and no number that can be used.

- **Names** are normalized by Python's unicodedata. Then hiragana counts as katakana and small
  letters as large ones, サトウ, サトー and サトオ are one name, and so are ｶ), ㈱ and かぶしきがいしゃ.
  A company's form may be missing, but no two forms in a match may differ, counting its bookings' numbered
  slips. Voicing marks and the length of a vowel in kana always count.
- **Breaks**, such as a space or ・, tell two names apart if each has one where the other has none. So
  ﾓﾘ ﾀﾏｷ doesn't pay for もりた まき, which is only suggested, but ｼﾞﾖﾝ ﾎﾟ-ﾙ ｽﾐｽ pays for じょんぽーる すみす.
  This doesn't apply if either name has a company's form.
- **Where a name has no spaces, nobody can tell who is meant.** ﾓﾘﾀﾏｷ fits both もり たまき and
  もりた まき, and ｱﾍﾞｲﾂｺ pays for あべえつこ. So type readings with a space after the surname.
- **Dates.** A payment can go to a booking from `booked_on` to `check_in`, and is late after `due_on`.
- **Amounts.** A match is up to six payments and bookings under one name, whose sums are equal.
- **The better match wins.** That's the one whose company forms agree, then the one with fewer pieces,
  and then the one that's on time. Equally good rivals go to the front desk, and no worse match takes
  any part of them.
- **A crowd** is over 24 payments and bookings that could go together, which is too many to try
  combinations. Its single matches, of one payment with one booking, are made first, including those that
  lack a form, and their ties go to the front desk. If at most 24 rows are still unsettled, counting the
  tied ones, combinations are tried as usual. Otherwise it's "Too many combinations to try".
- **So in a crowd, and only there, a single match that lacks a form beats a combination whose forms
  agree.** For this, the rows whose forms agree have to be a crowd by themselves, as 24 slips from ｶ)ﾓﾘ and
  a booking of ㈱もり are.
- **What's left** under a name settles if it adds up exactly. Too little for the only booking that it
  fits is a shortfall. Anything else goes to the front desk, and its money counts as unmatched.

## What's proved
A case is a group of payments and bookings under one headline of the report. A match is in doubt if it
has an equally good rival, or there were too many combinations to try.

The proofs cover the runs that finish without a panic. They take each name, date and amount as it was
read. Reading those is only tested, and that includes finding a name's breaks and its company form, and
taking a slip's number off its name.

**Money and bookings**
- Once a file is split into rows, each row gives one payment or booking, or the run is refused. No two
  bookings have the same id.
- Every payment and every booking is in exactly one case, and each of a case's yen is either applied or
  unmatched. No case applies more than its deposits.
- A settled case's payments equal its deposits, or are more if the staff decided them all. A shortfall's
  are less, and no other case applies money.
- If a case is in no doubt, and its names, forms and dates fit, equal sums settle it. Too little for one
  booking is a shortfall. Too much is "Over by", unless the staff decided all of it. That the right
  payments and bookings are put in a case together is only tested.

**Names and dates,** for a payment with no decision
- It's applied only if its name and date fit every booking in its case, so an amount alone settles
  nothing. A numbered slip has to fit just its own booking.
- To fit, two names have to be the same once their spelling is evened out. They don't fit if each has a
  break that the other lacks, unless one of them has a company's form.
- It isn't applied if there are two company forms among its case's bookings and undecided payments.

**Decisions**
- Reading the decisions changes nothing of a payment but its decision, and only if a row has its date,
  payer and amount. It's set aside only if that row says `aside`. That every row takes a payment, which
  of several like ones it takes, and reading its ids are only tested.
- If the staff gave all of a case's payments to its bookings, and it's in no doubt, it's settled or is a
  shortfall, whatever the names and dates are.

**Numbers**
- Reading the numbers changes nothing of a payment but its number and its name, and nothing at all if it
  has a decision, its leading digits are no booking's id, or its whole payer and date fit any booking.
- A number is used only if the decisions have left that booking open, and the name and the date fit it.
  That the name compared is really the rest of the slip's payer is only tested. So it isn't wholly proved
  that a mistyped number can't pay for another guest. That every usable number is used is only tested too.

**Voicing marks**
- After Python's normalizing, a name keeps all of its voicing marks, in order. A company's name loses
  only one listed spelling of its form, such as カブシキガイシャ, and the marks in that. That each mark
  stays on its own letter is only tested.

**Ties**
- If a payment with no decision or usable number is exactly right for two bookings (all that's still
  owed, on time, under the same name and company form), all three are in one case that applies no money.
  The same goes for two such payments and one booking. This holds however many namesakes there are, and
  in any order of the rows. It leaves out bookings that the staff named together, which take no other
  payment, and a booking whose numbered slips would bring a second company into the match.
- Other ties are between combinations, late payments or names that lack a form. Each kind of match is
  tried in its turn, and within a turn, two matches that want the same payment or booking are both put in
  doubt, and neither is made. That the turns together catch every such tie is only tested.
- A case in which a tie was found applies no money, unless it also had too many combinations. One with
  too many applies money only if it's paid exactly, and has just one booking, or just one payment with no
  decision or usable number.

**The report**
- After a successful run, what was printed is the report on all that was read.
- Each case is in it once. Only settled cases are under "Settled", and only shortfalls under
  "Shortfalls". A payment that's set aside is under "Set aside", and any other case that has a payment
  is under "For the front desk".
- A case has one row for each of its bookings and payments, with its id or row number and its amount.
- Received is the sum of all the payments.
- Applied is the deposits under "Settled" plus the payments under "Shortfalls".
- The total set aside is the payments under "Set aside" plus what's over under "Settled". It's shown
  unless it's 0.
- Unmatched is the total set aside plus the payments under "For the front desk".
- These proofs cover what each row and total holds. That all of them reach the printed text, and how
  they're laid out, are only tested.

## What's only tested
- That the search finds the best matches and the other ties, in either order of the rows. Up to nine
  rows are compared with a slow model that tries every subset, and crowds of over 24 with one that
  tries every pair. The nine are also tried in a crowd of single matches that lack a form. Among up to 60
  rows, one of two like rows is never settled without the other, and an exact payment with no rival
  settles.
- That the decisions and the numbers make the right cases, which are compared with the slow model up to
  nine rows, and that each kind of mistake in the decisions is refused, as is a second `--decisions`.
- Python's normalizing and decoding, telling the two encodings apart, which spellings count as one name
  or as a company's form, which letters only lengthen a vowel, where the breaks are, and which names are
  blank.
- Splitting a file into rows, noticing rows that stray quotes have joined, and reading their names,
  dates and amounts.
- The report's headlines, dates, marks, order and layout, and the suggestions to check. Generated reports are
  read back and added up. A year of 20,000 guests is run through the built program, with decisions, with
  numbers and with neither, and takes a few seconds.

That Python returns one name for each that it was given, and that the search leaves no row without a
case, are checked on every run. So is that each case keeps to the decisions and the numbers:
- A payment that's set aside is alone, with no booking.
- One that's given to bookings is in a case with all of them. Any other booking, or a payment with no
  decision, is there only if it was given to one booking, and the staff gave that booking less than
  its deposit.
- A numbered slip is in its booking's case. Another booking, or a payment with no decision or usable
  number, is there only if that booking still owes money.

# Inn Deposit Name Matcher

This command tells the staff of a Japanese inn which guests have paid their deposits. It compares the
bank's list of transfers with the inn's list of bookings. That's hard to do by eye, because the bank
writes each payer's name in half-width katakana, such as ｻﾄｳ ﾀﾛｳ, while the booking may say さとう たろう.
A guest may also pay in two parts, or pay for several rooms at once.

It never settles a booking by the amount alone. Where it can't be sure, it leaves the choice to the front
desk, and it accounts for every yen.

## Running it
You need Stet, Python 3.11 or later and a C compiler. These commands build the program, and run it on
the bookings and the payments in sample/. To install it elsewhere, copy the whole of out/.

    stet release -o out/match-deposits
    out/match-deposits sample/bookings.csv sample/payments.csv

It prints this report:

    == Settled ==
    Paid in full: ¥30,000
      booking B1     due  2027-01-11  ¥30,000  はっとり きょうこ
      payment row 2  paid 2027-01-05  ¥10,000  ﾊﾂﾄﾘ ｷﾖｳｺ
      payment row 7  late 2027-01-12  ¥20,000  ﾊﾂﾄﾘ ｷﾖｳｺ
    Paid in full: ¥45,000
      booking B2     due  2027-01-11  ¥20,000  かぶしきがいしゃ さくらしょうじ
      booking B3     due  2027-01-11  ¥25,000  ㈱サクラショージ
      payment row 3  paid 2027-01-06  ¥45,000  ｶ)ｻｸﾗｼﾖｳｼﾞ

    == Shortfalls ==
    Short by ¥440: ¥19,560 came for ¥20,000
      booking B4     due  2027-01-12  ¥20,000  おおの けん
      payment row 4  paid 2027-01-06  ¥19,560  ｵｵﾉ ｹﾝ

    == For the front desk ==
    Equally good matches: ¥10,000 came for ¥20,000
      booking B5     due  2027-01-12  ¥10,000  すずき あい
      booking B6     due  2027-01-13  ¥10,000  スズキ アイ
      payment row 5  paid 2027-01-07  ¥10,000  ｽｽﾞｷ ｱｲ
    No booking found for ¥15,000
      payment row 6  paid 2027-01-07  ¥15,000  ﾔﾏｻｷ ﾏｲ
      check B7  ¥15,000  やまざき まい (differs in voicing marks, so may be someone else)

    == No payment found ==
    Waiting for ¥15,000
      booking B7  due  2027-01-13  ¥15,000  やまざき まい

    Received   ¥119,560
    Applied     ¥94,560
    Unmatched   ¥25,000

Each headline, with the rows under it, is a **case**. The money of a settled case or a shortfall is
**applied** to its bookings, and the rest is **unmatched**. A line that begins with "check" suggests a
booking to look at, and moves no money.

This page uses five more words:
- A **slip** is one bank transfer, with the payer's name as the bank wrote it.
- A **reading** is a guest's name on a booking, typed as it's pronounced, in kana or Latin letters.
- A company's **form** is its legal kind, like "Ltd." in English. ｶ), ㈱ and かぶしきがいしゃ are one form.
- A **voicing mark** is the small sign that turns サ (sa) into ザ (za), or ハ (ha) into パ (pa).
- A **break** is a space, or a sign such as ・, between the parts of a name.

## How it matches
A payment **fits** a booking if their names are the same, and it came between the day of booking and the
day of check-in, including both. It's marked late if it came after the due date.

**Names are compared by their sound.** Python's unicodedata first evens out wide and narrow characters.
Then hiragana counts as katakana and small letters as large ones, and サトウ, サトー and サトオ are one name.
Voicing marks and the length of a vowel in kana always count. A company's form may be left out, but no
two forms in a match may differ.

**Breaks tell two names apart if each has one where the other has none.** So ﾓﾘ ﾀﾏｷ doesn't pay for
もりた まき, which is only suggested, but ｼﾞﾖﾝ ﾎﾟ-ﾙ ｽﾐｽ pays for じょんぽーる すみす. This doesn't apply if
either name has a company's form.

**Where a name has no spaces, nobody can tell who is meant.** ﾓﾘﾀﾏｷ fits both もり たまき and もりた まき,
and ｱﾍﾞｲﾂｺ pays for あべえつこ. So type readings with a space after the surname.

**A match is up to six payments and bookings whose sums are equal,** where every payment fits every
booking. A single match has one of each, and a combination has more. If two matches want the same row,
the better one wins. That's the one whose company forms agree, then the one with fewer rows, and then the
one that's on time. Equally good matches are a **tie**. They go to the front desk, and no worse match takes
any part of them.

**What's left under a name settles if it adds up exactly.** Too little for the only booking that it fits is
a shortfall. Anything else goes to the front desk.

**A crowd is over 24 payments and bookings that could go together,** which is too many to try combinations.
Its single matches are made first, including those that lack a form, and their ties go to the front desk.
If at most 24 rows are still unsettled, counting the tied ones, combinations are tried as usual. Otherwise
the report says "Too many combinations to try".

So in a crowd, and only there, a single match that lacks a form beats a combination whose forms agree. For
this, the rows whose forms agree have to be a crowd by themselves, as 24 slips from ｶ)ﾓﾘ and a booking of
㈱もり are.

## Recording what the front desk decided
When the staff have dealt with a payment, add a row for it to a file of decisions. This is
sample/decisions.csv:

    date,payer,amount,action,bookings,note
    2027-01-07,ｽｽﾞｷ ｱｲ,10000,apply,B5,she rang to say which stay
    2027-01-06,ｶ)ｻｸﾗｼﾖｳｼﾞ,45000,apply,B2 + B3,their office confirmed it
    2027-01-07,ﾔﾏｻｷ ﾏｲ,15000,aside,,refunded

Keep just one such file, since giving the option twice is a wrong command line. Pass it like this:

    out/match-deposits sample/bookings.csv sample/payments.csv --decisions sample/decisions.csv

Now B5 is settled, B6 is still waiting, and nothing is left for the front desk. Each decided payment is
marked "(by staff)", and the report ends like this:

    == Set aside ==
    Set aside: ¥15,000
      payment row 6  paid 2027-01-07  ¥15,000  ﾔﾏｻｷ ﾏｲ (by staff)

    Received            ¥119,560
    Applied             ¥104,560
    Unmatched            ¥15,000
    Of that, set aside   ¥15,000

Each row names one payment by its date, its amount and its payer's exact text, so copy those from the
statement. If several payments are alike, each row takes the earliest that's left. A row says nothing
of that payer's other payments, and a decided payment is never matched in the usual way.

- **`aside`** says that the payment is no deposit, or was refunded. It counts as unmatched.
- **`apply`** gives it to the bookings, whatever the names and dates are. Rows that name the same
  bookings are added up. If they reach the deposits, the case is settled, and anything over is set aside.
- **Too little for several bookings** is one shortfall, which takes no other payment.
- **Too little for one booking** leaves it to be matched as usual, by what it still owes. If its case
  then goes to the front desk, none of that case's money is applied.

The run is refused if a row names a payment or a booking that isn't there, so remove a row when they leave
the files. It's also refused if two rows share a booking but don't name the same ones. An id that has a
`+` can't be named.

**Join ids with `+`, and never a comma.** In a row that ends `apply,B2,B3`, B3 can be taken for the note.
Then all of the money is given to B2, with no error.

## Slips with a booking's number
A guest may type their booking's id before their name, as in `1023 ｻﾄｳ ﾀﾛｳ` or `１０２３ｻﾄｳ ﾀﾛｳ`, if the id
is all narrow digits. All of the leading digits are read, so neither 10234 nor 01023 is 1023. These
numbered slips are counted after the decisions and before any other payment. One booking's are added up:

- **Just what it still owes** settles it.
- **Too little** leaves it to be matched as usual for the rest. If nothing more comes, it's a shortfall.
- **Too much** goes to the front desk as "Over by", even if it was meant for several rooms.

A booking that they settle or overpay takes no other slip.

**The name and the date still have to fit that booking,** so a mistyped number can't pay for a guest of
another name. If they don't, or no booking has the number, or the decisions let that booking take no more,
the digits count as a part of the name, and the slip usually ends under "No booking found". A decision
outranks a number, and has to give the whole payer, number included.

**A slip can't always show whether its digits are a number.** If the whole payer, digits included, fits
any booking's name and dates, they're a part of the name, whatever the amounts are, and even if that
booking is already paid. So while there's a booking of 7いれぶん, neither `7ｲﾚﾌﾞﾝ` nor `7 ｲﾚﾌﾞﾝ` pays for
booking 7 of いれぶん. If that guest did mean the number, it takes a decision.

**Two companies can't share a deposit by its number.** After `1023 ｶ)ﾓﾘ`, ﾕ)ﾓﾘ is no match for the rest of
1023. If neither finds another match, they go to the front desk together.

## Using your own files
Each file is CSV with a header, in UTF-8 or Shift_JIS. It needs these columns, and any others are ignored.
So rename the header of a bank's export, and remove its withdrawals.

| File | Columns |
|-|-|
| Bookings | `id`, `reading`, `deposit`, `booked_on`, `due_on`, `check_in` |
| Payments | `date`, `payer`, `amount` |
| Decisions, if any | `date`, `payer`, `amount`, `action`, `bookings` |

Dates are `2027-01-05` or `2027/1/5`, and amounts are `30000` or `"30,000"`. Nothing is kept between
runs, so give it all of those bookings' payments and decisions each time.

It exits with 0 after a report, 1 for a mistake in a file, 2 for a wrong command line or a file that
can't be read, and 3 if the report couldn't be written. **These mistakes can go unnoticed:**

- **An amount with a comma needs its quotes.** Without them, a row can be read as ¥30 with no error. That
  happens to `2027-01-05,ﾓﾘ,30,000` under the header `date,payer,amount,memo`, where `000` is taken for
  the memo.
- **A payment's row that's pasted twice counts twice,** as when statements overlap. So one transfer of
  ¥15,000 can settle a deposit of ¥30,000.
- **A file that's cut short, or has stray quotes, can lose money.** A cut drops the rows after it, and can
  turn ¥100 into ¥10. Two stray quotes can hide the rows between them. Only some such files are refused,
  so compare Received with the bank's own total.

A year of 20,000 guests takes a few seconds. But the time grows with the square of the rows under one
name, and with the payments that have no booking times the size of the files. 5,000 of either take a few
seconds, and 20,000 can take minutes.

## What's proved
Stet proves these for every input, provided that the run ends without a crash. They take each name, date
and amount as it was read. The reading itself is only tested, and that includes finding a name's breaks
and its form.

**No money is lost or counted twice.** Once a file is split into rows, each row becomes one payment or
booking, or the run is refused. Each of those is in exactly one case, and each yen is either applied or
unmatched. No two bookings have the same id, and no case applies more than its deposits.

**"Settled" means that all of the money came.** It's the exact amount, unless the staff decided every
payment in the case. A shortfall really is short, and no other kind of case applies any money.

**A guest's money doesn't pay for a stranger.** Unless the staff decided it, a payment is applied only if
it fits every booking in its case, or its own booking if it's numbered. Nor is it applied together with a
booking or an undecided payment from another kind of company.

**Voicing marks aren't dropped.** After Python's normalizing, a name keeps all of them in order, apart
from those in the company's form that's taken out of it. That each stays on its own letter is only tested.

**A case that's in order isn't turned away.** If its names, forms and dates fit, the right amount settles
it, and too little for one booking is a shortfall. Too much is "Over by". If the staff gave it all of its
payments, it's settled or a shortfall, whatever the names and dates are. This leaves out ties and crowds,
and that the right rows are put in a case together is only tested.

**The plainest ties always go to the staff.** Suppose that a payment with no decision or number is on time,
has the same name and form as two bookings, and is just what each still owes. Then all three are in one
case that applies no money, however many namesakes there are, and in any order of the rows. The same goes
for two such payments and one booking. This leaves out bookings that the staff named together, and one
whose numbered slips would bring in a second company.

For other ties, it's proved that when the search tries two matches of one kind that want the same row, it
makes neither. That it finds every such tie is only tested. A case with a tie applies no money, unless it
also had too many combinations to try. Such a crowd applies money only if it's paid exactly, and has just
one booking, or just one payment with no decision or number.

**A decision touches only a payment with its date, payer and amount,** and sets it aside only if it says
`aside`. That every decision takes a payment, which of several like ones it takes, and reading its ids are
only tested.

**A number is used only where it's allowed.** The slip has to begin with that booking's id and fit it, and
the decisions have to let the booking take more. A number never overrides a decision, or takes a payment
from a booking that the whole payer fits. Taking the number off the name is only tested, so it isn't wholly
proved that a mistyped number can't pay for another guest. That every usable number is used is only tested
too.

**The report is of all that was read, and its totals add up.** Each case is listed once, in the right
section, with a row and an amount for each of its bookings and payments. Received is all of the payments.
Applied is the settled deposits and what came for the shortfalls, and Unmatched is the rest. The total set
aside is what the staff set aside and what's over on settled cases. That each row and total reaches the
printed text, and how they're laid out, are only tested.

## What's checked on every run
The program stops, and prints no report, if it finds that it has broken one of these rules.
- Python returns one name for each that it was given, and the search leaves no row without a case.
- A payment that's set aside is in a case by itself.
- A payment that the staff applied is with all of the bookings that they named. It's with other bookings or
  undecided payments only if they named one booking, and gave it less than its deposit.
- A numbered slip is with its booking. It's with other bookings, or payments that have no decision or
  number, only if that booking still owes money.

## What's only tested
- **Finding the best matches and the other ties** is compared with a slow model, in both orders of the rows.
  The model tries every subset of up to nine rows, with decisions and numbers, and in a crowd of single
  matches that lack a form. In other crowds it tries every pair. Among up to 60 rows, tests check that one
  of two like rows is never settled without the other, and that an exact payment with no rival settles.
- **Reading names** is tested by examples. That covers Python's normalizing, long vowels, breaks, blank
  names, and which spellings count as one name or as a company's form.
- **Reading files** is tested for telling the encodings apart and decoding them, splitting rows, noticing
  stray quotes, and reading dates and amounts. So is refusing each kind of mistake in the decisions, and a
  second `--decisions`.
- **The report's** headlines, dates, marks, order, layout and suggestions are tested by examples, including
  those on this page. Generated reports are also read back and added up.
- **A year of 20,000 guests** is run through the built program with decisions, with numbers and with neither.

## Changing it
Run `stet test --scripts` for the tests, and `stet prove` for the proofs. NOTES.md has the rules that must
always hold, and the finer ones that this page leaves out.

Start at `run` in src/main.stet. Each module's own tests are beside it. Those of the whole command are in
src/command/ by subject, the slow model is in src/model/, and the large years are in test/.

// Runs the command with the staff's decisions.
import server/scenarios
import ../main { decision_header, printed, refused, run_on, usual_bookings, usual_payments }

test "decisions with no rows change nothing" with scenarios {
  decided = decision_header + each("", ",,,,\n")
  undecided = run_on(usual_bookings, usual_payments)
  expect run_on(usual_bookings, usual_payments, decided) == printed(undecided.stdout)
}

test "a payment that's set aside matches nothing, and has no leads" with scenarios {
  rooms = "id,reading,deposit,booked_on,due_on,check_in\nB1,もり,900,2027/1/4,2027/1/5,2027/2/5"
  paid = "date,payer,amount\n2027-01-07,ﾓﾘ,900\n2027-01-06,ﾘｿｸ,12"
  decided = "{decision_header}2027-01-06,ﾘｿｸ,12,aside,\n2027-01-07,ﾓﾘ,900,aside,"
  expected = """
    == No payment found ==
    Waiting for ¥900
      booking B1  due  2027-01-05  ¥900  もり

    == Set aside ==
    Set aside: ¥900
      payment row 2  paid 2027-01-07  ¥900  ﾓﾘ (by staff)
    Set aside: ¥12
      payment row 3  paid 2027-01-06  ¥12  ﾘｿｸ (by staff)

    Received            ¥912
    Applied               ¥0
    Unmatched           ¥912
    Of that, set aside  ¥912

    """
  expect run_on(rooms, paid, decided) == printed(expected)
}

test "names, company forms and dates don't stand in a decision's way" with scenarios {
  rooms = """
    id,reading,deposit,booked_on,due_on,check_in
    B1,もり たろう,20000,2027-01-04,2027-01-11,2027-02-05
    B2,すずき あい,10000,2027-01-04,2027-01-11,2027-02-06
    B3,おおの けん,15000,2027-01-04,2027-01-11,2027-02-06
    B4,はら ゆみ,30000,2027-01-10,2027-01-17,2027-02-09
    B5,いとう まい,10000,2027-01-04,2027-01-11,2027-02-10
    """
  paid = """
    date,payer,amount
    2027-01-05,ﾊﾗ ﾕﾐ,30000
    2027-01-06,ｲﾄｳ ﾏｲ,10000
    2027-01-07,ｶ)ｻｸﾗｼﾖｳｼﾞ,25000
    2027-01-12,ﾓﾘ ﾊﾅｺ,20000
    """
  decided = """
    date,payer,amount,action,bookings,note
    2027/1/12,ﾓﾘ ﾊﾅｺ,"20,000",apply,B1,his mother
    2027-01-07, ｶ)ｻｸﾗｼﾖｳｼﾞ ,25000,apply,B3 + B2,their employer
    2027-01-05,ﾊﾗ ﾕﾐ,30000,apply,B4,moved from a cancelled stay
    """
  expected = """
    == Settled ==
    Paid in full: ¥20,000
      booking B1     due  2027-01-11  ¥20,000  もり たろう
      payment row 5  late 2027-01-12  ¥20,000  ﾓﾘ ﾊﾅｺ (by staff)
    Paid in full: ¥25,000
      booking B2     due  2027-01-11  ¥10,000  すずき あい
      booking B3     due  2027-01-11  ¥15,000  おおの けん
      payment row 4  paid 2027-01-07  ¥25,000  ｶ)ｻｸﾗｼﾖｳｼﾞ (by staff)
    Paid in full: ¥30,000
      booking B4     due  2027-01-17  ¥30,000  はら ゆみ
      payment row 2  paid 2027-01-05  ¥30,000  ﾊﾗ ﾕﾐ (by staff)
    Paid in full: ¥10,000
      booking B5     due  2027-01-11  ¥10,000  いとう まい
      payment row 3  paid 2027-01-06  ¥10,000  ｲﾄｳ ﾏｲ

    Received   ¥85,000
    Applied    ¥85,000
    Unmatched       ¥0

    """
  expect run_on(rooms, paid, decided) == printed(expected)
}

test "deciding half of a tie settles the other half, and a wrong match can be undone"
    with scenarios {
  rooms = """
    id,reading,deposit,booked_on,due_on,check_in
    B1,すずき あい,10000,2027-01-04,2027-01-11,2027-02-05
    B2,すずき あい,10000,2027-01-04,2027-01-11,2027-02-06
    B3,さとう けん,20000,2027-01-04,2027-01-11,2027-02-07
    B4,さとう ゆみ,20000,2027-01-04,2027-01-11,2027-02-08
    """
  paid = """
    date,payer,amount
    2027-01-06,ｽｽﾞｷ ｱｲ,10000
    2027-01-06,ｽｽﾞｷ ｱｲ,10000
    2027-01-07,ｻﾄｳ ｹﾝ,20000
    """
  decided = """
    date,payer,amount,action,bookings
    2027-01-06,ｽｽﾞｷ ｱｲ,10000,apply,B2
    2027-01-07,ｻﾄｳ ｹﾝ,20000,apply,B4
    """
  expected = """
    == Settled ==
    Paid in full: ¥10,000
      booking B1     due  2027-01-11  ¥10,000  すずき あい
      payment row 3  paid 2027-01-06  ¥10,000  ｽｽﾞｷ ｱｲ
    Paid in full: ¥10,000
      booking B2     due  2027-01-11  ¥10,000  すずき あい
      payment row 2  paid 2027-01-06  ¥10,000  ｽｽﾞｷ ｱｲ (by staff)
    Paid in full: ¥20,000
      booking B4     due  2027-01-11  ¥20,000  さとう ゆみ
      payment row 4  paid 2027-01-07  ¥20,000  ｻﾄｳ ｹﾝ (by staff)

    == No payment found ==
    Waiting for ¥20,000
      booking B3  due  2027-01-11  ¥20,000  さとう けん

    Received   ¥40,000
    Applied    ¥40,000
    Unmatched       ¥0

    """
  expect run_on(rooms, paid, decided) == printed(expected)
}

test "what's over the deposits is set aside too" with scenarios {
  rooms = """
    id,reading,deposit,booked_on,due_on,check_in
    B1,もり たろう,20000,2027-01-04,2027-01-11,2027-02-05
    B2,はら ゆみ,10000,2027-01-04,2027-01-11,2027-02-06
    B3,いとう まい,15000,2027-01-04,2027-01-11,2027-02-07
    """
  paid = """
    date,payer,amount
    2027-01-05,ﾓﾘ ﾀﾛｳ,25000
    2027-01-06,ﾊﾗ ﾕﾐ,10000
    2027-01-07,ﾊﾗ ﾕﾐ,10000
    2027-01-08,ﾘｿｸ,12
    2027-01-09,ﾓﾘ ﾀﾛｳ,3000
    """
  decided = """
    date,payer,amount,action,bookings
    2027-01-08,ﾘｿｸ,12,aside,
    2027-01-05,ﾓﾘ ﾀﾛｳ,25000,apply,B1
    2027-01-07,ﾊﾗ ﾕﾐ,10000,aside,
    """
  expected = """
    == Settled ==
    Paid in full: ¥20,000, and ¥5,000 set aside
      booking B1     due  2027-01-11  ¥20,000  もり たろう
      payment row 2  paid 2027-01-05  ¥25,000  ﾓﾘ ﾀﾛｳ (by staff)
    Paid in full: ¥10,000
      booking B2     due  2027-01-11  ¥10,000  はら ゆみ
      payment row 3  paid 2027-01-06  ¥10,000  ﾊﾗ ﾕﾐ

    == For the front desk ==
    No booking found for ¥3,000
      payment row 6  paid 2027-01-09  ¥3,000  ﾓﾘ ﾀﾛｳ
      check B1  ¥20,000  もり たろう (same name, but already paid in full)

    == No payment found ==
    Waiting for ¥15,000
      booking B3  due  2027-01-11  ¥15,000  いとう まい

    == Set aside ==
    Set aside: ¥10,000
      payment row 4  paid 2027-01-07  ¥10,000  ﾊﾗ ﾕﾐ (by staff)
    Set aside: ¥12
      payment row 5  paid 2027-01-08  ¥12  ﾘｿｸ (by staff)

    Received            ¥48,012
    Applied             ¥30,000
    Unmatched           ¥18,012
    Of that, set aside  ¥15,012

    """
  expect run_on(rooms, paid, decided) == printed(expected)
}

test "several bookings that were given too little take no other payment" with scenarios {
  rooms = """
    id,reading,deposit,booked_on,due_on,check_in
    B1,もり たろう,20000,2027-01-04,2027-01-11,2027-02-05
    B2,はら ゆみ,20000,2027-01-04,2027-01-11,2027-02-05
    """
  paid = """
    date,payer,amount
    2027-01-05,ｶ)ｻｸﾗ,30000
    2027-01-06,ｶ)ｻｸﾗ,9560
    2027-01-08,ﾓﾘ ﾀﾛｳ,440
    """
  decided = """
    date,payer,amount,action,bookings
    2027-01-05,ｶ)ｻｸﾗ,30000,apply,B1+B2
    2027-01-06,ｶ)ｻｸﾗ,9560,apply,B2+B1
    """
  expected = """
    == Shortfalls ==
    Short by ¥440: ¥39,560 came for ¥40,000
      booking B1     due  2027-01-11  ¥20,000  もり たろう
      booking B2     due  2027-01-11  ¥20,000  はら ゆみ
      payment row 2  paid 2027-01-05  ¥30,000  ｶ)ｻｸﾗ (by staff)
      payment row 3  paid 2027-01-06   ¥9,560  ｶ)ｻｸﾗ (by staff)

    == For the front desk ==
    No booking found for ¥440
      payment row 4  paid 2027-01-08  ¥440  ﾓﾘ ﾀﾛｳ
      check B1  ¥20,000  もり たろう (same name, but decided by staff)
      check B2  ¥20,000  はら ゆみ (same amount, but another name)

    Received   ¥40,000
    Applied    ¥39,560
    Unmatched     ¥440

    """
  expect run_on(rooms, paid, decided) == printed(expected)
}

test "a booking that was given a part takes the rest as usual" with scenarios {
  rooms = """
    id,reading,deposit,booked_on,due_on,check_in
    B1,もり たろう,30000,2027-01-04,2027-01-11,2027-02-05
    B2,はら ゆみ,20000,2027-01-04,2027-01-11,2027-02-06
    B3,おおの けん,20000,2027-01-04,2027-01-11,2027-02-07
    B4,おおの けん,15000,2027-01-04,2027-01-11,2027-02-07
    """
  paid = """
    date,payer,amount
    2027-01-05,ﾓﾘ ﾀﾛｳ,20000
    2027-01-06,ﾓﾘ ﾊﾅｺ,10000
    2027-01-06,ﾊﾗ ｼﾞﾛｳ,12000
    2027-01-07,ﾊﾗ ｼﾞﾛｳ,8000
    2027-01-08,ｶ)ｻｸﾗ,5000
    2027-01-09,ｵｵﾉ ｹﾝ,30000
    """
  decided = """
    date,payer,amount,action,bookings
    2027-01-06,ﾓﾘ ﾊﾅｺ,10000,apply,B1
    2027-01-06,ﾊﾗ ｼﾞﾛｳ,12000,apply,B2
    2027-01-08,ｶ)ｻｸﾗ,5000,apply,B3
    """
  expected = """
    == Settled ==
    Paid in full: ¥30,000
      booking B1     due  2027-01-11  ¥30,000  もり たろう
      payment row 2  paid 2027-01-05  ¥20,000  ﾓﾘ ﾀﾛｳ
      payment row 3  paid 2027-01-06  ¥10,000  ﾓﾘ ﾊﾅｺ (by staff)
    Paid in full: ¥35,000
      booking B3     due  2027-01-11  ¥20,000  おおの けん
      booking B4     due  2027-01-11  ¥15,000  おおの けん
      payment row 6  paid 2027-01-08   ¥5,000  ｶ)ｻｸﾗ (by staff)
      payment row 7  paid 2027-01-09  ¥30,000  ｵｵﾉ ｹﾝ

    == Shortfalls ==
    Short by ¥8,000: ¥12,000 came for ¥20,000
      booking B2     due  2027-01-11  ¥20,000  はら ゆみ
      payment row 4  paid 2027-01-06  ¥12,000  ﾊﾗ ｼﾞﾛｳ (by staff)

    == For the front desk ==
    No booking found for ¥8,000
      payment row 5  paid 2027-01-07  ¥8,000  ﾊﾗ ｼﾞﾛｳ
      check B2  ¥20,000  はら ゆみ (same amount, but another name)

    Received   ¥85,000
    Applied    ¥77,000
    Unmatched   ¥8,000

    """
  expect run_on(rooms, paid, decided) == printed(expected)
}

test "a part that the staff gave isn't applied if its case is for the front desk" with scenarios {
  rooms = """
    id,reading,deposit,booked_on,due_on,check_in
    B1,もり たろう,30000,2027-01-04,2027-01-11,2027-02-05
    B2,もり たろう,20000,2027-01-04,2027-01-11,2027-02-06
    B3,はら ゆみ,20000,2027-01-04,2027-01-11,2027-02-07
    """
  paid = """
    date,payer,amount
    2027-01-05,ﾓﾘ ﾊﾅｺ,10000
    2027-01-06,ﾓﾘ ﾀﾛｳ,20000
    2027-01-07,ﾊﾗ ｼﾞﾛｳ,5000
    2027-01-08,ﾊﾗ ﾕﾐ,20000
    """
  decided = """
    date,payer,amount,action,bookings
    2027-01-05,ﾓﾘ ﾊﾅｺ,10000,apply,B1
    2027-01-07,ﾊﾗ ｼﾞﾛｳ,5000,apply,B3
    """
  expected = """
    == For the front desk ==
    Equally good matches: ¥30,000 came for ¥50,000
      booking B1     due  2027-01-11  ¥30,000  もり たろう
      booking B2     due  2027-01-11  ¥20,000  もり たろう
      payment row 2  paid 2027-01-05  ¥10,000  ﾓﾘ ﾊﾅｺ (by staff)
      payment row 3  paid 2027-01-06  ¥20,000  ﾓﾘ ﾀﾛｳ
    Over by ¥5,000: ¥25,000 came for ¥20,000
      booking B3     due  2027-01-11  ¥20,000  はら ゆみ
      payment row 4  paid 2027-01-07   ¥5,000  ﾊﾗ ｼﾞﾛｳ (by staff)
      payment row 5  paid 2027-01-08  ¥20,000  ﾊﾗ ﾕﾐ

    Received   ¥55,000
    Applied         ¥0
    Unmatched  ¥55,000

    """
  expect run_on(rooms, paid, decided) == printed(expected)
}

test "a mistake in the decisions refuses the run, and is named" with scenarios {
  (row, problem) = each(
    (
      "2027-01-05,ﾀﾅｶ ﾘｴ,501,aside,",
      "no payment with this date, payer and amount is left to decide",
    ),
    ("2027-01-05,ﾀﾅｶ ﾘｴ,500,Aside,", "action has to be apply or aside"),
    ("2027-01-05,ﾀﾅｶ ﾘｴ,500,,B1", "action has to be apply or aside"),
    ("2027-01-05,ﾀﾅｶ ﾘｴ,500,aside,B1", "bookings has to be empty for aside"),
    (",ﾀﾅｶ ﾘｴ,500,aside,", "date has to be a date, such as 2027-01-05 or 2027/1/5"),
  )
  decided = "{decision_header}\n{row}"
  expect run_on(usual_bookings, usual_payments, decided) == refused("d: row 3: {problem}")
}

test "a payment can't be decided twice" with scenarios {
  rooms = """
    id,reading,deposit,booked_on,due_on,check_in
    B1,もり たろう,20000,2027-01-04,2027-01-11,2027-02-05
    B2,はら ゆみ,20000,2027-01-04,2027-01-11,2027-02-06
    """
  paid = """
    date,payer,amount
    2027-01-05,ﾓﾘ ﾊﾅｺ,20000
    """
  decided = """
    date,payer,amount,action,bookings
    2027-01-05,ﾓﾘ ﾊﾅｺ,20000,apply,B1
    2027-01-05,ﾓﾘ ﾊﾅｺ,20000,apply,B2
    """
  expect run_on(rooms, paid, decided)
    == refused("d: row 3: no payment with this date, payer and amount is left to decide")
}

test "a booking can't be named both with another and alone" with scenarios {
  rooms = """
    id,reading,deposit,booked_on,due_on,check_in
    B1,もり たろう,20000,2027-01-04,2027-01-11,2027-02-05
    B2,はら ゆみ,20000,2027-01-04,2027-01-11,2027-02-06
    """
  paid = """
    date,payer,amount
    2027-01-05,ｶ)ｻｸﾗ,30000
    2027-01-06,ﾊﾗ ｼﾞﾛｳ,10000
    """
  decided = """
    date,payer,amount,action,bookings
    2027-01-05,ｶ)ｻｸﾗ,30000,apply,B1+B2
    2027-01-06,ﾊﾗ ｼﾞﾛｳ,10000,apply,B2
    """
  expect run_on(rooms, paid, decided)
    == refused("d: row 3: an earlier row names B2 too, but not the same bookings")
}

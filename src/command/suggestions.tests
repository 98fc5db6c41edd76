// Runs the command on payments that have no booking, to see which ones it suggests.
import server/scenarios
import ../main { printed, run_on, usual_bookings }

test "a payment with no booking is shown with its first three leads" with scenarios {
  paid = "date,payer,amount\n2027-01-05,ｵｵﾉ ｹﾞﾝ,10000\n2027-01-05,ｽｽﾞｷ,20000\n"
  expected = """
    == For the front desk ==
    No booking found for ¥10,000
      payment row 2  paid 2027-01-05  ¥10,000  ｵｵﾉ ｹﾞﾝ
      check B3  ¥20,000  おおの けん (differs in voicing marks, so may be someone else)
      check B4  ¥10,000  すずき あい (same amount, but another name)
      check B5  ¥10,000  スズキ アイ (same amount, but another name)
    No booking found for ¥20,000
      payment row 3  paid 2027-01-05  ¥20,000  ｽｽﾞｷ
      check B4  ¥10,000  すずき あい (one name is part of the other)
      check B5  ¥10,000  スズキ アイ (one name is part of the other)
      check B2  ¥20,000  さとう ゆうこ (same amount, but another name)
      and 1 more

    """
  expect run_on(usual_bookings, paid).stdout.starts_with(expected)
}

test "a vowel and the dates are clues, and a likely relative comes before a stranger"
    with scenarios {
  rooms = """
    id,reading,deposit,booked_on,due_on,check_in
    B1,あべ えつこ,30000,2027-01-04,2027-01-11,2027-02-05
    B2,もり まい,20000,2027-01-04,2027-01-10,2027-02-05
    B3,くの じん,20000,2027-01-04,2027-01-09,2027-02-05
    B4,あべ けん,20000,2027-01-04,2027-01-11,2027-02-05
    B5,はら ゆみ,15000,2027-01-04,2027-01-06,2027-01-08
    """
  paid = """
    date,payer,amount
    2027-01-05,ｱﾍﾞ ｲﾂｺ,20000
    2027-01-09,ﾊﾗ ﾕﾐ,15000
    """
  expected = """
    == For the front desk ==
    No booking found for ¥20,000
      payment row 2  paid 2027-01-05  ¥20,000  ｱﾍﾞ ｲﾂｺ
      check B1  ¥30,000  あべ えつこ (differs in a vowel, so may be someone else)
      check B4  ¥20,000  あべ けん (same amount, but another name)
      check B3  ¥20,000  くの じん (same amount, but another name)
      and 1 more
    No booking found for ¥15,000
      payment row 3  paid 2027-01-09  ¥15,000  ﾊﾗ ﾕﾐ
      check B5  ¥15,000  はら ゆみ (same name, but paid before the booking or after check-in)

    == No payment found ==
    Waiting for ¥15,000
      booking B5  due  2027-01-06  ¥15,000  はら ゆみ
    Waiting for ¥30,000
      booking B1  due  2027-01-11  ¥30,000  あべ えつこ
    Waiting for ¥20,000
      booking B2  due  2027-01-10  ¥20,000  もり まい
    Waiting for ¥20,000
      booking B3  due  2027-01-09  ¥20,000  くの じん
    Waiting for ¥20,000
      booking B4  due  2027-01-11  ¥20,000  あべ けん

    Received   ¥35,000
    Applied         ¥0
    Unmatched  ¥35,000

    """
  expect run_on(rooms, paid) == printed(expected)
}

test "a booking that's parted in another place is suggested, and still waits" with scenarios {
  rooms = """
    id,reading,deposit,booked_on,due_on,check_in
    B1,もりた まき,20000,2027-01-04,2027-01-11,2027-02-01
    """
  paid = """
    date,payer,amount
    2027-01-05,ﾓﾘ ﾀﾏｷ,20000
    """
  expected = """
    == For the front desk ==
    No booking found for ¥20,000
      payment row 2  paid 2027-01-05  ¥20,000  ﾓﾘ ﾀﾏｷ
      check B1  ¥20,000  もりた まき (parted in another place, so may be someone else)

    == No payment found ==
    Waiting for ¥20,000
      booking B1  due  2027-01-11  ¥20,000  もりた まき

    Received   ¥20,000
    Applied         ¥0
    Unmatched  ¥20,000

    """
  expect run_on(rooms, paid) == printed(expected)
}

test "a parting is suggested after voicing marks, and before a part of a name" with scenarios {
  rooms = """
    id,reading,deposit,booked_on,due_on,check_in
    B1,ハラダ・イキ,20000,2027-01-04,2027-01-11,2027-02-01
    B2,はら たいき,30000,2027-01-04,2027-01-11,2027-02-02
    B3,はら だいきち,30000,2027-01-04,2027-01-11,2027-02-03
    """
  paid = """
    date,payer,amount
    2027-01-05,ﾊﾗ ﾀﾞｲｷ,19560
    """
  expected = """
    == For the front desk ==
    No booking found for ¥19,560
      payment row 2  paid 2027-01-05  ¥19,560  ﾊﾗ ﾀﾞｲｷ
      check B2  ¥30,000  はら たいき (differs in voicing marks, so may be someone else)
      check B1  ¥20,000  ハラダ・イキ (parted in another place, so may be someone else)
      check B3  ¥30,000  はら だいきち (one name is part of the other)

    == No payment found ==
    Waiting for ¥20,000
      booking B1  due  2027-01-11  ¥20,000  ハラダ・イキ
    Waiting for ¥30,000
      booking B2  due  2027-01-11  ¥30,000  はら たいき
    Waiting for ¥30,000
      booking B3  due  2027-01-11  ¥30,000  はら だいきち

    Received   ¥19,560
    Applied         ¥0
    Unmatched  ¥19,560

    """
  expect run_on(rooms, paid) == printed(expected)
}

test "a guest who's named after a break on a slip is suggested" with scenarios {
  rooms = """
    id,reading,deposit,booked_on,due_on,check_in
    B1,うえだ たろう,30000,2027-01-04,2027-01-11,2027-02-05
    B2,すずき たろう,30000,2027-01-04,2027-01-11,2027-02-05
    B3,いとう けん,20000,2027-01-04,2027-01-11,2027-02-05
    """
  paid = """
    date,payer,amount
    2027-01-05,ｶ)ﾔﾏﾀﾞｺｳｷﾞﾖｳ ｳｴﾀﾞ ﾀﾛｳ,29560
    2027-01-05,ｶ)ﾔﾏﾀﾞｺｳｷﾞﾖｳ ｽｽﾞｷ ﾀﾛｳ,29560
    2027-01-05,ﾀﾅｶ ﾕｷｴ ｲﾄｳ ｹﾝ,19560
    """
  expected = """
    == For the front desk ==
    No booking found for ¥29,560
      payment row 2  paid 2027-01-05  ¥29,560  ｶ)ﾔﾏﾀﾞｺｳｷﾞﾖｳ ｳｴﾀﾞ ﾀﾛｳ
      check B1  ¥30,000  うえだ たろう (one name is part of the other)
    No booking found for ¥29,560
      payment row 3  paid 2027-01-05  ¥29,560  ｶ)ﾔﾏﾀﾞｺｳｷﾞﾖｳ ｽｽﾞｷ ﾀﾛｳ
      check B2  ¥30,000  すずき たろう (one name is part of the other)
    No booking found for ¥19,560
      payment row 4  paid 2027-01-05  ¥19,560  ﾀﾅｶ ﾕｷｴ ｲﾄｳ ｹﾝ
      check B3  ¥20,000  いとう けん (one name is part of the other)

    == No payment found ==
    Waiting for ¥30,000
      booking B1  due  2027-01-11  ¥30,000  うえだ たろう
    Waiting for ¥30,000
      booking B2  due  2027-01-11  ¥30,000  すずき たろう
    Waiting for ¥20,000
      booking B3  due  2027-01-11  ¥20,000  いとう けん

    Received   ¥78,680
    Applied         ¥0
    Unmatched  ¥78,680

    """
  expect run_on(rooms, paid) == printed(expected)
}

test "a payer who's named after a break in a reading gets that suggestion" with scenarios {
  rooms = """
    id,reading,deposit,booked_on,due_on,check_in
    B1,やまだこうぎょう うえだ たろう,30000,2027-01-04,2027-01-11,2027-02-05
    """
  paid = """
    date,payer,amount
    2027-01-05,ｳｴﾀﾞ ﾀﾛｳ,30000
    """
  expected = """
    == For the front desk ==
    No booking found for ¥30,000
      payment row 2  paid 2027-01-05  ¥30,000  ｳｴﾀﾞ ﾀﾛｳ
      check B1  ¥30,000  やまだこうぎょう うえだ たろう (one name is part of the other)

    == No payment found ==
    Waiting for ¥30,000
      booking B1  due  2027-01-11  ¥30,000  やまだこうぎょう うえだ たろう

    Received   ¥30,000
    Applied         ¥0
    Unmatched  ¥30,000

    """
  expect run_on(rooms, paid) == printed(expected)
}

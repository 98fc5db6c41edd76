// Runs the command on slips that begin with a booking's number.
import server/scenarios
import ../main { printed, run_on }

test "a slip that begins with its booking's number settles it" with scenarios {
  rooms = """
    id,reading,deposit,booked_on,due_on,check_in
    1023,さとう たろう,20000,2027-01-03,2027-01-10,2027-02-01
    1024,すずき きょうこ,10000,2027-01-03,2027-01-10,2027-02-02
    1025,たなか けんじ,30000,2027-01-03,2027-01-10,2027-02-03
    1026,かぶしきがいしゃ さくら,45000,2027-01-03,2027-01-10,2027-02-04
    1027,もり まい,15000,2027-01-03,2027-01-10,2027-02-05
    """
  paid = """
    date,payer,amount
    2027-01-05,1023 ｻﾄｳ ﾀﾛｳ,20000
    2027-01-06,1024ｽｽﾞｷ ｷﾖｳｺ,10000
    2027-01-12,１０２５　タナカ　ケンジ,30000
    2027-01-07,1026 ｶ)ｻｸﾗ,45000
    2027-01-07,ﾓﾘ ﾏｲ,15000
    """
  expected = """
    == Settled ==
    Paid in full: ¥20,000
      booking 1023   due  2027-01-10  ¥20,000  さとう たろう
      payment row 2  paid 2027-01-05  ¥20,000  1023 ｻﾄｳ ﾀﾛｳ
    Paid in full: ¥10,000
      booking 1024   due  2027-01-10  ¥10,000  すずき きょうこ
      payment row 3  paid 2027-01-06  ¥10,000  1024ｽｽﾞｷ ｷﾖｳｺ
    Paid in full: ¥30,000
      booking 1025   due  2027-01-10  ¥30,000  たなか けんじ
      payment row 4  late 2027-01-12  ¥30,000  １０２５　タナカ　ケンジ
    Paid in full: ¥45,000
      booking 1026   due  2027-01-10  ¥45,000  かぶしきがいしゃ さくら
      payment row 5  paid 2027-01-07  ¥45,000  1026 ｶ)ｻｸﾗ
    Paid in full: ¥15,000
      booking 1027   due  2027-01-10  ¥15,000  もり まい
      payment row 6  paid 2027-01-07  ¥15,000  ﾓﾘ ﾏｲ

    Received   ¥120,000
    Applied    ¥120,000
    Unmatched        ¥0

    """
  expect run_on(rooms, paid) == printed(expected)
}

test "a number chooses the booking, even if another fits as well or better" with scenarios {
  rooms = """
    id,reading,deposit,booked_on,due_on,check_in
    1023,さとう たろう,20000,2027-01-03,2027-01-10,2027-02-01
    1024,さとう たろう,20000,2027-01-03,2027-01-10,2027-02-01
    1030,あべ まい,10000,2027-01-03,2027-01-10,2027-02-02
    1031,あべ まい,10000,2027-01-03,2027-01-10,2027-02-02
    1040,もり けん,30000,2027-01-03,2027-01-10,2027-02-03
    1041,もり けん,25000,2027-01-03,2027-01-10,2027-02-04
    """
  paid = """
    date,payer,amount
    2027-01-05,1024 ｻﾄｳ ﾀﾛｳ,20000
    2027-01-06,ｱﾍﾞ ﾏｲ,10000
    2027-01-06,1030 ｱﾍﾞ ﾏｲ,10000
    2027-01-07,1040 ﾓﾘ ｹﾝ,25000
    """
  expected = """
    == Settled ==
    Paid in full: ¥20,000
      booking 1024   due  2027-01-10  ¥20,000  さとう たろう
      payment row 2  paid 2027-01-05  ¥20,000  1024 ｻﾄｳ ﾀﾛｳ
    Paid in full: ¥10,000
      booking 1030   due  2027-01-10  ¥10,000  あべ まい
      payment row 4  paid 2027-01-06  ¥10,000  1030 ｱﾍﾞ ﾏｲ
    Paid in full: ¥10,000
      booking 1031   due  2027-01-10  ¥10,000  あべ まい
      payment row 3  paid 2027-01-06  ¥10,000  ｱﾍﾞ ﾏｲ

    == Shortfalls ==
    Short by ¥5,000: ¥25,000 came for ¥30,000
      booking 1040   due  2027-01-10  ¥30,000  もり けん
      payment row 5  paid 2027-01-07  ¥25,000  1040 ﾓﾘ ｹﾝ

    == No payment found ==
    Waiting for ¥20,000
      booking 1023  due  2027-01-10  ¥20,000  さとう たろう
    Waiting for ¥25,000
      booking 1041  due  2027-01-10  ¥25,000  もり けん

    Received   ¥65,000
    Applied    ¥65,000
    Unmatched       ¥0

    """
  expect run_on(rooms, paid) == printed(expected)
}

test "numbered slips are added up, and the rest is matched as usual" with scenarios {
  rooms = """
    id,reading,deposit,booked_on,due_on,check_in
    1023,さとう たろう,20000,2027-01-03,2027-01-10,2027-02-01
    1030,あべ まい,30000,2027-01-03,2027-01-10,2027-02-02
    1040,もり けん,20000,2027-01-03,2027-01-10,2027-02-03
    1041,もり けん,20000,2027-01-03,2027-01-10,2027-02-03
    """
  paid = """
    date,payer,amount
    2027-01-05,1023 ｻﾄｳ ﾀﾛｳ,10000
    2027-01-05,ｱﾍﾞ ﾏｲ,20000
    2027-01-06,1030 ｱﾍﾞ ﾏｲ,10000
    2027-01-07,1040 ﾓﾘ ｹﾝ,19560
    2027-01-08,ﾓﾘ ｹﾝ,20000
    2027-01-11,1023 ｻﾄｳ ﾀﾛｳ,10000
    """
  expected = """
    == Settled ==
    Paid in full: ¥20,000
      booking 1023   due  2027-01-10  ¥20,000  さとう たろう
      payment row 2  paid 2027-01-05  ¥10,000  1023 ｻﾄｳ ﾀﾛｳ
      payment row 7  late 2027-01-11  ¥10,000  1023 ｻﾄｳ ﾀﾛｳ
    Paid in full: ¥30,000
      booking 1030   due  2027-01-10  ¥30,000  あべ まい
      payment row 3  paid 2027-01-05  ¥20,000  ｱﾍﾞ ﾏｲ
      payment row 4  paid 2027-01-06  ¥10,000  1030 ｱﾍﾞ ﾏｲ
    Paid in full: ¥20,000
      booking 1041   due  2027-01-10  ¥20,000  もり けん
      payment row 6  paid 2027-01-08  ¥20,000  ﾓﾘ ｹﾝ

    == Shortfalls ==
    Short by ¥440: ¥19,560 came for ¥20,000
      booking 1040   due  2027-01-10  ¥20,000  もり けん
      payment row 5  paid 2027-01-07  ¥19,560  1040 ﾓﾘ ｹﾝ

    Received   ¥89,560
    Applied    ¥89,560
    Unmatched       ¥0

    """
  expect run_on(rooms, paid) == printed(expected)
}

test "too much for a number goes to the front desk, and its booking takes no more" with scenarios {
  rooms = """
    id,reading,deposit,booked_on,due_on,check_in
    1023,さとう たろう,20000,2027-01-03,2027-01-10,2027-02-01
    1024,さとう たろう,20000,2027-01-03,2027-01-10,2027-02-01
    1030,あべ まい,10000,2027-01-03,2027-01-10,2027-02-02
    1040,もり けん,30000,2027-01-03,2027-01-10,2027-02-03
    """
  paid = """
    date,payer,amount
    2027-01-05,1023 ｻﾄｳ ﾀﾛｳ,40000
    2027-01-05,1030 ｱﾍﾞ ﾏｲ,10000
    2027-01-06,1030 ｱﾍﾞ ﾏｲ,10000
    2027-01-07,ｱﾍﾞ ﾏｲ,10000
    2027-01-07,ﾓﾘ ｹﾝ,30000
    2027-01-08,1040 ﾓﾘ ｹﾝ,30000
    """
  expected = """
    == Settled ==
    Paid in full: ¥30,000
      booking 1040   due  2027-01-10  ¥30,000  もり けん
      payment row 7  paid 2027-01-08  ¥30,000  1040 ﾓﾘ ｹﾝ

    == For the front desk ==
    Over by ¥20,000: ¥40,000 came for ¥20,000
      booking 1023   due  2027-01-10  ¥20,000  さとう たろう
      payment row 2  paid 2027-01-05  ¥40,000  1023 ｻﾄｳ ﾀﾛｳ
    Over by ¥10,000: ¥20,000 came for ¥10,000
      booking 1030   due  2027-01-10  ¥10,000  あべ まい
      payment row 3  paid 2027-01-05  ¥10,000  1030 ｱﾍﾞ ﾏｲ
      payment row 4  paid 2027-01-06  ¥10,000  1030 ｱﾍﾞ ﾏｲ
    No booking found for ¥10,000
      payment row 5  paid 2027-01-07  ¥10,000  ｱﾍﾞ ﾏｲ
      check 1030  ¥10,000  あべ まい (same name, but already paid in full)
    No booking found for ¥30,000
      payment row 6  paid 2027-01-07  ¥30,000  ﾓﾘ ｹﾝ
      check 1040  ¥30,000  もり けん (same name, but already paid in full)

    == No payment found ==
    Waiting for ¥20,000
      booking 1024  due  2027-01-10  ¥20,000  さとう たろう

    Received   ¥130,000
    Applied     ¥30,000
    Unmatched  ¥100,000

    """
  expect run_on(rooms, paid) == printed(expected)
}

test "a number that's no booking's, or isn't first, is only a part of the name" with scenarios {
  rooms = """
    id,reading,deposit,booked_on,due_on,check_in
    1023,さとう たろう,20000,2027-01-03,2027-01-10,2027-02-01
    B7,あべ まい,10000,2027-01-03,2027-01-10,2027-02-02
    """
  paid = """
    date,payer,amount
    2027-01-05,10234 ｻﾄｳ ﾀﾛｳ,20000
    2027-01-06,01023 ｻﾄｳ ﾀﾛｳ,20000
    2027-01-07,ｻﾄｳ ﾀﾛｳ 1023,20000
    2027-01-08,B7 ｱﾍﾞ ﾏｲ,10000
    """
  expected = """
    == For the front desk ==
    No booking found for ¥20,000
      payment row 2  paid 2027-01-05  ¥20,000  10234 ｻﾄｳ ﾀﾛｳ
      check 1023  ¥20,000  さとう たろう (one name is part of the other)
    No booking found for ¥20,000
      payment row 3  paid 2027-01-06  ¥20,000  01023 ｻﾄｳ ﾀﾛｳ
      check 1023  ¥20,000  さとう たろう (one name is part of the other)
    No booking found for ¥20,000
      payment row 4  paid 2027-01-07  ¥20,000  ｻﾄｳ ﾀﾛｳ 1023
      check 1023  ¥20,000  さとう たろう (one name is part of the other)
    No booking found for ¥10,000
      payment row 5  paid 2027-01-08  ¥10,000  B7 ｱﾍﾞ ﾏｲ
      check B7  ¥10,000  あべ まい (one name is part of the other)

    == No payment found ==
    Waiting for ¥20,000
      booking 1023  due  2027-01-10  ¥20,000  さとう たろう
    Waiting for ¥10,000
      booking B7  due  2027-01-10  ¥10,000  あべ まい

    Received   ¥70,000
    Applied         ¥0
    Unmatched  ¥70,000

    """
  expect run_on(rooms, paid) == printed(expected)
}

test "digits that begin a booking's name aren't a number, if its dates fit" with scenarios {
  rooms = """
    id,reading,deposit,booked_on,due_on,check_in
    7,いれぶん,30000,2027-01-04,2027-01-11,2027-02-01
    8,7いれぶん,20000,2027-01-04,2027-01-11,2027-02-02
    21,せいき,15000,2027-01-04,2027-01-11,2027-02-03
    22,21せいき,15000,2027-01-04,2027-01-11,2027-02-04
    3,まるく,10000,2027-01-04,2027-01-11,2027-02-05
    4,3まるく,10000,2027-01-08,2027-01-11,2027-02-06
    5,55ぷらざ,12000,2027-01-04,2027-01-11,2027-02-07
    """
  paid = """
    date,payer,amount
    2027-01-05,7ｲﾚﾌﾞﾝ,20000
    2027-01-05,21ｾｲｷ,15000
    2027-01-05,3ﾏﾙｸ,10000
    2027-01-05,5 55ﾌﾟﾗｻﾞ,12000
    """
  expected = """
    == Settled ==
    Paid in full: ¥20,000
      booking 8      due  2027-01-11  ¥20,000  7いれぶん
      payment row 2  paid 2027-01-05  ¥20,000  7ｲﾚﾌﾞﾝ
    Paid in full: ¥15,000
      booking 22     due  2027-01-11  ¥15,000  21せいき
      payment row 3  paid 2027-01-05  ¥15,000  21ｾｲｷ
    Paid in full: ¥10,000
      booking 3      due  2027-01-11  ¥10,000  まるく
      payment row 4  paid 2027-01-05  ¥10,000  3ﾏﾙｸ
    Paid in full: ¥12,000
      booking 5      due  2027-01-11  ¥12,000  55ぷらざ
      payment row 5  paid 2027-01-05  ¥12,000  5 55ﾌﾟﾗｻﾞ

    == No payment found ==
    Waiting for ¥30,000
      booking 7  due  2027-01-11  ¥30,000  いれぶん
    Waiting for ¥15,000
      booking 21  due  2027-01-11  ¥15,000  せいき
    Waiting for ¥10,000
      booking 4  due  2027-01-11  ¥10,000  3まるく

    Received   ¥57,000
    Applied    ¥57,000
    Unmatched       ¥0

    """
  expect run_on(rooms, paid) == printed(expected)
}

test "a decision outranks a number" with scenarios {
  rooms = """
    id,reading,deposit,booked_on,due_on,check_in
    1023,さとう たろう,20000,2027-01-03,2027-01-10,2027-02-01
    1024,さとう たろう,20000,2027-01-03,2027-01-10,2027-02-01
    1030,あべ まい,10000,2027-01-03,2027-01-10,2027-02-02
    1040,もり けん,30000,2027-01-03,2027-01-10,2027-02-03
    1050,たなか ゆみ,15000,2027-01-03,2027-01-10,2027-02-04
    """
  paid = """
    date,payer,amount
    2027-01-05,1023 ｻﾄｳ ﾀﾛｳ,20000
    2027-01-05,1030 ｱﾍﾞ ﾏｲ,10000
    2027-01-06,ﾓﾘ ﾊﾅｺ,12000
    2027-01-07,1040 ﾓﾘ ｹﾝ,18000
    2027-01-07,ｶ)ｻｸﾗ,15000
    2027-01-08,1050 ﾀﾅｶ ﾕﾐ,15000
    """
  decided = """
    date,payer,amount,action,bookings
    2027-01-05,1023 ｻﾄｳ ﾀﾛｳ,20000,apply,1024
    2027-01-05,1030 ｱﾍﾞ ﾏｲ,10000,aside,
    2027-01-06,ﾓﾘ ﾊﾅｺ,12000,apply,1040
    2027-01-07,ｶ)ｻｸﾗ,15000,apply,1050
    """
  expected = """
    == Settled ==
    Paid in full: ¥20,000
      booking 1024   due  2027-01-10  ¥20,000  さとう たろう
      payment row 2  paid 2027-01-05  ¥20,000  1023 ｻﾄｳ ﾀﾛｳ (by staff)
    Paid in full: ¥30,000
      booking 1040   due  2027-01-10  ¥30,000  もり けん
      payment row 4  paid 2027-01-06  ¥12,000  ﾓﾘ ﾊﾅｺ (by staff)
      payment row 5  paid 2027-01-07  ¥18,000  1040 ﾓﾘ ｹﾝ
    Paid in full: ¥15,000
      booking 1050   due  2027-01-10  ¥15,000  たなか ゆみ
      payment row 6  paid 2027-01-07  ¥15,000  ｶ)ｻｸﾗ (by staff)

    == For the front desk ==
    No booking found for ¥15,000
      payment row 7  paid 2027-01-08  ¥15,000  1050 ﾀﾅｶ ﾕﾐ

    == No payment found ==
    Waiting for ¥20,000
      booking 1023  due  2027-01-10  ¥20,000  さとう たろう
    Waiting for ¥10,000
      booking 1030  due  2027-01-10  ¥10,000  あべ まい

    == Set aside ==
    Set aside: ¥10,000
      payment row 3  paid 2027-01-05  ¥10,000  1030 ｱﾍﾞ ﾏｲ (by staff)

    Received            ¥90,000
    Applied             ¥65,000
    Unmatched           ¥25,000
    Of that, set aside  ¥10,000

    """
  expect run_on(rooms, paid, decided) == printed(expected)
}

test "a decision, a number and a match can share a deposit, but two companies can't"
    with scenarios {
  rooms = """
    id,reading,deposit,booked_on,due_on,check_in
    1023,さとう たろう,30000,2027-01-04,2027-01-11,2027-02-05
    1024,もり,20000,2027-01-04,2027-01-11,2027-02-06
    """
  paid = """
    date,payer,amount
    2027-01-05,ｻﾄｳ ﾊﾅｺ,5000
    2027-01-06,1023 ｻﾄｳ ﾀﾛｳ,10000
    2027-01-12,ｻﾄｳ ﾀﾛｳ,15000
    2027-01-05,1024 ｶ)ﾓﾘ,12000
    2027-01-05,1024 ﾕ)ﾓﾘ,8000
    """
  decided = """
    date,payer,amount,action,bookings
    2027-01-05,ｻﾄｳ ﾊﾅｺ,5000,apply,1023
    """
  expected = """
    == Settled ==
    Paid in full: ¥30,000
      booking 1023   due  2027-01-11  ¥30,000  さとう たろう
      payment row 2  paid 2027-01-05   ¥5,000  ｻﾄｳ ﾊﾅｺ (by staff)
      payment row 3  paid 2027-01-06  ¥10,000  1023 ｻﾄｳ ﾀﾛｳ
      payment row 4  late 2027-01-12  ¥15,000  ｻﾄｳ ﾀﾛｳ

    == For the front desk ==
    More than one company has this name: ¥20,000 came for ¥20,000
      booking 1024   due  2027-01-11  ¥20,000  もり
      payment row 5  paid 2027-01-05  ¥12,000  1024 ｶ)ﾓﾘ
      payment row 6  paid 2027-01-05   ¥8,000  1024 ﾕ)ﾓﾘ

    Received   ¥50,000
    Applied    ¥30,000
    Unmatched  ¥20,000

    """
  expect run_on(rooms, paid, decided) == printed(expected)
}

test "two companies each settle their own booking, though one slip is numbered" with scenarios {
  rooms = """
    id,reading,deposit,booked_on,due_on,check_in
    1023,もり,30000,2027-01-04,2027-01-11,2027-02-05
    1024,もり,20000,2027-01-04,2027-01-05,2027-02-05
    """
  paid = """
    date,payer,amount
    2027-01-05,1023 ｶ)ﾓﾘ,10000
    2027-01-06,ﾕ)ﾓﾘ,20000
    2027-01-07,ｶ)ﾓﾘ,12000
    2027-01-08,ｶ)ﾓﾘ,8000
    """
  expected = """
    == Settled ==
    Paid in full: ¥30,000
      booking 1023   due  2027-01-11  ¥30,000  もり
      payment row 2  paid 2027-01-05  ¥10,000  1023 ｶ)ﾓﾘ
      payment row 4  paid 2027-01-07  ¥12,000  ｶ)ﾓﾘ
      payment row 5  paid 2027-01-08   ¥8,000  ｶ)ﾓﾘ
    Paid in full: ¥20,000
      booking 1024   due  2027-01-05  ¥20,000  もり
      payment row 3  late 2027-01-06  ¥20,000  ﾕ)ﾓﾘ

    Received   ¥50,000
    Applied    ¥50,000
    Unmatched       ¥0

    """
  expect run_on(rooms, paid) == printed(expected)
}

test "another company's slip doesn't hold back a booking that a numbered slip began"
    with scenarios {
  rooms = """
    id,reading,deposit,booked_on,due_on,check_in
    1023,もり,30000,2027-01-04,2027-01-11,2027-02-05
    """
  paid = """
    date,payer,amount
    2027-01-05,1023 ｶ)ﾓﾘ,10000
    2027-01-06,ﾕ)ﾓﾘ,20000
    2027-01-07,ｶ)ﾓﾘ,12000
    2027-01-08,ｶ)ﾓﾘ,8000
    """
  expected = """
    == Settled ==
    Paid in full: ¥30,000
      booking 1023   due  2027-01-11  ¥30,000  もり
      payment row 2  paid 2027-01-05  ¥10,000  1023 ｶ)ﾓﾘ
      payment row 4  paid 2027-01-07  ¥12,000  ｶ)ﾓﾘ
      payment row 5  paid 2027-01-08   ¥8,000  ｶ)ﾓﾘ

    == For the front desk ==
    No booking found for ¥20,000
      payment row 3  paid 2027-01-06  ¥20,000  ﾕ)ﾓﾘ
      check 1023  ¥30,000  もり (same name, but already paid in full)

    Received   ¥50,000
    Applied    ¥30,000
    Unmatched  ¥20,000

    """
  expect run_on(rooms, paid) == printed(expected)
}

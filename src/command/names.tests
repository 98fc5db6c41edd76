// Runs the command on namesakes, and on names with breaks and company forms.
import server/scenarios
import ../main { printed, run_on }

test "the break chooses between two bookings" with scenarios {
  rooms = """
    id,reading,deposit,booked_on,due_on,check_in
    B1,もり たまき,20000,2027-01-04,2027-01-11,2027-02-01
    B2,もりた　まき,20000,2027-01-04,2027-01-11,2027-02-02
    """
  paid = """
    date,payer,amount
    2027-01-05,ﾓﾘﾀ ﾏｷ,20000
    """
  expected = """
    == Settled ==
    Paid in full: ¥20,000
      booking B2     due  2027-01-11  ¥20,000  もりた　まき
      payment row 2  paid 2027-01-05  ¥20,000  ﾓﾘﾀ ﾏｷ

    == No payment found ==
    Waiting for ¥20,000
      booking B1  due  2027-01-11  ¥20,000  もり たまき

    Received   ¥20,000
    Applied    ¥20,000
    Unmatched       ¥0

    """
  expect run_on(rooms, paid) == printed(expected)
}

test "a name with fewer breaks or none still matches, and so does a company" with scenarios {
  rooms = """
    id,reading,deposit,booked_on,due_on,check_in
    B1,もりたまき,20000,2027-01-04,2027-01-11,2027-02-01
    B2,おおの けん,20000,2027-01-04,2027-01-11,2027-02-02
    B3,じょんぽーる すみす,20000,2027-01-04,2027-01-11,2027-02-03
    B4,にほんでんき こうぎょう,20000,2027-01-04,2027-01-11,2027-02-04
    B5,さとう\u{3000}\u{3000}たろう,20000,2027-01-04,2027-01-11,2027-02-05
    """
  paid = """
    date,payer,amount
    2027-01-05,ﾓﾘ ﾀﾏｷ,20000
    2027-01-05,ｵｵﾉｹﾝ,20000
    2027-01-05,ｼﾞﾖﾝ ﾎﾟ-ﾙ ｽﾐｽ,20000
    2027-01-05,ｶ)ﾆﾎﾝ ﾃﾞﾝｷｺｳｷﾞﾖｳ,20000
    2027-01-05,ｻﾄ- ﾀﾛｳ,20000
    """
  expected = """
    == Settled ==
    Paid in full: ¥20,000
      booking B1     due  2027-01-11  ¥20,000  もりたまき
      payment row 2  paid 2027-01-05  ¥20,000  ﾓﾘ ﾀﾏｷ
    Paid in full: ¥20,000
      booking B2     due  2027-01-11  ¥20,000  おおの けん
      payment row 3  paid 2027-01-05  ¥20,000  ｵｵﾉｹﾝ
    Paid in full: ¥20,000
      booking B3     due  2027-01-11  ¥20,000  じょんぽーる すみす
      payment row 4  paid 2027-01-05  ¥20,000  ｼﾞﾖﾝ ﾎﾟ-ﾙ ｽﾐｽ
    Paid in full: ¥20,000
      booking B4     due  2027-01-11  ¥20,000  にほんでんき こうぎょう
      payment row 5  paid 2027-01-05  ¥20,000  ｶ)ﾆﾎﾝ ﾃﾞﾝｷｺｳｷﾞﾖｳ
    Paid in full: ¥20,000
      booking B5     due  2027-01-11  ¥20,000  さとう\u{3000}\u{3000}たろう
      payment row 6  paid 2027-01-05  ¥20,000  ｻﾄ- ﾀﾛｳ

    Received   ¥100,000
    Applied    ¥100,000
    Unmatched        ¥0

    """
  expect run_on(rooms, paid) == printed(expected)
}

test "a payer with no spaces fits both guests, so the staff choose" with scenarios {
  rooms = """
    id,reading,deposit,booked_on,due_on,check_in
    B1,もり たまき,20000,2027-01-04,2027-01-11,2027-02-01
    B2,もりた まき,20000,2027-01-04,2027-01-11,2027-02-02
    """
  paid = """
    date,payer,amount
    2027-01-05,ﾓﾘﾀﾏｷ,20000
    """
  expected = """
    == For the front desk ==
    Equally good matches: ¥20,000 came for ¥40,000
      booking B1     due  2027-01-11  ¥20,000  もり たまき
      booking B2     due  2027-01-11  ¥20,000  もりた まき
      payment row 2  paid 2027-01-05  ¥20,000  ﾓﾘﾀﾏｷ

    Received   ¥20,000
    Applied         ¥0
    Unmatched  ¥20,000

    """
  expect run_on(rooms, paid) == printed(expected)
}

test "firms, agencies, universities, associations and foundations settle" with scenarios {
  rooms = """
    id,reading,deposit,booked_on,due_on,check_in
    B1,ぜいりしほうじん あおば,20000,2027-01-04,2027-01-11,2027-02-01
    B2,みどり ベンゴシホージン,20000,2027-01-04,2027-01-11,2027-02-02
    B3,独立行政法人 うみ,20000,2027-01-04,2027-01-11,2027-02-03
    B4,こくりつだいがくほうじん やまのて,20000,2027-01-04,2027-01-11,2027-02-04
    B5,（一社）さくらかい,20000,2027-01-04,2027-01-11,2027-02-05
    B6,(公財)もみじ,20000,2027-01-04,2027-01-11,2027-02-06
    """
  paid = """
    date,payer,amount
    2027-01-05,ｾﾞｲ)ｱｵﾊﾞ,20000
    2027-01-05,ﾐﾄﾞﾘ(ﾍﾞﾝ,20000
    2027-01-05,ﾄﾞｸ)ｳﾐ,20000
    2027-01-05,ﾀﾞｲ)ﾔﾏﾉﾃ,20000
    2027-01-05,ｼﾔ)ｻｸﾗｶｲ,20000
    2027-01-05,ｻﾞｲ)ﾓﾐｼﾞ,20000
    """
  expected = """
    == Settled ==
    Paid in full: ¥20,000
      booking B1     due  2027-01-11  ¥20,000  ぜいりしほうじん あおば
      payment row 2  paid 2027-01-05  ¥20,000  ｾﾞｲ)ｱｵﾊﾞ
    Paid in full: ¥20,000
      booking B2     due  2027-01-11  ¥20,000  みどり ベンゴシホージン
      payment row 3  paid 2027-01-05  ¥20,000  ﾐﾄﾞﾘ(ﾍﾞﾝ
    Paid in full: ¥20,000
      booking B3     due  2027-01-11  ¥20,000  独立行政法人 うみ
      payment row 4  paid 2027-01-05  ¥20,000  ﾄﾞｸ)ｳﾐ
    Paid in full: ¥20,000
      booking B4     due  2027-01-11  ¥20,000  こくりつだいがくほうじん やまのて
      payment row 5  paid 2027-01-05  ¥20,000  ﾀﾞｲ)ﾔﾏﾉﾃ
    Paid in full: ¥20,000
      booking B5     due  2027-01-11  ¥20,000  （一社）さくらかい
      payment row 6  paid 2027-01-05  ¥20,000  ｼﾔ)ｻｸﾗｶｲ
    Paid in full: ¥20,000
      booking B6     due  2027-01-11  ¥20,000  (公財)もみじ
      payment row 7  paid 2027-01-05  ¥20,000  ｻﾞｲ)ﾓﾐｼﾞ

    Received   ¥120,000
    Applied    ¥120,000
    Unmatched        ¥0

    """
  expect run_on(rooms, paid) == printed(expected)
}

test "a tax firm doesn't pay for a law firm of the same name" with scenarios {
  rooms = """
    id,reading,deposit,booked_on,due_on,check_in
    B1,べんごしほうじん あおば,20000,2027-01-04,2027-01-11,2027-02-01
    """
  paid = """
    date,payer,amount
    2027-01-05,ｾﾞｲ)ｱｵﾊﾞ,20000
    """
  expected = """
    == For the front desk ==
    No booking found for ¥20,000
      payment row 2  paid 2027-01-05  ¥20,000  ｾﾞｲ)ｱｵﾊﾞ
      check B1  ¥20,000  べんごしほうじん あおば (same name, but another kind of company)

    == No payment found ==
    Waiting for ¥20,000
      booking B1  due  2027-01-11  ¥20,000  べんごしほうじん あおば

    Received   ¥20,000
    Applied         ¥0
    Unmatched  ¥20,000

    """
  expect run_on(rooms, paid) == printed(expected)
}

test "one payment settles seven rooms, and too little for two namesakes is unclear" with scenarios {
  rooms = """
    id,reading,deposit,booked_on,due_on,check_in
    B1,はっとり きょうこ,10000,2027-01-04,2027-01-11,2027-02-05
    B2,はっとり きょうこ,10000,2027-01-04,2027-01-11,2027-02-05
    B3,はっとり きょうこ,10000,2027-01-04,2027-01-11,2027-02-05
    B4,はっとり きょうこ,10000,2027-01-04,2027-01-11,2027-02-05
    B5,はっとり きょうこ,10000,2027-01-04,2027-01-11,2027-02-05
    B6,はっとり きょうこ,10000,2027-01-04,2027-01-11,2027-02-05
    B7,はっとり きょうこ,10000,2027-01-04,2027-01-11,2027-02-05
    B8,おおの けん,20000,2027-01-04,2027-01-11,2027-02-06
    B9,オーノ ケン,30000,2027-01-04,2027-01-11,2027-02-07
    """
  paid = """
    date,payer,amount
    2027-01-12,ﾊﾂﾄﾘ ｷﾖｳｺ,70000
    2027-01-05,ｵｵﾉ ｹﾝ,19560
    """
  expected = """
    == Settled ==
    Paid in full: ¥70,000
      booking B1     due  2027-01-11  ¥10,000  はっとり きょうこ
      booking B2     due  2027-01-11  ¥10,000  はっとり きょうこ
      booking B3     due  2027-01-11  ¥10,000  はっとり きょうこ
      booking B4     due  2027-01-11  ¥10,000  はっとり きょうこ
      booking B5     due  2027-01-11  ¥10,000  はっとり きょうこ
      booking B6     due  2027-01-11  ¥10,000  はっとり きょうこ
      booking B7     due  2027-01-11  ¥10,000  はっとり きょうこ
      payment row 2  late 2027-01-12  ¥70,000  ﾊﾂﾄﾘ ｷﾖｳｺ

    == For the front desk ==
    Can't tell which booking is paid: ¥19,560 came for ¥50,000
      booking B8     due  2027-01-11  ¥20,000  おおの けん
      booking B9     due  2027-01-11  ¥30,000  オーノ ケン
      payment row 3  paid 2027-01-05  ¥19,560  ｵｵﾉ ｹﾝ

    Received   ¥89,560
    Applied    ¥70,000
    Unmatched  ¥19,560

    """
  expect run_on(rooms, paid) == printed(expected)
}

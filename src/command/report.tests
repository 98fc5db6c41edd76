// Runs the command to see how its report is laid out.
import server/scenarios
import ../main { printed, run_on, usual_bookings, usual_payments }

test "the report has each section, and totals that add up" with scenarios {
  expected = """
    == Settled ==
    Paid in full: ¥30,000
      booking B1     due  2027-01-11  ¥30,000  やまだ たろう
      payment row 3  paid 2027-01-05  ¥30,000  ﾔﾏﾀﾞ ﾀﾛｳ
    Paid in full: ¥20,000
      booking B2     due  2027-01-11  ¥20,000  さとう ゆうこ
      payment row 4  late 2027-01-12  ¥20,000  ｻﾄｳ ﾕｳｺ

    == Shortfalls ==
    Short by ¥440: ¥19,560 came for ¥20,000
      booking B3     due  2027-01-11  ¥20,000  おおの けん
      payment row 5  paid 2027-01-06  ¥19,560  ｵｵﾉ ｹﾝ

    == For the front desk ==
    Equally good matches: ¥10,000 came for ¥20,000
      booking B4     due  2027-01-11  ¥10,000  すずき あい
      booking B5     due  2027-01-11  ¥10,000  スズキ アイ
      payment row 6  paid 2027-01-06  ¥10,000  ｽｽﾞｷ ｱｲ
    Over by ¥100: ¥8,100 came for ¥8,000
      booking B6     due  2027-01-11  ¥8,000  もり じゅん
      payment row 7  paid 2027-01-06  ¥8,100  ﾓﾘ ｼﾞﾕﾝ
    No booking found for ¥500
      payment row 2  paid 2027-01-05  ¥500  ﾀﾅｶ ﾘｴ

    == No payment found ==
    Waiting for ¥9,000
      booking B7  due  2027-01-11  ¥9,000  いとう まい

    Received   ¥88,160
    Applied    ¥69,560
    Unmatched  ¥18,600

    """
  expect run_on(usual_bookings, usual_payments) == printed(expected)
}

test "a payer's name can't add a line to the report, or control the terminal" with scenarios {
  paid = "date,payer,amount\n2027-01-05,\"ｱ\n== Settled ==\u{1b}[2J\",1\n"
  expect run_on(usual_bookings, paid).stdout.contains("ｱ\u{fffd}== Settled ==\u{fffd}[2J\n")
}

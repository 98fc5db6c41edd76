// Runs the command on more than 24 payments and bookings under one name.
import server/scenarios
import ../main { printed, run_on }

// Returns the bookings B1 to B24, an agent's exact payments for them, and the report of those.
fn agents_rooms() -> (Text, Text, Text) {
  var rooms = "id,reading,deposit,booked_on,due_on,check_in\n", paid = "date,payer,amount\n"
  var settled = "== Settled ==\n"
  for number in 1..=24 {
    deposit = 20_000 + 1000 * number
    rooms.add("B{number},さくらとらべる,{deposit},2027-01-04,2027-01-11,2027/2/{number}\n")
    paid.add("2027-01-05,ｶ)ｻｸﾗﾄﾗﾍﾞﾙ,{deposit}\n")

    yen = "¥{deposit.with_commas()}"
    row = "payment row {number + 1}"
    room = "booking B{number}".pad_end(row.size)
    settled.add("Paid in full: {yen}\n")
    settled.add("  {room}  due  2027-01-11  {yen}  さくらとらべる\n")
    settled.add("  {row}  paid 2027-01-05  {yen}  ｶ)ｻｸﾗﾄﾗﾍﾞﾙ\n")
  }

  (rooms, paid, settled)
}

test "one unpaid booking with a company's form doesn't hold back 24 exact payments" with scenarios {
  (rooms, paid, settled) = agents_rooms()
  other_room = "B25,㈱さくらとらべる,7000,2027-01-04,2027-01-11,2027/2/25"
  rest = """

    == No payment found ==
    Waiting for ¥7,000
      booking B25  due  2027-01-11  ¥7,000  ㈱さくらとらべる

    Received   ¥780,000
    Applied    ¥780,000
    Unmatched        ¥0

    """
  expect run_on(rooms + other_room, paid) == printed(settled + rest)
}

test "after a crowd's single matches, a combination settles and a tie goes to the front desk"
    with scenarios {
  (rooms, paid, settled) = agents_rooms()
  other_rooms = """
    B25,㈱さくらとらべる,7000,2027-01-04,2027-01-11,2027/2/25
    B26,さくらとらべる,50500,2027-01-04,2027-01-11,2027/2/26
    B27,さくらとらべる,50500,2027-01-04,2027-01-11,2027/2/27
    """
  also_paid = """
    2027-01-05,ｶ)ｻｸﾗﾄﾗﾍﾞﾙ,3000
    2027-01-05,ｶ)ｻｸﾗﾄﾗﾍﾞﾙ,4000
    2027-01-05,ｶ)ｻｸﾗﾄﾗﾍﾞﾙ,50500
    """
  rest = """
    Paid in full: ¥7,000
      booking B25     due  2027-01-11  ¥7,000  ㈱さくらとらべる
      payment row 26  paid 2027-01-05  ¥3,000  ｶ)ｻｸﾗﾄﾗﾍﾞﾙ
      payment row 27  paid 2027-01-05  ¥4,000  ｶ)ｻｸﾗﾄﾗﾍﾞﾙ

    == For the front desk ==
    Equally good matches: ¥50,500 came for ¥101,000
      booking B26     due  2027-01-11  ¥50,500  さくらとらべる
      booking B27     due  2027-01-11  ¥50,500  さくらとらべる
      payment row 28  paid 2027-01-05  ¥50,500  ｶ)ｻｸﾗﾄﾗﾍﾞﾙ

    Received   ¥837,500
    Applied    ¥787,000
    Unmatched   ¥50,500

    """
  expect run_on(rooms + other_rooms, paid + also_paid) == printed(settled + rest)
}

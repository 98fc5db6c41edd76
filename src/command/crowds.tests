// Runs the command on more than 24 payments and bookings under one name.
import server/scenarios
import ../main { printed, run_on }

fn yen(amount: Int) -> Text { "¥{amount.with_commas()}" }

// Returns how the report shows a booking that one payment settled.
fn paid_exactly(id: Str, reading: Str, row: Int, payer: Str, amount: Int) -> Text {
  label = "payment row {row}"
  "Paid in full: {yen(amount)}\n"
    + "  {"booking {id}".pad_end(label.size)}  due  2027-01-11  {yen(amount)}  {reading}\n"
    + "  {label}  paid 2027-01-05  {yen(amount)}  {payer}\n"
}

// Returns the bookings B1 to B24, an agent's exact payments for them, and the report of those.
fn agents_rooms() -> (Text, Text, Text) {
  var rooms = "id,reading,deposit,booked_on,due_on,check_in\n", paid = "date,payer,amount\n"
  var settled = "== Settled ==\n"
  for number in 1..=24 {
    deposit = 20_000 + 1000 * number
    rooms.add("B{number},さくらとらべる,{deposit},2027-01-04,2027-01-11,2027/2/{number}\n")
    paid.add("2027-01-05,ｶ)ｻｸﾗﾄﾗﾍﾞﾙ,{deposit}\n")
    settled.add(paid_exactly("B{number}", "さくらとらべる", number + 1, "ｶ)ｻｸﾗﾄﾗﾍﾞﾙ", deposit))
  }

  (rooms, paid, settled)
}

test "one unpaid booking with a company's form doesn't hold back 24 exact payments" with scenarios {
  (rooms, paid, settled) = agents_rooms()
  other_room = "B25,㈱さくらとらべる,7000,2027-01-04,2027-01-11,2027/2/25"
  rest = """

    == No payment found ==
    Waiting for ¥7,000
      booking B25  due  2027-01-11  ¥7,000  ㈱さくらとらべる

    Received   ¥780,000
    Applied    ¥780,000
    Unmatched        ¥0

    """
  expect run_on(rooms + other_room, paid) == printed(settled + rest)
}

test "after a crowd's single matches, a combination settles and a tie goes to the front desk"
    with scenarios {
  (rooms, paid, settled) = agents_rooms()
  other_rooms = """
    B25,㈱さくらとらべる,7000,2027-01-04,2027-01-11,2027/2/25
    B26,さくらとらべる,50500,2027-01-04,2027-01-11,2027/2/26
    B27,さくらとらべる,50500,2027-01-04,2027-01-11,2027/2/27
    """
  also_paid = """
    2027-01-05,ｶ)ｻｸﾗﾄﾗﾍﾞﾙ,3000
    2027-01-05,ｶ)ｻｸﾗﾄﾗﾍﾞﾙ,4000
    2027-01-05,ｶ)ｻｸﾗﾄﾗﾍﾞﾙ,50500
    """
  rest = """
    Paid in full: ¥7,000
      booking B25     due  2027-01-11  ¥7,000  ㈱さくらとらべる
      payment row 26  paid 2027-01-05  ¥3,000  ｶ)ｻｸﾗﾄﾗﾍﾞﾙ
      payment row 27  paid 2027-01-05  ¥4,000  ｶ)ｻｸﾗﾄﾗﾍﾞﾙ

    == For the front desk ==
    Equally good matches: ¥50,500 came for ¥101,000
      booking B26     due  2027-01-11  ¥50,500  さくらとらべる
      booking B27     due  2027-01-11  ¥50,500  さくらとらべる
      payment row 28  paid 2027-01-05  ¥50,500  ｶ)ｻｸﾗﾄﾗﾍﾞﾙ

    Received   ¥837,500
    Applied    ¥787,000
    Unmatched   ¥50,500

    """
  expect run_on(rooms + other_rooms, paid + also_paid) == printed(settled + rest)
}

test "tied rows count towards a crowd, so they hold back a split deposit" with scenarios {
  var rooms = "id,reading,deposit,booked_on,due_on,check_in\n", paid = "date,payer,amount\n"
  var expected = "== For the front desk ==\n"
  expected.add("Too many combinations to try: ¥137,000 came for ¥137,000\n")
  for at, deposit in List.filled(13, 10_000) + [7000] {
    id = "A{(at + 1).zero_pad(2)}"
    rooms.add("{id},たび,{deposit},2027-01-04,2027-01-11,2027-02-05\n")
    expected.add("  booking {id}     due  2027-01-11  {yen(deposit).pad_start(7)}  たび\n")
  }

  for at, amount in List.filled(13, 10_000) + [3000, 4000] {
    row = "payment row {at + 2}".pad_end(14)
    paid.add("2027-01-05,ﾀﾋﾞ,{amount}\n")
    expected.add("  {row}  paid 2027-01-05  {yen(amount).pad_start(7)}  ﾀﾋﾞ\n")
  }

  expected.add("\nReceived   ¥137,000\nApplied          ¥0\nUnmatched  ¥137,000\n")
  expect run_on(rooms, paid) == printed(expected)
}

test "a combination whose forms agree comes first if those rows are no crowd" with scenarios {
  var rooms = "id,reading,deposit,booked_on,due_on,check_in\n", paid = "date,payer,amount\n"
  var settled = "== Settled ==\n"
  for at, amount in [21_000, 22_000] + List.filled_by(21, step => 50_000 + 1000 * step) {
    id = "R{(at + 1).zero_pad(2)}"
    rooms.add("{id},もり,{amount},2027-01-04,2027-01-11,2027-02-05\n")
    paid.add("2027-01-05,ｶ)ﾓﾘ,{amount}\n")
    if at >= 2 {
      settled.add(paid_exactly(id, "もり", at + 2, "ｶ)ﾓﾘ", amount))
    }
  }

  rooms.add("X,㈱もり,43000,2027-01-04,2027-01-11,2027-02-05\n")
  rest = """
    Paid in full: ¥43,000
      booking X      due  2027-01-11  ¥43,000  ㈱もり
      payment row 2  paid 2027-01-05  ¥21,000  ｶ)ﾓﾘ
      payment row 3  paid 2027-01-05  ¥22,000  ｶ)ﾓﾘ

    == No payment found ==
    Waiting for ¥21,000
      booking R01  due  2027-01-11  ¥21,000  もり
    Waiting for ¥22,000
      booking R02  due  2027-01-11  ¥22,000  もり

    Received   ¥1,303,000
    Applied    ¥1,303,000
    Unmatched          ¥0

    """
  expect run_on(rooms, paid) == printed(settled + rest)
}

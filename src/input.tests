import ./samples { quoted }
import ./sheet { BadRow }

const booking_header = "id,reading,deposit,booked_on,due_on,check_in\n"

test "like rows are separate payments, and empty rows are only counted" {
  payments = read_payments("date,payer,amount\n2027-01-05,ｱ,1\n\n,,\n2027-01-05,ｱ,1\n")
  expect payments.map(payment => payment.row) == [2, 5]
}

test "a booking is read" {
  [booking] = read_bookings("{booking_header}A1,やまだ,500,2027-01-02,2027/01/09,2027/2/1\n")
    else panic("there's one row")
  expect "{booking.id} {booking.reading} {booking.deposit}" == "A1 やまだ 500"
  expect "{booking.booked_on} {booking.due_on} {booking.check_in}"
    == "2027-01-02 2027-01-09 2027-02-01"
}

test "a booking needs an id of its own, and dates in order" {
  first = "A1,あ,1,2027-01-02,2027-01-02,2027-01-02\n"
  second = each(
    first,
    ",あ,1,2027-01-02,2027-01-02,2027-01-02\n",
    "A2,あ,1,2027-01-02,2027-01-01,2027-01-09\n",
    "A2,あ,1,2027-01-02,2027-01-10,2027-01-09\n",
  )
  expect read_bookings("{booking_header}{first}{second}") fails BadRow { row: 3, .. }
}

type Choice = Int where 0 <= it <= 2
type Entered { name: Choice, amount: Amount, day: Day, follows_empty_row: Bool }
type Amount = Int where 1 <= it <= 1_000_000_000
type Day = Int where 1 <= it <= 28

const typed_names: List<Text> = ["ｶ)ﾊﾟﾝﾔ", "はんや", "ﾊﾞﾝ,\"ﾔ\"\nｱｲ"]

test "each row keeps its own number, name, amount and dates" (entered: List<Entered>) {
  var payment_file = "amount,payer,date\n", booking_file = copy booking_header
  var payments = List<Payment>(), bookings = List<Booking>(), row = 1
  for each in entered {
    if each.follows_empty_row {
      payment_file.add(",,\n")
      booking_file.add("\r\n")
      row += 1
    }

    row += 1
    typed = typed_names[each.name]
    day = each.day
    payment_file.add("{quoted(each.amount.with_commas())},{quoted(typed)},2027/1/{day}\n")
    payments.push(samples.payment(row, typed, each.amount, day))
    booking_file.add("{row},{quoted(typed)},{each.amount},2027/1/{day},2027/1/29,2027/1/30\n")
    bookings.push(Booking {
      ..samples.booking("{row}", typed, each.amount, booked: day, due: 29),
      check_in: samples.january(30),
    })
  }

  expect read_payments(payment_file) == payments
  expect read_bookings(booking_file) == bookings
}

test "a payment with no name is kept" {
  expect read_payments("date,payer,amount\n2027-01-05,,100\n").map(each => each.amount) == [100]
}

const decision_header = "date,payer,amount,action,bookings\n"

// Returns the rows of the payments that are decided.
fn decided_rows(rows: Str, payments: [Payment]) -> List<Int> {
  read_decisions("{decision_header}{rows}", payments, [])
    .filter(payment => payment.is_decided())
    .map(payment => payment.row)
}

test "a decision names a payment by its date, its amount and its payer's exact text" {
  paid = [
    samples.payment(2, "ﾓﾘ ｱｲ", 1000, day: 11),
    samples.payment(3, "ﾓﾘ ｱｲ", 1001),
    samples.payment(4, each("モリ アイ", "ﾓﾘｱｲ", "ﾓﾘ  ｱｲ"), 1000),
    samples.payment(5, each("ﾓﾘ ｱｲ", "ﾓﾘ ｱｲ\u{3000}"), 1000),
  ]
  row = each("2027-01-10,ﾓﾘ ｱｲ,1000,aside,", "2027/1/10, \u{3000}ﾓﾘ ｱｲ ,\"1,000\", aside ,\u{3000}")
  expect decided_rows(row, paid) == [5]
  expect decided_rows(row, paid[..3]) fails BadRow { row: 2, .. }
}

test "like payments are decided one each, the earliest first, until none is left" {
  payer = each("ﾓﾘ", "")
  paid = [2, 3, 4].map(row => samples.payment(row, payer, 100))
  row = "2027-01-10,{payer},100,aside,\n"
  expect decided_rows("", paid) == []
  expect decided_rows(row, paid) == [2]
  expect decided_rows(row.repeat(2), paid) == [2, 3]
  expect decided_rows(row.repeat(4), paid) fails BadRow { row: 5, .. }
}

// Each cell is the `bookings` of one row, which applies one payment.
fn applied_to(cells: [Str]) -> List<Text> {
  rooms = ["A", "B", "C", "A B", "C\u{3000}"].map(id => samples.booking(id, "はら", 100))
  rows = cells.map(cell => "2027-01-10,ﾓﾘ,100,apply,{cell}\n").join("")
  read_decisions(decision_header + rows, cells.map(_ => samples.payment(2, "ﾓﾘ", 100)), rooms)
    .map(payment => if payment.destination is :assigned(ids) { ids.join("|") } else { "" })
}

test "ids are joined by +, in any order and with any spaces around them" {
  expect applied_to(["B+A", " A + B ", "B\u{3000}+\u{3000}A"]) == ["A|B", "A|B", "A|B"]
  expect applied_to(["A B", "C", "C\u{3000}"]) == ["A B", "C", "C\u{3000}"]
}

test "an id that's unknown, empty or repeated is refused" {
  (cell, expected) = each(
    ("", "bookings can't be empty for apply"),
    ("A+D", "no booking has the id D"),
    ("a", "no booking has the id a"),
    ("+", "bookings has an empty id"),
    ("A+", "bookings has an empty id"),
    ("A+ +B", "bookings has an empty id"),
    ("A+B+ A", "bookings has A twice"),
  )
  expect applied_to([cell]) fails BadRow { row: 2, problem } and problem == expected
}

test "rows that share a booking have to name the same bookings" {
  (first, last) = each(("A", "A+B"), ("A+B", "A"), ("A+B", "B"), ("A+C", "B+C"), ("B+C", "A+B+C"))
  expect applied_to([first, "A B", last]) fails BadRow { row: 4, .. }
}

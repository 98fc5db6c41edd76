import ./samples { quoted }
import ./sheet { BadRow }

const booking_header = "id,reading,deposit,booked_on,due_on,check_in\n"

test "like rows are separate payments, and empty rows are only counted" {
  payments = read_payments("date,payer,amount\n2027-01-05,ｱ,1\n\n,,\n2027-01-05,ｱ,1\n")
  expect payments.map(payment => payment.row) == [2, 5]
}

test "a booking is read" {
  [booking] = read_bookings("{booking_header}A1,やまだ,500,2027-01-02,2027/01/09,2027/2/1\n")
    else panic("there's one row")
  expect "{booking.id} {booking.reading} {booking.deposit}" == "A1 やまだ 500"
  expect "{booking.booked_on} {booking.due_on} {booking.check_in}"
    == "2027-01-02 2027-01-09 2027-02-01"
}

test "a booking needs an id of its own, and dates in order" {
  first = "A1,あ,1,2027-01-02,2027-01-02,2027-01-02\n"
  second = each(
    first,
    ",あ,1,2027-01-02,2027-01-02,2027-01-02\n",
    "A2,あ,1,2027-01-02,2027-01-01,2027-01-09\n",
    "A2,あ,1,2027-01-02,2027-01-10,2027-01-09\n",
  )
  expect read_bookings("{booking_header}{first}{second}") fails BadRow { row: 3, .. }
}

type Choice = Int where 0 <= it <= 2
type Entered { name: Choice, amount: Amount, day: Day, follows_empty_row: Bool }
type Amount = Int where 1 <= it <= 1_000_000_000
type Day = Int where 1 <= it <= 28

const typed_names: List<Text> = ["ｶ)ﾊﾟﾝﾔ", "はんや", "ﾊﾞﾝ,\"ﾔ\"\nｱｲ"]

test "each row keeps its own number, name, amount and dates" (entered: List<Entered>) {
  var payment_file = "amount,payer,date\n", booking_file = copy booking_header
  var payments = List<Payment>(), bookings = List<Booking>(), row = 1
  for each in entered {
    if each.follows_empty_row {
      payment_file.add(",,\n")
      booking_file.add("\r\n")
      row += 1
    }

    row += 1
    typed = typed_names[each.name]
    day = each.day
    payment_file.add("{quoted(each.amount.with_commas())},{quoted(typed)},2027/1/{day}\n")
    payments.push(samples.payment(row, typed, each.amount, day))
    booking_file.add("{row},{quoted(typed)},{each.amount},2027/1/{day},2027/1/29,2027/1/30\n")
    bookings.push(Booking {
      ..samples.booking("{row}", typed, each.amount, booked: day, due: 29),
      check_in: samples.january(30),
    })
  }

  expect read_payments(payment_file) == payments
  expect read_bookings(booking_file) == bookings
}

test "a payment with no name is kept" {
  expect read_payments("date,payer,amount\n2027-01-05,,100\n").map(each => each.amount) == [100]
}

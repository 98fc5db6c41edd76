import ./samples

const booking_header = "id,reading,deposit,booked_on,due_on,check_in\n"

test "columns are found by name, and others are ignored" {
  payments = read_payments("\u{feff}amount,memo,payer,date\r\n\"30,000\",x, ﾔﾏﾀﾞ ,2027/1/5\r\n")
  expect payments.map(each => "{each.row} {each.date} {each.payer} {each.amount}")
    == ["2 2027-01-05 ﾔﾏﾀﾞ 30000"]
  expect payments[0].name == names.read_all(["やまだ"])[0]
}

test "like rows are separate payments, and empty rows are only counted" {
  payments = read_payments("date,payer,amount\n2027-01-05,ｱ,1\n\n,,\n2027-01-05,ｱ,1\n")
  expect payments.map(payment => payment.row) == [2, 5]
}

test "a booking is read" {
  [booking] = read_bookings("{booking_header}A1,やまだ,500,2027-01-02,2027/01/09,2027/2/1\n")
    else panic("there's one row")
  expect "{booking.id} {booking.reading} {booking.deposit}" == "A1 やまだ 500"
  expect "{booking.booked_on} {booking.due_on} {booking.check_in}"
    == "2027-01-02 2027-01-09 2027-02-01"
}

test "a bad amount is refused" {
  amount = each("", "0", "-5", "+5", "1.5", "\"3,0000\"", "\",300\"", "1e3", "9223372036854775808")
  expect read_payments("date,payer,amount\n2027-01-05,ｱ,{amount}\n") fails BadRow { row: 2, .. }
}

test "amounts that can't be added up are refused" {
  expect read_payments(
    "date,payer,amount\n2027-01-05,ｱ,9223372036854775807\n2027-01-05,ｱ,1\n"
  ) fails BadRow { row: 3, problem: "the amounts are too large to add up" }
}

test "a bad date is refused" {
  date = each("", "2027-02-29", "27/1/5", "1/5/2027", "2027/1", "2027//5", "2027/13/1")
  expect read_payments("date,payer,amount\n{date},ｱ,1\n") fails BadRow { row: 2, .. }
}

test "a missing column is refused, even with no rows" {
  expect read_payments("date,name,amount\n") fails BadRow {
    row: 1,
    problem: "there's no column named payer",
  }

  expect read_payments("") fails BadRow { row: 1, .. }
}

test "an amount with an unquoted comma isn't cut short" {
  expect read_payments("date,payer,amount\n2027-01-05,ｱ,30,000\n") fails csv.ParseError { .. }
}

test "an unquoted comma goes unseen if the row also lacks its last cell, as README.md warns" {
  payments = read_payments("date,payer,amount,memo\n2027-01-05,ﾓﾘ,30,000\n")
  expect payments.map(payment => Int(payment.amount)) == [30]
}

test "a booking needs an id of its own, and dates in order" {
  first = "A1,あ,1,2027-01-02,2027-01-02,2027-01-02\n"
  second = each(
    first,
    ",あ,1,2027-01-02,2027-01-02,2027-01-02\n",
    "A2,あ,1,2027-01-02,2027-01-01,2027-01-09\n",
    "A2,あ,1,2027-01-02,2027-01-10,2027-01-09\n",
  )
  expect read_bookings("{booking_header}{first}{second}") fails BadRow { row: 3, .. }
}

test "a file may be in UTF-8 or in Shift_JIS" {
  text = each("", "id", "ﾔﾏﾀﾞ やまだ", "José", "Satō")
  expect decode(text.bytes) == text
  expect decode([0xd4, 0xcf, 0xc0, 0xde, 0x20, 0x87, 0x8a, 0x82, 0xa0]) == "ﾔﾏﾀﾞ ㈱あ"
  expect decode([0x82]) is none
}

test "Shift_JIS that happens to be valid UTF-8 is still read as katakana" {
  expect decode([0xd0, 0xb7, 0x20, 0xcf, 0xb2]) == "ﾐｷ ﾏｲ"
  expect decode([0xc3, 0xb2]) == "ﾃｲ"
  expect decode(concat(["ABC", [0xd0, 0xb7]])) == "ABCﾐｷ"
}

test "an accented name isn't read as katakana, though its bytes could be" {
  text = each("Yūko", "Ryū", "Ūno", "émile", "Tomáš Müller")
  expect decode(text.bytes) == text
}

type Choice = Int where 0 <= it <= 2
type Entered { name: Choice, amount: Amount, day: Day, follows_empty_row: Bool }
type Amount = Int where 1 <= it <= 1_000_000_000
type Day = Int where 1 <= it <= 28

const typed_names: List<Text> = ["ｶ)ﾊﾟﾝﾔ", "はんや", "ﾊﾞﾝ,\"ﾔ\"\nｱｲ"]

fn quoted(cell: Str) -> Text { "\"{cell.replace("\"", "\"\"")}\"" }

test "each row keeps its own number, name, amount and dates" (entered: List<Entered>) {
  var payment_file = "amount,payer,date\n", booking_file = copy booking_header
  var payments = List<Payment>(), bookings = List<Booking>(), row = 1
  for each in entered {
    if each.follows_empty_row {
      payment_file.add(",,\n")
      booking_file.add("\r\n")
      row += 1
    }

    row += 1
    typed = typed_names[each.name]
    day = each.day
    payment_file.add("{quoted(each.amount.with_commas())},{quoted(typed)},2027/1/{day}\n")
    payments.push(samples.payment(row, typed, each.amount, day))
    booking_file.add("{row},{quoted(typed)},{each.amount},2027/1/{day},2027/1/29,2027/1/30\n")
    bookings.push(Booking {
      ..samples.booking("{row}", typed, each.amount, booked: day, due: 29),
      check_in: samples.january(30),
    })
  }

  expect read_payments(payment_file) == payments
  expect read_bookings(booking_file) == bookings
}

test "a row with any cell filled in is refused, and never skipped" {
  row = each("2027-01-05,,", ",ﾓﾘ,", ",,100")
  expect read_payments("date,payer,amount\n{row}\n") fails BadRow { row: 2, .. }
}

test "a payment with no name is kept" {
  expect read_payments("date,payer,amount\n2027-01-05,,100\n").map(each => each.amount) == [100]
}

test "two stray quotes don't hide the payment between them" {
  file = each(
    "date,payer,amount\n2027-01-05,\"ﾓﾘ,100\n2027-01-06,ﾊﾗ\",200\n",
    "date,payer,amount,memo\n2027-01-05,ﾓﾘ,100,\"\n2027-01-06,ﾊﾗ,200,\"\n",
  )
  expect read_payments(file) fails BadRow { row: 2, .. }
}

const memo_file: List<List<Text>> = [
  ["note", "date", "payer", "amount", "memo"],
  ["", "2027-01-05", "ﾓﾘ", "1", ""],
  ["a", "2027/1/6", "ﾊﾗ", "20", "b"],
  ["", " 2027-01-07", "", "300", "c"],
]

test "wherever two quotes stray, every yen is read or the file is refused" {
  line_end = each("\n", "\r\n")
  for opens in 0..20 {
    for closes in opens..20 {
      var rows = copy memo_file
      rows[opens / 5][opens % 5].insert(0, "\"")
      rows[closes / 5][closes % 5].add("\"")
      payments = read_payments(rows.map(row => row.join(",") + line_end).join("")) catch _ {
        expect opens != closes
        continue
      }

      expect payments.map(payment => payment.amount) == [1, 20, 300]
    }
  }
}

test "a memo may have several lines, with dates and commas" {
  memo = each("a\nb", "rang on\n2027-01-04", "1,000, 2,000, 3,000\n4,000, 5,000, 6,000", "\n\n")
  var rows = copy memo_file
  rows[each(0..4)][each(0, 4)] = quoted(memo)
  expect read_payments(file_of(rows)).map(payment => payment.amount) == [1, 20, 300]
}

test "two memo columns may have the same name" {
  expect read_payments("date,memo,payer,amount,memo\n2027-01-05,a,ﾓﾘ,100,b\n").size == 1
}

// Adds a column to a file, before the column at `at`.
fn add_column(edit rows: List<List<Text>>, at: Int, name: Str) {
  for number, edit row in rows {
    row.insert(at, if number == 0 { name } else { "7" })
  }
}

fn file_of(rows: [List<Text>]) -> Text { rows.map(row => row.join(",")).join("\n") }

test "other columns change nothing, whatever their names and places" {
  var rows = copy memo_file
  add_column(edit rows, each(0..=5), each("", "memo", "Amount", "id"))
  add_column(edit rows, each(0, 3, 6), each("", "memo", "id"))
  expect read_payments(file_of(rows)) == read_payments(file_of(memo_file))
}

test "a column that's read may not be repeated" {
  var rows = copy memo_file
  add_column(edit rows, each(0..=5), each("date", "payer", "amount"))
  expect read_payments(file_of(rows)) fails csv.ParseError { line: 1, kind: :duplicate_column }
}

const decision_header = "date,payer,amount,action,bookings\n"

// Returns the rows of the payments that are decided.
fn decided_rows(rows: Str, payments: [Payment]) -> List<Int> {
  read_decisions("{decision_header}{rows}", payments, [])
    .filter(payment => payment.is_decided())
    .map(payment => payment.row)
}

test "a decision names a payment by its date, its amount and its payer's exact text" {
  paid = [
    samples.payment(2, "ﾓﾘ ｱｲ", 1000, day: 11),
    samples.payment(3, "ﾓﾘ ｱｲ", 1001),
    samples.payment(4, each("モリ アイ", "ﾓﾘｱｲ", "ﾓﾘ  ｱｲ"), 1000),
    samples.payment(5, each("ﾓﾘ ｱｲ", "ﾓﾘ ｱｲ\u{3000}"), 1000),
  ]
  row = each("2027-01-10,ﾓﾘ ｱｲ,1000,aside,", "2027/1/10, \u{3000}ﾓﾘ ｱｲ ,\"1,000\", aside ,\u{3000}")
  expect decided_rows(row, paid) == [5]
  expect decided_rows(row, paid[..3]) fails BadRow { row: 2, .. }
}

test "like payments are decided one each, the earliest first, until none is left" {
  payer = each("ﾓﾘ", "")
  paid = [2, 3, 4].map(row => samples.payment(row, payer, 100))
  row = "2027-01-10,{payer},100,aside,\n"
  expect decided_rows("", paid) == []
  expect decided_rows(row, paid) == [2]
  expect decided_rows(row.repeat(2), paid) == [2, 3]
  expect decided_rows(row.repeat(4), paid) fails BadRow { row: 5, .. }
}

// Each cell is the `bookings` of one row, which applies one payment.
fn applied_to(cells: [Str]) -> List<Text> {
  rooms = ["A", "B", "C", "A B", "C\u{3000}"].map(id => samples.booking(id, "はら", 100))
  rows = cells.map(cell => "2027-01-10,ﾓﾘ,100,apply,{cell}\n").join("")
  read_decisions(decision_header + rows, cells.map(_ => samples.payment(2, "ﾓﾘ", 100)), rooms)
    .map(payment => if payment.destination is :assigned(ids) { ids.join("|") } else { "" })
}

test "ids are joined by +, in any order and with any spaces around them" {
  expect applied_to(["B+A", " A + B ", "B\u{3000}+\u{3000}A"]) == ["A|B", "A|B", "A|B"]
  expect applied_to(["A B", "C", "C\u{3000}"]) == ["A B", "C", "C\u{3000}"]
}

test "an id that's unknown, empty or repeated is refused" {
  (cell, expected) = each(
    ("", "bookings can't be empty for apply"),
    ("A+D", "no booking has the id D"),
    ("a", "no booking has the id a"),
    ("+", "bookings has an empty id"),
    ("A+", "bookings has an empty id"),
    ("A+ +B", "bookings has an empty id"),
    ("A+B+ A", "bookings has A twice"),
  )
  expect applied_to([cell]) fails BadRow { row: 2, problem } and problem == expected
}

test "rows that share a booking have to name the same bookings" {
  (first, last) = each(("A", "A+B"), ("A+B", "A"), ("A+B", "B"), ("A+C", "B+C"), ("B+C", "A+B+C"))
  expect applied_to([first, "A B", last]) fails BadRow { row: 4, .. }
}

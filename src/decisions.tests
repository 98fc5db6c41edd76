import ./samples
import ./sheet { BadRow }

const decision_header = "date,payer,amount,action,bookings\n"

// Returns the rows of the payments that are decided.
fn decided_rows(rows: Str, payments: [Payment]) -> List<Int> {
  follow("{decision_header}{rows}", payments, [])
    .filter(payment => payment.is_decided())
    .map(payment => payment.row)
}

test "a decision names a payment by its date, its amount and its payer's exact text" {
  paid = [
    samples.payment(2, "ﾓﾘ ｱｲ", 1000, day: 11),
    samples.payment(3, "ﾓﾘ ｱｲ", 1001),
    samples.payment(4, each("モリ アイ", "ﾓﾘｱｲ", "ﾓﾘ  ｱｲ"), 1000),
    samples.payment(5, each("ﾓﾘ ｱｲ", "ﾓﾘ ｱｲ\u{3000}"), 1000),
  ]
  row = each("2027-01-10,ﾓﾘ ｱｲ,1000,aside,", "2027/1/10, \u{3000}ﾓﾘ ｱｲ ,\"1,000\", aside ,\u{3000}")
  expect decided_rows(row, paid) == [5]
  expect decided_rows(row, paid[..3]) fails BadRow { row: 2, .. }
}

test "like payments are decided one each, the earliest first, until none is left" {
  payer = each("ﾓﾘ", "")
  paid = [2, 3, 4].map(row => samples.payment(row, payer, 100))
  row = "2027-01-10,{payer},100,aside,\n"
  expect decided_rows("", paid) == []
  expect decided_rows(row, paid) == [2]
  expect decided_rows(row.repeat(2), paid) == [2, 3]
  expect decided_rows(row.repeat(4), paid) fails BadRow { row: 5, .. }
}

// Each cell is the `bookings` of one row, which applies one payment.
fn applied_to(cells: [Str]) -> List<Text> {
  rooms = ["A", "B", "C", "A B", "C\u{3000}"].map(id => samples.booking(id, "はら", 100))
  rows = cells.map(cell => "2027-01-10,ﾓﾘ,100,apply,{cell}\n").join("")
  follow(decision_header + rows, cells.map(_ => samples.payment(2, "ﾓﾘ", 100)), rooms)
    .map(payment => if payment.destination is :assigned(ids) { ids.join("|") } else { "" })
}

test "ids are joined by +, in any order and with any spaces around them" {
  expect applied_to(["B+A", " A + B ", "B\u{3000}+\u{3000}A"]) == ["A|B", "A|B", "A|B"]
  expect applied_to(["A B", "C", "C\u{3000}"]) == ["A B", "C", "C\u{3000}"]
}

test "an id that's unknown, empty or repeated is refused" {
  (cell, expected) = each(
    ("", "bookings can't be empty for apply"),
    ("A+D", "no booking has the id D"),
    ("a", "no booking has the id a"),
    ("+", "bookings has an empty id"),
    ("A+", "bookings has an empty id"),
    ("A+ +B", "bookings has an empty id"),
    ("A+B+ A", "bookings has A twice"),
  )
  expect applied_to([cell]) fails BadRow { row: 2, problem } and problem == expected
}

test "rows that share a booking have to name the same bookings" {
  (first, last) = each(("A", "A+B"), ("A+B", "A"), ("A+B", "B"), ("A+C", "B+C"), ("B+C", "A+B+C"))
  expect applied_to([first, "A B", last]) fails BadRow { row: 4, .. }
}

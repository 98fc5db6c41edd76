// Reads the payments and the bookings from the rows of their files.
import ./names
import ./records { Booking, Payment }
import ./sheet { Row }

spec fn is_read_from(payment: Payment, row: Row) -> Bool {
  payment.row == row.number and sheet.parse_yen(row.text("amount")) == payment.amount
}

pub fn read_payments(text: Str) -> List<Payment> {
  // Each row gives one payment of its own amount, even if another row is just like it.
  claim if succeeds {
    any sheet.read_rows(source, _) returned found {
      source == text
        and result.size == found.size
        and every at, payment in result { is_read_from(payment, found[at]) }
    }
  }

  rows = sheet.read_rows(text, ["date", "payer", "amount"])
  payers = names.read_all(rows.map(row => copy row.text("payer")))
  var payments = List<Payment>(), total = 0
  for at, row in rows {
    invariant payments.size == at
      and every done, payment in payments { is_read_from(payment, rows[done]) }

    payments.push(Payment {
      row: row.number,
      date: row.date("date"),
      payer: row.text("payer"),
      name: payers[at],
      amount: row.yen("amount", edit total),
    })
  }

  payments
}

pub fn read_bookings(text: Str) -> List<Booking> {
  claim if succeeds {
    any sheet.read_rows(source, _) returned found {
      source == text
        and result.size == found.size
        and every at, booking in result { booking.id == found[at].text("id") }
    }
  }

  claim if succeeds { records.has_distinct_ids(result) }

  rows = sheet.read_rows(text, ["id", "reading", "deposit", "booked_on", "due_on", "check_in"])
  guests = names.read_all(rows.map(row => copy row.text("reading")))
  var bookings = List<Booking>(), ids = Set<Text>(), total = 0
  for at, row in rows {
    invariant bookings.size == at
      and every done, earlier in bookings { earlier.id == rows[done].text("id") }
    invariant records.has_distinct_ids(bookings)
      and every earlier in bookings { ids.has(earlier.id) }

    booking = Booking {
      id: row.text("id"),
      reading: row.text("reading"),
      name: guests[at],
      deposit: row.yen("deposit", edit total),
      booked_on: row.date("booked_on"),
      due_on: row.date("due_on"),
      check_in: row.date("check_in"),
    }

    if booking.id.is_empty() { fail row.refusal("id is empty") }
    if ids.has(booking.id) { fail row.refusal("an earlier row has the same id") }
    if not booking.is_payable_on(booking.due_on) {
      fail row.refusal("due_on has to be from booked_on to check_in")
    }

    ids.add(booking.id)
    bookings.push(booking)
  }

  bookings
}

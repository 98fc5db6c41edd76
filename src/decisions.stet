// Reads what the staff have decided, and works out which payment each decision means.
import time { Date }
import unicode
import ./records { Booking, Destination, Payment, Yen }
import ./sheet { Row }

// Row numbers change between statements, so this is how the staff name a payment.
type PaymentKey { date: Date, payer: Text, amount: Yen }

// A bank may pad a name with wide spaces, which the staff can't see.
fn PaymentKey.new(date: Date, payer: Str, amount: Yen) -> PaymentKey {
  PaymentKey { date, payer: unicode.trim(payer), amount }
}

spec fn is_index(places: Map<PaymentKey, List<Int>>, payments: [Payment]) -> Bool {
  every key, listed in places, at in listed {
    payments.get(at) is some(payment)
      and key.date == payment.date
      and key.amount == payment.amount
      and key.payer == unicode.trim(payment.payer)
  }
}

// Returns where each key's payments are, with the earliest row last.
fn index_payments(payments: [Payment]) -> Map<PaymentKey, List<Int>> {
  claim is_index(result, payments)

  var places = Map<PaymentKey, List<Int>>()
  for at, payment in reverse payments {
    invariant is_index(places, payments)

    places.get_or_insert(PaymentKey(payment.date, payment.payer, payment.amount), []).push(at)
  }

  places
}

// Reads "B2 + B1" as B1 and B2.
fn read_ids(row: Row, known: Set<Text>) -> List<Text> {
  var ids = Set<Text>()
  for part in row.text("bookings").split('+') {
    // A booking's own id may end in a wide space.
    id = if known.has(part.trim()) { part.trim() } else { unicode.trim(part) }
    if id.is_empty() { fail row.refusal("bookings has an empty id") }
    if not known.has(id) { fail row.refusal("no booking has the id {id}") }
    if ids.has(id) { fail row.refusal("bookings has {id} twice") }
    ids.add(id)
  }

  ids.keys().sorted()
}

fn read_destination(row: Row, known: Set<Text>) -> Destination {
  has_bookings = not unicode.trim(row.text("bookings")).is_empty()
  match row.text("action") {
    "aside" if has_bookings => fail row.refusal("bookings has to be empty for aside")
    "aside" => :aside
    "apply" if has_bookings => :assigned(read_ids(row, known))
    "apply" => fail row.refusal("bookings can't be empty for apply")
    else => fail row.refusal("action has to be apply or aside")
  }
}

spec fn is_decided_by(payment: Payment, row: Row) -> Bool {
  payment.is_decided()
    and sheet.parse_date(row.text("date")) == payment.date
    and sheet.parse_yen(row.text("amount")) == payment.amount
    and unicode.trim(row.text("payer")) == unicode.trim(payment.payer)
    and row.text("action") == if payment.destination is :aside { "aside" } else { "apply" }
}

// Whether all that's changed is the decisions of payments that the rows name.
spec fn follows_rows(decided: [Payment], payments: [Payment], rows: [Row]) -> Bool {
  decided.size == payments.size and every at, payment in decided {
    payment == payments[at]
      or (payment == Payment { ..payments[at], destination: payment.destination }
        and any row in rows { is_decided_by(payment, row) })
  }
}

// Returns the payments, each with its decision if a row names it.
pub fn follow(text: Str, payments: [Payment], bookings: [Booking]) -> List<Payment> {
  claim if succeeds {
    any sheet.read_rows(source, _) returned found {
      source == text and follows_rows(result, payments, found)
    }
  }

  rows = sheet.read_rows(text, ["date", "payer", "amount", "action", "bookings"])
  known = Set.of(bookings.map(booking => booking.id))
  var decided = payments.list(), unnamed = index_payments(payments), total = 0
  var named_ids = Set<Text>(), named_together = Set<List<Text>>()
  for row in rows {
    invariant is_index(unnamed, payments) and follows_rows(decided, payments, rows)

    key = PaymentKey(row.date("date"), row.text("payer"), row.yen("amount", edit total))
    destination = read_destination(row, known)
    if destination is :assigned(ids) and not named_together.has(ids) {
      if ids.first_where(id => named_ids.has(id)) is some(id) {
        fail row.refusal("an earlier row names {id} too, but not the same bookings")
      }

      named_ids.extend(ids)
      named_together.add(ids)
    }

    at = unnamed.get_or_insert(key, []).pop()
      else fail row.refusal("no payment with this date, payer and amount is left to decide")
    decided[at].destination = destination
  }

  decided
}

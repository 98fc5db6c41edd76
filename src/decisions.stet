// Groups what the staff have decided, and leaves the rest to the search.
import ./records { Booking, Payment, Yen }
import ./search { Grouping }

// Returns the bookings that can take a payment with no decision, each with what it still owes as
// its deposit.
fn open_bookings(payments: [Payment], bookings: [Booking]) -> List<Booking> {
  var given = Map<Text, Int>(), named_with_others = Set<Text>()
  for payment in payments {
    ids = payment.named_ids()
    if ids is [id] {
      given.get_or_insert(id, 0) += payment.amount
    } else {
      named_with_others.extend(ids)
    }
  }

  bookings.filter_map(booking => {
    if named_with_others.has(booking.id) { return none }
    owed = try Yen.of(booking.deposit - (given.get(booking.id) else 0))
    Booking { ..booking, deposit: owed }
  })
}

pub fn group(payments: [Payment], bookings: [Booking]) -> Grouping {
  open = open_bookings(payments, bookings)
  found = search.group(records.undecided(payments), open)

  var doubts = found.doubts, of_ids = Map<Text, Int>()
  for at, booking in open { of_ids[booking.id] = found.of_bookings[at] }

  var of_payments = List<Int>(), searched = 0
  for payment in payments {
    ids = payment.named_ids()
    if payment.decision is none {
      of_payments.push(found.of_payments[searched])
      searched += 1
    } else if ids.first() is some(id) and of_ids.get(id) is some(joined) {
      of_payments.push(joined)
    } else {
      // It's set aside, or is the first payment for bookings that take only what the staff gave.
      for id in ids { of_ids[id] = doubts.size }
      of_payments.push(doubts.size)
      doubts.push(none)
    }
  }

  of_bookings = bookings.map(booking => of_ids.get(booking.id) else panic("it's open or named"))
  Grouping { doubts, of_payments, of_bookings }
}

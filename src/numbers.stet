// Reads the booking's number that a guest puts before their name, as in 1023 ｻﾄｳ ﾀﾛｳ.
import unicode
import ./earmarks
import ./names
import ./records { Booking, Payment }

// Python's normalizing isn't used for this, since it also makes digits of ① and ².
fn is_digit(c: Char) -> Bool { c is '0'..='9' | '０'..='９' }

// Splits a payer into all of its leading digits, made narrow, and the rest.
fn split(payer: Str) -> (Text, Str)? {
  (digits, rest) = unicode.split_prefix_where(unicode.trim(payer), is_digit)
  if digits.is_empty() { return none }
  (unicode.nfkd(digits), rest)
}

// A payment, by its place, that begins with the id of a booking that can take more.
type Candidate { at: Int, booking: read Booking, name: Str }

spec fn begins_with_id(payment: Payment, booking: Booking) -> Bool {
  split(payment.payer) is some((number, _)) and number == booking.id
}

// Whether a payment has only gained a number that can be used, and the name that goes with it.
spec fn is_numbered(now: Payment, was: Payment, payments: [Payment], bookings: [Booking]) -> Bool {
  was.destination is :loose
    and now == Payment { ..was, name: now.name, destination: now.destination }
    and any booking in bookings {
      now.destination == :numbered(booking.id)
        and begins_with_id(was, booking)
        and earmarks.can_take_more(booking, payments)
        and now.fits(booking)
    }
}

spec fn only_numbers(followed: [Payment], payments: [Payment], bookings: [Booking]) -> Bool {
  followed.size == payments.size and every at, payment in followed {
    payment == payments[at] or is_numbered(payment, payments[at], payments, bookings)
  }
}

// Returns the payments, each with its number if that can be used. The decisions have to come first.
pub fn follow(payments: [Payment], bookings: [Booking]) -> List<Payment> {
  proved require records.has_distinct_ids(bookings)
  claim only_numbers(result, payments, bookings)

  // A number never undoes what the staff decided, or changes a run that has no numbered slips.
  claim every at, payment in payments {
    if payment.is_decided() or not any booking in bookings { begins_with_id(payment, booking) } {
      result[at] == payment
    }
  }

  // Nor does it take a payment away from any booking that the whole payer fits.
  claim every at, payment in payments, booking in bookings {
    if payment.fits(booking) { result[at] == payment }
  }

  bills = earmarks.list_bills(payments, bookings)
  by_id: Map<Text, read Booking> = Map.of(bills, bill => (bill.booking.id, bill.booking))
  by_name = bookings.group_by(booking => booking.name.sounds)
  var candidates = List<Candidate>()
  for at, payment in payments {
    invariant every candidate in candidates {
      payments.get(candidate.at) is some(paid)
        and paid.destination is :loose
        and begins_with_id(paid, candidate.booking)
        and bookings.has(candidate.booking)
        and earmarks.can_take_more(candidate.booking, payments)
        and every booking in bookings { not paid.fits(booking) }
    }

    if payment.destination is :loose
        and split(payment.payer) is some((number, name))
        and by_id.get(number) is some(booking) {
      // The digits may begin a guest's own name, as in 7ｲﾚﾌﾞﾝ.
      is_a_name = by_name.get(payment.name.sounds) is some(namesakes)
        and namesakes.any(namesake => payment.fits(namesake))
      if not is_a_name { candidates.push(Candidate { at, booking, name }) }
    }
  }

  guests = names.read_all(candidates.map(candidate => copy candidate.name))
  var followed = payments.list()
  for place, candidate in candidates {
    numbered = Payment {
      ..payments[candidate.at],
      name: guests[place],
      destination: :numbered(candidate.booking.id),
    }

    // A number that's mistyped may well be another guest's.
    if numbered.fits(candidate.booking) { followed[candidate.at] = numbered }
  }

  followed
}

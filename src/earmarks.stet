// Groups the payments that the staff or a number earmarked, and leaves the rest to the search.
part proofs/earmarks

import ./company
import ./records { Booking, Payment, earmarked_for, has_distinct_ids }
import ./search { Bill, Grouping }

pub spec fn is_assigned_with_others(id: Str, payments: [Payment]) -> Bool {
  any payment in payments {
    payment.destination is :assigned(ids) and ids.size != 1 and ids.has(id)
  }
}

// Whether a booking can still take a loose payment.
pub spec fn can_take_more(booking: Booking, payments: [Payment]) -> Bool {
  not is_assigned_with_others(booking.id, payments)
    and earmarked_for(booking.id, payments) < booking.deposit
}

spec fn has_slip_from(form: company.Form, id: Str, payments: [Payment]) -> Bool {
  any payment in payments {
    payment.destination is :numbered(number) and number == id and payment.name.form == form
  }
}

// Whether a loose payment is just what a booking still owes, on time and under the very same name,
// with at most one company among it and the booking's numbered slips.
pub spec fn pays_the_rest(payment: Payment, booking: Booking, payments: [Payment]) -> Bool {
  payment.destination is :loose
    and not is_assigned_with_others(booking.id, payments)
    and payment.amount == booking.deposit - earmarked_for(booking.id, payments)
    and search.fits_best(payment, booking)
    and every one: company.Form, other: company.Form {
      if has_slip_from(one, booking.id, payments)
          and (has_slip_from(other, booking.id, payments) or payment.name.form == other) {
        one == other
      }
    }
}

// Whether a payment pays the rest of a booking, and one of them has another such match too.
pub spec fn is_contested(
  payment: Payment,
  booking: Booking,
  payments: [Payment],
  bookings: [Booking],
) -> Bool {
  pays_the_rest(payment, booking, payments)
    and ((any other in bookings { other != booking and pays_the_rest(payment, other, payments) })
      or (any other in payments { other != payment and pays_the_rest(other, booking, payments) }))
}

fn forms_by_number(payments: [Payment]) -> Map<Text, List<company.Form>> {
  claim lists_forms(result, payments)

  var forms = Map<Text, List<company.Form>>()
  for at, payment in payments {
    invariant lists_forms(forms, payments[..at])

    if payment.destination is :numbered(id) and payment.name.form is some(form) {
      forms.get_or_insert(id, []).push_unique(form)
    }
  }

  forms
}

// Returns a bill for each booking that can take a loose payment.
pub fn list_bills(payments: [Payment], bookings: [Booking]) -> List<Bill> {
  proved require has_distinct_ids(bookings)
  claim are_all_billed(result, payments, bookings)
  claim every bill in result { is_rightly_billed(bill, payments, bookings) }

  var earmarked = Map<Text, Int>(), assigned_with_others = Set<Text>()
  for at, payment in payments {
    invariant every id: Text {
      (earmarked.get(id) else 0) == earmarked_for(id, payments[..at])
    }

    invariant every id: Text {
      assigned_with_others.has(id) == is_assigned_with_others(id, payments[..at])
    }

    if payment.sole_id() is some(id) {
      earmarked.get_or_insert(id, 0) += payment.amount
    } else if payment.destination is :assigned(ids) {
      assigned_with_others.extend(ids)
    }
  }

  forms = forms_by_number(payments)
  var bills = List<Bill>()
  for at, booking in bookings {
    invariant are_all_billed(bills, payments, bookings[..at])
    invariant every bill in bills { is_rightly_billed(bill, payments, bookings) }

    owed = booking.deposit - (earmarked.get(booking.id) else 0)
    if owed > 0 and not assigned_with_others.has(booking.id) {
      bills.push(Bill { booking, owed, slip_forms: forms.get(booking.id) else [] })
    }
  }

  bills
}

fn earmarked_ids(payment: Payment) -> List<Text> {
  match payment.destination {
    :numbered(id) => [id]
    :assigned(ids) => ids
    :loose | :aside => []
  }
}

pub fn group(payments: [Payment], bookings: [Booking]) -> Grouping {
  proved require has_distinct_ids(bookings)

  claim result.of_payments.size == payments.size and result.of_bookings.size == bookings.size

  // The search's doubts are passed on.
  claim search.group(records.loose(payments), list_bills(payments, bookings)).doubts
    .is_prefix_of(result.doubts)

  // The decisions hide no tie among the rest, and a part payment goes wherever its booking does.
  claim every paid, payment in payments, booked, booking in bookings {
    if is_contested(payment, booking, payments, bookings) {
      result.of_payments[paid] == result.of_bookings[booked]
        and result.doubts.get(result.of_payments[paid]) is some(some(_))
    }
  }

  claim every paid, payment in payments, booked, booking in bookings {
    if can_take_more(booking, payments) and payment.sole_id() == booking.id {
      result.of_payments[paid] == result.of_bookings[booked]
    }
  }

  bills = list_bills(payments, bookings)
  loose = records.loose(payments)
  found = search.group(loose, bills)

  var doubts = copy found.doubts, of_ids = Map<Text, Int>()
  for at, bill in bills {
    invariant every done in 0..at {
      of_ids.get(bills[done].booking.id) == found.of_bookings[done]
    }

    of_ids[bill.booking.id] = found.of_bookings[at]
  }

  var of_payments = List<Int>(), searched = 0
  for at, payment in payments {
    invariant of_payments.size == at and found.doubts.is_prefix_of(doubts)
    invariant searched == payments[..at].filter(each => each.destination is :loose).size
    invariant every place, bill in bills { of_ids.get(bill.booking.id) == found.of_bookings[place] }
    invariant every done in 0..at {
      if payments[done].destination is :loose {
        any place, each in loose {
          each == payments[done] and found.of_payments.get(place) == of_payments[done]
        }
      }
    }

    invariant every done in 0..at, place, bill in bills {
      if payments[done].sole_id() == bill.booking.id {
        of_payments[done] == found.of_bookings[place]
      }
    }

    ids = earmarked_ids(payment)
    if payment.destination is :loose {
      proof next_loose(payments, at)
      of_payments.push(found.of_payments[searched])
      searched += 1
    } else if ids.first() is some(id) and of_ids.get(id) is some(joined) {
      of_payments.push(joined)
    } else {
      // It's set aside, or is the first payment for bookings that take no loose one.
      for id in ids { of_ids[id] = doubts.size }
      of_payments.push(doubts.size)
      doubts.push(none)
    }
  }

  proof ties_are_searched(payments, bookings, loose, bills)
  prove every paid, payment in payments, booking in bookings {
    if is_contested(payment, booking, payments, bookings) {
      of_ids.get(booking.id) == of_payments[paid]
        and found.doubts.get(of_payments[paid]) is some(some(_))
    }
  } by {
    prove can_take_more(booking, payments)
    prove any bill in bills { is_bill_for(bill, booking, payments) }
  }

  of_bookings =
    bookings.map(booking => of_ids.get(booking.id) else panic("it's billed or earmarked"))
  Grouping { doubts, of_payments, of_bookings }
}

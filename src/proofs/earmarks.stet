// Why a tie for what the earmarks leave owing is one that the search sees.
part of earmarks

// Whether the search is shown a booking as it is, but for its deposit, which is what's still owed,
// and the forms of its numbered slips.
spec fn stands_for(shown: Booking, booking: Booking, payments: [Payment]) -> Bool {
  shown == Booking { ..booking, deposit: shown.deposit, slip_forms: shown.slip_forms }
    and shown.deposit == booking.deposit - earmarked_for(booking.id, payments)
    and every form: company.Form {
      shown.slip_forms.has(form) == has_slip_from(form, booking.id, payments)
    }
}

spec fn lists_forms(forms: Map<Text, List<company.Form>>, payments: [Payment]) -> Bool {
  every id: Text, form: company.Form {
    (forms.get(id) is some(listed) and listed.has(form)) == has_slip_from(form, id, payments)
  }
}

spec fn lists_open(open: [Booking], payments: [Payment], bookings: [Booking]) -> Bool {
  has_distinct_ids(open)
    and (every shown in open {
      not is_assigned_with_others(shown.id, payments)
        and any booking in bookings { booking.id == shown.id }
    })
    and every booking in bookings {
      if can_take_more(booking, payments) {
        any shown in open { stands_for(shown, booking, payments) }
      }
    }
}

proof fn ties_are_searched(
  payments: [Payment],
  bookings: [Booking],
  loose: [Payment],
  open: [Booking],
) {
  require has_distinct_ids(bookings), lists_open(open, payments, bookings)
  require every payment in payments {
    if payment.destination is :loose { loose.has(payment) }
  }

  claim every paid, payment in loose, place, shown in open, booking in bookings {
    if stands_for(shown, booking, payments) and is_contested(payment, booking, payments, bookings) {
      search.is_contested(paid, place, loose, open)
    }
  }
}

proof fn next_loose(payments: [Payment], at: Int) {
  require 0 <= at < payments.size, payments[at].destination is :loose
  claim payments
      .filter(each => each.destination is :loose)
      .get(payments[..at].filter(each => each.destination is :loose).size)
    == payments[at]
}

// Why a tie for what the earmarks leave owing is one that the search sees.
part of earmarks

spec fn is_bill_for(bill: Bill, booking: Booking, payments: [Payment]) -> Bool {
  bill.booking == booking
    and bill.owed == booking.deposit - earmarked_for(booking.id, payments)
    and every form: company.Form {
      bill.slip_forms.has(form) == has_slip_from(form, booking.id, payments)
    }
}

spec fn is_rightly_billed(bill: Bill, payments: [Payment], bookings: [Booking]) -> Bool {
  any booking in bookings {
    can_take_more(booking, payments) and is_bill_for(bill, booking, payments)
  }
}

spec fn lists_forms(forms: Map<Text, List<company.Form>>, payments: [Payment]) -> Bool {
  every id: Text, form: company.Form {
    (forms.get(id) is some(listed) and listed.has(form)) == has_slip_from(form, id, payments)
  }
}

// Whether each booking that can take more has one bill.
spec fn are_all_billed(bills: [Bill], payments: [Payment], bookings: [Booking]) -> Bool {
  (every later in 0..bills.size, earlier in 0..later {
    bills[earlier].booking.id != bills[later].booking.id
  })
    and (every bill in bills {
      not is_assigned_with_others(bill.booking.id, payments)
        and any booking in bookings { booking.id == bill.booking.id }
    })
    and every booking in bookings {
      if can_take_more(booking, payments) {
        any bill in bills { is_bill_for(bill, booking, payments) }
      }
    }
}

proof fn ties_are_searched(
  payments: [Payment],
  bookings: [Booking],
  loose: [Payment],
  bills: [Bill],
) {
  require has_distinct_ids(bookings), are_all_billed(bills, payments, bookings)
  require every payment in payments {
    if payment.destination is :loose { loose.has(payment) }
  }

  claim every paid, payment in loose, place, bill in bills, booking in bookings {
    if is_bill_for(bill, booking, payments) and is_contested(payment, booking, payments, bookings) {
      search.is_contested(paid, place, loose, bills)
    }
  }
}

proof fn next_loose(payments: [Payment], at: Int) {
  require 0 <= at < payments.size, payments[at].destination is :loose
  claim payments
      .filter(each => each.destination is :loose)
      .get(payments[..at].filter(each => each.destination is :loose).size)
    == payments[at]
}

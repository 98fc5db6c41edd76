// Why a crowd that settles holds no tie.
part of ledger

// Whether one group has every payment that's earmarked for a booking by itself.
spec fn are_all_in(group: Int, id: Str, payments: [Payment], of_payments: [Int]) -> Bool {
  every at, payment in payments {
    if payment.sole_id() == id { of_payments.get(at) == group }
  }
}

spec fn owed(booking: Booking, payments: [Payment]) -> Int {
  booking.deposit - earmarked_for(booking.id, payments)
}

spec fn is_the_rest(payment: Payment, booking: Booking, case: Case) -> Bool {
  payment.destination is :loose and payment.amount == owed(booking, case.payments)
}

spec fn leaves_rivals(case: Case) -> Bool {
  (every payment in case.payments, one in case.bookings, other in case.bookings {
    if one != other and is_the_rest(payment, one, case) { case.verdict is not :settled | :short }
  })
    and (every booking in case.bookings, one in case.payments, other in case.payments {
      if one != other and is_the_rest(one, booking, case) and is_the_rest(other, booking, case) {
        case.verdict is not :settled | :short
      }
    })
}

spec fn loose_yen(payments: [Payment]) -> Int {
  payments.filter(payment => payment.destination is :loose).sum(payment => payment.amount)
}

// Each payment that isn't loose is counted for its booking.
proof fn parts_cover_whole(bookings: [Booking], payments: [Payment]) {
  require every payment in payments {
    payment.destination is :loose or any booking in bookings { payment.sole_id() == booking.id }
  }

  claim payments.sum(payment => payment.amount)
    <= loose_yen(payments) + bookings.sum(booking => earmarked_for(booking.id, payments))

  if payments.size > 0 {
    before = payments[..payments.size - 1]
    last = payments[payments.size - 1]
    parts_cover_whole(bookings, before)

    prove bookings.sum(booking => earmarked_for(booking.id, payments))
      == bookings.sum(booking => earmarked_for(booking.id, before))
        + bookings.sum(booking => earmarked_for(booking.id, [last]))
    prove every booking in bookings { earmarked_for(booking.id, [last]) >= 0 }
    prove last.destination is :loose
      or bookings.sum(booking => earmarked_for(booking.id, [last])) >= last.amount
  }
}

proof fn one_payment_is_more(case: Case, payment: Payment, one: Booking, other: Booking) {
  require case.verdict is :settled,
    case.payments.filter(each => each.destination is :loose).size == 1
  require case.payments.has(payment), payment.destination is :loose
  require case.bookings.has(one), case.bookings.has(other), one != other
  claim payment.amount > owed(one, case.payments)

  parts_cover_whole(case.bookings, case.payments)
  prove loose_yen(case.payments) == payment.amount
  prove case.bookings.sum(booking => owed(booking, case.payments)) <= payment.amount
  prove case.bookings.sum(booking => owed(booking, case.payments))
    >= owed(one, case.payments) + owed(other, case.payments)
}

proof fn crowd_leaves_rivals(case: Case) {
  require case.heeds(:crowd)
  claim leaves_rivals(case)

  prove every payment in case.payments, one in case.bookings, other in case.bookings {
    if case.verdict is :settled and one != other and payment.destination is :loose {
      payment.amount > owed(one, case.payments)
    }
  } by {
    one_payment_is_more(case, payment, one, other)
  }

  prove every booking in case.bookings, one in case.payments, other in case.payments {
    if case.verdict is :settled
        and one != other
        and one.destination is :loose
        and other.destination is :loose {
      one.amount < owed(booking, case.payments)
    }
  }
}

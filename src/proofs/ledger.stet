// Why a crowd that settles holds no tie.
part of ledger

// Whether one group has every payment that the staff gave to a booking by itself.
spec fn are_all_in(group: Int, id: Str, payments: [Payment], of_payments: [Int]) -> Bool {
  every at, payment in payments {
    if payment.named_ids() is [only] and only == id { of_payments.get(at) == group }
  }
}

spec fn owed(booking: Booking, payments: [Payment]) -> Int {
  booking.deposit - given_to(booking.id, payments)
}

spec fn is_the_rest(payment: Payment, booking: Booking, case: Case) -> Bool {
  payment.decision is none and payment.amount == owed(booking, case.payments)
}

spec fn leaves_rivals(case: Case) -> Bool {
  (every payment in case.payments, one in case.bookings, other in case.bookings {
    if one != other and is_the_rest(payment, one, case) { case.verdict is not :settled | :short }
  })
    and (every booking in case.bookings, one in case.payments, other in case.payments {
      if one != other and is_the_rest(one, booking, case) and is_the_rest(other, booking, case) {
        case.verdict is not :settled | :short
      }
    })
}

spec fn undecided_yen(payments: [Payment]) -> Int {
  payments.filter(payment => payment.decision is none).sum(payment => payment.amount)
}

// Each decided payment is counted for its booking.
proof fn parts_cover_whole(bookings: [Booking], payments: [Payment]) {
  require every payment in payments {
    payment.decision is none
      or any booking in bookings { payment.named_ids() is [only] and only == booking.id }
  }

  claim payments.sum(payment => payment.amount)
    <= undecided_yen(payments) + bookings.sum(booking => given_to(booking.id, payments))

  if payments.size > 0 {
    before = payments[..payments.size - 1]
    last = payments[payments.size - 1]
    parts_cover_whole(bookings, before)

    prove bookings.sum(booking => given_to(booking.id, payments))
      == bookings.sum(booking => given_to(booking.id, before))
        + bookings.sum(booking => given_to(booking.id, [last]))
    prove every booking in bookings { given_to(booking.id, [last]) >= 0 }
    prove last.decision is none
      or bookings.sum(booking => given_to(booking.id, [last])) >= last.amount
  }
}

proof fn one_payment_is_more(case: Case, payment: Payment, one: Booking, other: Booking) {
  require case.verdict is :settled, case.payments.filter(each => each.decision is none).size == 1
  require case.payments.has(payment), payment.decision is none
  require case.bookings.has(one), case.bookings.has(other), one != other
  claim payment.amount > owed(one, case.payments)

  parts_cover_whole(case.bookings, case.payments)
  prove undecided_yen(case.payments) == payment.amount
  prove every booking in case.bookings { owed(booking, case.payments) > 0 }
  prove case.bookings.sum(booking => owed(booking, case.payments)) <= payment.amount
  prove case.bookings.sum(booking => owed(booking, case.payments))
    >= owed(one, case.payments) + owed(other, case.payments)
}

proof fn crowd_leaves_rivals(case: Case) {
  require case.heeds(:crowd)
  claim leaves_rivals(case)

  prove every payment in case.payments, one in case.bookings, other in case.bookings {
    if case.verdict is :settled and one != other and payment.decision is none {
      payment.amount > owed(one, case.payments)
    }
  } by {
    one_payment_is_more(case, payment, one, other)
  }

  prove every booking in case.bookings, one in case.payments, other in case.payments {
    if case.verdict is :settled
        and one != other
        and one.decision is none
        and other.decision is none {
      one.amount < owed(booking, case.payments)
    }
  }
}

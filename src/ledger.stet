// Puts every payment and every booking into one case, whatever the search proposes.
import ./cases { Case, Doubt }
import ./decisions
import ./records { Booking, Payment }
import ./search { pays_exactly }

type Folder { payments: List<Payment> = [], bookings: List<Booking> = [] }

spec fn heeds(all: [Case], doubts: [Doubt?]) -> Bool {
  all.size == doubts.size and every at, case in all { case.heeds(doubts[at]) }
}

fn make_cases(payments: [Payment], bookings: [Booking], grouping: search.Grouping) -> List<Case> {
  claim result.sum(case => case.payments.sum(payment => payment.amount))
    == payments.sum(payment => payment.amount)
  claim every payment: Payment {
    result.sum(case => case.payments.count(each => each == payment))
      == payments.count(each => each == payment)
  }

  claim every booking: Booking {
    result.sum(case => case.bookings.count(each => each == booking))
      == bookings.count(each => each == booking)
  }

  claim heeds(result, grouping.doubts)
  claim every at, payment in payments { result[grouping.of_payments[at]].payments.has(payment) }
  claim every at, booking in bookings { result[grouping.of_bookings[at]].bookings.has(booking) }

  var folders = List.filled(grouping.doubts.size, Folder {})
  for at, payment in payments {
    invariant every folder in folders { folder.bookings.is_empty() }
    invariant every done in 0..at {
      folders[grouping.of_payments[done]].payments.has(payments[done])
    }

    folders[grouping.of_payments[at]].payments.push(payment)
  }

  for at, next in bookings {
    invariant every booking: Booking {
      folders.sum(folder => folder.bookings.count(each => each == booking))
        == bookings[..at].count(each => each == booking)
    }

    invariant every done, payment in payments {
      folders[grouping.of_payments[done]].payments.has(payment)
    }

    invariant every done in 0..at {
      folders[grouping.of_bookings[done]].bookings.has(bookings[done])
    }

    folders[grouping.of_bookings[at]].bookings.push(next)
  }

  var all = List<Case>()
  for at, folder in folders {
    invariant all.sum(case => case.payments.sum(payment => payment.amount))
      == folders[..at].sum(done => done.payments.sum(payment => payment.amount))
    invariant every payment: Payment {
      all.sum(case => case.payments.count(each => each == payment))
        == folders[..at].sum(done => done.payments.count(each => each == payment))
    }

    invariant every booking: Booking {
      all.sum(case => case.bookings.count(each => each == booking))
        == folders[..at].sum(done => done.bookings.count(each => each == booking))
    }

    invariant heeds(all, grouping.doubts[..at])
    invariant every done, case in all {
      case.payments == folders[done].payments and case.bookings == folders[done].bookings
    }

    all.push(Case(folder.payments, folder.bookings, grouping.doubts[at]))
  }

  all
}

spec fn is_undecided(case: Case, payments: [Payment], bookings: [Booking]) -> Bool {
  case.verdict is not :settled | :short
    and (every payment in payments { case.payments.has(payment) })
    and (every booking in bookings { case.bookings.has(booking) })
}

spec fn leaves_rivals(case: Case) -> Bool {
  (every payment in case.payments, one in case.bookings, other in case.bookings {
    if one != other and one.deposit == payment.amount { case.verdict is not :settled | :short }
  })
    and (every booking in case.bookings, one in case.payments, other in case.payments {
      if one != other and one.amount == booking.deposit { case.verdict is not :settled | :short }
    })
}

pub fn reconcile(payments: [Payment], bookings: [Booking]) -> List<Case> {
  // No yen, payment or booking is lost, repeated or made up.
  claim result.sum(case => case.payments.sum(payment => payment.amount))
    == payments.sum(payment => payment.amount)
  claim every payment: Payment {
    result.sum(case => case.payments.count(each => each == payment))
      == payments.count(each => each == payment)
  }

  claim every booking: Booking {
    result.sum(case => case.bookings.count(each => each == booking))
      == bookings.count(each => each == booking)
  }

  // The search's doubts are heeded.
  claim heeds(result, decisions.group(payments, bookings).doubts)

  // However many namesakes there are, a payment that's right for two bookings settles neither.
  claim every payment in payments, one in bookings, other in bookings {
    if one != other and pays_exactly(payment, one) and pays_exactly(payment, other) {
      any case in result { is_undecided(case, [payment], [one, other]) }
    }
  }

  // Nor is one of two payments chosen for a booking that both are right for.
  claim every booking in bookings, one in payments, other in payments {
    if one != other and pays_exactly(one, booking) and pays_exactly(other, booking) {
      any case in result { is_undecided(case, [one, other], [booking]) }
    }
  }

  all = make_cases(payments, bookings, decisions.group(payments, bookings))

  // A crowd can settle by its one payment or booking, but then no single rival is as large as that.
  prove every case in all {
    if case.heeds(:crowd) { leaves_rivals(case) }
  }

  all
}

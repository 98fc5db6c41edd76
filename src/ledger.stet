// Puts every payment and every booking into one case, whatever the search proposes.
part proofs/ledger

import ./cases { Case, Doubt }
import ./earmarks { pays_the_rest }
import ./records { Booking, Payment, earmarked_for }
import ./search

type Folder { payments: List<Payment> = [], bookings: List<Booking> = [] }

spec fn heeds(all: [Case], doubts: [Doubt?]) -> Bool {
  all.size == doubts.size and every at, case in all { case.heeds(doubts[at]) }
}

fn make_cases(payments: [Payment], bookings: [Booking], grouping: search.Grouping) -> List<Case> {
  claim result.sum(case => case.payments.sum(payment => payment.amount))
    == payments.sum(payment => payment.amount)
  claim every payment: Payment {
    result.sum(case => case.payments.count(each => each == payment))
      == payments.count(each => each == payment)
  }

  claim every booking: Booking {
    result.sum(case => case.bookings.count(each => each == booking))
      == bookings.count(each => each == booking)
  }

  claim heeds(result, grouping.doubts)
  claim every at, payment in payments { result[grouping.of_payments[at]].payments.has(payment) }
  claim every at, booking in bookings { result[grouping.of_bookings[at]].bookings.has(booking) }
  claim every group, case in result, id: Text {
    if are_all_in(group, id, payments, grouping.of_payments) {
      earmarked_for(id, case.payments) == earmarked_for(id, payments)
    }
  }

  var folders = List.filled(grouping.doubts.size, Folder {})
  for at, payment in payments {
    invariant every folder in folders { folder.bookings.is_empty() }
    invariant every done in 0..at {
      folders[grouping.of_payments[done]].payments.has(payments[done])
    }

    invariant every group, folder in folders, id: Text {
      if are_all_in(group, id, payments, grouping.of_payments) {
        earmarked_for(id, folder.payments) == earmarked_for(id, payments[..at])
      }
    }

    folders[grouping.of_payments[at]].payments.push(payment)
  }

  for at, next in bookings {
    invariant every booking: Booking {
      folders.sum(folder => folder.bookings.count(each => each == booking))
        == bookings[..at].count(each => each == booking)
    }

    invariant every done, payment in payments {
      folders[grouping.of_payments[done]].payments.has(payment)
    }

    invariant every done in 0..at {
      folders[grouping.of_bookings[done]].bookings.has(bookings[done])
    }

    invariant every group, folder in folders, id: Text {
      if are_all_in(group, id, payments, grouping.of_payments) {
        earmarked_for(id, folder.payments) == earmarked_for(id, payments)
      }
    }

    folders[grouping.of_bookings[at]].bookings.push(next)
  }

  var all = List<Case>()
  for at, folder in folders {
    invariant all.sum(case => case.payments.sum(payment => payment.amount))
      == folders[..at].sum(done => done.payments.sum(payment => payment.amount))
    invariant every payment: Payment {
      all.sum(case => case.payments.count(each => each == payment))
        == folders[..at].sum(done => done.payments.count(each => each == payment))
    }

    invariant every booking: Booking {
      all.sum(case => case.bookings.count(each => each == booking))
        == folders[..at].sum(done => done.bookings.count(each => each == booking))
    }

    invariant heeds(all, grouping.doubts[..at])
    invariant every done, case in all {
      case.payments == folders[done].payments and case.bookings == folders[done].bookings
    }

    all.push(Case(folder.payments, folder.bookings, grouping.doubts[at]))
  }

  all
}

spec fn is_undecided(case: Case, payments: [Payment], bookings: [Booking]) -> Bool {
  case.verdict is not :settled | :short
    and (every payment in payments { case.payments.has(payment) })
    and (every booking in bookings { case.bookings.has(booking) })
}

pub fn reconcile(payments: [Payment], bookings: [Booking]) -> List<Case> {
  proved require records.has_distinct_ids(bookings)

  // No yen, payment or booking is lost, repeated or made up.
  claim result.sum(case => case.payments.sum(payment => payment.amount))
    == payments.sum(payment => payment.amount)
  claim every payment: Payment {
    result.sum(case => case.payments.count(each => each == payment))
      == payments.count(each => each == payment)
  }

  claim every booking: Booking {
    result.sum(case => case.bookings.count(each => each == booking))
      == bookings.count(each => each == booking)
  }

  // The search's doubts are heeded.
  claim heeds(result, earmarks.group(payments, bookings).doubts)

  // However many namesakes there are, a payment that's right for two bookings settles neither.
  claim every payment in payments, one in bookings, other in bookings {
    if one != other
        and pays_the_rest(payment, one, payments)
        and pays_the_rest(payment, other, payments) {
      any case in result { is_undecided(case, [payment], [one, other]) }
    }
  }

  // Nor is one of two payments chosen for a booking that both are right for.
  claim every booking in bookings, one in payments, other in payments {
    if one != other
        and pays_the_rest(one, booking, payments)
        and pays_the_rest(other, booking, payments) {
      any case in result { is_undecided(case, [one, other], [booking]) }
    }
  }

  grouping = earmarks.group(payments, bookings)
  all = make_cases(payments, bookings, grouping)

  // A crowd can settle by its one payment or booking, but then no single rival is as large as that.
  prove every case in all {
    if case.heeds(:crowd) { leaves_rivals(case) }
  } by {
    crowd_leaves_rivals(case)
  }

  prove every booked, booking in bookings, group, case in all {
    if earmarks.can_take_more(booking, payments) and grouping.of_bookings.get(booked) == group {
      are_all_in(group, booking.id, payments, grouping.of_payments)
        and earmarked_for(booking.id, case.payments) == earmarked_for(booking.id, payments)
    }
  }

  prove every payment in payments, booked, booking in bookings {
    if earmarks.is_contested(payment, booking, payments, bookings) {
      all.get(grouping.of_bookings[booked]) is some(case)
        and case.payments.has(payment)
        and case.bookings.has(booking)
        and is_the_rest(payment, booking, case)
        and leaves_rivals(case)
    }
  }

  all
}

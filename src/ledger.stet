// Puts every payment and every booking into one case, whatever the search proposes.
import ./cases { Case, Doubt }
import ./records { Booking, Payment }
import ./search

type Folder { payments: List<Payment> = [], bookings: List<Booking> = [] }

spec fn heeds(all: [Case], doubts: [Doubt?]) -> Bool {
  all.size == doubts.size and every at, case in all { case.heeds(doubts[at]) }
}

fn make_cases(payments: [Payment], bookings: [Booking], grouping: search.Grouping) -> List<Case> {
  claim result.sum(case => case.payments.sum(payment => payment.amount))
    == payments.sum(payment => payment.amount)
  claim every payment: Payment {
    result.sum(case => case.payments.count(each => each == payment))
      == payments.count(each => each == payment)
  }

  claim every booking: Booking {
    result.sum(case => case.bookings.count(each => each == booking))
      == bookings.count(each => each == booking)
  }

  claim heeds(result, grouping.doubts)

  var folders = List.filled(grouping.doubts.size, Folder {})
  for at, payment in payments {
    invariant every folder in folders { folder.bookings.is_empty() }

    folders[grouping.of_payments[at]].payments.push(payment)
  }

  for at, next in bookings {
    invariant every booking: Booking {
      folders.sum(folder => folder.bookings.count(each => each == booking))
        == bookings[..at].count(each => each == booking)
    }

    folders[grouping.of_bookings[at]].bookings.push(next)
  }

  var all = List<Case>()
  for at, folder in folders {
    invariant all.sum(case => case.payments.sum(payment => payment.amount))
      == folders[..at].sum(done => done.payments.sum(payment => payment.amount))
    invariant every payment: Payment {
      all.sum(case => case.payments.count(each => each == payment))
        == folders[..at].sum(done => done.payments.count(each => each == payment))
    }

    invariant every booking: Booking {
      all.sum(case => case.bookings.count(each => each == booking))
        == folders[..at].sum(done => done.bookings.count(each => each == booking))
    }

    invariant heeds(all, grouping.doubts[..at])

    all.push(Case(folder.payments, folder.bookings, grouping.doubts[at]))
  }

  all
}

pub fn reconcile(payments: [Payment], bookings: [Booking]) -> List<Case> {
  // No yen, payment or booking is lost, repeated or made up.
  claim result.sum(case => case.payments.sum(payment => payment.amount))
    == payments.sum(payment => payment.amount)
  claim every payment: Payment {
    result.sum(case => case.payments.count(each => each == payment))
      == payments.count(each => each == payment)
  }

  claim every booking: Booking {
    result.sum(case => case.bookings.count(each => each == booking))
      == bookings.count(each => each == booking)
  }

  // The search's doubts are heeded.
  claim heeds(result, search.group(payments, bookings).doubts)

  make_cases(payments, bookings, search.group(payments, bookings))
}

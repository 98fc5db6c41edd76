// Puts every payment and every booking into one case, whatever the search proposes.
import ./cases { Case }
import ./records { Booking, Payment }
import ./search

type Folder { payments: List<Payment> = [], bookings: List<Booking> = [] }

pub fn reconcile(payments: [Payment], bookings: [Booking]) -> List<Case> {
  claim result.sum(case => case.payments.sum(payment => payment.amount))
    == payments.sum(payment => payment.amount)
  claim every payment: Payment {
    result.sum(case => case.payments.count(each => each == payment))
      == payments.count(each => each == payment)
  }

  claim every booking: Booking {
    result.sum(case => case.bookings.count(each => each == booking))
      == bookings.count(each => each == booking)
  }

  grouping = search.group(payments, bookings)
  var folders = List.filled(grouping.doubts.size, Folder {})
  for at, payment in payments { folders[grouping.of_payments[at]].payments.push(payment) }
  for at, booking in bookings { folders[grouping.of_bookings[at]].bookings.push(booking) }

  var all = List<Case>()
  for at, folder in folders {
    all.push(Case(folder.payments, folder.bookings, grouping.doubts[at]))
  }

  all
}

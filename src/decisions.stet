// Groups what the staff have decided, and leaves the rest to the search.
import ./records { Booking, Payment }
import ./search { Grouping }

pub fn group(payments: [Payment], bookings: [Booking]) -> Grouping {
  found = search.group(records.undecided(payments), bookings)
  var doubts = found.doubts, of_payments = List<Int>(), searched = 0
  for payment in payments {
    match payment.decision {
      none => {
        of_payments.push(found.of_payments[searched])
        searched += 1
      }
      some(:aside) => {
        of_payments.push(doubts.size)
        doubts.push(none)
      }
    }
  }

  Grouping { doubts, of_payments, of_bookings: found.of_bookings }
}

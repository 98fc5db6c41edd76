// Why a case that's in doubt can't settle one of two rivals.
part of ledger

spec fn leaves_rivals(case: Case) -> Bool {
  (every payment in case.payments, one in case.bookings, other in case.bookings {
    if one != other and one.deposit == payment.amount { case.verdict is not :settled | :short }
  })
    and (every booking in case.bookings, one in case.payments, other in case.payments {
      if one != other and one.amount == booking.deposit { case.verdict is not :settled | :short }
    })
}

// A crowd can settle by its one payment or booking, but then no single rival is as large as that.
proof fn crowd_leaves_rivals(case: Case) {
  require case.heeds(:crowd)
  claim leaves_rivals(case)

  prove every one in case.bookings, other in case.bookings {
    if one != other { case.bookings.sum(each => each.deposit) > one.deposit }
  } by {
    sum_exceeds(case.bookings, one, other, each => each.deposit)
  }

  prove every one in case.payments, other in case.payments {
    if one != other { case.payments.sum(each => each.amount) > one.amount }
  } by {
    sum_exceeds(case.payments, one, other, each => each.amount)
  }
}

proof fn sum_exceeds<T: Exact>(items: [T], one: T, other: T, amount: fn(T) -> Int) {
  require every item in items { amount(item) > 0 }
  require any item in items { identical(item, one) }
  require any item in items { identical(item, other) }
  require not identical(one, other)
  claim items.sum(amount) > amount(one)
}

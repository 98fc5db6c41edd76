// Decides what becomes of some payments and bookings that belong together. Money is only ever
// applied here, so these rules hold however the search grouped them.
import ./names { Name }
import ./records { Booking, Payment, assigned_to, earmarked_for }

// Why the search couldn't choose: it found equally good matches, or there were too many to try.
pub type Doubt = tie | crowd

pub table Verdict | applies_money: Bool {
  settled         | true
  short           | true
  tied            | false
  crowded         | false
  overpaid        | false
  unclear         | false  // The money may be for any of several bookings.
  two_companies   | false  // A name with no form could be either's.
  no_booking      | false
  unpaid          | false
  set_aside       | false
}

pub type Case {
  pub readonly verdict: Verdict,
  pub readonly payments: List<Payment>,
  pub readonly bookings: List<Booking>,

  // The deposits less the payments. It's kept, since each stray payment is compared with it.
  pub readonly missing: Int,
}
  claim @missing
    == @bookings.sum(booking => booking.deposit) - @payments.sum(payment => payment.amount)
  claim if @verdict is :settled {
    @payments.sum(payment => payment.amount) >= @bookings.sum(booking => booking.deposit)
  }
  claim if @verdict is :short {
    @payments.sum(payment => payment.amount) < @bookings.sum(booking => booking.deposit)
  }

  // Only the staff can settle a case with too much, or leave several bookings short together.
  claim if @verdict is :settled and not are_all_decided(@payments) {
    @payments.sum(payment => payment.amount) == @bookings.sum(booking => booking.deposit)
  }
  claim if @verdict is :short and not are_all_decided(@payments) { @bookings.size == 1 }

  claim if @verdict is :settled | :short {
    every payment in @payments {
      if not payment.is_decided() {
        every booking in @bookings { may_share_case(payment, booking) }
      }
    }
  }

  // Two companies never share a case's money, even through a name that has no form.
  claim if @verdict is :settled | :short and not are_all_decided(@payments) {
    is_one_company(records.undecided(@payments), @bookings)
  }

  // A payment that's set aside is with no booking, and any other that's decided is with its own.
  claim every payment in @payments { (payment.destination is :aside) == (@verdict is :set_aside) }
  claim if @verdict is :set_aside { @payments.size == 1 and @bookings.is_empty() }
  claim every payment in @payments {
    if payment.destination is :assigned(ids) {
      every id in ids {
        any booking in @bookings { booking.id == id }
      }
    }
  }

  // It's with other rows only as a part of one deposit, so none of it is left for another booking.
  claim if are_all_decided(@payments) {
    every payment in @payments, booking in @bookings {
      payment.destination is :assigned(ids) and ids.has(booking.id)
    }
  } else {
    (every payment in @payments {
      not payment.is_decided() or payment.destination is :assigned([_])
    }) and every booking in @bookings { assigned_to(booking.id, @payments) < booking.deposit }
  }

  // A numbered slip is with its booking, and a booking that they've paid for takes nothing else.
  claim every payment in @payments {
    if payment.destination is :numbered(id) {
      any booking in @bookings { booking.id == id }
    }
  }
  claim if has_loose(@payments) {
    every booking in @bookings { earmarked_for(booking.id, @payments) < booking.deposit }
  } else {
    are_all_decided(@payments) or @bookings.size == 1
  }

  // What the staff are told of the other cases is true too.
  claim (@verdict is :unpaid) == @payments.is_empty()
  claim if not @payments.is_empty() {
    (@verdict is :no_booking | :set_aside) == @bookings.is_empty()
  }
  claim if @verdict is :two_companies {
    not is_one_company(records.undecided(@payments), @bookings)
  }
  claim if @verdict is :overpaid {
    @payments.sum(payment => payment.amount) > @bookings.sum(booking => booking.deposit)
  }

// A tie takes no money. A crowd only does if it's paid exactly, and has just one loose payment
// or just one booking, so that no other match could be hiding in it.
pub spec fn Case.heeds(self, doubt: Doubt?) -> Bool {
  match doubt {
    none => @verdict is not :tied | :crowded
    some(:tie) => @verdict is not :settled | :short
    some(:crowd) => @verdict is not :settled | :short
      or (@verdict is :settled and (records.loose(@payments).size == 1 or @bookings.size == 1))
  }
}

pub fn are_all_decided(payments: [Payment]) -> Bool {
  payments.all(payment => payment.is_decided())
}

fn has_loose(payments: [Payment]) -> Bool { payments.any(payment => payment.destination is :loose) }

// A numbered slip pays for its own booking, and any other payment for all of its case's.
spec fn may_share_case(payment: Payment, booking: Booking) -> Bool {
  may_pay(payment, booking) or (payment.destination is :numbered(id) and id != booking.id)
}

spec fn may_pay(payment: Payment, booking: Booking) -> Bool {
  payment.name.sounds == booking.name.sounds
    and payment.name.spelling.size == booking.name.spelling.size
    and (every at, letter in payment.name.spelling {
      other = booking.name.spelling[at]
      letter.written == other.written or (letter.is_long and other.is_long)
    })
    and not are_two_people(payment.name, booking.name)
    and not payment.name.sounds.is_empty()
    and not payment.name.is_blank()
    and (payment.name.form is none
      or booking.name.form is none
      or payment.name.form == booking.name.form)
    and payment.date >= booking.booked_on
    and payment.date <= booking.check_in
}

// Whether neither name is a company's, and each has a break where the other has none.
spec fn are_two_people(payer: Name, guest: Name) -> Bool {
  payer.form is none
    and guest.form is none
    and payer.spelling.size == guest.spelling.size
    and (any at, letter in payer.spelling {
      letter.starts_word and not guest.spelling[at].starts_word
    })
    and (any at, letter in guest.spelling {
      letter.starts_word and not payer.spelling[at].starts_word
    })
}

spec fn is_one_company(payments: [Payment], bookings: [Booking]) -> Bool {
  forms = payments.map(payment => payment.name.form) + bookings.map(booking => booking.name.form)
  every one in forms, other in forms { one is none or other is none or one == other }
}

fn all_fit(payments: [Payment], bookings: [Booking]) -> Bool {
  claim result == every payment in payments {
    every booking in bookings { may_share_case(payment, booking) }
  }

  payments.all(payment => bookings.all(booking => {
    (payment.destination is :numbered(id) and id != booking.id) or payment.fits(booking)
  }))
}

fn has_two_companies(payments: [Payment], bookings: [Booking]) -> Bool {
  claim result != is_one_company(payments, bookings)

  names.forms_differ(payments.map(each => each.name.form) + bookings.map(each => each.name.form))
}

fn owes_after_earmarks(booking: Booking, payments: [Payment]) -> Bool {
  claim result == (earmarked_for(booking.id, payments) < booking.deposit)

  payments.sum(payment => if payment.sole_id() == booking.id { payment.amount } else { 0 })
    < booking.deposit
}

fn owes_after_decisions(booking: Booking, payments: [Payment]) -> Bool {
  claim result == (assigned_to(booking.id, payments) < booking.deposit)

  assigned = payments.sum(payment => match payment.destination {
    :assigned([id]) if id == booking.id => payment.amount
    else => 0
  })

  assigned < booking.deposit
}

// Whether these may be one case, given what the staff decided and what the numbers say.
fn keeps_destinations(payments: [Payment], bookings: [Booking]) -> Bool {
  if payments.any(payment => payment.destination is :aside) {
    return payments.size == 1 and bookings.is_empty()
  }

  if are_all_decided(payments) {
    ids = bookings.map(booking => booking.id).sorted()
    return payments.all(payment => payment.destination is :assigned(named) and named == ids)
  }

  are_owing = if has_loose(payments) {
    bookings.all(booking => owes_after_earmarks(booking, payments))
  } else {
    bookings is [booking] and owes_after_decisions(booking, payments)
  }

  are_owing and payments.all(payment => {
    payment.destination is :loose or bookings.any(booking => payment.sole_id() == booking.id)
  })
}

fn judge(payments: [Payment], bookings: [Booking], doubt: Doubt?) -> Verdict {
  if payments.is_empty() { return :unpaid }
  if payments[0].destination is :aside { return :set_aside }
  if bookings.is_empty() { return :no_booking }
  if doubt == :tie { return :tied }

  received = payments.sum(payment => payment.amount)
  due = bookings.sum(booking => booking.deposit)
  if doubt is none and are_all_decided(payments) {
    return if received < due { :short } else { :settled }
  }

  // The staff's payments count towards the sums, and only the others have rules to meet.
  matched = records.undecided(payments)

  // When one payment covers a whole crowd of rooms, or the reverse, no smaller match was missed.
  is_only_match = received == due and (records.loose(payments).size == 1 or bookings.size == 1)
  if doubt == :crowd and not is_only_match { return :crowded }
  if received > due { return :overpaid }
  if not all_fit(matched, bookings) { return :unclear }
  if has_two_companies(matched, bookings) { return :two_companies }
  if received == due { return :settled }
  if bookings.size == 1 { :short } else { :unclear }
}

pub fn Case.new(take payments: List<Payment>, take bookings: List<Booking>, doubt: Doubt?) -> Case {
  require keeps_destinations(payments, bookings)
  claim result.payments == old payments and result.bookings == old bookings
  claim result.heeds(doubt)

  // What the staff assigned is applied, whatever the names and the dates are.
  claim if doubt is none
      and result.payments.size > 0
      and result.bookings.size > 0
      and are_all_decided(result.payments) {
    result.verdict is :settled | :short
  }

  // A guest who paid the right amount isn't turned away without a reason.
  claim if doubt is none
      and not are_all_decided(result.payments)
      and all_fit(records.undecided(result.payments), result.bookings)
      and is_one_company(records.undecided(result.payments), result.bookings) {
    (result.verdict is :settled)
      == (result.payments.sum(each => each.amount) == result.bookings.sum(each => each.deposit))
  }

  // Nor is one who paid too little for their only booking.
  claim if doubt is none
      and result.payments.size > 0
      and result.bookings.size == 1
      and all_fit(records.undecided(result.payments), result.bookings)
      and is_one_company(records.undecided(result.payments), result.bookings) {
    (result.verdict is :short)
      == (result.payments.sum(each => each.amount) < result.bookings[0].deposit)
  }

  // Only the staff can let a booking keep too much.
  claim if doubt is none and result.bookings.size > 0 and not are_all_decided(result.payments) {
    (result.verdict is :overpaid)
      == (result.payments.sum(each => each.amount) > result.bookings.sum(each => each.deposit))
  }

  verdict = judge(payments, bookings, doubt)
  missing = bookings.sum(booking => booking.deposit) - payments.sum(payment => payment.amount)
  Case { verdict, payments, bookings, missing }
}

pub fn Case.received(self) -> Int { @payments.sum(payment => payment.amount) }
pub fn Case.due(self) -> Int { @bookings.sum(booking => booking.deposit) }

pub fn Case.applied(self) -> Int {
  claim result == match @verdict {
    :settled => @bookings.sum(booking => booking.deposit)
    :short => @payments.sum(payment => payment.amount)
    else => 0
  }

  // No booking takes more of a guest's money than it asked for.
  claim result <= @bookings.sum(booking => booking.deposit)

  if @verdict.applies_money { min(@received(), @due()) } else { 0 }
}

pub fn Case.unmatched(self) -> Int {
  claim @applied() + result == @payments.sum(payment => payment.amount)

  @received() - @applied()
}

// The part of the unmatched money that the staff have already dealt with.
pub fn Case.set_aside(self) -> Int {
  claim result == match @verdict {
    :set_aside => @payments.sum(payment => payment.amount)
    :settled => @payments.sum(payment => payment.amount) - @bookings.sum(booking => booking.deposit)
    else => 0
  }

  if @verdict is :set_aside | :settled { @unmatched() } else { 0 }
}

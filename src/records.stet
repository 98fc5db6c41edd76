// Payments and bookings, and the rule for which may go together.
import time { Date }
import ./names { Name }

pub type Yen = Int where it > 0

// What the staff said of a payment. The bookings' ids are sorted, so that like rows are equal.
pub type Decision = aside | apply(List<Text>)

// A bank's statement has no ids, so a payment is known by its row in the file.
pub data Payment {
  row: Int,
  date: Date,
  payer: Text,
  name: Name,
  amount: Yen,
  decision: Decision? = none,
}

pub data Booking {
  id: Text,
  reading: Text,
  name: Name,
  deposit: Yen,
  booked_on: Date,
  due_on: Date,
  check_in: Date,
}

pub fn Booking.is_open_on(self, date: Date) -> Bool { @booked_on <= date <= @check_in }

pub fn Payment.is_late_for(self, booking: Booking) -> Bool { @date > booking.due_on }

// Whether the name and the date allow this payment to go to a booking, whatever the amounts are.
pub fn Payment.fits(self, booking: Booking) -> Bool {
  booking.is_open_on(@date) and @name.matches(booking.name)
}

// The ids of the bookings that the staff gave this payment to.
pub fn Payment.named_ids(self) -> [Text] {
  if @decision is some(:apply(ids)) { ids } else { [] }
}

pub fn Payment.is_given_to(self, booking: Booking) -> Bool { @named_ids().has(booking.id) }

pub fn undecided(payments: [Payment]) -> List<Payment> {
  payments.filter(payment => payment.decision is none)
}

// The yen that the staff gave to one booking by itself.
pub spec fn given_to(id: Str, payments: [Payment]) -> Int {
  payments.sum(payment => if payment.named_ids() is [only] and only == id {
    payment.amount
  } else {
    0
  })
}

pub spec fn has_distinct_ids(bookings: [Booking]) -> Bool {
  every later in 0..bookings.size, earlier in 0..later {
    bookings[earlier].id != bookings[later].id
  }
}

// Payments and bookings, and the rule for which may go together.
import time { Date }
import ./company
import ./names { Name }

pub type Yen = Int where it > 0

// What the staff said of a payment. The bookings' ids are sorted, so that like rows are equal.
pub type Decision = aside | apply(List<Text>)

// A bank's statement has no ids, so a payment is known by its row in the file.
pub data Payment {
  row: Int,
  date: Date,
  payer: Text,
  name: Name,
  amount: Yen,
  decision: Decision? = none,

  // The booking's id that the payer begins with, if it can be used. Then `name` is the rest.
  number: Text? = none,
}

pub data Booking {
  id: Text,
  reading: Text,
  name: Name,
  deposit: Yen,
  booked_on: Date,
  due_on: Date,
  check_in: Date,

  // The company forms on its numbered slips. `decisions.open_bookings` adds them for the search.
  slip_forms: List<company.Form> = [],
}

pub fn Booking.is_open_on(self, date: Date) -> Bool { @booked_on <= date <= @check_in }

pub fn Payment.is_late_for(self, booking: Booking) -> Bool { @date > booking.due_on }

// Whether the name and the date allow this payment to go to a booking, whatever the amounts are.
pub fn Payment.fits(self, booking: Booking) -> Bool {
  booking.is_open_on(@date) and @name.matches(booking.name)
}

// The ids of the bookings that the staff gave this payment to.
pub fn Payment.named_ids(self) -> [Text] {
  if @decision is some(:apply(ids)) { ids } else { [] }
}

// The id of the one booking that the staff gave this payment to, or else that its number gives.
pub fn Payment.single_id(self) -> Str? {
  if @decision is none { return @number }
  if @named_ids() is [id] { id } else { none }
}

pub fn Payment.given_ids(self) -> List<Text> {
  if @single_id() is some(id) { [id] } else { @named_ids().list() }
}

pub fn Payment.is_given_to(self, booking: Booking) -> Bool {
  @named_ids().has(booking.id) or @single_id() == booking.id
}

// Whether it's for the search to say where this goes.
pub fn Payment.is_loose(self) -> Bool { @decision is none and @number is none }

pub fn undecided(payments: [Payment]) -> List<Payment> {
  payments.filter(payment => payment.decision is none)
}

pub fn loose(payments: [Payment]) -> List<Payment> {
  payments.filter(payment => payment.is_loose())
}

// The yen that the staff and the numbers gave to one booking by itself.
pub spec fn given_to(id: Str, payments: [Payment]) -> Int {
  payments.sum(payment => if payment.single_id() == id { payment.amount } else { 0 })
}

pub spec fn given_by_staff(id: Str, payments: [Payment]) -> Int {
  payments.sum(payment => if payment.named_ids() is [only] and only == id {
    payment.amount
  } else {
    0
  })
}

pub spec fn has_distinct_ids(bookings: [Booking]) -> Bool {
  every later in 0..bookings.size, earlier in 0..later {
    bookings[earlier].id != bookings[later].id
  }
}

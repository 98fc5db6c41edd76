// Payments and bookings, and the rule for which may go together.
import time { Date }
import ./names { Name }

pub type Yen = Int where it > 0

// Where a payment has to go, as far as that's known before the search. A payment is *earmarked* for
// the bookings that its number or the staff name.
pub type Destination =
  | loose                 // It's for the search to say.
  | numbered(Text)        // Its payer begins with this booking's id, and its `name` is the rest.
  | assigned(List<Text>)  // The staff chose these ids. They're sorted, so like rows are equal.
  | aside                 // The staff said that it's no deposit.

// A bank's statement has no ids, so a payment is known by its row in the file.
pub data Payment {
  row: Int,
  date: Date,
  payer: Text,
  name: Name,
  amount: Yen,
  destination: Destination = :loose,
}

pub data Booking {
  id: Text,
  reading: Text,
  name: Name,
  deposit: Yen,
  booked_on: Date,
  due_on: Date,
  check_in: Date,
}

pub fn Booking.is_payable_on(self, date: Date) -> Bool { @booked_on <= date <= @check_in }

pub fn Payment.is_late_for(self, booking: Booking) -> Bool { @date > booking.due_on }

// Whether the name and the date allow this payment to go to a booking, whatever the amounts are.
pub fn Payment.fits(self, booking: Booking) -> Bool {
  booking.is_payable_on(@date) and @name.matches(booking.name)
}

pub fn Payment.is_decided(self) -> Bool { @destination is :assigned(_) | :aside }

// Returns the id of the booking that this is earmarked for, if there's just one.
pub fn Payment.sole_id(self) -> Str? {
  match @destination {
    :numbered(id) => id
    :assigned([id]) => id
    :assigned(_) | :loose | :aside => none
  }
}

pub fn undecided(payments: [Payment]) -> List<Payment> {
  payments.filter(payment => not payment.is_decided())
}

pub fn loose(payments: [Payment]) -> List<Payment> {
  payments.filter(payment => payment.destination is :loose)
}

// The yen that the staff and the numbers earmarked for one booking by itself.
pub spec fn earmarked_for(id: Str, payments: [Payment]) -> Int {
  payments.sum(payment => if payment.sole_id() == id { payment.amount } else { 0 })
}

// The part of that which the staff assigned.
pub spec fn assigned_to(id: Str, payments: [Payment]) -> Int {
  payments.sum(payment => if payment.destination is :assigned([only]) and only == id {
    payment.amount
  } else {
    0
  })
}

pub spec fn has_distinct_ids(bookings: [Booking]) -> Bool {
  every later in 0..bookings.size, earlier in 0..later {
    bookings[earlier].id != bookings[later].id
  }
}

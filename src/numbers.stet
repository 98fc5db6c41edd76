// Reads the booking's number that a guest puts before their name, as in 1023 ｻﾄｳ ﾀﾛｳ.
import unicode
import ./decisions
import ./names
import ./records { Booking, Payment }

// Python's normalizing isn't used for this, since it also makes digits of ① and ².
fn is_digit(c: Char) -> Bool { c is '0'..='9' | '０'..='９' }

// Splits a payer into all of its leading digits, made narrow, and the rest.
fn split(payer: Str) -> (Text, Str)? {
  (digits, rest) = unicode.split_prefix_where(unicode.trim(payer), is_digit)
  if digits.is_empty() { return none }
  (unicode.nfkd(digits), rest)
}

// A payment, by its place, that begins with the id of an open booking.
type Slip { at: Int, booking: read Booking, name: Str }

// Returns the payments, each with its number if that can be used. The decisions have to come first.
pub fn follow(payments: [Payment], bookings: [Booking]) -> List<Payment> {
  proved require records.has_distinct_ids(bookings)

  open = Map.of(decisions.open_bookings(payments, bookings), booking => (booking.id, booking))
  var slips = List<Slip>()
  for at, payment in payments {
    if payment.is_loose()
        and split(payment.payer) is some((number, name))
        and open.get(number) is some(booking) {
      slips.push(Slip { at, booking, name })
    }
  }

  guests = names.read_all(slips.map(slip => copy slip.name))
  var followed = payments.list()
  for place, slip in slips {
    numbered = Payment { ..payments[slip.at], name: guests[place], number: slip.booking.id }

    // A number that's mistyped may well be another guest's.
    if numbered.fits(slip.booking) { followed[slip.at] = numbered }
  }

  followed
}

// Suggests bookings for a payment that matched none. A lead is advice, and never moves money.
import ./cases { Case }
import ./kana
import ./names { Name }
import ./records { Booking, Payment }

// The strongest come first.
pub table Clue  | description: Str {
  outside_dates | "same name, but paid before the booking or after check-in"
  paid_already  | "same name, but already paid in full"
  decided       | "same name, but decided by staff"
  other_form    | "same name, but another kind of company"
  voicing       | "differs in voicing marks, so may be someone else"
  vowel         | "differs in a vowel, so may be someone else"
  parting       | "parted in another place, so may be someone else"
  part_of_name  | "one name is part of the other"
  amount_only   | "same amount, but another name"
}

pub data Lead { clue: Clue, booking: read Booking }

// One or two letters are part of too many names to mean anything.
const min_shared_letters = 3

fn unvoiced(sounds: [Char]) -> List<Char> { sounds.filter(c => not kana.is_voicing_mark(c)) }

fn stands_at(part: Name, whole: Name, at: Int) -> Bool {
  if whole.sounds[at..].starts_with(part.sounds) { return true }

  // A name's sounds run across its breaks, so those of コウギョウ ウエダ end in オエダ.
  letter = whole.spelling[at]
  letter.starts_word
    and letter.written != whole.sounds[at]
    and kana.starts_with_sounds(whole.spelling[at..], part.sounds)
}

// A bank cuts a long name short, and a guest may add a wrong number or give only a surname.
fn is_part(part: Name, whole: Name) -> Bool {
  for at in 0..=whole.sounds.size - part.sounds.size {
    if stands_at(part, whole, at) { return unvoiced(part.sounds).size >= min_shared_letters }
  }

  false
}

fn clue(payment: Payment, booking: Booking, case: Case) -> Clue? {
  is_settled = case.verdict is :settled
  if not booking.is_payable_on(payment.date) {
    return if not is_settled and payment.name.matches(booking.name) { :outside_dates } else { none }
  }

  // A booking that fits would be in the payment's own case, unless all of its money came or the
  // staff closed it. If numbered slips overpaid it, it's paid in full without being settled.
  if payment.name.matches(booking.name) {
    return if case.missing <= 0 { :paid_already } else { :decided }
  }

  if is_settled { return none }

  payer = payment.name.sounds
  guest = booking.name.sounds
  if not payment.name.is_blank() {
    if payer == guest {
      if not kana.are_alike(payment.name.spelling, booking.name.spelling) { return :vowel }
      return if payment.name.is_parted_unlike(booking.name) { :parting } else { :other_form }
    }

    if unvoiced(payer) == unvoiced(guest) { return :voicing }
    if is_part(payment.name, booking.name) or is_part(booking.name, payment.name) {
      return :part_of_name
    }
  }

  // An unsettled case that isn't short has applied nothing.
  owed = if case.verdict is :short { case.missing } else { booking.deposit }
  if payment.amount == owed { :amount_only } else { none }
}

// Returns the likeliest first. Among like clues, that's the name that starts most like the
// payer's, since a relative often pays.
pub fn find(payment: Payment, all: [Case]) -> List<Lead> {
  var leads = List<Lead>()
  for case in all {
    for booking in case.bookings {
      if clue(payment, booking, case) is some(found) { leads.push(Lead { clue: found, booking }) }
    }
  }

  leads.sort_by(lead => {
    shared = payment.name.sounds.common_prefix(lead.booking.name.sounds)
    (Int(lead.clue), -shared.size, lead.booking.due_on)
  })

  leads
}

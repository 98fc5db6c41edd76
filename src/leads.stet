// Suggests bookings for a payment that matched none. A lead is advice, and never moves money.
import ./cases { Case, Verdict }
import ./kana
import ./names { Name }
import ./records { Booking, Payment }

// The strongest come first.
pub table Clue  | description: Str {
  outside_dates | "same name, but paid before the booking or after check-in"
  paid_already  | "same name, but already paid in full"
  decided       | "same name, but decided by staff"
  other_form    | "same name, but another kind of company"
  voicing       | "differs in voicing marks, so may be someone else"
  vowel         | "differs in a vowel, so may be someone else"
  parting       | "parted in another place, so may be someone else"
  part_of_name  | "one name is part of the other"
  amount_only   | "same amount, but another name"
}

pub data Lead { clue: Clue, booking: read Booking }

// One or two letters are part of too many names to mean anything.
const min_shared_letters = 3

fn unvoiced(sounds: [Char]) -> List<Char> { sounds.filter(c => not kana.is_voicing_mark(c)) }

// `at` is a place in both the sounds and the spelling, which have one item for each letter.
fn stands_at(part: Name, whole: Name, at: Int) -> Bool {
  if whole.sounds[at..].starts_with(part.sounds) { return true }

  // A name's sounds run across its breaks, so those of コウギョウ ウエダ end in オエダ, and it's
  // read afresh from the ウ. That's slow, so it's only done if the word before changed this sound.
  letter = whole.spelling[at]
  letter.starts_word
    and letter.sound != letter.written
    and kana.starts_with_sounds(whole.spelling[at..], part.sounds)
}

// A bank cuts a long name short, and a guest may add a wrong number or give only a surname.
fn is_part(part: Name, whole: Name) -> Bool {
  for at in 0..=whole.sounds.size - part.sounds.size {
    if stands_at(part, whole, at) { return unvoiced(part.sounds).size >= min_shared_letters }
  }

  false
}

// Returns how two names that don't match are still alike.
fn name_clue(payer: Name, guest: Name) -> Clue? {
  if payer.is_blank() { return none }
  if payer.sounds == guest.sounds {
    if not kana.are_alike(payer.spelling, guest.spelling) { return :vowel }
    if payer.is_parted_unlike(guest) { return :parting }
    if payer.has_other_form_than(guest) { return :other_form }
  }

  if unvoiced(payer.sounds) == unvoiced(guest.sounds) { return :voicing }
  if is_part(payer, guest) or is_part(guest, payer) { :part_of_name } else { none }
}

fn amount_clue(payment: Payment, booking: Booking, case: Case) -> Clue? {
  // An unsettled case that isn't short has applied nothing.
  owed = if case.verdict is :short { case.missing } else { booking.deposit }
  if payment.amount == owed { :amount_only } else { none }
}

// Returns why a booking didn't take a payment that fits its name and its dates.
fn why_closed(verdict: Verdict) -> Clue {
  match verdict {
    :settled => :paid_already
    :overpaid | :two_companies => :paid_already  // Its numbered slips reached its deposit.
    :short => :decided                           // The staff assigned it together with others.
    :tied | :crowded | :unclear | :unpaid | :no_booking | :set_aside =>
      panic("a booking that can take more is in the case of each payment that fits it")
  }
}

// A booking that's settled, or whose dates are wrong, is a lead only for its own guest. One that's
// both is no lead at all.
fn clue(payment: Payment, booking: Booking, case: Case) -> Clue? {
  is_settled = case.verdict is :settled
  is_outside_dates = not booking.is_payable_on(payment.date)
  if is_settled and is_outside_dates { return none }
  if payment.name.matches(booking.name) {
    return if is_outside_dates { :outside_dates } else { why_closed(case.verdict) }
  }

  if is_settled or is_outside_dates { return none }
  name_clue(payment.name, booking.name) else amount_clue(payment, booking, case)
}

// Returns the likeliest first. Among like clues, that's the name that starts most like the
// payer's, since a relative often pays.
pub fn find(payment: Payment, all: [Case]) -> List<Lead> {
  var leads = List<Lead>()
  for case in all {
    for booking in case.bookings {
      if clue(payment, booking, case) is some(found) { leads.push(Lead { clue: found, booking }) }
    }
  }

  leads.sort_by(lead => {
    shared = payment.name.sounds.common_prefix(lead.booking.name.sounds)
    (Int(lead.clue), -shared.size, lead.booking.due_on)
  })

  leads
}

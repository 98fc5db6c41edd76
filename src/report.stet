// Writes the cases out for the inn's staff.
import unicode
import ./cases { Case, Verdict }
import ./leads
import ./records { Booking, Payment }

// Many bookings have the same deposit, so a payment can have hundreds of leads.
const max_leads_shown = 3

table Section | title: Str {
  settled     | "Settled"
  shortfalls  | "Shortfalls"
  front_desk  | "For the front desk"
  unpaid      | "No payment found"
  set_aside   | "Set aside"
}

table section_of(verdict: Verdict) -> Section {
  :settled   => :settled
  :short     => :shortfalls
  :tied or :crowded or :overpaid or :unclear or :two_companies or :no_booking => :front_desk
  :unpaid    => :unpaid
  :set_aside => :set_aside
}

// The title that the staff have to find a case under.
spec fn title_for(case: Case) -> Str {
  if case.verdict is :settled { return "Settled" }
  if case.verdict is :short { return "Shortfalls" }
  if case.payments.any(payment => payment.destination is :aside) { return "Set aside" }
  if case.payments.is_empty() { "No payment found" } else { "For the front desk" }
}

pub proof fn each_case_has_one_section(case: Case) {
  claim Section.all.count(section => section.title == title_for(case)) == 1
}

spec fn shows_yen(text: Str, amount: Int) -> Bool {
  text.bytes == "¥".bytes + decimal_with_commas(amount)
}

fn yen(amount: Int) -> Text { "¥{amount.with_commas()}" }

fn headline(case: Case) -> Text {
  received = yen(case.received())
  against = "{received} came for {yen(case.due())}"
  match case.verdict {
    :settled if case.set_aside() > 0 =>
      "Paid in full: {yen(case.due())}, and {yen(case.set_aside())} set aside"
    :settled => "Paid in full: {received}"
    :short => "Short by {yen(case.missing)}: {against}"
    :tied => "Equally good matches: {against}"
    :crowded => "Too many combinations to try: {against}"
    :overpaid => "Over by {yen(case.received() - case.due())}: {against}"
    :unclear => "Can't tell which booking is paid: {against}"
    :two_companies => "More than one company has this name: {against}"
    :no_booking => "No booking found for {received}"
    :unpaid => "Waiting for {yen(case.due())}"
    :set_aside => "Set aside: {received}"
  }
}

fn indented(text: Str) -> Text { text.lines().map(line => "  {line}\n").join("") }

fn rows_of(case: Case) -> List<List<Text>> {
  // Each booking and each payment has one row, which names it and gives its amount.
  claim result.size == case.bookings.size + case.payments.size
  claim every at, booking in case.bookings {
    result[at] is [label, _, amount, _]
      and label == "booking {booking.id}"
      and shows_yen(amount, booking.deposit)
  }

  claim every at, payment in case.payments {
    result[case.bookings.size + at] is [label, _, amount, _]
      and label == "payment row {payment.row}"
      and shows_yen(amount, payment.amount)
  }

  case.bookings.map(booking => booking_row(booking))
    + case.payments.map(payment => payment_row(payment, case))
}

fn booking_row(booking: Booking) -> List<Text> {
  ["booking {booking.id}", "due  {booking.due_on}", yen(booking.deposit), booking.reading]
}

// Whether an applied payment goes towards this booking of its case.
fn goes_towards(payment: Payment, booking: Booking) -> Bool {
  match payment.destination {
    :loose => true
    :numbered(id) => id == booking.id
    :assigned(ids) => ids.has(booking.id)
    :aside => false
  }
}

fn payment_row(payment: Payment, case: Case) -> List<Text> {
  is_late = case.verdict.applies_money
    and case.bookings.any(
      booking => payment.is_late_for(booking) and goes_towards(payment, booking)
    )

  when = "{if is_late { "late" } else { "paid" }} {payment.date}"
  mark = if payment.is_decided() { " (by staff)" } else { "" }
  ["payment row {payment.row}", when, yen(payment.amount), "{payment.payer}{mark}"]
}

fn describe(case: Case, all: [Case]) -> Text {
  rows = indented(unicode.format_table(rows_of(case), [:left, :left, :right]))
  advice = if case.verdict is :no_booking { describe_leads(case.payments[0], all) } else { "" }
  "{headline(case)}\n{rows}{advice}"
}

fn describe_leads(payment: Payment, all: [Case]) -> Text {
  found = leads.find(payment, all)
  rows: List<List<Text>> = found.first_items(max_leads_shown).map(lead => {
    booking = lead.booking
    ["check {booking.id}", yen(booking.deposit), "{booking.reading} ({lead.clue.description})"]
  })

  var text = unicode.format_table(rows, [:left, :right])
  if found.size > rows.size { text.add("and {found.size - rows.size} more\n") }
  indented(text)
}

spec fn money_under(titles: [Str], case: Case) -> Int {
  if titles.has(title_for(case)) { case.payments.sum(each => each.amount) } else { 0 }
}

// What came for a settled case, beyond its deposits.
spec fn excess(case: Case) -> Int {
  if title_for(case) != "Settled" { return 0 }
  case.payments.sum(each => each.amount) - case.bookings.sum(each => each.deposit)
}

spec fn shows_total(row: [Text], label: Str, amount: Int) -> Bool {
  row.size == 2 and row[0] == label and shows_yen(row[1], amount)
}

fn total_set_aside(all: [Case]) -> Int {
  claim result == all.sum(case => money_under(["Set aside"], case) + excess(case))

  all.sum(case => case.set_aside())
}

fn total_rows(all: [Case]) -> List<List<Text>> {
  spec applied = all.sum(case => money_under(["Settled", "Shortfalls"], case) - excess(case))
  spec unmatched =
    all.sum(case => money_under(["For the front desk", "Set aside"], case) + excess(case))
  spec aside = all.sum(case => money_under(["Set aside"], case) + excess(case))
  claim result.size == if aside == 0 { 3 } else { 4 }
  claim shows_total(result[0], "Received", all.sum(case => case.payments.sum(each => each.amount)))
  claim shows_total(result[1], "Applied", applied)
  claim shows_total(result[2], "Unmatched", unmatched)
  claim if aside != 0 { shows_total(result[3], "Of that, set aside", aside) }

  var rows: List<List<Text>> = [
    ["Received", yen(all.sum(case => case.received()))],
    ["Applied", yen(all.sum(case => case.applied()))],
    ["Unmatched", yen(all.sum(case => case.unmatched()))],
  ]
  set_aside = total_set_aside(all)
  if set_aside != 0 { rows.push(["Of that, set aside", yen(set_aside)]) }
  rows
}

fn totals(all: [Case]) -> Text { unicode.format_table(total_rows(all), [:left, :right]) }

// The guests who arrive soonest come first, and payments with no booking come last.
fn position(case: Case) -> (Bool, Int, Text) {
  if case.bookings.min_by(booking => booking.check_in) is some(booking) {
    return (false, booking.check_in.day_number(), booking.id)
  }

  (true, case.payments[0].row, "")
}

fn listed_in(section: Section, all: [Case]) -> List<Case> {
  claim is_permutation(result, all.filter(case => title_for(case) == section.title))

  // No guest is taken to have paid while any of their deposit is missing.
  claim if section.title == "Settled" {
    every case in result {
      case.payments.sum(each => each.amount) >= case.bookings.sum(each => each.deposit)
    }
  }

  all.filter(case => section_of(case.verdict) == section).sorted_by(position)
}

fn describe_section(section: Section, all: [Case]) -> Text {
  claim if listed_in(section, all).is_empty() {
    result == ""
  } else {
    result.bytes
      == "== {section.title} ==\n".bytes
        + listed_in(section, all).flat_map(case => describe(case, all).bytes)
        + "\n".bytes
  }

  listed = listed_in(section, all)
  if listed.is_empty() { return "" }

  var text = "== {section.title} ==\n"
  for case in listed { text.add(describe(case, all)) }
  text + "\n"
}

pub fn write(all: [Case]) -> Text {
  claim result.bytes
    == Section.all.flat_map(section => describe_section(section, all).bytes) + totals(all).bytes

  var text = ""
  for section in Section.all { text.add(describe_section(section, all)) }
  text + totals(all)
}

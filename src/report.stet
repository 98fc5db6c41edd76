// Writes the cases out for the inn's staff.
import unicode
import ./cases { Case, Verdict }
import ./leads
import ./records { Payment }

// Many bookings have the same deposit, so a payment can have hundreds of leads.
const max_leads_shown = 3

table Section | title: Str {
  settled     | "Settled"
  shortfalls  | "Shortfalls"
  front_desk  | "For the front desk"
  unpaid      | "No payment found"
}

table section_of(verdict: Verdict) -> Section {
  :settled => :settled
  :short   => :shortfalls
  :tied or :crowded or :overpaid or :unclear or :no_booking => :front_desk
  :unpaid  => :unpaid
}

fn yen(amount: Int) -> Text { "¥{amount.with_commas()}" }

fn headline(case: Case) -> Text {
  received = yen(case.received())
  against = "{received} came for {yen(case.due())}"
  match case.verdict {
    :settled => "Paid in full: {received}"
    :short => "Short by {yen(case.due() - case.received())}: {against}"
    :tied => "Equally good matches: {against}"
    :crowded => "Too many combinations to try: {against}"
    :overpaid => "Over by {yen(case.received() - case.due())}: {against}"
    :unclear => "Can't tell which booking is paid: {against}"
    :no_booking => "No booking found for {received}"
    :unpaid => "Waiting for {yen(case.due())}"
  }
}

fn indented(text: Str) -> Text { text.lines().map(line => "  {line}\n").join("") }

fn describe(case: Case) -> Text {
  var rows = List<List<Text>>()
  for booking in case.bookings {
    rows.push([
      "booking {booking.id}",
      "due  {booking.due_on}",
      yen(booking.deposit),
      booking.reading,
    ])
  }

  for payment in case.payments {
    is_late = case.verdict.applies_money and case.bookings.any(each => payment.is_late_for(each))
    when = "{if is_late { "late" } else { "paid" }} {payment.date}"
    rows.push(["payment row {payment.row}", when, yen(payment.amount), payment.payer])
  }

  "{headline(case)}\n{indented(unicode.format_table(rows, [:left, :left, :right]))}"
}

fn describe_leads(payment: Payment, all: [Case]) -> Text {
  found = leads.find(payment, all)
  rows: List<List<Text>> = found.first_items(max_leads_shown).map(lead => {
    booking = lead.booking
    ["check {booking.id}", yen(booking.deposit), "{booking.reading} ({lead.clue.description})"]
  })

  var text = unicode.format_table(rows, [:left, :right])
  if found.size > rows.size { text.add("and {found.size - rows.size} more\n") }
  indented(text)
}

fn totals(all: [Case]) -> Text {
  rows: List<List<Text>> = [
    ["Received", yen(all.sum(case => case.received()))],
    ["Applied", yen(all.sum(case => case.applied()))],
    ["Unmatched", yen(all.sum(case => case.unmatched()))],
  ]
  unicode.format_table(rows, [:left, :right])
}

// The guests who arrive soonest come first, and payments with no booking come last.
fn position(case: Case) -> (Bool, Int, Text) {
  if case.bookings.min_by(booking => booking.check_in) is some(booking) {
    return (false, booking.check_in.day_number(), booking.id)
  }

  (true, case.payments[0].row, "")
}

pub fn write(all: [Case]) -> Text {
  var text = ""
  for section in Section.all {
    listed = all.filter(case => section_of(case.verdict) == section).sorted_by(position)
    if listed.is_empty() { continue }
    text.add("== {section.title} ==\n")
    for case in listed {
      text.add(describe(case))
      if case.verdict is :no_booking { text.add(describe_leads(case.payments[0], all)) }
    }

    text.add("\n")
  }

  text + totals(all)
}

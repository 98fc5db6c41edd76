import ./decisions
import ./ledger
import ./samples { assigned, booking, numbered, payment }

test "money that may be for either of two bookings goes to the front desk" {
  rooms = [booking("A", "もり", 1000), booking("B", "もり", 5000)]
  expect write(ledger.reconcile([payment(2, "ﾓﾘ", 900, day: 20)], rooms)) == """
    == For the front desk ==
    Can't tell which booking is paid: ¥900 came for ¥6,000
      booking A      due  2027-01-15  ¥1,000  もり
      booking B      due  2027-01-15  ¥5,000  もり
      payment row 2  paid 2027-01-20    ¥900  ﾓﾘ

    Received   ¥900
    Applied      ¥0
    Unmatched  ¥900

    """
}

test "money from two companies for one booking goes to the front desk" {
  paid = [payment(2, "ｶ)ﾓﾘ", 100), payment(3, "ﾕ)ﾓﾘ", 200)]
  expect write(ledger.reconcile(paid, [booking("A", "もり", 300)])).lines()[..2]
    == ["== For the front desk ==", "More than one company has this name: ¥300 came for ¥300"]
}

test "a crowd goes to the front desk whole" {
  rooms = List.filled_by(24, at => booking("{at}", "もり", 100))
  lines = write(ledger.reconcile([payment(2, "ﾓﾘ", 300)], rooms)).lines().map(line => copy line)
  expect lines[..2]
    == ["== For the front desk ==", "Too many combinations to try: ¥300 came for ¥2,400"]
  expect lines[2..26].all(line => line.starts_with("  booking "))
  expect lines[26..] == [
    "  payment row 2  paid 2027-01-10  ¥300  ﾓﾘ",
    "",
    "Received   ¥300",
    "Applied      ¥0",
    "Unmatched  ¥300",
  ]
}

test "a payment is marked late from the day after any of its bookings was due" {
  (day, mark) = each((12, "paid"), (13, "late"))
  rooms = [booking("A", "もり", 100), booking("B", "もり", 200, due: 12)]
  report = write(ledger.reconcile([payment(2, "ﾓﾘ", 300, day)], rooms))
  expect report.contains("payment row 2  {mark} 2027-01-{day}")
}

test "a decided payment is late only for a booking that it names, and only once it's applied" {
  (id, rest, mark) = each(("A", 250, "paid"), ("B", 250, "late"), ("B", 251, "paid"))
  rooms = [booking("A", "もり", 100), booking("B", "もり", 200, due: 12)]
  report = write(ledger.reconcile([assigned(2, id, 50, day: 13), payment(3, "ﾓﾘ", rest)], rooms))
  expect report.contains("payment row 2  {mark} 2027-01-13")
}

test "a numbered slip is late only for its own booking" {
  (id, mark) = each(("1", "paid"), ("2", "late"))
  rooms = [booking("1", "もり", 100), booking("2", "もり", 200, due: 12)]
  paid = [numbered(2, id, "ﾓﾘ", 50, day: 13), payment(3, "ﾓﾘ", 250)]
  expect write(ledger.reconcile(paid, rooms))
    .contains("payment row 2  {mark} 2027-01-13   ¥50  {id} ﾓﾘ\n")
}

fn arriving(id: Str, reading: Str, day: Int) -> Booking {
  Booking { ..booking(id, reading, 100), check_in: samples.january(day) }
}

test "the soonest check-in comes first, and payments with no booking come last" {
  rooms = [arriving("A", "はら", 22), arriving("B", "もり", 28), arriving("C", "もり", 21)]
  paid = [payment(3, "ｵﾉ", 1), payment(2, "ｱﾍﾞ", 2), payment(4, "ﾊﾗ", 500), payment(5, "ﾓﾘ", 100)]
  named = write(ledger.reconcile(paid, rooms))
    .lines()
    .filter(line => line.starts_with("  "))
    .map(line => copy line.trim().cut_text("  ").0)
  expect named.join(", ")
    == "booking B, booking C, payment row 5, booking A, payment row 4, "
      + "payment row 2, payment row 3"
}

// A row of the printed report, with the title and the headline that it stands under.
type Printed { title: Text, headline: Text, headline_at: Int, label: Text, amount: Int }

fn amount_in(line: Str) -> Int {
  figure = line.words().first_where(word => word.starts_with("¥")) else panic("it has an amount")
  figure.trim_prefix("¥").replace(",", "").to_int() else panic("an amount is a number")
}

fn read_back(report: Str) -> List<Printed> {
  var rows = List<Printed>(), title = "", headline = "", headline_at = 0
  for at, line in report.lines() {
    if line.starts_with("  booking ") or line.starts_with("  payment ") {
      rows.push(Printed {
        title,
        headline,
        headline_at,
        label: line.trim().cut_text("  ").0,
        amount: amount_in(line),
      })
    } else if line.starts_with("==") {
      title = line.trim_chars(ascii_set("= "))
    } else if not line.starts_with(" ") {
      headline = line
      headline_at = at
    }
  }

  rows
}

test "a case is printed in full, however large it is" {
  rooms = List.filled_by(150, at => booking("{at}", "もり", 100))
  rows = read_back(write(ledger.reconcile([payment(2, "ﾓﾘ", 15_000)], rooms)))
  expect rows.map(row => row.label) == rooms.map(room => "booking {room.id}") + ["payment row 2"]
  expect rows.all(row => row.title == "Settled")
}

table title_above(headline_start: Str) -> Str {
  "Paid"    => "Settled"
  "Short"   => "Shortfalls"
  "Waiting" => "No payment found"
  "Set"     => "Set aside"
  else      => "For the front desk"
}

fn sum_of(rows: [Printed], kind: Str, titles: [Str]) -> Int {
  rows.filter(row => row.label.starts_with(kind) and titles.has(row.title)).sum(row => row.amount)
}

type Guest = Int where 0 <= it <= 2
type Thousands = Int where 1 <= it <= 4
type Rows = List<(Guest, Thousands)> where it.size <= 8

test "the printed report has each row once, and its totals are its rows'" (
  paid: Rows,
  booked: Rows,
  has_crowd: Bool,
) {
  var payments = List<Payment>(), bookings = List<Booking>()
  for at, (guest, amount) in paid {
    payments.push(payment(at, ["ﾓﾘ", "ﾊﾗ", "ﾊﾞﾗ"][guest], 1000 * amount))
  }

  for at, (guest, amount) in booked {
    bookings.push(booking("{at}", ["もり", "はら", "ぱら"][guest], 1000 * amount))
  }

  if has_crowd {
    bookings.append(List.filled_by(24, at => booking("C{at}", "もり", 700)))
  }

  report = write(ledger.reconcile(payments, bookings))
  rows = read_back(report)
  given: List<(Text, Int)> = payments.map(each => ("payment row {each.row}", Int(each.amount)))
    + bookings.map(each => ("booking {each.id}", Int(each.deposit)))
  expect rows.map(row => (row.label, row.amount)).sorted() == given.sorted()
  expect rows.all(row => row.title == title_above(row.headline.cut(' ').0))
  expect sum_of(rows, "payment", ["Settled"]) == sum_of(rows, "booking", ["Settled"])
  expect report.lines().last_items(3).map(line => amount_in(line)) == [
    payments.sum(each => each.amount),
    sum_of(rows, "payment", ["Settled", "Shortfalls"]),
    sum_of(rows, "payment", ["For the front desk"]),
  ]
}

// What the staff may say of a payment. Booking C is only ever named with D.
table Said | decision: Str {
  nothing  | ""
  aside    | "aside,"
  a        | "apply,A"
  b        | "apply,B"
  c_and_d  | "apply,D+C"
}

type Statement = List<(Guest, Thousands, Said)> where it.size <= 8

test "the printed report keeps to the decisions, and accounts for every yen" (
  paid: Statement,
  booked: [(Guest, Thousands); 5],
) {
  ids = ["A", "B", "C", "D", "E"]
  bookings = List.filled_by(5, at => {
    booking(ids[at], ["もり", "はら", "ぱら"][booked[at].0], 1000 * booked[at].1)
  })

  // Each payment has its own day, so a decision can only mean one.
  var payments = List<Payment>(), file = "date,payer,amount,action,bookings\n"
  for at, (guest, amount, said) in paid {
    next = payment(at, ["ﾓﾘ", "ﾊﾗ", "ﾊﾞﾗ"][guest], 1000 * amount, day: 6 + at)
    if said is not :nothing {
      file.add("{next.date},{next.payer},{next.amount},{said.decision}\n")
    }

    payments.push(next)
  }

  report = write(ledger.reconcile(decisions.follow(file, payments, bookings), bookings))
  rows = read_back(report)
  listed: List<(Text, Int)> = payments.map(each => ("payment row {each.row}", Int(each.amount)))
    + bookings.map(each => ("booking {each.id}", Int(each.deposit)))
  expect rows.map(row => (row.label, row.amount)).sorted() == listed.sorted()
  expect rows.all(row => row.title == title_above(row.headline.cut(' ').0))

  by_label = Map.of(rows, row => (row.label, row))
  for at, (_, _, said) in paid {
    row = by_label["payment row {at}"]
    expect (row.title == "Set aside") == (said is :aside)
    for id in ids {
      if said.decision.contains(id) {
        expect by_label["booking {id}"].headline_at == row.headline_at
      }
    }
  }

  for case in rows.filter(row => row.title == "Settled").chunks_by(row => row.headline_at) {
    expect sum_of(case, "payment", ["Settled"]) >= sum_of(case, "booking", ["Settled"])
  }

  received = payments.sum(each => each.amount)
  applied = sum_of(rows, "booking", ["Settled"]) + sum_of(rows, "payment", ["Shortfalls"])
  aside = received - applied - sum_of(rows, "payment", ["For the front desk"])
  totals = report.split_text("\n\n").last() else panic("a split has a part")
  expect totals.lines().map(line => amount_in(line))
    == [received, applied, received - applied, aside].first_items(if aside > 0 { 4 } else { 3 })
}

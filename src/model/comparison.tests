// Runs generated rows through the numbers, the earmarks, the search and the ledger, and compares
// the cases with the slow model's. The last two tests need no model, so they can have more rows.
import random
import ../ledger
import ../numbers
import ../records { Booking, Destination, Payment }
import ../samples
import ./lines { Decision, Guest, Line, Paid, Room }
import ./model { Crowd, Outcome }

// ---- Running the program ----

fn destination_of(decision: Decision?) -> Destination {
  match decision {
    none => :loose
    some(:aside) => :aside
    some(:apply(rooms)) => :assigned(rooms.map(room => "{room}").sorted())
  }
}

fn payment_of(at: Int, paid: Paid) -> Payment {
  typed = if paid.number is some(number) { "{number} " } else { "" }
  Payment {
    ..samples.payment(at, typed + paid.guest.slip, paid.amount, paid.day),
    destination: destination_of(paid.decision),
  }
}

fn in_order(outcomes: [Outcome]) -> List<Outcome> { outcomes.sorted_by(each => each.members) }

// A payment's line is its row, and a booking's is its id.
fn actual(lines: [Line], is_reversed: Bool) -> List<Outcome> {
  var payments = List<Payment>(), bookings = List<Booking>()
  for at, line in lines {
    match line {
      :payment(paid) => payments.push(payment_of(at, paid))
      :booking(room) => bookings.push(
        samples.booking("{at}", room.guest.reading, room.deposit, room.booked, room.due)
      )
    }
  }

  if is_reversed {
    payments.reverse()
    bookings.reverse()
  }

  in_order(ledger.reconcile(numbers.follow(payments, bookings), bookings).map(case => {
    rooms = case.bookings.map(booking => booking.id.to_int() else panic("ids are numbers here"))
    members = case.payments.map(payment => payment.row) + rooms
    Outcome { verdict: case.verdict, members: members.sorted() }
  }))
}

// A payer and a guest who fit, with an amount that's too large for any other match.
type Single { payer: Guest, guest: Guest }

// Adds the lines of a single match, and returns the case that they should make.
fn add_single(edit lines: List<Line>, single: Single) -> Outcome {
  at = lines.size
  lines.push(:payment(Paid { guest: single.payer, amount: 1000 + at, day: 10 }))
  lines.push(:booking(Room { guest: single.guest, deposit: 1000 + at, booked: 5, due: 15 }))
  Outcome { verdict: :settled, members: [at, at + 1] }
}

// The singles are kept from the model, which couldn't try the subsets of so many rows.
fn expect_agreement(lines: [Line], crowd: Crowd = :absent, singles: [Single] = []) {
  var expected = model.predict(lines, crowd), all = lines.list()
  for single in singles { expected.push(add_single(edit all, single)) }
  for is_reversed in [false, true] { expect actual(all, is_reversed) == in_order(expected) }
}

// ---- Drawing rows ----

// The days are on and around each edge of a booking's dates, and most are on time.
const paid_days: List<Int> = [10, 12, 6, 10, 15, 20, 10, 25, 26]
const booked_days: List<Int> = [5, 6, 10]
const due_days: List<Int> = [15, 10, 20]

// One name, with each of two company forms and with none.
const by_form: List<Guest> = [:person, :stock, :limited]

// No break tells any of these apart.
const unparted: List<Guest> = by_form + [:voiced]

fn one_of<T: Copy>(choices: [T], edit rng: random.Rng) -> T { choices[rng.below(choices.size)] }

fn random_paid(guest: Guest, edit rng: random.Rng, most: Int = 6) -> Line {
  :payment(Paid { guest, amount: 1 + rng.below(most), day: one_of(paid_days, edit rng) })
}

fn random_room(guest: Guest, edit rng: random.Rng) -> Line {
  :booking(Room {
    guest,
    deposit: 1 + rng.below(6),
    booked: one_of(booked_days, edit rng),
    due: one_of(due_days, edit rng),
  })
}

fn random_line(guest: Guest, edit rng: random.Rng) -> Line {
  if rng.below(2) == 0 { random_paid(guest, edit rng) } else { random_room(guest, edit rng) }
}

// Whose rows are drawn.
type Mix =
  | one_person
  | mostly_one_person  // These compete the most.
  | any_form
  | any_parting  // Two payers may each fit one booking, and yet differ on another.

fn random_guest(mix: Mix, edit rng: random.Rng) -> Guest {
  match mix {
    :one_person => :person
    :mostly_one_person => if rng.below(3) > 0 { :person } else { one_of(unparted, edit rng) }
    :any_form => one_of(by_form, edit rng)
    :any_parting => one_of(Guest.all, edit rng)
  }
}

fn random_lines(fewest: Int, most: Int, mix: Mix, edit rng: random.Rng) -> List<Line> {
  count = fewest + rng.below(most - fewest + 1)
  List.filled_by(count, _ => random_line(random_guest(mix, edit rng), edit rng))
}

// Decides some of the payments. Most bookings are named alone, and the rest in parties.
fn decide_some(edit lines: List<Line>, edit rng: random.Rng) {
  var parties = List<List<Int>>()
  for at, line in lines {
    if line is :payment(_) { continue }
    if parties.is_empty() or rng.below(4) > 0 { parties.push([]) }
    parties[parties.size - 1].push(at)
  }

  choices = [Decision.aside] + parties.map(rooms => Decision.apply(rooms))
  for edit line in lines {
    if edit line is :payment(paid) and rng.below(5) < 2 {
      paid.decision = one_of(choices, edit rng)
    }
  }
}

// Gives about this many thirds of the payments the number of any line below `end`.
fn number_some(edit lines: List<Line>, thirds: Int, end: Int, edit rng: random.Rng) {
  for edit line in lines {
    if edit line is :payment(paid) and rng.below(3) < thirds { paid.number = rng.below(end) }
  }
}

// A line that Stet generates, and can shrink. Two thirds of them are the same person's.
type Generated = payment(Who, Amount, PaidChoice) | booking(Who, Amount, BookedChoice, DueChoice)
type Who = usual | also_usual | other(Guest)
type Amount = Int where 1 <= it <= 6
type PaidChoice = Int where 0 <= it < 9
type BookedChoice = Int where 0 <= it < 3
type DueChoice = Int where 0 <= it < 3
type GeneratedLines = List<Generated> where it.size <= 9

fn Who.guest(self) -> Guest {
  if self is :other(guest) { guest } else { :person }
}

fn Generated.line(self) -> Line {
  match self {
    :payment(who, amount, day) => :payment(Paid { guest: who.guest(), amount, day: paid_days[day] })
    :booking(who, deposit, booked, due) => :booking(Room {
      guest: who.guest(),
      deposit,
      booked: booked_days[booked],
      due: due_days[due],
    })
  }
}

// ---- The search ----

test "the cases are the model's, in either order of the rows" (generated: GeneratedLines) {
  expect_agreement(generated.map(each => each.line()))
}

test "they're the model's when many rows compete" {
  var rng = random.new(1)
  for _ in 0..1500 {
    expect_agreement(random_lines(4, 9, :mostly_one_person, edit rng))
  }
}

test "they're the model's when the names are parted in every way" {
  var rng = random.new(4)
  for _ in 0..1500 { expect_agreement(random_lines(4, 9, :any_parting, edit rng)) }
}

// ---- Decisions and numbers ----

test "they're the model's when the staff have decided some of the payments" {
  var rng = random.new(5)
  mix = each(Mix.mostly_one_person, :any_parting)
  for _ in 0..1000 {
    var lines = random_lines(3, 9, mix, edit rng)
    decide_some(edit lines, edit rng)
    expect_agreement(lines)
  }
}

test "they're the model's when some of the slips are numbered" {
  var rng = random.new(6)
  mix = each(Mix.mostly_one_person, :any_parting)
  has_decisions = each(false, true)
  for _ in 0..1000 {
    var lines = random_lines(3, 9, mix, edit rng)
    if has_decisions { decide_some(edit lines, edit rng) }
    end = lines.size
    number_some(edit lines, thirds: 2, end: end, rng: edit rng)
    expect_agreement(lines)
  }
}

// The readings have no form, so only the slips say whose a booking is.
test "they're the model's when two companies number some of their slips" {
  var rng = random.new(7)
  for _ in 0..1000 {
    rooms = List.filled_by(1 + rng.below(3), _ => random_room(:person, edit rng))
    var slips = List.filled_by(2 + rng.below(5), _ => {
      random_paid(one_of(by_form, edit rng), edit rng, most: 3)
    })

    number_some(edit slips, thirds: 1, end: rooms.size, rng: edit rng)
    expect_agreement(rooms + slips)
  }
}

// ---- Crowds ----

// Either fits every row that anything fits. Its copies are rivals, so they keep a pool large.
const fillers: List<Line> = [
  :payment(Paid { guest: :person, amount: 6, day: 10 }),
  :booking(Room { guest: :person, deposit: 6, booked: 5, due: 20 }),
]

test "they're the model's among more than 24 namesakes" {
  var rng = random.new(2)
  for _ in 0..150 {
    var lines = random_lines(0, 15, :one_person, edit rng)
    filler = one_of(fillers, edit rng)
    lines.grow_by(25 + rng.below(8), filler)
    rng.shuffle(edit lines)
    expect_agreement(lines, crowd: :lasting)
  }
}

// With 15 single matches, at most 24 rows have forms that agree, so there's no crowd.
test "they're the model's among many single matches that lack a form" {
  var rng = random.new(8)
  single = each(Single { payer: :stock, guest: :person }, Single { payer: :person, guest: :stock })
  (count, crowd) = each((24, Crowd.passing), (15, Crowd.absent))
  for _ in 0..100 {
    expect_agreement(random_lines(4, 9, :any_form, edit rng), crowd, List.filled(count, single))
  }
}

test "an exact payment that nothing else could use settles, among any number of namesakes" {
  var rng = random.new(9)
  single = Single { payer: each(Guest.person, :stock), guest: each(Guest.person, :stock) }
  for _ in 0..30 {
    common = one_of(by_form, edit rng)
    var lines = List.filled_by(rng.below(60), _ => {
      random_line(if rng.below(4) > 0 { common } else { one_of(Guest.all, edit rng) }, edit rng)
    })

    settled = add_single(edit lines, single)
    expect actual(lines, is_reversed: false).has(settled)
  }
}

test "of two like rows, one is never settled without the other" {
  var rng = random.new(3)
  mix = each(Mix.mostly_one_person, :any_parting)
  for _ in 0..150 {
    var lines = random_lines(10, 59, mix, edit rng)
    original = rng.below(lines.size)
    lines.push(lines[original])
    outcomes = actual(lines, is_reversed: false)
    expect actual(lines, is_reversed: true) == outcomes
    for case in outcomes.filter(each => each.verdict is :settled | :short) {
      expect case.members.has(original) == case.members.has(lines.size - 1)
    }
  }
}

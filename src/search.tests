// Compares the search with a slow model, which weighs every subset against every other.
import random
import ./ledger
import ./numbers
import ./samples

// `breaks` lists how many letters stand before each of a name's breaks.
table Guest | slip: Str  | reading: Str    | family: Int | form: Str | breaks: Str {
  person    | "ｻﾄｳﾐｷ"    | "さとーみき"    | 1           | ""        | ""
  stock     | "ｶ)ｻﾄｳ ﾐｷ" | "㈱さとう みき" | 1           | "stock"   | "3"
  limited   | "ｻﾄｳﾐ ｷ(ﾕ" | "㈲サトオミ キ" | 1           | "limited" | "4"
  voiced    | "ｻﾄﾞｳﾐｷ"   | "さどうみき"    | 2           | ""        | ""
  sato      | "ｻﾄｳ ﾐｷ"   | "さとー・みき"  | 1           | ""        | "3"
  satomi    | "ｻﾄｳﾐ ｷ"   | "さとうみ　き"  | 1           | ""        | "4"
  in_three  | "ｻﾄ- ﾐ ｷ"  | "さとう み き"  | 1           | ""        | "34"
}

// Most rows are the same person's, so that they compete.
type Who = usual | also_usual | other(Guest)
type Step = Int where 0 <= it <= 2
type Amount = Int where 1 <= it <= 6

// For a payment, `first` and `second` give its day. For a booking, they give its first and due
// days.
type Line { is_payment: Bool, who: Who, amount: Amount, first: Step, second: Step }

fn Line.guest(self) -> Guest {
  if @who is :other(guest) { guest } else { :person }
}

fn Line.day(self) -> Int { [10, 12, 6, 10, 15, 20, 10, 25, 26][@first * 3 + @second] }
fn Line.booked(self) -> Int { [5, 6, 10][@first] }
fn Line.due(self) -> Int { [15, 10, 20][@second] }

fn Guest.has_break_beyond(self, other: Guest) -> Bool {
  @breaks.bytes.any(place => not other.breaks.has(place))
}

fn model_fits(paid: Line, room: Line) -> Bool {
  forms = [paid.guest().form, room.guest().form]
  is_parted_differently = forms.all(form => form.is_empty())
    and paid.guest().has_break_beyond(room.guest())
    and room.guest().has_break_beyond(paid.guest())
  paid.guest().family == room.guest().family
    and not is_parted_differently
    and (forms[0] == forms[1] or forms.any(form => form.is_empty()))
    and room.booked() <= paid.day() <= 25
}

// Who sent each booking's numbered slips, by its line.
type Senders = List<List<Guest>>

fn has_two_companies(lines: [Line], senders: Senders, members: [Int]) -> Bool {
  guests = members.flat_map(at => senders[at] + [lines[at].guest()])
  guests.has(:stock) and guests.has(:limited)
}

fn balance(lines: [Line], members: [Int]) -> Int {
  members.sum(at => if lines[at].is_payment { lines[at].amount } else { -lines[at].amount })
}

fn pairs(lines: [Line], members: [Int]) -> List<(Line, Line)> {
  var all = List<(Line, Line)>()
  for a in members {
    for b in members {
      if lines[a].is_payment and not lines[b].is_payment { all.push((lines[a], lines[b])) }
    }
  }

  all
}

type Crowd =
  | absent
  | lasting  // Over 24 rows are left after the single matches.
  | passing  // Until those are made, the rows with ㈱ are a crowd, and so are those with no form.

// The lighter a match is, the better.
type Match { members: List<Int>, weight: (Int, Int, Bool) }

fn weigh(lines: [Line], senders: Senders, members: [Int], crowd: Crowd) -> Match? {
  if members.size > 6 or balance(lines, members) != 0 { return none }
  links = pairs(lines, members)
  if not links.all(((paid, room)) => model_fits(paid, room)) { return none }
  if has_two_companies(lines, senders, members) { return none }
  lacks_form = links.any(((paid, room)) => paid.guest().form != room.guest().form)
  is_late = links.any(((paid, room)) => paid.day() > room.due())
  is_in_crowd = crowd is :passing and lines[members[0]].guest().form is "stock" | ""
  is_single = members.size == 2

  // In a crowd, a combination whose forms agree comes after a single match that lacks one.
  rank = if lacks_form and is_single {
    1
  } else if lacks_form {
    3
  } else if is_in_crowd and not is_single {
    2
  } else {
    0
  }

  Match { members, weight: (rank, members.size, is_late) }
}

// In a lasting crowd, only single matches are sought.
fn all_matches(lines: [Line], senders: Senders, crowd: Crowd) -> List<Match> {
  var subsets = List<List<Int>>()
  if crowd is :lasting {
    for second in 0..lines.size {
      for first in 0..second { subsets.push([first, second]) }
    }
  } else {
    for mask in 1..(1 << lines.size) {
      subsets.push(List.filled_by(lines.size, at => at).filter(at => ((mask >> at) & 1) == 1))
    }
  }

  subsets
    .filter_map(members => weigh(lines, senders, members, crowd))
    .sorted_by(each => each.weight)
}

fn Match.overlaps(self, other: Match) -> Bool { @members.any(at => other.members.has(at)) }

fn Match.is_unrivaled(self, live: [Match]) -> Bool {
  live.all(other => other == self or other.weight > @weight or not @overlaps(other))
}

fn leftover_verdict(
  lines: [Line],
  senders: Senders,
  members: [Int],
  is_tied: Bool,
  is_untried: Bool,
) -> Str {
  rooms = members.count(at => not lines[at].is_payment)
  fits = pairs(lines, members).all(((paid, room)) => model_fits(paid, room))
  excess = balance(lines, members)
  if rooms == 0 { return "no_booking" }
  if rooms == members.size { return "unpaid" }
  if is_untried { return "crowded" }
  if is_tied { return "tied" }
  if excess > 0 { return "overpaid" }
  if fits and has_two_companies(lines, senders, members) { return "two_companies" }
  if fits and excess == 0 { return "settled" }
  if fits and rooms == 1 { "short" } else { "unclear" }
}

type Outcome { verdict: Text, members: List<Int> }

fn match_by_model(lines: [Line], senders: Senders, crowd: Crowd) -> List<Outcome> {
  var live = all_matches(lines, senders, crowd)
  var left = List.filled_by(lines.size, at => at)
  var outcome = List<Outcome>()
  while live.find_where(each => each.is_unrivaled(live)) is some(best) {
    winner = copy live[best]
    outcome.push(Outcome { verdict: "settled", members: winner.members })
    live.retain(each => not each.overlaps(winner))
    left.retain(at => not winner.members.has(at))
  }

  while left.pop() is some(first) {
    var members: List<Int> = [first]
    while left.find_where(at => members.any(each => {
      pairs(lines, [at, each]).any(((paid, room)) => model_fits(paid, room))
    })) is some(next) {
      members.push(left.remove(next))
    }

    is_tied = live.any(each => members.has(each.members[0]))

    // A crowd in which every row is already in a tie has nothing left to try.
    is_untried = crowd is :lasting and members.any(at => not live.any(each => each.members.has(at)))
    outcome.push(Outcome {
      verdict: leftover_verdict(lines, senders, members, is_tied, is_untried),
      members,
    })
  }

  outcome
}

// The lines of the bookings that the staff gave a payment to, by its line. None sets it aside.
type Decided = Map<Int, List<Int>>

fn given_to(rooms: [Int], decided: Decided) -> List<Int> {
  decided.keys().filter(at => decided[at] == rooms)
}

// The line that a payment's number gives, by its own line. That needn't be a booking's.
type Numbers = Map<Int, Int>

fn model(lines: [Line], crowd: Crowd, decided: Decided, written: Numbers) -> List<Text> {
  var outcome = List<Outcome>(), owing = lines.list()
  var left = List.filled_by(lines.size, at => at).filter(at => not decided.has(at))
  for at, rooms in decided {
    members = given_to(rooms, decided) + rooms
    excess = balance(lines, members)
    if rooms.is_empty() {
      outcome.push(Outcome { verdict: "set_aside", members: [at] })
    } else if excess < 0 and rooms is [room] {
      owing[room].amount = -excess
    } else {
      outcome.push_unique(Outcome {
        verdict: if excess < 0 { "short" } else { "settled" },
        members,
      })

      left.retain(each => not rooms.has(each))
    }
  }

  // No reading here has a digit, so a slip whose number can't be used fits nothing.
  var used = Decided()
  for at, room in written {
    if decided.has(at) { continue }
    left.retain(each => each != at)
    if left.has(room) and not lines[room].is_payment and model_fits(lines[at], lines[room]) {
      used[at] = [room]
    } else {
      outcome.push(Outcome { verdict: "no_booking", members: [at] })
    }
  }

  senders = List.filled_by(lines.size, room => given_to([room], used).map(at => lines[at].guest()))
  for room in left.filter(at => not lines[at].is_payment) {
    slips = given_to([room], used)
    excess = balance(owing, slips + [room])
    if excess < 0 {
      owing[room].amount = -excess
    } else {
      if_exact = if has_two_companies(lines, senders, [room]) { "two_companies" } else { "settled" }
      outcome.push(Outcome {
        verdict: if excess == 0 { if_exact } else { "overpaid" },
        members: given_to([room], decided) + slips + [room],
      })

      left.retain(each => each != room)
    }
  }

  for found in match_by_model(left.map(at => owing[at]), left.map(at => senders[at]), crowd) {
    members = found.members.map(at => left[at])
    slips = members.flat_map(at => given_to([at], used))
    parts = members.flat_map(at => given_to([at], decided)) + slips
    is_part_paid = found.verdict == "unpaid" and not parts.is_empty()
    if_part_paid = if has_two_companies(lines, senders, members) {
      "two_companies"
    } else {
      "short"
    }

    outcome.push(Outcome {
      verdict: if is_part_paid { if_part_paid } else { found.verdict[..] },
      members: members + parts,
    })
  }

  outcome.map(each => "{each.verdict} {each.members.sorted()}").sorted()
}

// A payer and a guest who fit, with an amount that's too large for any other match. Their rows are
// numbered from 100.
type Single = (Guest, Guest)

fn settled_single(at: Int) -> Text { "settled [{100 + 2 * at}, {101 + 2 * at}]" }

fn actual(
  lines: [Line],
  is_reversed: Bool,
  decided: Decided = Map(),
  written: Numbers = Map(),
  singles: [Single] = [],
) -> List<Text> {
  var payments = List<Payment>(), bookings = List<Booking>()
  for at, line in lines {
    guest = line.guest()
    if line.is_payment {
      payer = if written.get(at) is some(room) { "{room} {guest.slip}" } else { "{guest.slip}" }
      var payment = samples.payment(at, payer, line.amount, line.day())
      if decided.get(at) is some(rooms) {
        payment.destination = if rooms.is_empty() {
          :aside
        } else {
          :assigned(rooms.map(room => "{room}").sorted())
        }
      }

      payments.push(payment)
    } else {
      bookings.push(samples.booking("{at}", guest.reading, line.amount, line.booked(), line.due()))
    }
  }

  for at, (payer, guest) in singles {
    payments.push(samples.payment(100 + 2 * at, payer.slip, 1000 + at))
    bookings.push(samples.booking("{101 + 2 * at}", guest.reading, 1000 + at))
  }

  if is_reversed {
    payments.reverse()
    bookings.reverse()
  }

  ledger.reconcile(numbers.follow(payments, bookings), bookings)
    .map(case => {
      rooms = case.bookings.map(booking => booking.id.to_int() else panic("ids are numbers here"))
      "{case.verdict.name} {(case.payments.map(payment => payment.row) + rooms).sorted()}"
    })
    .sorted()
}

fn expect_agreement(
  lines: [Line],
  crowd: Crowd = :absent,
  decided: Decided = Map(),
  written: Numbers = Map(),
  singles: [Single] = [],
) {
  settled = List.filled_by(singles.size, at => settled_single(at))
  expected = (model(lines, crowd, decided, written) + settled).sorted()
  for is_reversed in [false, true] {
    expect actual(lines, is_reversed, decided, written, singles) == expected
  }
}

type Lines = List<Line> where it.size <= 9

test "the cases are the model's, in either order of the rows" (lines: Lines) {
  expect_agreement(lines)
}

// This draws from the first four guests, whom no break tells apart.
fn random_line(edit rng: random.Rng) -> Line {
  Line {
    is_payment: rng.below(2) == 0,
    who: if rng.below(3) > 0 { :usual } else { :other(Guest.all[rng.below(4)]) },
    amount: 1 + rng.below(6),
    first: rng.below(3),
    second: rng.below(3),
  }
}

fn parted_line(edit rng: random.Rng) -> Line {
  guest = Guest.all[rng.below(Guest.all.size)]
  Line { ..random_line(edit rng), who: :other(guest) }
}

test "they're the model's when many rows compete" {
  var rng = random.new(1)
  for _ in 0..1500 {
    expect_agreement(List.filled_by(4 + rng.below(6), _ => random_line(edit rng)))
  }
}

// Two payers may each fit one booking, and yet differ on another.
test "they're the model's when the names are parted in every way" {
  var rng = random.new(4)
  for _ in 0..1500 {
    expect_agreement(List.filled_by(4 + rng.below(6), _ => parted_line(edit rng)))
  }
}

// Decides some of the payments. Most bookings are named alone, and the rest in parties.
fn random_decisions(lines: [Line], edit rng: random.Rng) -> Decided {
  var choices: List<List<Int>> = [[]], decided = Decided()
  for at, line in lines {
    if line.is_payment { continue }
    last = choices.size - 1
    if last > 0 and rng.below(4) == 0 { choices[last].push(at) } else { choices.push([at]) }
  }

  for at, line in lines {
    if line.is_payment and rng.below(5) < 2 { decided[at] = choices[rng.below(choices.size)] }
  }

  decided
}

test "they're the model's when the staff have decided some of the payments" {
  var rng = random.new(5)
  has_partings = each(false, true)
  for _ in 0..1000 {
    lines = List.filled_by(3 + rng.below(7), _ => {
      if has_partings { parted_line(edit rng) } else { random_line(edit rng) }
    })

    expect_agreement(lines, decided: random_decisions(lines, edit rng))
  }
}

fn random_numbers(lines: [Line], edit rng: random.Rng) -> Numbers {
  var written = Numbers()
  for at, line in lines {
    if line.is_payment and rng.below(3) > 0 { written[at] = rng.below(lines.size) }
  }

  written
}

test "they're the model's when some of the slips are numbered" {
  var rng = random.new(6)
  has_partings = each(false, true)
  has_decisions = each(false, true)
  for _ in 0..1000 {
    lines = List.filled_by(3 + rng.below(7), _ => {
      if has_partings { parted_line(edit rng) } else { random_line(edit rng) }
    })

    decided = if has_decisions { random_decisions(lines, edit rng) } else { Decided() }
    expect_agreement(lines, decided: decided, written: random_numbers(lines, edit rng))
  }
}

// The readings have no form, so only the slips say whose a booking is.
test "they're the model's when two companies number some of their slips" {
  var rng = random.new(7)
  for _ in 0..1000 {
    rooms = List.filled_by(1 + rng.below(3), _ => {
      Line { ..random_line(edit rng), is_payment: false, who: :usual }
    })

    slips = List.filled_by(2 + rng.below(5), _ => {
      payer = [Guest.stock, :limited, :person][rng.below(3)]
      amount = 1 + rng.below(3)
      Line { ..random_line(edit rng), is_payment: true, who: :other(payer), amount }
    })

    var written = Numbers()
    for at in 0..slips.size {
      if rng.below(3) == 0 { written[rooms.size + at] = rng.below(rooms.size) }
    }

    expect_agreement(rooms + slips, written: written)
  }
}

test "they're the model's among more than 24 namesakes" {
  var rng = random.new(2)
  for _ in 0..150 {
    var lines = List.filled_by(rng.below(16), _ => Line { ..random_line(edit rng), who: :usual })

    // These fit every row that anything fits, and none of them can win, so the pool stays large.
    is_payment = rng.below(2) == 0
    like = Line {
      is_payment,
      who: :usual,
      amount: 6,
      first: 0,
      second: if is_payment { 0 } else { 2 },
    }

    lines.grow_by(25 + rng.below(8), like)
    rng.shuffle(edit lines)
    expect_agreement(lines, crowd: :lasting)
  }
}

// With 15 single matches, at most 24 rows have forms that agree, so there's no crowd.
test "they're the model's among many single matches that lack a form" {
  var rng = random.new(8)
  single: Single = each((Guest.stock, Guest.person), (Guest.person, Guest.stock))
  (count, crowd) = each((24, Crowd.passing), (15, Crowd.absent))
  for _ in 0..100 {
    lines = List.filled_by(4 + rng.below(6), _ => {
      Line { ..random_line(edit rng), who: :other(Guest.all[rng.below(3)]) }
    })

    expect_agreement(lines, crowd, singles: List.filled(count, single))
  }
}

test "an exact payment that nothing else could use settles, among any number of namesakes" {
  var rng = random.new(9)
  single: Single = (each(Guest.person, :stock), each(Guest.person, :stock))
  for _ in 0..30 {
    common = Guest.all[rng.below(3)]
    lines = List.filled_by(rng.below(60), _ => {
      line = parted_line(edit rng)
      if rng.below(4) > 0 { Line { ..line, who: :other(common) } } else { line }
    })

    expect actual(lines, is_reversed: false, singles: [single]).has(settled_single(0))
  }
}

// This needs no model, so its pools can be of any size, and mix names and forms.
test "of two like rows, one is never settled without the other" {
  var rng = random.new(3)
  has_partings = each(false, true)
  for _ in 0..150 {
    var lines = List.filled_by(10 + rng.below(50), _ => {
      if has_partings { parted_line(edit rng) } else { random_line(edit rng) }
    })

    original = rng.below(lines.size)
    lines.push(lines[original])
    outcome = actual(lines, is_reversed: false)
    expect actual(lines, is_reversed: true) == outcome
    for case in outcome {
      (verdict, listed) = case.cut(' ')
      members = (listed else "").trim_chars(ascii_set("[]")).split_text(", ")
      if verdict == "settled" or verdict == "short" {
        expect members.has("{original}") == members.has("{lines.size - 1}")
      }
    }
  }
}

// A slow model of the decisions, the numbers, the search and the verdicts. It weighs every subset
// against every other, and calls none of the program's code. Start reading at `predict`.
import ../cases { Verdict }
import ./lines { Guest, Line, Paid, Room, check_in }

// A case, with its lines in order.
pub data Outcome { verdict: Verdict, members: List<Int> }

// The model doesn't count rows, so a test says whether its lines are in a crowd.
pub type Crowd =
  | absent
  | lasting  // Over 24 rows are left after the single matches.
  | passing  // Until those are made, the rows with ㈱ are a crowd, and so are those with no form.

type Model {
  lines: [Line],
  crowd: Crowd,
  left: List<Int>,         // The lines that are in no case yet, and are no booking's part.
  parts: List<List<Int>>,  // By a booking's line, the payments that go wherever it does.
  outcomes: List<Outcome> = [],
}

pub fn predict(lines: [Line], crowd: Crowd) -> List<Outcome> {
  var model = Model {
    lines,
    crowd,
    left: List.filled_by(lines.size, at => at),
    parts: List.filled(lines.size, []),
  }

  model.follow_decisions()
  model.follow_numbers()
  model.close_paid_rooms()
  tied = model.make_matches()
  model.close_leftovers(tied)
  model.outcomes
}

// ---- What every step uses ----

fn has_break_beyond(one: Guest, other: Guest) -> Bool {
  one.breaks.bytes.any(place => not other.breaks.has(place))
}

fn fits(paid: Paid, room: Room) -> Bool {
  forms = [paid.guest.form, room.guest.form]
  is_parted_differently = forms.all(form => form.is_empty())
    and has_break_beyond(paid.guest, room.guest)
    and has_break_beyond(room.guest, paid.guest)
  paid.guest.family == room.guest.family
    and not is_parted_differently
    and (forms[0] == forms[1] or forms.any(form => form.is_empty()))
    and room.booked <= paid.day <= check_in
}

// Returns each payment among these lines with each booking.
fn Model.pairs(self, members: [Int]) -> List<(Paid, Room)> {
  var all = List<(Paid, Room)>()
  for one in members {
    for other in members {
      if @lines[one] is :payment(paid) and @lines[other] is :booking(room) {
        all.push((paid, room))
      }
    }
  }

  all
}

fn Model.all_fit(self, members: [Int]) -> Bool {
  @pairs(members).all(((paid, room)) => fits(paid, room))
}

// What came for these lines, their parts included, less their deposits.
fn Model.excess(self, members: [Int]) -> Int {
  members.sum(at => match @lines[at] {
    :payment(paid) => paid.amount
    :booking(room) => @excess(@parts[at]) - room.deposit
  })
}

fn Model.with_parts(self, members: [Int]) -> List<Int> {
  members + members.flat_map(at => @parts[at])
}

fn Model.decision(self, at: Int) -> lines.Decision? {
  if @lines[at] is :payment(paid) { paid.decision } else { none }
}

// A numbered slip's company counts, but not a decided payment's.
fn Model.has_two_companies(self, members: [Int]) -> Bool {
  guests = @with_parts(members).filter(at => @decision(at) is none).map(at => @lines[at].guest())
  guests.has(:stock) and guests.has(:limited)
}

fn Model.add_parts(edit self, room: Int, payments: [Int]) {
  @parts[room].extend(payments)
  @left.retain(at => not payments.has(at))
}

fn Model.close(edit self, verdict: Verdict, members: [Int]) {
  @outcomes.push(Outcome { verdict, members: @with_parts(members).sorted() })
  @left.retain(at => not members.has(at))
}

// ---- Decisions and numbers ----

fn Model.follow_decisions(edit self) {
  for at in @left.filter(each => @decision(each) == :aside) { @close(:set_aside, [at]) }

  while @left.filter_map(at => @decision(at)) is [:apply(rooms), ..] {
    payments = @left.filter(at => @decision(at) == :apply(rooms))
    if @excess(payments + rooms) >= 0 {
      @close(:settled, payments + rooms)
    } else if rooms is [room] {
      @add_parts(room, payments)
    } else {
      @close(:short, payments + rooms)
    }
  }
}

fn Model.follow_numbers(edit self) {
  for at in copy @left {
    :payment(paid) = @lines[at] else continue
    number = paid.number else continue
    if @left.has(number) and @lines[number] is :booking(room) and fits(paid, room) {
      @add_parts(number, [at])
    } else {
      // No reading here has a digit, so a slip whose number can't be used fits nothing.
      @close(:no_booking, [at])
    }
  }
}

// A booking whose parts reach its deposit takes nothing else.
fn Model.close_paid_rooms(edit self) {
  for room in @left.filter(at => @lines[at] is :booking(_) and @excess([at]) >= 0) {
    if @excess([room]) > 0 {
      @close(:overpaid, [room])
    } else {
      @close(if @has_two_companies([room]) { :two_companies } else { :settled }, [room])
    }
  }
}

// ---- Matches ----

// The best come first.
type Rank = forms_agree | single_lacking_form | combination_in_crowd | combination_lacking_form

// The lighter a match is, the better. It's weighed by its rank, its size and whether it's late.
type Match { members: List<Int>, weight: (Int, Int, Bool) }

fn Model.rank(self, members: [Int]) -> Rank {
  is_single = members.size == 2
  if @pairs(members).any(((paid, room)) => paid.guest.form != room.guest.form) {
    return if is_single { :single_lacking_form } else { :combination_lacking_form }
  }

  is_in_crowd = @crowd is :passing and members.all(at => @lines[at].guest().form is "stock" | "")
  if is_in_crowd and not is_single { :combination_in_crowd } else { :forms_agree }
}

fn Model.weigh(self, members: [Int]) -> Match? {
  if members.size > 6 or @excess(members) != 0 { return none }
  if not @all_fit(members) or @has_two_companies(members) { return none }
  is_late = @pairs(members).any(((paid, room)) => paid.day > room.due)
  Match { members, weight: (Int(@rank(members)), members.size, is_late) }
}

fn every_pair(items: [Int]) -> List<List<Int>> {
  var all = List<List<Int>>()
  for at, second in items {
    for first in items[..at] { all.push([first, second]) }
  }

  all
}

// This leaves out the empty one.
fn every_subset(items: [Int]) -> List<List<Int>> {
  var all = List<List<Int>>()
  for item in items { all.append([[item]] + all.map(subset => subset + [item])) }
  all
}

fn Match.overlaps(self, other: Match) -> Bool { @members.any(at => other.members.has(at)) }

fn Match.is_unrivaled(self, live: [Match]) -> Bool {
  live.all(other => other == self or other.weight > @weight or not @overlaps(other))
}

// Settles each match that has no rival as good, and returns the lines of the matches that remain.
fn Model.make_matches(edit self) -> List<Int> {
  tried = if @crowd is :lasting { every_pair(@left) } else { every_subset(@left) }
  var live = tried.filter_map(members => @weigh(members)).sorted_by(each => each.weight)
  while live.find_where(each => each.is_unrivaled(live)) is some(best) {
    winner = copy live[best]
    @close(:settled, winner.members)
    live.retain(each => not each.overlaps(winner))
  }

  Set.of(live.flat_map(each => each.members)).keys()
}

// ---- What's left ----

// Returns a line, with all that are left and could go with it, or with one of those.
fn Model.linked_to(self, first: Int) -> List<Int> {
  var members: List<Int> = [first]
  while @left.first_where(
    at => not members.has(at)
      and members.any(each => { @pairs([at, each]).any(((paid, room)) => fits(paid, room)) })
  ) is some(next) {
    members.push(next)
  }

  members
}

fn Model.lone_verdict(self, at: Int) -> Verdict {
  if @lines[at] is :payment(_) { return :no_booking }
  if @parts[at].is_empty() { return :unpaid }
  if @has_two_companies([at]) { :two_companies } else { :short }
}

fn Model.leftover_verdict(self, members: [Int], tied: [Int]) -> Verdict {
  if members is [only] { return @lone_verdict(only) }

  // A crowd in which every row is already in a tie has nothing left to try.
  if @crowd is :lasting and not members.all(at => tied.has(at)) { return :crowded }
  if members.any(at => tied.has(at)) { return :tied }
  if @excess(members) > 0 { return :overpaid }
  if not @all_fit(members) { return :unclear }
  if @has_two_companies(members) { return :two_companies }
  if @excess(members) == 0 { return :settled }
  if members.count(at => @lines[at] is :booking(_)) == 1 { :short } else { :unclear }
}

fn Model.close_leftovers(edit self, tied: [Int]) {
  while @left.first() is some(first) {
    members = @linked_to(first)
    @close(@leftover_verdict(members, tied), members)
  }
}

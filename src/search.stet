// Sorts payments and bookings into groups, each of which becomes one case.
//
// It looks for matches whose amounts are equal, in rounds, from the best kind to the worst.
// A match is made only if no other that's as good or better wants any part of it. What's left
// is grouped with whatever it could still belong to.
part proofs/search

import ./cases { Doubt }
import ./company
import ./names
import ./records { Booking, Payment, Yen }

// A match has at most this many payments and bookings together.
const max_pieces = 6

// Matches of over two pieces are only sought in a pool of at most this many. The work grows with
// the sixth power of a pool's size, and so does the chance that amounts agree by accident.
const max_pool = 24

// A booking as the search sees it, after the payments that are earmarked for it.
pub data Bill {
  booking: Booking,                // A copy, since the search is slower through a borrow.
  owed: Yen,                       // The rest of its deposit, which is what a match has to pay.
  slip_forms: List<company.Form>,  // The company forms on its numbered slips.
}

// Says which group each payment and each booking is in, as an index of `doubts`.
pub data Grouping { doubts: List<Doubt?>, of_payments: List<Int>, of_bookings: List<Int> }

// A payment, or a booking by its bill. The payments are numbered first, and the bookings after
// them.
type Entry = Int

// What a round accepts, beyond what any match needs.
type Standard { allows_missing_form: Bool, allows_late: Bool }

const highest_standard = Standard { allows_missing_form: false, allows_late: false }
const lowest_standard = Standard { allows_missing_form: true, allows_late: true }

type Search {
  payments: [Payment],
  bills: [Bill],
  groups: List<Int?>,    // By entry. An entry is *open* until it has one.
  doubts: List<Doubt?>,  // By entry. One that's in doubt stays open, but is never matched.
  group_doubts: List<Doubt?> = [],
}
  claim @groups.size == @payments.size + @bills.size and @doubts.size == @groups.size

fn Search.is_payment(self, entry: Entry) -> Bool { entry < @payments.size }

fn Search.bill(self, entry: Entry) -> read Bill { @bills[entry - @payments.size] }

// The entries of a match add up to 0.
fn Search.signed_amount(self, entry: Entry) -> Int {
  if @is_payment(entry) { @payments[entry].amount } else { -@bill(entry).owed }
}

fn Search.form(self, entry: Entry) -> company.Form? {
  if @is_payment(entry) { @payments[entry].name.form } else { @bill(entry).booking.name.form }
}

// A booking's numbered slips are a part of any match that it's in, so their forms count too.
fn Search.has_two_companies(self, entries: [Entry]) -> Bool {
  spec rules = @rules(lowest_standard)
  claim if rules.is_one_company(entries) { not result }

  var forms = List<company.Form?>()
  for entry in entries {
    invariant every each in forms {
      if each is some(form) { rules.any_has_form(entries, form) }
    }

    forms.push(@form(entry))
    if @is_payment(entry) { continue }
    for form in @bill(entry).slip_forms { forms.push(form) }
  }

  names.forms_differ(forms)
}

fn Search.links(self, payment_entry: Entry, booking_entry: Entry, standard: Standard) -> Bool {
  payment = @payments[payment_entry]
  booking = @bill(booking_entry).booking
  (standard.allows_late or not payment.is_late_for(booking))
    and (standard.allows_missing_form or payment.name.form == booking.name.form)
    and payment.fits(booking)
}

// Splits entries into pools, so that no link joins two pools. Each has its payments first.
fn Search.pools(self, entries: [Entry], standard: Standard) -> List<List<Entry>> {
  claim every pool in result { @rules(standard).is_pool(pool, entries) }
  claim every entry in entries {
    any pool in result { pool.has(entry) }
  }

  var payments = entries.filter(entry => @is_payment(entry))
  var bookings = entries.filter(entry => not @is_payment(entry))
  var pools = List<List<Entry>>()
  while payments.pop() is some(first) {
    invariant @rules(standard).is_split_so_far(entries, pools, [], payments, bookings)

    var pool: List<Entry> = [first], next = 0
    while pool.get(next) is some(entry) {
      invariant @rules(standard).is_split_so_far(entries, pools, pool, payments, bookings)
      invariant 0 <= next <= pool.size
      invariant every seen in pool[..next] {
        (every booking in bookings { not @rules(standard).joins(seen, booking) })
          and (every payment in payments { not @rules(standard).joins(payment, seen) })
      }

      if @is_payment(entry) {
        move_where(edit bookings, edit pool, booking => @links(entry, booking, standard))
      } else {
        move_where(edit payments, edit pool, payment => @links(payment, entry, standard))
      }

      next += 1
    }

    pools.push(pool.sorted())
  }

  for booking in bookings { pools.push([booking]) }
  pools
}

fn move_where(edit source: List<Entry>, edit target: List<Entry>, is_moved: fn(Entry) -> Bool) {
  claim source == (old source).filter(entry => not is_moved(entry))
  claim target == old target + (old source).filter(is_moved)

  source.retain(entry => {
    moves = is_moved(entry)
    if moves { target.push(entry) }
    not moves
  })
}

// The matches of one round. Ties can be very many, so it keeps only the ones that might win.
type Contest {
  wanted: Map<Entry, Int> = Map(),
  hopefuls: List<List<Entry>> = [],
  offered: ProofOnly<List<List<Entry>>> = proof_only([]),
}
  // Counting to 2 is enough to see a tie, and `increment` stops at the largest Int.
  claim every entry: Entry {
    (@wanted.get(entry) else 0) >= min(2, @offered.count(offer => offer.has(entry)))
  }
  claim every entry, _ in @wanted {
    any offer in @offered { offer.has(entry) }
  }
  claim every hopeful in @hopefuls { @offered.has(hopeful) }

fn Contest.offer(edit self, entries: [Entry]) {
  claim @offered == old @offered + [entries]

  if not entries.any(entry => @wanted.has(entry)) { @hopefuls.push(entries.list()) }
  for at, entry in entries {
    invariant every each: Entry {
      (@wanted.get(each) else 0)
        >= min(2, @offered.count(offer => offer.has(each)) + entries[..at].count_of(each))
    }

    invariant every each, _ in @wanted { (old @wanted).has(each) or entries.has(each) }

    @wanted.increment(entry)
  }

  @offered = proof_only(@offered + [entries])
}

fn Search.all_linked(self, entries: [Entry], standard: Standard) -> Bool {
  claim if is_ascending(entries) and @rules(standard).all_join(entries) { result }

  split = entries.count(entry => @is_payment(entry))
  entries[..split].all(payment => entries[split..].all(each => @links(payment, each, standard)))
    and not @has_two_companies(entries)
}

// Offers each match that's made by adding `count` entries of `rest` to `chosen`.
fn Search.offer_matches(
  self,
  edit chosen: List<Entry>,
  balance: Int,
  rest: [Entry],
  count: Int,
  standard: Standard,
  edit contest: Contest,
) {
  claim chosen == old chosen
  claim every offer in contest.offered {
    (old contest).offered.has(offer)
      or every each in offer { (old chosen).has(each) or rest.has(each) }
  }

  claim every offer in (old contest).offered { contest.offered.has(offer) }
  claim every added: [Entry] {
    if added.size == count and @rules(standard).completes(old chosen, balance, added, rest) {
      contest.offered.has(old chosen + added)
    }
  }

  for at, entry in rest {
    invariant chosen == old chosen
    invariant every offer in contest.offered {
      (old contest).offered.has(offer)
        or every each in offer { (old chosen).has(each) or rest.has(each) }
    }

    invariant every offer in (old contest).offered { contest.offered.has(offer) }
    invariant every added: [Entry] {
      if added.size == count
          and @rules(standard).completes(old chosen, balance, added, rest)
          and rest[..at].has(added[0]) {
        contest.offered.has(old chosen + added)
      }
    }

    next_balance = balance + @signed_amount(entry)
    proof first_step(@rules(standard), chosen, balance, rest, at)

    // The payments come first, so a balance that has been used up never rises again.
    is_promising = if count == 1 { next_balance == 0 } else { next_balance > 0 }
    if not is_promising { continue }
    chosen.push(entry)
    if count == 1 {
      if @all_linked(chosen, standard) { contest.offer(chosen) }
    } else {
      @offer_matches(edit chosen, next_balance, rest[at + 1..], count - 1, standard, edit contest)
    }

    _ = chosen.pop()
  }
}

fn Search.close_group(edit self, entries: [Entry], doubt: Doubt?) {
  claim identical(self, Search { ..old self, groups: @groups, group_doubts: @group_doubts })
  claim @group_doubts == old @group_doubts + [doubt]
  claim @groups.size == old @groups.size
  claim every entry, group in @groups {
    group == if entries.has(entry) { some(old @group_doubts.size) } else { (old @groups)[entry] }
  }

  for entry in entries { @groups[entry] = @group_doubts.size }
  @group_doubts.push(doubt)
}

fn Search.cast_doubt(edit self, entries: [Entry], doubt: Doubt) {
  claim identical(self, Search { ..old self, doubts: @doubts })
  claim @doubts.size == old @doubts.size
  claim every entry, now in @doubts {
    if entries.has(entry) and @is_open(entry) {
      now is not none
    } else {
      now == (old @doubts)[entry]
    }
  }

  claim every entry, was in old @doubts {
    if was is not none { @doubts[entry] == was }
  }

  for entry in entries {
    if @groups[entry] is none and @doubts[entry] is none { @doubts[entry] = doubt }
  }
}

// Makes each match that has no rival, and puts the entries of the others in doubt.
fn Search.award(edit self, contest: Contest, pool: [Entry]) {
  proved require every offer in contest.offered {
    every entry in offer { pool.has(entry) }
  }

  claim @follows(old self, pool)
  claim every entry: Entry {
    if contest.blocks(entry) and (old self).is_open(entry) { @is_held(entry) }
  }

  for hopeful in contest.hopefuls {
    invariant @follows(old self, pool) and @doubts == old @doubts
    invariant every entry: Entry {
      if contest.blocks(entry) and (old self).is_open(entry) { @is_open(entry) }
    }

    if hopeful.all(entry => contest.wanted.get(entry) == 1 and @doubts[entry] is none) {
      @close_group(hopeful, none)
    }
  }

  prove every entry in contest.wanted.keys() { pool.has(entry) }
  @cast_doubt(contest.wanted.keys(), :tie)
}

fn Search.play_pool(edit self, pool: [Entry], pieces: Int, standard: Standard) {
  claim @follows(old self, pool)
  claim @holds_ties(old self, pool, pieces, standard)

  if pool.all(entry => @doubts[entry] is not none) { return }
  if pieces > 2 and pool.size > max_pool { return @cast_doubt(pool, :crowd) }

  var contest = Contest {}, chosen = List<Entry>()
  @offer_matches(edit chosen, 0, pool, pieces, standard, edit contest)
  proof ties_are_blocked(@rules(standard), contest, pool, pieces)
  @award(contest, pool)
}

fn Search.play_round(edit self, open: [Entry], pieces: Int, standard: Standard) {
  claim @follows(old self, open)

  // When two matches want the same payment or booking, neither is made.
  claim @holds_ties(old self, open, pieces, standard)

  pools = @pools(open, standard)
  for at, pool in pools {
    invariant @follows(old self, open)
    invariant every entry in open {
      if (old self).rules(standard).is_tied(entry, open, pieces) and (old self).is_open(entry) {
        @is_held(entry) or (@is_open(entry) and every done in pools[..at] { not done.has(entry) })
      }
    }

    proof tie_is_in_one_pool((old self).rules(standard), pool, open, pieces)
    @play_pool(pool, pieces, standard)
  }
}

type Round { pieces: Int, standard: Standard }

// Fewer pieces come first, and then the date. A round also finds the ties of the stricter rounds
// again, which changes nothing.
fn list_rounds(fewest: Int, most: Int, allows_missing_form: Bool) -> List<Round> {
  var all = List<Round>()
  for pieces in fewest..=most {
    for allows_late in [false, true] {
      all.push(Round { pieces, standard: Standard { allows_missing_form, allows_late } })
    }
  }

  all
}

const agreeing_singles: List<Round> = list_rounds(2, 2, allows_missing_form: false)
const agreeing_combinations: List<Round> = list_rounds(3, max_pieces, allows_missing_form: false)
const other_singles: List<Round> = list_rounds(2, 2, allows_missing_form: true)
const other_combinations: List<Round> = list_rounds(3, max_pieces, allows_missing_form: true)

const best_round = Round { pieces: 2, standard: highest_standard }
const starts_with_the_best: Bool = agreeing_singles.first() == best_round

fn Search.still_open(self, entries: [Entry]) -> List<Entry> {
  entries.filter(entry => @groups[entry] is none)
}

fn Search.play_rounds(edit self, entries: [Entry], rounds: [Round]) {
  claim @follows(old self, entries)
  claim if rounds.first() == best_round and (every entry in entries { (old self).is_open(entry) }) {
    @holds_ties(old self, entries, 2, highest_standard)
  }

  for at, round in rounds {
    invariant @follows(old self, entries)
    invariant if at == 0 { identical(self, old self) }
    invariant if at > 0
        and rounds[0] == best_round
        and (every entry in entries { (old self).is_open(entry) }) {
      @holds_ties(old self, entries, 2, highest_standard)
    }

    @play_round(@still_open(entries), round.pieces, round.standard)
  }
}

// Returns the open entries that are too many to try combinations of, even with forms that agree.
fn Search.find_crowds(self, entries: [Entry]) -> Set<Entry> {
  var crowded = Set<Entry>()
  for pool in @pools(@still_open(entries), Standard { ..highest_standard, allows_late: true }) {
    if pool.size > max_pool { crowded.extend(pool) }
  }

  crowded
}

fn Search.make_matches(edit self, namesakes: [Entry]) {
  proved require every entry in namesakes { @is_open(entry) }
  claim @follows(old self, namesakes)
  claim @holds_ties(old self, namesakes, 2, highest_standard)

  prove starts_with_the_best
  @play_rounds(namesakes, agreeing_singles)

  // Matches whose forms agree come first. But a crowd's combinations wait for all of the single
  // matches, which may leave few enough to try.
  crowded = @find_crowds(namesakes)
  @play_rounds(namesakes.filter(entry => not crowded.has(entry)), agreeing_combinations)
  @play_rounds(namesakes, other_singles)
  @play_rounds(namesakes.filter(entry => crowded.has(entry)), agreeing_combinations)
  @play_rounds(namesakes, other_combinations)
}

fn Search.close_leftovers(edit self, open: [Entry]) {
  claim @leaves_others(old self, open)
  claim every entry in open {
    if (old self).is_held(entry) { @ends_in_doubt(entry) }
  }

  claim @doubts == old @doubts
  claim if (old self).keeps_links(open) { @keeps_links(open) }

  pools = @pools(open, lowest_standard)
  for at, pool in pools {
    invariant every done in pools[..at] {
      every entry in done {
        if (old self).is_held(entry) { @ends_in_doubt(entry) }
      }
    }

    // A crowd is named first, since a match that only touches one is also marked as a tie.
    doubts = pool.filter_map(entry => @doubts[entry])
    @close_group(pool, if doubts.has(:crowd) { :crowd } else { doubts.first() })
  }
}

fn Search.group_namesakes(edit self, namesakes: [Entry]) {
  proved require every entry in namesakes { @is_fresh(entry) }
  claim @leaves_others(old self, namesakes)

  // No later round takes what an earlier one put in doubt, and its group is marked for the staff.
  claim every entry in namesakes {
    if @doubts[entry] is not none { @ends_in_doubt(entry) }
  }

  claim @leaves_best_ties((old self).rules(highest_standard), namesakes)

  @make_matches(namesakes)
  open = @still_open(namesakes)
  @close_leftovers(open)

  spec best = (old self).rules(highest_standard)
  prove every payment in namesakes, booking in namesakes {
    if best.is_tied_pair(payment, booking, namesakes) {
      @groups.get(payment) == @groups.get(booking)
    }
  } by {
    link_is_kept(self, best, open, payment, booking)
  }
}

fn sort_by_name(payments: [Payment], bills: [Bill]) -> Map<List<Char>, List<Entry>> {
  claim is_index(result, payments, bills, payments.size + bills.size)

  var by_name = Map<List<Char>, List<Entry>>()
  for at, payment in payments {
    invariant is_index(by_name, payments, bills, at)

    by_name.get_or_insert(payment.name.sounds, []).push(at)
  }

  for at, bill in bills {
    invariant is_index(by_name, payments, bills, payments.size + at)

    by_name.get_or_insert(bill.booking.name.sounds, []).push(payments.size + at)
  }

  by_name
}

// Whether a payment is on time, and under the very same name.
pub spec fn fits_best(payment: Payment, booking: Booking) -> Bool {
  highest_standard.accepts(payment, booking)
}

// Whether this is the best kind of match, which also has all that's owed and only one company.
pub spec fn pays_exactly(payment: Payment, bill: Bill) -> Bool {
  payment.amount == bill.owed
    and fits_best(payment, bill.booking)
    and every one: company.Form, other: company.Form {
      if bill.slip_forms.has(one) and (bill.slip_forms.has(other) or payment.name.form == other) {
        one == other
      }
    }
}

// Whether a payment and a booking match exactly, and one of them has another exact match too.
pub spec fn is_contested(payment: Int, booking: Int, payments: [Payment], bills: [Bill]) -> Bool {
  0 <= payment < payments.size
    and 0 <= booking < bills.size
    and pays_exactly(payments[payment], bills[booking])
    and ((any at, other in bills { at != booking and pays_exactly(payments[payment], other) })
      or (any at, other in payments { at != payment and pays_exactly(other, bills[booking]) }))
}

pub fn group(payments: [Payment], bills: [Bill]) -> Grouping {
  // If either side of an exact match has another, both are in one group, which is in doubt.
  claim every payment in 0..payments.size, booking in 0..bills.size {
    if is_contested(payment, booking, payments, bills) {
      result.of_payments[payment] == result.of_bookings[booking]
        and result.doubts.get(result.of_payments[payment]) is some(some(_))
    }
  }

  count = payments.size + bills.size
  var search = Search {
    payments,
    bills,
    groups: List.filled(count, none),
    doubts: List.filled(count, none),
  }

  by_name = sort_by_name(payments, bills)
  spec best = search.rules(highest_standard)
  for _, namesakes in by_name {
    invariant identical(search.rules(highest_standard), best)
    invariant every sounds, entries in by_name {
      if _rest.has(sounds) {
        every entry in entries { search.is_fresh(entry) }
      } else {
        search.leaves_best_ties(best, entries)
      }
    }

    search.group_namesakes(namesakes)
  }

  proof exact_rivals_are_tied(best, by_name)
  prove every payment in 0..payments.size, booking in 0..bills.size {
    if is_contested(payment, booking, payments, bills) {
      search.ends_in_doubt(payment)
        and search.groups[payment] == search.groups[payments.size + booking]
    }
  } by {
    prove by_name.get(payments[payment].name.sounds) is some(entries)
      and search.leaves_best_ties(best, entries)
  }

  groups = search.groups.map(group => group else panic("the last pools hold every open entry"))
  Grouping {
    doubts: search.group_doubts,
    of_payments: groups[..payments.size].list(),
    of_bookings: groups[payments.size..].list(),
  }
}

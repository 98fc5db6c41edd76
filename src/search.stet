// Sorts payments and bookings into groups, each of which becomes one case.
//
// It looks for matches whose amounts are equal, in rounds, from the best kind to the worst.
// A match is made only if no other that's as good or better wants any part of it. What's left
// is grouped with whatever it could still belong to.
import ./cases { Doubt }
import ./records { Booking, Payment }

// A match has at most this many payments and bookings together.
const max_pieces = 6

// Matches of over two pieces are only sought in a pool of at most this many. The work grows with
// the sixth power of a pool's size, and so does the chance that amounts agree by accident.
const max_pool = 24

// Says which group each payment and each booking is in, as an index of `doubts`.
pub data Grouping { doubts: List<Doubt?>, of_payments: List<Int>, of_bookings: List<Int> }

// A payment or a booking. The payments are numbered first, and the bookings after them.
type Entry = Int

// What a round accepts, beyond what any match needs.
type Standard { allows_missing_form: Bool, allows_late: Bool }

const lowest_standard = Standard { allows_missing_form: true, allows_late: true }

type Search {
  payments: [Payment],
  bookings: [Booking],
  groups: List<Int?>,    // By entry. It's none while the entry is open.
  doubts: List<Doubt?>,  // By entry. One that's in doubt stays open, but is never matched.
  group_doubts: List<Doubt?> = [],
}

fn Search.is_payment(self, entry: Entry) -> Bool { entry < @payments.size }

fn Search.booking(self, entry: Entry) -> read Booking { @bookings[entry - @payments.size] }

// The entries of a match add up to 0.
fn Search.signed_amount(self, entry: Entry) -> Int {
  if @is_payment(entry) { @payments[entry].amount } else { -@booking(entry).deposit }
}

fn Search.links(self, payment_entry: Entry, booking_entry: Entry, standard: Standard) -> Bool {
  payment = @payments[payment_entry]
  booking = @booking(booking_entry)
  (standard.allows_late or not payment.is_late_for(booking))
    and (standard.allows_missing_form or payment.name.form == booking.name.form)
    and payment.fits(booking)
}

// Splits entries into pools, so that no link joins two pools. Each has its payments first.
fn Search.pools(self, entries: [Entry], standard: Standard) -> List<List<Entry>> {
  var payments = entries.filter(entry => @is_payment(entry))
  var bookings = entries.filter(entry => not @is_payment(entry))
  var pools = List<List<Entry>>()
  while payments.pop() is some(first) {
    var pool: List<Entry> = [first], next = 0
    while pool.get(next) is some(entry) {
      if @is_payment(entry) {
        move_where(edit bookings, edit pool, booking => @links(entry, booking, standard))
      } else {
        move_where(edit payments, edit pool, payment => @links(payment, entry, standard))
      }

      next += 1
    }

    pools.push(pool.sorted())
  }

  for booking in bookings { pools.push([booking]) }
  pools
}

fn move_where(edit source: List<Entry>, edit target: List<Entry>, is_moved: fn(Entry) -> Bool) {
  source.retain(entry => {
    moves = is_moved(entry)
    if moves { target.push(entry) }
    not moves
  })
}

// The matches of one round. Ties can be very many, so it keeps only the ones that might win.
type Contest { wanted: Map<Entry, Int> = Map(), hopefuls: List<List<Entry>> = [] }

fn Contest.offer(edit self, entries: [Entry]) {
  if not entries.any(entry => @wanted.has(entry)) { @hopefuls.push(entries.list()) }
  for entry in entries { @wanted.increment(entry) }
}

fn Search.all_linked(self, entries: [Entry], standard: Standard) -> Bool {
  split = entries.count(entry => @is_payment(entry))
  entries[..split].all(payment => entries[split..].all(each => @links(payment, each, standard)))
}

// Visits each way to add `count` entries of `rest` to `chosen` that brings the balance to 0.
fn Search.each_balanced(
  self,
  edit chosen: List<Entry>,
  balance: Int,
  rest: [Entry],
  count: Int,
  visit: fn([Entry]),
) {
  for at, entry in rest {
    next_balance = balance + @signed_amount(entry)

    // The payments come first, so a balance that has been used up never rises again.
    is_promising = if count == 1 { next_balance == 0 } else { next_balance > 0 }
    if not is_promising { continue }
    chosen.push(entry)
    if count == 1 {
      visit(chosen)
    } else {
      @each_balanced(edit chosen, next_balance, rest[at + 1..], count - 1, visit)
    }

    _ = chosen.pop()
  }
}

fn Search.close_group(edit self, entries: [Entry], doubt: Doubt?) {
  for entry in entries { @groups[entry] = @group_doubts.size }
  @group_doubts.push(doubt)
}

fn Search.cast_doubt(edit self, entries: [Entry], doubt: Doubt) {
  for entry in entries {
    if @groups[entry] is none and @doubts[entry] is none { @doubts[entry] = doubt }
  }
}

fn Search.play_round(edit self, pool: [Entry], pieces: Int, standard: Standard) {
  if pool.all(entry => @doubts[entry] is not none) { return }
  if pieces > 2 and pool.size > max_pool { return @cast_doubt(pool, :crowd) }

  var contest = Contest {}, chosen = List<Entry>()
  @each_balanced(edit chosen, 0, pool, pieces, entries => {
    if @all_linked(entries, standard) { contest.offer(entries) }
  })

  for hopeful in contest.hopefuls {
    if hopeful.all(entry => contest.wanted.get(entry) == 1 and @doubts[entry] is none) {
      @close_group(hopeful, none)
    }
  }

  @cast_doubt(contest.wanted.keys(), :tie)
}

fn Search.group_namesakes(edit self, namesakes: [Entry]) {
  var open = namesakes.list()

  // The name counts most, then how simply the amounts add up, and then the date. A round also
  // finds the ties of the stricter rounds again, which changes nothing.
  for allows_missing_form in [false, true] {
    for pieces in 2..=max_pieces {
      for allows_late in [false, true] {
        standard = Standard { allows_missing_form, allows_late }
        for pool in @pools(open, standard) { @play_round(pool, pieces, standard) }
        open.retain(entry => @groups[entry] is none)
      }
    }
  }

  for pool in @pools(open, lowest_standard) {
    // A crowd is named first, since a match that only touches one is also marked as a tie.
    doubts = pool.filter_map(entry => @doubts[entry])
    @close_group(pool, if doubts.has(:crowd) { :crowd } else { doubts.first() })
  }
}

pub fn group(payments: [Payment], bookings: [Booking]) -> Grouping {
  var by_name = Map<List<Char>, List<Entry>>()
  for at, payment in payments { by_name.get_or_insert(payment.name.sounds, []).push(at) }
  for at, booking in bookings {
    by_name.get_or_insert(booking.name.sounds, []).push(payments.size + at)
  }

  count = payments.size + bookings.size
  var search = Search {
    payments,
    bookings,
    groups: List.filled(count, none),
    doubts: List.filled(count, none),
  }

  for _, namesakes in by_name { search.group_namesakes(namesakes) }

  groups = search.groups.map(group => group else panic("the last pools hold every open entry"))
  Grouping {
    doubts: search.group_doubts,
    of_payments: groups[..payments.size].list(),
    of_bookings: groups[payments.size..].list(),
  }
}

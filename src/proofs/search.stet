// What a tie is, and why the search never overlooks one.
part of search

// What decides whether entries go together in one round. Nothing that the search does changes it.
spec data Rules { payments: [Payment], bookings: [Booking], standard: Standard }

spec fn Search.rules(self, standard: Standard) -> Rules {
  Rules { payments: @payments, bookings: @bookings, standard }
}

spec fn Rules.has(self, entry: Entry) -> Bool { 0 <= entry < @payments.size + @bookings.size }

spec fn Rules.worth(self, entry: Entry) -> Int {
  if not @has(entry) { return 0 }
  if entry < @payments.size {
    @payments[entry].amount
  } else {
    -@bookings[entry - @payments.size].deposit
  }
}

spec fn Rules.is_pair(self, payment: Entry, booking: Entry) -> Bool {
  0 <= payment < @payments.size <= booking and @has(booking)
}

spec fn Standard.accepts(self, payment: Payment, booking: Booking) -> Bool {
  payment.fits(booking)
    and (payment.date <= booking.due_on or @allows_late)
    and (payment.name.form == booking.name.form or @allows_missing_form)
}

spec fn Rules.joins(self, payment: Entry, booking: Entry) -> Bool {
  @is_pair(payment, booking)
    and @standard.accepts(@payments[payment], @bookings[booking - @payments.size])
}

spec fn Rules.all_join(self, entries: [Entry]) -> Bool {
  every payment in entries {
    every booking in entries {
      if @is_pair(payment, booking) { @joins(payment, booking) }
    }
  }
}

// Whether no link joins a part of the entries to the rest.
spec fn Rules.is_closed(self, part: [Entry], entries: [Entry]) -> Bool {
  every payment in entries {
    every booking in entries {
      if @joins(payment, booking) { part.has(payment) == part.has(booking) }
    }
  }
}

spec fn is_ascending(entries: [Entry]) -> Bool {
  every later in 0..entries.size {
    every earlier in 0..later { entries[earlier] < entries[later] }
  }
}

// Whether `added`, taken from `rest`, makes a match of `chosen`, whose amounts add up to `balance`.
spec fn Rules.completes(
  self,
  chosen: [Entry],
  balance: Int,
  added: [Entry],
  rest: [Entry],
) -> Bool {
  added.size > 0
    and balance >= 0
    and rest.is_sorted()
    and is_ascending(added)
    and is_ascending(chosen + added)
    and (every entry in added { @has(entry) and rest.has(entry) })
    and balance + added.sum(entry => @worth(entry)) == 0
    and @all_join(chosen + added)
}

spec fn Rules.is_match(self, entries: [Entry], pool: [Entry], pieces: Int) -> Bool {
  entries.size == pieces and @completes([], 0, entries, pool)
}

spec fn Rules.are_rivals(self, one: [Entry], other: [Entry], pool: [Entry], pieces: Int) -> Bool {
  @is_match(one, pool, pieces)
    and @is_match(other, pool, pieces)
    and one != other
    and any entry in one { other.has(entry) }
}

// Whether an entry is in a match that has a rival.
spec fn Rules.is_tied(self, entry: Entry, pool: [Entry], pieces: Int) -> Bool {
  any one: [Entry], other: [Entry] { one.has(entry) and @are_rivals(one, other, pool, pieces) }
}

spec fn Search.is_open(self, entry: Entry) -> Bool {
  0 <= entry < @groups.size and @groups[entry] is none
}

spec fn Search.is_held(self, entry: Entry) -> Bool {
  @is_open(entry) and entry < @doubts.size and @doubts[entry] is not none
}

// Whether each entry that was in a tie is still open, and is now in doubt.
spec fn Search.holds_ties(
  self,
  before: Search,
  entries: [Entry],
  pieces: Int,
  standard: Standard,
) -> Bool {
  every entry in entries {
    if before.rules(standard).is_tied(entry, entries, pieces) and before.is_open(entry) {
      @is_held(entry)
    }
  }
}

// A round changes only its own entries, and never one that's in doubt.
spec fn Search.follows(self, before: Search, entries: [Entry]) -> Bool {
  identical(@payments, before.payments)
    and identical(@bookings, before.bookings)
    and @groups.size == before.groups.size == before.doubts.size == @doubts.size
    and before.group_doubts.is_prefix_of(@group_doubts)
    and every entry in 0..@groups.size {
      if before.doubts[entry] is not none or not entries.has(entry) {
        @groups[entry] == before.groups[entry] and @doubts[entry] == before.doubts[entry]
      } else {
        @groups[entry] is none or @doubts[entry] is none
      }
    }
}

spec fn Contest.is_alone(self, entries: [Entry]) -> Bool {
  every entry in entries { @wanted.get(entry) == 1 }
}

// Whether an entry is wanted, but not by any match that can win.
spec fn Contest.blocks(self, entry: Entry) -> Bool {
  @wanted.has(entry) and every hopeful in @hopefuls {
    if @is_alone(hopeful) { not hopeful.has(entry) }
  }
}

// Bookings come after payments, so no match is missed by stopping once the balance is used up.
proof fn first_step(rules: Rules, chosen: [Entry], balance: Int, rest: [Entry], at: Int) {
  require 0 <= at < rest.size
  claim every added: [Entry] {
    if added.size > 1 and added[0] == rest[at] and rules.completes(chosen, balance, added, rest) {
      balance + rules.worth(rest[at]) > 0
        and chosen + [rest[at]] + added[1..] == chosen + added
        and rules.completes(
          chosen + [rest[at]],
          balance + rules.worth(rest[at]),
          added[1..],
          rest[at + 1..],
        )
    }
  } by {
    prove added.sum(entry => rules.worth(entry))
      == rules.worth(added[0]) + added[1..].sum(entry => rules.worth(entry))
    prove every entry in added[1..] { entry > added[0] }
    if added[0] >= rules.payments.size { sum_le(added[1..], entry => rules.worth(entry), _ => -1) }
    prove balance + rules.worth(added[0]) > 0
    prove every entry in added[1..] { rest[at + 1..].has(entry) }
    prove rest[at + 1..].is_sorted()
    prove is_ascending(added[1..])
    prove chosen + [added[0]] + added[1..] == chosen + added
  }
}

proof fn two_offers(offered: [List<Entry>], one: [Entry], other: [Entry], entry: Entry) {
  require offered.has(one), offered.has(other), one != other, one.has(entry), other.has(entry)
  claim offered.count(offer => offer.has(entry)) >= 2
}

proof fn rivals_never_win(contest: Contest, one: [Entry], other: [Entry]) {
  require contest.offered.has(one), contest.offered.has(other), one != other
  require any entry in one { other.has(entry) }
  claim every entry in one { contest.blocks(entry) }

  if one.first_where(entry => other.has(entry)) is some(shared) {
    two_offers(contest.offered, one, other, shared)
    prove not contest.is_alone(one)
  }

  prove every hopeful in contest.hopefuls, entry in one {
    if hopeful != one and hopeful.has(entry) { not contest.is_alone(hopeful) }
  } by {
    two_offers(contest.offered, one, hopeful, entry)
  }
}

proof fn ties_are_blocked(rules: Rules, contest: Contest, pool: [Entry], pieces: Int) {
  require every one: [Entry] {
    if rules.is_match(one, pool, pieces) { contest.offered.has(one) }
  }

  claim every entry in pool {
    if rules.is_tied(entry, pool, pieces) { contest.blocks(entry) }
  }

  prove every one: [Entry], other: [Entry] {
    if rules.are_rivals(one, other, pool, pieces) {
      every entry in one { contest.blocks(entry) }
    }
  } by {
    rivals_never_win(contest, one, other)
  }
}

// A match has a payment and a booking, and links join all the rest of it to those two.
proof fn match_is_in_one_pool(rules: Rules, one: [Entry], pool: [Entry], open: [Entry]) {
  require rules.completes([], 0, one, open), rules.is_closed(pool, open)
  require any entry in one { pool.has(entry) }
  claim every entry in one { pool.has(entry) }

  if every entry in one { entry < rules.payments.size } {
    sum_le(one, _ => 1, entry => rules.worth(entry))
  }

  if every entry in one { entry >= rules.payments.size } {
    sum_le(one, entry => rules.worth(entry), _ => -1)
  }

  prove rules.is_pair(one[0], one[one.size - 1])
  prove pool.has(one[0]) == pool.has(one[one.size - 1])
  prove every entry in one { pool.has(entry) == pool.has(one[0]) } by {
    cases entry < rules.payments.size
  }
}

proof fn tie_is_in_one_pool(rules: Rules, pool: [Entry], open: [Entry], pieces: Int) {
  require pool.is_sorted(), rules.is_closed(pool, open)
  claim every entry in pool {
    if rules.is_tied(entry, open, pieces) { rules.is_tied(entry, pool, pieces) }
  }

  prove every one: [Entry] {
    if rules.is_match(one, open, pieces) and (any entry in one { pool.has(entry) }) {
      every entry in one { pool.has(entry) }
    }
  } by {
    match_is_in_one_pool(rules, one, pool, open)
  }
}

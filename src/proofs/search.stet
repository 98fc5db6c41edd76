// What a tie is, and why the search never overlooks one.
part of search

// What decides whether entries go together in one round. Nothing that the search does changes it.
spec data Rules { payments: [Payment], bills: [Bill], standard: Standard }

spec fn Search.rules(self, standard: Standard) -> Rules {
  Rules { payments: @payments, bills: @bills, standard }
}

spec fn Rules.has(self, entry: Entry) -> Bool { 0 <= entry < @payments.size + @bills.size }

spec fn Rules.worth(self, entry: Entry) -> Int {
  if not @has(entry) { return 0 }
  if entry < @payments.size {
    @payments[entry].amount
  } else {
    -@bills[entry - @payments.size].owed
  }
}

spec fn Rules.is_pair(self, payment: Entry, booking: Entry) -> Bool {
  0 <= payment < @payments.size <= booking and @has(booking)
}

spec fn Standard.accepts(self, payment: Payment, booking: Booking) -> Bool {
  payment.fits(booking)
    and (payment.date <= booking.due_on or @allows_late)
    and (payment.name.form == booking.name.form or @allows_missing_form)
}

spec fn Rules.joins(self, payment: Entry, booking: Entry) -> Bool {
  @is_pair(payment, booking)
    and @standard.accepts(@payments[payment], @bills[booking - @payments.size].booking)
}

spec fn Rules.has_form(self, entry: Entry, form: company.Form) -> Bool {
  if not @has(entry) { return false }
  if entry < @payments.size { return @payments[entry].name.form == form }
  bill = @bills[entry - @payments.size]
  bill.booking.name.form == form or bill.slip_forms.has(form)
}

spec fn Rules.any_has_form(self, entries: [Entry], form: company.Form) -> Bool {
  any entry in entries { @has_form(entry, form) }
}

spec fn Rules.is_one_company(self, entries: [Entry]) -> Bool {
  every one: company.Form, other: company.Form {
    if @any_has_form(entries, one) and @any_has_form(entries, other) { one == other }
  }
}

spec fn Rules.all_join(self, entries: [Entry]) -> Bool {
  @is_one_company(entries) and every one in entries {
    every other in entries { not @is_pair(one, other) or @joins(one, other) }
  }
}

// Whether no link joins a part of the entries to the rest.
spec fn Rules.is_closed(self, part: [Entry], entries: [Entry]) -> Bool {
  every payment in entries {
    every booking in entries {
      if @joins(payment, booking) { part.has(payment) == part.has(booking) }
    }
  }
}

spec fn Rules.is_pool(self, pool: [Entry], entries: [Entry]) -> Bool {
  pool.is_sorted() and @is_closed(pool, entries) and every entry in pool { entries.has(entry) }
}

// Whether each entry is in a finished pool or the growing one, or is a payment or a booking that's
// still to be placed.
spec fn Rules.is_split_so_far(
  self,
  entries: [Entry],
  finished: [List<Entry>],
  growing: [Entry],
  payments: [Entry],
  bookings: [Entry],
) -> Bool {
  (every pool in finished { @is_pool(pool, entries) })
    and (every entry in growing { entries.has(entry) })
    and (every entry in payments { entries.has(entry) and entry < @payments.size })
    and (every entry in bookings { entries.has(entry) and entry >= @payments.size })
    and @is_closed(growing + payments + bookings, entries)
    and every entry in entries {
      growing.has(entry)
        or payments.has(entry)
        or bookings.has(entry)
        or any pool in finished { pool.has(entry) }
    }
}

spec fn is_ascending(entries: [Entry]) -> Bool {
  every later in 0..entries.size {
    every earlier in 0..later { entries[earlier] < entries[later] }
  }
}

// Whether `added`, taken from `rest`, makes a match of `chosen`, whose amounts add up to `balance`.
spec fn Rules.completes(
  self,
  chosen: [Entry],
  balance: Int,
  added: [Entry],
  rest: [Entry],
) -> Bool {
  added.size > 0
    and balance >= 0
    and rest.is_sorted()
    and is_ascending(added)
    and is_ascending(chosen + added)
    and (every entry in added { @has(entry) and rest.has(entry) })
    and balance + added.sum(entry => @worth(entry)) == 0
    and @all_join(chosen + added)
}

spec fn Rules.is_match(self, entries: [Entry], pool: [Entry], pieces: Int) -> Bool {
  entries.size == pieces and @completes([], 0, entries, pool)
}

spec fn Rules.are_rivals(self, one: [Entry], other: [Entry], pool: [Entry], pieces: Int) -> Bool {
  @is_match(one, pool, pieces)
    and @is_match(other, pool, pieces)
    and one != other
    and any entry in one { other.has(entry) }
}

// Whether an entry is in a match that has a rival.
spec fn Rules.is_tied(self, entry: Entry, pool: [Entry], pieces: Int) -> Bool {
  any one: [Entry], other: [Entry] { one.has(entry) and @are_rivals(one, other, pool, pieces) }
}

spec fn Search.is_open(self, entry: Entry) -> Bool {
  0 <= entry < @groups.size and @groups[entry] is none
}

spec fn Search.is_held(self, entry: Entry) -> Bool {
  @is_open(entry) and entry < @doubts.size and @doubts[entry] is not none
}

// Whether each entry that was in a tie is still open, and is now in doubt.
spec fn Search.holds_ties(
  self,
  before: Search,
  entries: [Entry],
  pieces: Int,
  standard: Standard,
) -> Bool {
  every entry in entries {
    if before.rules(standard).is_tied(entry, entries, pieces) and before.is_open(entry) {
      @is_held(entry)
    }
  }
}

spec fn Search.is_fresh(self, entry: Entry) -> Bool { @is_open(entry) and not @is_held(entry) }

spec fn Search.ends_in_doubt(self, entry: Entry) -> Bool {
  @groups.get(entry) is some(some(group)) and @group_doubts.get(group) is some(some(_))
}

// Whether no payment is in a different group from a booking that it fits.
spec fn Search.keeps_links(self, entries: [Entry]) -> Bool {
  every payment in entries, booking in entries {
    if @rules(lowest_standard).joins(payment, booking) {
      @groups.get(payment) == @groups.get(booking)
    }
  }
}

// Whether a payment and a booking that are tied in the first round end in one group, in doubt.
spec fn Search.leaves_best_ties(self, best: Rules, entries: [Entry]) -> Bool {
  every payment in entries, booking in entries {
    if best.is_tied_pair(payment, booking, entries) {
      @ends_in_doubt(payment) and @groups.get(payment) == @groups.get(booking)
    }
  }
}

spec fn Rules.is_tied_pair(self, payment: Entry, booking: Entry, entries: [Entry]) -> Bool {
  @joins(payment, booking) and @is_tied(payment, entries, 2) and @is_tied(booking, entries, 2)
}

spec fn Search.leaves_others(self, before: Search, entries: [Entry]) -> Bool {
  identical(@payments, before.payments)
    and identical(@bills, before.bills)
    and @groups.size == before.groups.size == before.doubts.size == @doubts.size
    and before.group_doubts.is_prefix_of(@group_doubts)
    and every entry in 0..@groups.size {
      entries.has(entry)
        or (@groups[entry] == before.groups[entry] and @doubts[entry] == before.doubts[entry])
    }
}

// A round changes only its own entries, and never closes one that's in doubt.
spec fn Search.follows(self, before: Search, entries: [Entry]) -> Bool {
  @leaves_others(before, entries) and every entry in 0..@groups.size {
    if before.doubts[entry] is not none {
      @groups[entry] == before.groups[entry] and @doubts[entry] == before.doubts[entry]
    } else {
      @groups[entry] is none or @doubts[entry] is none
    }
  }
}

spec fn sounds_of(entry: Entry, payments: [Payment], bills: [Bill]) -> [Char] {
  if payments.get(entry) is some(payment) { return payment.name.sounds }
  if bills.get(entry - payments.size) is some(bill) { bill.booking.name.sounds } else { [] }
}

// Whether the first `count` entries are listed in order, each under its own name.
spec fn is_index(
  by_name: Map<List<Char>, List<Entry>>,
  payments: [Payment],
  bills: [Bill],
  count: Int,
) -> Bool {
  (every sounds, entries in by_name {
    entries.is_sorted() and every entry in entries {
      0 <= entry < count and sounds_of(entry, payments, bills) == sounds
    }
  })
    and every entry in 0..count {
      by_name.get(sounds_of(entry, payments, bills)) is some(entries) and entries.has(entry)
    }
}

spec fn Contest.is_alone(self, entries: [Entry]) -> Bool {
  every entry in entries { @wanted.get(entry) == 1 }
}

// Whether an entry is wanted, but not by any match that can win.
spec fn Contest.blocks(self, entry: Entry) -> Bool {
  @wanted.has(entry) and every hopeful in @hopefuls {
    if @is_alone(hopeful) { not hopeful.has(entry) }
  }
}

// Bookings come after payments, so no match is missed by stopping once the balance is used up.
proof fn first_step(rules: Rules, chosen: [Entry], balance: Int, rest: [Entry], at: Int) {
  require 0 <= at < rest.size
  claim every added: [Entry] {
    if added.size > 1 and added[0] == rest[at] and rules.completes(chosen, balance, added, rest) {
      balance + rules.worth(rest[at]) > 0
        and chosen + [rest[at]] + added[1..] == chosen + added
        and rules.completes(
          chosen + [rest[at]],
          balance + rules.worth(rest[at]),
          added[1..],
          rest[at + 1..],
        )
    }
  }
}

proof fn two_offers(offered: [List<Entry>], one: [Entry], other: [Entry], entry: Entry) {
  require offered.has(one), offered.has(other), one != other, one.has(entry), other.has(entry)
  claim offered.count(offer => offer.has(entry)) >= 2
}

proof fn rivals_never_win(contest: Contest, one: [Entry], other: [Entry]) {
  require contest.offered.has(one), contest.offered.has(other), one != other
  require any entry in one { other.has(entry) }
  claim every entry in one { contest.blocks(entry) }

  if one.first_where(entry => other.has(entry)) is some(shared) { prove not contest.is_alone(one) }

  prove every hopeful in contest.hopefuls, entry in one {
    if hopeful != one and hopeful.has(entry) { not contest.is_alone(hopeful) }
  } by {
    two_offers(contest.offered, one, hopeful, entry)
  }
}

proof fn ties_are_blocked(rules: Rules, contest: Contest, pool: [Entry], pieces: Int) {
  require every one: [Entry] {
    if rules.is_match(one, pool, pieces) { contest.offered.has(one) }
  }

  claim every entry in pool {
    if rules.is_tied(entry, pool, pieces) { contest.blocks(entry) }
  }

  prove every one: [Entry], other: [Entry] {
    if rules.are_rivals(one, other, pool, pieces) {
      every entry in one { contest.blocks(entry) }
    }
  } by {
    rivals_never_win(contest, one, other)
  }
}

// A match has a payment and a booking, and links join all the rest of it to those two.
proof fn match_is_in_one_pool(rules: Rules, one: [Entry], pool: [Entry], open: [Entry]) {
  require rules.completes([], 0, one, open), rules.is_closed(pool, open)
  require any entry in one { pool.has(entry) }
  claim every entry in one { pool.has(entry) }

  prove rules.is_pair(one[0], one[one.size - 1])
  prove pool.has(one[0]) == pool.has(one[one.size - 1])
}

proof fn tie_is_in_one_pool(rules: Rules, pool: [Entry], open: [Entry], pieces: Int) {
  require pool.is_sorted(), rules.is_closed(pool, open)
  claim every entry in pool {
    if rules.is_tied(entry, open, pieces) { rules.is_tied(entry, pool, pieces) }
  }

  prove every one: [Entry] {
    if rules.is_match(one, open, pieces) and (any entry in one { pool.has(entry) }) {
      every entry in one { pool.has(entry) }
    }
  } by {
    match_is_in_one_pool(rules, one, pool, open)
  }
}

// A link that any round accepts is also one by the lowest standard.
proof fn link_is_kept(search: Search, rules: Rules, open: [Entry], payment: Entry, booking: Entry) {
  require identical(search.payments, rules.payments), identical(search.bills, rules.bills)
  require search.keeps_links(open), open.has(payment), open.has(booking)
  require rules.joins(payment, booking)
  claim search.groups.get(payment) == search.groups.get(booking)
}

spec fn is_listed_match(
  rules: Rules,
  by_name: Map<List<Char>, List<Entry>>,
  payment: Int,
  booking: Int,
) -> Bool {
  by_name.get(sounds_of(payment, rules.payments, rules.bills)) is some(entries)
    and rules.is_match([payment, rules.payments.size + booking], entries, 2)
}

proof fn exact_pair(
  rules: Rules,
  by_name: Map<List<Char>, List<Entry>>,
  payment: Int,
  booking: Int,
) {
  require rules.standard == highest_standard
  require is_index(by_name, rules.payments, rules.bills, rules.payments.size + rules.bills.size)
  require 0 <= payment < rules.payments.size, 0 <= booking < rules.bills.size
  require pays_exactly(rules.payments[payment], rules.bills[booking])
  claim is_listed_match(rules, by_name, payment, booking)
}

proof fn exact_rivals_are_tied(rules: Rules, by_name: Map<List<Char>, List<Entry>>) {
  require rules.standard == highest_standard
  require is_index(by_name, rules.payments, rules.bills, rules.payments.size + rules.bills.size)
  claim every payment in 0..rules.payments.size, booking in 0..rules.bills.size {
    if is_contested(payment, booking, rules.payments, rules.bills) {
      by_name.get(rules.payments[payment].name.sounds) is some(entries)
        and entries.has(payment)
        and entries.has(rules.payments.size + booking)
        and rules.is_tied_pair(payment, rules.payments.size + booking, entries)
    }
  } by {
    exact_pair(rules, by_name, payment, booking)
    prove every at, other in rules.bills {
      if pays_exactly(rules.payments[payment], other) {
        is_listed_match(rules, by_name, payment, at)
      }
    } by {
      exact_pair(rules, by_name, payment, at)
    }

    prove every at, other in rules.payments {
      if pays_exactly(other, rules.bills[booking]) { is_listed_match(rules, by_name, at, booking) }
    } by {
      exact_pair(rules, by_name, at, booking)
    }
  }
}

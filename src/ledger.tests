// Which cases some payments and bookings make. The helpers come first, and then each subject's
// tests.
import ./samples { assigned, booking, numbered, payment }

// Gives each case as its verdict, its payments' rows and its bookings' ids.
fn outcome(payments: [Payment], bookings: [Booking]) -> Text {
  reconcile(payments, bookings)
    .map(case => {
      parts = case.payments.map(each => "{each.row}") + case.bookings.map(each => each.id)
      "{case.verdict.name} {parts.join(" ")}"
    })
    .sorted()
    .join(", ")
}

// The rows are numbered from 1.
fn mori_payments(amounts: [Int]) -> List<Payment> {
  List.filled_by(amounts.size, at => payment(at + 1, "ﾓﾘ", amounts[at]))
}

// The ids are A, B, C and so on.
fn mori_bookings(deposits: [Int]) -> List<Booking> {
  List.filled_by(deposits.size, at => booking("{Char(u8(65 + at))}", "もり", deposits[at]))
}

fn mori(amounts: [Int], deposits: [Int]) -> Text {
  outcome(mori_payments(amounts), mori_bookings(deposits))
}

fn verdicts(amounts: [Int], deposits: [Int]) -> List<cases.Verdict> {
  reconcile(mori_payments(amounts), mori_bookings(deposits))
    .filter(case => not case.payments.is_empty())
    .map(case => case.verdict)
}

// These are ｶ)ﾓﾘ's, and their rows are numbered from 1. Each has its own amount, from 1,000 up.
fn firm_payments(count: Int) -> List<Payment> {
  List.filled_by(count, at => payment(at + 1, "ｶ)ﾓﾘ", 1000 + at))
}

fn formless_bookings(payments: [Payment]) -> List<Booking> {
  payments.map(paid => booking("R{paid.row}", "もり", paid.amount))
}

// ---- Single matches and ties ----

test "nothing gives no cases" { expect outcome([], []) == "" }

test "the amount chooses between namesakes" {
  expect outcome([payment(1, "ﾓﾘ", 200)], [booking("A", "もり", 100), booking("B", "もり", 200)])
    == "settled 1 B, unpaid A"
}

test "the dates choose between like bookings" {
  rooms = [booking("A", "もり", 100, due: 10), booking("B", "もり", 100, booked: 8, due: 20)]
  expect outcome([payment(1, "ﾓﾘ", 100, day: 7)], rooms) == "settled 1 A, unpaid B"
  expect outcome([payment(1, "ﾓﾘ", 100, day: 10)], rooms) == "tied 1 A B"
  expect outcome([payment(1, "ﾓﾘ", 100, day: 11)], rooms) == "settled 1 B, unpaid A"
  expect outcome([payment(1, "ﾓﾘ", 100, day: 21)], rooms) == "tied 1 A B"
  expect outcome([payment(1, "ﾓﾘ", 100, day: 26)], rooms) == "no_booking 1, unpaid A, unpaid B"
}

test "equally good matches are left to the staff" {
  one = [payment(1, "ﾓﾘ", 100)]
  two = [payment(1, "ﾓﾘ", 100), payment(2, "ﾓﾘ", 100, day: 11)]
  room = [booking("A", "もり", 100)]
  rooms = [booking("A", "もり", 100), booking("B", "モリ", 100, due: 20)]
  expect outcome(one, rooms) == "tied 1 A B"
  expect outcome(two, room) == "tied 1 2 A"
  expect outcome(two, rooms) == "tied 1 2 A B"
}

test "a worse match doesn't take what a tie is about" {
  expect outcome(
    [payment(1, "ﾓﾘ", 100)],
    [booking("A", "もり", 100), booking("B", "もり", 100), booking("C", "もり", 100, due: 9)],
  ) == "tied 1 A B C"
}

test "a tie doesn't hold up a match that shares nothing with it" {
  expect outcome(
    [payment(1, "ﾓﾘ", 100), payment(2, "ﾓﾘ", 700, day: 20)],
    [booking("A", "もり", 100), booking("B", "もり", 100), booking("C", "もり", 700)],
  ) == "settled 2 C, tied 1 A B"
}

test "too little is a shortfall only if there's one booking that it could be for" {
  paid = [payment(1, "ﾓﾘ", 90)]
  expect outcome(paid, [booking("A", "もり", 100)]) == "short 1 A"
  expect outcome(paid, [booking("A", "もり", 100), booking("B", "もり", 500)]) == "unclear 1 A B"
}

// ---- Names ----

test "each payment goes by its name, though the amounts are the same" {
  expect outcome(
    [payment(1, "ﾔﾏｻｷ", 100), payment(2, "ｻﾄｳ", 100), payment(3, "ﾓﾘ", 100)],
    [booking("A", "さとー", 100), booking("B", "やまざき", 100), booking("C", "もり", 100)],
  ) == "no_booking 1, settled 2 A, settled 3 C, unpaid B"
}

test "two blank names aren't the same name" {
  expect outcome([payment(1, "", 100)], [booking("A", "", 100)]) == "no_booking 1, unpaid A"
}

test "Abe Itsuko doesn't pay for Abe Etsuko" {
  rooms = [booking("A", each("あべ えつこ", "あべえつこ"), 100)]
  expect outcome([payment(1, "ｱﾍﾞ ｲﾂｺ", 100)], rooms) == "no_booking 1, unpaid A"
  expect outcome([payment(1, "ｱﾍﾞ ｲﾂｺ", 100), payment(2, "ｱﾍﾞ ｴﾂｺ", 100)], rooms)
    == "no_booking 1, settled 2 A"
}

test "with no space on either side, Abe Itsuko can't be told from Abe Etsuko" {
  expect outcome([payment(1, "ｱﾍﾞｲﾂｺ", 100)], [booking("A", "あべえつこ", 100)]) == "settled 1 A"
}

test "Mori Tamaki doesn't pay for Morita Maki" {
  (payer, reading) = each(("ﾓﾘ ﾀﾏｷ", "もりた まき"), ("ﾊﾗ ﾀﾞｲｷ", "はらだ いき"))
  expect outcome([payment(1, payer, 20_000)], [booking("A", reading, 20_000)])
    == "no_booking 1, unpaid A"
}

test "breaks are compared between a payment and a booking, and never within one side" {
  paid = [payment(1, "ﾓﾘ ﾀﾏｷ", 100), payment(2, "ﾓﾘﾀ ﾏｷ", 200)]
  expect outcome(paid, [booking("A", "もりたまき", 300)]) == "settled 1 2 A"
  expect outcome(paid, [booking("A", "もりた まき", 300)]) == "no_booking 1, short 2 A"

  rooms = [booking("A", "もり たまき", 100), booking("B", "もりた まき", 200)]
  expect outcome([payment(1, "ﾓﾘﾀﾏｷ", 300)], rooms) == "settled 1 A B"
}

test "a name with no breaks doesn't carry money between two that are parted differently" {
  paid = [payment(1, "ﾓﾘ ﾀﾏｷ", 150), payment(2, "ﾓﾘﾀﾏｷ", 150)]
  rooms = [booking("A", "もり たまき", 100), booking("B", "もりた まき", 200)]
  expect outcome(paid, rooms) == "unclear 1 2 A B"
}

// ---- Combinations ----

test "a deposit may be split, and a payment may cover several rooms" {
  expect mori([100, 250], [350, 900]) == "settled 1 2 A, unpaid B"
  expect mori([350], [100, 900, 250]) == "settled 1 A C, unpaid B"
  expect mori([300, 300], [200, 200, 200, 900]) == "settled 1 2 A B C, unpaid D"
  expect mori([100, 100], [350]) == "short 1 2 A"
}

test "fewer pieces make a better match, even a late one" {
  expect mori([300], [100, 200, 300]) == "settled 1 C, unpaid A, unpaid B"
  rooms = mori_bookings([100, 200]) + [booking("C", "もり", 300, due: 9)]
  expect outcome(mori_payments([300]), rooms) == "settled 1 C, unpaid A, unpaid B"
}

test "equally good combinations are left to the staff" {
  expect mori([200], [100, 100, 100]) == "tied 1 A B C"
  expect mori([500], [100, 400, 200, 300]) == "tied 1 A B C D"
  expect mori([100, 100, 100], [200]) == "tied 1 2 3 A"
  expect mori([100, 100], [100, 200]) == "tied 1 2 A B"
}

test "a combination has one name, and each payment is within each booking's dates" {
  room = mori_bookings([300])
  expect outcome([payment(1, "ﾓﾘ", 100), payment(2, "ﾓﾘﾀ", 200)], room) == "no_booking 2, short 1 A"
  expect outcome([payment(1, "ﾓﾘ", 100), payment(2, "ﾓﾘ", 200, day: 4)], room)
    == "no_booking 2, short 1 A"

  rooms = [booking("A", "もり", 150), booking("B", "もり", 150, booked: 11)]
  expect outcome([payment(1, "ﾓﾘ", 100), payment(2, "ﾓﾘ", 200, day: 12)], rooms)
    == "unclear 1 2 A B"
}

test "six pieces are picked out, and more only settle if they're all that's left" {
  expect mori([31], [1, 2, 4, 8, 16, 99]) == "settled 1 A B C D E, unpaid F"
  expect mori([63], [1, 2, 4, 8, 16, 32, 99]) == "unclear 1 A B C D E F G"
  expect mori([63], [1, 2, 4, 8, 16, 32]) == "settled 1 A B C D E F"
}

// ---- Companies ----

test "a company's form chooses before the date does" {
  expect outcome(
    [payment(1, "ｶ)ﾓﾘ", 100)],
    [booking("A", "もり", 100), booking("B", "㈱もり", 100, due: 9), booking("C", "㈲もり", 100)],
  ) == "settled 1 B, unpaid A, unpaid C"
}

test "two companies don't share a deposit, or a payment, through a name with no form" {
  paid = [payment(1, "ｶ)ﾓﾘ", 100), payment(2, "ﾕ)ﾓﾘ", 200)]
  expect reconcile(paid, mori_bookings([each(300, 400)])).sum(case => case.applied()) == 0

  rooms = [booking("A", "㈱もり", 100), booking("B", "㈲もり", 200)]
  expect reconcile(mori_payments([300]), rooms).sum(case => case.applied()) == 0
}

test "a combination of two companies is no rival to one company's" {
  paid = [payment(1, "ｶ)ﾓﾘ", 100), payment(2, "ﾕ)ﾓﾘ", 200), payment(3, "ｶ)ﾓﾘ", 200)]
  expect outcome(paid, mori_bookings([300])) == "no_booking 2, settled 1 3 A"
}

test "two companies don't share a deposit through its number" {
  amount = each(200, 150)
  other = each(numbered(2, "A", "ﾕ)ﾓﾘ", amount), payment(2, "ﾕ)ﾓﾘ", amount))
  expect outcome([numbered(1, "A", "ｶ)ﾓﾘ", 100), other], mori_bookings([300]))
    == "two_companies 1 2 A"
}

test "another company's slip is no rival for a booking that has a numbered one" {
  paid = [numbered(1, "A", "ｶ)ﾓﾘ", 100), payment(2, "ﾕ)ﾓﾘ", 200)]
  expect outcome(paid, mori_bookings([300, 200])) == "settled 2 B, short 1 A"
  expect outcome(paid + [payment(3, "ｶ)ﾓﾘ", 200)], mori_bookings([300]))
    == "no_booking 2, settled 1 3 A"
}

test "a payment with no form doesn't join bookings that two companies numbered" {
  paid = [numbered(1, "A", "ｶ)ﾓﾘ", 10), numbered(2, "B", "ﾕ)ﾓﾘ", 10), payment(3, "ﾓﾘ", 300)]
  expect outcome(paid, mori_bookings([110, 210])) == "two_companies 1 2 3 A B"
  expect outcome(paid, mori_bookings([110, 210, 200])) == "settled 1 3 A C, short 2 B"
}

// ---- Crowds ----

test "in a pool of over 24, only single matches are sought" {
  expect verdicts([3], [1, 2] + List.filled(21, 50)) == [:settled]
  expect verdicts([3], [1, 2] + List.filled(22, 50)) == [:crowded]
  expect verdicts([2], [1, 2] + List.filled(22, 50)) == [:settled]
}

test "a contested payment or booking is left to the staff, however many want it" {
  rivals = each(23, 24, 25, 150)
  expect verdicts([10_000], List.filled(rivals, 10_000)) == [:tied]
  expect verdicts(List.filled(rivals, 10_000), [10_000]) == [:tied]
}

test "one payment settles a party of any size" {
  expect verdicts([4000], List.filled(40, 100)) == [:settled]
}

test "a single match that lacks a form beats a combination whose forms agree only in a crowd" {
  (count, expected) = each((23, "settled 1 2 X"), (24, "unpaid X"))
  paid = firm_payments(count)
  rooms = formless_bookings(paid) + [booking("X", "㈱もり", 2001, due: each(15, 9))]
  expect outcome(paid, rooms).contains(expected)
}

test "a crowd's combinations are tried if the single matches leave at most 24 rows" {
  (left, expected) = each((24, "settled 1 2 X"), (25, "crowded 1 2 3"))
  paid = firm_payments(40)
  rooms = formless_bookings(paid[left - 1..]) + [booking("X", "㈱もり", 2001)]
  expect outcome(paid, rooms).contains(expected)
  expect outcome(paid, rooms).contains("settled 40 R40")
}

test "rows in a tie count towards a crowd, since a combination's rival may be among them" {
  (rivals, expected) = each((19, cases.Verdict.tied), (20, :crowded))
  expect verdicts([30, 40, 20, 50], [70] + List.filled(rivals, 50)) == [expected]
}

test "a crowd doesn't change the order of matches for namesakes on other dates" {
  crowd = firm_payments(30)
  later = formless_bookings(crowd) + [booking("X", "㈱もり", 7)]
  earlier = [booking("A", "㈱もり", 300, due: 7), booking("B", "もり", 100, due: 7)]
  rooms = later.map(room => Booking { ..room, booked_on: samples.january(8) })
    + earlier.map(room => Booking { ..room, check_in: samples.january(7) })
  paid = crowd + [payment(31, "ｶ)ﾓﾘ", 100, day: 6), payment(32, "ｶ)ﾓﾘ", 200, day: 6)]
  expect outcome(paid, rooms).contains("settled 31 32 A")
}

// ---- Decisions ----

test "a booking that was given too little is matched by what it still owes" {
  rooms = mori_bookings([300, 300])
  expect outcome([assigned(1, "A", 100)], rooms) == "short 1 A, unpaid B"
  expect outcome([assigned(1, "A", 100), payment(2, "ﾓﾘ", 200)], rooms) == "settled 1 2 A, unpaid B"
  expect outcome([assigned(1, "A", 100), payment(2, "ﾓﾘ", 300)], rooms) == "settled 2 B, short 1 A"
  expect outcome([assigned(1, "A", 100), payment(2, "ﾓﾘ", 50)], rooms) == "unclear 1 2 A B"
  expect outcome([assigned(1, "A", 100), payment(2, "ﾓﾘ", 50)], rooms[..1]) == "short 1 2 A"
  expect outcome([assigned(1, "A", 100), payment(2, "ﾓﾘ", 200, day: 26)], rooms[..1])
    == "no_booking 2, short 1 A"
}

test "decided payments don't count as pieces, as a crowd or as another company" {
  parts = List.filled_by(30, at => assigned(100 + at, "A", 10))
  paid = parts + [payment(1, "ﾕ)ﾓﾘ", 60), payment(2, "ﾕ)ﾓﾘ", 40)]
  expect reconcile(paid, mori_bookings([400, 900])).map(case => case.verdict) == [:settled, :unpaid]
}

test "one payment settles a party of any size, after the staff gave a part to one room" {
  paid = [assigned(1, "A", 30), payment(2, "ﾓﾘ", 3970)]
  expect reconcile(paid, mori_bookings(List.filled(40, 100))).map(case => case.verdict)
    == [:settled]
}

// ---- Numbers ----

test "a booking's numbered slips are added up, whatever another booking would take" {
  rooms = mori_bookings([300, 200])
  (amount, expected) = each(
    (200, "settled 1 2 A, unpaid B"),
    (100, "short 1 2 A, unpaid B"),
    (400, "overpaid 1 2 A, unpaid B"),
  )
  expect outcome([numbered(1, "A", "ﾓﾘ", 100), numbered(2, "A", "ﾓﾘ", amount)], rooms) == expected
  expect outcome([assigned(1, "A", 100), numbered(2, "A", "ﾓﾘ", amount)], rooms) == expected
}

test "a booking takes another slip only if its numbered ones are too little" {
  (amount, expected) = each(
    (200, "settled 1 2 A"),
    (300, "no_booking 2, settled 1 A"),
    (301, "no_booking 2, overpaid 1 A"),
  )
  expect outcome([numbered(1, "A", "ﾓﾘ", amount), payment(2, "ﾓﾘ", 100)], mori_bookings([300]))
    == expected
}

test "a tie for the rest of a booking holds back its numbered slip too" {
  paid = [numbered(1, "A", "ﾓﾘ", 100), payment(2, "ﾓﾘ", 200)]
  expect outcome(paid, mori_bookings([300, 200])) == "tied 1 2 A B"
}

test "a numbered slip needn't fit the other bookings that the rest pays for" {
  rooms = [booking("A", "もり", 300), booking("B", "もり", 500, booked: 8)]
  expect outcome([numbered(1, "A", "ﾓﾘ", 100, day: 6), payment(2, "ﾓﾘ", 700)], rooms)
    == "settled 1 2 A B"
}

test "numbered slips don't count as pieces or as a crowd" {
  parts = List.filled_by(30, at => numbered(100 + at, "A", "ﾓﾘ", 1))
  expect reconcile(parts + mori_payments([60, 40]), mori_bookings([130, 900]))
      .map(case => case.verdict)
    == [:settled, :unpaid]
  expect reconcile(parts + mori_payments([3970]), mori_bookings(List.filled(40, 100)))
      .map(case => case.verdict)
    == [:settled]
}

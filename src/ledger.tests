import ./samples { booking, payment }

// Gives each case as its verdict, its payments' rows and its bookings' ids.
fn outcome(payments: [Payment], bookings: [Booking]) -> Text {
  reconcile(payments, bookings)
    .map(case => {
      parts = case.payments.map(each => "{each.row}") + case.bookings.map(each => each.id)
      "{case.verdict.name} {parts.join(" ")}"
    })
    .sorted()
    .join(", ")
}

test "nothing gives no cases" { expect outcome([], []) == "" }

test "each payment goes by its name, though the amounts are the same" {
  expect outcome(
    [payment(1, "ﾔﾏｻｷ", 100), payment(2, "ｻﾄｳ", 100), payment(3, "ﾓﾘ", 100)],
    [booking("A", "さとー", 100), booking("B", "やまざき", 100), booking("C", "もり", 100)],
  ) == "no_booking 1, settled 2 A, settled 3 C, unpaid B"
}

test "the amount chooses between namesakes" {
  expect outcome([payment(1, "ﾓﾘ", 200)], [booking("A", "もり", 100), booking("B", "もり", 200)])
    == "settled 1 B, unpaid A"
}

test "equally good matches are left to the staff" {
  one = [payment(1, "ﾓﾘ", 100)]
  two = [payment(1, "ﾓﾘ", 100), payment(2, "ﾓﾘ", 100, day: 11)]
  room = [booking("A", "もり", 100)]
  rooms = [booking("A", "もり", 100), booking("B", "モリ", 100, due: 20)]
  expect outcome(one, rooms) == "tied 1 A B"
  expect outcome(two, room) == "tied 1 2 A"
  expect outcome(two, rooms) == "tied 1 2 A B"
}

test "the dates choose between like bookings" {
  rooms = [booking("A", "もり", 100, due: 10), booking("B", "もり", 100, booked: 8, due: 20)]
  expect outcome([payment(1, "ﾓﾘ", 100, day: 7)], rooms) == "settled 1 A, unpaid B"
  expect outcome([payment(1, "ﾓﾘ", 100, day: 10)], rooms) == "tied 1 A B"
  expect outcome([payment(1, "ﾓﾘ", 100, day: 11)], rooms) == "settled 1 B, unpaid A"
  expect outcome([payment(1, "ﾓﾘ", 100, day: 21)], rooms) == "tied 1 A B"
  expect outcome([payment(1, "ﾓﾘ", 100, day: 26)], rooms) == "no_booking 1, unpaid A, unpaid B"
}

test "a company's form chooses before the date does" {
  expect outcome(
    [payment(1, "ｶ)ﾓﾘ", 100)],
    [booking("A", "もり", 100), booking("B", "㈱もり", 100, due: 9), booking("C", "㈲もり", 100)],
  ) == "settled 1 B, unpaid A, unpaid C"
}

test "a worse match doesn't take what a tie is about" {
  expect outcome(
    [payment(1, "ﾓﾘ", 100)],
    [booking("A", "もり", 100), booking("B", "もり", 100), booking("C", "もり", 100, due: 9)],
  ) == "tied 1 A B C"
}

test "a tie doesn't hold up a match that shares nothing with it" {
  expect outcome(
    [payment(1, "ﾓﾘ", 100), payment(2, "ﾓﾘ", 700, day: 20)],
    [booking("A", "もり", 100), booking("B", "もり", 100), booking("C", "もり", 700)],
  ) == "settled 2 C, tied 1 A B"
}

test "too little is a shortfall only if there's one booking that it could be for" {
  paid = [payment(1, "ﾓﾘ", 90)]
  expect outcome(paid, [booking("A", "もり", 100)]) == "short 1 A"
  expect outcome(paid, [booking("A", "もり", 100), booking("B", "もり", 500)]) == "unclear 1 A B"
}

test "two blank names aren't the same name" {
  expect outcome([payment(1, "", 100)], [booking("A", "", 100)]) == "no_booking 1, unpaid A"
}

import ./samples { assigned, booking, payment }

// Returns the last payment's number. If it has none, nothing else of it has changed either.
fn number_of(payments: [Payment], bookings: [Booking]) -> Text? {
  last = payments.size - 1
  followed = follow(payments, bookings)[last]
  if followed.destination is :numbered(id) { return id }
  expect followed == payments[last]
  none
}

test "a number comes first, in digits of either width, with or without a space" {
  payer = each(
    "1023 ｻﾄｳ",
    "1023ｻﾄｳ",
    "１０２３　サトー",
    "1０2３ｻﾄｳ",
    "　1023 ｻﾄｳ",
    "1023-ｻﾄｳ",
    "1023ｶ)ｻﾄｳ",
  )
  expect number_of([payment(2, payer, 100)], [booking("1023", "さとう", 100)]) == "1023"
}

test "all of the leading digits are the number, and nothing else is" {
  payer = each(
    "10234 ｻﾄｳ",
    "01023 ｻﾄｳ",
    "102 ｻﾄｳ",
    "10 23 ｻﾄｳ",
    "102③ ｻﾄｳ",
    "ｻﾄｳ 1023",
    "B7 ｻﾄｳ",
    "７ ｻﾄｳ",
    "ｻﾄｳ",
  )
  rooms = [
    booking("1023", "さとう", 100),
    booking("B7", "さとう", 100),
    booking("７", "さとう", 100),
  ]
  expect number_of([payment(2, payer, 100)], rooms) is none
}

test "an id is text, so it may begin with 0 or be of any length" {
  id = each("0", "007", "123456789012345678901234567890")
  rooms = [booking("7", "さとう", 100), booking(id, "さとう", 100)]
  expect number_of([payment(2, "{id} ｻﾄｳ", 100)], rooms) == id
}

test "a number doesn't overrule a name, its voicing marks, its breaks or its form" {
  (name, reading) = each(
    ("ｻﾄｳ ﾊﾅｺ", "さとう たろう"),
    ("ﾔﾏｻｷ", "やまざき"),
    ("ﾓﾘ ﾀﾏｷ", "もりた まき"),
    ("ﾕ)ﾓﾘ", "㈱もり"),
    ("", "もり"),
    ("", ""),
    ("ｲﾚﾌﾞﾝ", "7いれぶん"),
  )
  expect number_of([payment(2, "7 {name}", 100)], [booking("7", reading, 100)]) is none
}

test "a number counts from the day of booking to the day of check-in" {
  (day, is_used) = each((4, false), (5, true), (25, true), (26, false))
  expect (number_of([payment(2, "7 ﾓﾘ", 100, day)], [booking("7", "もり", 100)]) == "7") == is_used
}

test "a number isn't used for a booking that the staff have closed" {
  (ids, amount, is_used) =
    each(("7", 99, true), ("7", 100, false), ("7", 101, false), ("7+8", 1, false))
  rooms = [booking("7", "もり", 100), booking("8", "はら", 100)]
  expect (number_of([assigned(2, ids, amount), payment(3, "7 ﾓﾘ", 1)], rooms) == "7") == is_used
}

test "a payment that the staff decided has no number" {
  destination = each(records.Destination.aside, :assigned(["7"]), :assigned(["8"]))
  rooms = [booking("7", "もり", 100), booking("8", "はら", 100)]
  expect number_of([Payment { ..payment(2, "7 ﾓﾘ", 10), destination }], rooms) is none
}

test "digits aren't a number if the whole payer fits a booking, whatever is paid or owed" {
  rooms = [booking("7", "いれぶん", 300), booking("8", "7いれぶん", 200), booking("9", "はら", 100)]
  earlier = each(
    payment(2, "ﾊﾗ", 100),
    payment(2, "7ｲﾚﾌﾞﾝ", 200),
    assigned(2, "8", 200),
    assigned(2, "8+9", 1),
  )
  slip = payment(3, each("7ｲﾚﾌﾞﾝ", "7 ｲﾚﾌﾞﾝ", "７イレブン", "7ｲﾚﾌﾞﾝ(ｶ"), each(200, 300))
  expect number_of([earlier, slip], rooms) is none
}

test "they're still a number if that booking's name or dates don't fit" {
  other = each(
    booking("8", "7いれぶん", 200, booked: 11),
    booking("8", "7いれふん", 200),
    booking("8", "7いれ ぶん", 200),
    booking("8", "77いれぶん", 200),
  )
  expect number_of([payment(2, "7 ｲﾚﾌﾞﾝ", 200)], [booking("7", "いれぶん", 300), other]) == "7"
}

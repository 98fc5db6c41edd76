import ./ledger
import ./samples { assigned, booking, numbered, payment }

// Returns the leads of the last payment.
fn leads_of(payments: [Payment], bookings: [Booking]) -> Text {
  find(payments[payments.size - 1], ledger.reconcile(payments, bookings))
    .map(lead => "{lead.booking.id} {lead.clue.name}")
    .join(", ")
}

test "each kind of near miss is a lead" {
  (payer, day, expected) = each(
    ("ｶ)ﾔﾏｻﾞｷ ｱｲ", 4, "A outside_dates"),
    ("ｶ)ﾔﾏｻﾞｷ ｱｲ", 26, "A outside_dates"),
    ("ﾕ)ﾔﾏｻﾞｷ ｱｲ", 10, "A other_form"),
    ("ﾔﾏｻｷ ｱｲ", 10, "A voicing"),
    ("ﾔﾏｻﾞ", 10, "A part_of_name"),
    ("1234 ﾔﾏｻﾞｷ ｱｲ", 10, "A part_of_name"),
    ("ｻﾞｷ", 10, ""),
    ("ﾔﾏｻｷ ｱｲ", 26, ""),
  )
  expect leads_of([payment(1, payer, 70, day)], [booking("A", "㈱やまざき あい", 100)]) == expected
}

test "a given name that starts with another vowel is a lead" {
  expect leads_of([payment(1, "ｱﾍﾞ ｲﾂｺ", 70)], [booking("A", "あべ えつこ", 100)]) == "A vowel"
}

test "a name that's parted in another place is a lead, while its booking is payable and unsettled" {
  room = [booking("A", "もりた まき", 100)]
  expect leads_of([payment(1, "ﾓﾘ ﾀﾏｷ", each(70, 100))], room) == "A parting"
  expect leads_of([payment(1, "ﾓﾘﾀ ﾏｷ", 30), payment(2, "ﾓﾘ ﾀﾏｷ", 70)], room) == "A parting"
  expect leads_of([payment(1, "ﾓﾘﾀ ﾏｷ", 100), payment(2, "ﾓﾘ ﾀﾏｷ", 100)], room) == ""
  expect leads_of([payment(1, "ﾓﾘ ﾀﾏｷ", 100, day: each(4, 26))], room) == ""
}

test "the parting is the clue only if nothing else differs, and comes after a vowel" {
  rooms = [
    booking("A", "あべ いつこう", 100),
    booking("B", "あべいつ こ", 100),
    booking("C", "あべえつ こ", 100),
    booking("D", "あへいつ こ", 100),
  ]
  expect leads_of([payment(1, "ｱﾍﾞ ｲﾂｺ", 100)], rooms)
    == "D voicing, C vowel, B parting, A part_of_name"
  expect leads_of([payment(1, "ｶ)ﾓﾘ ﾀﾏｷ", 70)], [booking("A", "㈲もりた まき", 100)])
    == "A other_form"
}

test "a settled booking is a lead only for its own guest" {
  paid = payment(1, "ﾓﾘ", 100)
  room = [booking("A", "もり", 100)]
  expect leads_of([paid, payment(2, "ﾓﾘ", 100, day: 20)], room) == "A paid_already"
  expect leads_of([paid, payment(2, "ﾊﾗ", 100)], room) == ""
}

test "the rest of a shortfall is a lead" {
  expect leads_of([payment(1, "ﾓﾘ", 70), payment(2, "ﾊﾗ", 30)], [booking("A", "もり", 100)])
    == "A amount_only"
}

test "a blank name is like no other" {
  expect leads_of([payment(1, "", 70)], [booking("A", "", 100), booking("B", "", 70)])
    == "B amount_only"
}

test "a like name comes first, and then a relative" {
  rooms = [
    booking("A", "もり", 100),
    booking("B", "はらだ けん", 100),
    booking("C", "はらた あい", 9),
  ]
  expect leads_of([payment(1, "ﾊﾗﾀﾞ ｱｲ", 100)], rooms) == "C voicing, B amount_only, A amount_only"
}

test "of two like leads, the one that's due sooner comes first" {
  rooms = [booking("A", "もり", 100, due: 20), booking("B", "はら", 100, due: 12)]
  expect leads_of([payment(1, "ｵﾉ", 100)], rooms) == "B amount_only, A amount_only"
}

test "a booking in the staff's shortfall comes just after one that's paid in full" {
  rooms = [
    booking("A", "㈲もり", 100),
    booking("B", "もり", 100),
    booking("C", "はら", 100),
    booking("D", "もり", 100),
    booking("E", "もり", 100, booked: 11),
  ]
  paid = [assigned(1, "B+C+E", 50), assigned(2, "D", each(100, 150)), payment(3, "ｶ)ﾓﾘ", 100)]
  expect leads_of(paid, rooms) == "E outside_dates, D paid_already, B decided, A other_form"
}

test "for several bookings that are short, the same amount is what they owe together" {
  rooms = [booking("A", "もり", 100), booking("B", "はら", 200)]
  (amount, expected) = each((270, "A amount_only, B amount_only"), (70, ""), (100, ""), (170, ""))
  expect leads_of([assigned(1, "A+B", 30), payment(2, "ｵﾉ", amount)], rooms) == expected
}

test "a booking that numbered slips overpaid is paid in full for its guest, and unsettled for others" {
  (payer, day, expected) = each(
    ("ﾊﾗ", 10, "A paid_already"),
    ("ﾊﾗ", 26, "A outside_dates"),
    ("ﾊﾞﾗ", 10, "A voicing"),
    ("ｵﾉ", 10, "A amount_only"),
  )
  paid = [numbered(1, "A", "ﾊﾗ", 150), payment(2, payer, 100, day)]
  expect leads_of(paid, [booking("A", "はら", 100)]) == expected
}

test "a booking that two companies' numbered slips reached is paid in full for its guest" {
  paid = [numbered(1, "A", "ｶ)ﾊﾗ", 60), numbered(2, "A", "ﾕ)ﾊﾗ", 40), payment(3, "ﾊﾗ", 100)]
  expect leads_of(paid, [booking("A", "はら", 100)]) == "A paid_already"
}

const every_letter = "ｱｲｳｴｵｶｷｸｹｺｻｼｽｾｿﾀﾁﾂﾃﾄﾅﾆﾇﾈﾉﾊﾋﾌﾍﾎﾏﾐﾑﾒﾓﾔﾕﾖﾗﾘﾙﾚﾛﾜｦﾝA7"

fn expect_part_of_name(part: Str, whole: Str) {
  expect leads_of([payment(1, whole, 70)], [booking("A", part, 100)]) == "A part_of_name"
  expect leads_of([payment(1, part, 70)], [booking("A", whole, 100)]) == "A part_of_name"
}

test "a name after a break is a part of the longer one, whichever letters meet there" {
  before = each("ｶ", "ｷ", "ｸ", "ｹ", "ｺ", "ｺｳ", "ｹｲ", "ｺ-", "ｺﾞ", "ﾍﾟ", "コヽ", "ﾝ", "A", "7")
  for first in every_letter.chars {
    expect_part_of_name("{first}ﾀﾞ ﾐｷ", "ﾔﾏ{before} {first}ﾀﾞ ﾐｷ")
  }
}

test "it is after any kind of break, and however its own vowels run on" {
  before = each("ﾔﾏｺ", "ﾔﾏｹ")
  gap = each(" ", "\u{3000}", "・", "/", "(", "(ｶ)")
  (part, written) = each(
    ("いいだ", "ｲ-ﾀﾞ"),
    ("ウーロン", "ｳｳﾛﾝ ｻﾏ"),
    ("いとー けん", "ｲﾄｳｹﾝ"),
    ("うえのうた", "ｳｴﾉ ｳﾀ"),
    ("い いんほ", "ｲ ｲﾝﾎ"),
    ("ヴィクトル", "ｳﾞｲｸﾄﾙ"),
  )
  expect_part_of_name(part, "{before}{gap}{written}")
}

test "a part may also run across a break, and needs its three letters and its voicing marks" {
  (reading, expected) = each(
    ("やまこーえだ", "A part_of_name"),
    ("おえだ", "A part_of_name"),
    ("うえ", ""),
    ("うえだ のう", ""),
    ("うえた のう゛ぁ", ""),
  )
  expect leads_of([payment(1, "ﾔﾏｺ ｳｴﾀﾞ ﾉｳﾞｱ", 70)], [booking("A", reading, 100)]) == expected
}

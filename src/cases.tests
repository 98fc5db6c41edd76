import ./samples { booking, payment }

fn case_of(amounts: [Int], deposits: [Int], doubt: Doubt? = none) -> Case {
  Case(
    amounts.map(amount => payment(2, "ﾓﾘ", amount)),
    deposits.map(deposit => booking("A", "もり", deposit)),
    doubt,
  )
}

test "the amounts decide a case whose names and dates fit" {
  expect case_of([300], [300]).verdict == :settled
  expect case_of([100, 200], [150, 150]).verdict == :settled
  expect case_of([100, 199], [300]).verdict == :short
  expect case_of([301], [300]).verdict == :overpaid
  expect case_of([299], [150, 150]).verdict == :unclear
  expect case_of([300], []).verdict == :no_booking
  expect case_of([], [300]).verdict == :unpaid
}

test "a doubt holds the money back, unless no other match could exist" {
  expect case_of([300], [300], :tie).verdict == :tied
  expect case_of([100, 200], [150, 150], :crowd).verdict == :crowded
  expect case_of([299], [150, 150], :crowd).verdict == :crowded
  expect case_of([300], [150, 150], :crowd).verdict == :settled
  expect case_of([150, 150], [300], :crowd).verdict == :settled
}

test "only a settled or a short booking takes money" {
  short = case_of([299], [300])
  expect (short.applied(), short.unmatched()) == (299, 0)
  over = case_of([301], [300])
  expect (over.applied(), over.unmatched()) == (0, 301)
}

test "an amount alone settles nothing" {
  stranger = payment(2, each("ﾔﾏｻｷ", "ｽｽﾞｷ", ""), each(300, 200))
  expect Case([stranger], [booking("A", "やまざき", 300)], none).applied() == 0
}

test "money is taken from the day of booking to the day of check-in" {
  (day, applied) = each((4, 0), (5, 300), (25, 300), (26, 0))
  expect Case([payment(2, "ﾓﾘ", 300, day)], [booking("A", "もり", 300)], none).applied() == applied
}

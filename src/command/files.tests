// Runs the command on files in each encoding, and on files that have a mistake.
import server/scenarios
import ../main { refused, run_on, usual_bookings }

test "a bank's file in Shift_JIS settles a booking in UTF-8" with scenarios {
  mori_jun: List<u8> = [0xd3, 0xd8, 0x20, 0xbc, 0xde, 0xd5, 0xdd]
  paid = concat(["date,payer,amount\r\n2027/1/5,", mori_jun, ",8000\r\n"])
  expect run_on(usual_bookings, paid).stdout.starts_with("== Settled ==\nPaid in full: ¥8,000\n")
}

test "a file in neither encoding is refused" with scenarios {
  expect run_on(usual_bookings, [0x82]) == refused("p: it isn't UTF-8 or Shift_JIS")
}

test "a bad row refuses the run, and is named" with scenarios {
  paid = "date,payer,amount\n2027-01-05,ﾓﾘ,8000\n2027-01-05,ﾓﾘ,-1\n"
  expect run_on(usual_bookings, paid)
    == refused("p: row 3: amount has to be a whole number of yen above 0, such as 30000")
}

test "a file that was cut off is refused, and no report is printed" with scenarios {
  (last_row, problem) = each(
    ("2027-01-05,ﾓﾘ", "a row has a different number of cells than the header"),
    ("2027-01-05,ﾓﾘ,\"8,0", "a quote isn't closed"),
  )
  paid = "date,payer,amount\n2027-01-05,ﾓﾘ,8000\n{last_row}"
  expect run_on(usual_bookings, paid) == refused("p: {problem}, on line 3")
}

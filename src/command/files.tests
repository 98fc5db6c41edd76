// Runs the command on files in each encoding, and on files that have a mistake.
import server/scenarios
import ../main { printed, refused, run_on, usual_bookings }

test "a spreadsheet's file is read, with its own columns, dates and empty rows" with scenarios {
  rooms = """
    id,reading,deposit,booked_on,due_on,check_in
    B1,もり まい,30000,2027-01-04,2027-01-11,2027-02-05
    """
  paid = "\u{feff}amount,memo,payer,date\r\n"
    + "\"10,000\",\"rang us\r\non Monday\",ﾓﾘ ﾏｲ,2027/1/5\r\n"
    + ",,,\r\n"
    + "20000,,ﾓﾘ ﾏｲ,2027/01/06\r\n"
  expected = """
    == Settled ==
    Paid in full: ¥30,000
      booking B1     due  2027-01-11  ¥30,000  もり まい
      payment row 2  paid 2027-01-05  ¥10,000  ﾓﾘ ﾏｲ
      payment row 4  paid 2027-01-06  ¥20,000  ﾓﾘ ﾏｲ

    Received   ¥30,000
    Applied    ¥30,000
    Unmatched       ¥0

    """
  expect run_on(rooms, paid) == printed(expected)
}

test "a bank's file in Shift_JIS settles a booking in UTF-8" with scenarios {
  mori_jun: List<u8> = [0xd3, 0xd8, 0x20, 0xbc, 0xde, 0xd5, 0xdd]
  paid = concat(["date,payer,amount\r\n2027/1/5,", mori_jun, ",8000\r\n"])
  expect run_on(usual_bookings, paid).stdout.starts_with("== Settled ==\nPaid in full: ¥8,000\n")
}

test "a file in neither encoding is refused" with scenarios {
  expect run_on(usual_bookings, [0x82]) == refused("p: it isn't UTF-8 or Shift_JIS")
}

test "a bad row refuses the run, and is named" with scenarios {
  paid = "date,payer,amount\n2027-01-05,ﾓﾘ,8000\n2027-01-05,ﾓﾘ,-1\n"
  expect run_on(usual_bookings, paid)
    == refused("p: row 3: amount has to be a whole number of yen above 0, such as 30000")
}

test "a file that was cut off is refused, and no report is printed" with scenarios {
  (last_row, problem) = each(
    ("2027-01-05,ﾓﾘ", "a row has a different number of cells than the header"),
    ("2027-01-05,ﾓﾘ,\"8,0", "a quote isn't closed"),
  )
  paid = "date,payer,amount\n2027-01-05,ﾓﾘ,8000\n{last_row}"
  expect run_on(usual_bookings, paid) == refused("p: {problem}, on line 3")
}

test "a repeated id refuses the run" with scenarios {
  rooms = """
    id,reading,deposit,booked_on,due_on,check_in
    B1,もり まい,30000,2027-01-04,2027-01-11,2027-02-05
    B1,はら ゆみ,20000,2027-01-04,2027-01-11,2027-02-05
    """
  paid = """
    date,payer,amount
    2027-01-05,ﾓﾘ ﾏｲ,30000
    """
  expect run_on(rooms, paid) == refused("b: row 3: an earlier row has the same id")
}

test "stray quotes that join two rows refuse the run" with scenarios {
  rooms = """
    id,reading,deposit,booked_on,due_on,check_in
    B1,もり まい,30000,2027-01-04,2027-01-11,2027-02-05
    """
  paid = """
    date,payer,amount
    2027-01-05,"ﾓﾘ ﾏｲ,10000
    2027-01-06,ﾓﾘ ﾏｲ",20000
    """
  expect run_on(rooms, paid) == refused("p: row 2: a stray quote joins this row to a later one")
}

import server/scenarios { CommandResult, run_command, start_command, write_file }

pub const decision_header = "date,payer,amount,action,bookings\n"

// Runs a scene on a machine whose files are named b, p and d.
fn with_files(bookings: [u8], payments: [u8], decisions: [u8]? = none, scene: fn()) {
  scenarios.run(main, autostart: false, files: [("b", bookings), ("p", payments)], () => {
    if decisions is some(contents) { write_file("d", contents) }
    scene()
  })
}

// Runs the command on files with these contents. Its messages call them b, p and d.
pub fn run_on(bookings: [u8], payments: [u8], decisions: [u8]? = none) -> CommandResult {
  var outcome = CommandResult {}
  with_files(bookings, payments, decisions, () => {
    outcome = run_command(if decisions is none { "b p" } else { "b p --decisions d" })
  })

  outcome
}

// How a run ends if it prints this report.
pub fn printed(text: Str) -> CommandResult { CommandResult { stdout: text } }

// How a run ends if a file has a mistake.
pub fn refused(message: Str) -> CommandResult {
  CommandResult { exit_code: 1, stderr: "match-deposits: {message}\n" }
}

pub const usual_bookings = """
  id,reading,deposit,booked_on,due_on,check_in
  B2,さとう ゆうこ,20000,2027-01-04,2027-01-11,2027-02-06
  B1,やまだ たろう,30000,2027-01-04,2027-01-11,2027-02-05
  B3,おおの けん,20000,2027-01-04,2027-01-11,2027-02-07
  B4,すずき あい,10000,2027-01-04,2027-01-11,2027-02-08
  B5,スズキ アイ,10000,2027-01-04,2027-01-11,2027-02-09
  B6,もり じゅん,8000,2027-01-04,2027-01-11,2027-02-09
  B7,いとう まい,9000,2027-01-04,2027-01-11,2027-02-09
  """

pub const usual_payments = """
  date,payer,amount
  2027-01-05,ﾀﾅｶ ﾘｴ,500
  2027-01-05,ﾔﾏﾀﾞ ﾀﾛｳ,30000
  2027-01-12,ｻﾄｳ ﾕｳｺ,20000
  2027-01-06,ｵｵﾉ ｹﾝ,19560
  2027-01-06,ｽｽﾞｷ ｱｲ,10000
  2027-01-06,ﾓﾘ ｼﾞﾕﾝ,8100
  """

test "the report has each section, and totals that add up" with scenarios {
  expected = """
    == Settled ==
    Paid in full: ¥30,000
      booking B1     due  2027-01-11  ¥30,000  やまだ たろう
      payment row 3  paid 2027-01-05  ¥30,000  ﾔﾏﾀﾞ ﾀﾛｳ
    Paid in full: ¥20,000
      booking B2     due  2027-01-11  ¥20,000  さとう ゆうこ
      payment row 4  late 2027-01-12  ¥20,000  ｻﾄｳ ﾕｳｺ

    == Shortfalls ==
    Short by ¥440: ¥19,560 came for ¥20,000
      booking B3     due  2027-01-11  ¥20,000  おおの けん
      payment row 5  paid 2027-01-06  ¥19,560  ｵｵﾉ ｹﾝ

    == For the front desk ==
    Equally good matches: ¥10,000 came for ¥20,000
      booking B4     due  2027-01-11  ¥10,000  すずき あい
      booking B5     due  2027-01-11  ¥10,000  スズキ アイ
      payment row 6  paid 2027-01-06  ¥10,000  ｽｽﾞｷ ｱｲ
    Over by ¥100: ¥8,100 came for ¥8,000
      booking B6     due  2027-01-11  ¥8,000  もり じゅん
      payment row 7  paid 2027-01-06  ¥8,100  ﾓﾘ ｼﾞﾕﾝ
    No booking found for ¥500
      payment row 2  paid 2027-01-05  ¥500  ﾀﾅｶ ﾘｴ

    == No payment found ==
    Waiting for ¥9,000
      booking B7  due  2027-01-11  ¥9,000  いとう まい

    Received   ¥88,160
    Applied    ¥69,560
    Unmatched  ¥18,600

    """
  expect run_on(usual_bookings, usual_payments) == printed(expected)
}

test "a bad row refuses the run, and is named" with scenarios {
  paid = "date,payer,amount\n2027-01-05,ﾓﾘ,8000\n2027-01-05,ﾓﾘ,-1\n"
  expect run_on(usual_bookings, paid)
    == refused("p: row 3: amount has to be a whole number of yen above 0, such as 30000")
}

test "files that are swapped are refused" with scenarios {
  with_files(usual_bookings, usual_payments, scene: () => {
    expect run_command("p b") == refused("p: row 1: there's no column named id")
  })
}

test "a file that was cut off is refused, and no report is printed" with scenarios {
  (last_row, problem) = each(
    ("2027-01-05,ﾓﾘ", "a row has a different number of cells than the header"),
    ("2027-01-05,ﾓﾘ,\"8,0", "a quote isn't closed"),
  )
  paid = "date,payer,amount\n2027-01-05,ﾓﾘ,8000\n{last_row}"
  expect run_on(usual_bookings, paid) == refused("p: {problem}, on line 3")
}

test "a missing file or operand exits with 2" with scenarios {
  with_files(usual_bookings, usual_payments, scene: () => {
    expect run_command("b x")
      == CommandResult { exit_code: 2, stderr: "match-deposits: \"x\": no such file or folder\n" }
    expect run_command("b").exit_code == 2
  })
}

test "a report that can't be written exits with 3" with scenarios {
  with_files(usual_bookings, usual_payments, scene: () => {
    process = start_command("b p")
    process.close_output()
    expect process.wait_for_exit(1m) == 3
  })
}

test "a payer's name can't add a line to the report, or control the terminal" with scenarios {
  paid = "date,payer,amount\n2027-01-05,\"ｱ\n== Settled ==\u{1b}[2J\",1\n"
  expect run_on(usual_bookings, paid).stdout.contains("ｱ\u{fffd}== Settled ==\u{fffd}[2J\n")
}

test "a payment with no booking is shown with its first three leads" with scenarios {
  paid = "date,payer,amount\n2027-01-05,ｵｵﾉ ｹﾞﾝ,10000\n2027-01-05,ｽｽﾞｷ,20000\n"
  expected = """
    == For the front desk ==
    No booking found for ¥10,000
      payment row 2  paid 2027-01-05  ¥10,000  ｵｵﾉ ｹﾞﾝ
      check B3  ¥20,000  おおの けん (differs in voicing marks, so may be someone else)
      check B4  ¥10,000  すずき あい (same amount, but another name)
      check B5  ¥10,000  スズキ アイ (same amount, but another name)
    No booking found for ¥20,000
      payment row 3  paid 2027-01-05  ¥20,000  ｽｽﾞｷ
      check B4  ¥10,000  すずき あい (one name is part of the other)
      check B5  ¥10,000  スズキ アイ (one name is part of the other)
      check B2  ¥20,000  さとう ゆうこ (same amount, but another name)
      and 1 more

    """
  expect run_on(usual_bookings, paid).stdout.starts_with(expected)
}

test "a bank's file in Shift_JIS settles a booking in UTF-8" with scenarios {
  mori_jun: List<u8> = [0xd3, 0xd8, 0x20, 0xbc, 0xde, 0xd5, 0xdd]
  paid = concat(["date,payer,amount\r\n2027/1/5,", mori_jun, ",8000\r\n"])
  expect run_on(usual_bookings, paid).stdout.starts_with("== Settled ==\nPaid in full: ¥8,000\n")
}

test "a file in neither encoding is refused" with scenarios {
  expect run_on(usual_bookings, [0x82]) == refused("p: it isn't UTF-8 or Shift_JIS")
}

test "a booking that's parted in another place is suggested, and still waits" with scenarios {
  rooms = """
    id,reading,deposit,booked_on,due_on,check_in
    B1,もりた まき,20000,2027-01-04,2027-01-11,2027-02-01
    """
  paid = """
    date,payer,amount
    2027-01-05,ﾓﾘ ﾀﾏｷ,20000
    """
  expected = """
    == For the front desk ==
    No booking found for ¥20,000
      payment row 2  paid 2027-01-05  ¥20,000  ﾓﾘ ﾀﾏｷ
      check B1  ¥20,000  もりた まき (parted in another place, so may be someone else)

    == No payment found ==
    Waiting for ¥20,000
      booking B1  due  2027-01-11  ¥20,000  もりた まき

    Received   ¥20,000
    Applied         ¥0
    Unmatched  ¥20,000

    """
  expect run_on(rooms, paid) == printed(expected)
}

test "the break chooses between two bookings" with scenarios {
  rooms = """
    id,reading,deposit,booked_on,due_on,check_in
    B1,もり たまき,20000,2027-01-04,2027-01-11,2027-02-01
    B2,もりた　まき,20000,2027-01-04,2027-01-11,2027-02-02
    """
  paid = """
    date,payer,amount
    2027-01-05,ﾓﾘﾀ ﾏｷ,20000
    """
  expected = """
    == Settled ==
    Paid in full: ¥20,000
      booking B2     due  2027-01-11  ¥20,000  もりた　まき
      payment row 2  paid 2027-01-05  ¥20,000  ﾓﾘﾀ ﾏｷ

    == No payment found ==
    Waiting for ¥20,000
      booking B1  due  2027-01-11  ¥20,000  もり たまき

    Received   ¥20,000
    Applied    ¥20,000
    Unmatched       ¥0

    """
  expect run_on(rooms, paid) == printed(expected)
}

test "a parting is suggested after voicing marks, and before a part of a name" with scenarios {
  rooms = """
    id,reading,deposit,booked_on,due_on,check_in
    B1,ハラダ・イキ,20000,2027-01-04,2027-01-11,2027-02-01
    B2,はら たいき,30000,2027-01-04,2027-01-11,2027-02-02
    B3,はら だいきち,30000,2027-01-04,2027-01-11,2027-02-03
    """
  paid = """
    date,payer,amount
    2027-01-05,ﾊﾗ ﾀﾞｲｷ,19560
    """
  expected = """
    == For the front desk ==
    No booking found for ¥19,560
      payment row 2  paid 2027-01-05  ¥19,560  ﾊﾗ ﾀﾞｲｷ
      check B2  ¥30,000  はら たいき (differs in voicing marks, so may be someone else)
      check B1  ¥20,000  ハラダ・イキ (parted in another place, so may be someone else)
      check B3  ¥30,000  はら だいきち (one name is part of the other)

    == No payment found ==
    Waiting for ¥20,000
      booking B1  due  2027-01-11  ¥20,000  ハラダ・イキ
    Waiting for ¥30,000
      booking B2  due  2027-01-11  ¥30,000  はら たいき
    Waiting for ¥30,000
      booking B3  due  2027-01-11  ¥30,000  はら だいきち

    Received   ¥19,560
    Applied         ¥0
    Unmatched  ¥19,560

    """
  expect run_on(rooms, paid) == printed(expected)
}

test "a name with fewer breaks or none still matches, and so does a company" with scenarios {
  rooms = """
    id,reading,deposit,booked_on,due_on,check_in
    B1,もりたまき,20000,2027-01-04,2027-01-11,2027-02-01
    B2,おおの けん,20000,2027-01-04,2027-01-11,2027-02-02
    B3,じょんぽーる すみす,20000,2027-01-04,2027-01-11,2027-02-03
    B4,にほんでんき こうぎょう,20000,2027-01-04,2027-01-11,2027-02-04
    B5,さとう\u{3000}\u{3000}たろう,20000,2027-01-04,2027-01-11,2027-02-05
    """
  paid = """
    date,payer,amount
    2027-01-05,ﾓﾘ ﾀﾏｷ,20000
    2027-01-05,ｵｵﾉｹﾝ,20000
    2027-01-05,ｼﾞﾖﾝ ﾎﾟ-ﾙ ｽﾐｽ,20000
    2027-01-05,ｶ)ﾆﾎﾝ ﾃﾞﾝｷｺｳｷﾞﾖｳ,20000
    2027-01-05,ｻﾄ- ﾀﾛｳ,20000
    """
  expected = """
    == Settled ==
    Paid in full: ¥20,000
      booking B1     due  2027-01-11  ¥20,000  もりたまき
      payment row 2  paid 2027-01-05  ¥20,000  ﾓﾘ ﾀﾏｷ
    Paid in full: ¥20,000
      booking B2     due  2027-01-11  ¥20,000  おおの けん
      payment row 3  paid 2027-01-05  ¥20,000  ｵｵﾉｹﾝ
    Paid in full: ¥20,000
      booking B3     due  2027-01-11  ¥20,000  じょんぽーる すみす
      payment row 4  paid 2027-01-05  ¥20,000  ｼﾞﾖﾝ ﾎﾟ-ﾙ ｽﾐｽ
    Paid in full: ¥20,000
      booking B4     due  2027-01-11  ¥20,000  にほんでんき こうぎょう
      payment row 5  paid 2027-01-05  ¥20,000  ｶ)ﾆﾎﾝ ﾃﾞﾝｷｺｳｷﾞﾖｳ
    Paid in full: ¥20,000
      booking B5     due  2027-01-11  ¥20,000  さとう\u{3000}\u{3000}たろう
      payment row 6  paid 2027-01-05  ¥20,000  ｻﾄ- ﾀﾛｳ

    Received   ¥100,000
    Applied    ¥100,000
    Unmatched        ¥0

    """
  expect run_on(rooms, paid) == printed(expected)
}

test "a payer with no spaces fits both guests, so the staff choose" with scenarios {
  rooms = """
    id,reading,deposit,booked_on,due_on,check_in
    B1,もり たまき,20000,2027-01-04,2027-01-11,2027-02-01
    B2,もりた まき,20000,2027-01-04,2027-01-11,2027-02-02
    """
  paid = """
    date,payer,amount
    2027-01-05,ﾓﾘﾀﾏｷ,20000
    """
  expected = """
    == For the front desk ==
    Equally good matches: ¥20,000 came for ¥40,000
      booking B1     due  2027-01-11  ¥20,000  もり たまき
      booking B2     due  2027-01-11  ¥20,000  もりた まき
      payment row 2  paid 2027-01-05  ¥20,000  ﾓﾘﾀﾏｷ

    Received   ¥20,000
    Applied         ¥0
    Unmatched  ¥20,000

    """
  expect run_on(rooms, paid) == printed(expected)
}

test "a tax firm doesn't pay for a law firm of the same name" with scenarios {
  rooms = """
    id,reading,deposit,booked_on,due_on,check_in
    B1,べんごしほうじん あおば,20000,2027-01-04,2027-01-11,2027-02-01
    """
  paid = """
    date,payer,amount
    2027-01-05,ｾﾞｲ)ｱｵﾊﾞ,20000
    """
  expected = """
    == For the front desk ==
    No booking found for ¥20,000
      payment row 2  paid 2027-01-05  ¥20,000  ｾﾞｲ)ｱｵﾊﾞ
      check B1  ¥20,000  べんごしほうじん あおば (same name, but another kind of company)

    == No payment found ==
    Waiting for ¥20,000
      booking B1  due  2027-01-11  ¥20,000  べんごしほうじん あおば

    Received   ¥20,000
    Applied         ¥0
    Unmatched  ¥20,000

    """
  expect run_on(rooms, paid) == printed(expected)
}

test "firms, agencies, universities, associations and foundations settle" with scenarios {
  rooms = """
    id,reading,deposit,booked_on,due_on,check_in
    B1,ぜいりしほうじん あおば,20000,2027-01-04,2027-01-11,2027-02-01
    B2,みどり ベンゴシホージン,20000,2027-01-04,2027-01-11,2027-02-02
    B3,独立行政法人 うみ,20000,2027-01-04,2027-01-11,2027-02-03
    B4,こくりつだいがくほうじん やまのて,20000,2027-01-04,2027-01-11,2027-02-04
    B5,（一社）さくらかい,20000,2027-01-04,2027-01-11,2027-02-05
    B6,(公財)もみじ,20000,2027-01-04,2027-01-11,2027-02-06
    """
  paid = """
    date,payer,amount
    2027-01-05,ｾﾞｲ)ｱｵﾊﾞ,20000
    2027-01-05,ﾐﾄﾞﾘ(ﾍﾞﾝ,20000
    2027-01-05,ﾄﾞｸ)ｳﾐ,20000
    2027-01-05,ﾀﾞｲ)ﾔﾏﾉﾃ,20000
    2027-01-05,ｼﾔ)ｻｸﾗｶｲ,20000
    2027-01-05,ｻﾞｲ)ﾓﾐｼﾞ,20000
    """
  expected = """
    == Settled ==
    Paid in full: ¥20,000
      booking B1     due  2027-01-11  ¥20,000  ぜいりしほうじん あおば
      payment row 2  paid 2027-01-05  ¥20,000  ｾﾞｲ)ｱｵﾊﾞ
    Paid in full: ¥20,000
      booking B2     due  2027-01-11  ¥20,000  みどり ベンゴシホージン
      payment row 3  paid 2027-01-05  ¥20,000  ﾐﾄﾞﾘ(ﾍﾞﾝ
    Paid in full: ¥20,000
      booking B3     due  2027-01-11  ¥20,000  独立行政法人 うみ
      payment row 4  paid 2027-01-05  ¥20,000  ﾄﾞｸ)ｳﾐ
    Paid in full: ¥20,000
      booking B4     due  2027-01-11  ¥20,000  こくりつだいがくほうじん やまのて
      payment row 5  paid 2027-01-05  ¥20,000  ﾀﾞｲ)ﾔﾏﾉﾃ
    Paid in full: ¥20,000
      booking B5     due  2027-01-11  ¥20,000  （一社）さくらかい
      payment row 6  paid 2027-01-05  ¥20,000  ｼﾔ)ｻｸﾗｶｲ
    Paid in full: ¥20,000
      booking B6     due  2027-01-11  ¥20,000  (公財)もみじ
      payment row 7  paid 2027-01-05  ¥20,000  ｻﾞｲ)ﾓﾐｼﾞ

    Received   ¥120,000
    Applied    ¥120,000
    Unmatched        ¥0

    """
  expect run_on(rooms, paid) == printed(expected)
}

test "decisions with no rows change nothing" with scenarios {
  decided = decision_header + each("", ",,,,\n")
  with_files(usual_bookings, usual_payments, decided, () => {
    expect run_command("b p --decisions d") == printed(run_command("b p").stdout)
  })
}

test "a payment that's set aside matches nothing, and has no leads" with scenarios {
  rooms = "id,reading,deposit,booked_on,due_on,check_in\nB1,もり,900,2027/1/4,2027/1/5,2027/2/5"
  paid = "date,payer,amount\n2027-01-07,ﾓﾘ,900\n2027-01-06,ﾘｿｸ,12"
  decided = "{decision_header}2027-01-06,ﾘｿｸ,12,aside,\n2027-01-07,ﾓﾘ,900,aside,"
  expected = """
    == No payment found ==
    Waiting for ¥900
      booking B1  due  2027-01-05  ¥900  もり

    == Set aside ==
    Set aside: ¥900
      payment row 2  paid 2027-01-07  ¥900  ﾓﾘ (by staff)
    Set aside: ¥12
      payment row 3  paid 2027-01-06  ¥12  ﾘｿｸ (by staff)

    Received            ¥912
    Applied               ¥0
    Unmatched           ¥912
    Of that, set aside  ¥912

    """
  expect run_on(rooms, paid, decided) == printed(expected)
}

test "a mistake in the decisions refuses the run, and is named" with scenarios {
  (row, problem) = each(
    (
      "2027-01-05,ﾀﾅｶ ﾘｴ,501,aside,",
      "no payment with this date, payer and amount is left to decide",
    ),
    ("2027-01-05,ﾀﾅｶ ﾘｴ,500,Aside,", "action has to be apply or aside"),
    ("2027-01-05,ﾀﾅｶ ﾘｴ,500,,B1", "action has to be apply or aside"),
    ("2027-01-05,ﾀﾅｶ ﾘｴ,500,aside,B1", "bookings has to be empty for aside"),
    (",ﾀﾅｶ ﾘｴ,500,aside,", "date has to be a date, such as 2027-01-05 or 2027/1/5"),
  )
  decided = "{decision_header}\n{row}"
  expect run_on(usual_bookings, usual_payments, decided) == refused("d: row 3: {problem}")
}

test "the decisions need their header, and a missing file exits with 2" with scenarios {
  with_files(usual_bookings, usual_payments, scene: () => {
    expect run_command("b p --decisions x")
      == CommandResult { exit_code: 2, stderr: "match-deposits: \"x\": no such file or folder\n" }
    expect run_command("b p --decisions p") == refused("p: row 1: there's no column named action")
  })
}

test "--decisions can't be given twice, however it's written" with scenarios {
  rooms = """
    id,reading,deposit,booked_on,due_on,check_in
    B1,さとう たろう,20000,2027-01-04,2027-01-11,2027-02-05
    """
  paid = "date,payer,amount\n2027-01-05,ｻﾄｳ ﾀﾛｳ,20000\n2027-01-05,ﾘｿｸ,12\n"
  refunds = "{decision_header}2027-01-05,ｻﾄｳ ﾀﾛｳ,20000,aside,\n"
  interest = "{decision_header}2027-01-05,ﾘｿｸ,12,aside,\n"
  command = each(
    "b p --decisions d --decisions i",
    "b p --decisions=d --decisions=i",
    "--decisions d b p --decisions=i",
    "b --decisions=d p --decisions i",
    "b p --decisions d --decisions d",
    "b p --decisions missing --decisions i",
    "b p --decisions d --decisions i --decisions d",
  )
  with_files(rooms, paid, refunds, () => {
    write_file("i", interest)
    outcome = run_command(command)
    expect (outcome.exit_code, outcome.stdout) == (2, "")
    expect outcome.stderr.contains("--decisions was given twice")
  })
}

test "names, company forms and dates don't stand in a decision's way" with scenarios {
  rooms = """
    id,reading,deposit,booked_on,due_on,check_in
    B1,もり たろう,20000,2027-01-04,2027-01-11,2027-02-05
    B2,すずき あい,10000,2027-01-04,2027-01-11,2027-02-06
    B3,おおの けん,15000,2027-01-04,2027-01-11,2027-02-06
    B4,はら ゆみ,30000,2027-01-10,2027-01-17,2027-02-09
    B5,いとう まい,10000,2027-01-04,2027-01-11,2027-02-10
    """
  paid = """
    date,payer,amount
    2027-01-05,ﾊﾗ ﾕﾐ,30000
    2027-01-06,ｲﾄｳ ﾏｲ,10000
    2027-01-07,ｶ)ｻｸﾗｼﾖｳｼﾞ,25000
    2027-01-12,ﾓﾘ ﾊﾅｺ,20000
    """
  decided = """
    date,payer,amount,action,bookings,note
    2027/1/12,ﾓﾘ ﾊﾅｺ,"20,000",apply,B1,his mother
    2027-01-07, ｶ)ｻｸﾗｼﾖｳｼﾞ ,25000,apply,B3 + B2,their employer
    2027-01-05,ﾊﾗ ﾕﾐ,30000,apply,B4,moved from a cancelled stay
    """
  expected = """
    == Settled ==
    Paid in full: ¥20,000
      booking B1     due  2027-01-11  ¥20,000  もり たろう
      payment row 5  late 2027-01-12  ¥20,000  ﾓﾘ ﾊﾅｺ (by staff)
    Paid in full: ¥25,000
      booking B2     due  2027-01-11  ¥10,000  すずき あい
      booking B3     due  2027-01-11  ¥15,000  おおの けん
      payment row 4  paid 2027-01-07  ¥25,000  ｶ)ｻｸﾗｼﾖｳｼﾞ (by staff)
    Paid in full: ¥30,000
      booking B4     due  2027-01-17  ¥30,000  はら ゆみ
      payment row 2  paid 2027-01-05  ¥30,000  ﾊﾗ ﾕﾐ (by staff)
    Paid in full: ¥10,000
      booking B5     due  2027-01-11  ¥10,000  いとう まい
      payment row 3  paid 2027-01-06  ¥10,000  ｲﾄｳ ﾏｲ

    Received   ¥85,000
    Applied    ¥85,000
    Unmatched       ¥0

    """
  expect run_on(rooms, paid, decided) == printed(expected)
}

test "deciding half of a tie settles the other half, and a wrong match can be undone"
    with scenarios {
  rooms = """
    id,reading,deposit,booked_on,due_on,check_in
    B1,すずき あい,10000,2027-01-04,2027-01-11,2027-02-05
    B2,すずき あい,10000,2027-01-04,2027-01-11,2027-02-06
    B3,さとう けん,20000,2027-01-04,2027-01-11,2027-02-07
    B4,さとう ゆみ,20000,2027-01-04,2027-01-11,2027-02-08
    """
  paid = """
    date,payer,amount
    2027-01-06,ｽｽﾞｷ ｱｲ,10000
    2027-01-06,ｽｽﾞｷ ｱｲ,10000
    2027-01-07,ｻﾄｳ ｹﾝ,20000
    """
  decided = """
    date,payer,amount,action,bookings
    2027-01-06,ｽｽﾞｷ ｱｲ,10000,apply,B2
    2027-01-07,ｻﾄｳ ｹﾝ,20000,apply,B4
    """
  expected = """
    == Settled ==
    Paid in full: ¥10,000
      booking B1     due  2027-01-11  ¥10,000  すずき あい
      payment row 3  paid 2027-01-06  ¥10,000  ｽｽﾞｷ ｱｲ
    Paid in full: ¥10,000
      booking B2     due  2027-01-11  ¥10,000  すずき あい
      payment row 2  paid 2027-01-06  ¥10,000  ｽｽﾞｷ ｱｲ (by staff)
    Paid in full: ¥20,000
      booking B4     due  2027-01-11  ¥20,000  さとう ゆみ
      payment row 4  paid 2027-01-07  ¥20,000  ｻﾄｳ ｹﾝ (by staff)

    == No payment found ==
    Waiting for ¥20,000
      booking B3  due  2027-01-11  ¥20,000  さとう けん

    Received   ¥40,000
    Applied    ¥40,000
    Unmatched       ¥0

    """
  expect run_on(rooms, paid, decided) == printed(expected)
}

test "what's over the deposits is set aside too" with scenarios {
  rooms = """
    id,reading,deposit,booked_on,due_on,check_in
    B1,もり たろう,20000,2027-01-04,2027-01-11,2027-02-05
    B2,はら ゆみ,10000,2027-01-04,2027-01-11,2027-02-06
    B3,いとう まい,15000,2027-01-04,2027-01-11,2027-02-07
    """
  paid = """
    date,payer,amount
    2027-01-05,ﾓﾘ ﾀﾛｳ,25000
    2027-01-06,ﾊﾗ ﾕﾐ,10000
    2027-01-07,ﾊﾗ ﾕﾐ,10000
    2027-01-08,ﾘｿｸ,12
    2027-01-09,ﾓﾘ ﾀﾛｳ,3000
    """
  decided = """
    date,payer,amount,action,bookings
    2027-01-08,ﾘｿｸ,12,aside,
    2027-01-05,ﾓﾘ ﾀﾛｳ,25000,apply,B1
    2027-01-07,ﾊﾗ ﾕﾐ,10000,aside,
    """
  expected = """
    == Settled ==
    Paid in full: ¥20,000, and ¥5,000 set aside
      booking B1     due  2027-01-11  ¥20,000  もり たろう
      payment row 2  paid 2027-01-05  ¥25,000  ﾓﾘ ﾀﾛｳ (by staff)
    Paid in full: ¥10,000
      booking B2     due  2027-01-11  ¥10,000  はら ゆみ
      payment row 3  paid 2027-01-06  ¥10,000  ﾊﾗ ﾕﾐ

    == For the front desk ==
    No booking found for ¥3,000
      payment row 6  paid 2027-01-09  ¥3,000  ﾓﾘ ﾀﾛｳ
      check B1  ¥20,000  もり たろう (same name, but already paid in full)

    == No payment found ==
    Waiting for ¥15,000
      booking B3  due  2027-01-11  ¥15,000  いとう まい

    == Set aside ==
    Set aside: ¥10,000
      payment row 4  paid 2027-01-07  ¥10,000  ﾊﾗ ﾕﾐ (by staff)
    Set aside: ¥12
      payment row 5  paid 2027-01-08  ¥12  ﾘｿｸ (by staff)

    Received            ¥48,012
    Applied             ¥30,000
    Unmatched           ¥18,012
    Of that, set aside  ¥15,012

    """
  expect run_on(rooms, paid, decided) == printed(expected)
}

test "a payment can't be decided twice" with scenarios {
  rooms = """
    id,reading,deposit,booked_on,due_on,check_in
    B1,もり たろう,20000,2027-01-04,2027-01-11,2027-02-05
    B2,はら ゆみ,20000,2027-01-04,2027-01-11,2027-02-06
    """
  paid = """
    date,payer,amount
    2027-01-05,ﾓﾘ ﾊﾅｺ,20000
    """
  decided = """
    date,payer,amount,action,bookings
    2027-01-05,ﾓﾘ ﾊﾅｺ,20000,apply,B1
    2027-01-05,ﾓﾘ ﾊﾅｺ,20000,apply,B2
    """
  expect run_on(rooms, paid, decided)
    == refused("d: row 3: no payment with this date, payer and amount is left to decide")
}

test "a booking can't be named both with another and alone" with scenarios {
  rooms = """
    id,reading,deposit,booked_on,due_on,check_in
    B1,もり たろう,20000,2027-01-04,2027-01-11,2027-02-05
    B2,はら ゆみ,20000,2027-01-04,2027-01-11,2027-02-06
    """
  paid = """
    date,payer,amount
    2027-01-05,ｶ)ｻｸﾗ,30000
    2027-01-06,ﾊﾗ ｼﾞﾛｳ,10000
    """
  decided = """
    date,payer,amount,action,bookings
    2027-01-05,ｶ)ｻｸﾗ,30000,apply,B1+B2
    2027-01-06,ﾊﾗ ｼﾞﾛｳ,10000,apply,B2
    """
  expect run_on(rooms, paid, decided)
    == refused("d: row 3: an earlier row names B2 too, but not the same bookings")
}

test "several bookings that were given too little take no other payment" with scenarios {
  rooms = """
    id,reading,deposit,booked_on,due_on,check_in
    B1,もり たろう,20000,2027-01-04,2027-01-11,2027-02-05
    B2,はら ゆみ,20000,2027-01-04,2027-01-11,2027-02-05
    """
  paid = """
    date,payer,amount
    2027-01-05,ｶ)ｻｸﾗ,30000
    2027-01-06,ｶ)ｻｸﾗ,9560
    2027-01-08,ﾓﾘ ﾀﾛｳ,440
    """
  decided = """
    date,payer,amount,action,bookings
    2027-01-05,ｶ)ｻｸﾗ,30000,apply,B1+B2
    2027-01-06,ｶ)ｻｸﾗ,9560,apply,B2+B1
    """
  expected = """
    == Shortfalls ==
    Short by ¥440: ¥39,560 came for ¥40,000
      booking B1     due  2027-01-11  ¥20,000  もり たろう
      booking B2     due  2027-01-11  ¥20,000  はら ゆみ
      payment row 2  paid 2027-01-05  ¥30,000  ｶ)ｻｸﾗ (by staff)
      payment row 3  paid 2027-01-06   ¥9,560  ｶ)ｻｸﾗ (by staff)

    == For the front desk ==
    No booking found for ¥440
      payment row 4  paid 2027-01-08  ¥440  ﾓﾘ ﾀﾛｳ
      check B1  ¥20,000  もり たろう (same name, but decided by staff)
      check B2  ¥20,000  はら ゆみ (same amount, but another name)

    Received   ¥40,000
    Applied    ¥39,560
    Unmatched     ¥440

    """
  expect run_on(rooms, paid, decided) == printed(expected)
}

test "a booking that was given a part takes the rest as usual" with scenarios {
  rooms = """
    id,reading,deposit,booked_on,due_on,check_in
    B1,もり たろう,30000,2027-01-04,2027-01-11,2027-02-05
    B2,はら ゆみ,20000,2027-01-04,2027-01-11,2027-02-06
    B3,おおの けん,20000,2027-01-04,2027-01-11,2027-02-07
    B4,おおの けん,15000,2027-01-04,2027-01-11,2027-02-07
    """
  paid = """
    date,payer,amount
    2027-01-05,ﾓﾘ ﾀﾛｳ,20000
    2027-01-06,ﾓﾘ ﾊﾅｺ,10000
    2027-01-06,ﾊﾗ ｼﾞﾛｳ,12000
    2027-01-07,ﾊﾗ ｼﾞﾛｳ,8000
    2027-01-08,ｶ)ｻｸﾗ,5000
    2027-01-09,ｵｵﾉ ｹﾝ,30000
    """
  decided = """
    date,payer,amount,action,bookings
    2027-01-06,ﾓﾘ ﾊﾅｺ,10000,apply,B1
    2027-01-06,ﾊﾗ ｼﾞﾛｳ,12000,apply,B2
    2027-01-08,ｶ)ｻｸﾗ,5000,apply,B3
    """
  expected = """
    == Settled ==
    Paid in full: ¥30,000
      booking B1     due  2027-01-11  ¥30,000  もり たろう
      payment row 2  paid 2027-01-05  ¥20,000  ﾓﾘ ﾀﾛｳ
      payment row 3  paid 2027-01-06  ¥10,000  ﾓﾘ ﾊﾅｺ (by staff)
    Paid in full: ¥35,000
      booking B3     due  2027-01-11  ¥20,000  おおの けん
      booking B4     due  2027-01-11  ¥15,000  おおの けん
      payment row 6  paid 2027-01-08   ¥5,000  ｶ)ｻｸﾗ (by staff)
      payment row 7  paid 2027-01-09  ¥30,000  ｵｵﾉ ｹﾝ

    == Shortfalls ==
    Short by ¥8,000: ¥12,000 came for ¥20,000
      booking B2     due  2027-01-11  ¥20,000  はら ゆみ
      payment row 4  paid 2027-01-06  ¥12,000  ﾊﾗ ｼﾞﾛｳ (by staff)

    == For the front desk ==
    No booking found for ¥8,000
      payment row 5  paid 2027-01-07  ¥8,000  ﾊﾗ ｼﾞﾛｳ
      check B2  ¥20,000  はら ゆみ (same amount, but another name)

    Received   ¥85,000
    Applied    ¥77,000
    Unmatched   ¥8,000

    """
  expect run_on(rooms, paid, decided) == printed(expected)
}

test "a part that the staff gave isn't applied if its case is for the front desk" with scenarios {
  rooms = """
    id,reading,deposit,booked_on,due_on,check_in
    B1,もり たろう,30000,2027-01-04,2027-01-11,2027-02-05
    B2,もり たろう,20000,2027-01-04,2027-01-11,2027-02-06
    B3,はら ゆみ,20000,2027-01-04,2027-01-11,2027-02-07
    """
  paid = """
    date,payer,amount
    2027-01-05,ﾓﾘ ﾊﾅｺ,10000
    2027-01-06,ﾓﾘ ﾀﾛｳ,20000
    2027-01-07,ﾊﾗ ｼﾞﾛｳ,5000
    2027-01-08,ﾊﾗ ﾕﾐ,20000
    """
  decided = """
    date,payer,amount,action,bookings
    2027-01-05,ﾓﾘ ﾊﾅｺ,10000,apply,B1
    2027-01-07,ﾊﾗ ｼﾞﾛｳ,5000,apply,B3
    """
  expected = """
    == For the front desk ==
    Equally good matches: ¥30,000 came for ¥50,000
      booking B1     due  2027-01-11  ¥30,000  もり たろう
      booking B2     due  2027-01-11  ¥20,000  もり たろう
      payment row 2  paid 2027-01-05  ¥10,000  ﾓﾘ ﾊﾅｺ (by staff)
      payment row 3  paid 2027-01-06  ¥20,000  ﾓﾘ ﾀﾛｳ
    Over by ¥5,000: ¥25,000 came for ¥20,000
      booking B3     due  2027-01-11  ¥20,000  はら ゆみ
      payment row 4  paid 2027-01-07   ¥5,000  ﾊﾗ ｼﾞﾛｳ (by staff)
      payment row 5  paid 2027-01-08  ¥20,000  ﾊﾗ ﾕﾐ

    Received   ¥55,000
    Applied         ¥0
    Unmatched  ¥55,000

    """
  expect run_on(rooms, paid, decided) == printed(expected)
}

test "a slip that begins with its booking's number settles it" with scenarios {
  rooms = """
    id,reading,deposit,booked_on,due_on,check_in
    1023,さとう たろう,20000,2027-01-03,2027-01-10,2027-02-01
    1024,すずき きょうこ,10000,2027-01-03,2027-01-10,2027-02-02
    1025,たなか けんじ,30000,2027-01-03,2027-01-10,2027-02-03
    1026,かぶしきがいしゃ さくら,45000,2027-01-03,2027-01-10,2027-02-04
    1027,もり まい,15000,2027-01-03,2027-01-10,2027-02-05
    """
  paid = """
    date,payer,amount
    2027-01-05,1023 ｻﾄｳ ﾀﾛｳ,20000
    2027-01-06,1024ｽｽﾞｷ ｷﾖｳｺ,10000
    2027-01-12,１０２５　タナカ　ケンジ,30000
    2027-01-07,1026 ｶ)ｻｸﾗ,45000
    2027-01-07,ﾓﾘ ﾏｲ,15000
    """
  expected = """
    == Settled ==
    Paid in full: ¥20,000
      booking 1023   due  2027-01-10  ¥20,000  さとう たろう
      payment row 2  paid 2027-01-05  ¥20,000  1023 ｻﾄｳ ﾀﾛｳ
    Paid in full: ¥10,000
      booking 1024   due  2027-01-10  ¥10,000  すずき きょうこ
      payment row 3  paid 2027-01-06  ¥10,000  1024ｽｽﾞｷ ｷﾖｳｺ
    Paid in full: ¥30,000
      booking 1025   due  2027-01-10  ¥30,000  たなか けんじ
      payment row 4  late 2027-01-12  ¥30,000  １０２５　タナカ　ケンジ
    Paid in full: ¥45,000
      booking 1026   due  2027-01-10  ¥45,000  かぶしきがいしゃ さくら
      payment row 5  paid 2027-01-07  ¥45,000  1026 ｶ)ｻｸﾗ
    Paid in full: ¥15,000
      booking 1027   due  2027-01-10  ¥15,000  もり まい
      payment row 6  paid 2027-01-07  ¥15,000  ﾓﾘ ﾏｲ

    Received   ¥120,000
    Applied    ¥120,000
    Unmatched        ¥0

    """
  expect run_on(rooms, paid) == printed(expected)
}

test "a number chooses the booking, even if another fits as well or better" with scenarios {
  rooms = """
    id,reading,deposit,booked_on,due_on,check_in
    1023,さとう たろう,20000,2027-01-03,2027-01-10,2027-02-01
    1024,さとう たろう,20000,2027-01-03,2027-01-10,2027-02-01
    1030,あべ まい,10000,2027-01-03,2027-01-10,2027-02-02
    1031,あべ まい,10000,2027-01-03,2027-01-10,2027-02-02
    1040,もり けん,30000,2027-01-03,2027-01-10,2027-02-03
    1041,もり けん,25000,2027-01-03,2027-01-10,2027-02-04
    """
  paid = """
    date,payer,amount
    2027-01-05,1024 ｻﾄｳ ﾀﾛｳ,20000
    2027-01-06,ｱﾍﾞ ﾏｲ,10000
    2027-01-06,1030 ｱﾍﾞ ﾏｲ,10000
    2027-01-07,1040 ﾓﾘ ｹﾝ,25000
    """
  expected = """
    == Settled ==
    Paid in full: ¥20,000
      booking 1024   due  2027-01-10  ¥20,000  さとう たろう
      payment row 2  paid 2027-01-05  ¥20,000  1024 ｻﾄｳ ﾀﾛｳ
    Paid in full: ¥10,000
      booking 1030   due  2027-01-10  ¥10,000  あべ まい
      payment row 4  paid 2027-01-06  ¥10,000  1030 ｱﾍﾞ ﾏｲ
    Paid in full: ¥10,000
      booking 1031   due  2027-01-10  ¥10,000  あべ まい
      payment row 3  paid 2027-01-06  ¥10,000  ｱﾍﾞ ﾏｲ

    == Shortfalls ==
    Short by ¥5,000: ¥25,000 came for ¥30,000
      booking 1040   due  2027-01-10  ¥30,000  もり けん
      payment row 5  paid 2027-01-07  ¥25,000  1040 ﾓﾘ ｹﾝ

    == No payment found ==
    Waiting for ¥20,000
      booking 1023  due  2027-01-10  ¥20,000  さとう たろう
    Waiting for ¥25,000
      booking 1041  due  2027-01-10  ¥25,000  もり けん

    Received   ¥65,000
    Applied    ¥65,000
    Unmatched       ¥0

    """
  expect run_on(rooms, paid) == printed(expected)
}

test "numbered slips are added up, and the rest is matched as usual" with scenarios {
  rooms = """
    id,reading,deposit,booked_on,due_on,check_in
    1023,さとう たろう,20000,2027-01-03,2027-01-10,2027-02-01
    1030,あべ まい,30000,2027-01-03,2027-01-10,2027-02-02
    1040,もり けん,20000,2027-01-03,2027-01-10,2027-02-03
    1041,もり けん,20000,2027-01-03,2027-01-10,2027-02-03
    """
  paid = """
    date,payer,amount
    2027-01-05,1023 ｻﾄｳ ﾀﾛｳ,10000
    2027-01-05,ｱﾍﾞ ﾏｲ,20000
    2027-01-06,1030 ｱﾍﾞ ﾏｲ,10000
    2027-01-07,1040 ﾓﾘ ｹﾝ,19560
    2027-01-08,ﾓﾘ ｹﾝ,20000
    2027-01-11,1023 ｻﾄｳ ﾀﾛｳ,10000
    """
  expected = """
    == Settled ==
    Paid in full: ¥20,000
      booking 1023   due  2027-01-10  ¥20,000  さとう たろう
      payment row 2  paid 2027-01-05  ¥10,000  1023 ｻﾄｳ ﾀﾛｳ
      payment row 7  late 2027-01-11  ¥10,000  1023 ｻﾄｳ ﾀﾛｳ
    Paid in full: ¥30,000
      booking 1030   due  2027-01-10  ¥30,000  あべ まい
      payment row 3  paid 2027-01-05  ¥20,000  ｱﾍﾞ ﾏｲ
      payment row 4  paid 2027-01-06  ¥10,000  1030 ｱﾍﾞ ﾏｲ
    Paid in full: ¥20,000
      booking 1041   due  2027-01-10  ¥20,000  もり けん
      payment row 6  paid 2027-01-08  ¥20,000  ﾓﾘ ｹﾝ

    == Shortfalls ==
    Short by ¥440: ¥19,560 came for ¥20,000
      booking 1040   due  2027-01-10  ¥20,000  もり けん
      payment row 5  paid 2027-01-07  ¥19,560  1040 ﾓﾘ ｹﾝ

    Received   ¥89,560
    Applied    ¥89,560
    Unmatched       ¥0

    """
  expect run_on(rooms, paid) == printed(expected)
}

test "a number that's no booking's, or isn't first, is only a part of the name" with scenarios {
  rooms = """
    id,reading,deposit,booked_on,due_on,check_in
    1023,さとう たろう,20000,2027-01-03,2027-01-10,2027-02-01
    B7,あべ まい,10000,2027-01-03,2027-01-10,2027-02-02
    """
  paid = """
    date,payer,amount
    2027-01-05,10234 ｻﾄｳ ﾀﾛｳ,20000
    2027-01-06,01023 ｻﾄｳ ﾀﾛｳ,20000
    2027-01-07,ｻﾄｳ ﾀﾛｳ 1023,20000
    2027-01-08,B7 ｱﾍﾞ ﾏｲ,10000
    """
  expected = """
    == For the front desk ==
    No booking found for ¥20,000
      payment row 2  paid 2027-01-05  ¥20,000  10234 ｻﾄｳ ﾀﾛｳ
      check 1023  ¥20,000  さとう たろう (one name is part of the other)
    No booking found for ¥20,000
      payment row 3  paid 2027-01-06  ¥20,000  01023 ｻﾄｳ ﾀﾛｳ
      check 1023  ¥20,000  さとう たろう (one name is part of the other)
    No booking found for ¥20,000
      payment row 4  paid 2027-01-07  ¥20,000  ｻﾄｳ ﾀﾛｳ 1023
      check 1023  ¥20,000  さとう たろう (one name is part of the other)
    No booking found for ¥10,000
      payment row 5  paid 2027-01-08  ¥10,000  B7 ｱﾍﾞ ﾏｲ
      check B7  ¥10,000  あべ まい (one name is part of the other)

    == No payment found ==
    Waiting for ¥20,000
      booking 1023  due  2027-01-10  ¥20,000  さとう たろう
    Waiting for ¥10,000
      booking B7  due  2027-01-10  ¥10,000  あべ まい

    Received   ¥70,000
    Applied         ¥0
    Unmatched  ¥70,000

    """
  expect run_on(rooms, paid) == printed(expected)
}

test "a decision outranks a number" with scenarios {
  rooms = """
    id,reading,deposit,booked_on,due_on,check_in
    1023,さとう たろう,20000,2027-01-03,2027-01-10,2027-02-01
    1024,さとう たろう,20000,2027-01-03,2027-01-10,2027-02-01
    1030,あべ まい,10000,2027-01-03,2027-01-10,2027-02-02
    1040,もり けん,30000,2027-01-03,2027-01-10,2027-02-03
    1050,たなか ゆみ,15000,2027-01-03,2027-01-10,2027-02-04
    """
  paid = """
    date,payer,amount
    2027-01-05,1023 ｻﾄｳ ﾀﾛｳ,20000
    2027-01-05,1030 ｱﾍﾞ ﾏｲ,10000
    2027-01-06,ﾓﾘ ﾊﾅｺ,12000
    2027-01-07,1040 ﾓﾘ ｹﾝ,18000
    2027-01-07,ｶ)ｻｸﾗ,15000
    2027-01-08,1050 ﾀﾅｶ ﾕﾐ,15000
    """
  decided = """
    date,payer,amount,action,bookings
    2027-01-05,1023 ｻﾄｳ ﾀﾛｳ,20000,apply,1024
    2027-01-05,1030 ｱﾍﾞ ﾏｲ,10000,aside,
    2027-01-06,ﾓﾘ ﾊﾅｺ,12000,apply,1040
    2027-01-07,ｶ)ｻｸﾗ,15000,apply,1050
    """
  expected = """
    == Settled ==
    Paid in full: ¥20,000
      booking 1024   due  2027-01-10  ¥20,000  さとう たろう
      payment row 2  paid 2027-01-05  ¥20,000  1023 ｻﾄｳ ﾀﾛｳ (by staff)
    Paid in full: ¥30,000
      booking 1040   due  2027-01-10  ¥30,000  もり けん
      payment row 4  paid 2027-01-06  ¥12,000  ﾓﾘ ﾊﾅｺ (by staff)
      payment row 5  paid 2027-01-07  ¥18,000  1040 ﾓﾘ ｹﾝ
    Paid in full: ¥15,000
      booking 1050   due  2027-01-10  ¥15,000  たなか ゆみ
      payment row 6  paid 2027-01-07  ¥15,000  ｶ)ｻｸﾗ (by staff)

    == For the front desk ==
    No booking found for ¥15,000
      payment row 7  paid 2027-01-08  ¥15,000  1050 ﾀﾅｶ ﾕﾐ

    == No payment found ==
    Waiting for ¥20,000
      booking 1023  due  2027-01-10  ¥20,000  さとう たろう
    Waiting for ¥10,000
      booking 1030  due  2027-01-10  ¥10,000  あべ まい

    == Set aside ==
    Set aside: ¥10,000
      payment row 3  paid 2027-01-05  ¥10,000  1030 ｱﾍﾞ ﾏｲ (by staff)

    Received            ¥90,000
    Applied             ¥65,000
    Unmatched           ¥25,000
    Of that, set aside  ¥10,000

    """
  expect run_on(rooms, paid, decided) == printed(expected)
}

test "too much for a number goes to the front desk, and its booking takes no more" with scenarios {
  rooms = """
    id,reading,deposit,booked_on,due_on,check_in
    1023,さとう たろう,20000,2027-01-03,2027-01-10,2027-02-01
    1024,さとう たろう,20000,2027-01-03,2027-01-10,2027-02-01
    1030,あべ まい,10000,2027-01-03,2027-01-10,2027-02-02
    1040,もり けん,30000,2027-01-03,2027-01-10,2027-02-03
    """
  paid = """
    date,payer,amount
    2027-01-05,1023 ｻﾄｳ ﾀﾛｳ,40000
    2027-01-05,1030 ｱﾍﾞ ﾏｲ,10000
    2027-01-06,1030 ｱﾍﾞ ﾏｲ,10000
    2027-01-07,ｱﾍﾞ ﾏｲ,10000
    2027-01-07,ﾓﾘ ｹﾝ,30000
    2027-01-08,1040 ﾓﾘ ｹﾝ,30000
    """
  expected = """
    == Settled ==
    Paid in full: ¥30,000
      booking 1040   due  2027-01-10  ¥30,000  もり けん
      payment row 7  paid 2027-01-08  ¥30,000  1040 ﾓﾘ ｹﾝ

    == For the front desk ==
    Over by ¥20,000: ¥40,000 came for ¥20,000
      booking 1023   due  2027-01-10  ¥20,000  さとう たろう
      payment row 2  paid 2027-01-05  ¥40,000  1023 ｻﾄｳ ﾀﾛｳ
    Over by ¥10,000: ¥20,000 came for ¥10,000
      booking 1030   due  2027-01-10  ¥10,000  あべ まい
      payment row 3  paid 2027-01-05  ¥10,000  1030 ｱﾍﾞ ﾏｲ
      payment row 4  paid 2027-01-06  ¥10,000  1030 ｱﾍﾞ ﾏｲ
    No booking found for ¥10,000
      payment row 5  paid 2027-01-07  ¥10,000  ｱﾍﾞ ﾏｲ
      check 1030  ¥10,000  あべ まい (same name, but already paid in full)
    No booking found for ¥30,000
      payment row 6  paid 2027-01-07  ¥30,000  ﾓﾘ ｹﾝ
      check 1040  ¥30,000  もり けん (same name, but already paid in full)

    == No payment found ==
    Waiting for ¥20,000
      booking 1024  due  2027-01-10  ¥20,000  さとう たろう

    Received   ¥130,000
    Applied     ¥30,000
    Unmatched  ¥100,000

    """
  expect run_on(rooms, paid) == printed(expected)
}

test "two companies each settle their own booking, though one slip is numbered" with scenarios {
  rooms = """
    id,reading,deposit,booked_on,due_on,check_in
    1023,もり,30000,2027-01-04,2027-01-11,2027-02-05
    1024,もり,20000,2027-01-04,2027-01-05,2027-02-05
    """
  paid = """
    date,payer,amount
    2027-01-05,1023 ｶ)ﾓﾘ,10000
    2027-01-06,ﾕ)ﾓﾘ,20000
    2027-01-07,ｶ)ﾓﾘ,12000
    2027-01-08,ｶ)ﾓﾘ,8000
    """
  expected = """
    == Settled ==
    Paid in full: ¥30,000
      booking 1023   due  2027-01-11  ¥30,000  もり
      payment row 2  paid 2027-01-05  ¥10,000  1023 ｶ)ﾓﾘ
      payment row 4  paid 2027-01-07  ¥12,000  ｶ)ﾓﾘ
      payment row 5  paid 2027-01-08   ¥8,000  ｶ)ﾓﾘ
    Paid in full: ¥20,000
      booking 1024   due  2027-01-05  ¥20,000  もり
      payment row 3  late 2027-01-06  ¥20,000  ﾕ)ﾓﾘ

    Received   ¥50,000
    Applied    ¥50,000
    Unmatched       ¥0

    """
  expect run_on(rooms, paid) == printed(expected)
}

test "another company's slip doesn't hold back a booking that a numbered slip began"
    with scenarios {
  rooms = """
    id,reading,deposit,booked_on,due_on,check_in
    1023,もり,30000,2027-01-04,2027-01-11,2027-02-05
    """
  paid = """
    date,payer,amount
    2027-01-05,1023 ｶ)ﾓﾘ,10000
    2027-01-06,ﾕ)ﾓﾘ,20000
    2027-01-07,ｶ)ﾓﾘ,12000
    2027-01-08,ｶ)ﾓﾘ,8000
    """
  expected = """
    == Settled ==
    Paid in full: ¥30,000
      booking 1023   due  2027-01-11  ¥30,000  もり
      payment row 2  paid 2027-01-05  ¥10,000  1023 ｶ)ﾓﾘ
      payment row 4  paid 2027-01-07  ¥12,000  ｶ)ﾓﾘ
      payment row 5  paid 2027-01-08   ¥8,000  ｶ)ﾓﾘ

    == For the front desk ==
    No booking found for ¥20,000
      payment row 3  paid 2027-01-06  ¥20,000  ﾕ)ﾓﾘ
      check 1023  ¥30,000  もり (same name, but already paid in full)

    Received   ¥50,000
    Applied    ¥30,000
    Unmatched  ¥20,000

    """
  expect run_on(rooms, paid) == printed(expected)
}

test "digits that begin a booking's name aren't a number, if its dates fit" with scenarios {
  rooms = """
    id,reading,deposit,booked_on,due_on,check_in
    7,いれぶん,30000,2027-01-04,2027-01-11,2027-02-01
    8,7いれぶん,20000,2027-01-04,2027-01-11,2027-02-02
    21,せいき,15000,2027-01-04,2027-01-11,2027-02-03
    22,21せいき,15000,2027-01-04,2027-01-11,2027-02-04
    3,まるく,10000,2027-01-04,2027-01-11,2027-02-05
    4,3まるく,10000,2027-01-08,2027-01-11,2027-02-06
    5,55ぷらざ,12000,2027-01-04,2027-01-11,2027-02-07
    """
  paid = """
    date,payer,amount
    2027-01-05,7ｲﾚﾌﾞﾝ,20000
    2027-01-05,21ｾｲｷ,15000
    2027-01-05,3ﾏﾙｸ,10000
    2027-01-05,5 55ﾌﾟﾗｻﾞ,12000
    """
  expected = """
    == Settled ==
    Paid in full: ¥20,000
      booking 8      due  2027-01-11  ¥20,000  7いれぶん
      payment row 2  paid 2027-01-05  ¥20,000  7ｲﾚﾌﾞﾝ
    Paid in full: ¥15,000
      booking 22     due  2027-01-11  ¥15,000  21せいき
      payment row 3  paid 2027-01-05  ¥15,000  21ｾｲｷ
    Paid in full: ¥10,000
      booking 3      due  2027-01-11  ¥10,000  まるく
      payment row 4  paid 2027-01-05  ¥10,000  3ﾏﾙｸ
    Paid in full: ¥12,000
      booking 5      due  2027-01-11  ¥12,000  55ぷらざ
      payment row 5  paid 2027-01-05  ¥12,000  5 55ﾌﾟﾗｻﾞ

    == No payment found ==
    Waiting for ¥30,000
      booking 7  due  2027-01-11  ¥30,000  いれぶん
    Waiting for ¥15,000
      booking 21  due  2027-01-11  ¥15,000  せいき
    Waiting for ¥10,000
      booking 4  due  2027-01-11  ¥10,000  3まるく

    Received   ¥57,000
    Applied    ¥57,000
    Unmatched       ¥0

    """
  expect run_on(rooms, paid) == printed(expected)
}

// Returns the bookings B1 to B24, an agent's exact payments for them, and the report of those.
fn agents_rooms() -> (Text, Text, Text) {
  var rooms = "id,reading,deposit,booked_on,due_on,check_in\n", paid = "date,payer,amount\n"
  var settled = "== Settled ==\n"
  for number in 1..=24 {
    deposit = 20_000 + 1000 * number
    rooms.add("B{number},さくらとらべる,{deposit},2027-01-04,2027-01-11,2027/2/{number}\n")
    paid.add("2027-01-05,ｶ)ｻｸﾗﾄﾗﾍﾞﾙ,{deposit}\n")

    yen = "¥{deposit.with_commas()}"
    row = "payment row {number + 1}"
    room = "booking B{number}".pad_end(row.size)
    settled.add("Paid in full: {yen}\n")
    settled.add("  {room}  due  2027-01-11  {yen}  さくらとらべる\n")
    settled.add("  {row}  paid 2027-01-05  {yen}  ｶ)ｻｸﾗﾄﾗﾍﾞﾙ\n")
  }

  (rooms, paid, settled)
}

test "one unpaid booking with a company's form doesn't hold back 24 exact payments" with scenarios {
  (rooms, paid, settled) = agents_rooms()
  other_room = "B25,㈱さくらとらべる,7000,2027-01-04,2027-01-11,2027/2/25"
  rest = """

    == No payment found ==
    Waiting for ¥7,000
      booking B25  due  2027-01-11  ¥7,000  ㈱さくらとらべる

    Received   ¥780,000
    Applied    ¥780,000
    Unmatched        ¥0

    """
  expect run_on(rooms + other_room, paid) == printed(settled + rest)
}

test "after a crowd's single matches, a combination settles and a tie goes to the front desk"
    with scenarios {
  (rooms, paid, settled) = agents_rooms()
  other_rooms = """
    B25,㈱さくらとらべる,7000,2027-01-04,2027-01-11,2027/2/25
    B26,さくらとらべる,50500,2027-01-04,2027-01-11,2027/2/26
    B27,さくらとらべる,50500,2027-01-04,2027-01-11,2027/2/27
    """
  also_paid = """
    2027-01-05,ｶ)ｻｸﾗﾄﾗﾍﾞﾙ,3000
    2027-01-05,ｶ)ｻｸﾗﾄﾗﾍﾞﾙ,4000
    2027-01-05,ｶ)ｻｸﾗﾄﾗﾍﾞﾙ,50500
    """
  rest = """
    Paid in full: ¥7,000
      booking B25     due  2027-01-11  ¥7,000  ㈱さくらとらべる
      payment row 26  paid 2027-01-05  ¥3,000  ｶ)ｻｸﾗﾄﾗﾍﾞﾙ
      payment row 27  paid 2027-01-05  ¥4,000  ｶ)ｻｸﾗﾄﾗﾍﾞﾙ

    == For the front desk ==
    Equally good matches: ¥50,500 came for ¥101,000
      booking B26     due  2027-01-11  ¥50,500  さくらとらべる
      booking B27     due  2027-01-11  ¥50,500  さくらとらべる
      payment row 28  paid 2027-01-05  ¥50,500  ｶ)ｻｸﾗﾄﾗﾍﾞﾙ

    Received   ¥837,500
    Applied    ¥787,000
    Unmatched   ¥50,500

    """
  expect run_on(rooms + other_rooms, paid + also_paid) == printed(settled + rest)
}

test "a guest who's named after a break on a slip is suggested" with scenarios {
  rooms = """
    id,reading,deposit,booked_on,due_on,check_in
    B1,うえだ たろう,30000,2027-01-04,2027-01-11,2027-02-05
    B2,すずき たろう,30000,2027-01-04,2027-01-11,2027-02-05
    B3,いとう けん,20000,2027-01-04,2027-01-11,2027-02-05
    """
  paid = """
    date,payer,amount
    2027-01-05,ｶ)ﾔﾏﾀﾞｺｳｷﾞﾖｳ ｳｴﾀﾞ ﾀﾛｳ,29560
    2027-01-05,ｶ)ﾔﾏﾀﾞｺｳｷﾞﾖｳ ｽｽﾞｷ ﾀﾛｳ,29560
    2027-01-05,ﾀﾅｶ ﾕｷｴ ｲﾄｳ ｹﾝ,19560
    """
  expected = """
    == For the front desk ==
    No booking found for ¥29,560
      payment row 2  paid 2027-01-05  ¥29,560  ｶ)ﾔﾏﾀﾞｺｳｷﾞﾖｳ ｳｴﾀﾞ ﾀﾛｳ
      check B1  ¥30,000  うえだ たろう (one name is part of the other)
    No booking found for ¥29,560
      payment row 3  paid 2027-01-05  ¥29,560  ｶ)ﾔﾏﾀﾞｺｳｷﾞﾖｳ ｽｽﾞｷ ﾀﾛｳ
      check B2  ¥30,000  すずき たろう (one name is part of the other)
    No booking found for ¥19,560
      payment row 4  paid 2027-01-05  ¥19,560  ﾀﾅｶ ﾕｷｴ ｲﾄｳ ｹﾝ
      check B3  ¥20,000  いとう けん (one name is part of the other)

    == No payment found ==
    Waiting for ¥30,000
      booking B1  due  2027-01-11  ¥30,000  うえだ たろう
    Waiting for ¥30,000
      booking B2  due  2027-01-11  ¥30,000  すずき たろう
    Waiting for ¥20,000
      booking B3  due  2027-01-11  ¥20,000  いとう けん

    Received   ¥78,680
    Applied         ¥0
    Unmatched  ¥78,680

    """
  expect run_on(rooms, paid) == printed(expected)
}

test "a payer who's named after a break in a reading gets that suggestion" with scenarios {
  rooms = """
    id,reading,deposit,booked_on,due_on,check_in
    B1,やまだこうぎょう うえだ たろう,30000,2027-01-04,2027-01-11,2027-02-05
    """
  paid = """
    date,payer,amount
    2027-01-05,ｳｴﾀﾞ ﾀﾛｳ,30000
    """
  expected = """
    == For the front desk ==
    No booking found for ¥30,000
      payment row 2  paid 2027-01-05  ¥30,000  ｳｴﾀﾞ ﾀﾛｳ
      check B1  ¥30,000  やまだこうぎょう うえだ たろう (one name is part of the other)

    == No payment found ==
    Waiting for ¥30,000
      booking B1  due  2027-01-11  ¥30,000  やまだこうぎょう うえだ たろう

    Received   ¥30,000
    Applied         ¥0
    Unmatched  ¥30,000

    """
  expect run_on(rooms, paid) == printed(expected)
}

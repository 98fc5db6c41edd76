// The runner for tests of the whole command, and the tests of its command line and exit codes.
// The others are in command/, with a file for each subject.
import server/scenarios { CommandResult, run_command, start_command, write_file }

pub const decision_header = "date,payer,amount,action,bookings\n"

// Runs a scene on a machine whose files are named b, p and d.
fn with_files(bookings: [u8], payments: [u8], decisions: [u8]? = none, scene: fn()) {
  scenarios.run(main, autostart: false, files: [("b", bookings), ("p", payments)], () => {
    if decisions is some(contents) { write_file("d", contents) }
    scene()
  })
}

// Runs the command on files with these contents. Its messages call them b, p and d.
pub fn run_on(bookings: [u8], payments: [u8], decisions: [u8]? = none) -> CommandResult {
  var outcome = CommandResult {}
  with_files(bookings, payments, decisions, () => {
    outcome = run_command(if decisions is none { "b p" } else { "b p --decisions d" })
  })

  outcome
}

// How a run ends if it prints this report.
pub fn printed(text: Str) -> CommandResult { CommandResult { stdout: text } }

// How a run ends if a file has a mistake.
pub fn refused(message: Str) -> CommandResult {
  CommandResult { exit_code: 1, stderr: "match-deposits: {message}\n" }
}

pub const usual_bookings = """
  id,reading,deposit,booked_on,due_on,check_in
  B2,さとう ゆうこ,20000,2027-01-04,2027-01-11,2027-02-06
  B1,やまだ たろう,30000,2027-01-04,2027-01-11,2027-02-05
  B3,おおの けん,20000,2027-01-04,2027-01-11,2027-02-07
  B4,すずき あい,10000,2027-01-04,2027-01-11,2027-02-08
  B5,スズキ アイ,10000,2027-01-04,2027-01-11,2027-02-09
  B6,もり じゅん,8000,2027-01-04,2027-01-11,2027-02-09
  B7,いとう まい,9000,2027-01-04,2027-01-11,2027-02-09
  """

pub const usual_payments = """
  date,payer,amount
  2027-01-05,ﾀﾅｶ ﾘｴ,500
  2027-01-05,ﾔﾏﾀﾞ ﾀﾛｳ,30000
  2027-01-12,ｻﾄｳ ﾕｳｺ,20000
  2027-01-06,ｵｵﾉ ｹﾝ,19560
  2027-01-06,ｽｽﾞｷ ｱｲ,10000
  2027-01-06,ﾓﾘ ｼﾞﾕﾝ,8100
  """

test "files that are swapped are refused" with scenarios {
  with_files(usual_bookings, usual_payments, scene: () => {
    expect run_command("p b") == refused("p: row 1: there's no column named id")
  })
}

test "a missing file or operand exits with 2" with scenarios {
  with_files(usual_bookings, usual_payments, scene: () => {
    expect run_command("b x")
      == CommandResult { exit_code: 2, stderr: "match-deposits: \"x\": no such file or folder\n" }
    expect run_command("b").exit_code == 2
  })
}

test "a report that can't be written exits with 3" with scenarios {
  with_files(usual_bookings, usual_payments, scene: () => {
    process = start_command("b p")
    process.close_output()
    expect process.wait_for_exit(1m) == 3
  })
}

test "the decisions need their header, and a missing file exits with 2" with scenarios {
  with_files(usual_bookings, usual_payments, scene: () => {
    expect run_command("b p --decisions x")
      == CommandResult { exit_code: 2, stderr: "match-deposits: \"x\": no such file or folder\n" }
    expect run_command("b p --decisions p") == refused("p: row 1: there's no column named action")
  })
}

test "--decisions can't be given twice, however it's written" with scenarios {
  rooms = """
    id,reading,deposit,booked_on,due_on,check_in
    B1,さとう たろう,20000,2027-01-04,2027-01-11,2027-02-05
    """
  paid = "date,payer,amount\n2027-01-05,ｻﾄｳ ﾀﾛｳ,20000\n2027-01-05,ﾘｿｸ,12\n"
  refunds = "{decision_header}2027-01-05,ｻﾄｳ ﾀﾛｳ,20000,aside,\n"
  interest = "{decision_header}2027-01-05,ﾘｿｸ,12,aside,\n"
  command = each(
    "b p --decisions d --decisions i",
    "b p --decisions=d --decisions=i",
    "--decisions d b p --decisions=i",
    "b --decisions=d p --decisions i",
    "b p --decisions d --decisions d",
    "b p --decisions missing --decisions i",
    "b p --decisions d --decisions i --decisions d",
  )
  with_files(rooms, paid, refunds, () => {
    write_file("i", interest)
    outcome = run_command(command)
    expect (outcome.exit_code, outcome.stdout) == (2, "")
    expect outcome.stderr.contains("--decisions was given twice")
  })
}

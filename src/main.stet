// match-deposits BOOKINGS PAYMENTS [--decisions FILE]
import cli
import csv
import io
import system
import ./decisions
import ./encoding
import ./input
import ./ledger
import ./numbers
import ./report
import ./sheet

// Matches bank transfers to an inn's bookings.
data Options {
  bookings: cli.File,    // a CSV with id, reading, deposit, booked_on, due_on and check_in
  payments: cli.File,    // a CSV with date, payer and amount
  decisions: cli.File?,  // a CSV with date, payer, amount, action and bookings
}

Options is cli.Cli {
  bookings as "BOOKINGS", payments as "PAYMENTS", decisions as "--decisions FILE"
}

type Failure = bad_input(Text) | read_failed(Text) | write_failed(Text)

fn load<T: Owned>(file: cli.File, parse: fn(Str) -> T fails sheet.BadRow | csv.ParseError) -> T {
  bytes = io.read(file.path()) catch e { fail Failure.read_failed("{e}") }
  text = encoding.decode(bytes) else fail Failure.bad_input("{file}: it isn't UTF-8 or Shift_JIS")
  parse(text) catch e {
    fail match e {
      sheet.BadRow(bad) => Failure.bad_input("{file}: row {bad.row}: {bad.problem}")
      csv.ParseError(bad) => Failure.bad_input("{file}: {bad}")
    }
  }
}

fn run(options: Options) {
  // What's printed is the report on all that was read, and nothing else.
  claim if succeeds {
    any input.read_bookings(_) returned all_bookings {
      any input.read_payments(_) returned all_payments {
        any numbers.follow(unnumbered, rooms) returned numbered {
          rooms == all_bookings
            and io.printed() == report.write(ledger.reconcile(numbered, all_bookings)).bytes
            and if options.decisions is none {
              unnumbered == all_payments
            } else {
              any decisions.follow(_, paid, booked) returned decided {
                paid == all_payments and booked == all_bookings and unnumbered == decided
              }
            }
        }
      }
    }
  }

  bookings = load(options.bookings, text => input.read_bookings(text))
  var payments = load(options.payments, text => input.read_payments(text))
  if options.decisions is some(file) {
    payments = load(file, text => decisions.follow(text, payments, bookings))
  }

  payments = numbers.follow(payments, bookings)
  io.write_stdout(report.write(ledger.reconcile(payments, bookings))) catch e {
    fail Failure.write_failed("the report is incomplete: {e}")
  }
}

fn report_error(exit_code: u8, message: Str) -> u8 {
  io.report(exit_code, "match-deposits: {system.unquoted_line(message)}")
}

fn main() -> u8 {
  // Otherwise a second --decisions would silently replace the first.
  options = cli.read<Options>("match-deposits", reject_repeats: true) catch e {
    return cli.report(e)
  }

  run(options) catch failure {
    return match failure {
      :bad_input(message) => report_error(1, message)
      :read_failed(message) => report_error(2, message)
      :write_failed(message) => report_error(3, message)
    }
  }

  0
}

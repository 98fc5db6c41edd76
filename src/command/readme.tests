// Runs the examples in README.md, on the files in sample/.
import server/scenarios
import ../main { run_on }

const readme: Str = embed "../../README.md"
const bookings: Str = embed "../../sample/bookings.csv"
const payments: Str = embed "../../sample/payments.csv"
const decisions: Str = embed "../../sample/decisions.csv"

// Whether README.md has this text as an indented block.
fn is_shown(text: Str) -> Bool {
  block = text.lines().map(line => if line.is_empty() { "\n" } else { "    {line}\n" }).join("")
  readme.contains(":\n\n{block}\n")
}

test "the sample's report is the one that's shown" with scenarios {
  outcome = run_on(bookings, payments)
  expect outcome.exit_code == 0 and is_shown(outcome.stdout)
}

test "the sample's decisions are the ones that are shown, and so is how their report ends"
    with scenarios {
  expect is_shown(decisions)
  report = run_on(bookings, payments, decisions).stdout
  expect not report.contains("For the front desk")
  ending = report.find_bytes("== Set aside ==") else panic("a payment is set aside")
  expect is_shown(report[ending..])
}

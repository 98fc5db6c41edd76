// These read a file of payments, to see which rows and cells it gives.
import ./input { read_payments }
import ./names
import ./samples { quoted }

const memo_file: List<List<Text>> = [
  ["note", "date", "payer", "amount", "memo"],
  ["", "2027-01-05", "ﾓﾘ", "1", ""],
  ["a", "2027/1/6", "ﾊﾗ", "20", "b"],
  ["", " 2027-01-07", "", "300", "c"],
]

fn file_of(rows: [List<Text>]) -> Text { rows.map(row => row.join(",")).join("\n") }

// Adds a column to a file, before the column at `at`.
fn add_column(edit rows: List<List<Text>>, at: Int, name: Str) {
  for number, edit row in rows {
    row.insert(at, if number == 0 { name } else { "7" })
  }
}

test "columns are found by name, and others are ignored" {
  payments = read_payments("\u{feff}amount,memo,payer,date\r\n\"30,000\",x, ﾔﾏﾀﾞ ,2027/1/5\r\n")
  expect payments.map(each => "{each.row} {each.date} {each.payer} {each.amount}")
    == ["2 2027-01-05 ﾔﾏﾀﾞ 30000"]
  expect payments[0].name == names.read_all(["やまだ"])[0]
}

test "a missing column is refused, even with no rows" {
  expect read_payments("date,name,amount\n") fails BadRow {
    row: 1,
    problem: "there's no column named payer",
  }

  expect read_payments("") fails BadRow { row: 1, .. }
}

test "two memo columns may have the same name" {
  expect read_payments("date,memo,payer,amount,memo\n2027-01-05,a,ﾓﾘ,100,b\n").size == 1
}

test "other columns change nothing, whatever their names and places" {
  var rows = copy memo_file
  add_column(edit rows, each(0..=5), each("", "memo", "Amount", "id"))
  add_column(edit rows, each(0, 3, 6), each("", "memo", "id"))
  expect read_payments(file_of(rows)) == read_payments(file_of(memo_file))
}

test "a column that's read may not be repeated" {
  var rows = copy memo_file
  add_column(edit rows, each(0..=5), each("date", "payer", "amount"))
  expect read_payments(file_of(rows)) fails csv.ParseError { line: 1, kind: :duplicate_column }
}

test "a row with any cell filled in is refused, and never skipped" {
  row = each("2027-01-05,,", ",ﾓﾘ,", ",,100")
  expect read_payments("date,payer,amount\n{row}\n") fails BadRow { row: 2, .. }
}

test "a bad amount is refused" {
  amount = each("", "0", "-5", "+5", "1.5", "\"3,0000\"", "\",300\"", "1e3", "9223372036854775808")
  expect read_payments("date,payer,amount\n2027-01-05,ｱ,{amount}\n") fails BadRow { row: 2, .. }
}

test "amounts that can't be added up are refused" {
  expect read_payments(
    "date,payer,amount\n2027-01-05,ｱ,9223372036854775807\n2027-01-05,ｱ,1\n"
  ) fails BadRow { row: 3, problem: "the amounts are too large to add up" }
}

test "a bad date is refused" {
  date = each("", "2027-02-29", "27/1/5", "1/5/2027", "2027/1", "2027//5", "2027/13/1")
  expect read_payments("date,payer,amount\n{date},ｱ,1\n") fails BadRow { row: 2, .. }
}

test "an amount with an unquoted comma isn't cut short" {
  expect read_payments("date,payer,amount\n2027-01-05,ｱ,30,000\n") fails csv.ParseError { .. }
}

test "an unquoted comma goes unseen if the row also lacks its last cell, as README.md warns" {
  payments = read_payments("date,payer,amount,memo\n2027-01-05,ﾓﾘ,30,000\n")
  expect payments.map(payment => Int(payment.amount)) == [30]
}

test "two stray quotes don't hide the payment between them" {
  file = each(
    "date,payer,amount\n2027-01-05,\"ﾓﾘ,100\n2027-01-06,ﾊﾗ\",200\n",
    "date,payer,amount,memo\n2027-01-05,ﾓﾘ,100,\"\n2027-01-06,ﾊﾗ,200,\"\n",
  )
  expect read_payments(file) fails BadRow { row: 2, .. }
}

test "wherever two quotes stray, every yen is read or the file is refused" {
  line_end = each("\n", "\r\n")
  for opens in 0..20 {
    for closes in opens..20 {
      var rows = copy memo_file
      rows[opens / 5][opens % 5].insert(0, "\"")
      rows[closes / 5][closes % 5].add("\"")
      payments = read_payments(rows.map(row => row.join(",") + line_end).join("")) catch _ {
        expect opens != closes
        continue
      }

      expect payments.map(payment => payment.amount) == [1, 20, 300]
    }
  }
}

test "a memo may have several lines, with dates and commas" {
  memo = each("a\nb", "rang on\n2027-01-04", "1,000, 2,000, 3,000\n4,000, 5,000, 6,000", "\n\n")
  var rows = copy memo_file
  rows[each(0..4)][each(0, 4)] = quoted(memo)
  expect read_payments(file_of(rows)).map(payment => payment.amount) == [1, 20, 300]
}

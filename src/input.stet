// Reads the CSV files. One bad row refuses the whole file, since skipping it would lose money.
import csv
import time { Date }
import unicode
import ./names
import ./python_text { PythonText }
import ./records { Booking, Destination, Payment, Yen }

// Rows are numbered as a spreadsheet shows them, so the header is row 1.
pub data BadRow { row: Int, problem: Text }

// Whether the UTF-8 of an accented letter stands beside a plain letter, as in José or Yūko.
fn has_accented_word(bytes: [u8]) -> Bool {
  for at, byte in bytes {
    if byte is not 0xc3..=0xc7 { continue }
    if bytes.get(at - 1) is some(before) and before.is_letter() { return true }
    if bytes.get(at + 2) is some(after) and after.is_letter() { return true }
  }

  false
}

// A few names in Shift_JIS, such as ﾐｷ ﾏｲ and ﾃｲ, are also valid UTF-8 for other letters.
fn looks_like_narrow_kana(bytes: [u8]) -> Bool {
  not bytes.is_ascii()
    and bytes.all(byte => byte < 0x80 or 0xa1 <= byte <= 0xdf)
    and not has_accented_word(bytes)
}

// Japanese banks and spreadsheets mostly write Shift_JIS, and other programs write UTF-8.
pub fn decode(bytes: [u8]) -> Text? {
  if not looks_like_narrow_kana(bytes) and bytes.utf8() is some(text) { return text }
  PythonText.decode_shift_jis(bytes)
}

type Row { number: Int, cells: Map<Text, Text> }

// Whether a line could be the header by itself, or a row that has a date.
fn is_whole_row(line: Str, columns: [Str], width: Int) -> Bool {
  cells = line.split(',').list()
  columns.all(column => cells.has(column))
    or (cells.size >= width and cells.any(cell => parse_date(cell.trim()) is not none))
}

// Two stray quotes make one cell of all that's between them, which is valid CSV but hides rows.
fn refuse_joined_rows(cells: [Text], number: Int, columns: [Str], width: Int) {
  if not cells.any(cell => cell.has('\n')) { return }
  if cells.join(",").lines().count(line => is_whole_row(line, columns, width)) > 1 {
    fail BadRow { row: number, problem: "a stray quote joins this row to a later one" }
  }
}

// Returns where each of the columns is. The header's other names don't matter, and may repeat.
fn find_columns(header: csv.Reader, columns: [Str]) -> Map<Text, Int> {
  var places = Map<Text, Int>()
  for column in columns {
    places[column] = header.row.find_where(name => name == column)
      else fail BadRow { row: header.row_number, problem: "there's no column named {column}" }
    if header.row.count(name => name == column) > 1 {
      fail csv.ParseError { line: header.line, kind: :duplicate_column }
    }
  }

  places
}

fn read_rows(text: Str, columns: [Str]) -> List<Row> {
  var reader = csv.reader(text, ',')
  if not reader.next() { fail BadRow { row: 1, problem: "there's no header" } }
  refuse_joined_rows(reader.row, reader.row_number, columns, width: columns.size)
  places = find_columns(reader, columns)
  width = reader.row.size

  var rows = List<Row>()
  while reader.next() {
    if reader.row.size != width {
      fail csv.ParseError { line: reader.line, kind: :wrong_cell_count }
    }

    // A spreadsheet saves a cleared row as nothing but commas.
    if reader.row.all(cell => cell.is_blank()) { continue }
    refuse_joined_rows(reader.row, reader.row_number, columns, width)
    var cells = Map<Text, Text>()
    for column, place in places { cells[column] = reader.row[place].trim() }
    rows.push(Row { number: reader.row_number, cells })
  }

  rows
}

fn Row.text(self, column: Str) -> Str { @cells.get(column) else panic("that column was read") }

fn Row.refusal(self, problem: Str) -> BadRow { BadRow { row: @number, problem } }

// Reads 30000 or 30,000.
fn parse_yen(text: Str) -> Yen? {
  digits = text.replace(",", "")
  if text != digits and text != digits.with_commas() { return none }
  Yen.of(try digits.parse_digits(10))
}

// Reads 2027-01-05, or 2027/1/5 as a Japanese spreadsheet writes it.
fn parse_date(text: Str) -> Date? {
  [year, month, day] = text.split('/').list() else return Date.parse(text)
  Date.parse("{year}-{month.pad_start(2, '0')}-{day.pad_start(2, '0')}")
}

fn Row.date(self, column: Str) -> Date {
  parse_date(@text(column))
    else fail @refusal("{column} has to be a date, such as 2027-01-05 or 2027/1/5")
}

// Also adds the amount to the file's total. If that fits in an Int, so does every later sum.
fn Row.yen(self, column: Str, edit total: Int) -> Yen {
  amount = parse_yen(@text(column))
    else fail @refusal("{column} has to be a whole number of yen above 0, such as 30000")
  total = total.checked_add(amount) else fail @refusal("the amounts are too large to add up")
  amount
}

spec fn is_read_from(payment: Payment, row: Row) -> Bool {
  payment.row == row.number and parse_yen(row.text("amount")) == payment.amount
}

pub fn read_payments(text: Str) -> List<Payment> {
  // Each row gives one payment of its own amount, even if another row is just like it.
  claim if succeeds {
    any read_rows(source, _) returned found {
      source == text
        and result.size == found.size
        and every at, payment in result { is_read_from(payment, found[at]) }
    }
  }

  rows = read_rows(text, ["date", "payer", "amount"])
  payers = names.read_all(rows.map(row => copy row.text("payer")))
  var payments = List<Payment>(), total = 0
  for at, row in rows {
    invariant payments.size == at
      and every done, payment in payments { is_read_from(payment, rows[done]) }

    payments.push(Payment {
      row: row.number,
      date: row.date("date"),
      payer: row.text("payer"),
      name: payers[at],
      amount: row.yen("amount", edit total),
    })
  }

  payments
}

pub fn read_bookings(text: Str) -> List<Booking> {
  claim if succeeds {
    any read_rows(source, _) returned found {
      source == text
        and result.size == found.size
        and every at, booking in result { booking.id == found[at].text("id") }
    }
  }

  claim if succeeds { records.has_distinct_ids(result) }

  rows = read_rows(text, ["id", "reading", "deposit", "booked_on", "due_on", "check_in"])
  guests = names.read_all(rows.map(row => copy row.text("reading")))
  var bookings = List<Booking>(), ids = Set<Text>(), total = 0
  for at, row in rows {
    invariant bookings.size == at
      and every done, earlier in bookings { earlier.id == rows[done].text("id") }
    invariant records.has_distinct_ids(bookings)
      and every earlier in bookings { ids.has(earlier.id) }

    booking = Booking {
      id: row.text("id"),
      reading: row.text("reading"),
      name: guests[at],
      deposit: row.yen("deposit", edit total),
      booked_on: row.date("booked_on"),
      due_on: row.date("due_on"),
      check_in: row.date("check_in"),
    }

    if booking.id.is_empty() { fail row.refusal("id is empty") }
    if ids.has(booking.id) { fail row.refusal("an earlier row has the same id") }
    if not booking.is_payable_on(booking.due_on) {
      fail row.refusal("due_on has to be from booked_on to check_in")
    }

    ids.add(booking.id)
    bookings.push(booking)
  }

  bookings
}

// Row numbers change between statements, so this is how the staff name a payment.
type PaymentKey { date: Date, payer: Text, amount: Yen }

// A bank may pad a name with wide spaces, which the staff can't see.
fn PaymentKey.new(date: Date, payer: Str, amount: Yen) -> PaymentKey {
  PaymentKey { date, payer: unicode.trim(payer), amount }
}

spec fn is_index(places: Map<PaymentKey, List<Int>>, payments: [Payment]) -> Bool {
  every key, listed in places, at in listed {
    payments.get(at) is some(payment)
      and key.date == payment.date
      and key.amount == payment.amount
      and key.payer == unicode.trim(payment.payer)
  }
}

// Returns where each key's payments are, with the earliest row last.
fn index_payments(payments: [Payment]) -> Map<PaymentKey, List<Int>> {
  claim is_index(result, payments)

  var places = Map<PaymentKey, List<Int>>()
  for at, payment in reverse payments {
    invariant is_index(places, payments)

    places.get_or_insert(PaymentKey(payment.date, payment.payer, payment.amount), []).push(at)
  }

  places
}

// Reads "B2 + B1" as B1 and B2.
fn Row.booking_ids(self, known: Set<Text>) -> List<Text> {
  var ids = Set<Text>()
  for part in @text("bookings").split('+') {
    // A booking's own id may end in a wide space.
    id = if known.has(part.trim()) { part.trim() } else { unicode.trim(part) }
    if id.is_empty() { fail @refusal("bookings has an empty id") }
    if not known.has(id) { fail @refusal("no booking has the id {id}") }
    if ids.has(id) { fail @refusal("bookings has {id} twice") }
    ids.add(id)
  }

  ids.keys().sorted()
}

fn Row.destination(self, known: Set<Text>) -> Destination {
  has_bookings = not unicode.trim(@text("bookings")).is_empty()
  match @text("action") {
    "aside" if has_bookings => fail @refusal("bookings has to be empty for aside")
    "aside" => :aside
    "apply" if has_bookings => :assigned(@booking_ids(known))
    "apply" => fail @refusal("bookings can't be empty for apply")
    else => fail @refusal("action has to be apply or aside")
  }
}

spec fn is_decided_by(payment: Payment, row: Row) -> Bool {
  payment.is_decided()
    and parse_date(row.text("date")) == payment.date
    and parse_yen(row.text("amount")) == payment.amount
    and unicode.trim(row.text("payer")) == unicode.trim(payment.payer)
    and row.text("action") == if payment.destination is :aside { "aside" } else { "apply" }
}

// Whether all that's changed is the decisions of payments that the rows name.
spec fn follows_rows(decided: [Payment], payments: [Payment], rows: [Row]) -> Bool {
  decided.size == payments.size and every at, payment in decided {
    payment == payments[at]
      or (payment == Payment { ..payments[at], destination: payment.destination }
        and any row in rows { is_decided_by(payment, row) })
  }
}

// Returns the payments, each with its decision if a row names it.
pub fn read_decisions(text: Str, payments: [Payment], bookings: [Booking]) -> List<Payment> {
  claim if succeeds {
    any read_rows(source, _) returned found {
      source == text and follows_rows(result, payments, found)
    }
  }

  rows = read_rows(text, ["date", "payer", "amount", "action", "bookings"])
  known = Set.of(bookings.map(booking => booking.id))
  var decided = payments.list(), unnamed = index_payments(payments), total = 0
  var named_ids = Set<Text>(), named_together = Set<List<Text>>()
  for row in rows {
    invariant is_index(unnamed, payments) and follows_rows(decided, payments, rows)

    key = PaymentKey(row.date("date"), row.text("payer"), row.yen("amount", edit total))
    destination = row.destination(known)
    if destination is :assigned(ids) and not named_together.has(ids) {
      if ids.first_where(id => named_ids.has(id)) is some(id) {
        fail row.refusal("an earlier row names {id} too, but not the same bookings")
      }

      named_ids.extend(ids)
      named_together.add(ids)
    }

    at = unnamed.get_or_insert(key, []).pop()
      else fail row.refusal("no payment with this date, payer and amount is left to decide")
    decided[at].destination = destination
  }

  decided
}

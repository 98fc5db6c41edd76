// Splits a CSV file into rows, and reads the dates and amounts in their cells. One bad row refuses
// the whole file, since skipping it would lose money.
import csv
import time { Date }
import ./records { Yen }

// Rows are numbered as a spreadsheet shows them, so the header is row 1.
pub data BadRow { row: Int, problem: Text }

pub type Row { pub readonly number: Int, cells: Map<Text, Text> }

// Whether a line could be the header by itself, or a row that has a date.
fn is_whole_row(line: Str, columns: [Str], width: Int) -> Bool {
  cells = line.split(',').list()
  columns.all(column => cells.has(column))
    or (cells.size >= width and cells.any(cell => parse_date(cell.trim()) is not none))
}

// Two stray quotes make one cell of all that's between them, which is valid CSV but hides rows.
fn refuse_joined_rows(cells: [Text], number: Int, columns: [Str], width: Int) {
  if not cells.any(cell => cell.has('\n')) { return }
  if cells.join(",").lines().count(line => is_whole_row(line, columns, width)) > 1 {
    fail BadRow { row: number, problem: "a stray quote joins this row to a later one" }
  }
}

// Returns where each of the columns is. The header's other names don't matter, and may repeat.
fn find_columns(header: csv.Reader, columns: [Str]) -> Map<Text, Int> {
  var places = Map<Text, Int>()
  for column in columns {
    places[column] = header.row.find_where(name => name == column)
      else fail BadRow { row: header.row_number, problem: "there's no column named {column}" }
    if header.row.count(name => name == column) > 1 {
      fail csv.ParseError { line: header.line, kind: :duplicate_column }
    }
  }

  places
}

// Returns the rows below the header, each with its cells in these columns.
pub fn read_rows(text: Str, columns: [Str]) -> List<Row> {
  var reader = csv.reader(text, ',')
  if not reader.next() { fail BadRow { row: 1, problem: "there's no header" } }
  refuse_joined_rows(reader.row, reader.row_number, columns, width: columns.size)
  places = find_columns(reader, columns)
  width = reader.row.size

  var rows = List<Row>()
  while reader.next() {
    if reader.row.size != width {
      fail csv.ParseError { line: reader.line, kind: :wrong_cell_count }
    }

    // A spreadsheet saves a cleared row as nothing but commas.
    if reader.row.all(cell => cell.is_blank()) { continue }
    refuse_joined_rows(reader.row, reader.row_number, columns, width)
    var cells = Map<Text, Text>()
    for column, place in places { cells[column] = reader.row[place].trim() }
    rows.push(Row { number: reader.row_number, cells })
  }

  rows
}

pub fn Row.text(self, column: Str) -> Str { @cells.get(column) else panic("that column was read") }

pub fn Row.refusal(self, problem: Str) -> BadRow { BadRow { row: @number, problem } }

// Reads 30000 or 30,000.
pub fn parse_yen(text: Str) -> Yen? {
  digits = text.replace(",", "")
  if text != digits and text != digits.with_commas() { return none }
  Yen.of(try digits.parse_digits(10))
}

// Reads 2027-01-05, or 2027/1/5 as a Japanese spreadsheet writes it.
pub fn parse_date(text: Str) -> Date? {
  [year, month, day] = text.split('/').list() else return Date.parse(text)
  Date.parse("{year}-{month.pad_start(2, '0')}-{day.pad_start(2, '0')}")
}

pub fn Row.date(self, column: Str) -> Date {
  parse_date(@text(column))
    else fail @refusal("{column} has to be a date, such as 2027-01-05 or 2027/1/5")
}

// Also adds the amount to the file's total. If that fits in an Int, so does every later sum.
pub fn Row.yen(self, column: Str, edit total: Int) -> Yen {
  amount = parse_yen(@text(column))
    else fail @refusal("{column} has to be a whole number of yen above 0, such as 30000")
  total = total.checked_add(amount) else fail @refusal("the amounts are too large to add up")
  amount
}

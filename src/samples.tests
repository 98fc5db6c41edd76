// Makes payments and bookings for tests. Days are those of January 2027.
import time { Date }
import ./names
import ./records { Booking, Payment, Yen }

pub fn january(day: Int) -> Date { Date.of(2027, 1, day) else panic("January has that day") }

pub fn payment(row: Int, payer: Str, amount: Yen, day: Int = 10) -> Payment {
  Payment { row, date: january(day), payer, name: names.read_all([payer])[0], amount }
}

// A payment that the staff assigned to some bookings, whose ids are in order, as in "A+B".
pub fn assigned(row: Int, ids: Str, amount: Yen, day: Int = 10) -> Payment {
  Payment {
    ..payment(row, "ｶ)ｻｸﾗ", amount, day),
    destination: :assigned(ids.split('+').map(id => copy id)),
  }
}

// A payment whose payer begins with a booking's id, which can be used.
pub fn numbered(row: Int, id: Str, name: Str, amount: Yen, day: Int = 10) -> Payment {
  Payment { ..payment(row, name, amount, day), payer: "{id} {name}", destination: :numbered(id) }
}

pub fn booking(id: Str, reading: Str, deposit: Yen, booked: Int = 5, due: Int = 15) -> Booking {
  Booking {
    id,
    reading,
    name: names.read_all([reading])[0],
    deposit,
    booked_on: january(booked),
    due_on: january(due),
    check_in: january(25),
  }
}

// A cell as a CSV file has it, if it may hold commas, quotes or several lines.
pub fn quoted(cell: Str) -> Text { "\"{cell.replace("\"", "\"\"")}\"" }

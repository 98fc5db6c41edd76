// The rows that the slow model and the program are both given. Days are those of January 2027.

// Names of one `family` sound alike. `breaks` lists how many letters stand before each break.
pub table Guest | slip: Str  | reading: Str    | family: Int | form: Str | breaks: Str {
  person        | "ｻﾄｳﾐｷ"    | "さとーみき"    | 1           | ""        | ""
  stock         | "ｶ)ｻﾄｳ ﾐｷ" | "㈱さとう みき" | 1           | "stock"   | "3"
  limited       | "ｻﾄｳﾐ ｷ(ﾕ" | "㈲サトオミ キ" | 1           | "limited" | "4"
  voiced        | "ｻﾄﾞｳﾐｷ"   | "さどうみき"    | 2           | ""        | ""
  sato          | "ｻﾄｳ ﾐｷ"   | "さとー・みき"  | 1           | ""        | "3"
  satomi        | "ｻﾄｳﾐ ｷ"   | "さとうみ　き"  | 1           | ""        | "4"
  in_three      | "ｻﾄ- ﾐ ｷ"  | "さとう み き"  | 1           | ""        | "34"
}

// A payment or a booking is known by its place in one list of both, which is its *line*.
pub type Line = payment(Paid) | booking(Room)

pub data Paid {
  guest: Guest,
  amount: Int,
  day: Int,
  decision: Decision? = none,
  number: Int? = none,  // The line that's typed before the payer's name. It needn't be a booking's.
}

pub type Decision = aside | apply(rooms: List<Int>)

pub data Room { guest: Guest, deposit: Int, booked: Int, due: Int }

// Every guest arrives on this day, as in samples.booking.
pub const check_in = 25

pub fn Line.guest(self) -> Guest {
  match self {
    :payment(paid) => paid.guest
    :booking(room) => room.guest
  }
}

// Moves every date back by the same number of days.
import json { Json }
import time { Date }

// A shift is in whole weeks, so "Tuesday 9 March" stays a Tuesday.
pub type Weeks = Int where 52 <= it <= 312

pub data Shift { weeks: Weeks }
pub Shift is Json

// A shift of nearly whole years would leave "9 March" almost as it was, so those are left out.
const choices: List<Int> =
  List.filled_by(260, i => 52 + i).filter(weeks => 45 < weeks * 7 % 365 < 320)

// Any random `roll` will do. The shift is never the same as `previous`.
pub fn pick(roll: Size, previous: Shift? = none) -> Shift {
  others = choices.filter(weeks => previous?.weeks != weeks)
  Shift { weeks: others[roll % others.size] }
}

pub fn Shift.days(self) -> Int { @weeks * 7 }

pub fn Shift.apply(self, date: Date) -> Date {
  claim time.days_between(result, date) == @weeks * 7

  Date.from_day_number(date.day_number() - @days())
}

pub fn Shift.undo(self, date: Date) -> Date { Date.from_day_number(date.day_number() + @days()) }

// These are the years that are read as part of a date.
pub const first_year = 1000
pub const last_year = 2999

pub proof fn keeps_intervals(shift: Shift, a: Date, b: Date) {
  require first_year <= a.year <= last_year and first_year <= b.year <= last_year
  claim time.days_between(shift.apply(a), shift.apply(b)) == time.days_between(a, b)
  claim shift.apply(a).weekday() == a.weekday()
  claim shift.undo(shift.apply(a)) == a

  // No real date is shown as itself, or as a day that's anywhere near it.
  claim time.days_between(shift.apply(a), a) >= 364
}

// Calendar days, which the rules handle as numbers.
import time

pub type Day = time.DayNumber

// The first and last days that a date can name, in the years 0 and 9999.
pub const earliest: Day = -719_528
pub const latest: Day = 2_932_896

pub fn date_of(day: Day) -> time.Date { time.Date.from_day_number(day) }

// Both ends are included.
pub data Period { first: Day, last: Day } where first <= last

pub fn Period.size(self) -> Int { @last - @first + 1 }

pub fn Period.has(self, day: Int) -> Bool { @first <= day <= @last }

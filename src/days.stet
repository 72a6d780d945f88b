// Calendar days, which the rules handle as numbers.
import time

pub type Day = time.DayNumber

pub fn date_of(day: Day) -> time.Date { time.Date.from_day_number(day) }

// Both ends are included.
pub data Period { first: Day, last: Day } where first <= last

pub fn Period.size(self) -> Int { @last - @first + 1 }

pub fn Period.has(self, day: Int) -> Bool { @first <= day <= @last }

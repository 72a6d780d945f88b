// Calendar days, which the rules handle as numbers.
import time

pub type Day = time.DayNumber

pub fn date_of(day: Day) -> time.Date { time.Date.from_day_number(day) }

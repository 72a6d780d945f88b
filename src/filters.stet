// The lines that a statement or its totals are asked for. It's written as a delegate's scope is,
// but its dates take other lines, so neither can be used as the other.
import json { Json }
import time
import ./grants
import ./ids { Id }
import ./lines { Line }
import ./territories { Region }

// Each field that's given narrows it.
pub data Filter {
  songs: List<Id>? = none,
  territories: Region = :world,
  first_day: time.Date? = none,
  last_day: time.Date? = none,
}

pub Filter is Json { null_is_none = false }

pub spec fn Filter.has(self, song: Str, line: Line) -> Bool {
  @has_line(line) and grants.is_among(song, @songs)
}

// A line goes by its last day, so it's in just one of a year's periods.
pub fn Filter.has_line(self, line: Line) -> Bool {
  if @first_day is some(first) and line.period.last < first.day_number() { return false }
  if @last_day is some(last) and line.period.last > last.day_number() { return false }
  @territories.covers(line.territory)
}

// What lets an account see a party's portions.
import json { Json }
import time
import ./ids { Id }
import ./lines { Line }
import ./territories { Region }

// An owner speaks for the party. The other two are its delegates.
pub type Role = owner | manager | auditor
pub Role is Json

// `member_name` is the account's name, and `by` is the id of whoever made the grant.
pub data Grant {
  role: Role,
  member_name: Text,
  by: Text,
  scope: Scope = Scope {},
  expires: Moment? = none,
} where role is not :auditor or expires is not none

// The lines that a delegate may see. Each field that's given narrows it.
pub data Scope {
  songs: List<Id>? = none,
  territories: Region = :world,
  first_day: time.Date? = none,
  last_day: time.Date? = none,
}

pub Scope is Json { null_is_none = false }

// With no list, every song is.
pub fn is_among(song: Str, songs: List<Id>?) -> Bool {
  listed = songs else return true
  listed.any(id => id == song)
}

pub fn Scope.has(self, song: Str, line: Line) -> Bool { @has_line(line) and is_among(song, @songs) }

// A line has to be wholly within the days, since its amount would tell of the others too.
pub fn Scope.has_line(self, line: Line) -> Bool {
  if @first_day is some(first) and line.period.first < first.day_number() { return false }
  if @last_day is some(last) and line.period.last > last.day_number() { return false }
  @territories.covers(line.territory)
}

// A scope's or a filter's songs, for asking about many without going through its list each time.
pub type SongSet { listed: Set<Text>? }

pub fn SongSet.new(songs: List<Id>?) -> SongSet {
  claim every song: Text { result.has(song) == is_among(song, songs) }

  SongSet { listed: songs.map(listed => Set.of(listed.map(song => Text(song)))) }
}

pub fn SongSet.has(self, song: Str) -> Bool { @listed?.has(song) else true }

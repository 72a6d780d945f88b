// What lets an account see a party's portions.
import json { Json }
import time
import ./ids { Id }
import ./lines { Line }
import ./territories { Region }

// An owner speaks for the party. The other two are its delegates.
pub type Role = owner | manager | auditor
pub Role is Json

// `member_name` is the account's name, and `by` is the id of whoever made the grant.
pub data Grant {
  role: Role,
  member_name: Text,
  by: Text,
  scope: Scope = Scope {},
  expires: Moment? = none,
} where role is not :auditor or expires is not none

// A set of lines. Each field that's given narrows it.
pub data Scope {
  songs: List<Id>? = none,
  territories: Region = :world,
  first_day: time.Date? = none,
  last_day: time.Date? = none,
}

pub Scope is Json { null_is_none = false }

pub fn Scope.has_song(self, song: Str) -> Bool {
  songs = @songs else return true
  songs.any(listed => listed == song)
}

pub fn Scope.has(self, song: Str, line: Line) -> Bool { @has_line(line) and @has_song(song) }

// A line has to be wholly within the days, since its amount would tell of the others too.
pub fn Scope.has_line(self, line: Line) -> Bool {
  if @first_day is some(first) and line.period.first < first.day_number() { return false }
  if @last_day is some(last) and line.period.last > last.day_number() { return false }
  @territories.covers(line.territory)
}

// A scope's songs, for asking about many without going through its list each time.
pub type SongSet { listed: Set<Text>? }

pub fn SongSet.new(scope: Scope) -> SongSet {
  claim every song: Text { result.has(song) == scope.has_song(song) }

  SongSet { listed: scope.songs.map(songs => Set.of(songs.map(song => Text(song)))) }
}

pub fn SongSet.has(self, song: Str) -> Bool { @listed?.has(song) else true }

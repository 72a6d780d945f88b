// Short ways for tests to write values.
import time
import ./days { Day, Period }
import ./history { Revision }
import ./lines { Amount, Line }
import ./ownership { Holder, Transfer }
import ./shares { Share }
import ./territories { Region, Territory }

pub fn day_of(date: Str) -> Day { (time.Date.read(date) else panic("not a date")).day_number() }

pub fn share_of(text: Str) -> Share { Share.read(text) else panic("not a share") }

pub fn country(code: Str) -> Territory { Territory.read(code) else panic("not a territory") }

pub fn only_in(code: Str) -> Region { :only([country(code)]) }

pub const ann = Holder.owner("ann")
pub const bo = Holder.owner("bo")

pub fn move(
  from: Holder,
  to: Holder,
  share: Str,
  day: Day = 0,
  region: Region = :world,
) -> Transfer {
  Transfer { from, to, share: share_of(share), region, day }
}

pub fn claim_of(party: Str, share: Str) -> Transfer { move(:unclaimed, :owner(party), share) }

pub fn line_of(first: Day, last: Day, amount: Amount = 1, code: Str = "US") -> Line {
  Line { territory: country(code), period: Period { first, last }, amount, currency: "USD" }
}

pub fn march_in_france() -> Line {
  line_of(day_of("2026-03-01"), day_of("2026-03-31"), code: "FR")
}

pub const by_hand = Revision { by: "clerk", at: Moment.epoch(), note: "" }

// Short ways for tests to write values.
import time
import ./days { Day }
import ./shares { Share }
import ./territories { Region, Territory }

pub fn day_of(date: Str) -> Day { (time.Date.read(date) else panic("not a date")).day_number() }

pub fn share_of(text: Str) -> Share { Share.read(text) else panic("not a share") }

pub fn country(code: Str) -> Territory { Territory.read(code) else panic("not a territory") }

pub fn only_in(code: Str) -> Region { :only([country(code)]) }

// What a song earned in one territory over a period.
import ./days { Period }
import ./territories { Territory }

// A stream earns a fraction of a cent. A negative amount is a refund or an adjustment.
pub type Money = Decimal(6)

// These two limits let a portion be worked out exactly in 128 bits.
pub type Amount = Money where -100_000_000_000 <= it <= 100_000_000_000
pub const max_days = 3_660

pub type Currency = Text
  where it.size == 3 and it.bytes.all(byte => byte is 'A'..='Z'), "must be three capital letters"

pub data Line { territory: Territory, period: Period, amount: Amount, currency: Currency }
  where period.last - period.first < max_days

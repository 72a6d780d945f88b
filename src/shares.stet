// Exact fractions of a song. A share is a count of very small units, so three thirds make the whole
// and nothing is ever rounded.

// The units in a whole song, which is 2^10 * 3^5 * 5^6 * 7^2 * 11 * 13 * 17 * 19 * 23. It can be
// divided by every number up to 28, and into percentages with four decimal places.
pub const whole = 1_024 * 243 * 15_625 * 49 * 11 * 13 * 17 * 19 * 23

pub type Units = Int where 1 <= it <= whole

// It's read as "1/3" or "12.5%", and written as a fraction in its lowest terms.
pub data Share { units: Units }

type Percent = Decimal(10)

pub Share is Shown {
  fn text(self) -> Text { fraction(@units) }
}

pub fn fraction(units: Int) -> Text {
  divisor = units.gcd(whole)
  "{units / divisor}/{whole / divisor}"
}

// This part of so many units, or none if that can't be kept exactly.
pub fn Share.part_of(self, units: Units) -> Share? {
  claim (result is none) == (@units * units % whole != 0)
  claim if result is some(share) { share.units * whole == @units * units }

  scaled = i128(@units) * units
  if scaled % whole != 0 { return none }
  Share { units: Int(scaled / whole) }
}

pub Share is FromText {
  misfit = `must be a share such as "1/3" or "12.5%", at most the whole, that can be kept exactly`

  fn read(text: Str) -> Share? {
    if text.strip_suffix("%") is some(number) {
      return from_fraction((try Percent.read(number)).units, Percent(100).units)
    }

    (numerator, denominator) = text.cut('/')
    from_fraction(try numerator.to_int(), try (try denominator).to_int())
  }
}

// Returns none unless the fraction is above 0, at most 1, and a whole number of units.
fn from_fraction(numerator: Int, denominator: Int) -> Share? {
  claim if result is some(share) { share.units * denominator == numerator * whole }

  if not (1 <= numerator <= denominator) { return none }
  scaled = i128(numerator) * whole
  if scaled % denominator != 0 { return none }
  Share { units: Int(scaled / denominator) }
}

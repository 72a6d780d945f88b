// Whether a view that was shown had more in it than its party turns out to have held.
import ./days { Period }
import ./lines { Line }
import ./ownership { Stake, Transfer, stake_held }
import ./portions { Portion, View, daily_shares, is_portion }

// The units that a portion showed for a day.
pub spec fn shown_on(portion: Portion?, day: Int) -> Int {
  found = portion else return 0
  found.spans.sum(span => if span.period.has(day) { span.share.units } else { 0 })
}

// By how much the view overstated a day. A share that was shown as owned has to be owned, but one
// that was shown as administered may turn out to be owned.
pub spec fn excess_on(shown: View, chain: [Transfer], party: Str, line: Line, day: Int) -> Int {
  owned = shown_on(shown.owned, day) - stake_held(chain, :owned_by(party), line.territory, day)
  administered = shown_on(shown.administered, day)
    - stake_held(chain, :administered_by(party), line.territory, day)
  max(max(owned, owned + administered), 0)
}

pub spec fn has_excess(shown: View, chain: [Transfer], party: Str, line: Line) -> Bool {
  any at in 0..line.period.size() {
    excess_on(shown, chain, party, line, line.period.first + at) > 0
  }
}

// Whether going from one chain to the other left some day overstated by more than it was.
pub spec fn has_more_excess(
  shown: View,
  before: [Transfer],
  after: [Transfer],
  party: Str,
  line: Line,
) -> Bool {
  any at in 0..line.period.size() {
    day = line.period.first + at
    excess_on(shown, after, party, line, day) > excess_on(shown, before, party, line, day)
  }
}

pub fn is_overstated(shown: View, chain: [Transfer], party: Str, line: Line) -> Bool {
  claim result == has_excess(shown, chain, party, line)

  daily_excess(shown, chain, party, line).any(excess => excess > 0)
}

pub fn is_worsened(
  shown: View,
  before: [Transfer],
  after: [Transfer],
  party: Str,
  line: Line,
) -> Bool {
  claim result == has_more_excess(shown, before, after, party, line)

  was = daily_excess(shown, before, party, line)
  for at, excess in daily_excess(shown, after, party, line) {
    if excess > was[at] { return true }
  }

  false
}

fn daily_excess(shown: View, chain: [Transfer], party: Str, line: Line) -> List<Int> {
  claim result.size == line.period.size()
  claim every at in 0..result.size {
    result[at] == excess_on(shown, chain, party, line, line.period.first + at)
  }

  Line { territory, period, .. } = line
  shown_owned = daily_shown(shown.owned, period)
  shown_administered = daily_shown(shown.administered, period)
  owned = daily_shares(chain, :owned_by(party), territory, period)
  administered = daily_shares(chain, :administered_by(party), territory, period)
  List.filled_by(period.size(), at => {
    owned_excess = shown_owned[at] - owned[at]
    max(max(owned_excess, owned_excess + shown_administered[at] - administered[at]), 0)
  })
}

fn daily_shown(portion: Portion?, period: Period) -> List<Int> {
  claim result.size == period.size()
  claim every at in 0..result.size { result[at] == shown_on(portion, period.first + at) }

  var daily = List.filled(period.size(), 0)
  found = portion else return daily
  for span in found.spans {
    for day in span.period.first..span.period.last + 1 {
      daily[day - period.first] += span.share.units
    }
  }

  daily
}

// Adding up a portion's spans counts no day twice, so it gives just the share that was held.
pub proof fn shows_what_was_held(
  portion: Portion?,
  chain: [Transfer],
  stake: Stake,
  line: Line,
  day: Int,
) {
  require is_portion(portion, chain, stake, line) and line.period.has(day)
  claim shown_on(portion, day) == max(stake_held(chain, stake, line.territory, day), 0)
}

// Nobody is blamed for a view that was right: by the chain that it came from, it has no excess.
pub proof fn a_right_view_has_no_excess(shown: View, chain: [Transfer], party: Str, line: Line) {
  require ownership.is_sound(chain)
  require is_portion(shown.owned, chain, :owned_by(party), line)
  require is_portion(shown.administered, chain, :administered_by(party), line)
  claim every day in line.period.first..=line.period.last {
    excess_on(shown, chain, party, line, day) == 0
  } by {
    // Each portion shows what was held, which is never negative.
    shows_what_was_held(shown.owned, chain, :owned_by(party), line, day)
    shows_what_was_held(shown.administered, chain, :administered_by(party), line, day)
    ownership.stake_stays_in_range(chain, :owned_by(party), line.territory, day)
    ownership.stake_stays_in_range(chain, :administered_by(party), line.territory, day)
  }
}

// A party's portion of a line. The line is taken to be earned evenly over its days, and each day's
// earnings follow that day's shares.
import ./days { Period }
import ./lines { Line, Money }
import ./ownership { Stake, Transfer, stake_held }
import ./shares { Share, whole }
import ./territories { Territory }

// A run of days with the same share.
pub data Span { period: Period, share: Share }

pub data Portion { spans: List<Span>, amount: Money }

// All that a party is told of a line's money.
pub data View { owned: Portion?, administered: Portion? }

pub fn View.span_count(self) -> Int {
  (@owned?.spans.size else 0) + (@administered?.spans.size else 0)
}

// About how much work it is to write a view out, in units of looking at one transfer.
pub fn View.cost(self) -> Int { 50 * @span_count() }

// Returns none if the party neither owned nor administered a share on any of the line's days.
pub fn view(chain: [Transfer], party: Str, line: Line) -> View? {
  claim is_view(result, chain, party, line)

  owned = portion(chain, :owned_by(party), line)
  administered = portion(chain, :administered_by(party), line)
  if owned is none and administered is none { none } else { View { owned, administered } }
}

pub spec fn is_view(given: View?, chain: [Transfer], party: Str, line: Line) -> Bool {
  is_portion(given?.owned, chain, :owned_by(party), line)
    and is_portion(given?.administered, chain, :administered_by(party), line)
    and (given is none or given?.owned is not none or given?.administered is not none)
}

pub fn portion(chain: [Transfer], stake: Stake, line: Line) -> Portion? {
  claim is_portion(result, chain, stake, line)

  from_daily_shares(daily_shares(chain, stake, line.territory, line.period), line)
}

// A portion shows just the days on which the stake had a share, each once and with that day's
// share. Its amount is the line's times the average share, rounded toward zero. With no such day
// there's none.
pub spec fn is_portion(given: Portion?, chain: [Transfer], stake: Stake, line: Line) -> Bool {
  Period { first, last } = line.period
  found = given
    else return every day in first..=last { stake_held(chain, stake, line.territory, day) <= 0 }

  share_days =
    range_list(0, last - first + 1).sum(at => stake_held(chain, stake, line.territory, first + at))
  found.amount.units == line.amount.units * share_days / (whole * (last - first + 1))
    and not found.spans.is_empty()
    and are_apart(found.spans)
    and (every span in found.spans {
      every day in span.period.first..=span.period.last {
        first <= day <= last and span.share.units == stake_held(chain, stake, line.territory, day)
      }
    })
    and every day in first..=last {
      stake_held(chain, stake, line.territory, day) <= 0
        or found.spans.any(span => span.period.has(day))
    }
}

// The spans are in order, and no day is in two of them. A span is only cut where its share changes,
// since any other cut could tell of someone else's transfer.
pub spec fn are_apart(spans: [Span]) -> Bool {
  (every later in 0..spans.size {
    every earlier in 0..later { spans[earlier].period.last < spans[later].period.first }
  })
    and every at in 1..spans.size {
      spans[at - 1].period.last + 1 < spans[at].period.first
        or spans[at - 1].share != spans[at].share
    }
}

// The stake's units on each day of the period.
pub fn daily_shares(
  chain: [Transfer],
  stake: Stake,
  territory: Territory,
  period: Period,
) -> List<Int> {
  claim result.size == period.size()
  claim every at in 0..result.size {
    result[at] == stake_held(chain, stake, territory, period.first + at)
  }

  // The list first holds each day's change from the day before, and then the running totals.
  var daily = List.filled(period.size(), 0)
  if stake.includes(:unclaimed) { daily[0] = whole }
  for done, transfer in chain {
    invariant daily[0] == stake_held(chain[..done], stake, territory, period.first)
    invariant every at in 1..daily.size {
      daily[at]
        == stake_held(chain[..done], stake, territory, period.first + at)
          - stake_held(chain[..done], stake, territory, period.first + at - 1)
    }

    (receives, gives) = (stake.includes(transfer.to), stake.includes(transfer.from))
    if receives != gives and transfer.day <= period.last and transfer.region.covers(territory) {
      units = transfer.share.units
      daily[max(transfer.day - period.first, 0)] += if receives { units } else { -units }
    }
  }

  for next in 1..daily.size {
    invariant every at in 0..daily.size {
      day = period.first + at
      daily[at]
        == stake_held(chain, stake, territory, day)
          - if at < next { 0 } else { stake_held(chain, stake, territory, day - 1) }
    }

    daily[next] += daily[next - 1]
  }

  daily
}

fn from_daily_shares(daily: [Int], line: Line) -> Portion? {
  spans = to_spans(daily, line.period.first)
  if spans.is_empty() { return none }

  var share_days = i128(0)
  for done, units in daily {
    invariant share_days == daily[..done].sum()

    share_days += units
  }

  earned = i128(line.amount.units) * share_days / (i128(whole) * daily.size)
  Portion { spans, amount: Money.units(Int(earned)) }
}

fn to_spans(daily: [Int], first: Int) -> List<Span> {
  claim are_spans_of(result, daily, first, daily.size)
  claim are_apart(result)

  var spans = List<Span>()
  for at, units in daily {
    if units <= 0 { continue }
    day = first + at
    if spans.last() is some(latest)
        and latest.period.last == day - 1
        and latest.share.units == units {
      spans[spans.size - 1] = Span {
        ..latest,
        period: Period { first: latest.period.first, last: day },
      }
    } else {
      spans.push(Span { period: Period { first: day, last: day }, share: Share { units } })
    }
  }

  spans
}

// Whether the spans describe the first `size` days.
spec fn are_spans_of(spans: [Span], daily: [Int], first: Int, size: Int) -> Bool {
  (every span in spans {
    every day in span.period.first..=span.period.last {
      first <= day < first + size and daily.get(day - first) == span.share.units
    }
  })
    and every at in 0..size {
      (daily.get(at) else 0) <= 0 or spans.any(span => span.period.has(first + at))
    }
}

// Nobody is shown more than the line earned, or a debt for a line that earned something.
pub proof fn portion_is_within_line(chain: [Transfer], stake: Stake, line: Line) {
  require ownership.is_sound(chain)
  claim if portion(chain, stake, line) is some(found) {
    0 <= found.amount <= line.amount or line.amount <= found.amount <= 0
  }

  prove every day: Int { 0 <= stake_held(chain, stake, line.territory, day) <= whole } by {
    ownership.stake_stays_in_range(chain, stake, line.territory, day)
  }

  size = line.period.last - line.period.first + 1
  daily =
    range_list(0, size).map(at => stake_held(chain, stake, line.territory, line.period.first + at))
  sum_is_in_range(daily)
}

proof fn sum_is_in_range(daily: [Int]) {
  require every units in daily { 0 <= units <= whole }
  claim 0 <= daily.sum() <= whole * daily.size

  if daily.size > 0 { sum_is_in_range(daily[..daily.size - 1]) }
}

// A portion depends only on the shares during the line's own days. `History.revised` claims to
// leave earlier days alone, so a seller's view of them stays as it was.
pub proof fn only_its_days_matter(before: [Transfer], after: [Transfer], stake: Stake, line: Line) {
  require every day in line.period.first..=line.period.last {
    stake_held(before, stake, line.territory, day) == stake_held(after, stake, line.territory, day)
  }

  claim if portion(before, stake, line) returns was {
    if portion(after, stake, line) returns now { was == now }
  }
}

// A party's view is the same by any chain that agrees on its own shares.
pub proof fn only_its_shares_matter(
  given: View?,
  one: [Transfer],
  other: [Transfer],
  party: Str,
  line: Line,
) {
  require ownership.agree_for(one, other, party)
  claim is_view(given, one, party, line) == is_view(given, other, party, line)
}

// A party sees nothing of a song unless some transfer gives it a share.
pub proof fn outsiders_see_nothing(chain: [Transfer], party: Str, line: Line) {
  claim ownership.is_given_a_share(chain, party) or is_view(none, chain, party, line)
}

// A party that has a view of a line had a share on one of its days.
pub proof fn is_never_both(view: View, chain: [Transfer], party: Str, line: Line) {
  claim not (is_view(view, chain, party, line) and is_view(none, chain, party, line))

  // The first span's first day is one. The same goes for an administered portion.
  if view.owned is some(found) and found.spans.size > 0 {
    prove if is_view(view, chain, party, line) {
      line.period.has(found.spans[0].period.first)
        and stake_held(chain, :owned_by(party), line.territory, found.spans[0].period.first) > 0
    }
  }
}

// When a party had any share of a song. That tells whether a line is the party's at all, much more
// quickly than working out its portion.
import ./days { Day, Period }
import ./lines { Line }
import ./ownership { Stake, Transfer, is_in_order, stake_held }
import ./portions
import ./shares
import ./territories { Territory }

// A territory's periods are worked out when a line first needs them.
pub type Tenure {
  pub readonly chain: [Transfer],
  pub readonly party: Str,
  known: Map<Territory, Periods> = Map(),
}
  claim is_in_order(@chain)
  claim every territory, periods in @known {
    include_all(periods.owned, @chain, :owned_by(@party), territory)
      and include_all(periods.administered, @chain, :administered_by(@party), territory)
  }

data Periods { owned: List<Period>, administered: List<Period> }

pub fn Tenure.new(chain: [Transfer], party: Str) -> Tenure {
  proved require is_in_order(chain)
  claim result.chain == chain and result.party == party

  Tenure { chain, party }
}

// Whether the party owned or administered a share on any of the line's days.
pub fn Tenure.touches(edit self, line: Line) -> Bool {
  claim @chain == old @chain and @party == old @party
  claim result or portions.is_view(none, @chain, @party, line)

  Line { territory, period, .. } = line
  if not @known.has(territory) {
    @known[territory] = Periods {
      owned: periods_held(@chain, :owned_by(@party), territory),
      administered: periods_held(@chain, :administered_by(@party), territory),
    }
  }

  periods = @known.get(territory) else panic("it was just added")
  overlap(periods.owned, period) or overlap(periods.administered, period)
}

spec fn are_in_order(periods: [Period]) -> Bool {
  every later in 0..periods.size {
    every earlier in 0..later { periods[earlier].last < periods[later].first }
  }
}

// Whether the periods are in order, and have every day on which the stake had a share.
spec fn include_all(
  periods: [Period],
  chain: [Transfer],
  stake: Stake,
  territory: Territory,
) -> Bool {
  are_in_order(periods) and every day: Day {
    stake_held(chain, stake, territory, day) <= 0 or periods.any(period => period.has(day))
  }
}

fn periods_held(chain: [Transfer], stake: Stake, territory: Territory) -> List<Period> {
  proved require is_in_order(chain)
  claim include_all(result, chain, stake, territory)

  // The stake has had `units` from the day `since`.
  var periods = List<Period>(), since: Day = days.earliest
  var units = if stake.includes(:unclaimed) { shares.whole } else { 0 }
  for done, transfer in chain {
    invariant are_in_order(periods) and every period in periods { period.last < since }
    invariant every later in done..chain.size { since <= chain[later].day }
    invariant every day: Day {
      held = stake_held(chain[..done], stake, territory, day)
      if day >= since { held == units } else { held <= 0 or periods.any(period => period.has(day)) }
    }

    (receives, gives) = (stake.includes(transfer.to), stake.includes(transfer.from))
    if receives == gives or not transfer.region.covers(territory) { continue }
    if units > 0 and since < transfer.day {
      periods.push(Period { first: since, last: transfer.day - 1 })
    }

    since = transfer.day
    units += if receives { transfer.share.units } else { -transfer.share.units }
  }

  if units > 0 { periods.push(Period { first: since, last: days.latest }) }
  periods
}

fn overlap(periods: [Period], wanted: Period) -> Bool {
  proved require are_in_order(periods)
  claim result
    or every period in periods { period.last < wanted.first or wanted.last < period.first }

  next = periods.get(periods.partition_point(period => period.last < wanted.first))
  next is some(period) and period.first <= wanted.last
}

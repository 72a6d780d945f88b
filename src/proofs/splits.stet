// Why a line's portions add up to it: the shares make the whole on each day, and each portion
// loses under a millionth to rounding.
part of splits

// Whether `total` could be the sum of `count` rounded portions, which have `share_days` in all.
spec fn is_rounded(total: Int, count: Int, share_days: Int, line: Line) -> Bool {
  all_days = whole * day_count(line)
  lost = line.amount.units * share_days - total * all_days
  (count > 0 or (count == 0 and share_days == 0))
    and 0 <= (if line.amount.units < 0 { -lost } else { lost }) <= (all_days - 1) * count
}

spec fn day_count(line: Line) -> Int { line.period.last - line.period.first + 1 }

spec fn is_owned_by(parties: [Text], holder: Holder) -> Bool {
  holder is :owner(owner) | :lent(owner, _) and parties.has(owner)
}

spec fn owned_on(chain: [Transfer], parties: [Text], line: Line, at: Int) -> Int {
  held(chain, holder => is_owned_by(parties, holder), line.territory, line.period.first + at)
}

spec fn owned_days(chain: [Transfer], parties: [Text], line: Line) -> Int {
  range_list(0, day_count(line)).sum(at => owned_on(chain, parties, line, at))
}

spec fn stake_days(chain: [Transfer], stake: Stake, line: Line) -> Int {
  range_list(0, day_count(line))
    .sum(at => stake_held(chain, stake, line.territory, line.period.first + at))
}

proof fn portion_is_rounded(chain: [Transfer], stake: Stake, portion: Portion?, line: Line) {
  require ownership.is_sound(chain) and is_portion(portion, chain, stake, line)
  claim is_rounded(amount_of(portion), count_of(portion), stake_days(chain, stake, line), line)

  prove every at in 0..day_count(line) {
    stake_held(chain, stake, line.territory, line.period.first + at) >= 0
  } by {
    ownership.stake_stays_in_range(chain, stake, line.territory, line.period.first + at)
  }
}

proof fn one_more_owner(
  chain: [Transfer],
  parties: [Text],
  done: Int,
  owned: Portion?,
  line: Line,
) {
  require 0 <= done < parties.size and not parties[..done].has(parties[done])
  require is_portion(owned, chain, :owned_by(parties[done]), line)

  spec days = stake_days(chain, :owned_by(parties[done]), line)
  claim owned_days(chain, parties[..done + 1], line)
    == owned_days(chain, parties[..done], line) + days
  claim if ownership.is_sound(chain) { is_rounded(amount_of(owned), count_of(owned), days, line) }

  stake = Stake.owned_by(parties[done])
  prove every at in 0..day_count(line) {
    owned_on(chain, parties[..done + 1], line, at)
      == owned_on(chain, parties[..done], line, at)
        + stake_held(chain, stake, line.territory, line.period.first + at)
  }

  if ownership.is_sound(chain) { portion_is_rounded(chain, stake, owned, line) }
}

// Whoever was never given a share has none, so the parties and the unclaimed share have it all.
proof fn day_adds_up(chain: [Transfer], parties: [Text], line: Line, at: Int) {
  require ownership.is_sound(chain)
  require every transfer in chain {
    transfer.to is :unclaimed or is_owned_by(parties, transfer.to)
  }

  spec (territory, day) = (line.territory, line.period.first + at)
  claim owned_on(chain, parties, line, at) + stake_held(chain, :unclaimed, territory, day) == whole

  ownership.shares_stay_in_range(
    chain,
    holder => holder is :unclaimed or is_owned_by(parties, holder),
    territory,
    day,
  )
}

proof fn all_add_up(
  chain: [Transfer],
  parties: [Text],
  owned: Int,
  owners: Int,
  unclaimed: Portion?,
  line: Line,
) {
  require every transfer in chain {
    transfer.to is :unclaimed or is_owned_by(parties, transfer.to)
  }

  require is_portion(unclaimed, chain, :unclaimed, line)
  claim if ownership.is_sound(chain)
      and is_rounded(owned, owners, owned_days(chain, parties, line), line) {
    lost = line.amount.units - owned - amount_of(unclaimed)
    0 <= (if line.amount.units < 0 { -lost } else { lost }) < owners + count_of(unclaimed)
  }

  if ownership.is_sound(chain)
      and is_rounded(owned, owners, owned_days(chain, parties, line), line) {
    prove every at in 0..day_count(line) {
      owned_on(chain, parties, line, at)
          + stake_held(chain, :unclaimed, line.territory, line.period.first + at)
        == whole
    } by {
      day_adds_up(chain, parties, line, at)
    }

    sums_fill(
      day_count(line),
      at => owned_on(chain, parties, line, at),
      at => stake_held(chain, :unclaimed, line.territory, line.period.first + at),
    )
    portion_is_rounded(chain, :unclaimed, unclaimed, line)
    prove is_rounded(
      owned + amount_of(unclaimed),
      owners + count_of(unclaimed),
      whole * day_count(line),
      line,
    )
  }
}

proof fn sums_fill(size: Int, part: fn(Int) -> Int, rest: fn(Int) -> Int) {
  require size >= 0 and every at in 0..size { part(at) + rest(at) == whole }
  claim range_list(0, size).sum(part) + range_list(0, size).sum(rest) == whole * size

  if size > 0 { sums_fill(size - 1, part, rest) }
}

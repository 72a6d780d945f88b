// Who holds a song, given its chain of transfers. Every song begins wholly unclaimed, and each
// transfer moves a share from one holder to another, in a region, from a day onward.
import ./days { Day }
import ./ledger { Ledger }
import ./shares { Share, whole }
import ./territories { Region, Territory }

// A share that's lent still belongs to its owner, but can't be sold or lent as if it were free.
pub type Holder = unclaimed | owner(Text) | lent(owner: Text, administrator: Text)

fn Holder.parties(self) -> List<Text> {
  claim every party: Text { result.has(party) == names(self, party) }

  match self {
    :unclaimed => []
    :owner(owner) => [owner]
    :lent(owner, administrator) => [owner, administrator]
  }
}

pub data Transfer { from: Holder, to: Holder, share: Share, region: Region, day: Day }

// Everyone whom it names, in any role. One may come twice.
pub fn Transfer.parties(self) -> List<Text> {
  claim every party: Text { result.has(party) == @involves(party) }

  @from.parties() + @to.parties()
}

// Everyone who owns or administers a share at some point in the chain.
pub fn parties(chain: [Transfer]) -> List<Text> {
  claim result.all_distinct(party => party)
  claim every party: Text { result.has(party) == is_given_a_share(chain, party) }

  prove every party: Text {
    chain.flat_map(transfer => transfer.to.parties()).has(party) == is_given_a_share(chain, party)
  }

  Set.of(chain.flat_map(transfer => transfer.to.parties())).keys()
}

pub spec fn is_given_a_share(chain: [Transfer], party: Str) -> Bool {
  any transfer in chain { names(transfer.to, party) }
}

spec fn names(holder: Holder, party: Str) -> Bool {
  match holder {
    :unclaimed => false
    :owner(owner) => owner == party
    :lent(owner, administrator) => owner == party or administrator == party
  }
}

// How much the transfer adds to what the `counted` holders have in a territory on a day.
pub spec fn gain(
  transfer: Transfer,
  counted: fn(Holder) -> Bool,
  territory: Territory,
  day: Int,
) -> Int {
  if transfer.day > day or not transfer.region.covers(territory) { return 0 }
  received = if counted(transfer.to) { transfer.share.units } else { 0 }
  given = if counted(transfer.from) { transfer.share.units } else { 0 }
  received - given
}

// What the `counted` holders have between them. All of the claims about shares are in terms of
// this.
pub spec fn held(
  chain: [Transfer],
  counted: fn(Holder) -> Bool,
  territory: Territory,
  day: Int,
) -> Int {
  opening = if counted(:unclaimed) { whole } else { 0 }
  opening + chain.sum(transfer => gain(transfer, counted, territory, day))
}

// The holdings that are added up for one portion of a line.
pub type Stake = owned_by(Text) | administered_by(Text) | unclaimed

pub fn Stake.includes(self, holder: Holder) -> Bool {
  match self {
    :owned_by(party) => holder is :owner(owner) | :lent(owner, _) and owner == party
    :administered_by(party) => holder is :lent(_, administrator) and administrator == party
    :unclaimed => holder is :unclaimed
  }
}

pub spec fn stake_held(chain: [Transfer], stake: Stake, territory: Territory, day: Int) -> Int {
  held(chain, holder => stake.includes(holder), territory, day)
}

pub fn Transfer.involves(self, party: Str) -> Bool { @from.involves(party) or @to.involves(party) }

fn Holder.involves(self, party: Str) -> Bool {
  match self {
    :unclaimed => false
    :owner(owner) => owner == party
    :lent(owner, administrator) => owner == party or administrator == party
  }
}

// Whether the party owns and administers the same by both chains, everywhere and on every day.
pub spec fn agree_for(one: [Transfer], other: [Transfer], party: Str) -> Bool {
  every territory: Territory, day: Int {
    stake_held(one, :owned_by(party), territory, day)
        == stake_held(other, :owned_by(party), territory, day)
      and stake_held(one, :administered_by(party), territory, day)
        == stake_held(other, :administered_by(party), territory, day)
  }
}

pub spec fn is_in_order(chain: [Transfer]) -> Bool {
  every later in 0..chain.size {
    every earlier in 0..later { chain[earlier].day <= chain[later].day }
  }
}

// Whether the transfers before this one left its giver with enough.
pub spec fn is_funded(chain: [Transfer], at: Int, territory: Territory) -> Bool {
  transfer = chain.get(at) else return true
  not transfer.region.covers(territory)
    or held(chain[..at], holder => holder == transfer.from, territory, transfer.day)
      >= transfer.share.units
}

// Nobody transfers more than they held.
pub spec fn is_sound(chain: [Transfer]) -> Bool {
  is_in_order(chain) and every territory: Territory {
    every at in 0..chain.size { is_funded(chain, at, territory) }
  }
}

// A transfer, by its place in the chain, whose giver had only `available` units in a territory.
pub data Overdraft { at: Size, territory: Territory, available: Int }

// Whether the overdraft is real: its giver had just that much, and the transfer moves more.
pub spec fn is_overdraft(chain: [Transfer], at: Int, territory: Territory, available: Int) -> Bool {
  transfer = chain.get(at) else return false
  transfer.region.covers(territory)
    and available == held(chain[..at], holder => holder == transfer.from, territory, transfer.day)
    and available < transfer.share.units
}

pub fn find_overdraft(chain: [Transfer]) -> Overdraft? {
  proved require is_in_order(chain)
  claim (result is none) == is_sound(chain)
  claim if result is some(found) {
    is_overdraft(chain, found.at, found.territory, found.available)
  }

  // A deal checks thousands of chains, so it's only a refusal that takes the territories in turn.
  if is_funded_everywhere(chain) { return none }
  for position in 0..territories.count {
    invariant every territory: Territory {
      if territory.position < position {
        every at in 0..chain.size { is_funded(chain, at, territory) }
      }
    }

    if find_overdraft_in(chain, Territory { position }) is some(found) { return found }
  }

  none
}

fn is_funded_everywhere(chain: [Transfer]) -> Bool {
  proved require is_in_order(chain)
  claim if result { is_sound(chain) }

  var ledger = Ledger()
  for at, transfer in chain {
    invariant every territory: Territory {
      every earlier in 0..at { is_funded(chain, earlier, territory) }
    }

    invariant every holder: Holder, territory: Territory, day: Int {
      if at == 0 or chain[at - 1].day <= day {
        ledger.units(holder, territory)
          == held(chain[..at], other => other == holder, territory, day)
      }
    }

    if not ledger.can_fund(transfer) { return false }
    ledger.apply(transfer)
  }

  true
}

fn find_overdraft_in(chain: [Transfer], territory: Territory) -> Overdraft? {
  proved require is_in_order(chain)
  claim if result is some(found) {
    is_overdraft(chain, found.at, found.territory, found.available)
  } else {
    every at in 0..chain.size { is_funded(chain, at, territory) }
  }

  var balances = opening_balances()
  for at, transfer in chain {
    invariant every earlier in 0..at { is_funded(chain, earlier, territory) }
    invariant every holder: Holder, day: Int {
      if at == 0 or chain[at - 1].day <= day {
        (balances.get(holder) else 0) == held(chain[..at], other => other == holder, territory, day)
      }
    }

    if not transfer.region.covers(territory) { continue }
    available = balances.get(transfer.from) else 0
    if available < transfer.share.units { return Overdraft { at, territory, available } }
    apply(edit balances, transfer)
  }

  none
}

// The units that each holder has in a territory on a day. A former holder may be there with 0.
pub fn holdings(chain: [Transfer], territory: Territory, day: Day) -> Map<Holder, Int> {
  claim result.values().sum() == whole
  claim every holder: Holder {
    (result.get(holder) else 0) == held(chain, other => other == holder, territory, day)
  }

  var balances = opening_balances()
  for at, transfer in chain {
    invariant balances.values().sum() == whole
    invariant every holder: Holder {
      (balances.get(holder) else 0) == held(chain[..at], other => other == holder, territory, day)
    }

    if transfer.day <= day and transfer.region.covers(territory) { apply(edit balances, transfer) }
  }

  balances
}

fn opening_balances() -> Map<Holder, Int> {
  var balances = Map<Holder, Int>()
  balances[:unclaimed] = whole
  balances
}

fn apply(edit balances: Map<Holder, Int>, transfer: Transfer) {
  balances.get_or_insert(transfer.from, 0) -= transfer.share.units
  balances.get_or_insert(transfer.to, 0) += transfer.share.units
}

// In a sound chain, no group of holders ever has less than nothing or more than the whole.
pub proof fn shares_stay_in_range(
  chain: [Transfer],
  counted: fn(Holder) -> Bool,
  territory: Territory,
  day: Int,
) {
  require is_sound(chain)
  claim 0 <= held(chain, counted, territory, day) <= whole

  never_negative(chain, chain.size, counted, [], territory, day)
  never_negative(chain, chain.size, holder => not counted(holder), [], territory, day)
  splits(chain, _ => true, counted, holder => not counted(holder), territory, day)
}

pub proof fn stake_stays_in_range(chain: [Transfer], stake: Stake, territory: Territory, day: Int) {
  require is_sound(chain)
  claim 0 <= stake_held(chain, stake, territory, day) <= whole

  shares_stay_in_range(chain, holder => stake.includes(holder), territory, day)
}

// The group is those who are `counted` and aren't `left_out`.
proof fn never_negative(
  chain: [Transfer],
  size: Int,
  counted: fn(Holder) -> Bool,
  left_out: [Holder],
  territory: Territory,
  day: Int,
) {
  require is_sound(chain) and 0 <= size <= chain.size
  claim held(chain[..size], holder => counted(holder) and not left_out.has(holder), territory, day)
    >= 0

  if size > 0 {
    last = chain[size - 1]
    earlier = chain[..size - 1]
    giver = last.from
    never_negative(chain, size - 1, counted, left_out, territory, day)
    if last.day <= day
        and last.region.covers(territory)
        and counted(giver)
        and not left_out.has(giver) {
      // The giver had enough, and the rest of the group had at least nothing.
      never_negative(chain, size - 1, counted, left_out + [giver], territory, day)
      splits(
        earlier,
        holder => counted(holder) and not left_out.has(holder),
        holder => holder == giver,
        holder => counted(holder) and not (left_out + [giver]).has(holder),
        territory,
        day,
      )
      prove is_funded(chain, size - 1, territory)
      prove held(earlier, holder => holder == giver, territory, day)
        == held(earlier, holder => holder == giver, territory, last.day)
    }
  }
}

// If a group is split in two, what the parts hold adds up to what the group holds.
pub proof fn splits(
  chain: [Transfer],
  group: fn(Holder) -> Bool,
  part: fn(Holder) -> Bool,
  rest: fn(Holder) -> Bool,
  territory: Territory,
  day: Int,
) {
  require every holder: Holder {
    group(holder) == (part(holder) or rest(holder)) and not (part(holder) and rest(holder))
  }

  claim held(chain, group, territory, day)
    == held(chain, part, territory, day) + held(chain, rest, territory, day)

  if chain.size > 0 {
    splits(chain[..chain.size - 1], group, part, rest, territory, day)
  }
}

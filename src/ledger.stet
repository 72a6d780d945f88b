// What each holder has of a song in all the territories at once, so that one pass over a chain does
// for them all.
import ./days { Day }
import ./ownership { Holder, Transfer }
import ./shares { whole }
import ./territories { Territory }

// A number of units for each territory, by its position.
pub type Balances = [Int; territories.count]

pub type Ledger { pub readonly balances: Map<Holder, Balances> }

pub spec fn Ledger.units(self, holder: Holder, territory: Territory) -> Int {
  balances = @balances.get(holder) else return 0
  balances[territory.position]
}

pub fn Ledger.new() -> Ledger {
  claim every holder: Holder, territory: Territory {
    result.units(holder, territory) == if holder is :unclaimed { whole } else { 0 }
  }

  var balances = Map<Holder, Balances>()
  balances[:unclaimed] = [whole; territories.count]
  Ledger { balances }
}

// As it stands after all of that day's transfers.
pub fn Ledger.on(chain: [Transfer], day: Day) -> Ledger {
  claim every holder: Holder, territory: Territory {
    result.units(holder, territory)
      == ownership.held(chain, other => other == holder, territory, day)
  }

  var ledger = Ledger()
  for transfer in chain {
    if transfer.day <= day { ledger.apply(transfer) }
  }

  ledger
}

// Whether the giver has enough in each of the transfer's territories.
pub fn Ledger.can_fund(self, transfer: Transfer) -> Bool {
  claim if result {
    every territory: Territory {
      not transfer.region.covers(territory)
        or @units(transfer.from, territory) >= transfer.share.units
    }
  }

  balances = @balances.get(transfer.from) else return false
  for position, is_covered in transfer.region.coverage() {
    if is_covered and balances[position] < transfer.share.units { return false }
  }

  true
}

pub fn Ledger.apply(edit self, transfer: Transfer) {
  claim every holder: Holder, territory: Territory {
    @units(holder, territory)
      == (old self).units(holder, territory)
        + ownership.gain(transfer, other => other == holder, territory, transfer.day)
  }

  covered = transfer.region.coverage()
  @add(transfer.from, covered, -transfer.share.units)
  @add(transfer.to, covered, transfer.share.units)
}

fn Ledger.add(edit self, holder: Holder, covered: [Bool; territories.count], units: Int) {
  claim every other: Holder, territory: Territory {
    added = if other == holder and covered[territory.position] { units } else { 0 }
    @units(other, territory) == (old self).units(other, territory) + added
  }

  before = @balances.get(holder) else [0; territories.count]
  var after = before
  for position, is_covered in covered {
    invariant every at in 0..territories.count {
      after[at] == before[at] + if at < position and covered[at] { units } else { 0 }
    }

    if is_covered { after[position] += units }
  }

  @balances[holder] = after
}

// A song's transfers as the accountants recorded them. Each change is a numbered revision. Nothing
// is erased, so the chain can be rebuilt as it stood after any of them.
import server/store
import ./days { Day }
import ./ownership { Overdraft, Stake, Transfer, stake_held }
import ./territories { Territory }

// Voided transfers count too. This keeps the check of a whole chain short, since other writers wait
// for it.
pub const max_transfers = 2_000

// Transfers and revisions are both numbered from 1.
pub data Entry { number: Int, transfer: Transfer, recorded_in: Int, voided_in: Int? = none }

pub data Revision { by: Text, at: Moment, note: Text }

// The entries' order decides which of two transfers on the same day happened first.
pub type History {
  pub readonly entries: List<Entry> = [],
  pub readonly revisions: List<Revision> = [],
}

pub History is store.Row, Equal

pub fn History.new() -> History {
  claim ownership.is_sound(result.chain())

  History {}
}

pub type Refusal =
  | no_change
  | not_in_force(number: Int)
  | too_many_transfers
  | overdrawn(transfer: Transfer, territory: Territory, available: Int)

// The number of the latest revision, or 0 if there's none.
pub fn History.revision(self) -> Int { @revisions.size }

// The transfers that are in force, in the order that they take effect.
pub fn History.chain(self) -> List<Transfer> {
  claim ownership.is_in_order(result)
  claim every stake: Stake, territory: Territory, day: Int {
    stake_held(result, stake, territory, day)
      == stake_held([], stake, territory, day) + total_gain(@entries, stake, territory, day)
  }

  transfers_in_force(@entries).sorted_by(transfer => transfer.day)
}

// What the entries that aren't voided add to a stake.
pub spec fn total_gain(entries: [Entry], stake: Stake, territory: Territory, day: Int) -> Int {
  entries.sum(entry => if entry.voided_in is none {
    ownership.gain(entry.transfer, holder => stake.includes(holder), territory, day)
  } else {
    0
  })
}

fn transfers_in_force(entries: [Entry]) -> List<Transfer> {
  entries.filter(entry => entry.voided_in is none).map(entry => entry.transfer)
}

// Returns the history with some transfers voided and others recorded, as one revision. Fails if
// anyone would then transfer more than they held, even in a transfer that was recorded long ago.
pub fn History.revised(self, voided: [Int], recorded: [Transfer], revision: Revision) -> History {
  claim if succeeds { ownership.is_sound(result.chain()) }

  // Days before everything that's recorded or voided are left as they were.
  claim if succeeds {
    every stake: Stake, territory: Territory, day: Int {
      if recorded.all(transfer => day < transfer.day)
          and @entries.all(entry => day < entry.transfer.day or not voided.has(entry.number)) {
        stake_held(result.chain(), stake, territory, day)
          == stake_held(@chain(), stake, territory, day)
      }
    }
  }

  if voided.is_empty() and recorded.is_empty() { fail Refusal.no_change }
  if recorded.size > max_transfers - @entries.size { fail Refusal.too_many_transfers }
  for number in voided {
    if not @entries.any(entry => entry.number == number and entry.voided_in is none) {
      fail Refusal.not_in_force(number)
    }
  }

  next = @revision() + 1
  kept = @entries.map(entry => {
    if voided.has(entry.number) { Entry { ..entry, voided_in: next } } else { entry }
  })

  added = List.filled_by(recorded.size, at => {
    Entry { number: @entries.size + 1 + at, transfer: recorded[at], recorded_in: next }
  })

  // Replacements take the place of what they correct, so that they still come before the transfers
  // of the same day that relied on it.
  place = @entries.find_where(entry => voided.has(entry.number)) else @entries.size

  prove every stake: Stake, territory: Territory, day: Int {
    if recorded.all(transfer => day < transfer.day) {
      total_gain(added, stake, territory, day) == 0
    }
  }

  prove every stake: Stake, territory: Territory, day: Int {
    if @entries.all(entry => day < entry.transfer.day or not voided.has(entry.number)) {
      total_gain(kept, stake, territory, day) == total_gain(@entries, stake, territory, day)
    }
  }

  history = History {
    entries: kept[..place] + added + kept[place..],
    revisions: @revisions + [revision],
  }

  chain = history.chain()
  if ownership.find_overdraft(chain) is some(Overdraft { at, territory, available }) {
    fail Refusal.overdrawn(chain[at], territory, available)
  }

  history
}

// The history as it was just after that revision.
pub fn History.as_of(self, revision: Int) -> History {
  entries = @entries.filter(entry => entry.recorded_in <= revision).map(entry => {
    is_voided_later = entry.voided_in is some(later) and later > revision
    if is_voided_later { Entry { ..entry, voided_in: none } } else { entry }
  })

  History { entries, revisions: @revisions.first_items(revision) }
}

// Whether this has all that `earlier` has, apart from voiding transfers that were in force.
pub fn History.extends(self, earlier: History) -> Bool { @as_of(earlier.revision()) == earlier }

// The earliest day of a transfer that the revision recorded or voided. With no revision, it's the
// earliest of any.
pub fn History.first_day_changed(self, revision: Int?) -> Day? {
  changed = @entries.filter(
    entry => revision is none or revision == entry.recorded_in or revision == entry.voided_in
  )
  changed.map(entry => entry.transfer.day).min()
}

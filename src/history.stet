// A song's transfers as the accountants recorded and voided them, in numbered revisions. Nothing is
// erased, so the chain can be rebuilt as it stood after any of them.
part proofs/history

import server/store
import ./days { Day }
import ./ownership { Overdraft, Stake, Transfer, stake_held }
import ./territories { Territory }

// This keeps the check of a whole chain short, since other writers wait for it.
pub const max_in_force = 2_000

// Voided transfers count too. Each revision writes them all again.
pub const max_recorded = 4_000

// Transfers and revisions are both numbered from 1.
pub data Entry { number: Int, transfer: Transfer, recorded_in: Int, voided_in: Int? = none }

// `deal` is the deal that made it, by being recorded or voided.
pub data Revision { by: Text, at: Moment, note: Text, deal: Text? = none }

// Names one song's revision by its number.
pub data SongRevision { song: Text, revision: Int } where revision >= 1
pub SongRevision is Ordered

// The entries' order decides which of two transfers on the same day happened first.
pub type History {
  pub readonly entries: List<Entry> = [],
  pub readonly revisions: List<Revision> = [],
}

pub History is store.Row, Equal

// No entry names a revision that's still to come.
pub spec fn History.is_numbered(self) -> Bool {
  every entry in @entries {
    entry.recorded_in <= @revisions.size and (entry.voided_in else 0) <= @revisions.size
  }
}

pub fn History.new() -> History {
  claim ownership.is_sound(result.chain()) and result.is_numbered() and result.revision() == 0

  History {}
}

pub type Refusal =
  | no_change
  | not_in_force(number: Int)
  | too_many_in_force
  | too_many_recorded
  | overdrawn(transfer: Transfer, territory: Territory, available: Int)

// The number of the latest revision, or 0 if there's none.
pub fn History.revision(self) -> Int { @revisions.size }

// The transfers that are in force, in the order that they take effect.
pub fn History.chain(self) -> List<Transfer> {
  claim ownership.is_in_order(result)
  claim is_permutation(result, in_force(@entries))
  claim every stake: Stake, territory: Territory, day: Int {
    stake_held(result, stake, territory, day)
      == stake_held([], stake, territory, day) + total_gain(@entries, stake, territory, day)
  }

  transfers_in_force(@entries).sorted_by(transfer => transfer.day)
}

// The part of the chain that gives the party a share or takes one from it. That's all that its
// portions depend on, and it's quicker to make and to go through.
pub fn History.chain_of(self, party: Str) -> List<Transfer> {
  claim ownership.is_in_order(result)
  claim ownership.agree_for(result, @chain(), party)

  var own = List<Transfer>()
  for done, entry in @entries {
    invariant every stake: Stake, territory: Territory, day: Int {
      if stake is :owned_by(name) | :administered_by(name) and name == party {
        stake_held(own, stake, territory, day)
          == total_gain(@entries[..done], stake, territory, day)
      }
    }

    if entry.voided_in is none and entry.transfer.involves(party) { own.push(entry.transfer) }
  }

  own.sort_by(transfer => transfer.day)
  own
}

pub spec fn in_force(entries: [Entry]) -> [Transfer] {
  entries.filter(entry => entry.voided_in is none).map(entry => entry.transfer)
}

pub spec fn in_force_except(entries: [Entry], numbers: [Int]) -> [Transfer] {
  in_force(entries.filter(entry => not numbers.has(entry.number)))
}

// What the entries that aren't voided add to a stake.
pub spec fn total_gain(entries: [Entry], stake: Stake, territory: Territory, day: Int) -> Int {
  entries.sum(entry => if entry.voided_in is none {
    ownership.gain(entry.transfer, holder => stake.includes(holder), territory, day)
  } else {
    0
  })
}

fn transfers_in_force(entries: [Entry]) -> List<Transfer> {
  entries.filter(entry => entry.voided_in is none).map(entry => entry.transfer)
}

// Returns the history with some transfers voided and others recorded, as one revision. Fails if
// anyone would then transfer more than they held, even in a transfer that was recorded long ago.
pub fn History.revised(self, voided: [Int], recorded: [Transfer], revision: Revision) -> History {
  // It's searched for each entry, while other writers wait.
  proved require voided.size <= max_in_force
  claim if succeeds { ownership.is_sound(result.chain()) }
  claim if succeeds {
    any places in @placings(voided) { result == @proposed(voided, recorded, revision, places) }
  }

  claim if succeeds and @is_numbered() { result.is_numbered() and result.extends(self) }
  claim if succeeds {
    result.revisions == @revisions + [revision]
      and is_permutation(result.chain(), in_force_except(@entries, voided) + recorded)
  }

  // A revision is never refused if one of the placings makes it sound.
  claim succeeds
    == (voided.size + recorded.size > 0
      and @has_room(voided, recorded)
      and (every number in voided { @is_in_force(number) })
      and any places in @placings(voided) {
        ownership.is_sound(@proposed(voided, recorded, revision, places).chain())
      })

  // What a refusal says is true, with each new transfer in the place of the one that it replaces.
  claim if fails :no_change { voided.size + recorded.size == 0 }
  claim if fails :too_many_in_force {
    recorded.size > 0 and in_force_except(@entries, voided).size + recorded.size > 2_000
  }

  claim if fails :too_many_recorded { recorded.size > 0 and @entries.size + recorded.size > 4_000 }
  claim if fails :not_in_force(number) { voided.has(number) and not @is_in_force(number) }
  claim if fails :overdrawn(transfer, territory, available) {
    chain = @proposed(voided, recorded, revision, voided).chain()
    any at in 0..chain.size {
      chain[at] == transfer and ownership.is_overdraft(chain, at, territory, available)
    }
  }

  // It leaves alone the days before what it records or voids, and the shares of everyone else.
  claim if succeeds {
    every stake: Stake, territory: Territory, day: Int {
      if recorded.all(transfer => spares(transfer, stake, day))
          and @entries.all(
            entry => spares(entry.transfer, stake, day) or not voided.has(entry.number)
          ) {
        stake_held(result.chain(), stake, territory, day)
          == stake_held(@chain(), stake, territory, day)
      }
    }
  }

  if voided.is_empty() and recorded.is_empty() { fail Refusal.no_change }
  if not recorded.is_empty() {
    if recorded.size > max_recorded - @entries.size { fail Refusal.too_many_recorded }
    kept = @entries.count(entry => entry.voided_in is none and not voided.has(entry.number))
    if recorded.size > max_in_force - kept { fail Refusal.too_many_in_force }
  }

  for number in voided {
    if not @entries.any(entry => entry.number == number and entry.voided_in is none) {
      fail Refusal.not_in_force(number)
    }
  }

  var refusal: Refusal? = none
  for places in @placings(voided) {
    history = @proposed(voided, recorded, revision, places)
    chain = history.chain()
    Overdraft { at, territory, available } = ownership.find_overdraft(chain) else return history
    if refusal is none { refusal = Refusal.overdrawn(chain[at], territory, available) }
  }

  fail refusal else panic("there's always a placing")
}

// Whether the song is left within its limits. There's always room just to void. The numbers are
// written out, so that the claims don't follow a slip in the code's.
spec fn History.has_room(self, voided: [Int], recorded: [Transfer]) -> Bool {
  recorded.is_empty()
    or (in_force_except(@entries, voided).size + recorded.size <= 2_000
      and @entries.size + recorded.size <= 4_000)
}

// Where new transfers may go among the others of their day, best first: each in the place of the
// one that it replaces, all in the place of the first one voided, or all last.
fn History.placings(self, voided: [Int]) -> List<List<Int>> {
  claim result.first() == voided and result.has([])

  var placings: List<List<Int>> = [copy voided]
  if @entries.first_where(entry => voided.has(entry.number)) is some(first) {
    placings.push_unique([first.number])
  }

  placings.push_unique([])
  placings
}

// Whether the transfer comes after that day, or is between other holders.
spec fn spares(transfer: Transfer, stake: Stake, day: Int) -> Bool {
  day < transfer.day or not (stake.includes(transfer.from) or stake.includes(transfer.to))
}

pub spec fn History.is_in_force(self, number: Int) -> Bool {
  any entry in @entries { entry.number == number and entry.voided_in is none }
}

// The history that a revision would make, whether or not it's sound. Each new transfer goes just
// before the entry whose number is at its position in `places`, or else is the last number there.
fn History.proposed(
  self,
  voided: [Int],
  recorded: [Transfer],
  revision: Revision,
  places: [Int],
) -> History {
  claim result.revisions == @revisions + [revision]
  claim if @is_numbered() { result.is_numbered() and result.extends(self) }

  // It voids and records just what it's asked to.
  claim is_permutation(result.chain(), in_force_except(@entries, voided) + recorded)

  claim every stake: Stake, territory: Territory, day: Int {
    if recorded.all(transfer => spares(transfer, stake, day))
        and @entries.all(
          entry => spares(entry.transfer, stake, day) or not voided.has(entry.number)
        ) {
      total_gain(result.entries, stake, territory, day)
        == total_gain(@entries, stake, territory, day)
    }
  }

  next = @revision() + 1
  kept = @entries.map(entry => {
    is_voided_now = entry.voided_in is none and voided.has(entry.number)
    if is_voided_now { Entry { ..entry, voided_in: next } } else { entry }
  })

  added = List.filled_by(recorded.size, at => {
    Entry { number: @entries.size + 1 + at, transfer: recorded[at], recorded_in: next }
  })

  prove every stake: Stake, territory: Territory, day: Int {
    if recorded.all(transfer => spares(transfer, stake, day)) {
      total_gain(added, stake, territory, day) == 0
    }
  }

  prove every stake: Stake, territory: Territory, day: Int {
    if @entries.all(entry => spares(entry.transfer, stake, day) or not voided.has(entry.number)) {
      total_gain(kept, stake, territory, day) == total_gain(@entries, stake, territory, day)
    }
  }

  prove in_force(added) == recorded
  proof voiding_leaves_the_rest(@entries, kept, voided)
  History { entries: spliced(kept, added, places), revisions: @revisions + [revision] }
}

fn spliced(kept: [Entry], added: [Entry], places: [Int]) -> List<Entry> {
  claim is_merge(result, kept, added)

  var entries = copy kept
  for at, entry in added {
    // This is what the lemma below carries from one entry to the next.
    invariant is_merge(entries, kept, added[..at])

    number = places.get(at) else places.last()
    place = entries.find_where(other => other.number == number) else entries.size
    proof inserting_adds(entries, kept, added[..at], entry, place)
    entries.insert(place, entry)
  }

  entries
}

// The history as it was just after that revision.
pub fn History.as_of(self, revision: Int) -> History {
  claim every stake: Stake, territory: Territory, day: Int {
    total_gain(result.entries, stake, territory, day)
      == gain_as_of(@entries, revision, stake, territory, day)
  }

  entries = @entries.filter(entry => entry.recorded_in <= revision).map(entry => {
    is_voided_later = entry.voided_in is some(later) and later > revision
    if is_voided_later { Entry { ..entry, voided_in: none } } else { entry }
  })

  History { entries, revisions: @revisions.first_items(revision) }
}

// What the entries that were in force after that revision add to a stake.
spec fn gain_as_of(
  entries: [Entry],
  revision: Int,
  stake: Stake,
  territory: Territory,
  day: Int,
) -> Int {
  entries.sum(
    entry => if entry.recorded_in <= revision
        and not (entry.voided_in is some(voided) and voided <= revision) {
      ownership.gain(entry.transfer, holder => stake.includes(holder), territory, day)
    } else {
      0
    }
  )
}

// Whether this has all that `earlier` has, apart from voiding transfers that were in force.
pub fn History.extends(self, earlier: History) -> Bool {
  claim if self == earlier and @is_numbered() { result }

  // Nothing is erased or rewritten, and what was voided stays so.
  claim if result {
    earlier.revisions.is_prefix_of(@revisions) and every entry in earlier.entries {
      any kept in @entries {
        kept == entry or (entry.voided_in is none and Entry { ..kept, voided_in: none } == entry)
      }
    }
  }

  @as_of(earlier.revision()) == earlier
}

// The entries that the revision added, including any that were voided later.
pub fn History.recorded_by(self, revision: Int) -> List<Entry> {
  @entries.filter(entry => entry.recorded_in == revision)
}

// The numbers of those that are still in force.
pub fn History.left_in_force(self, revision: Int) -> List<Int> {
  @entries
    .filter(entry => entry.recorded_in == revision and entry.voided_in is none)
    .map(entry => entry.number)
}

// The entries that the revision recorded or voided.
pub fn History.touched_by(self, revision: Int) -> List<Entry> {
  @entries.filter(entry => entry.recorded_in == revision or entry.voided_in == revision)
}

// The earliest day of a transfer that the revision recorded or voided.
pub fn History.first_day_changed(self, revision: Int) -> Day? {
  require revision >= 1
  claim every stake: Stake, territory: Territory, day: Int {
    if not (result is some(first) and first <= day) {
      stake_held(@as_of(revision).chain(), stake, territory, day)
        == stake_held(@as_of(revision - 1).chain(), stake, territory, day)
    }
  }

  first = @touched_by(revision).map(entry => entry.transfer.day).min()
  prove every entry in @entries {
    if entry.recorded_in == revision or entry.voided_in == revision {
      first is some(day) and day <= entry.transfer.day
    }
  }

  first
}

// The terms of a deal, and the ordinary transfers that they come to in one song.
part proofs/terms

import json { Json }
import time
import ./ids { Id, Note }
import ./ledger { Balances, Ledger }
import ./ownership { Holder, Stake, Transfer }
import ./shares { Share, whole }
import ./territories { Region, Territory }

pub type Kind = sale | loan | handback
pub Kind is Json { handback as "return" }

// `part` is a fraction of what the giver holds. Without `songs`, it covers them all.
pub data Terms {
  kind: Kind,
  from: Id,
  to: Id,
  part: Share,
  territories: Region,
  effective: time.Date,
  songs: List<Id>? = none,
  note: Note? = none,
} where from != to, "a party can't transfer to itself"

// A null that was meant as a list mustn't sell a whole catalog.
pub Terms is Json { null_is_none = false }

pub spec fn Terms.covers_song(self, song: Str) -> Bool {
  songs = @songs else return true
  any listed in songs { listed == song }
}

// In order, and each once.
pub fn Terms.listed_songs(self) -> List<Text>? {
  claim (result is none) == (@songs is none)
  claim if result is some(listed) {
    every song: Text { listed.has(song) == @covers_song(song) }
  }

  Set.of((try @songs).map(song => Text(song))).keys().sorted()
}

// Whether they differ only in how they're written.
pub fn Terms.means_the_same_as(self, other: Terms) -> Bool {
  Terms { ..self, territories: other.territories, songs: other.songs, note: other.note } == other
    and @territories.coverage() == other.territories.coverage()
    and @listed_songs() == other.listed_songs()
    and (@note else "") == (other.note else "")
}

pub data InexactShare {}

// Where the deal moves a holder's share to, or none if it takes nothing from that holder.
pub fn Terms.receiver(self, giver: Holder) -> Holder? {
  claim (result is not none) == match @kind {
    :sale => Stake.owned_by(@from).includes(giver)
    :loan => giver == :owner(@from)
    :handback => giver == :lent(@to, @from)
  }

  // Only a sale changes the share's owner, and nobody outside the deal gains or loses by it.
  claim if result is some(receiver) {
    Stake.owned_by(if @kind is :loan { @from } else { @to }).includes(receiver)
      and Stake.administered_by(@to).includes(receiver) == (@kind is :loan)
      and (@kind is not :handback or receiver is :owner(_))
  }

  claim every stake: Stake {
    if result is some(receiver) and @leaves_out(stake) {
      stake.includes(giver) == stake.includes(receiver)
    }
  }

  match (@kind, giver) {
    (:sale, :owner(owner)) if owner == @from => :owner(@to)
    (:sale, :lent(owner, administrator)) if owner == @from => {
      // An administrator who buys the share no longer has it on loan.
      if administrator == @to { :owner(@to) } else { :lent(@to, administrator) }
    }
    (:loan, :owner(owner)) if owner == @from => :lent(@from, @to)
    (:handback, :lent(owner, administrator)) if owner == @to and administrator == @from =>
      :owner(@to)
    else => none
  }
}

// Whether the stake is the unclaimed share, or belongs to someone who isn't a party to the deal.
pub spec fn Terms.leaves_out(self, stake: Stake) -> Bool {
  not (stake is :owned_by(party) | :administered_by(party) and (party == @from or party == @to))
}

// What the transfers take from a holder in a territory.
spec fn taken(transfers: [Transfer], giver: Holder, territory: Territory) -> Int {
  transfers.sum(transfer => {
    if transfer.from == giver and transfer.region.covers(territory) {
      transfer.share.units
    } else {
      0
    }
  })
}

// What the deal takes its part of.
spec fn Terms.base(self, chain: [Transfer], giver: Holder, territory: Territory) -> Int {
  if @receiver(giver) is none or not @territories.covers(territory) { return 0 }
  max(ownership.held(chain, holder => holder == giver, territory, @effective.day_number()), 0)
}

// The transfers take exactly the deal's part of what each giver held on its day, and nothing from
// anyone else. All of it goes to the receiver, on that day.
pub spec fn Terms.is_carried_out(self, chain: [Transfer], transfers: [Transfer]) -> Bool {
  (every transfer in transfers {
    @receiver(transfer.from) == transfer.to and transfer.day == @effective.day_number()
  })
    and every giver: Holder, territory: Territory {
      taken(transfers, giver, territory) * whole == @part.units * @base(chain, giver, territory)
    }
}

// The later chain is the earlier one, with just such transfers added.
pub spec fn Terms.took_effect(self, before: [Transfer], after: [Transfer]) -> Bool {
  opaque
  any transfers: List<Transfer> {
    @is_carried_out(before, transfers) and is_permutation(after, before + transfers)
  }
}

// What the deal moves in a song that has this chain: the free share first, and then the lent ones
// by their administrators.
pub fn Terms.transfers(self, chain: [Transfer]) -> List<Transfer> {
  claim if succeeds { @is_carried_out(chain, result) }
  claim if fails {
    any giver: Holder, territory: Territory {
      @part.units * @base(chain, giver, territory) % whole != 0
    }
  }

  ledger = Ledger.on(chain, @effective.day_number())
  givers = ledger.balances.keys().sorted_by(holder => administrator_of(holder))
  var transfers = List<Transfer>()
  for done, giver in givers {
    invariant every transfer in transfers {
      @receiver(transfer.from) == transfer.to and transfer.day == @effective.day_number()
    }

    invariant every holder: Holder, territory: Territory {
      taken(transfers, holder, territory) * whole
        == if givers[..done].has(holder) {
          @part.units * @base(chain, holder, territory)
        } else {
          0
        }
    }

    receiver = @receiver(giver) else continue
    balances = ledger.balances.get(giver) else panic("it's one of the keys")
    transfers += @transfers_between(giver, receiver, balances)
  }

  transfers
}

fn administrator_of(holder: Holder) -> Str {
  if holder is :lent(_, administrator) { administrator } else { "" }
}

// One transfer for each size of share that the giver has, from the largest down.
fn Terms.transfers_between(self, from: Holder, to: Holder, held: Balances) -> List<Transfer> {
  claim if succeeds {
    every transfer in result {
      transfer.from == from and transfer.to == to and transfer.day == @effective.day_number()
    }
  }

  claim if succeeds {
    every territory: Territory {
      taken(result, from, territory) * whole
        == if @territories.covers(territory) {
          @part.units * max(held[territory.position], 0)
        } else {
          0
        }
    }
  }

  claim if fails {
    any territory: Territory {
      units = held[territory.position]
      @territories.covers(territory) and units > 0 and @part.units * units % whole != 0
    }
  }

  covered = @territories.coverage()
  var left = List.filled_by(territories.count, at => if covered[at] { held[at] } else { 0 })
  var transfers = List<Transfer>()
  while left.max() is some(largest) and largest > 0 {
    invariant left.size == territories.count
    invariant every transfer in transfers {
      transfer.from == from and transfer.to == to and transfer.day == @effective.day_number()
    }

    invariant every territory: Territory {
      units = if covered[territory.position] { held[territory.position] } else { 0 }
      moved = taken(transfers, from, territory)
      if left[territory.position] == units {
        moved == 0
      } else {
        left[territory.position] == 0 and units > 0 and moved * whole == @part.units * units
      }
    }

    spec somewhere = Territory { position: left.find(largest) else 0 }
    prove @territories.covers(somewhere) and held[somewhere.position] == largest
    share = @part.part_of(largest) else fail InexactShare {}
    region = Region.of(left.map(units => units == largest))
    transfers.push(Transfer { from, to, share, region, day: @effective.day_number() })
    left = left.map(units => if units == largest { 0 } else { units })
  }

  transfers
}

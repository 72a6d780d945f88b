// Where and from when some transfers apply. A request may touch thousands, and a party may have
// thousands of deals, so each deal is compared with this and not with every transfer.
import ./days { Day }
import ./ownership { Transfer }
import ./terms { Terms }
import ./territories { Territory }

// A transfer that a request recorded or voided.
pub data Touched { song: Text, transfer: Transfer }

// Whether it's in a song and a territory that the terms cover, and is no later than their day.
pub spec fn Touched.is_within(self, terms: Terms) -> Bool {
  terms.covers_song(@song) and any territory: Territory {
    terms.territories.covers(territory)
      and applies(@transfer, territory, terms.effective.day_number())
  }
}

spec fn applies(transfer: Transfer, territory: Territory, day: Day) -> Bool {
  transfer.region.covers(territory) and transfer.day <= day
}

pub type Footprint {
  anywhere: Reach = Reach {},
  by_song: Map<Text, Reach> = Map(),
  pub readonly added: ProofOnly<List<Touched>> = proof_only([]),
}
  claim every territory: Territory, day: Day {
    @anywhere.has(territory, day) == any item in @added { applies(item.transfer, territory, day) }
  }
  claim every song: Text, territory: Territory, day: Day {
    (@by_song.get(song) is some(reach) and reach.has(territory, day))
      == any item in @added { item.song == song and applies(item.transfer, territory, day) }
  }

pub fn Footprint.new() -> Footprint { Footprint {} }

pub fn Footprint.add(edit self, item: Touched) {
  claim @added == old @added + [item]

  @anywhere.add(item.transfer)
  @by_song.get_or_insert_by(item.song, () => Reach {}).add(item.transfer)
  @added = proof_only(@added + [item])
}

pub fn Footprint.meets(self, terms: Terms) -> Bool {
  claim result == any item in @added { item.is_within(terms) }

  (covered, day) = (terms.territories.coverage(), terms.effective.day_number())
  songs = terms.songs else return @anywhere.meets(covered, day)
  songs.any(song => @by_song.get(song) is some(reach) and reach.meets(covered, day))
}

// The earliest day in each territory, by position. It's after every date if there's no transfer.
data Reach { first_days: [i32; territories.count] = [i32.max_value(); territories.count] }

spec fn Reach.has(self, territory: Territory, day: Day) -> Bool {
  @first_days[territory.position] <= day
}

fn Reach.add(edit self, transfer: Transfer) {
  claim every territory: Territory, day: Day {
    @has(territory, day) == ((old self).has(territory, day) or applies(transfer, territory, day))
  }

  for position, is_covered in transfer.region.coverage() {
    if is_covered {
      @first_days[position] = min(@first_days[position], i32(transfer.day))
    }
  }
}

fn Reach.meets(self, covered: [Bool; territories.count], day: Day) -> Bool {
  claim result == any territory: Territory { covered[territory.position] and @has(territory, day) }

  for position, first in @first_days {
    if covered[position] and first <= day {
      prove @has(Territory { position }, day)
      return true
    }
  }

  false
}

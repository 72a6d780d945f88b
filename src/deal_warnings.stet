// Finds the deals that late paperwork may have made wrong. A deal is never resized, so the reply to
// that paperwork warns of them.
import ./deals
import ./footprints { Footprint, Touched }
import ./history { SongRevision }
import ./state { State }

// Whether one of these revisions recorded or voided the transfer.
spec fn is_touched(state: State, revisions: [SongRevision], item: Touched) -> Bool {
  state.songs.row(item.song) is some(row) and any made in revisions {
    made.song == item.song and any entry in row.history.entries {
      entry.transfer == item.transfer
        and (entry.recorded_in == made.revision or entry.voided_in == made.revision)
    }
  }
}

// Whether the deal isn't voided, and one of the transfers may have changed what its giver held.
spec fn needs_checking(state: State, id: Str, touched: [Touched]) -> Bool {
  deal = state.deals.row(id) else return false
  not deal.is_voided() and any item in touched {
    item.is_within(deal.terms) and item.transfer.involves(deal.terms.from)
  }
}

// The request has made these `revisions`, and `own` is the deal that made them.
pub fn deals_to_check(state: State, revisions: [SongRevision], own: Text? = none) -> List<Text> {
  claim every id: Text {
    result.has(id)
      == (own != id and any item: Touched {
        is_touched(state, revisions, item) and needs_checking(state, id, [item])
      })
  }

  claim every at in 1..result.size { result[at - 1] < result[at] }

  touched = touched_by(state, revisions)
  var found = Set<Text>()
  places = places_by_party(touched)
  for party, own_places in places {
    invariant every id: Text {
      found.has(id)
        == (state.deals.row(id) is some(deal)
          and not _rest.has(deal.terms.from)
          and needs_checking(state, id, touched))
    }

    found.extend(deals_from(state, party, touched, own_places))
  }

  ids = found.keys().filter(id => own != id)
  prove ids.all_distinct(id => id)
  prove every id: Text {
    ids.has(id) == (own != id and needs_checking(state, id, touched))
  }

  ids.sorted()
}

fn touched_by(state: State, revisions: [SongRevision]) -> List<Touched> {
  claim every item: Touched { result.has(item) == is_touched(state, revisions, item) }

  revisions.flat_map((SongRevision { song, revision }) => {
    state.songs.read(song, row => {
      row.history.touched_by(revision).map(entry => Touched { song, transfer: entry.transfer })
    }) else panic("songs are never removed")
  })
}

// For each party, the places in the list of the transfers that name it.
fn places_by_party(touched: [Touched]) -> Map<Text, List<Int>> {
  claim every party: Text, at: Int {
    (result.get(party) is some(places) and places.has(at))
      == (0 <= at < touched.size and touched[at].transfer.involves(party))
  }

  var by_party = Map<Text, List<Int>>()
  for place, item in touched {
    invariant every party: Text, at: Int {
      (by_party.get(party) is some(places) and places.has(at))
        == (0 <= at < place and touched[at].transfer.involves(party))
    }

    parties = item.transfer.parties()
    for done, named in parties {
      invariant every party: Text, at: Int {
        (by_party.get(party) is some(places) and places.has(at))
          == ((0 <= at < place and touched[at].transfer.involves(party))
            or (at == place and parties[..done].has(party)))
      }

      by_party.get_or_insert(named, []).push(place)
    }
  }

  by_party
}

fn deals_from(state: State, party: Str, touched: [Touched], places: [Int]) -> List<Text> {
  proved require every at: Int {
    places.has(at) == (0 <= at < touched.size and touched[at].transfer.involves(party))
  }

  claim every id: Text {
    result.has(id)
      == (state.deals.row(id)?.terms.from == party and needs_checking(state, id, touched))
  }

  var footprint = Footprint()
  for done, at in places {
    invariant footprint.added == places[..done].map(place => touched[place])

    footprint.add(touched[at])
  }

  prove every item: Touched {
    footprint.added.has(item) == (touched.has(item) and item.transfer.involves(party))
  }

  var found = List<Text>()
  for row in state.deals.all_with_key(it => it.giver, party) {
    invariant every id: Text {
      found.has(id)
        == (not _rest.rows_left().has(id)
          and state.deals.row(id)?.terms.from == party
          and needs_checking(state, id, touched))
    }

    if footprint.meets(row.value().terms) { found.push(row.key()) }
  }

  found
}

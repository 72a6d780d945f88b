import ./days
import ./ownership { Transfer }
import ./samples { ann, bo, by_hand, claim_of, move, only_in, share_of }

const now = Moment.epoch()

fn add_transfer(edit state: State, song: Str, transfer: Transfer) {
  before = state.songs.get(song)?.history else History()
  history = before.revised([], [transfer], by_hand)
  state.songs.put(song, Song { title: song, history })
}

// Ann has a share of a and b. She had one of c, and sold it.
fn sample_state() -> State {
  var state = State {}
  for song in ["a", "b", "c"] { add_transfer(edit state, song, claim_of("ann", "1/4")) }
  add_transfer(edit state, "c", move(ann, bo, "1/4"))
  state
}

fn sale() -> Terms {
  Terms {
    kind: :sale,
    from: "ann",
    to: "fund",
    part: share_of("1/1"),
    territories: only_in("US"),
    effective: days.date_of(5),
    note: "Note",
  }
}

// By README.md: two songs, each left with two transfers, one listed territory and two revisions.
const size_of_sale = 2 * (1_500 + 2 * 300 + 3 + 2 * 150 + "Note".size)

test "a deal that only just fits is recorded, and can be voided with the longest note" {
  var state = sample_state()
  expect record(edit state, "d", sale(), "", now, size_of_sale - 1) fails Refusal.too_large
  expect state.history_of("a").revision() == 1

  record(edit state, "d", sale(), "", now, size_of_sale)
  void(edit state, "d", "x".repeat(500), "", now, size_of_sale)
  expect ["a", "b", "c"].map(song => state.history_of(song).revision()) == [3, 3, 2]
}

test "a deal whose songs have grown too large can be voided once some are done by hand" {
  var state = sample_state()
  record(edit state, "d", sale(), "", now, size_of_sale)
  add_transfer(edit state, "b", claim_of("bo", "1/4"))
  expect void(edit state, "d", "", "", now, size_of_sale) fails Refusal.too_large
  expect state.history_of("a").revision() == 2

  history = state.history_of("b").revised([2], [], by_hand)
  state.songs.put("b", Song { title: "b", history })
  void(edit state, "d", "", "", now, size_of_sale)
  expect state.history_of("a").revision() == 3
}

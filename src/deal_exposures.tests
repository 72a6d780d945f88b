import ./access
import ./days
import ./grants { Grant }
import ./history { History }
import ./samples { by_hand, claim_of, line_of, share_of }
import ./state { Song }
import ./terms { Terms }

const now = Moment.epoch()
const songs: List<Text> = ["a", "b", "c", "d"]

fn show_all(edit state: State, party: Str) {
  state.grants.put((party, party), Grant { role: :owner, member_name: party, by: "" })
  viewer = access.viewer_for(state, party, party, now)
  _ = statements.show(edit state, viewer, state.lines.all().keys(), now)
}

// Ann sold her songs to Bo, and that was voided. Each has seen the lines for days 1 to 3 of these.
fn voided_sale(songs_with_lines: [Text]) -> State {
  var state = State {}
  history = History().revised([], [claim_of("ann", "1/1")], by_hand)
  for song in songs { state.songs.insert(song, Song { title: song, history }) }
  for song in songs_with_lines {
    for day in 1..=3 { state.lines.insert((song, "{song}{day}"), line_of(day, day)) }
  }

  show_all(edit state, "ann")
  (part, effective) = (share_of("1/1"), days.date_of(2))
  sale = Terms { kind: :sale, from: "ann", to: "bo", part, territories: :world, effective }
  deals.record(edit state, "deal", sale, "", now)
  show_all(edit state, "bo")
  deals.void(edit state, "deal", "", "", now)
  state
}

// Each page's lines, with the party that saw them.
fn all_pages(state: State, limit: Int, budget: Int) -> List<List<Text>> {
  deal = state.deals.get("deal") else panic("it's recorded")
  var pages = List<List<Text>>(), start: Cursor? = none
  loop {
    page = list(state, deal, start, limit, budget)
    pages.push(page.items.map(item => "{item.exposure.key.line}:{item.exposure.key.party}"))
    start = page.next else return pages
  }
}

test "pages list each of a deal's exposures once, however small their budget or limit" {
  limit = each(1, 2, 3, 200)
  pages = all_pages(voided_sale(["a", "c"]), limit, each(1, 1_000, 1_000_000))
  expect pages.all(page => page.size <= limit)
  expect pages.flat_map(page => page).join(" ")
    == "a2:ann a3:ann a2:bo a3:bo c2:ann c3:ann c2:bo c3:bo"
}

test "revisions that expose nothing still count toward a page's budget" {
  expect all_pages(voided_sale([]), 200, 1).size == 2 * songs.size
  expect all_pages(voided_sale([]), 200, 1_000_000).size == 1
}

import ./access
import ./days { Day }
import ./grants { Grant }
import ./ownership { Holder }
import ./samples { ann, bo, by_hand, line_of, move, only_in }
import ./state { Song }

fn record_transfer(edit state: State, from: Holder, to: Holder, day: Day) {
  transfer = move(from, to, "1/1", day, only_in("US"))
  expect state.songs.update("song", song => {
    song.history = copy song.history.revised([], [transfer], by_hand)
  })
}

fn song_of_ann() -> State {
  var state = State {}
  state.songs.insert("song", Song { title: "Song" })
  state.grants.insert(("ann", "ann"), Grant { role: :owner, member_name: "ann", by: "" })
  record_transfer(edit state, :unclaimed, ann, 0)
  state
}

// Shows Ann a line that starts on each day from 100 to 199.
fn show_lines(edit state: State, day_count: Int) {
  for day in 100..200 {
    state.lines.insert(("song", "{day}"), line_of(day, day + day_count - 1))
  }

  viewer = access.viewer_for(state, "ann", "ann", Moment.epoch())
  _ = statements.show(edit state, viewer, state.lines.all().keys(), Moment.epoch())
}

test "pages list each exposure once, however small their budget or limit" {
  var state = song_of_ann()
  show_lines(edit state, 1)
  record_transfer(edit state, ann, bo, 150)

  revision: RevisionNumber? = each(none, 2)
  (limit, budget) = each((7, 1_000_000), (200, 1))
  var listed = List<Text>(), after: ShowingKey? = none, page_count = 1
  loop {
    page = list(state, "song", revision, after, limit, budget)
    expect page.items.size <= limit
    listed += page.items.map(exposure => exposure.key.line)
    after = page.last else break
    page_count += 1
  }

  expect listed == List.filled_by(50, at => "{150 + at}") and page_count > 1
}

test "a page passes over fewer showings if they have many spans" {
  var state = song_of_ann()
  breaks = each(0, 50)
  for at in 0..breaks {
    record_transfer(edit state, ann, bo, 200 + 2 * at)
    record_transfer(edit state, bo, ann, 201 + 2 * at)
  }

  show_lines(edit state, 300)
  page = list(state, "song", none, none, 200, 10_000)
  expect page.items.is_empty() and (page.last is none) == (breaks == 0)
}

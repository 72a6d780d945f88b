import ./access
import ./days { Day, Period }
import ./grants { Grant }
import ./history { Revision }
import ./ownership { Holder, Transfer }
import ./samples { country, share_of }
import ./state { Song }

fn record_transfer(edit state: State, from: Holder, to: Holder, day: Day) {
  transfer = Transfer { from, to, share: share_of("1/1"), region: :only([country("US")]), day }
  expect state.songs.update("song", song => {
    song.history =
      copy song.history.revised([], [transfer], Revision { by: "", at: Moment.epoch(), note: "" })
  })
}

test "pages list each exposure once, however small their budget or limit" {
  var state = State {}
  state.songs.insert("song", Song { title: "Song" })
  state.grants.insert(("ann", "ann"), Grant { role: :owner, member_name: "ann", by: "" })
  record_transfer(edit state, :unclaimed, :owner("ann"), 0)
  for day in 100..200 {
    line = Line {
      territory: country("US"),
      period: Period { first: day, last: day },
      amount: 1,
      currency: "USD",
    }

    state.lines.insert(("song", "{day}"), line)
  }

  viewer = access.viewer_for(state, "ann", "ann", Moment.epoch())
  _ = statements.show(edit state, viewer, state.lines.all().keys(), Moment.epoch())
  record_transfer(edit state, :owner("ann"), :owner("bo"), 150)

  revision: RevisionNumber? = each(none, 2)
  (limit, budget) = each((7, 1_000_000), (200, 1))
  var listed = List<Text>(), after: ShowingKey? = none, page_count = 1
  loop {
    page = list(state, "song", revision, after, limit, budget)
    expect page.items.size <= limit
    listed += page.items.map(exposure => exposure.key.line)
    after = page.last else break
    page_count += 1
  }

  expect listed == List.filled_by(50, at => "{150 + at}") and page_count > 1
}

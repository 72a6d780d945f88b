// Why the showings that `list` doesn't judge can't be exposed.
part of exposures

// A showing that was made since the song's latest revision isn't wrong.
proof fn latest_is_right(state: State, song: Str, key: ShowingKey) {
  claim if state.is_valid()
      and state.songs.row(song) is some(row)
      and key.revision >= row.history.revision() {
    not is_exposed(state, song, key, none)
  }

  if state.is_valid()
      and state.songs.row(song) is some(row)
      and key.revision >= row.history.revision()
      and state.showings.row((song, key)) is some(showing)
      and state.lines.row((song, key.line)) is some(line) {
    excess.a_right_view_has_no_excess(showing.view, row.history.chain(), key.party, line)
  }
}

// A revision doesn't expose a line that ends before the first day that it changed.
proof fn earlier_lines_are_safe(
  state: State,
  song: Str,
  history: History,
  revision: RevisionNumber,
) {
  require state.songs.row(song)?.history == history
  claim if history.first_day_changed(revision) returns first and state.is_valid() {
    every key: ShowingKey {
      if is_exposed(state, song, key, revision) {
        first is some(day) and day <= key.last_day and key.revision >= 0
      }
    }
  }
}

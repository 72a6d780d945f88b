// What the proofs about recording and voiding a deal carry from one step to the next.
part of deals

// Whether the deal has nothing to move in that song.
spec fn is_unmoved(state: State, song: Str, terms: Terms) -> Bool {
  row = state.songs.row(song) else return true
  terms.took_effect(row.history.chain(), row.history.chain())
}

// What the rules on the saved data need of a history that the deal puts in another's place.
spec fn follows(history: History, before: History, id: Str) -> Bool {
  ownership.is_sound(history.chain())
    and history.revision() == before.revision() + 1
    and history.revisions[..before.revision()] == before.revisions
    and history.revisions[before.revision()].deal == id
    and (not before.is_numbered() or (history.is_numbered() and history.extends(before)))
}

// No song is added or removed, and each is either left alone or given a revision.
spec fn only_revises(before: State, after: State, id: Str) -> Bool {
  every song: Text {
    identical(after.songs.row(song), before.songs.row(song))
      or (before.songs.row(song) is some(was)
        and after.songs.row(song) is some(row)
        and follows(row.history, was.history, id))
  }
}

spec fn are_saved(drafts: [Draft], before: State, after: State) -> Bool {
  every song: Text {
    if any draft in drafts { draft.song == song } {
      any draft in drafts {
        draft.song == song and after.songs.row(song)?.history == draft.history
      }
    } else {
      identical(after.songs.row(song), before.songs.row(song))
    }
  }
}

// The changes name just the songs that have a new revision, each with that revision.
spec fn lists_what_changed(changes: [SongRevision], before: State, after: State) -> Bool {
  every change: SongRevision {
    changes.has(change)
      == (before.songs.row(change.song) is some(was)
        and after.songs.row(change.song) is some(row)
        and was.history.revision() < change.revision
        and change.revision == row.history.revision())
  }
}

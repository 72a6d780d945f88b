// The stored data, and the rules that it follows. Rows are kept in memory, and each change is
// synced to a log on disk before its response is sent.
import server/saved_state { Tx }
import server/store
import ./access
import ./ids { Name }

pub data Song { title: Name }

// A person or a company that can own or administer shares. It needn't have an account.
pub data Party { name: Name }

pub type State {
  pub songs: store.Table<Text, Song> = store.Table(),
  pub parties: store.Table<Text, Party> = store.Table(),
}

pub State is store.Tables

pub const database = saved_state.Database<State>.new()

pub State is saved_state.Stored {
  keeps_members = true

  // This runs after every change, whichever route made it. If a rule is broken, nothing is saved.
  fn rules(before: State, after: State, edit tx: Tx) {
    // A new table won't compile until it's listed here.
    State { songs, parties } = after
    is_accountant = tx.role >= access.accountant_role

    songs_are_kept = songs.all_changes(before.songs, (id, _, _) => is_accountant and songs.has(id))
    tx.guard_rule("only accountants change songs, and none is removed", songs_are_kept)

    parties_are_kept =
      parties.all_changes(before.parties, (id, _, _) => is_accountant and parties.has(id))
    tx.guard_rule("only accountants change parties, and none is removed", parties_are_kept)
  }
}

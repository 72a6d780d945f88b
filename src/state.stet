// The stored data, and the rules that it follows. Rows are kept in memory, and each change is
// synced to a log on disk before its response is sent.
import error
import server/saved_state { Tx }
import server/store
import ./access
import ./grants { Grant }
import ./history { History }
import ./ids { Name }
import ./lines { Line }
import ./ownership
import ./statements { Showing, ShowingKey }

pub data Song { title: Name, history: History = History() }

// A person or a company that can own or administer shares. It needn't have an account.
pub data Party { name: Name }

pub data SongIndexes { party: store.Index<Text> }

// A song is found by each party that a transfer in force gives a share to.
pub SongIndexes is store.Indexes<Text, Song> {
  fn add_keys(edit self, _id: Text, song: Song) {
    for party in ownership.parties(song.history.chain()) { @party.add(party) }
  }
}

pub data LineIndexes { id: store.Index<Text> }

pub LineIndexes is store.Indexes<(Text, Text), Line> {
  fn add_keys(edit self, key: (Text, Text), _line: Line) { @id.add_unique(key.1) }
}

pub data GrantIndexes { member: store.Index<Text> }

pub GrantIndexes is store.Indexes<(Text, Text), Grant> {
  fn add_keys(edit self, key: (Text, Text), _grant: Grant) { @member.add(key.1) }
}

pub type State {
  pub songs: store.Table<Text, Song, store.InMemory, SongIndexes> = store.Table(),
  pub parties: store.Table<Text, Party> = store.Table(),

  // By song and id.
  pub lines: store.Table<(Text, Text), Line, store.InMemory, LineIndexes> = store.Table(),

  // By party and member.
  pub grants: store.Table<(Text, Text), Grant, store.InMemory, GrantIndexes> = store.Table(),

  // By song first.
  pub showings: store.Table<(Text, ShowingKey), Showing> = store.Table(),
}

pub State is store.Tables

pub const database = saved_state.Database<State>.new()

// Fails with 404 if there's no such song.
pub fn State.history_of(self, song: Str) -> History { error.found(@songs.get(song)).history }

pub State is saved_state.Stored {
  keeps_members = true

  // This runs after every change, whichever route made it. If a rule is broken, nothing is saved.
  fn rules(before: State, after: State, edit tx: Tx) {
    // A new table won't compile until it's listed here.
    State { songs, parties, lines, grants, showings } = after
    is_accountant = tx.role >= access.accountant_role

    songs_are_kept = songs.all_changes(before.songs, (id, _, _) => is_accountant and songs.has(id))
    tx.guard_rule("only accountants change songs, and none is removed", songs_are_kept)

    history_is_kept = songs.all_changes(before.songs, (_, old_song, song) => {
      (song?.history else History()).extends(old_song?.history else History())
    })

    tx.guard_rule("a song's history is only added to", history_is_kept)

    parties_are_kept =
      parties.all_changes(before.parties, (id, _, _) => is_accountant and parties.has(id))
    tx.guard_rule("only accountants change parties, and none is removed", parties_are_kept)

    lines_are_fixed = lines.all_changes(before.lines, ((song, _), old_line, _) => {
      is_accountant and old_line is none and songs.has(song)
    })

    tx.guard_rule("only accountants add a song's lines, and none is changed", lines_are_fixed)

    grants_are_allowed = grants.all_changes(before.grants, ((party, member), _, grant) => {
      access.may_change_grant(before, tx, party, member, grant)
    })

    tx.guard_rule("accountants appoint owners, and owners appoint delegates", grants_are_allowed)

    showings_are_fixed = showings.all_changes(before.showings, ((_, key), old_showing, _) => {
      old_showing is none and key.member == tx.user_id
    })

    tx.guard_rule("a showing is recorded by its viewer, and never changed", showings_are_fixed)
  }
}

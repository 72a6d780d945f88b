// The stored data, and the rules that it follows. All rows but the showings are kept in memory, and
// each change is synced to a log on disk before its response is sent.
import error
import server/saved_state { Tx }
import server/store
import ./access
import ./deals { Deal }
import ./grants { Grant, Scope }
import ./history { History, SongRevision }
import ./ids { Name }
import ./lines { Line }
import ./ownership
import ./portions
import ./statements { Showing, ShowingKey }

pub data Song { title: Name, history: History = History() }

// A person or a company that can own or administer shares. It needn't have an account.
pub data Party { name: Name }

pub data SongIndexes { party: store.Index<Text> }

// A song is found by each party that a transfer in force gives a share to.
pub SongIndexes is store.Indexes<Text, Song> {
  fn add_keys(edit self, _id: Text, song: Song) {
    claim every name: Text {
      @party.has(name)
        == ((old @party).has(name) or ownership.is_given_a_share(song.history.chain(), name))
    }

    parties = ownership.parties(song.history.chain())
    for done, party in parties {
      invariant every name: Text {
        @party.has(name) == ((old @party).has(name) or parties[..done].has(name))
      }

      @party.add(party)
    }
  }
}

pub data DealIndexes { giver: store.Index<Text> }

// A deal is found by its `from`, until it's voided.
pub DealIndexes is store.Indexes<Text, Deal> {
  fn add_keys(edit self, _id: Text, deal: Deal) {
    if not deal.is_voided() { @giver.add(deal.terms.from) }
  }
}

pub data LineIndexes { id: store.Index<Text> }

pub LineIndexes is store.Indexes<(Text, Text), Line> {
  fn add_keys(edit self, key: (Text, Text), _line: Line) { @id.add_unique(key.1) }
}

// `owner_by` finds the owners whom an account appointed.
pub data GrantIndexes { member: store.Index<Text>, owner_by: store.Index<Text> }

pub GrantIndexes is store.Indexes<(Text, Text), Grant> {
  fn add_keys(edit self, key: (Text, Text), grant: Grant) {
    @member.add(key.1)
    if grant.role is :owner { @owner_by.add(grant.by) }
  }
}

pub type State {
  pub songs: store.Table<Text, Song, store.InMemory, SongIndexes> = store.Table(),
  pub parties: store.Table<Text, Party> = store.Table(),
  pub deals: store.Table<Text, Deal, store.InMemory, DealIndexes> = store.Table(),

  // By song and id.
  pub lines: store.Table<(Text, Text), Line, store.InMemory, LineIndexes> = store.Table(),

  // By party and member.
  pub grants: store.Table<(Text, Text), Grant, store.InMemory, GrantIndexes> = store.Table(),

  // By song first. These grow with reading, which has no limit, so they can't be in memory.
  pub showings: store.Table<(Text, ShowingKey), Showing, store.OnDisk> = store.Table(),
}

pub State is store.Tables

pub const database = saved_state.Database<State>.new()

// Fails with 404 if there's no such song.
pub fn State.history_of(self, song: Str) -> History { error.found(@songs.get(song)).history }

// What's proved of every state that the server can reach. Nothing tests it as the server runs.
pub spec fn State.is_valid(self) -> Bool {
  @has_sound_histories() and @has_sound_grants() and @has_sound_showings()
}

// Nobody has transferred more than they held. The proofs about shares and portions require this.
pub spec fn State.has_sound_histories(self) -> Bool {
  every id: Text {
    if @songs.row(id) is some(song) {
      ownership.is_sound(song.history.chain()) and song.history.is_numbered()
    }
  }
}

// A deal is saved with all of its revisions, and none of them is saved without it.
spec fn State.has_whole_deals(self) -> Bool {
  every id: Text, change: SongRevision {
    (@deals.row(id) is some(deal) and (deal.changes.has(change) or deal.voidings.has(change)))
      == (@songs.row(change.song) is some(song)
        and song.history.revisions.get(change.revision - 1)?.deal == id)
  }
}

// An owner's access has no limits, and whoever appointed a delegate is still an owner.
spec fn State.has_sound_grants(self) -> Bool {
  every party: Text, member: Text {
    if @grants.row((party, member)) is some(grant) {
      if grant.role is :owner {
        grant.scope == Scope {} and grant.expires is none
      } else {
        @grants.row((party, grant.by))?.role == :owner
      }
    }
  }
}

// A showing is filed under its line's last day, and is right until its song is next revised.
pub spec fn State.has_sound_showings(self) -> Bool {
  every id: Text, key: ShowingKey {
    if @showings.row((id, key)) is some(showing) {
      @songs.row(id) is some(song)
        and @lines.row((id, key.line)) is some(line)
        and key.last_day == line.period.last
        and 0 <= key.revision <= song.history.revision()
        and (key.revision < song.history.revision()
          or portions.is_view(showing.view, song.history.chain(), key.party, line))
    }
  }
}

pub proof fn new_state_is_valid() { claim State {}.is_valid() and State {}.has_whole_deals() }

pub State is saved_state.Stored {
  keeps_members = true

  // This runs after every change, whichever route made it. If a rule is broken, nothing is saved.
  // Each `proved require` also shows that no route can break its rule.
  fn rules(before: State, after: State, edit tx: Tx) {
    // A new table won't compile until it's listed here.
    State { songs, parties, deals, lines, grants, showings } = after
    is_accountant = tx.role >= access.accountant_role

    songs_are_kept = songs.all_changes(before.songs, (id, _, _) => is_accountant and songs.has(id))
    keeps_songs =
      tx.keeps_rule("only accountants change songs, and none is removed", songs_are_kept)
    proved require keeps_songs

    history_is_kept = songs.all_changes(before.songs, (_, old_song, song) => {
      (song?.history else History()).extends(old_song?.history else History())
    })

    tx.guard_rule("a song's history is only added to", history_is_kept)

    parties_are_kept =
      parties.all_changes(before.parties, (id, _, _) => is_accountant and parties.has(id))
    keeps_parties =
      tx.keeps_rule("only accountants change parties, and none is removed", parties_are_kept)
    proved require keeps_parties

    deals_are_kept = deals.all_changes(before.deals, (_, old_deal, deal) => {
      is_accountant
        and (old_deal is none or old_deal == deal.map(kept => Deal { ..kept, voidings: [] }))
    })

    keeps_deals = tx.keeps_rule(
      "only accountants add a deal, and it's only changed by being voided, once",
      deals_are_kept,
    )
    proved require keeps_deals

    lines_are_fixed = lines.all_changes(before.lines, ((song, _), old_line, _) => {
      is_accountant and old_line is none and songs.has(song)
    })

    keeps_lines =
      tx.keeps_rule("only accountants add a song's lines, and none is changed", lines_are_fixed)
    proved require keeps_lines

    grants_are_allowed = grants.all_changes(before.grants, ((party, member), _, grant) => {
      access.may_change_grant(before, tx, party, member, grant)
    })

    tx.guard_rule("accountants appoint owners, and owners appoint delegates", grants_are_allowed)

    none_is_own = grants.all_changes(before.grants, ((_, member), _, grant) => {
      grant?.role != :owner or member != tx.user_id
    })

    keeps_owners = tx.keeps_rule("nobody makes their own account an owner", none_is_own)
    proved require keeps_owners

    showings_are_fixed = showings.all_changes(before.showings, ((_, key), old_showing, _) => {
      old_showing is none and key.member == tx.user_id
    })

    keeps_showings =
      tx.keeps_rule("a showing is recorded by its viewer, and never changed", showings_are_fixed)
    proved require keeps_showings

    // Only the tests that break a rule on purpose skip the proof.
    if not tx.skips_proof {
      proved require if before.is_valid() { after.is_valid() }
      proved require if before.has_whole_deals() { after.has_whole_deals() }
      proved require if before.is_valid() { history_is_kept }
      proved require if before.is_valid() { grants_are_allowed }
    }
  }
}

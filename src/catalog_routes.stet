// The routes by which accountants register songs and parties.
import json { Json }
import server/http { Request, Response, Staff }
import server/verbs { Verbs }
import ./ids { Id, Name }
import ./pages { Page, Wanted }
import ./state { database, Party, Song }

pub fn add_routes(edit router: http.Router<Text>) {
  router.write("PUT /songs/:song", put_song)
  router.read("GET /songs", list_songs)
  router.write("PUT /parties/:party", put_party)
  router.read("GET /parties", list_parties)
}

data NewSong is Json { title: Name }
data SongReply is Json { id: Text, title: Text }

fn put_song(caller: Staff<Text>, request: Request, song: Id, new: NewSong) -> Response {
  database.write(request, caller, (state, _) => {
    if not state.songs.update(song, row => { row.title = new.title }) {
      state.songs.insert(song, Song { title: new.title })
    }

    http.json_of(200, SongReply { id: song, title: new.title })
  })
}

fn list_songs(_: Staff<Text>, request: Request, wanted: Wanted) -> Page<SongReply> {
  database.read(request, state => {
    pages.of(state.songs.all()
      .page(wanted.from, wanted.limit, (id, song) => SongReply { id, title: song.title }))
  })
}

data NewParty is Json { name: Name }
data PartyReply is Json { id: Text, name: Text }

fn put_party(caller: Staff<Text>, request: Request, party: Id, new: NewParty) -> Response {
  database.write(request, caller, (state, _) => {
    state.parties.put(party, Party { name: new.name })
    http.json_of(200, PartyReply { id: party, name: new.name })
  })
}

fn list_parties(_: Staff<Text>, request: Request, wanted: Wanted) -> Page<PartyReply> {
  database.read(request, state => {
    pages.of(state.parties.all()
      .page(wanted.from, wanted.limit, (id, party) => PartyReply { id, name: party.name }))
  })
}

// The routes by which accountants register songs.
import json { Json }
import server/http { Request, Response, Staff }
import server/verbs { Verbs }
import ./ids { Id, Name }
import ./state { database, Song }

pub fn add_routes(edit router: http.Router<Text>) { router.write("PUT /songs/:song", put_song) }

data NewSong is Json { title: Name }
data SongReply is Json { id: Text, title: Text }

fn put_song(caller: Staff<Text>, request: Request, song: Id, new: NewSong) -> Response {
  database.write(request, caller, (state, _) => {
    if not state.songs.update(song, row => { row.title = new.title }) {
      state.songs.insert(song, Song { title: new.title })
    }

    http.json_of(200, SongReply { id: song, title: new.title })
  })
}

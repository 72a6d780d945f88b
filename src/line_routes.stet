// The routes by which accountants load earnings lines, and see how each is split.
import error
import json { Json }
import time
import server/http { Request, Response, Staff }
import server/verbs { Verbs }
import ./days { Period }
import ./ids { Id }
import ./lines { Amount, Currency, Line }
import ./pages { Page, Wanted }
import ./refusals
import ./replies { PortionReply }
import ./splits { Part }
import ./state { database, State }
import ./territories { Territory }

pub fn add_routes(edit router: http.Router<Text>) {
  router.read("GET /songs/:song/lines", list_lines)
  router.read("GET /lines/:line", show_split)
  router.with(http.Options { max_body: 4 << 20, cpu: 2s }, group => {
    group.write("POST /lines", load_lines)
  })
}

// A whole line, which only accountants see.
data WholeLine is Json {
  id: Id,
  song: Id,
  territory: Territory,
  first_day: time.Date,
  last_day: time.Date,
  amount: Amount,
  currency: Currency,
}

fn WholeLine.to_line(self) -> Line? {
  (first, last) = (@first_day.day_number(), @last_day.day_number())
  if not (0 <= last - first < lines.max_days) { return none }
  Line {
    territory: @territory,
    period: Period { first, last },
    amount: @amount,
    currency: @currency,
  }
}

fn whole_line(song: Str, id: Str, line: Line) -> WholeLine {
  Line { territory, period, amount, currency } = line
  WholeLine {
    id,
    song,
    territory,
    first_day: days.date_of(period.first),
    last_day: days.date_of(period.last),
    amount,
    currency,
  }
}

type Batch = List<WholeLine> where it.size <= 10_000
data NewLines is Json { lines: Batch }
data Loaded is Json { added: Int, unchanged: Int }

// A batch is saved whole or not at all.
fn load_lines(caller: Staff<Text>, request: Request, new: NewLines) -> Response {
  database.write(request, caller, (state, _) => {
    var added = 0
    for at, given in new.lines {
      is_new = add_line(edit state, given) catch e { fail error.with_field(e, "lines[{at}]") }
      if is_new { added += 1 }
    }

    http.json_of(200, Loaded { added, unchanged: new.lines.size - added })
  })
}

// Returns false if the same line is already there, so that loading a file twice pays nobody twice.
fn add_line(edit state: State, given: WholeLine) -> Bool {
  line = given.to_line() else fail error.bad_request("must cover 1 to {lines.max_days} days")
  if not state.songs.has(given.song) { fail refusals.unknown_song() }
  if state.lines.find(it => it.id, given.id) is some(((song, _), loaded)) {
    if song == given.song and loaded == line { return false }
    fail error.conflict("has the id of a different line", code: "line_differs")
  }

  state.lines.insert((given.song, given.id), line)
  true
}

fn list_lines(_: Staff<Text>, request: Request, song: Id, wanted: Wanted) -> Page<WholeLine> {
  database.read(request, state => {
    if not state.songs.has(song) { fail error.not_found() }
    rows = state.lines.all().under(song)
    pages.of(rows.page(wanted.from, wanted.limit, ((_, id), line) => whole_line(song, id, line)))
  })
}

data SplitReply is Json { line: WholeLine, parties: List<PartyPortions>, unclaimed: PortionReply? }
data PartyPortions { party: Text, owned: PortionReply?, administered: PortionReply? }

fn show_split(_: Staff<Text>, request: Request, line: Id) -> SplitReply {
  database.read(request, state => {
    ((song, _), row) = error.found(state.lines.find(it => it.id, line))
    split = splits.split(state.history_of(song).chain(), row)
    parties = split.parts.map((Part { party, view }) => PartyPortions {
      party,
      owned: replies.of_portion(view.owned),
      administered: replies.of_portion(view.administered),
    })

    unclaimed = replies.of_portion(split.unclaimed)
    SplitReply { line: whole_line(song, line, row), parties, unclaimed }
  })
}

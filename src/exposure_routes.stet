// The routes by which accountants list the lines that were shown to the wrong people.
import error
import format
import json { Json }
import time
import server/http { Request, Staff }
import server/verbs { Verbs }
import ./days { Day }
import ./deal_exposures { Cursor }
import ./deals
import ./exposures { Exposure, Listed, RevisionNumber }
import ./grants { Role }
import ./history { SongRevision }
import ./ids { Id }
import ./pages { Page, Wanted }
import ./portions { View }
import ./replies { PortionReply }
import ./state { database, State }
import ./statements { ShowingKey }
import ./territories { Territory }

pub fn add_routes(edit router: http.Router<Text>) {
  router.with(http.Options { cpu: 2s }, group => {
    group.read("GET /songs/:song/exposures", list_exposures)
    group.read("GET /deals/:deal/exposures", list_deal_exposures)
  })
}

// Other writers wait while a change works out its reply, so that gets less than a read does.
const change_budget = 500_000
const read_budget = 3_000_000

pub data ViewReply { owned: PortionReply?, administered: PortionReply? }

pub data ExposureReply {
  line: Text,
  territory: Territory,
  first_day: time.Date,
  last_day: time.Date,
  currency: Text,
  party: Text,
  member: Text,
  member_name: Text,
  role: Role,
  shown_at: Moment,
  shown_in_revision: Int,
  shown: ViewReply,
  held: ViewReply,
}

pub ExposureReply is Json

data Cause is http.Query { revision: Int? = none }

fn list_exposures(
  _: Staff<Text>,
  request: Request,
  song: Id,
  cause: Cause,
  wanted: Wanted,
) -> Page<ExposureReply> {
  database.read(request, state => {
    latest = state.history_of(song).revision()
    if cause.revision is some(revision) and not (1 <= revision <= latest) { fail error.not_found() }
    after = read_cursor(wanted.from)
    to_reply(exposures.list(state, song, cause.revision, after, wanted.limit, read_budget))
  })
}

// The first page of what a revision exposed, for the reply to the request that makes it.
pub fn first_page(state: State, song: Str, revision: Int) -> Page<ExposureReply> {
  to_reply(exposures.list(state, song, revision, none, Wanted {}.limit, change_budget))
}

data DealExposureReply is Json { song: Text, revision: Int, exposure: format.Flat<ExposureReply> }

fn list_deal_exposures(
  _: Staff<Text>,
  request: Request,
  deal: Id,
  wanted: Wanted,
) -> Page<DealExposureReply> {
  database.read(request, state => {
    (recorded, start) = (error.found(state.deals.get(deal)), read_deal_cursor(wanted.from))
    page = deal_exposures.list(state, recorded, start, wanted.limit, read_budget)
    items = page.items.map(item => DealExposureReply {
      song: item.change.song,
      revision: item.change.revision,
      exposure: format.Flat(exposure_reply(item.exposure)),
    })

    Page { items, next: page.next.map(cursor => write_deal_cursor(cursor)) }
  })
}

fn to_reply(page: Listed) -> Page<ExposureReply> {
  items = page.items.map(exposure => exposure_reply(exposure))
  Page { items, next: page.last.map(key => write_cursor(key)) }
}

fn exposure_reply(exposure: Exposure) -> ExposureReply {
  Exposure { key, showing, line, held } = exposure
  ExposureReply {
    line: key.line,
    territory: line.territory,
    first_day: days.date_of(line.period.first),
    last_day: days.date_of(line.period.last),
    currency: line.currency,
    party: key.party,
    member: key.member,
    member_name: showing.member_name,
    role: showing.role,
    shown_at: showing.at,
    shown_in_revision: key.revision,
    shown: view_reply(showing.view),
    held: view_reply(held),
  }
}

// No id has a tilde.
fn write_cursor(key: ShowingKey) -> Text {
  "{key.last_day}~{key.line}~{key.party}~{key.member}~{key.revision}"
}

// Anything that isn't a cursor asks for the first page.
fn read_cursor(text: Str) -> ShowingKey? {
  [day, line, party, member, revision] = text.split('~').list() else return none
  ShowingKey {
    last_day: try Day.of(try day.to_int()),
    line,
    party,
    member,
    revision: try revision.to_int(),
  }
}

fn write_deal_cursor(cursor: Cursor) -> Text {
  "{cursor.change.song}~{cursor.change.revision}~{cursor.after.map(key => write_cursor(key)) else ""}"
}

fn read_deal_cursor(text: Str) -> Cursor? {
  (song, rest) = text.cut('~')
  (number, key) = (try rest).cut('~')
  revision = try RevisionNumber.of(try number.to_int())
  Cursor { change: SongRevision { song, revision }, after: read_cursor(try key) }
}

fn view_reply(view: View?) -> ViewReply {
  ViewReply {
    owned: replies.of_portion(view?.owned),
    administered: replies.of_portion(view?.administered),
  }
}

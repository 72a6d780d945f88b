// The route by which accountants list the lines that were shown to the wrong people.
import error
import json { Json }
import time
import server/http { Request, Staff }
import server/verbs { Verbs }
import ./days { Day }
import ./exposures { Exposure, Listed }
import ./grants { Role }
import ./ids { Id }
import ./pages { Page, Wanted }
import ./portions { View }
import ./replies { PortionReply }
import ./state { database, State }
import ./statements { ShowingKey }
import ./territories { Territory }

pub fn add_routes(edit router: http.Router<Text>) {
  router.with(http.Options { cpu: 2s }, group => {
    group.read("GET /songs/:song/exposures", list_exposures)
  })
}

// Other writers wait while a change works out its reply, so that gets less than a read does.
const change_budget = 500_000
const read_budget = 3_000_000

pub data ViewReply { owned: PortionReply?, administered: PortionReply? }

pub data ExposureReply {
  line: Text,
  territory: Territory,
  first_day: time.Date,
  last_day: time.Date,
  currency: Text,
  party: Text,
  member: Text,
  member_name: Text,
  role: Role,
  shown_at: Moment,
  shown_in_revision: Int,
  shown: ViewReply,
  held: ViewReply,
}

pub ExposureReply is Json

data Cause is http.Query { revision: Int? = none }

fn list_exposures(
  _: Staff<Text>,
  request: Request,
  song: Id,
  cause: Cause,
  wanted: Wanted,
) -> Page<ExposureReply> {
  database.read(request, state => {
    latest = state.history_of(song).revision()
    if cause.revision is some(revision) and not (1 <= revision <= latest) { fail error.not_found() }
    after = read_cursor(wanted.from)
    to_reply(exposures.list(state, song, cause.revision, after, wanted.limit, read_budget))
  })
}

// The first page of what a revision exposed, for the reply to the change that makes it.
pub fn first_page(state: State, song: Str, revision: Int) -> Page<ExposureReply> {
  to_reply(exposures.list(state, song, revision, none, Wanted {}.limit, change_budget))
}

fn to_reply(page: Listed) -> Page<ExposureReply> {
  items = page.items.map((Exposure { key, showing, line, held }) => ExposureReply {
    line: key.line,
    territory: line.territory,
    first_day: days.date_of(line.period.first),
    last_day: days.date_of(line.period.last),
    currency: line.currency,
    party: key.party,
    member: key.member,
    member_name: showing.member_name,
    role: showing.role,
    shown_at: showing.at,
    shown_in_revision: key.revision,
    shown: view_reply(showing.view),
    held: view_reply(held),
  })

  Page { items, next: page.last.map(key => write_cursor(key)) }
}

// No id has a tilde.
fn write_cursor(key: ShowingKey) -> Text {
  "{key.last_day}~{key.line}~{key.party}~{key.member}~{key.revision}"
}

// Anything that isn't a cursor asks for the first page.
fn read_cursor(text: Str) -> ShowingKey? {
  [day, line, party, member, revision] = text.split('~').list() else return none
  ShowingKey {
    last_day: try Day.of(try day.to_int()),
    line,
    party,
    member,
    revision: try revision.to_int(),
  }
}

fn view_reply(view: View?) -> ViewReply {
  ViewReply {
    owned: replies.of_portion(view?.owned),
    administered: replies.of_portion(view?.administered),
  }
}

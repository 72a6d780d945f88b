// Refuses a query name that a route doesn't take. The server would ignore it, and so save a change
// that was meant as a preview.
import error
import url
import server/http

// The fields of each handler's `http.Query` records. A route that isn't here takes no name.
fn names_taken(route: Str) -> List<Text> {
  match route {
    "PUT /deals/:deal" | "POST /deals/:deal/void" => ["preview"]
    "GET /songs/:song/holders" => ["territory", "day"]
    "GET /songs/:song/exposures" => ["revision", "from", "limit"]
    "GET /accountants/:member/appointments" | "GET /deals" | "GET /deals/:deal/exposures"
      | "GET /me/parties" | "GET /parties" | "GET /parties/:party/people" | "GET /songs"
      | "GET /songs/:song/lines" | "POST /parties/:party/statement" => ["from", "limit"]
    else => []
  }
}

// The usual order of a request's checks, with that one after the caller's. Every request but a
// health check comes through here.
pub data Checked {}

pub Checked is http.Order<Text> {
  fn answer(self, edit arrived: http.Arrived<Text>, steps: http.OrderSteps<Text>) -> http.Response {
    arrived.require_path()
    route = arrived.require_route()
    arrived.require_caller()
    method = if route.method == "HEAD" { "GET" } else { route.method }
    check_names("{method} {arrived.pattern(route)}", arrived.request().target())
    arrived.run(steps, route)
  }
}

fn check_names(route: Str, target: Str) {
  query = target.cut('?').1 else return
  taken = names_taken(route)
  for param in url.parse_query(query) {
    if not taken.has(param.name) {
      fail error.with_field(
        error.bad_request("isn't a query name that this route takes"),
        param.name,
      )
    }
  }
}

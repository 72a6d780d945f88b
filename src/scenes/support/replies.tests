// Short ways to read replies, mostly as text that a scene can compare at a glance.
import json
import server/scenarios { Reply }
import /src/written_transfers { WrittenTransfer }
import ./people { Person }
import ./requests { statement }

// The status, with the code of any refusal.
pub fn outcome(reply: Reply) -> Text {
  if reply.status() < 400 {
    "{reply.status()}"
  } else {
    "{reply.status()} {reply.text_at("error")}"
  }
}

// The field that a 400 names.
pub fn bad_field(reply: Reply) -> Text {
  expect reply.status() == 400
  reply.text_at("field")
}

// A 409's code, and any song that it names.
pub fn conflict_in(reply: Reply) -> Text {
  expect reply.status() == 409
  body = json.parse(reply.body)
  body.at("error").text() + (body.at("song").opt_text().map(song => " {song}") else "")
}

// The given field of each item in a list, as in "feb jan".
pub fn each_item(reply: Reply, field: Str, list: Str = "items") -> Text {
  List.filled_by(reply.int_at("{list}.size"), at => reply.text_at("{list}.{at}.{field}")).join(" ")
}

// The first page of a list, and all that follow it.
pub fn all_pages(first: Str, fetch: fn(Str) -> Reply) -> List<Text> {
  var pages: List<Text> = [first]
  while json.parse(pages[pages.size - 1]).at("next").opt_text() is some(cursor) {
    pages.push(fetch(cursor).body)
  }

  pages
}

// For totals, each entry's currency, lines, owned amount and administered amount.
pub fn entries(reply: Reply) -> List<Text> {
  json.parse(reply.body).at("totals").items().map(entry => {
    amounts = ["owned", "administered"].map(kind => entry.at(kind).text())
    "{entry.at("currency").text()} {entry.at("lines").int()} {amounts.join(" ")}"
  })
}

// The amounts that a party's owner sees as owned, in order of line.
pub fn amounts(owner: Person, party: Str) -> Text {
  page = statement(owner, party)
  List.filled_by(page.int_at("items.size"), at => page.json_at("items.{at}.owned.amount")).join(" ")
}

// Each new transfer's song, revision, number, share, territories and any administrator.
pub fn changes_in(reply: Reply) -> List<Text> {
  var found = List<Text>()
  for change in json.parse(reply.body).at("changes").items() {
    start = "{change.at("song").text()} {change.at("revision").int()}"
    for item in change.at("transfers").items() {
      moved = item.at("transfer").decode<WrittenTransfer>()
      found.push(
        "{start} {item.at("number").int()} {moved.share} {json.encode(moved.territories)}"
          + (moved.administrator.map(party => " {party}") else "")
      )
    }
  }

  found
}

// What reading the deal gives, from the reply to a change that had no deals to check.
pub fn as_read(reply: Reply) -> Text {
  (reply.body.strip_suffix(`,"deals_to_check":[]}`) else panic("it has no deals to check")) + "}"
}

// The ids in a reply's `deals_to_check`, as in "d e".
pub fn to_check(reply: Reply, status: Int = 201) -> Text {
  expect reply.status() == status
  json.decode<List<Text>>(reply.json_at("deals_to_check")).join(" ")
}

// Short ways to write the requests that scenes send.
import json
import server/scenarios { Reply, TestClient }
import /src/days
import /src/samples
import ./people { Person }

pub const only_us = `{"only":["US"]}`
pub const only_gb = `{"only":["GB"]}`

// Takes words such as "sale ann bo 1/2 2026-02-01", with "-" for a claim's giver.
pub fn transfer(words: Str, territories: Str = `"world"`) -> Text {
  [kind, from, to, share, effective] = words.words().list() else panic("a transfer has five words")
  giver = if from == "-" { "null" } else { json.quote(from) }
  """
    \{"kind":"{kind}","from":{giver},"to":"{to}","share":"{share}",
    "effective":"{effective}","territories":{territories}}
    """
}

// Makes a sale one of a share that's on loan.
pub fn on_loan(sale: Str, administrator: Str) -> Text {
  "\{\"administrator\":\"{administrator}\",{sale[1..]}"
}

pub fn revise(clerk: TestClient, voided: [Int], transfers: [Text], song: Str = "blue") -> Reply {
  clerk.post(
    "/songs/{song}/transfers",
    "\{\"void\":{json.encode(voided)},\"record\":[{transfers.join(",")}]}",
  )
}

pub fn record(clerk: TestClient, words: Str, territories: Str = `"world"`) -> Reply {
  revise(clerk, [], [transfer(words, territories)])
}

// Takes words such as those of `the_sale`. `more` has any other fields, each after a comma.
pub fn terms(words: Str, territories: Str = `"world"`, more: Str = "") -> Text {
  [kind, from, to, part, effective] = words.words().list() else panic("terms have five words")
  "\{\"kind\":\"{kind}\",\"from\":\"{from}\",\"to\":\"{to}\",\"part\":\"{part}\","
    + "\"territories\":{territories},\"effective\":\"{effective}\"{more}}"
}

pub fn void_deal(clerk: TestClient, id: Str, body: Str = `{}`) -> Reply {
  clerk.post("/deals/{id}/void", body)
}

pub const in_january = "2026-01-01 2026-01-31"
pub const in_february = "2026-02-01 2026-02-28"
pub const january = "jan US 2026-01-01 2026-01-31 310"
pub const february = "feb US 2026-02-01 2026-02-28 280"

// Takes words such as "jan US 2026-01-01 2026-01-31 310".
pub fn line(words: Str, song: Str = "blue", currency: Str = "USD") -> Text {
  [id, territory, first, last, amount] = words.words().list() else panic("a line has five words")
  """
    \{"id":"{id}","song":"{song}","territory":"{territory}","first_day":"{first}",
    "last_day":"{last}","amount":{amount},"currency":"{currency}"}
    """
}

pub fn load(clerk: TestClient, lines: [Text]) -> Reply {
  clerk.post("/lines", "\{\"lines\":[{lines.join(",")}]}")
}

// A filter or a scope, from one day of 2026 to another.
pub fn dates(first: Str, last: Str) -> Text {
  json.object().put("first_day", "2026-{first}").put("last_day", "2026-{last}").finish()
}

// Days are counted from 1 January 2026.
pub fn date_at(day: Int) -> Text { "{days.date_of(samples.day_of("2026-01-01") + day)}" }

pub fn statement(person: Person, party: Str, filter: Str = `{}`, query: Str = "") -> Reply {
  person.client.post("/parties/{party}/statement{query}", filter)
}

pub fn totals(person: Person, party: Str, filter: Str = `{}`) -> Reply {
  person.client.post("/parties/{party}/totals", filter)
}

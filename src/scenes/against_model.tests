// A trial makes random requests of the server and of the model in src/model.tests, and compares
// their answers.
import json
import random
import server/scenarios { Reply, TestClient, wait }
import /src/main { with_server }
import /src/model {
  Catalog, Contract, Delegate, Earnings, Model, Move, Piece, Reader, Scope, Seen, Shortage,
}
import ./support/books { open_books }
import ./support/people { Person, auditor_for, manager_for, owner_of, sign_up }
import ./support/replies { all_pages, changes_in, conflict_in, entries, to_check }
import ./support/requests {
  line, load, on_loan, revise, statement, terms, totals, transfer, void_deal,
}

// The model, and the people who use the server.
data Trial { catalog: Catalog = Catalog {}, clerk: TestClient, people: Map<Text, Person> }

fn Trial.person(self, name: Str) -> Person { @people.get(name) else panic("they signed up") }

fn start_trial() -> Trial {
  clerk = open_books(model.songs)
  people = Map.of(
    model.members,
    name => (name, if name == "max" { sign_up(name) } else { owner_of(clerk, name) }),
  )
  var trial = Trial { clerk, people }, batch = List<Text>()
  for song in model.songs {
    for country in model.countries {
      for (first, last) in [(1, 2), (1, 6), (3, 3), (4, 6)] {
        id = "{country}{first}{last}-{song}"
        trial.catalog.lines.push(Earnings { id, song, country, first, last })
        words = "{id} {country} 2026-01-0{first} 2026-01-0{last} {12 * (last - first + 1)}"
        batch.push(line(words, song, model.currency_of(country)))
      }
    }
  }

  expect load(trial.clerk, batch).status() == 200
  trial
}

const regions: List<(Text, List<Text>)> = [
  (`"world"`, ["US", "FR", "JP"]),
  (`{"only":["US"]}`, ["US"]),
  (`{"only":["US","FR"]}`, ["US", "FR"]),
  (`{"except":["US"]}`, ["FR", "JP"]),
]

// A transfer that's often possible, since its giver has a piece somewhere on its day, and its JSON.
fn draw_transfer(edit rng: random.Rng, books: Model) -> (Move, Text) {
  (day, pieces) = (1 + rng.below(model.last_day), 1 + rng.below(4))
  from = books.pieces(model.countries[rng.below(3)], day)[rng.below(12)]
  others = model.parties.filter(party => party != from.owner)
  other = others[rng.below(others.size)]
  (words, to) = if from.owner == "" {
    ("claim - {other}", Piece { owner: other })
  } else if from.administrator != "" and rng.below(3) == 0 {
    ("return {from.administrator} {from.owner}", Piece { owner: from.owner })
  } else if from.administrator != "" and other != from.administrator {
    ("sale {from.owner} {other}", Piece { ..from, owner: other })
  } else if from.administrator == "" and rng.below(2) == 0 {
    ("loan {from.owner} {other}", Piece { owner: from.owner, administrator: other })
  } else {
    ("sale {from.owner} {other}", Piece { owner: other })
  }

  (region, countries) = regions[rng.below(regions.size)]
  var text = transfer("{words} {pieces}/12 2026-01-0{day}", region)
  if words.starts_with("sale") and from.administrator != "" {
    text = on_loan(text, from.administrator)
  }

  (Move { from, to, pieces, countries, day }, text)
}

fn draw_scope(edit rng: random.Rng) -> (Scope, Text) {
  scopes: List<(Scope, Text)> = [
    (Scope { songs: ["green"] }, `{"songs":["green"]}`),
    (Scope { countries: ["FR", "JP"] }, `{"territories":{"except":["US"]}}`),
    (Scope { first: 3 }, `{"first_day":"2026-01-03"}`),
    (
      Scope { songs: ["blue"], countries: ["US"], last: 3 },
      `{"songs":["blue"],"territories":{"only":["US"]},"last_day":"2026-01-03"}`,
    ),
  ]

  if rng.below(2) == 0 { (Scope {}, `{}`) } else { scopes[rng.below(scopes.size)] }
}

fn draw_reader(edit rng: random.Rng) -> Reader {
  Reader { member: model.members[rng.below(4)], party: model.parties[rng.below(3)] }
}

fn twelfths(fraction: Str) -> Int {
  [top, bottom] = fraction.split('/').map(part => part.to_int() else panic("not a number"))
    else panic("not a fraction")
  expect 12 * top % bottom == 0
  12 * top / bottom
}

fn day_in(node: json.Node) -> Int {
  node.text().trim_prefix("2026-01-0").to_int() else panic("not a day")
}

// The pieces on each of a line's days. It earns 12 a day, so the amount is their count.
fn daily_pieces(portion: json.Node, first: Int, last: Int) -> List<Int> {
  var daily = List.filled(last - first + 1, 0)
  amount = portion.at("amount").opt_float() else return daily
  for span in portion.at("shares").items() {
    for day in day_in(span.at("first_day"))..=day_in(span.at("last_day")) {
      daily[day - first] += twelfths(span.at("share").text())
    }
  }

  expect amount == F64(daily.sum())
  daily
}

fn seen_in(view: json.Node, first: Int, last: Int) -> Seen {
  owned = daily_pieces(view.at("owned"), first, last)
  administered = daily_pieces(view.at("administered"), first, last)
  List.filled_by(owned.size, at => (owned[at], administered[at]))
}

fn expect_overdraft(reply: Reply, refused: Model) {
  expect reply.text_at("error") == "overdrawn"
  territory = reply.text_at("territory")
  shortage = refused.shortage(if model.countries.has(territory) { territory } else { "JP" })
  expect shortage is some(Shortage { move, held })
    and twelfths(reply.text_at("held")) == held
    and twelfths(reply.text_at("transfer.share")) == move.pieces
    and reply.text_at("transfer.effective") == "2026-01-0{move.day}"
}

// `path` ends with ? or &.
fn exposure_list(clerk: TestClient, path: Str, first: Str) -> List<Text> {
  var found = List<Text>()
  for page in all_pages(first, cursor => clerk.get("{path}limit=3&from={cursor}")) {
    for item in json.parse(page).at("items").items() {
      found.push(["member_name", "party", "line"].map(name => item.at(name).text()).join(":"))
    }
  }

  found.sorted()
}

// Voids up to two transfers and records up to three, in one revision. Each transfer may rest on the
// last.
fn expect_revision(
  edit rng: random.Rng,
  edit books: Model,
  in_force: Map<Text, Contract>,
  clerk: TestClient,
  song: Str,
) {
  var voided = List<Int>(), moves = List<Move>(), transfers = List<Text>()
  if books.moves.size > 0 and rng.below(3) == 0 {
    for _ in 0..1 + rng.below(2) { voided.push(books.moves[rng.below(books.moves.size)].0) }
  }

  for _ in 0..max(rng.below(4), 1 - voided.size) {
    so_far = books.revised(voided, moves)
    (move, text) = draw_transfer(edit rng, if so_far.is_possible() { so_far } else { books })
    moves.push(move)
    transfers.push(text)
  }

  reply = revise(clerk, voided, transfers, song)
  revised = books.revised(voided, moves)
  if not revised.is_possible() { return expect_overdraft(reply, revised) }

  expect reply.json_at("numbers")
    == json.encode(List.filled_by(moves.size, at => books.recorded + 1 + at))
  touched = (books.numbered(voided) + moves).map(move => (Text(song), move))
  expect to_check(reply) == model.deals_to_check(in_force, touched)
  path = "/songs/{song}/exposures?revision={reply.int_at("revision")}&"
  expect exposure_list(clerk, path, reply.json_at("exposures")) == revised.exposures(since: books)
  books = revised
}

// Appoints or removes a delegate, lets time pass, or removes an owner and appoints them again.
fn Trial.change_access(edit self, edit rng: random.Rng) {
  reader = draw_reader(edit rng)
  (owner, id, path) =
    (@person(reader.party).client, @person(reader.member).id, "/parties/{reader.party}")
  if reader.member == reader.party {
    if rng.below(2) == 0 { return wait(40m) }
    expect @clerk.delete("{path}/people/{id}").status() == 204
    expect @clerk.put("{path}/owners/{id}", "").status() == 204
    @catalog.delegates.retain((delegate, _) => delegate.party != reader.party)
  } else if rng.below(4) == 0 {
    was_delegate = @catalog.delegates.swap_remove(reader) is not none
    expect owner.delete("{path}/people/{id}").status() == if was_delegate { 204 } else { 404 }
  } else {
    (scope, text) = draw_scope(edit rng)
    expires = if rng.below(2) == 0 { some(Clock.now() + 1h) } else { none }
    body = if expires is none { manager_for(text) } else { auditor_for(1h, text) }
    expect owner.put("{path}/delegates/{id}", body).status() == 204
    @catalog.delegates[reader] = Delegate { scope, expires }
  }
}

// Returns what the model shows, and the server's pages.
fn Trial.expect_statement(
  edit self,
  reader: Reader,
  filter: (Scope, Text),
  limit: Int,
) -> (List<(Text, Seen)>, List<Text>) {
  (person, query) = (@person(reader.member), "?limit={limit}")
  reply = statement(person, reader.party, filter.1, query)
  expected = @catalog.statement(reader, filter.0, Clock.now()) else {
    expect reply.status() == 404
    return ([], [reply.body])
  }

  pages = all_pages(
    reply.body,
    cursor => statement(person, reader.party, filter.1, "{query}&from={cursor}"),
  )
  var shown = List<(Text, Seen)>()
  for page in pages {
    for item in json.parse(page).at("items").items() {
      (first, last) = (day_in(item.at("first_day")), day_in(item.at("last_day")))
      shown.push((item.at("line").text(), seen_in(item, first, last)))
    }
  }

  expect shown == expected and pages.size == max(shown.size.ceil_div(limit), 1)
  (expected, pages)
}

fn Trial.expect_totals(edit self, reader: Reader, filter: (Scope, Text)) {
  reply = totals(@person(reader.member), reader.party, filter.1)
  expected = @catalog.totals(reader, filter.0, Clock.now()) else {
    expect reply.status() == 404
    return
  }

  expect entries(reply) == expected.map(((currency, lines, owned, administered)) => {
    "{currency} {lines} {owned}.000000 {administered}.000000"
  })
}

fn Trial.expect_books(self, song: Str, books: Model) {
  path = "/songs/{song}/exposures?"
  expect exposure_list(@clerk, path, @clerk.get("{path}limit=3").body) == books.exposures()
  for earned in @catalog.lines.filter(earned => earned.song == song) {
    Earnings { id, country, first, last, .. } = earned
    split = json.parse(@clerk.get("/lines/{id}").body)
    parts =
      split.at("parties").items().map(part => (part.at("party").text(), seen_in(part, first, last)))
    expected = model.parties.map(party => (party, books.portion(party, earned)))
    expect parts.sorted() == expected.filter(((_, seen)) => seen.any(day => day != (0, 0)))
    expect daily_pieces(split.at("unclaimed"), first, last) == List.filled_by(
      last - first + 1,
      at => books.pieces(country, first + at).count(piece => piece.owner == ""),
    )
  }
}

test "the server agrees with a plain model" (seed: u64) with scenarios {
  set_time_limit(5m)
  with_server(() => {
    var rng = random.new(seed), trial = start_trial()
    for _ in 0..45 {
      trial.change_access(edit rng)
      trial.expect_totals(draw_reader(edit rng), draw_scope(edit rng))
      (reader, filter, limit) = (draw_reader(edit rng), draw_scope(edit rng), 2 + rng.below(8))
      (was_held, was_sent) = trial.expect_statement(reader, filter, limit)

      song = model.songs[min(rng.below(3), 1)]
      edit books = trial.catalog.songs.get(song) else panic("it's in the catalog")
      expect_revision(edit rng, edit books, trial.catalog.deals, trial.clerk, song)

      // A reader whose own portions are as they were is sent the very same bytes.
      (held, sent) = trial.expect_statement(reader, filter, limit)
      if held == was_held { expect sent == was_sent }
    }

    for song, books in trial.catalog.songs { trial.expect_books(song, books) }
  })
}

// A song that a deal changed, with the numbers of the transfers that it recorded there.
data Changed { song: Text, numbers: List<Int> }

// The way that the service has to write some of the model's countries.
fn region_of(countries: [Text]) -> Text {
  if countries.size == model.countries.size { return `"world"` }
  if not countries.has("JP") {
    return json.object().put("only", countries.sorted()).finish()
  }

  json.object()
    .put("except", model.countries.filter(code => not countries.has(code)).sorted())
    .finish()
}

// Draws a deal and sends it. Returns its changes, or none if it's refused.
fn Trial.expect_deal(edit self, edit rng: random.Rng, id: Str) -> List<Changed>? {
  (giver, (region, countries)) = (rng.below(3), regions[rng.below(regions.size)])
  lists: List<List<Text>> = [["green", "blue"], ["green", "blue"], ["green"], ["blue"]]
  listed = lists.get(rng.below(8))
  contract = Contract {
    kind: ["sale", "loan", "return"][rng.below(3)],
    from: model.parties[giver],
    to: model.parties[(giver + 1 + rng.below(2)) % 3],
    divisor: 1 + rng.below(2),
    songs: listed else model.songs,
    countries,
    day: 1 + rng.below(model.last_day),
  }

  var songs = copy @catalog.songs, changes = List<Changed>(), fault: Text? = none
  var expected = List<Text>(), touched = List<(Text, Move)>()
  for song, edit books in songs {
    if not contract.songs.has(song) { continue }

    // The service's pieces are finer than the model's, so this deal isn't sent.
    moves = try books.moves_for(contract)
    if moves.is_empty() {
      if listed is not none { fault = fault else "nothing_held {song}" }
      continue
    }

    numbers = List.filled_by(moves.size, at => books.recorded + 1 + at)
    revision = @clerk.get("/songs/{song}/history").int_at("revisions.size") + 1
    for at, move in moves {
      (divisor, agent) = (move.pieces.gcd(12), move.from.administrator)
      expected.push(
        "{song} {revision} {numbers[at]} {move.pieces / divisor}/{12 / divisor} "
          + region_of(move.countries)
          + if contract.kind == "sale" and agent != "" { " {agent}" } else { "" }
      )
    }

    touched += moves.map(move => (song, move))
    books = books.revised([], moves)
    if not books.is_possible() { fault = fault else "overdrawn {song}" }
    changes.push(Changed { song, numbers })
  }

  Contract { kind, from, to, divisor, day, .. } = contract
  more = listed.map(ids => ",\"songs\":{json.encode(ids)}") else ""
  body = terms("{kind} {from} {to} 1/{divisor} 2026-01-0{day}", region, more)
  preview = @clerk.put("/deals/{id}?preview=true", body)
  reply = @clerk.put("/deals/{id}", body)
  expect reply.body == preview.body
  if fault is not none or changes.is_empty() {
    expect conflict_in(reply) == (fault else "nothing_held")
    return none
  }

  expect changes_in(reply) == expected
  expect to_check(reply) == model.deals_to_check(@catalog.deals, touched)
  @catalog.deals[id] = contract
  @catalog.songs = songs
  changes
}

fn Trial.expect_voiding(edit self, id: Str, changes: [Changed]) {
  reply = void_deal(@clerk, id)
  var songs = copy @catalog.songs, touched = List<(Text, Move)>()
  for change in changes {
    edit books = songs.get(change.song) else panic("it's in the catalog")
    voided = change.numbers.filter(number => books.moves.any(move => move.0 == number))
    if voided.is_empty() { continue }
    touched += books.numbered(voided).map(move => (change.song, move))
    books = books.revised(voided, [])
    if not books.is_possible() {
      expect conflict_in(reply) == "overdrawn {change.song}"
      return
    }
  }

  if touched.is_empty() {
    expect conflict_in(reply) == "not_in_force"
  } else {
    _ = @catalog.deals.swap_remove(id)
    expect to_check(reply, 200) == model.deals_to_check(@catalog.deals, touched)
  }

  @catalog.songs = songs
}

test "deals, voidings and corrections by hand agree with the model" (seed: u64) with scenarios {
  set_time_limit(5m)
  with_server(() => {
    var rng = random.new(seed), trial = start_trial(), recorded = List<(Text, List<Changed>)>()
    for step in 0..40 {
      song = model.songs[rng.below(2)]
      edit books = trial.catalog.songs.get(song) else panic("it's in the catalog")
      expect_revision(edit rng, edit books, trial.catalog.deals, trial.clerk, song)
      _ = trial.expect_statement(draw_reader(edit rng), (Scope {}, `{}`), 50)

      if trial.expect_deal(edit rng, "d{step}") is some(changes) {
        recorded.push(("d{step}", changes))
      }

      if rng.below(3) == 0 and rng.choice(recorded) is some((id, changes)) {
        trial.expect_voiding(id, changes)
      }
    }

    for song, books in trial.catalog.songs { trial.expect_books(song, books) }
  })
}

// A slow, plain model of the books, written from the spec and NOTES.md. It calls none of the
// service's code. A song is twelve pieces in each territory, and history is replayed day by day,
// handing pieces over one at a time.

pub const parties: List<Text> = ["ann", "bo", "cy"]

// Each party is owned by the member who has its name. Any other member may be its delegate.
pub const members: List<Text> = ["ann", "bo", "cy", "max"]

pub const songs: List<Text> = ["blue", "green"]

// No request names JP, so it stands for the rest of the world.
pub const countries: List<Text> = ["US", "FR", "JP"]

// The days are these first ones of January 2026.
pub const last_day = 6

// "" is nobody.
pub data Piece { owner: Text = "", administrator: Text = "" }

pub data Move { from: Piece, to: Piece, pieces: Int, countries: List<Text>, day: Int }

pub data Earnings { id: Text, song: Text, country: Text, first: Int, last: Int }

pub fn currency_of(country: Str) -> Text {
  if country == "FR" { "EUR" } else { "USD" }
}

// The pieces that a party owned and administered on each of a line's days.
pub type Seen = List<(Int, Int)>

pub data Reader { member: Text, party: Text }

// One song.
pub data Model {
  moves: List<(Int, Move)> = [],
  recorded: Int = 0,
  shown: List<(Reader, Earnings, Seen)> = [],
}

// A move whose giver had only `held` pieces.
pub data Shortage { move: Move, held: Int }

fn pieces_on(moves: [(Int, Move)], country: Str, day: Int) -> List<Piece> {
  var pieces = List.filled(12, Piece {})
  for today in 1..=day {
    for (_, move) in moves {
      if move.day != today or not move.countries.any(named => named == country) { continue }
      for held in 0..move.pieces {
        at = pieces.find(move.from) else fail Shortage { move, held }
        pieces[at] = move.to
      }
    }
  }

  pieces
}

pub fn Model.pieces(self, country: Str, day: Int) -> List<Piece> {
  pieces_on(@moves, country, day) catch _ { panic("only possible histories are kept") }
}

// The first move in the country that couldn't be made.
pub fn Model.shortage(self, country: Str) -> Shortage? {
  _ = pieces_on(@moves, country, last_day) catch shortage { return shortage }
  none
}

pub fn Model.is_possible(self) -> Bool { countries.all(country => @shortage(country) is none) }

// The model with some moves voided by their numbers, and others added. It may be impossible.
pub fn Model.revised(self, voided: [Int], added: [Move]) -> Model {
  in_place = @placed(voided, added, at => voided.get(at) else voided.last())
  first = @moves.first_where(((number, _)) => voided.has(number))?.0
  tries = [in_place, @placed(voided, added, _ => first), @placed(voided, added, _ => none)]
  tries.first_where(model => model.is_possible()) else in_place
}

// `replaced` gives the number of the move whose place a new one takes, or none if it goes last.
fn Model.placed(self, voided: [Int], added: [Move], replaced: fn(Int) -> Int?) -> Model {
  new = List.filled_by(added.size, at => (replaced(at), (@recorded + 1 + at, added[at])))
  var moves = List<(Int, Move)>()
  for (number, move) in @moves {
    moves += new.filter(((place, _)) => place == number).map(((_, numbered)) => numbered)
    if not voided.has(number) { moves.push((number, move)) }
  }

  moves += new.filter(((place, _)) => place is none).map(((_, numbered)) => numbered)
  Model { ..self, moves, recorded: @recorded + added.size }
}

// A deal, which moves one piece in every `divisor`.
pub data Contract {
  kind: Text,
  from: Text,
  to: Text,
  divisor: Int,
  songs: List<Text>,
  countries: List<Text>,
  day: Int,
}

// The ids of the deals that these moves, each in a song, may have made wrong.
pub fn deals_to_check(deals: Map<Text, Contract>, moves: [(Text, Move)]) -> Text {
  ids = deals.filter_map((id, contract) => {
    is_touched = moves.any(((song, move)) => {
      named = [move.from.owner, move.from.administrator, move.to.owner, move.to.administrator]
      contract.songs.has(song)
        and move.countries.any(country => contract.countries.has(country))
        and move.day <= contract.day
        and named.has(contract.from)
    })

    if is_touched { some(id) } else { none }
  })

  ids.sorted().join(" ")
}

// The moves in force that have these numbers.
pub fn Model.numbered(self, numbers: [Int]) -> List<Move> {
  @moves.filter(((number, _)) => numbers.has(number)).map(((_, move)) => move)
}

fn Contract.receiver(self, piece: Piece) -> Piece? {
  if @kind == "sale" and piece.owner == @from {
    Piece {
      owner: @to,
      administrator: if piece.administrator == @to { "" } else { piece.administrator },
    }
  } else if @kind == "loan" and piece == Piece { owner: @from } {
    Piece { owner: @from, administrator: @to }
  } else if @kind == "return" and piece == Piece { owner: @to, administrator: @from } {
    Piece { owner: @to }
  } else {
    none
  }
}

// The moves that the contract makes in this song, or none if it would have to cut a piece.
pub fn Model.moves_for(self, contract: Contract) -> List<Move>? {
  var moves = List<Move>()
  for administrator in [""] + parties {
    for owner in parties {
      from = Piece { owner, administrator }
      to = contract.receiver(from) else continue
      for held in reverse 1..=12 {
        named = contract.countries.filter(country => {
          @pieces(country, contract.day).count(piece => piece == from) == held
        })

        if named.is_empty() { continue }
        if held % contract.divisor != 0 { return none }
        pieces = held / contract.divisor
        moves.push(Move { from, to, pieces, countries: named, day: contract.day })
      }
    }
  }

  moves
}

pub fn Model.portion(self, party: Str, line: Earnings) -> Seen {
  List.filled_by(line.last - line.first + 1, at => {
    pieces = @pieces(line.country, line.first + at)
    (
      pieces.count(piece => piece.owner == party),
      pieces.count(piece => piece.administrator == party),
    )
  })
}

// Returns none if there's nothing to show.
pub fn Model.show(edit self, reader: Reader, line: Earnings) -> Seen? {
  seen = @portion(reader.party, line)
  if seen.all(day => day == (0, 0)) { return none }
  @shown.push_unique((reader, line, seen))
  seen
}

// How many pieces too many each showing had on each of its days.
fn Model.excesses(self) -> List<List<Int>> {
  @shown.map(((reader, line, seen)) => {
    held = @portion(reader.party, line)
    List.filled_by(seen.size, at => {
      not_owned = max(seen[at].0 - held[at].0, 0)
      not_held = max(seen[at].0 + seen[at].1 - held[at].0 - held[at].1, 0)
      max(not_owned, not_held)
    })
  })
}

// The showings that are wrong, each as its reader and line. With `since`, only those that are more
// wrong on some day than they were then.
pub fn Model.exposures(self, since: Model? = none) -> List<Text> {
  earlier = since.map(model => model.excesses())
  var found = List<Text>()
  for index, excesses in @excesses() {
    (reader, line, _) = @shown[index]
    for at, excess in excesses {
      if excess > (earlier.map(all => all[index][at]) else 0) {
        found.push("{reader.member}:{reader.party}:{line.id}")
        break
      }
    }
  }

  found.sorted()
}

pub data Scope {
  songs: List<Text> = songs,
  countries: List<Text> = countries,
  first: Int = 1,
  last: Int = last_day,
}

// What it takes as a filter.
fn Scope.has_end_of(self, line: Earnings) -> Bool {
  @songs.has(line.song) and @countries.has(line.country) and @first <= line.last <= @last
}

// What it takes as a delegate's scope.
fn Scope.has_all_of(self, line: Earnings) -> Bool { @has_end_of(line) and @first <= line.first }

pub data Delegate { scope: Scope, expires: Moment? }

// `deals` are those that aren't voided.
pub data Catalog {
  songs: Map<Text, Model> = Map.of(songs, song => (song, Model {})),
  deals: Map<Text, Contract> = Map(),
  lines: List<Earnings> = [],
  delegates: Map<Reader, Delegate> = Map(),
}

// Each line's id, with what's shown of it. Returns none if the reader has no access.
pub fn Catalog.statement(
  edit self,
  reader: Reader,
  filter: Scope,
  now: Moment,
) -> List<(Text, Seen)>? {
  var scope = Scope {}
  if reader.member != reader.party {
    delegate = try @delegates.get(reader)
    if delegate.expires is some(end) and end <= now { return none }
    scope = delegate.scope
  }

  var shown = List<(Text, Seen)>()
  for line in @lines.sorted_by(line => (line.song[..], line.id[..])) {
    if not scope.has_all_of(line) or not filter.has_end_of(line) { continue }
    edit song = @songs.get(line.song) else panic("each line has a song")
    if song.show(reader, line) is some(seen) { shown.push((line.id, seen)) }
  }

  shown
}

// Each currency on the statement, with its number of lines, and the pieces that were owned and
// administered on all of their days. Those lines count as shown.
pub fn Catalog.totals(
  edit self,
  reader: Reader,
  filter: Scope,
  now: Moment,
) -> List<(Text, Int, Int, Int)>? {
  shown = try @statement(reader, filter, now)
  var totals = List<(Text, Int, Int, Int)>()
  for currency in ["EUR", "USD"] {
    ids = @lines.filter(line => currency_of(line.country) == currency).map(line => line.id)
    items = shown.filter(((id, _)) => ids.has(id))
    if items.is_empty() { continue }
    days = items.flat_map(((_, seen)) => seen)
    totals.push((currency, items.size, days.sum(day => day.0), days.sum(day => day.1)))
  }

  totals
}

// A slow, plain model of one song, written from the spec and NOTES.md. It calls none of the
// service's code. The song is twelve pieces in each territory, and history is replayed day by day,
// handing pieces over one at a time.

pub const parties: List<Text> = ["ann", "bo", "cy"]

// No deal names JP, so it stands for the rest of the world.
pub const countries: List<Text> = ["US", "FR", "JP"]

// The days are these first ones of January 2026.
pub const last_day = 6

// "" is nobody.
pub data Piece { owner: Text = "", administrator: Text = "" }

pub data Move { from: Piece, to: Piece, pieces: Int, countries: List<Text>, day: Int }

pub data Earnings { id: Text, country: Text, first: Int, last: Int }

// The pieces that a party owned and administered on each of a line's days.
pub type Seen = List<(Int, Int)>

pub data Model {
  moves: List<(Int, Move)> = [],
  recorded: Int = 0,
  shown: List<(Text, Earnings, Seen)> = [],
}

// A move whose giver had only `held` pieces.
pub data Shortage { move: Move, held: Int }

fn pieces_on(moves: [(Int, Move)], country: Str, day: Int) -> List<Piece> {
  var pieces = List.filled(12, Piece {})
  for today in 1..=day {
    for (_, move) in moves {
      if move.day != today or not move.countries.any(named => named == country) { continue }
      for held in 0..move.pieces {
        at = pieces.find(move.from) else fail Shortage { move, held }
        pieces[at] = move.to
      }
    }
  }

  pieces
}

pub fn Model.pieces(self, country: Str, day: Int) -> List<Piece> {
  pieces_on(@moves, country, day) catch _ { panic("only possible histories are kept") }
}

// The first move in the country that couldn't be made.
pub fn Model.shortage(self, country: Str) -> Shortage? {
  _ = pieces_on(@moves, country, last_day) catch shortage { return shortage }
  none
}

pub fn Model.is_possible(self) -> Bool { countries.all(country => @shortage(country) is none) }

// The model with some moves voided by their numbers, and others added. It may be impossible.
pub fn Model.revised(self, voided: [Int], added: [Move]) -> Model {
  place = @moves.find_where(((number, _)) => voided.has(number)) else @moves.size
  var moves = @moves.filter(((number, _)) => not voided.has(number))
  for at, move in added { moves.insert(place + at, (@recorded + 1 + at, move)) }
  Model { ..self, moves, recorded: @recorded + added.size }
}

pub fn Model.portion(self, party: Str, line: Earnings) -> Seen {
  List.filled_by(line.last - line.first + 1, at => {
    pieces = @pieces(line.country, line.first + at)
    (
      pieces.count(piece => piece.owner == party),
      pieces.count(piece => piece.administrator == party),
    )
  })
}

// Returns none if there's nothing to show.
pub fn Model.show(edit self, party: Str, line: Earnings) -> Seen? {
  seen = @portion(party, line)
  if seen.all(day => day == (0, 0)) { return none }
  @shown.push_unique((party, line, seen))
  seen
}

// How many pieces too many each showing had on each of its days.
fn Model.excesses(self) -> List<List<Int>> {
  @shown.map(((party, line, seen)) => {
    held = @portion(party, line)
    List.filled_by(seen.size, at => {
      not_owned = max(seen[at].0 - held[at].0, 0)
      not_held = max(seen[at].0 + seen[at].1 - held[at].0 - held[at].1, 0)
      max(not_owned, not_held)
    })
  })
}

// The showings that are wrong, each as its party and line. With `since`, only those that are more
// wrong on some day than they were then.
pub fn Model.exposures(self, since: Model? = none) -> List<Text> {
  earlier = since.map(model => model.excesses())
  var found = List<Text>()
  for index, excesses in @excesses() {
    (party, line, _) = @shown[index]
    for at, excess in excesses {
      if excess > (earlier.map(all => all[index][at]) else 0) {
        found.push("{party}:{line.id}")
        break
      }
    }
  }

  found.sorted()
}

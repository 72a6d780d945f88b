// A slow, plain model of one song, written from the spec and NOTES.md. It calls none of the
// service's code. The song is twelve pieces in each territory, and history is replayed day by day,
// handing pieces over one at a time.

pub const parties: List<Text> = ["ann", "bo", "cy"]

// No deal names JP, so it stands for the rest of the world.
pub const countries: List<Text> = ["US", "FR", "JP"]

// The days are these first ones of January 2026.
pub const last_day = 6

// "" is nobody.
pub data Piece { owner: Text = "", administrator: Text = "" }

pub data Move { from: Piece, to: Piece, pieces: Int, countries: List<Text>, day: Int }

pub data Earnings { id: Text, country: Text, first: Int, last: Int }

// The pieces that a party owned and administered on each of a line's days.
pub type Seen = List<(Int, Int)>

pub data Model {
  moves: List<(Int, Move)> = [],
  recorded: Int = 0,
  shown: List<(Text, Earnings, Seen)> = [],
}

// Returns none if someone had to hand over a piece that they didn't have.
fn pieces_on(moves: [(Int, Move)], country: Str, day: Int) -> List<Piece>? {
  var pieces = List.filled(12, Piece {})
  for today in 1..=day {
    for (_, move) in moves {
      if move.day != today or not move.countries.any(named => named == country) { continue }
      for _ in 0..move.pieces {
        at = try pieces.find(move.from)
        pieces[at] = move.to
      }
    }
  }

  pieces
}

pub fn Model.pieces(self, country: Str, day: Int) -> List<Piece> {
  pieces_on(@moves, country, day) else panic("only possible histories are kept")
}

// `voided` is a place in `moves`. Returns false, and changes nothing, if the result is impossible.
pub fn Model.revise(edit self, voided: Int?, added: Move?) -> Bool {
  var moves = copy @moves
  if voided is some(at) { _ = moves.remove(at) }
  if added is some(move) { moves.insert(voided else moves.size, (@recorded + 1, move)) }
  if countries.any(country => pieces_on(moves, country, last_day) is none) { return false }

  @moves = moves
  if added is not none { @recorded += 1 }
  true
}

pub fn Model.portion(self, party: Str, line: Earnings) -> Seen {
  List.filled_by(line.last - line.first + 1, at => {
    pieces = @pieces(line.country, line.first + at)
    (
      pieces.count(piece => piece.owner == party),
      pieces.count(piece => piece.administrator == party),
    )
  })
}

// Returns none if there's nothing to show.
pub fn Model.show(edit self, party: Str, line: Earnings) -> Seen? {
  seen = @portion(party, line)
  if seen.all(day => day == (0, 0)) { return none }
  @shown.push_unique((party, line, seen))
  seen
}

// How many pieces too many each showing had on each of its days.
fn Model.excesses(self) -> List<List<Int>> {
  @shown.map(((party, line, seen)) => {
    held = @portion(party, line)
    List.filled_by(seen.size, at => {
      not_owned = max(seen[at].0 - held[at].0, 0)
      not_held = max(seen[at].0 + seen[at].1 - held[at].0 - held[at].1, 0)
      max(not_owned, not_held)
    })
  })
}

// The showings that are wrong, each as its party and line. With `since`, only those that are more
// wrong on some day than they were then.
pub fn Model.exposures(self, since: Model? = none) -> List<Text> {
  earlier = since.map(model => model.excesses())
  var found = List<Text>()
  for index, excesses in @excesses() {
    (party, line, _) = @shown[index]
    for at, excess in excesses {
      if excess > (earlier.map(all => all[index][at]) else 0) {
        found.push("{party}:{line.id}")
        break
      }
    }
  }

  found.sorted()
}

import random
import ./ownership { Holder }
import ./samples { ann, bo, by_hand, move }

const cy = Holder.owner("cy")

fn History.after(self, voided: [Int], recorded: [Transfer]) -> History {
  @revised(voided, recorded, by_hand)
}

// Ann claims the song on day 10, and sells half of it to Bo on `day`.
fn sold_on(day: Day) -> History {
  History().after([], [move(:unclaimed, ann, "1/1", 10)]).after([], [move(ann, bo, "1/2", day)])
}

test "a backdated transfer goes into the chain by its day" {
  history = sold_on(30).after([], [move(ann, cy, "1/2", 20)])
  expect history.chain().map(transfer => transfer.to) == [ann, cy, bo]
  expect history.revision() == 3
}

test "nobody sells a share before they have it" { expect sold_on(9) fails :overdrawn(_, _, 0) }

test "a backdated sale can't take what a later one needs, unless that's voided too" {
  late = move(ann, cy, "3/4", 20)
  expect sold_on(30).after([], [late]) fails :overdrawn(Transfer { day: 30, .. }, _, _)
  expect sold_on(30).after([2], [late]).chain().size == 2
}

test "a transfer that another relies on can be replaced, but not just voided" {
  history = sold_on(each(10, 30))
  expect history.after([1], []) fails :overdrawn(_, _, 0)
  expect history.after([1], [move(:unclaimed, ann, "1/2", 10)]).chain().size == 2
}

test "only a transfer that's in force can be voided" {
  expect sold_on(30).after([3], []) fails :not_in_force(3)
  expect sold_on(30).after([2], []).after([2], []) fails :not_in_force(2)
}

test "a revision has to change something" { expect sold_on(30).after([], []) fails :no_change }

test "a song has a limited number of transfers in force" {
  claims = List.filled(max_in_force, move(:unclaimed, ann, "0.01%", 0))
  full = History().after([], claims)
  expect full.after([], claims[..1]) fails :too_many_in_force
  expect full.after([1, 2], claims[..2]).chain().size == max_in_force

  // A number that's listed twice, or was voided before, makes no more room.
  expect full.after([1, 1], claims[..2]) fails :too_many_in_force
  expect full.after([1], []).after([1], claims[..2]) fails :too_many_in_force
}

test "a revision extends the history, and nothing else does" {
  history = sold_on(30)
  corrected = history.after([2], [move(ann, cy, "1/2", 20)])
  expect history.extends(history) and corrected.extends(history)
  expect not history.extends(corrected) and not sold_on(31).extends(history)
}

test "a revision's entries are told apart by what it recorded, what's left and what it touched" {
  sales = [move(ann, cy, "1/4", 20), move(ann, cy, "1/4", 40)]
  history = sold_on(30).after([2], sales).after([3], [])
  expect history.recorded_by(3).map(entry => entry.number) == [3, 4]
  expect history.left_in_force(3) == [4]
  expect history.touched_by(3).map(entry => entry.number).sorted() == [2, 3, 4]
  expect history.recorded_by(4).is_empty() and history.first_day_changed(4) == 20
}

// Adds transfers that can be made, on so few days that many rest on another of the same day.
fn History.with_drawn(self, edit rng: random.Rng, count: Int) -> History {
  holders: List<Holder> = [:unclaimed, ann, bo, cy]
  var history = copy self
  for _ in 0..count {
    (from, to) = (holders[rng.below(4)], holders[1 + rng.below(3)])
    if from == to { continue }
    drawn = move(from, to, "{1 + rng.below(2)}/2", rng.below(2))
    history = history.after([], [drawn]) catch _ { continue }
  }

  history
}

test "transfers that are replaced in one revision each keep their place" (seed: u64) {
  var rng = random.new(seed)
  history = History().with_drawn(edit rng, 20)
  var replaced = history.entries.filter(_ => rng.below(2) == 0)
  rng.shuffle(edit replaced)
  if replaced.is_empty() { return }

  (numbers, transfers) =
    (replaced.map(entry => entry.number), replaced.map(entry => entry.transfer))
  expect history.after(numbers, transfers).chain() == history.chain()
}

test "what can be voided and then recorded can be done in one revision" (seed: u64) {
  var rng = random.new(seed)
  history = History().with_drawn(edit rng, 20)
  for entry in history.entries {
    voided = history.after([entry.number], []) catch _ { continue }
    added = voided.with_drawn(edit rng, 5).entries[history.entries.size..].map(new => new.transfer)
    expect history.after([entry.number], added).chain().size == voided.chain().size + added.size
  }
}

import ./ownership { Holder }
import ./samples { ann, bo, line_of, move, only_in }

const lent_to_bo = Holder.lent("ann", "bo")

// Ann's claim to the whole song, and then these.
fn chain_of(transfers: [Transfer]) -> List<Transfer> {
  [move(:unclaimed, ann, "1/1", 0)] + transfers
}

fn month() -> Line { line_of(1, 30, amount: 30) }

fn shown_to(party: Str, transfers: [Transfer]) -> View {
  portions.view(chain_of(transfers), party, month()) else panic("they have a portion")
}

fn is_exposed(party: Str, believed: [Transfer], actual: [Transfer]) -> Bool {
  is_overstated(shown_to(party, believed), chain_of(actual), party, month())
}

test "a sale exposes a line if it takes any share on any of its days" {
  expect is_exposed("ann", [], [move(ann, bo, "0.0001%", 30)])
  expect not is_exposed("ann", [], [move(ann, bo, "1/1", 31)])
  expect not is_exposed("ann", [], [move(ann, bo, "1/1", 1, only_in("CA"))])
  expect not is_exposed("bo", [move(ann, bo, "1/4", 10)], [move(ann, bo, "1/2", 5)])
}

test "a gain on some days doesn't hide a loss on others" {
  expect is_exposed("bo", [move(ann, bo, "1/10", 1)], [move(ann, bo, "1/1", 2)])
}

test "loans expose the administrator's lines, and never the owner's" {
  (loan, sale) = (move(ann, lent_to_bo, "1/2", 1), move(ann, bo, "1/2", 1))
  expect not is_exposed("ann", [], [loan])
  expect is_exposed("bo", [loan], [loan, move(lent_to_bo, ann, "1/2", 20)])
  expect is_exposed("bo", [sale], [loan]) and not is_exposed("bo", [loan], [sale])
}

test "only a revision that takes away more of what was shown makes it worse" {
  (sold, sold_more) = (chain_of([move(ann, bo, "1/4", 9)]), chain_of([move(ann, bo, "1/2", 9)]))
  shown = shown_to("ann", [])
  expect is_worsened(shown, sold, sold_more, "ann", month())
  expect not is_worsened(shown, sold_more, sold, "ann", month())
  expect not is_worsened(shown, sold, sold, "ann", month())
}

import ./ownership { Holder }
import ./samples { ann, bo, line_of, move, only_in }

test "a tenure touches just the lines of which the party has a view" {
  lent = Holder.lent("bo", "ann")
  chain = [
    move(:unclaimed, ann, "1/1", 1),
    move(ann, bo, "1/1", 3, only_in("US")),
    move(bo, lent, "1/1", 4, only_in("US")),
    move(lent, bo, "1/1", 4, only_in("US")),
    move(bo, lent, "1/1", 6, only_in("US")),
    move(lent, bo, "1/1", 7, only_in("US")),
  ]

  var tenure = Tenure(chain, each("ann", "bo", "cy"))
  for first in 0..9 {
    for last in first..9 {
      for code in ["US", "FR"] {
        line = line_of(first, last, code: code)
        expect tenure.touches(line) == (portions.view(chain, tenure.party, line) is not none)
      }
    }
  }
}

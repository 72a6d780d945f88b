import ./ownership { Holder }
import ./samples { country, only_in, share_of }
import ./territories { Region }

fn move(from: Holder, to: Holder, day: Day, region: Region = :world) -> Transfer {
  Transfer { from, to, share: share_of("1/1"), region, day }
}

test "a tenure touches just the lines of which the party has a view" {
  (ann, bo, lent) = (Holder.owner("ann"), Holder.owner("bo"), Holder.lent("bo", "ann"))
  chain = [
    move(:unclaimed, ann, 1),
    move(ann, bo, 3, only_in("US")),
    move(bo, lent, 4, only_in("US")),
    move(lent, bo, 4, only_in("US")),
    move(bo, lent, 6, only_in("US")),
    move(lent, bo, 7, only_in("US")),
  ]

  var tenure = Tenure(chain, each("ann", "bo", "cy"))
  for first in 0..9 {
    for last in first..9 {
      for territory in [country("US"), country("FR")] {
        line = Line { territory, period: Period { first, last }, amount: 1, currency: "USD" }
        expect tenure.touches(line) == (portions.view(chain, tenure.party, line) is not none)
      }
    }
  }
}

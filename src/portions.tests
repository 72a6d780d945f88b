import ./days { Day }
import ./lines { Amount }
import ./ownership { Holder }
import ./samples { country, only_in, share_of }
import ./territories { Region }

const ann = Holder.owner("ann")
const bo = Holder.owner("bo")

fn move(from: Holder, to: Holder, share: Str, day: Day, region: Region = :world) -> Transfer {
  Transfer { from, to, share: share_of(share), region, day }
}

fn line_of(amount: Amount, first: Day, last: Day) -> Line {
  Line { territory: country("US"), period: Period { first, last }, amount, currency: "USD" }
}

fn span_of(first: Day, last: Day, share: Str) -> Span {
  Span { period: Period { first, last }, share: share_of(share) }
}

test "a line that straddles a sale is split by the day" {
  chain = [move(:unclaimed, ann, "1/1", 0), move(ann, bo, "1/2", 11)]
  line = line_of(300, 1, 30)
  expect portion(chain, :owned_by("ann"), line)
    == Portion { spans: [span_of(1, 10, "1/1"), span_of(11, 30, "1/2")], amount: 200 }
  expect portion(chain, :owned_by("bo"), line)
    == Portion { spans: [span_of(11, 30, "1/2")], amount: 100 }
  expect view(chain, "bo", line_of(300, 1, 10)) is none
}

test "a sale elsewhere gives the buyer nothing" {
  chain = [move(:unclaimed, ann, "1/1", 0), move(ann, bo, "1/1", 0, only_in("CA"))]
  expect view(chain, "bo", line_of(300, 1, 30)) is none
}

test "an administrator sees the days of the loan, and the owner still sees them all" {
  lent = Holder.lent("ann", "agency")
  chain = [move(:unclaimed, ann, "1/2", 0), move(ann, lent, "1/4", 11), move(lent, ann, "1/4", 21)]
  line = line_of(120, 1, 30)
  expect view(chain, "ann", line)
    == View { owned: Portion { spans: [span_of(1, 30, "1/2")], amount: 60 }, administered: none }
  expect view(chain, "agency", line)
    == View { owned: none, administered: Portion { spans: [span_of(11, 20, "1/4")], amount: 10 } }
}

test "amounts round toward zero" {
  chain = [move(:unclaimed, ann, "2/3", 0)]
  expect portion(chain, :owned_by("ann"), line_of(1, 1, 30))?.amount == 0.666666
  expect portion(chain, :unclaimed, line_of(-1, 1, 30))?.amount == -0.333333
}

test "the largest and longest line is exact" {
  line = line_of(each(100_000_000_000, -100_000_000_000), 1, lines.max_days)
  expect portion([move(:unclaimed, ann, "1/1", 0)], :owned_by("ann"), line)?.amount == line.amount
}

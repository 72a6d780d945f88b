import ./days { Day }
import ./ownership { Holder }
import ./samples { ann, bo, line_of, move, only_in, share_of }

fn span_of(first: Day, last: Day, share: Str) -> Span {
  Span { period: Period { first, last }, share: share_of(share) }
}

test "a line that straddles a sale is split by the day" {
  chain = [move(:unclaimed, ann, "1/1", 0), move(ann, bo, "1/2", 11)]
  line = line_of(1, 30, amount: 300)
  expect portion(chain, :owned_by("ann"), line)
    == Portion { spans: [span_of(1, 10, "1/1"), span_of(11, 30, "1/2")], amount: 200 }
  expect portion(chain, :owned_by("bo"), line)
    == Portion { spans: [span_of(11, 30, "1/2")], amount: 100 }
  expect view(chain, "bo", line_of(1, 10, amount: 300)) is none
}

test "a sale elsewhere gives the buyer nothing" {
  chain = [move(:unclaimed, ann, "1/1", 0), move(ann, bo, "1/1", 0, only_in("CA"))]
  expect view(chain, "bo", line_of(1, 30, amount: 300)) is none
}

test "an administrator sees the days of the loan, and the owner still sees them all" {
  lent = Holder.lent("ann", "agency")
  chain = [move(:unclaimed, ann, "1/2", 0), move(ann, lent, "1/4", 11), move(lent, ann, "1/4", 21)]
  line = line_of(1, 30, amount: 120)
  expect view(chain, "ann", line)
    == View { owned: Portion { spans: [span_of(1, 30, "1/2")], amount: 60 }, administered: none }
  expect view(chain, "agency", line)
    == View { owned: none, administered: Portion { spans: [span_of(11, 20, "1/4")], amount: 10 } }
}

test "amounts round toward zero" {
  chain = [move(:unclaimed, ann, "2/3", 0)]
  expect portion(chain, :owned_by("ann"), line_of(1, 30, amount: 1))?.amount == 0.666666
  expect portion(chain, :unclaimed, line_of(1, 30, amount: -1))?.amount == -0.333333
}

test "the largest and longest line is exact" {
  line = line_of(1, lines.max_days, amount: each(100_000_000_000, -100_000_000_000))
  expect portion([move(:unclaimed, ann, "1/1", 0)], :owned_by("ann"), line)?.amount == line.amount
}

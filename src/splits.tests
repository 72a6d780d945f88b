import ./days { Period }
import ./lines { Amount }
import ./samples { country, share_of }

fn claim_of(party: Str) -> Transfer {
  Transfer { from: :unclaimed, to: :owner(party), share: share_of("1/3"), region: :world, day: 0 }
}

test "thirds of a line fall short of it by their rounding" {
  (amount, third): (Amount, Amount) = each((2, 0.666666), (-2, -0.666666), (0.000002, 0))
  period = Period { first: 1, last: 30 }
  line = Line { territory: country("US"), period, amount, currency: "USD" }
  Split { parts, unclaimed } = split([claim_of("ann"), claim_of("bo")], line)
  expect parts.map(part => part.party) == ["ann", "bo"]
  expect parts.all(part => part.view.owned?.amount == third) and unclaimed?.amount == third
}

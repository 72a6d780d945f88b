import ./lines { Amount }
import ./samples { claim_of, line_of }

test "thirds of a line fall short of it by their rounding" {
  (amount, third): (Amount, Amount) = each((2, 0.666666), (-2, -0.666666), (0.000002, 0))
  chain = [claim_of("ann", "1/3"), claim_of("bo", "1/3")]
  Split { parts, unclaimed } = split(chain, line_of(1, 30, amount))
  expect parts.map(part => part.party) == ["ann", "bo"]
  expect parts.all(part => part.view.owned?.amount == third) and unclaimed?.amount == third
}

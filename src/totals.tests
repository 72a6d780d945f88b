import ./days { Period }
import ./portions { View }
import ./samples { country }

test "a sum is written as a statement's amount is" (amount: Money) {
  expect "{Sum { units: amount.units }}" == "{amount}"
}

expect "{Sum {}}" == "0.000000"
expect "{Sum { units: -1 }}" == "-0.000001"
expect "{Sum { units: -123_456_789_012_345_678_901_000_050 }}" == "-123456789012345678901.000050"

fn item(currency: Str, owned: Money?, administered: Money? = none) -> Item {
  Item {
    song: "blue",
    title: "Blue",
    line: "jan",
    territory: country("US"),
    period: Period { first: 0, last: 0 },
    currency,
    view: View {
      owned: owned.map(amount => Portion { spans: [], amount }),
      administered: administered.map(amount => Portion { spans: [], amount }),
    },
  }
}

fn add_up(items: [Item]) -> List<Text> {
  var totals = Totals()
  for item in items { totals.add(item) }
  totals.list().map(total => "{total.currency} {total.lines} {total.owned} {total.administered}")
}

expect add_up([]).is_empty()

test "currencies are kept apart and in order, and so are the two kinds of amount" {
  items = [item("USD", 1.5, 2), item("EUR", 8), item("USD", none, -2.25), item("EUR", -8)]
  expect add_up(items) == ["EUR 2 0.000000 0.000000", "USD 2 1.500000 -0.250000"]
}

test "a sum is exact beyond 64 bits" {
  items = List.filled(1_000, item("JPY", 99_999_999_999.999999, -100_000_000_000))
  expect add_up(items) == ["JPY 1000 99999999999999.999000 -100000000000000.000000"]
}

// What a statement's items come to, in each currency.
import ./lines { Money }
import ./portions { Portion }
import ./statements { Item }

// An amount in Money's units. A hundred of the largest lines would overflow a Money itself.
pub data Sum { units: i128 = 0 }

// It's written as a Money is.
pub Sum is Shown {
  fn text(self) -> Text {
    (size, one) = (@units.abs(), Money(1).units)
    sign = if @units < 0 { "-" } else { "" }
    "{sign}{size / one}.{Int(size % one).zero_pad(Money.places)}"
  }
}

pub data Total { currency: Text, lines: Int = 0, owned: Sum = Sum {}, administered: Sum = Sum {} }

pub type Totals { by_currency: Map<Text, Total> = Map() }

pub fn Totals.new() -> Totals { Totals {} }

pub fn Totals.add(edit self, item: Item) {
  Item { currency, view, .. } = item
  edit total = @by_currency.get_or_insert_by(currency, () => Total { currency })
  total.lines += 1
  total.owned.add(view.owned)
  total.administered.add(view.administered)
}

fn Sum.add(edit self, portion: Portion?) {
  if portion is some(found) { @units += found.amount.units }
}

// In order of currency code.
pub fn Totals.list(self) -> List<Total> {
  @by_currency.values().sorted_by(total => total.currency[..])
}

// What a statement's items come to, in each currency.
import ./lines { Money }
import ./portions { Portion }
import ./statements { Item }

// An amount in Money's units. A hundred of the largest lines would overflow a Money itself.
pub data Sum { units: i128 = 0 }

// It's written as a Money is.
pub Sum is Shown {
  fn text(self) -> Text {
    (size, one) = (@units.abs(), Money(1).units)
    sign = if @units < 0 { "-" } else { "" }
    "{sign}{size / one}.{Int(size % one).zero_pad(Money.places)}"
  }
}

pub data Total { currency: Text, lines: Int = 0, owned: Sum = Sum {}, administered: Sum = Sum {} }

// Whether it has just the items in its own currency, of which there are some, and each kind of
// amount by itself.
pub spec fn is_total_of(total: Total, items: [Item]) -> Bool {
  own = items.filter(item => item.currency == total.currency)
  total.lines == own.size
    and total.lines > 0
    and total.owned.units == own.sum(item => item.view.owned?.amount.units else 0)
    and total.administered.units == own.sum(item => item.view.administered?.amount.units else 0)
}

// Whether there's one total for each of the items' currencies, in order.
pub spec fn are_totals_of(totals: [Total], items: [Item]) -> Bool {
  (every total in totals { is_total_of(total, items) })
    and (every item in items { totals.any(total => total.currency == item.currency) })
    and every at in 1..totals.size { totals[at - 1].currency < totals[at].currency }
}

pub type Totals {
  by_currency: Map<Text, Total> = Map(),
  pub readonly added: ProofOnly<List<Item>> = proof_only([]),
}
  claim every currency, total in @by_currency {
    total.currency == currency and is_total_of(total, @added)
  }
  claim every item in @added { @by_currency.has(item.currency) }

pub fn Totals.new() -> Totals { Totals {} }

pub fn Totals.add(edit self, item: Item) {
  claim @added == old @added + [item]

  Item { currency, view, .. } = item
  edit total = @by_currency.get_or_insert_by(currency, () => Total { currency })
  total.lines += 1
  total.owned.add(view.owned)
  total.administered.add(view.administered)
  @added = proof_only(@added + [item])
}

fn Sum.add(edit self, portion: Portion?) {
  if portion is some(found) { @units += found.amount.units }
}

pub fn Totals.list(self) -> List<Total> {
  claim are_totals_of(result, @added)

  @by_currency.values().sorted_by(total => total.currency[..])
}

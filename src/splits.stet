// How a whole line is split between its owners, which only accountants see.
part proofs/splits

import ./lines { Line }
import ./ownership { Holder, Stake, Transfer, held, stake_held }
import ./portions { Portion, View, is_portion }
import ./shares { whole }

pub data Part { party: Text, view: View }

pub data Split { parts: List<Part>, unclaimed: Portion? }

pub fn split(chain: [Transfer], line: Line) -> Split {
  claim is_portion(result.unclaimed, chain, :unclaimed, line)
  claim every part in result.parts { portions.is_view(part.view, chain, part.party, line) }
  claim every party: Text {
    lists(result.parts, party) or portions.is_view(none, chain, party, line)
  } by {
    portions.outsiders_see_nothing(chain, party, line)
  }

  // The owned and unclaimed portions add up to the line, short by under a millionth each.
  claim if ownership.is_sound(chain) {
    total = owned_total(result.parts) + amount_of(result.unclaimed)
    count = owned_count(result.parts) + count_of(result.unclaimed)
    shortfall = if line.amount.units < 0 {
      total - line.amount.units
    } else {
      line.amount.units - total
    }

    0 <= shortfall < count
  }

  parties = ownership.parties(chain)
  var parts = List<Part>()
  for done, party in parties {
    invariant every part in parts { portions.is_view(part.view, chain, part.party, line) }
    invariant every earlier in parties[..done] {
      lists(parts, earlier) or portions.is_view(none, chain, earlier, line)
    }

    invariant if ownership.is_sound(chain) {
      is_rounded(
        owned_total(parts),
        owned_count(parts),
        owned_days(chain, parties[..done], line),
        line,
      )
    }

    found = portions.view(chain, party, line)
    proof one_more_owner(chain, parties, done, found?.owned, line)
    if found is some(view) { parts.push(Part { party, view }) }
  }

  unclaimed = portions.portion(chain, :unclaimed, line)
  proof all_add_up(chain, parties, owned_total(parts), owned_count(parts), unclaimed, line)
  Split { parts, unclaimed }
}

spec fn lists(parts: [Part], party: Str) -> Bool {
  any part in parts { part.party == party }
}

// In millionths.
spec fn amount_of(portion: Portion?) -> Int { portion?.amount.units else 0 }

spec fn count_of(portion: Portion?) -> Int {
  if portion is none { 0 } else { 1 }
}

spec fn owned_total(parts: [Part]) -> Int { parts.sum(part => amount_of(part.view.owned)) }

spec fn owned_count(parts: [Part]) -> Int { parts.sum(part => count_of(part.view.owned)) }

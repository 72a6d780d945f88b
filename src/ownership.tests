import ./samples { ann, bo, country, move, only_in }

fn units(chain: [Transfer], holder: Holder, code: Str, day: Day) -> Int {
  holdings(chain, country(code), day).get(holder) else 0
}

test "a sale applies from its day, and only in its region" {
  chain = [move(:unclaimed, ann, "2/3", 10), move(ann, bo, "1/3", 20, only_in("US"))]
  expect units(chain, :unclaimed, "US", 9) == whole
  expect units(chain, ann, "US", 19) == whole / 3 * 2
  expect [ann, bo, :unclaimed].all(holder => units(chain, holder, "US", 20) == whole / 3)
  expect units(chain, bo, "GB", 20) == 0
  expect find_overdraft(chain) is none
}

test "a worldwide sale is an overdraft if one territory is already sold" {
  chain = [
    move(:unclaimed, ann, "1/1", 0),
    move(ann, bo, "3/4", 1, only_in("ZW")),
    move(ann, bo, "1/2", 2),
  ]

  expect find_overdraft(chain)
    == Overdraft { at: 2, territory: country("ZW"), available: whole / 4 }
}

test "two people can't pass a share that neither has back and forth in a day" {
  expect find_overdraft([move(ann, bo, "1/2", 5), move(bo, ann, "1/2", 5)])?.at == 0
}

test "a share that's lent can't be sold as if it were free" {
  chain = [
    move(:unclaimed, ann, "1/1", 0),
    move(ann, :lent("ann", "agency"), "1/1", 1),
    move(ann, bo, "1/10", 2),
  ]

  expect find_overdraft(chain)?.at == 2
}

test "a refusal names the first territory that's overdrawn, however much follows" {
  sale = move(ann, bo, "1/1", 1, only_in("US"))
  chain = List.filled(100, sale) + [move(ann, bo, "1/1", 2, only_in("FR"))]
  expect find_overdraft(chain) == Overdraft { at: 100, territory: country("FR"), available: 0 }
}

test "the quick check passes a chain that's only just sound, and no more" {
  chain = [
    move(:unclaimed, ann, "1/2", 0, :except([country("ZW")])),
    move(ann, bo, "1/2", 0, only_in("AD")),
    move(ann, bo, "1/2", 0, :except([country("AD"), country("ZW")])),
  ]

  expect is_funded_everywhere(chain)
  expect not is_funded_everywhere(chain + [move(ann, bo, "0.0001%", 0, only_in(each("AD", "ZW")))])
}

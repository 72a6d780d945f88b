import ./days
import ./samples { ann, bo, move, only_in, share_of }
import ./written_transfers

fn terms_of(
  kind: Kind,
  from: Id,
  to: Id,
  part: Str = "1/1",
  territories: Region = :world,
) -> Terms {
  Terms { kind, from, to, part: share_of(part), territories, effective: days.date_of(10) }
}

// Ann has half of the song, less what she sold in US. She has lent some to two administrators, and
// administers some of Bo's.
fn sample_chain() -> List<Transfer> {
  [
    move(:unclaimed, ann, "1/2"),
    move(:unclaimed, bo, "1/4"),
    move(bo, :lent("bo", "ann"), "1/8"),
    move(bo, :lent("bo", "zed"), "1/8"),
    move(ann, :lent("ann", "zed"), "1/8"),
    move(ann, :lent("ann", "zed"), "1/8", region: only_in("GB")),
    move(ann, :lent("ann", "cy"), "1/8", region: only_in("FR")),
    move(ann, bo, "3/8", region: only_in("US")),
  ]
}

// Each transfer's share, administrator and territories.
fn moved(terms: Terms, chain: [Transfer] = sample_chain()) -> List<Text> {
  terms.transfers(chain).map(transfer => {
    written = written_transfers.from_transfer(transfer)
    expect written.kind.name == terms.kind.name and written.effective == terms.effective
    expect written.from == terms.from
      and written.to == terms.to
      and written.to_transfer() == transfer
    "{written.share} {written.administrator else "-"} {json.encode(written.territories)}"
  })
}

test "a sale takes the free share, and then each lent one, with the larger first" {
  // Cy and Zed are administrators too.
  expect moved(terms_of(:sale, "ann", each("fund", "cy", "zed"), "1/2")) == [
    `3/16 - {"except":["FR","GB","US"]}`,
    `1/8 - {"only":["FR","GB"]}`,
    `1/16 cy {"only":["FR"]}`,
    `1/8 zed {"only":["GB"]}`,
    `1/16 zed {"except":["GB"]}`,
  ]
}

test "a loan takes only the free share, and only in its territories" {
  expect moved(terms_of(:loan, "ann", "zed", territories: only_in("GB")))
    == [`1/4 - {"only":["GB"]}`]
  expect moved(terms_of(:loan, "ann", "zed", territories: only_in("US"))).is_empty()
}

test "a return takes only what that owner lent" {
  expect moved(terms_of(:handback, "zed", "bo")) == [`1/8 - "world"`]
  expect moved(terms_of(:handback, "cy", "bo")).is_empty()
}

test "an administrator has nothing to sell or to lend" {
  expect moved(terms_of(each(Kind.sale, Kind.loan), "zed", "fund")).is_empty()
}

test "what's held is counted after the day's other transfers, and before any later ones" {
  chain = [9, 10, 11].map(day => move(:unclaimed, ann, "1/3", day))
  expect moved(terms_of(:sale, "ann", "fund"), chain) == [`2/3 - "world"`]
}

test "nothing is rounded, but only what would move has to be exact" {
  chain = [move(:unclaimed, ann, "1/3"), move(:unclaimed, ann, "1/6", region: only_in("US"))]
  expect moved(terms_of(:sale, "ann", "fund", "1/1024"), chain) fails InexactShare {}
  expect moved(terms_of(:sale, "ann", "fund", "1/1024", only_in("GB")), chain)
    == [`1/3072 - {"only":["GB"]}`]
}

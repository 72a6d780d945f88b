import ./samples { share_of }

fn written_as(kind: Kind, from: Id?, to: Id, administrator: Id?) -> WrittenTransfer {
  WrittenTransfer {
    kind,
    from,
    to,
    administrator,
    share: share_of("1/3"),
    territories: :world,
    effective: days.date_of(5),
  }
}

fn holders_of(kind: Kind, from: Id?, to: Id, administrator: Id?) -> (Holder, Holder)? {
  written_as(kind, from, to, administrator).holders() catch _ { return none }
}

test holders_of {
  :first_claim, none, "ann", none  => (:unclaimed, :owner("ann"))
  :sale, "ann", "bo", none         => (:owner("ann"), :owner("bo"))
  :sale, "ann", "bo", "agency"     => (:lent("ann", "agency"), :lent("bo", "agency"))
  :sale, "ann", "agency", "agency" => (:lent("ann", "agency"), :owner("agency"))
  :loan, "ann", "agency", none     => (:owner("ann"), :lent("ann", "agency"))
  :handback, "agency", "ann", none => (:lent("ann", "agency"), :owner("ann"))
  :first_claim, "bo", "ann", none  => none
  :sale, none, "bo", none          => none
  :sale, "ann", "ann", none        => none
  :sale, "ann", "bo", "ann"        => none
  :loan, "ann", "bo", "agency"     => none
}

test "every transfer that's accepted reads back as it was written" {
  parties: List<Id?> = [none, "ann", "bo", "cy"]
  written = written_as(each(Kind.all), each(parties), "ann", each(parties))
  transfer = written.to_transfer() catch _ { return }
  expect from_transfer(transfer) == written
}

// Transfers as accountants write them: claims, sales, loans and returns.
import error
import json { Json }
import time
import ./days
import ./ids { Id }
import ./ownership { Holder, Transfer }
import ./shares { Share }
import ./territories { Region }

pub type Kind = first_claim | sale | loan | handback

pub Kind is Json {
  first_claim as "claim"
  handback as "return"
}

// A sale names an `administrator` if the share is on loan, and the loan then goes with the share.
pub data WrittenTransfer {
  kind: Kind,
  from: Id? = none,
  to: Id,
  administrator: Id? = none,
  share: Share,
  territories: Region,
  effective: time.Date,
}

pub WrittenTransfer is Json

pub fn WrittenTransfer.parties(self) -> List<Text> {
  [@from, some(@to), @administrator].filter_map(party => party)
}

pub fn WrittenTransfer.to_transfer(self) -> Transfer {
  (from, to) = @holders()
  Transfer { from, to, share: @share, region: @territories, day: @effective.day_number() }
}

fn WrittenTransfer.holders(self) -> (Holder, Holder) {
  error.check(@from != some(@to), "a party can't transfer to itself")
  match (@kind, @from, @administrator) {
    (:first_claim, none, none) => (:unclaimed, :owner(@to))
    (:loan, some(owner), none) => (:owner(owner), :lent(owner, @to))
    (:handback, some(administrator), none) => (:lent(@to, administrator), :owner(@to))
    (:sale, some(seller), none) => (:owner(seller), :owner(@to))
    (:sale, some(seller), some(administrator)) => {
      error.check(seller != administrator, "a seller can't be its own administrator")

      // An administrator who buys the share no longer has it on loan.
      buyer: Holder = if @to == administrator { :owner(@to) } else { :lent(@to, administrator) }
      (:lent(seller, administrator), buyer)
    }
    else => fail error.bad_request(
      "every kind but a claim needs `from`, and only a sale may have `administrator`"
    )
  }
}

// A recorded transfer, as it was written.
pub fn from_transfer(transfer: Transfer) -> WrittenTransfer {
  to = match transfer.to {
    :owner(party) | :lent(party, _) => party
    :unclaimed => panic("no transfer gives a share up")
  }

  written = WrittenTransfer {
    kind: :sale,
    to,
    share: transfer.share,
    territories: transfer.region,
    effective: days.date_of(transfer.day),
  }

  match (transfer.from, transfer.to) {
    (:unclaimed, _) => WrittenTransfer { ..written, kind: :first_claim }
    (:owner(owner), :lent(_, administrator)) => WrittenTransfer {
      ..written,
      kind: :loan,
      from: owner,
      to: administrator,
    }
    (:owner(seller), _) => WrittenTransfer { ..written, from: seller }
    (:lent(owner, administrator), _) if owner == to => WrittenTransfer {
      ..written,
      kind: :handback,
      from: administrator,
    }
    (:lent(seller, administrator), _) => WrittenTransfer { ..written, from: seller, administrator }
  }
}

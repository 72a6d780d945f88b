// Transfers as accountants write them: claims, sales, loans and returns. A `Deal` here is one
// transfer in one song. For those that cover many songs, see catalog_deals.stet.
import error
import json { Json }
import time
import ./days
import ./ids { Id }
import ./ownership { Holder, Transfer }
import ./shares { Share }
import ./territories { Region }

pub type Kind = first_claim | sale | loan | handback

pub Kind is Json {
  first_claim as "claim"
  handback as "return"
}

// A sale names an `administrator` if the share is on loan, and the loan then goes with the share.
pub data Deal {
  kind: Kind,
  from: Id? = none,
  to: Id,
  administrator: Id? = none,
  share: Share,
  territories: Region,
  effective: time.Date,
}

pub Deal is Json

pub fn Deal.parties(self) -> List<Text> {
  [@from, some(@to), @administrator].filter_map(party => party)
}

pub fn Deal.to_transfer(self) -> Transfer {
  (from, to) = @holders()
  Transfer { from, to, share: @share, region: @territories, day: @effective.day_number() }
}

fn Deal.holders(self) -> (Holder, Holder) {
  error.check(@from != some(@to), "a party can't transfer to itself")
  match (@kind, @from, @administrator) {
    (:first_claim, none, none) => (:unclaimed, :owner(@to))
    (:loan, some(owner), none) => (:owner(owner), :lent(owner, @to))
    (:handback, some(administrator), none) => (:lent(@to, administrator), :owner(@to))
    (:sale, some(seller), none) => (:owner(seller), :owner(@to))
    (:sale, some(seller), some(administrator)) => {
      error.check(seller != administrator, "a seller can't be its own administrator")

      // An administrator who buys the share no longer has it on loan.
      buyer: Holder = if @to == administrator { :owner(@to) } else { :lent(@to, administrator) }
      (:lent(seller, administrator), buyer)
    }
    else => fail error.bad_request(
      "every kind but a claim needs `from`, and only a sale may have `administrator`"
    )
  }
}

// The deal that a recorded transfer came from.
pub fn from_transfer(transfer: Transfer) -> Deal {
  to = match transfer.to {
    :owner(party) | :lent(party, _) => party
    :unclaimed => panic("no deal gives a share up")
  }

  deal = Deal {
    kind: :sale,
    to,
    share: transfer.share,
    territories: transfer.region,
    effective: days.date_of(transfer.day),
  }

  match (transfer.from, transfer.to) {
    (:unclaimed, _) => Deal { ..deal, kind: :first_claim }
    (:owner(owner), :lent(_, administrator)) => Deal {
      ..deal,
      kind: :loan,
      from: owner,
      to: administrator,
    }
    (:owner(seller), _) => Deal { ..deal, from: seller }
    (:lent(owner, administrator), _) if owner == to => Deal {
      ..deal,
      kind: :handback,
      from: administrator,
    }
    (:lent(seller, administrator), _) => Deal { ..deal, from: seller, administrator }
  }
}

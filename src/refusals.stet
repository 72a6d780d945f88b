// How the routes word their refusals of revisions, deals and unregistered names.
import error
import json { Json }
import server/http { Response }
import ./deals
import ./history
import ./shares
import ./territories { Territory }
import ./written_transfers { WrittenTransfer }

// The caller says which field it's in, by `error.with_field`.
pub fn unknown_party() -> error.Error {
  error.bad_request("names a party that isn't registered", code: "unknown_party")
}

pub fn unknown_song() -> error.Error {
  error.bad_request("names a song that isn't registered", code: "unknown_song")
}

// It begins as the server's own errors do, which have no room for the other fields.
data Refused is Json {
  error: Text,
  message: Text,
  song: Text? = none,
  transfer: WrittenTransfer? = none,
  territory: Territory? = none,
  held: Text? = none,
}

// If it's part of a deal or a voiding, the reply names the `song`.
pub fn of_revision(refusal: history.Refusal, song: Text? = none) -> Response {
  match refusal {
    :no_change => reply(400, "bad_request", "there's nothing to record or to void", song)
    :not_in_force(number) => reply(409, "not_in_force", "transfer {number} isn't in force", song)
    :too_many_in_force => {
      message = "a song can have {history.max_in_force} transfers in force"
      reply(409, "too_many_transfers", message, song)
    }
    :too_many_recorded => {
      message = "a song can have {history.max_recorded} transfers, counting the voided ones"
      reply(409, "too_many_transfers", message, song)
    }
    :overdrawn(transfer, territory, available) => http.json(409, json.encode(Refused {
      error: "overdrawn",
      message: "this transfer would move more than its giver held",
      song,
      transfer: written_transfers.from_transfer(transfer),
      territory,
      held: shares.fraction(available),
    }))
  }
}

pub fn of_deal(refusal: deals.Refusal) -> Response {
  match refusal {
    :revision_refused(song, reason) => of_revision(reason, song)
    :inexact_share(song) =>
      reply(409, "inexact_share", "a share that would move can't be kept exactly", song)
    :nothing_held(song) =>
      reply(409, "nothing_held", "the giver holds nothing that would move", song)
    :not_in_force => reply(409, "not_in_force", "none of the deal's transfers is in force")
    :too_large => reply(409, "deal_too_large", "its songs are too much to save at once")
  }
}

fn reply(status: u16, code: Str, message: Str, song: Text? = none) -> Response {
  http.json(status, json.encode(Refused { error: code, message, song }))
}

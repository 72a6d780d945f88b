// Lemmas about what a deal leaves alone.
part of terms

// A deal has nothing to move in a song whose chain never gave its giver a share.
pub proof fn Terms.needs_a_share(self, chain: [Transfer]) {
  claim if not ownership.is_given_a_share(chain, @from) { @took_effect(chain, chain) }

  if not ownership.is_given_a_share(chain, @from) {
    prove every giver: Holder, territory: Territory { @base(chain, giver, territory) == 0 }
  }
}

// Those who aren't parties to a deal own and administer just what they did, everywhere and on every
// day. So does the unclaimed share.
pub proof fn Terms.spares_the_rest(
  self,
  before: [Transfer],
  after: [Transfer],
  stake: Stake,
  territory: Territory,
  day: Int,
) {
  require @took_effect(before, after) and @leaves_out(stake)
  claim ownership.stake_held(after, stake, territory, day)
    == ownership.stake_held(before, stake, territory, day)

  prove every transfers: List<Transfer> {
    if @is_carried_out(before, transfers) and is_permutation(after, before + transfers) {
      ownership.stake_held(after, stake, territory, day)
        == ownership.stake_held(before, stake, territory, day)
    }
  } by {
    // Each new transfer takes from the stake just what it gives to it.
    prove transfers.sum(
      transfer => ownership.gain(transfer, holder => stake.includes(holder), territory, day)
    ) == 0
  }
}

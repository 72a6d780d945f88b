// Lemmas about what a revision does to a history's entries.
part of history

proof fn splicing_adds(kept: [Entry], added: [Entry], place: Int) {
  require 0 <= place <= kept.size

  spec spliced = kept[..place] + added + kept[place..]
  claim is_permutation(in_force(spliced), in_force(kept) + in_force(added))
  claim every stake: Stake, territory: Territory, day: Int {
    total_gain(spliced, stake, territory, day)
      == total_gain(kept, stake, territory, day) + total_gain(added, stake, territory, day)
  }

  prove in_force(kept) == in_force(kept[..place]) + in_force(kept[place..])
  prove in_force(spliced) == in_force(kept[..place]) + in_force(added) + in_force(kept[place..])
}

proof fn voiding_leaves_the_rest(entries: [Entry], kept: [Entry], voided: [Int]) {
  require kept.size == entries.size
  require every at, entry in entries {
    if voided.has(entry.number) { kept[at].voided_in is not none } else { kept[at] == entry }
  }

  claim in_force(kept) == in_force_except(entries, voided)

  if kept.size > 0 {
    voiding_leaves_the_rest(entries[..kept.size - 1], kept[..kept.size - 1], voided)
  }
}

// Lemmas about what a revision does to a history's entries.
part of history

// Whether the entries are those of both lists, with the kept ones still in their order.
spec fn is_merge(entries: [Entry], kept: [Entry], added: [Entry]) -> Bool {
  (every entry in entries { kept.has(entry) or added.has(entry) })
    and is_permutation(in_force(entries), in_force(kept) + in_force(added))
    and (every stake: Stake, territory: Territory, day: Int {
      total_gain(entries, stake, territory, day)
        == total_gain(kept, stake, territory, day) + total_gain(added, stake, territory, day)
    })
    and every revision: Int {
      if added.all(entry => entry.recorded_in > revision) {
        entries.filter(entry => entry.recorded_in <= revision)
          == kept.filter(entry => entry.recorded_in <= revision)
      }
    }
}

proof fn inserting_adds(entries: [Entry], kept: [Entry], added: [Entry], entry: Entry, place: Int) {
  require 0 <= place <= entries.size and is_merge(entries, kept, added)

  spec longer = entries[..place] + [entry] + entries[place..]
  claim is_merge(longer, kept, added + [entry])

  prove entries == entries[..place] + entries[place..]
  prove in_force(entries) == in_force(entries[..place]) + in_force(entries[place..])
  prove in_force(longer)
    == in_force(entries[..place]) + in_force([entry]) + in_force(entries[place..])
  prove in_force(added + [entry]) == in_force(added) + in_force([entry])
}

proof fn voiding_leaves_the_rest(entries: [Entry], kept: [Entry], voided: [Int]) {
  require kept.size == entries.size
  require every at, entry in entries {
    if voided.has(entry.number) { kept[at].voided_in is not none } else { kept[at] == entry }
  }

  claim in_force(kept) == in_force_except(entries, voided)

  if kept.size > 0 {
    voiding_leaves_the_rest(entries[..kept.size - 1], kept[..kept.size - 1], voided)
  }
}

// The code tests a sorted list's size, where lineage.stet asks for two different species. These
// show that it comes to the same thing.
part of history

proof fn several_by_size(editions: [Edition], record: Record, edition: Int, group: List<Text>) {
  require lineage.is_ascending(group)
  require every name: Text {
    group.has(name) == lineage.counts_as(editions, record, edition, name)
  }

  claim lineage.has_several(editions, record, edition) == (group.size > 1)
}

proof fn settles_as_decided(editions: [Edition], record: Record, edition: Int, group: List<Text>) {
  require 1 <= edition <= editions.size, lineage.is_ascending(group)
  require every name: Text {
    group.has(name) == lineage.fits(editions, record, edition, name)
  }

  claim if lineage.last_decision(record, edition) is some(decision)
      and decision.settles(group)
      and lineage.keeps_meaning(editions, record, edition, decision) {
    lineage.decided(editions, record, edition) == decision.species
  } else {
    lineage.decided(editions, record, edition) is none
  }
}

// The two inductions behind `later_rulings_are_ignored`.
part of privacy

proof fn same_last_ruling(rulings: [Ruling], last: Int, edition: Int) {
  require edition <= last
  claim lineage.last_ruling(rulings.filter(ruling => ruling.edition <= last), edition)
    == lineage.last_ruling(rulings, edition)
}

proof fn same_lineage(editions: [Edition], one: Record, other: Record, edition: Int) {
  require 1 <= one.observation.edition <= edition <= editions.size
  require one.observation == other.observation, one.corrections == other.corrections
  require every number: Int {
    if number <= edition {
      lineage.last_ruling(one.rulings, number) == lineage.last_ruling(other.rulings, number)
    }
  }

  claim every name: Text {
    lineage.counts_as(editions, one, edition, name)
      == lineage.counts_as(editions, other, edition, name)
  }

  claim every name: Text {
    lineage.protects(editions, one, edition, name)
      == lineage.protects(editions, other, edition, name)
  }

  claim every name: Text {
    lineage.is_given(editions, one, edition, name)
      == lineage.is_given(editions, other, edition, name)
  }

  claim lineage.ruled_in(editions, one, edition) == lineage.ruled_in(editions, other, edition)
  claim lineage.ambiguous_since(editions, one, edition)
    == lineage.ambiguous_since(editions, other, edition)

  if edition == one.observation.edition { return }
  same_lineage(editions, one, other, edition - 1)
  prove every was: Text {
    every now: Text {
      lineage.leads(editions, one, edition, was, now)
        == lineage.leads(editions, other, edition, was, now)
    }
  }

  prove every name: Text {
    lineage.fits(editions, one, edition, name) == lineage.fits(editions, other, edition, name)
  }

  prove lineage.decided(editions, one, edition) == lineage.decided(editions, other, edition)
  history.given_by_step(editions, one, edition)
  history.given_by_step(editions, other, edition)
  history.protected_by_step(editions, one, edition)
  history.protected_by_step(editions, other, edition)
}

// When a ruling stands. A correction, an edit of the draft or a changed ruling under an earlier
// edition can alter what its reviewer saw, and the ruling lapses for as long as that lasts.
part of history

// Returns the species that was chosen under this edition, if that ruling stands. `group` is what
// the record fits without it, and `protected` has the names that earlier editions have protected.
fn History.standing_choice(
  self,
  record: Record,
  edition: Int,
  group: [Text],
  protected: [Text],
) -> Text? {
  proved require 1 <= edition <= @last_edition()
  proved require lineage.is_ascending(group) and every name: Text {
    group.has(name) == lineage.fits(@editions, record, edition, name)
      and protected.has(name) == lineage.protects(@editions, record, edition - 1, name)
  }

  claim result == lineage.decided(@editions, record, edition)

  proof settles_as_decided(@editions, record, edition, group)
  ruling = record.rulings[try rulings.latest(record.rulings, edition)]
  decision = try ruling.decision  // A withdrawal has none.
  stands = covers_record(ruling, record)
    and settles_group(decision, group)
    and @steps[edition - 1].keeps_meaning(decision, record.current(), protected)
  if stands { decision.species } else { none }
}

// A reviewer who accepted some birds hasn't accepted more, or the same ones at another place or
// time.
fn covers_record(ruling: Ruling, record: Record) -> Bool {
  claim result == lineage.reviewer_saw(record, ruling)

  (then, now) = (record.as_of(ruling.version), record.current())
  now.count <= then.count and now.date == then.date and now.region == then.region
}

// The choice has to be needed and still possible, and the reviewer has to have considered every
// alternative.
fn settles_group(decision: Decision, group: [Text]) -> Bool {
  group.size > 1 and group.has(decision.species) and group.all(name => decision.among.has(name))
}

// The chosen species has to have all of the birds that the reviewer meant by it, and share them
// with no species that it didn't then.
fn Step.keeps_meaning(self, decision: Decision, current: RecordVersion, protected: [Text]) -> Bool {
  claim result == every was in decision.formerly {
    lineage.becomes(@changes, was, decision.species, current, protected.has(decision.species))
      and every now: Text {
        if lineage.becomes(@changes, was, now, current, protected.has(now)) {
          decision.led_to.size == 0 or decision.led_to.has(now)
        }
      }
  }

  // A ruling that was saved before `led_to` was kept doesn't say which split its reviewer saw.
  is_old_and_exempt = decision.led_to.is_empty()
  decision.formerly.all(was => {
    leads_to = @carry([was], current, protected)
    leads_to.has(decision.species)
      and (is_old_and_exempt or leads_to.all(now => decision.led_to.has(now)))
  })
}

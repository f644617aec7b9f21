// The count's records as they're stored, and what each one says at each of its versions.
import json { Json }
import time
import server/store
import ./lineage
import ./regions { RegionCode }
import ./rulings { Ruling }

pub type Count = Int where 1 <= it <= 1_000_000_000

// What the observer reported, as it was filed. No correction changes it. A name may mean another
// species in another edition, so it's kept with the edition that the observer went by.
pub data Observation is Json {
  edition: Int,
  species: Text,
  region: RegionCode,
  date: time.Date,
  count: Count,
  observer: Text,
}

// A correction has all of the values that it left, whether or not it changed them.
pub data Correction {
  count: Count,
  date: time.Date,
  region: RegionCode,
  is_struck: Bool,
  reason: Text,
  recorder: Text,
  made_at: Moment,
}

// It has every ruling and correction that was ever made on it, oldest first.
pub data Record {
  observation: Observation,
  filed_by: Text,
  filed_at: Moment,
  rulings: List<Ruling> = [],
  corrections: List<Correction> = [],
}

// What a record says at one version, with the corrections up to that one applied. It borrows its
// texts, since totals make one for every record.
pub data RecordVersion {
  version: Int,
  edition: Int,
  species: Str,
  region: Str,
  date: time.Date,
  count: Count,
  is_struck: Bool,
}

pub fn Record.version(self) -> Int { @corrections.size + 1 }

// A record is counted, filtered and reviewed by these values.
pub fn Record.current(self) -> RecordVersion {
  claim result == lineage.current(self)

  @as_of(@version())
}

pub fn Record.as_of(self, version: Int) -> RecordVersion {
  require 1 <= version <= @version()
  claim result == lineage.as_of(self, version)

  Observation { edition, species, .. } = @observation
  if version == 1 {
    Observation { region, date, count, .. } = @observation
    return RecordVersion { version, edition, species, region, date, count, is_struck: false }
  }

  Correction { region, date, count, is_struck, .. } = @corrections[version - 2]
  RecordVersion { version, edition, species, region, date, count, is_struck }
}

// Returns when the record last changed, for a member who sees the editions up to `last_edition`. A
// ruling under a later one doesn't count, since its time would give the draft away.
pub fn Record.changed_at(self, last_edition: Int) -> Moment {
  claim result == @filed_at
    or @corrections.any(it => it.made_at == result)
    or @rulings.any(it => it.edition <= last_edition and it.made_at == result)

  // No change that the member can see is later, so asking for what's new can't miss one.
  claim @filed_at <= result
  claim every correction in @corrections { correction.made_at <= result }
  claim every ruling in @rulings { ruling.edition > last_edition or ruling.made_at <= result }

  // The clock can be set back, so the last of a list needn't be the latest.
  var latest = @filed_at
  for correction in @corrections { latest = max(latest, correction.made_at) }
  for ruling in @rulings {
    if ruling.edition <= last_edition { latest = max(latest, ruling.made_at) }
  }

  latest
}

pub type Records = store.Table<Text, Record>

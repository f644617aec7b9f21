// The parts that several replies share.
import format
import json { Json }
import time
import ./history { Group, LaterSpecies, Restated }
import ./records { RecordVersion }

// `label` names every species of the group, so a client that shows only that still shows the doubt.
pub data GroupView is Json {
  label: Text,
  is_ambiguous: Bool,
  species: List<Text>,
  added_later: List<LaterSpecies>?,
}

pub spec fn GroupView.group(self) -> Group {
  Group { species: @species, added_later: @added_later else [] }
}

pub fn group_view(group: Group) -> GroupView {
  claim result.group() == group
  claim result.is_ambiguous == (group.size() > 1)

  later = group.added_later.map(it => "{it.name} (added in edition {it.added_in})")
  GroupView {
    label: (group.species + later).join(" / "),
    is_ambiguous: group.is_ambiguous(),
    species: group.species,
    added_later: if later.is_empty() { none } else { group.added_later },
  }
}

pub data RestatedView is Json {
  edition: Int,
  group: format.Flat<GroupView>,
  ambiguous_since: Int?,
  ruled_in: Int?,
}

pub fn restated_view(restated: Restated, edition: Int) -> RestatedView {
  RestatedView {
    edition,
    group: format.Flat(group_view(restated.group)),
    ambiguous_since: restated.ambiguous_since,
    ruled_in: restated.ruled_in,
  }
}

pub data VersionView is Json {
  version: Int,
  count: Int,
  date: time.Date,
  region: Text,
  is_struck: Bool,
}

pub fn version_view(values: RecordVersion) -> VersionView {
  RecordVersion { version, count, date, region, is_struck, .. } = values
  VersionView { version, count, date, region, is_struck }
}

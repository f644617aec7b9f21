// What totals, previews and lists of records share: which records a query asks for, and the checks
// that refuse one that can't be meant.
import format
import time
import url
import server/http { Request }
import ./access
import ./editions
import ./history { Restated }
import ./records { RecordVersion }
import ./refusals { bad_field }
import ./regions
import ./state { State }

// Such a read may go past the usual limit on CPU time, but gives way to other requests.
pub const reads_every_record: http.Options = http.Options { slow: :cut }

// The names that are read from a query for this type.
pub const names_in<T: http.Query>: List<Text> =
  format.names_of<T, http.InQuery>().map(name => Text(name))

// The library skips a query name that no input has, so a mistyped filter would select every record.
pub fn check_names(request: Request, known: [Text]) {
  query = request.target().cut('?').1 else return
  unknown = url.parse_query(query).first_where(it => not known.has(it.name))?.name else return
  fail bad_field(unknown, "isn't used by this route", "unknown_name")
}

// Which records to count. It goes only by their current values, so it selects the same records
// under every edition. Both dates are included.
pub data Selection is http.Query {
  region: Text? = none,
  since: time.Date? = none,
  until: time.Date? = none,
  filed_as: Text? = none,
}

pub spec fn Selection.asks_for(self, current: RecordVersion) -> Bool {
  (@region is none or @region == current.region)
    and (@filed_as is none or @filed_as == current.species)
    and (@since else current.date) <= current.date <= (@until else current.date)
}

pub fn Selection.includes(self, current: RecordVersion) -> Bool {
  claim result == @asks_for(current)

  if @region is some(region) and current.region != region { return false }
  if @since is some(since) and current.date < since { return false }
  if @until is some(until) and current.date > until { return false }
  if @filed_as is some(name) and current.species != name { return false }
  true
}

// A misspelled region or species, or swapped dates, would otherwise look like a count of no birds.
pub fn Selection.check_sense(self, state: State, member_id: Str) {
  if @region is some(region) { regions.check_exists(state, region, field: "region") }
  if @filed_as is some(name)
      and not editions.have_published(access.visible_editions(state, member_id), name) {
    fail bad_field("filed_as", "isn't a species of any published edition", "not_listed")
  }

  if @since is some(since) and @until is some(until) and since > until {
    fail bad_field("since", "is later than `until`", "after_until")
  }
}

// `newly_ambiguous` records are those of the `ambiguous` ones that this edition's splits made so,
// and `ruled` ones are settled by a ruling under this edition.
pub type Status = ambiguous | newly_ambiguous | ruled | corrected | struck

pub fn Status.describes(self, current: RecordVersion, restated: Restated, edition: Int) -> Bool {
  match self {
    :ambiguous => restated.group.is_ambiguous()
    :newly_ambiguous => restated.ambiguous_since == edition
    :ruled => restated.ruled_in == edition
    :corrected => current.version > 1
    :struck => current.is_struck
  }
}

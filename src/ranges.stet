// Where and when a newly separated species is found.
import json { Json }
import time
import ./regions { RegionCode }

// A day of any year, which is written as 03-31.
pub data MonthDay { month: time.Month, day: time.Day }

pub MonthDay is Shown {
  fn text(self) -> Text { "{@month.zero_pad(2)}-{@day.zero_pad(2)}" }
}

pub MonthDay is FromText {
  misfit = "must be a month and a day, such as 03-31"

  fn read(text: Str) -> MonthDay? {
    date = try time.Date.parse("2000-{text}")  // a leap year, so that 02-29 is a day
    MonthDay { month: date.month, day: date.day }
  }
}

fn MonthDay.is_after(self, other: MonthDay) -> Bool {
  @month > other.month or (@month == other.month and @day > other.day)
}

// Both ends are included. A season that ends before it starts runs over the new year.
pub data Season is Json { from: MonthDay, to: MonthDay }

// How far this date is after the season's first day, in a calendar that goes round and round.
// Giving every month 31 days doesn't change which day comes first.
spec fn Season.days_until(self, month: Int, day: Int) -> Int {
  ((month - @from.month) * 31 + day - @from.day).floor_mod(12 * 31)
}

fn Season.includes(self, date: time.Date) -> Bool {
  claim result == (@days_until(date.month, date.day) <= @days_until(@to.month, @to.day))

  day = MonthDay { month: date.month, day: date.day }
  has_started = not @from.is_after(day)
  has_ended = day.is_after(@to)
  if @from.is_after(@to) { has_started or not has_ended } else { has_started and not has_ended }
}

// A range with no regions is in all of them, and one with no season lasts all year.
pub data Range is Json { regions: List<RegionCode> = [], season: Season? = none }

pub spec fn Range.covers(self, region: Str, date: time.Date) -> Bool {
  if @regions.size > 0 and every code in @regions { code != region } { return false }
  is_in_season(@season, date)
}

spec fn is_in_season(given: Season?, date: time.Date) -> Bool {
  season = given else return true
  season.days_until(date.month, date.day) <= season.days_until(season.to.month, season.to.day)
}

// One region that a range lists, with that range's season. It's "" if the range lists none.
data Place { region: Text, season: Season? }

spec fn Range.lists(self, place: Place) -> Bool {
  place.season == @season
    and if @regions.size == 0 {
      place.region == ""
    } else {
      any code in @regions { code == place.region }
    }
}

fn Range.places(self) -> List<Place> {
  claim every place: Place { result.has(place) == @lists(place) }

  if @regions.is_empty() { return [Place { region: "", season: @season }] }
  @regions.map(region => Place { region, season: @season })
}

// A successor's ranges. They may list thousands of regions, and totals ask about them for every
// record, so `places` has them in order. That's worked out once, as they're read from a request or
// the disk, and copies share it.
pub type Ranges { pub readonly written: Frozen<List<Range>>, places: Frozen<List<Place>> }
  claim is_by_region(@places.value)
  claim every place: Place {
    @places.has(place) == any range in @written.value { range.lists(place) }
  }

spec fn is_by_region(places: [Place]) -> Bool {
  every j in 0..places.size {
    every i in 0..j { places[i].region <= places[j].region }
  }
}

pub fn Ranges.new(take written: List<Range>) -> Ranges {
  claim result.written.value == written

  var places = written.flat_map(range => range.places())
  places.sort_by(place => place.region[..])
  places.dedup()
  Ranges { written: Frozen.of(written), places: Frozen.of(places) }
}

pub Ranges is Equal

pub Ranges is StandIn {
  fn stand_in(self) -> List<Range> { @written.value }
  fn from_stand_in(take written: List<Range>) -> Ranges? { Ranges(written) }
}

// Whether any of the ranges has this region on this date.
pub fn Ranges.include(self, region: Str, date: time.Date) -> Bool {
  claim result == any range in @written.value { range.covers(region, date) }

  prove every range in @written.value {
    if range.covers(region, date) {
      @places.has(Place { region: "", season: range.season })
        or @places.has(Place { region, season: range.season })
    }
  }

  has_place(@places.value, "", date) or has_place(@places.value, region, date)
}

fn has_place(places: [Place], region: Str, date: time.Date) -> Bool {
  proved require is_by_region(places)
  claim result
    == any place in places { place.region == region and is_in_season(place.season, date) }

  for place in places[places.partition_point(it => it.region < region)..] {
    if place.region != region { break }
    season = place.season else return true
    if season.includes(date) { return true }
  }

  false
}

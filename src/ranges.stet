// Where and when a newly separated species is found.
import json { Json }
import time
import ./regions { RegionCode }

// A day of any year, which is written as 03-31.
pub data MonthDay { month: time.Month, day: time.Day }

pub MonthDay is Shown {
  fn text(self) -> Text { "{@month.zero_pad(2)}-{@day.zero_pad(2)}" }
}

pub MonthDay is FromText {
  misfit = "must be a month and a day, such as 03-31"

  fn read(text: Str) -> MonthDay? {
    date = try time.Date.parse("2000-{text}")  // a leap year, so that 02-29 is a day
    MonthDay { month: date.month, day: date.day }
  }
}

fn MonthDay.is_after(self, other: MonthDay) -> Bool {
  @month > other.month or (@month == other.month and @day > other.day)
}

// Both ends are included. A season that ends before it starts runs over the new year.
pub data Season is Json { from: MonthDay, to: MonthDay }

// How far this date is after the season's first day, in a calendar that goes round and round.
// Giving every month 31 days doesn't change which day comes first.
spec fn Season.days_until(self, month: Int, day: Int) -> Int {
  ((month - @from.month) * 31 + day - @from.day).floor_mod(12 * 31)
}

fn Season.includes(self, date: time.Date) -> Bool {
  claim result == (@days_until(date.month, date.day) <= @days_until(@to.month, @to.day))

  day = MonthDay { month: date.month, day: date.day }
  has_started = not @from.is_after(day)
  has_ended = day.is_after(@to)
  if @from.is_after(@to) { has_started or not has_ended } else { has_started and not has_ended }
}

// A range with no regions is in all of them, and one with no season lasts all year.
pub data Range is Json { regions: List<RegionCode> = [], season: Season? = none }

pub spec fn Range.covers(self, region: Str, date: time.Date) -> Bool {
  if @regions.size > 0 and every code in @regions { code != region } { return false }
  season = @season else return true
  season.days_until(date.month, date.day) <= season.days_until(season.to.month, season.to.day)
}

pub fn Range.includes(self, region: Str, date: time.Date) -> Bool {
  claim result == @covers(region, date)

  is_in_region = @regions.is_empty() or @regions.any(code => code == region)
  is_in_region and if @season is some(season) { season.includes(date) } else { true }
}

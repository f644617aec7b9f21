// What filings, corrections and rulings share. Each is a request about a batch of records.
import error
import time
import ./records { Record }
import ./refusals { about_record, bad_field }

pub type Reason = Text
  where not it.is_blank() and it.char_count() <= 1_000, "must have 1 to 1,000 characters"

// Fails with 400 unless the request's record at this position may be given this date.
pub fn check_date(date: time.Date, now: Moment, at: Int) {
  if is_in_future(date, now) {
    fail bad_field("records[{at}].date", "is in the future", "future_date")
  }

  if date.year < 1800 {
    fail bad_field("records[{at}].date", "is before 1800", "early_date")
  }
}

// A date is the observer's own, and no time zone is more than 14 hours ahead of UTC.
fn is_in_future(date: time.Date, now: Moment) -> Bool { date > time.date(now + 14h) }

// Fails with 409 if the request's record at this position has been corrected since it was read.
pub fn check_version(record: Record, sent: Int, at: Int) {
  if sent != record.version() {
    fail about_record(at, error.conflict("is at version {record.version()}", "stale_version"))
  }
}

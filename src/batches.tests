test "a date may be tomorrow's only once that has begun somewhere" {
  date = time.Date.of(1970, 1, 2) else panic("that's a date")
  expect is_in_future(date, Moment.epoch() + 9h + 59m)
  expect not is_in_future(date, Moment.epoch() + 10h)
}

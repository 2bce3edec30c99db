import ./station { day }

fn at(text: Str) -> Moment { time.parse(text) else panic("not a time") }

test "a date stops being in the future when it begins at UTC+14" {
  expect is_future(day("2027-03-02"), at("2027-03-01T09:59:59Z"))
  expect not is_future(day("2027-03-02"), at("2027-03-01T10:00:00Z"))
}

test "a date has passed once it ends at UTC-12" {
  expect not is_past(day("2027-02-28"), at("2027-03-01T11:59:59Z"))
  expect is_past(day("2027-02-28"), at("2027-03-01T12:00:00Z"))
}

// The village's calendar, which is up to nine hours behind the one in UTC.
import time
import tzdata
import ../share/alaska

pub fn today(now: Moment) -> time.Date {
  zone = tzdata.load(alaska.zone) else panic("tzdata has Alaska's zone")
  zone.to_local(now).date
}

test "the day changes at midnight in Alaska" {
  expect time.parse("2027-03-02T08:59:00Z").map(now => "{today(now)}") == "2027-03-01"
  expect time.parse("2027-03-02T09:00:00Z").map(now => "{today(now)}") == "2027-03-02"
}

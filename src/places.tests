import ./samples { waypoint }

test "every zone in the table can be loaded" {
  expect country_zones.size > 240
  expect country_zones.all((_, names) => names.all(name => tzdata.load(name) is not none))
}

test "a waypoint's day is the local date, and not the one in UTC" {
  tokyo = waypoint("JP 2027-06-02T01:00")
  expect "{tokyo.at}" == "2027-06-01T16:00:00.000Z"
  expect "{days.date_of(tokyo.day())}" == "2027-06-02"
}

test "a zone has to be the country's own" {
  expect waypoint("US 2027-06-01T09:00 America/Denver").zone == "America/Denver"
  expect waypoint("US 2027-06-01T09:00") fails :zone_needed
  expect waypoint("GB 2027-06-01T09:00 Asia/Tokyo") fails :foreign_zone
}

test "a time that the clocks skip is refused, and one that they repeat is the first" {
  expect waypoint("FR 2027-03-28T02:30") fails :skipped_time
  expect "{waypoint("FR 2027-10-31T02:30").at}" == "2027-10-31T00:30:00.000Z"
}

test "a day starts at midnight, unless the clocks skip that" {
  expect waypoint("FR 2027-06-01T00:00").starts_day
  expect not waypoint("FR 2027-06-01T00:01").starts_day
  expect waypoint("CU 2024-03-10T01:00").starts_day
}

test "travel is in this century" {
  expect waypoint("FR 1999-12-31T23:59") fails :out_of_range
  expect waypoint("FR 2100-01-01T00:00") fails :out_of_range
}

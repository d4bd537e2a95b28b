test "an instant reads back as it was written" (instant: Instant) {
  expect Instant.read("{instant}") == instant
}

expect "{Instant.start_of(first_minute)}" == "2000-01-01T00:00:00Z"
expect "{Instant.start_of(last_minute)}" == "9998-12-31T23:59:00Z"
expect Instant.read("2000-01-01T13:00:59.9+13:00")?.minute() == first_minute

expect Instant.read(each("1970-01-01T00:00:00Z", "9999-01-01T00:00:00Z", "2027-03-01T09:00:00"))
  is none

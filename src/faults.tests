import ./helpers { instant }

// The claims on both checks take this limit from the code.
test "the calendar runs from the year 0 through 9999" {
  expect calendar.start == instant("0000-01-01T00:00:00Z")
  expect calendar.end == instant("9999-12-31T00:00:00Z") + 24h
}

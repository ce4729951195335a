fn span(text: Str) -> Span { parse(text) else panic("that's a span") }

test "a day is Mexico City's, which had summer time until 2022" {
  expect span("2027-01-05") == span("2027-01-05T06:00:00Z/2027-01-06T06:00:00Z")
  expect span("2021-07-05") == span("2021-07-05T05:00:00Z/2021-07-06T05:00:00Z")
  expect "{date_at(span("2027-02-01T05:59:00Z").earliest)}" == "2027-01-31"
}

test "a time needs its offset, and a span has to run forward" {
  expect span("2027-01-05T08:30:00-06:00").is_instant()
  text = each(
    "",
    "2027-01-05T08:30:00",
    "2027-02-30",
    "0000-01-01",
    "9999-12-31",
    "0000-01-01T00:00:00Z",
    "1900-01-01T00:00:00Z",
    "9999-12-31T23:59:59-23:00",
    "2027-01-05T09:00:00Z/2027-01-05T08:00:00Z",
    "2027-01-05T09:00:00Z/",
  )
  expect parse(text) is none
}

test "entries are in a certain order only if their times don't overlap" {
  (monday, tuesday, noon) = (span("2027-01-04"), span("2027-01-05"), span("2027-01-05T18:00:00Z"))
  expect monday.is_before(tuesday) and monday.is_before(noon) and not tuesday.is_before(monday)
  expect not tuesday.is_before(noon) and not noon.is_before(tuesday)
  expect not noon.is_before(noon) and not tuesday.is_before(tuesday)
}

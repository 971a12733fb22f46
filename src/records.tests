fn moment(text: Str) -> Moment { time.parse(text) else panic("that's a valid time") }

test "a year begins at midnight in the garden, east or west of UTC" {
  // These were worked out by hand. Auckland, Adelaide and Santiago are on summer time.
  (time_zone, midnight) = each(
    ("Pacific/Kiritimati", "2027-12-31T10:00:00Z"),
    ("Pacific/Auckland", "2027-12-31T11:00:00Z"),
    ("Australia/Adelaide", "2027-12-31T13:30:00Z"),
    ("Asia/Kathmandu", "2027-12-31T18:15:00Z"),
    ("Europe/Berlin", "2027-12-31T23:00:00Z"),
    ("UTC", "2028-01-01T00:00:00Z"),
    ("America/Santiago", "2028-01-01T03:00:00Z"),
    ("America/St_Johns", "2028-01-01T03:30:00Z"),
    ("Pacific/Pago_Pago", "2028-01-01T11:00:00Z"),
  )
  garden = Garden { time_zone }
  expect garden.year_at(moment(midnight) - 1ms) == 2027
  expect garden.year_at(moment(midnight)) == 2028
}

test "in every time zone, a year finishes once and stays finished" {
  next_year = each(2028, 2029, 2101, 9999)
  first = moment("{next_year}-01-01T00:00:00Z") - 15h
  for time_zone in tzdata.names() {
    garden = Garden { time_zone }
    years = List.filled_by(56, half_hours => garden.year_at(first + 30m * half_hours))
    expect years.first() == next_year - 1 and years.last() == next_year and years == years.sorted()
  }
}

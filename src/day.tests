test "each star is earned at its own figure" {
  (day, figures) =
    each((Day.wednesday, [100, 240, 360, 480, 600]), (Day.thursday, [140, 336, 504, 672, 840]))
  for stars, takings in figures {
    expect day.stars(takings - 1) == stars and day.stars(takings) == stars + 1
  }

  expect day.stars(0) == 0 and day.stars(900) == 5
}

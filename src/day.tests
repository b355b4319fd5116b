test "each star is earned at its own figure" {
  (day, figures) = each(
    (Day.monday, [45, 108, 162, 216, 270]),
    (Day.tuesday, [75, 180, 270, 360, 450]),
    (Day.wednesday, [100, 240, 360, 480, 600]),
    (Day.thursday, [140, 336, 504, 672, 840]),
    (Day.friday, [100, 240, 360, 480, 600]),
    (Day.saturday, [80, 192, 288, 384, 480]),
  )
  for stars, takings in figures {
    expect day.stars(takings - 1) == stars and day.stars(takings) == stars + 1
    expect day.missing_for_next_star(takings - 1) == 1
    expect day.missing_for_next_star(takings) == figures.get(stars + 1).map(next => next - takings)
  }

  expect day.stars(0) == 0 and day.stars(900) == 5
}

expect [44, 45, 107, 108, 269, 270].map(takings => Int(Day.monday.stars(takings)))
  == [0, 1, 1, 2, 4, 5]

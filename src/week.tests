fn Week.open_days(self) -> List<Day> { Day.all.filter(day => @is_open(day)) }

test "two stars open the next day, for good" {
  var week = Week.new()
  expect week.open_days() == [:monday]
  expect week.record(:monday, 107) is none and week.open_days() == [:monday]
  expect week.record(:monday, 108) == :tuesday
  expect week.record(:monday, 60) is none and week.best(:monday) == 108
  expect week.record(:monday, 270) is none and week.open_days() == [:monday, :tuesday]
}

test "each day opens the one after it, and Saturday opens none" {
  var week = Week.new()
  opened = Day.all.map(day => week.record(day, 900))
  expect opened == Day.all[1..].map(day => some(day)) + [none]
}

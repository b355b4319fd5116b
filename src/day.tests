import ./app { App }
import ./layout
import ./paint
import ./player { Player }
import ./shift { Seed }

test "each star is earned at its own figure" {
  (day, figures) = each(
    (Day.monday, [45, 108, 162, 216, 270]),
    (Day.tuesday, [75, 180, 270, 360, 450]),
    (Day.wednesday, [100, 240, 360, 480, 600]),
    (Day.thursday, [140, 336, 504, 672, 840]),
    (Day.friday, [100, 240, 360, 480, 600]),
    (Day.saturday, [80, 192, 288, 384, 480]),
  )
  for stars, takings in figures {
    expect day.stars(takings - 1) == stars and day.stars(takings) == stars + 1
    expect day.missing_for_next_star(takings - 1) == 1
    expect day.missing_for_next_star(takings) == figures.get(stars + 1).map(next => next - takings)
  }

  expect day.stars(0) == 0 and day.stars(900) == 5
}

// **Each day, as the player sees it.**

test "the header names the day, and n and r play that day again" {
  day = each(Day.all)
  var player = Player.at_work(day)
  expect player.header().contains(" {day.title()} ")
  player.skip_to_results()
  player.press(each("n", "r"))
  expect player.header().contains(" {day.title()} ")
}

test "a day shows only its own tables and dishes, and when its doors close" {
  (day, tables, dishes, time) =
    each((Day.monday, 2, 3, "1:30"), (Day.tuesday, 3, 5, "2:00"), (Day.wednesday, 4, 6, "3:00"))
  var player = Player { app: App.practice(day, Seed(each(1..=5))) }
  expect player.screen().contains("1 - {dishes}")
  player.press("\r")
  screen = player.screen()
  expect screen.contains("Doors close in {time}") and screen.contains("1-{dishes} slip in")
  expect screen.contains(" A  75s") and screen.count("  free") == tables - 1
  for index, dish in Dish.all { expect screen.contains(dish.title) == (index < dishes) }
}

test "the key of a dish that's off the menu says so, and lifts nothing" {
  (day, key) = each((Day.monday, "4"), (Day.monday, "6"), (Day.tuesday, "6"))
  var player = Player.at_work(day)
  player.press("12j")
  player.wait(each(0, 10))  // The cook is busy, or free.
  before = player.app.shift.kitchen
  player.press(key)
  after = player.app.shift.kitchen
  expect player.screen().contains("Dish {key} is off the menu today.")
  expect after.tower == before.tower and after.queued == before.queued
}

test "Thursday's wok gives 150 units a tick" {
  var player = Player.at_work(:thursday)
  times = player.row(layout.menu_notes_row).words().filter(word => word.ends_with("s"))
  expect times.join(" ") == "5s 7s 9s 11s 13s 15s"
  player.press("4")
  player.skip_to(5s)
  expect player.row_with("▶").contains("29 ▶") and player.screen().contains("121 escaping")

  player = Player.at_work(:thursday)
  player.skip_to_results()
  expect player.figure("Steam from the wok") == "385,500" and player.figure("escaped") == "385,500"
}

test "on Friday the third party is in a hurry, and walks out after 45 seconds" {
  var player = Player.at_work(:friday)
  player.skip_to(14900ms)
  expect player.table(:c).heading.contains("free") and not player.screen().contains("hurry")
  player.skip_to(15s)
  expect player.table(:c).heading.contains(" 45s ")
  expect ["hurry", "Siu mai", "Lotus rice"].all(text => player.table(:c).order.contains(text))
  player.press_at(40s, "6")
  expect player.row_with("▶").contains("23s! C ")
  player.skip_to(59900ms)
  expect player.table(:c).heading.starts_with(" C   1s ")
  player.skip_to(60s)
  expect player.table(:c).heading.contains("Walked out!")
  player.skip_to(63s)
  next = player.table(:c)
  expect next.heading.starts_with(" C  75s ") and not (next.heading + next.order).contains("hurry")
}

test "on Saturday, both baskets of a doubled dish go to the table that has waited longest" {
  var contests = 0
  for seed in 1..=12 {
    var player = Player.at_work(:saturday, Seed(seed))
    dish = player.app.shift.room.parties[0].ordered[1]
    expect player.table(:a).order.count(dish.title) == 2
      and player.menu_note(dish).contains("need 2")
    player.press("{paint.digit(dish)}")
    expect player.menu_note(dish).contains("need 1")
    words = player.table(:a).order.words().map(word => Text() + word)
    expect words.count(word => word.ends_with("s") and word[0].is_digit()) == 1

    player.skip_until_marked_is_finished()
    player.press("\r")
    expect player.table(:a).order.count("✓") == 1
    player.press("{paint.digit(dish)}")
    player.skip_until_marked_is_finished()
    if player.app.shift.room.parties[1].awaits(dish) { contests += 1 }
    player.press("\r")
    expect player.table(:a).order.count("{dish.title} ✓") == 2
  }

  expect contests > 0
}

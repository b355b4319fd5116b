// What the status line says, and which message wins it.
import ./basket { Dish }
import ./day { Day }
import ./dining { Table }
import ./layout { counter_row, marked_row, status_row }
import ./player { Player }
import ./random_cook { each_moment, each_screen }

// Table A's spareribs and pork bun, under a har gow that's lifted to serve the bun at this time.
fn Player.serving_from_under(time: Duration) -> Player {
  var player = Player.at_work()
  player.press("5")
  player.press_at(1s, "4")
  player.press_at(2s, "2")
  player.press_at(time, "j\r")
  player
}

// **News and advice.**

test "each hint and piece of news is shown when it applies" {
  (keys, text) = each(
    ("", "Press a dish's number to put a basket on the wok."),
    ("1", "The top needs no lift, but gets the least steam."),
    ("12jj ", "Holding up 2 baskets…"),
    ("\r", "There's no basket at ▶."),
    ("1 ", "There's nothing above ▶ to lift."),
    ("c", "There's nothing on the counter."),
    ("12\r\r", "The counter is full. c puts its basket back, x bins it."),
    ("1\rx", "Rice roll goes in the bin."),
  )
  var player = Player.at_work()
  player.press(keys)
  player.wait(10)
  expect player.screen().contains(text)
}

test "the advice names the table that gets a dish, and the news says what it paid" {
  var player = Player.at_work()
  player.skip_until(game => game.room.parties.size >= 2)
  parties = player.app.shift.room.parties
  dish =
    parties[1].ordered.first_where(it => not parties[0].awaits(it)) else panic("the orders differ")
  player.press("{paint.digit(dish)}")
  player.skip_until(game => game.kitchen.tower.baskets[0].is_soggy())
  expect player.screen().contains("Enter serves this {dish.title} to table B.")
  player.press("\r")
  expect player.screen().contains("{dish.title} to table B, soggy: ${dish.price / 2}")
}

test "the player is told how long a lift takes, and reminded to set it back" {
  var player = Player.at_work()
  player.press("12jj")
  player.wait(10)
  expect player.screen().contains("Lifting 2 baskets takes 0.6s.")
  player.press(" ")
  player.wait(6)
  expect player.screen().contains("Space sets them back")
}

test "the news says so if nobody wants a finished dish" {
  var player = Player.at_work()
  player.press("1")
  player.wait(80)
  player.press("\r")
  expect player.screen().contains("Nobody wants it, so it's on the counter.")
}

test "a basket that has been put back is no longer said to be on the counter" {
  var player = Player.at_work()
  player.press("5\rc")
  player.wait(10)
  expect player.row_with("Counter").contains("empty")
  expect not player.screen().contains("it's on the counter")
}

test "the news never contradicts the counter or the tower above it" {
  each_screen(each(Day.all), shift.Seed(each(1..=8)), screen => {
    news = screen[status_row]
    if news.contains("x bins it") { expect not screen[counter_row].contains("Counter  empty") }
    if news.contains("nothing on the counter") {
      expect screen[counter_row].contains("Counter  empty")
    }

    if news.contains("no basket at ▶") { expect not screen[marked_row(screen)].contains("▐") }
    if news.contains("nothing above ▶") {
      expect not screen[..marked_row(screen)].any(row => row.contains("▐"))
    }
  })
}

// **The warning of no tip.**

const soggy_spareribs =
  "Enter serves this Spareribs to table A. It's soggy, so there will be no tip."

test "the warning of no tip shows while a section is up" {
  var player = Player.serving_from_under(27500ms)
  player.skip_to(27800ms)
  expect player.score() == "$0"
  player.skip_to(27900ms)
  expect player.score() == "$6"
  player.skip_to(each(27900ms, 28500ms, 29500ms))
  expect player.status() == soggy_spareribs and player.marker_and_lifted() == (1, 1)
}

test "under a lifted section, a good dish leaves the news and the reminder as they are" {
  var player = Player.serving_from_under(24s)
  player.skip_to(25s)
  expect player.status() == "Pork bun to table A: $6"
  player.skip_to(26s)
  expect player.status() == "They're cooling! Space sets them back."
}

test "under a lifted section, the warning of no tip waits for other news" {
  var player = Player.serving_from_under(27500ms)
  player.press_at(29s, "x")
  player.skip_to(30s)
  expect player.status() == "There's nothing on the counter."
  player.skip_to(30200ms)
  expect player.status() == soggy_spareribs
}

test "the advice warns of no tip just when Enter would serve a soggy or cold dish" {
  day = each(Day.all)
  var warnings = 0
  for seed in 1..=8 {
    each_screen(day, shift.Seed(seed), screen => {
      if screen[status_row].contains("Enter serves") {
        is_ready = screen[marked_row(screen)].contains("READY")
        expect screen[status_row].contains("there will be no tip.") == not is_ready
        if not is_ready { warnings += 1 }
      }
    })
  }

  expect warnings > 0
}

// The warning that's due, going by the marked basket and the parties, and not by the screen.
fn due_warning(game: Shift) -> Text? {
  basket = try game.kitchen.tower.marked()
  party = try game.room.parties.first_where(it => it.awaits(basket.dish))
  if not basket.is_finished() or not basket.is_spoiled() { return none }
  "Enter serves this {basket.dish.title} to table {party.table.letter}. "
    + "It's {if basket.is_soggy() { "soggy" } else { "cold" }}, so there will be no tip."
}

test "whatever the cook is doing, only other news holds back the warning of no tip" {
  var warned = Set<(Bool, Bool)>()
  for day in Day.all {
    for seed in 1..=3 {
      each_moment(day, shift.Seed(seed), game => {
        (line, _) = message(game)
        warning = due_warning(game) else {
          expect not line.contains("no tip")
          return
        }

        if game.kitchen.news is some((news, at))
            and game.now - at < 25
            and news is not :served(_, _) {
          if line == describe(news).0 { return }
        }

        expect line == warning
        warned.add((game.kitchen.tower.is_lifted, game.kitchen.tower.busy_ticks > 0))
      })
    }
  }

  // Lifted or not, with the cook's hands busy or free.
  expect warned.size == 4
}

// **What a table's key says.** table_key.tests has examples.

// The tower's finished dishes that this table awaits, from the top down, and who'd get each.
fn dishes_for(game: Shift, table: Table) -> List<(Dish, Table)> {
  game.kitchen.tower.baskets.reversed().filter_map(basket => {
    waiting = game.room.parties.filter(party => party.awaits(basket.dish))
    if not basket.is_finished() or not waiting.any(party => party.table == table) { return none }
    (basket.dish, waiting[0].table)
  })
}

// Presses this table's key if it has nothing to serve, and watches what that says until it fades.
// Returns whether it named another table, and whether what it said became untrue.
fn expect_true_refusal(take game: Shift, table: Table) -> (Bool, Bool)? {
  if dishes_for(game, table).any(it => it.1 == table) { return none }
  named = dishes_for(game, table).first()
  refusal: Text = if named is some((dish, first)) {
    "Table {first.letter} has waited longer for {dish.title}, so serve {first.letter} first."
  } else {
    "Nothing to serve to table {table.letter}."
  }

  var later = game
  later.command(:serve(table))
  expect message(later).0 == refusal
  news = later.kitchen.news
  for age in 1..news_ticks {
    later.tick()
    dishes = dishes_for(later, table)
    is_true = if named is some(pair) {
      dishes.has(pair) and dishes.all(it => it.1 != table)
    } else {
      dishes.is_empty()
    }

    if not is_true {
      expect message(later).0 != refusal
      return (named is not none, true)
    }

    // Newer news replaces it, and so does the reminder of a lifted section after half of its time.
    if later.kitchen.news == news and (age < 12 or not later.kitchen.tower.is_lifted) {
      expect message(later).0 == refusal
    }
  }

  (named is not none, false)
}

test "a table's key that serves nothing says why, for just as long as that's true" {
  var seen = Set<(Bool, Bool)>()
  for day in Day.all {
    for seed in 1..=4 {
      each_moment(day, shift.Seed(seed), game => {
        if game.kitchen.tower.busy_ticks > 0 { return }
        for table in Table.all {
          if expect_true_refusal(game, table) is some(kind) { seen.add(kind) }
        }
      })
    }
  }

  // Each of the two messages both faded and became untrue.
  expect seen.size == 4
}

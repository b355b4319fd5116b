import random
import ./basket { Dish }
import ./day { Day }
import ./dining { Table }
import ./kitchen { Command }
import ./layout {
  cells, countdown_column, counter_row, marked_row, status_row, table_letter_column,
}
import ./player { Player }
import ./random_cook { each_moment, each_screen }

// **The header and the menu.**

test "the header counts down to closing, and counts the parties in line" {
  var player = Player.at_work()
  player.skip_to(55500ms)
  header = player.header()
  expect header.contains("Doors close in 2:05")
  expect header.contains("{player.app.shift.queue_size()} parties in line")
}

test "once the doors close, the header says so, and shows no line" {
  var player = Player.at_work(:monday)
  player.skip_to(89300ms)
  expect player.header().contains("Doors close in 0:01")
  expect player.header().contains("8 parties in line")
  player.skip_to(90200ms)
  expect player.header().contains("Doors closed: feed the last tables")
  expect not player.header().contains("in line")
}

test "the menu shows what's needed, and how long it would take at the marker" {
  var player = Player.at_work()
  [first, second] = player.app.shift.room.parties[0].ordered else panic("it orders two dishes")
  expect player.screen().count("need 1") == 2
  player.press("{paint.digit(first)}{paint.digit(second)}")
  player.wait(5)
  expect not player.screen().contains("need 1")

  expect not player.menu_note(:rice_roll).starts_with("  8s")
  player.press("jj")
  expect player.menu_note(:rice_roll).starts_with("  8s")
}

// **The table beside each basket.**

test "of two finished baskets of one dish, the marked one shows the table that Enter serves" {
  var player = Player.at_work()
  player.press("4")
  player.wait(100)
  player.press("j4k")
  player.wait(200)
  expect player.app.shift.kitchen.tower.baskets.count(basket => basket.is_finished()) == 2
  expect player.screen().contains("Enter serves this Pork bun to table A.")
  expect player.row_with("▶").contains("soggy  A") and player.screen().contains("READY  -")
  player.press("j")
  expect player.row_with("▶").contains("READY  A") and player.screen().contains("soggy  -")
}

test "the table beside the marked basket is the one that Enter would serve" {
  day = each(Day.all)
  var offers = 0
  for seed in 1..=8 {
    each_screen(day, shift.Seed(seed), screen => {
      if screen[status_row].contains("Enter serves") {
        letter = screen[marked_row(screen)].char_list()[table_letter_column]
        expect screen[status_row].contains("to table {letter}.")
        offers += 1
      }
    })
  }

  expect offers > 0
}

// **Late baskets.**

test "a basket that will be too late is marked, and so is its dish in the table's order" {
  (time, mark) = each((66s, "!"), (50s, ""))
  var player = Player.at_work()
  player.press_at(time, "5")
  expect player.row_with("▶").contains("19s{mark.pad_end(1)} A ")
  expect player.table(:a).order.lines()[0].trim_end().ends_with("5 Spareribs 19s{mark}")
}

test "the late mark goes as soon as the basket would be in time" {
  var player = Player.at_work()
  player.press_at(50s, "65")
  player.wait(6)  // Until both are in, and the cook is free.
  expect player.row_with("▶").contains("s! A ") and player.screen().count("!") == 2
  player.press("j\r")
  player.wait(4)
  expect player.row_with("▐ Spareribs").contains("s  A ")
  expect not player.table(:a).order.contains("!")
}

// Leaves the tower alone to see whether the table's party goes before this basket is finished.
fn turns_out_late(game: Shift, level: Size, table: Table) -> Bool {
  chosen = game.room.parties.find_last_where(party => party.table == table)
    else panic("a basket's table has a party")
  var later = copy game
  while later.room.parties[chosen].departure is none {
    if later.kitchen.tower.baskets[level].is_finished() { return false }
    later.tick()
  }

  true
}

// Returns how many baskets are late. The tower has to fit on the screen, with no keys waiting.
fn expect_true_late_marks(game: Shift) -> Int {
  text = draw(game, layout.screen_height).text()
  rows = text.lines()[..counter_row]
  orders = Table.all.map(table => layout.table_rows(rows, table).order)
  var late_count = 0
  for level, row in rows.filter(row => row.contains("▐")).reversed() {
    beside = cells(row, countdown_column, table_letter_column).trim()
    letter = cells(row, table_letter_column, table_letter_column + 1)
    table = Table.all.first_where(it => it.letter == letter)
    is_late = table is some(known) and turns_out_late(game, level, known)
    expect beside.ends_with("!") == is_late
    if is_late and table is some(known) {
      title = game.kitchen.tower.baskets[level].dish.title
      expect orders[Int(known)].contains("{title} {beside}")
      late_count += 1
    }
  }

  expect orders.sum(order => order.count("!")) == late_count
  late_count
}

// Checks the marks all through a shift with a tall tower, and returns how many were late.
fn late_marks_in_shift(day: Day, seed: shift.Seed) -> Int {
  var game = Shift.new(day, seed), rng = random.new(seed), late_count = 0
  while not game.is_over() {
    command: Command = if game.kitchen.tower.baskets.size < 12 {
      :add(Dish.all[rng.below(game.day.dish_count)])
    } else {
      :take_out
    }

    game.command(command)
    game.command(:bin)
    for _ in 0..rng.between(10, 60) { game.tick() }
    late_count += expect_true_late_marks(game)
  }

  late_count
}

test "a basket and its order are marked late just if the party would leave first" {
  expect late_marks_in_shift(:wednesday, shift.Seed(each(1..=8))) > 0
}

// Monday's dishes are so quick that some of its rushes have no late basket.
test "the late marks are true on every day" {
  day = each(Day.all)
  expect [1, 2, 3, 4].sum(seed => late_marks_in_shift(day, shift.Seed(seed))) > 0
}

test "a basket is late from the very tick at which it would miss its party" {
  var game = Shift.new(:wednesday, 1), late_counts = Set<Int>()
  while game.now < 580 {
    game.tick()
    if game.now < 550 { continue }
    var trial = copy game
    trial.command(:add(:spareribs))
    late_counts.add(expect_true_late_marks(trial))
  }

  expect late_counts == Set.of([0, 1])
}

// **Cold baskets.**

// A screen's text has no colors, so it's what a player with NO_COLOR sees.
test "the text shows that a basket is cold, beside its countdown and on the counter" {
  var player = Player.at_work()
  player.press("4")
  expect player.row_with("▶").contains("cold") and player.row_with("▶").contains(" 16s ")
  player.skip_to(3s)
  expect not player.row_with("▶").contains("cold")
  player.press_at(5s, "\r")
  player.skip_to(7s)
  expect player.row_with("Counter").contains("Pork bun")
  expect not player.row_with("Counter").contains("cold")
  player.skip_to(11s)
  expect player.row_with("Counter").contains("cold")
}

test "wherever a basket is, and however well done, its row says cold just if it is" {
  var cold_kinds = Set<(Bool, Bool, Bool)>()
  for seed in 1..=16 {
    each_moment(:wednesday, shift.Seed(seed), game => {
      // The tower's from the top down, and then the counter's.
      screen = draw(game, layout.screen_height).text().lines()
      rows = screen[..=counter_row].filter(row => row.contains("▐"))
      stack = game.kitchen.tower.baskets
      var baskets = stack.reversed()
      if game.kitchen.counter is some(basket) { baskets.push(basket) }
      expect rows.size == baskets.size
      for index, basket in baskets {
        is_cold = 2 * basket.chill > basket.dish.warming
        expect rows[index].contains(basket.dish.title) and rows[index].contains("cold") == is_cold
        if is_cold {
          cold_kinds.add((index < stack.size, basket.is_finished(), basket.is_soggy()))
        }
      }
    })
  }

  // Unfinished, ready and soggy, both in the tower and on the counter.
  expect cold_kinds.size == 6
}

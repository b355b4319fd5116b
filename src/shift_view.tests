import random
import ./kitchen { Command }

const counter_row = 18
const status_row = 22
const table_letter_column = 43

// Each screen of a shift in which the cook presses keys at random.
fn each_screen(seed: shift.Seed, check: fn([Str])) {
  var game = Shift.new(seed), rng = random.new(seed)
  moves: List<Command> = [:up, :down, :lift_or_set_back, :take_out, :put_back, :bin]
  while not game.is_over() {
    if rng.below(8) >= 4 + game.kitchen.tower.baskets.size {
      // The quick dishes, so that several of one kind are often finished.
      game.command(:add(Dish.all[rng.below(2)]))
    } else {
      game.command(moves[rng.below(moves.size)])
    }

    for _ in 0..if rng.below(20) == 0 { 100 } else { rng.below(8) } { game.tick() }
    check(draw(game, 24).text().lines())
  }
}

fn marked_row(screen: [Str]) -> Size {
  screen.find_where(row => row.contains("▶")) else panic("the marker is always shown")
}

test "the news never contradicts the counter or the tower above it" {
  each_screen(shift.Seed(each(1..=8)), screen => {
    news = screen[status_row]
    if news.contains("x bins it") { expect not screen[counter_row].contains("Counter  empty") }
    if news.contains("nothing on the counter") {
      expect screen[counter_row].contains("Counter  empty")
    }

    if news.contains("no basket at ▶") { expect not screen[marked_row(screen)].contains("▐") }
    if news.contains("nothing above ▶") {
      expect not screen[..marked_row(screen)].any(row => row.contains("▐"))
    }
  })
}

test "the table beside the marked basket is the one that Enter would serve" {
  var offers = 0
  for seed in 1..=8 {
    each_screen(shift.Seed(seed), screen => {
      if screen[status_row].contains("Enter serves") {
        letter = screen[marked_row(screen)].char_list()[table_letter_column]
        expect screen[status_row].contains("to table {letter}.")
        offers += 1
      }
    })
  }

  expect offers > 0
}

test "the advice warns of no tip just when Enter would serve a soggy or cold dish" {
  var warnings = 0
  for seed in 1..=8 {
    each_screen(shift.Seed(seed), screen => {
      if screen[status_row].contains("Enter serves") {
        is_ready = screen[marked_row(screen)].contains("READY")
        expect screen[status_row].contains("there will be no tip.") == not is_ready
        if not is_ready { warnings += 1 }
      }
    })
  }

  expect warnings > 0
}

// A cook who has no plan, for the tests that watch whole shifts from outside.
import random
import ./basket { Dish }
import ./day { Day }
import ./kitchen { Command }
import ./layout
import ./shift { Seed, Shift }
import ./shift_view

// The taller the tower, the less likely this is to add one of the dishes. It adds none from
// `max_height` on, and never presses a table's key.
pub fn next_command(
  game: Shift,
  dishes: [Dish],
  max_height: Size,
  edit rng: random.Rng,
) -> Command {
  if rng.below(2 * max_height) >= max_height + game.kitchen.tower.baskets.size {
    return :add(dishes[rng.below(dishes.size)])
  }

  others: List<Command> = [:up, :down, :lift_or_set_back, :take_out, :put_back, :bin]
  others[rng.below(others.size)]
}

// Plays a whole shift, and checks it after each key and the pause that follows. The tower is short
// enough to fit on the screen, and has the quick dishes, so several of one kind are often finished.
pub fn each_moment(day: Day, seed: Seed, check: fn(Shift)) {
  var game = Shift.new(day, seed), rng = random.new(seed)
  while not game.is_over() {
    game.command(next_command(game, [:rice_roll, :har_gow], 4, edit rng))
    for _ in 0..if rng.below(20) == 0 { 100 } else { rng.below(8) } { game.tick() }
    check(game)
  }
}

// The same, for the rows of the screen.
pub fn each_screen(day: Day, seed: Seed, check: fn([Str])) {
  each_moment(day, seed, game => check(shift_view.draw(game, layout.screen_height).text().lines()))
}

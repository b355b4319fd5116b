// Whole shifts by the scripted cooks, for the tests of the results, the week page and saving.
//
// Retuning the game changes what each cook takes. To find new figures, run the search below, as in
//
//     stet eval src/finished_shifts.tests 'find_pace_and_seed(:monday, 107)'
import ./cooks { Cook }
import ./day { Day }
import ./shift { Seed, Shift }

// A two-star Wednesday whose figures all differ, with parties that left in each way. Its test
// checks that much, so if that fails after retuning, try other seeds here.
pub fn middling_shift() -> Shift { cooks.play(Cook { placement: :on_the_wok }, :wednesday, 1) }

// A shift with just these takings, for the few figures that the tests need.
pub fn shift_that_took(day: Day, takings: Int) -> Shift {
  (ticks_per_key, seed) = match (day, takings) {
    (:monday, 60) => (19, 22)
    (:monday, 107) => (16, 7)
    (:monday, 108) => (17, 4)
    (:monday, 150) => (13, 16)
    (:monday, 200) => (10, 6)
    (:monday, 268) => (1, 7)
    (:monday, 280) => (1, 1)
    (:tuesday, 90) => (17, 10)
    (:tuesday, 200) => (12, 1)
    else => panic("no cook is known to take that, so add what find_pace_and_seed finds")
  }

  game = play_on_top(day, ticks_per_key, seed)
  expect game.room.takings() == takings
  game
}

// The ticks per key and the seed for a row of `shift_that_took`. If there's none, widen the search.
pub fn find_pace_and_seed(day: Day, takings: Int) -> (Int, Int)? {
  for ticks_per_key in 1..=30 {
    for seed in 1..=40 {
      game = play_on_top(day, ticks_per_key, seed)
      if game.room.takings() == takings { return (ticks_per_key, seed) }
    }
  }

  none
}

fn play_on_top(day: Day, ticks_per_key: Int, seed: Int) -> Shift {
  cooks.play(Cook { placement: :on_top, ticks_per_key }, day, Seed(seed))
}

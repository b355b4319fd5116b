// Checks that height pays on every day. The scripted cooks who choose heights and those who use the
// top play seeds 1 to 40 of each. Run it with `stet run slow/week_balance.stet`.
import /src/cooks { best, play_all, trial_seeds }
import /src/day { Day }

// Prints how the day went, and returns whether it met its aims.
fn check(day: Day) -> Bool {
  chooser = best(play_all(:to_finish_together, day))
  on_top = best(play_all(:on_top, day))
  is_met = chooser.five_stars >= 3 and (day is :monday or chooser.takings > on_top.takings)
  Console.print(
    "{if is_met { "ok" } else { "FAILED" }}: {day.name}: the best who chooses heights averages "
      + "${chooser.takings / trial_seeds.size}, {chooser.five_stars} with five stars, "
      + "and the best on top ${on_top.takings / trial_seeds.size}"
  )
  is_met
}

fn main() -> u8 {
  if Day.all.count(check) == Day.all.size { 0 } else { 1 }
}

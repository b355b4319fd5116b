// Checks that height pays on every day. The scripted cooks who choose heights and those who use the
// top play seeds 1 to 40 of each. Run it with `stet run slow/week_balance.stet`.
import /src/cooks { Placement, Record }
import /src/day { Day }
import /src/shift { Seed }

const seeds = List.filled_by(40, index => Seed(index + 1))

fn play_all(placement: Placement, day: Day) -> List<Record> {
  cooks.all_with(placement).map(cook => cooks.record(cook, day, seeds))
}

fn best_takings(records: [Record]) -> Int {
  records.map(record => record.takings).max() else panic("there are cooks")
}

// Prints how the day went, and returns whether it met its aims.
fn check(day: Day) -> Bool {
  choosers = play_all(:to_finish_together, day)
  best = choosers.max_by(record => record.takings) else panic("there are cooks")
  on_top = best_takings(play_all(:on_top, day))
  is_met = best.five_stars >= 3 and (day is :monday or best.takings > on_top)
  Console.print(
    "{if is_met { "ok" } else { "FAILED" }}: {day.name}: the best who chooses heights averages "
      + "${best.takings / seeds.size}, {best.five_stars} with five stars, "
      + "and the best on top ${on_top / seeds.size}"
  )
  is_met
}

fn main() -> u8 {
  if Day.all.count(check) == Day.all.size { 0 } else { 1 }
}

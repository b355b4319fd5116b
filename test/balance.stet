// Checks that height pays, however tall a pile the cook who uses the top is allowed. Every scripted
// cook plays Wednesday's seeds 1 to 40. To see how each did, use `stet run test/balance.stet`.
import /src/cooks { Record, best, play_all, trial_seeds }

fn print_record(record: Record) {
  (cook, average) = (record.cook, record.takings / trial_seeds.size)
  name = "{cook.placement.name}, {cook.serving.name}, {cook.max_height} baskets"
  Console.print("{name}: ${average}, {record.five_stars} with five stars")
}

fn main() -> u8 {
  on_top = play_all(:on_top, :wednesday)
  on_the_wok = play_all(:on_the_wok, :wednesday)
  choosers = play_all(:to_finish_together, :wednesday)
  for record in on_top + on_the_wok + choosers { print_record(record) }

  chooser = best(choosers)
  aims = [
    (
      "no cook who uses the top earns five stars more than 4 times",
      on_top.all(record => record.five_stars <= 4),
    ),
    ("the best who chooses heights earns five stars at least 12 times", chooser.five_stars >= 12),
    (
      "the best who chooses heights takes at least 10% more than any who doesn't",
      chooser.takings * 100 >= best(on_top + on_the_wok).takings * 110,
    ),
  ]

  for (aim, is_met) in aims {
    Console.print("{if is_met { "ok" } else { "FAILED" }}: {aim}")
  }

  if aims.all(((_, is_met)) => is_met) { 0 } else { 1 }
}

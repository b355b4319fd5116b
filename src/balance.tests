// What the game rewards. Each test speaks only for the cooks that it names, on the rushes that it
// plays. Those are Wednesday's, unless it names a day.
import ./cooks { Cook }
import ./day { Day }
import ./shift { Seed, Shift }

fn play(cook: Cook, seed: Seed) -> Shift { cooks.play(cook, :wednesday, seed) }

const seeds: List<Seed> = [1, 2, 3, 4]

fn stars(cook: Cook, seed: Seed) -> Int { Day.wednesday.stars(play(cook, seed).room.takings()) }

fn average_takings(cook: Cook) -> Int {
  seeds.sum(seed => play(cook, seed).room.takings()) / seeds.size
}

test "for a cook who serves at once, choosing heights beats always using the top or the bottom" {
  set_time_limit(120s)
  chosen = average_takings(Cook { placement: :to_finish_together })
  expect chosen * 100 > average_takings(Cook { placement: :on_top }) * 110
  expect chosen * 100 > average_takings(Cook { placement: :on_the_wok }) * 200
}

test "for a cook who holds dishes for their table, choosing heights beats always using the top" {
  set_time_limit(120s)
  chosen = average_takings(Cook { placement: :to_finish_together, serving: :with_its_table })
  on_top = average_takings(Cook { placement: :on_top, serving: :with_its_table })
  expect chosen * 100 > on_top * 110
}

test "piling eight baskets on top and holding them for their table loses to choosing heights" {
  set_time_limit(120s)
  piled = average_takings(Cook { placement: :on_top, serving: :with_its_table, max_height: 8 })
  expect piled < average_takings(Cook { placement: :to_finish_together, serving: :with_its_table })
}

// This is a sample of test/balance.stet, which plays 40 seeds.
test "with a pile of any height, the top seldom earns five stars, and choosing takes 10% more" {
  set_time_limit(120s)
  chooser = cooks.record(Cook { placement: :to_finish_together }, :wednesday, seeds)
  expect chooser.five_stars > 1
  for cook in cooks.all_with(:on_top) {
    piler = cooks.record(cook, :wednesday, seeds)
    expect piler.five_stars <= 1 and chooser.takings * 100 >= piler.takings * 110
  }
}

test "for a cook who serves at once, six baskets beat both two and twelve" {
  set_time_limit(120s)
  takings = [2, 6, 12].map(max_height => {
    average_takings(Cook { placement: :to_finish_together, max_height })
  })

  expect takings[0] < takings[1] and takings[1] > takings[2]
}

test "on these rushes, a cook who serves at once gets five stars by choosing heights, not on top" {
  set_time_limit(120s)
  expect seeds.any(seed => stars(Cook { placement: :to_finish_together }, seed) == 5)
  expect seeds.all(seed => stars(Cook { placement: :on_top }, seed) < 5)
}

// This records how the game is tuned today, and isn't an aim.
test "a cook who always uses the top gets five stars by speed or by luck, not by holding dishes" {
  set_time_limit(120s)
  holding = Cook { placement: :on_top, serving: :with_its_table }
  expect seeds.map(seed => stars(holding, seed)) == [4, 4, 2, 4]
  expect stars(Cook { placement: :on_top, ticks_per_key: 1 }, 4) == 5
  expect stars(Cook { placement: :on_top }, 5) == 5
}

// These figures were recorded before the game had days, and have to stay as they are.
test "each cook takes what they always have, and finishes at the same tick" {
  set_time_limit(120s)
  (seed, on_top, on_the_wok, chooser) = each(
    (1, (564, 2500), (251, 2306), (615, 2522)),
    (2, (524, 2350), (216, 2158), (630, 2330)),
    (3, (489, 2498), (271, 1998), (552, 2486)),
    (4, (553, 2142), (237, 2278), (677, 2298)),
    (5, (621, 2422), (241, 2270), (634, 2450)),
    (6, (564, 2206), (215, 2042), (600, 2230)),
    (7, (353, 2394), (238, 2174), (398, 2212)),
    (8, (383, 2426), (199, 2277), (435, 2290)),
  )
  games = cooks.Placement.all.map(placement => play(Cook { placement }, Seed(seed)))
  expect games.map(game => (game.room.takings(), Int(game.now))) == [on_top, on_the_wok, chooser]
}

// So were these. Each party is the tick at which it sat down, its table and its dishes' numbers.
test "a seed seats the parties that it always has" {
  parties = play(Cook { placement: :to_finish_together }, 1).room.parties.map(party => {
    "{party.seated_at}{party.table.letter}{party.ordered.map(it => "{Int(it) + 1}").join("")}"
  })

  expect parties.join(" ")
    == "0A45 90B35 150C36 230D156 320A134 411B35 578C23 806D126 894A234 1063B123 1123C245 "
      + "1316D1356 1444A1235 1516B356 1742C2456"
}

// This is a sample of slow/week_balance.stet, which plays 40 seeds.
test "on every day a choice of heights can earn five stars, and from Tuesday it beats the top" {
  set_time_limit(120s)
  (day, cook) = each(
    (Day.monday, Cook { placement: :to_finish_together, max_height: 4 }),
    (Day.tuesday, Cook { placement: :to_finish_together, serving: :with_its_table, max_height: 4 }),
    (Day.thursday, Cook { placement: :to_finish_together, max_height: 4 }),
    (Day.friday, Cook { placement: :to_finish_together }),
    (Day.saturday, Cook { placement: :to_finish_together, max_height: 4 }),
  )
  chooser = cooks.record(cook, day, seeds)
  expect chooser.five_stars > 0
  if day is :monday { return }
  for piler in cooks.all_with(:on_top) {
    expect chooser.takings > cooks.record(piler, day, seeds).takings
  }
}

test "every order has two to four different dishes" (seed: Seed) {
  for arrival in plan_rush(seed) {
    expect 2 <= arrival.order.size <= 4 and Set.of(arrival.order).size == arrival.order.size
  }
}

test "a seed always gives the same rush, and another seed gives another" {
  expect plan_rush(7) == plan_rush(7) and plan_rush(7) != plan_rush(8)
}

test "the first party is seated as the doors open" (seed: Seed) {
  expect Shift.new(seed).room.parties.size == 1
}

test "with no cook, every party walks out and the shift still ends" {
  var shift = Shift.new(Seed(each(1..4)))
  while not shift.is_over() {
    shift.tick()
    if shift.now == closing_time - 1 { expect shift.queue_size() > 0 }
  }

  expect shift.now <= closing_time + dining.patience_ticks + 30
  expect shift.room.parties.all(party => party.departure?.outcome == :walked_out)
  expect shift.room.parties.all(party => party.seated_at < closing_time)
  expect shift.room.takings() == 0 and shift.queue_size() == 0
  expect shift.kitchen.steam_escaped == shift.kitchen.steam_made
}

test "parties are seated in the order that they arrive, and never early" {
  var shift = Shift.new(5)
  while not shift.is_over() { shift.tick() }
  rush = plan_rush(5)
  for index, party in shift.room.parties {
    expect party.ordered == rush[index].order and party.seated_at >= rush[index].at
  }
}

// This watches the room from outside, while a cook who has no plan presses keys.
test "under any commands, each dish that's served goes to the longest wait for it" {
  seed = Seed(each(1..9))
  var shift = Shift.new(seed), rng = random.new(seed), served = 0
  while not shift.is_over() {
    before = shift.room.parties
    moves: List<Command> = [:up, :down, :down, :lift_or_set_back, :take_out, :put_back, :bin]
    if rng.below(4) > 0 {
      shift.tick()
    } else if shift.kitchen.tower.baskets.size < 5 {
      shift.command(:add(Dish.all[rng.below(Dish.all.size)]))
    } else {
      shift.command(moves[rng.below(moves.size)])
    }

    for index, was in before {
      for dish in was.awaited {
        if shift.room.parties[index].awaited.has(dish) { continue }
        served += 1
        expect was.departure is none
        for other in shift.room.parties {
          if other.departure is none and other.awaited.has(dish) {
            expect other.seated_at >= was.seated_at
          }
        }
      }
    }
  }

  expect served > 0
}

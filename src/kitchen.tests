type Scene { kitchen: Kitchen = Kitchen.new(100), room: Room = Room.new(), now: Size = 0 }

fn Scene.wait(edit self, ticks: Int) {
  for _ in 0..ticks {
    @now += 1
    @kitchen.tick(edit @room, @now)
  }
}

// Gives all of the commands at once, and waits until they're done.
fn Scene.run(edit self, commands: [Command]) {
  for command in commands { @kitchen.command(command, edit @room, @now) }
  while not @kitchen.queued.is_empty() or @kitchen.tower.busy_ticks > 0 { @wait(1) }
}

fn Scene.dishes(self) -> List<Dish> { @kitchen.tower.baskets.map(basket => basket.dish) }

fn Scene.news(self) -> News? { @kitchen.news?.0 }

test "commands that are typed ahead are done in order, lifting where they need to" {
  var scene = Scene {}
  scene.run([:add(:har_gow), :add(:siu_mai), :down, :down, :add(:pork_bun)])
  expect scene.dishes() == [:pork_bun, :har_gow, :siu_mai] and scene.kitchen.tower.is_lifted

  // That's three slips, and a lift of two baskets.
  expect scene.now == 3 * 3 + 6
}

test "a lifted section stays up until it's set back or the marker moves" {
  var scene = Scene {}
  scene.run([:add(:har_gow), :down, :lift_or_set_back])
  scene.wait(50)
  expect scene.kitchen.tower.is_lifted
  scene.run([each(Command.lift_or_set_back, Command.up, Command.down)])
  expect not scene.kitchen.tower.is_lifted
}

test "a finished dish is served when it's taken out" {
  var scene = Scene {}
  expect scene.room.seat([:rice_roll], 0)
  scene.run([:add(:rice_roll)])
  scene.wait(80)
  expect scene.room.takings() == 0
  scene.run([:take_out])
  expect scene.news() is some(:served(_, :a)) and scene.room.takings() == 12
  expect scene.dishes() == [] and scene.kitchen.counter is none
}

test "an unfinished basket waits on the counter, and can go back in at another height" {
  var scene = Scene {}
  expect scene.room.seat([:siu_mai], 0)
  scene.run([:add(:har_gow), :add(:siu_mai), :take_out])
  expect scene.kitchen.counter?.dish == :siu_mai and scene.room.takings() == 0
  scene.run([:take_out])
  expect scene.news() == :counter_is_full and scene.dishes() == [:har_gow]
  scene.run([:down, :put_back])
  expect scene.dishes() == [:siu_mai, :har_gow] and scene.kitchen.counter is none
}

test "a basket that's put back has cooled, and has kept its cooking" {
  var scene = Scene {}
  scene.run([:add(:har_gow)])
  scene.wait(40)
  cooked = scene.kitchen.tower.baskets[0].cooked
  scene.run([:take_out])
  scene.wait(7)
  scene.kitchen.command(:put_back, edit scene.room, scene.now)
  expect cooked > 0
  expect scene.kitchen.tower.baskets == [Basket { dish: :har_gow, chill: 20, cooked }]
}

test "a finished dish on the counter goes to the next table that orders it, unless it's cold" {
  // After a delay of 47 ticks, it turns cold in the very tick that would serve it.
  (delay, sales, tips) = each((10, 4, 8), (46, 4, 8), (47, 0, 0), (60, 0, 0))
  var scene = Scene {}
  scene.run([:add(:rice_roll)])
  scene.wait(80)
  scene.run([:take_out])
  scene.wait(delay)
  expect scene.room.seat([:rice_roll], scene.now)
  scene.wait(1)
  expect (scene.kitchen.counter is none) == (sales > 0) and scene.room.sales() == sales
  expect scene.room.tips() == tips
}

test "the counter serves the longest wait, ahead of a dish that's slipped out in the same tick" {
  var scene = Scene {}
  scene.run([:add(:rice_roll), :add(:rice_roll)])
  scene.wait(80)
  scene.run([:take_out])
  scene.run([:add(:lotus_rice), :down])
  scene.kitchen.command(:take_out, edit scene.room, scene.now)
  scene.wait(3)
  expect scene.room.seat([:siu_mai], scene.now - 2)
  expect scene.room.seat([:rice_roll], scene.now) and scene.room.seat([:rice_roll], scene.now - 1)
  scene.wait(1)
  expect scene.room.parties.map(party => party.bill) == [0, 4, 4]
  expect scene.news() is some(:served(Basket { chill: 0, .. }, :b))
  expect scene.kitchen.counter is none and scene.dishes() == [:lotus_rice]
}

test "the bin empties the counter" {
  var scene = Scene {}
  scene.run([:add(:har_gow), :take_out, :bin])
  expect scene.news() is some(:binned(_)) and scene.kitchen.counter is none
}

test "a command that can't be done says why, and lifts nothing" {
  (command, news) = each(
    (Command.take_out, News.nothing_marked),
    (Command.put_back, News.counter_is_empty),
    (Command.bin, News.counter_is_empty),
  )
  var scene = Scene {}
  scene.run([:add(:har_gow), :lift_or_set_back])
  expect scene.news() == :nothing_to_lift
  scene.run([:down, command])
  expect scene.news() == news and not scene.kitchen.tower.is_lifted
}

test "a held key queues only a few commands, which can be canceled" {
  var scene = Scene {}
  for _ in 0..100 { scene.kitchen.command(:add(:har_gow), edit scene.room, 0) }
  expect scene.kitchen.queued.size == 8
  scene.kitchen.cancel_queued()
  scene.wait(50)
  expect scene.dishes() == [:har_gow]
}

// The model is a plain list of dishes with a position in it. Nobody is seated, so nothing is
// served.
test "whatever the commands, baskets keep their order and none is lost" (commands: List<Command>) {
  var scene = Scene {}, stack = List<Dish>(), at = 0, counter: Dish? = none
  for command in commands {
    scene.run([command])
    match command {
      :up => if at < stack.size { at += 1 }
      :down => if at > 0 { at -= 1 }
      :lift_or_set_back | :serve(_) => {}
      :add(dish) => {
        stack.insert(at, dish)
        at += 1
      }
      :take_out => if at > 0 and counter is none {
        at -= 1
        counter = stack.remove(at)
      }
      :put_back => if counter.take() is some(dish) {
        stack.insert(at, dish)
        at += 1
      }
      :bin => counter = none
    }

    expect scene.dishes() == stack and scene.kitchen.counter?.dish == counter
  }
}

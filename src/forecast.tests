import ./samples { tower_of }

type ShortStack = List<Basket> where it.size <= 10

test "a tower that's left alone finishes each basket at the forecast tick" (stack: ShortStack) {
  baskets = stack.map(basket => Basket { ..basket, cooked: basket.cooked % 5000 })
  var real = tower_of(baskets, each(100, 150))
  times = ready_times(real.baskets, real.wok_output)
  for tick in 0..=horizon {
    for level, basket in real.baskets {
      expect basket.is_finished() == (times[level] is some(time) and time <= tick)
    }

    _ = real.tick()
  }
}

test "the same dish takes longer the higher it goes in" {
  stack = List.filled(3, Basket.new(:spareribs))
  times = [0, 1, 2, 3].map(level => ready_time_if_added(stack, 100, level, :har_gow) else horizon)
  expect times[0] < times[1] < times[2] < times[3] < horizon
}

test "the time for a dish that might be added is the time that it gets once it is" {
  (bottom, top) = (Basket.new(:siu_mai), Basket.new(:lotus_rice))
  expect ready_time_if_added([bottom, top], 100, 1, :pork_bun)
    == ready_times([bottom, Basket.new(:pork_bun), top], 100)[1]
}

test "a basket that the steam hardly reaches has no ready time" {
  expect ready_times(List.filled(30, Basket.new(:lotus_rice)), 100)[29] is none
}

test "the basket that finishes first is meant for the table that has waited longest" {
  var room = Room.new()
  expect room.seat([:har_gow], 0) and room.seat([:har_gow, :siu_mai], 1)
  stack = [Basket.new(:har_gow), Basket.new(:har_gow), Basket.new(:har_gow).soaked(1200)]
  expect prospects(stack, 100, room, 2).map(prospect => prospect.table)
    == [some(:b), none, some(:a)]
  expect shortfall(:har_gow, stack, room) == 0 and shortfall(:siu_mai, stack, room) == 1
}

test "a basket with no ready time comes last for a table" {
  var room = Room.new()
  expect room.seat([:lotus_rice], 0)
  tall = prospects(List.filled(30, Basket.new(:lotus_rice)), 100, room, 0)
  expect tall[0].table == :a and tall[1..].all(prospect => prospect.table is none)
}

test "a party that has walked out needs no baskets" {
  var room = Room.new()
  expect room.seat([:har_gow], 0)
  room.lose_impatient(750)
  expect shortfall(:har_gow, [], room) == 0
}

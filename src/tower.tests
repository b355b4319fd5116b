import ./basket { Dish }

fn Tower.wait_for_hands(edit self) {
  while @busy_ticks > 0 { _ = @tick() }
}

fn Tower.dishes(self) -> List<Dish> { @baskets.map(basket => basket.dish) }

fn hot_tower(dishes: [Dish], marker: Size) -> Tower {
  require marker <= dishes.size

  Tower { wok_output: 100, baskets: dishes.map(dish => Basket { dish, chill: 0 }), marker }
}

test "a basket is slipped in under a lifted section, which keeps its order" {
  var tower = hot_tower([:rice_roll, :har_gow, :siu_mai], 1)
  tower.lift()
  tower.wait_for_hands()
  tower.slip_in(Basket.new(:lotus_rice))
  tower.set_back()
  expect tower.dishes() == [:rice_roll, :lotus_rice, :har_gow, :siu_mai]
}

test "a basket is slipped out from under a lifted section" {
  var tower = hot_tower([:rice_roll, :har_gow, :siu_mai], 1)
  tower.lift()
  tower.wait_for_hands()
  expect tower.slip_out().dish == :rice_roll
  expect tower.dishes() == [:har_gow, :siu_mai] and tower.marked() is none
}

test "the top of the stack needs no lift" {
  expect hot_tower([:har_gow], 1).can_slip() and not hot_tower([:har_gow], 0).can_slip()
}

test "nothing can be slipped in or out until the lift is over" {
  (marker, ticks) = each((3, 4), (0, 10))
  var tower = hot_tower([:har_gow, :har_gow, :har_gow, :har_gow], marker)
  tower.lift()
  for _ in 0..ticks {
    expect not tower.can_slip()
    _ = tower.tick()
  }

  expect tower.can_slip()
}

test "steam escapes at the gap, and the baskets above it cool until they're set back" {
  var tower = hot_tower([:har_gow, :har_gow], 1)
  tower.lift()
  expect tower.tick() == 89
  expect tower.baskets
    == [Basket { dish: :har_gow, chill: 0, cooked: 11 }, Basket { dish: :har_gow, chill: 2 }]

  tower.set_back()
  expect tower.tick() == 79
  expect tower.baskets[1] == Basket { dish: :har_gow, chill: 0, cooked: 8 }
}

test "steam warms a basket before it cooks it" {
  fresh = Basket.new(:har_gow)
  expect fresh.soaked(199) == Basket { dish: :har_gow, chill: 1 }
  expect fresh.soaked(250) == Basket { dish: :har_gow, chill: 0, cooked: 50 }
}

test "a dish is finished, and later soggy" {
  hot = Basket { dish: :har_gow, chill: 0 }
  expect not hot.soaked(899).is_finished() and hot.soaked(900).is_finished()
  expect not hot.soaked(1349).is_soggy() and hot.soaked(1350).is_soggy()
}

test "a stone-cold basket is twice as thirsty as a hot one" {
  dish = each(Dish.all)
  expect Basket.new(dish).thirst() == 2 * Basket { dish, chill: 0 }.thirst()
}

test "off the steam, a basket is cold after five seconds and stone cold after ten" {
  dish = each(Dish.all)
  var basket = Basket { dish, chill: 0 }
  for tick in 1..=120 {
    basket = basket.cooled()
    expect basket.is_cold() == (tick > 50)
    expect (basket == Basket.new(dish)) == (tick >= 100)
  }
}

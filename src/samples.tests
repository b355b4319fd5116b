// Baskets and towers that several modules' tests start from.
import ./basket { Basket, Dish }
import ./tower { Tower }

// Warmed up, with no cooking yet.
pub fn hot(dish: Dish) -> Basket { Basket { dish, chill: 0 } }

// Hot, and only just finished.
pub fn finished(dish: Dish) -> Basket { Basket { dish, chill: 0, cooked: dish.cooking } }

// The baskets are slipped in from the bottom up, so the lower ones have steamed for a few ticks.
pub fn tower_of(stack: [Basket], wok_output: Size = 100) -> Tower {
  var tower = Tower.new(wok_output)
  for basket in stack {
    while not tower.can_slip() { _ = tower.tick() }
    tower.slip_in(basket)
  }

  tower
}

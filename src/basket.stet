// The menu, and one bamboo basket as it warms, cooks and cools. Heat is counted in units of steam.

// - `density` is the percentage of the passing steam that a hot basket soaks up.
// - `warming` is the steam that takes it from stone cold to hot.
// - `cooking` is the steam that it needs after that.
pub table Dish | title: Str   | density: Int | warming: Int | cooking: Int | price: Int {
  rice_roll    | "Rice roll"  | 8            | 100          | 500          | 4
  har_gow      | "Har gow"    | 11           | 200          | 900          | 4
  siu_mai      | "Siu mai"    | 15           | 400          | 1700         | 6
  pork_bun     | "Pork bun"   | 19           | 500          | 2600         | 6
  spareribs    | "Spareribs"  | 26           | 900          | 4300         | 8
  lotus_rice   | "Lotus rice" | 33           | 1400         | 6400         | 10
}

// Off the steam, a hot basket is stone cold after this many ticks.
const ticks_to_cool = 100

// A dish turns soggy once it has had this percentage of the cooking that it needs.
const soggy_percent = 150

pub fn Dish.soggy_at(self) -> Int { @cooking * soggy_percent / 100 }

// `chill` is the steam that the basket needs before it goes on cooking, and `cooked` is the steam
// that has gone into cooking it so far.
pub data Basket { dish: Dish, chill: Size, cooked: Size = 0 } where chill <= dish.warming

// Every basket starts stone cold.
pub fn Basket.new(dish: Dish) -> Basket { Basket { dish, chill: dish.warming } }

pub fn Basket.is_finished(self) -> Bool {
  // The claims that nobody gets raw food rest on this.
  claim result == (@cooked >= @dish.cooking) and (@cooked > 0 or not result)

  @cooked >= @dish.cooking
}

pub fn Basket.is_soggy(self) -> Bool { @cooked >= @dish.soggy_at() }

pub fn Basket.is_cold(self) -> Bool { @chill * 2 > @dish.warming }

// A cold basket stops being spoiled once it has warmed up, but a soggy one never does.
pub fn Basket.is_spoiled(self) -> Bool {
  // The claims about tips rest on this.
  claim result == (2 * @cooked >= 3 * @dish.cooking or 2 * @chill > @dish.warming)

  @is_soggy() or @is_cold()
}

// The percentage of the passing steam that it soaks up, which doubles when it's stone cold.
pub fn Basket.thirst(self) -> Int {
  claim 0 < result < 100
  claim if @chill == 0 { result == @dish.density }
  claim if @chill == @dish.warming { result == 2 * @dish.density }

  @dish.density + @dish.density * @chill / @dish.warming
}

// The denser dish soaks up more, both fresh and hot.
pub proof fn denser_is_thirstier(light: Dish, dense: Dish) {
  require light.density < dense.density
  claim Basket.new(light).thirst() < Basket.new(dense).thirst()
  claim Basket { dish: light, chill: 0 }.thirst() < Basket { dish: dense, chill: 0 }.thirst()
}

// All the heat that a basket holds, counted from when it was fresh.
pub spec fn heat(basket: Basket) -> Int { basket.dish.warming - basket.chill + basket.cooked }

// Steam warms a basket first, and what's left over cooks it.
pub fn Basket.soaked(self, units: Size) -> Basket {
  claim result.dish == @dish and heat(result) == heat(self) + units
  claim result.cooked >= @cooked and result.chill <= @chill
  claim if result.cooked > @cooked { result.chill == 0 }

  warming = min(units, @chill)
  Basket { dish: @dish, chill: @chill - warming, cooked: @cooked + units - warming }
}

// The basket after one tick off the steam. Cooking is never undone.
pub fn Basket.cooled(self) -> Basket {
  claim result.dish == @dish and result.cooked == @cooked
  claim result.chill > @chill or result.chill == @dish.warming

  Basket { ..self, chill: min(@chill + @dish.warming / ticks_to_cool, @dish.warming) }
}

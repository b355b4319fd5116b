// The days of the week: how each one's shift differs, and what earns its stars.
import random
import ./basket { Dish }
import ./dining { Mood, Table }

// - `table_count` and `dish_count` count from table A and from dish 1.
// - `open_seconds` is how long the doors are open.
// - `wok_output` is the units of steam that enter the stack in each tick.
pub table Day | table_count: Size | dish_count: Size | open_seconds: Size | wok_output: Size {
  monday      | 2                 | 3                | 90                 | 100
  tuesday     | 3                 | 5                | 120                | 100
  wednesday   | 4                 | 6                | 180                | 100
  thursday    | 4                 | 6                | 180                | 150
  friday      | 4                 | 6                | 180                | 100
  saturday    | 4                 | 6                | 180                | 100
}

pub fn Day.title(self) -> Text { @name[..1].upper_ascii() + @name[1..] }

pub fn Day.tables(self) -> List<Table> { copy Table.all[..@table_count] }

pub fn Day.menu(self) -> List<Dish> { copy Dish.all[..@dish_count] }

// The mood of the party that comes after this many others.
pub fn Day.mood_of(self, earlier_parties: Size) -> Mood {
  if self is :friday and earlier_parties % 3 == 2 { :hurried } else { :relaxed }
}

// Chooses an order of `size` dishes, or as near to that as the day allows, in the menu's order.
pub fn Day.draw_order(self, size: Size, mood: Mood, edit rng: random.Rng) -> List<Dish> {
  var order = match self {
    :monday => rng.sample(@menu(), 2)
    :tuesday => rng.sample(@menu(), min(size, 3))
    :wednesday | :thursday | :friday => rng.sample(@menu(), size)
    :saturday => {
      dishes = rng.sample(@menu(), 2)
      [dishes[0], dishes[0], dishes[1]]
    }
  }

  // A party in a hurry keeps only its two lowest-numbered dishes. It still draws them all, so that
  // a seed gives Friday the same parties as Wednesday.
  order.sort_by(dish => Int(dish))
  if mood is :hurried { order.truncate(2) }
  order
}

// The takings that earn five stars, in dollars.
table five_star_figure(day: Day) -> Int {
  :monday    => 270
  :tuesday   => 450
  :wednesday => 600
  :thursday  => 840
  :friday    => 600
  :saturday  => 480
}

// The takings that earn each star, from the first to the fifth.
fn Day.star_figures(self) -> [Int; 5] {
  most = five_star_figure(self)
  [most / 6, most * 2 / 5, most * 3 / 5, most * 4 / 5, most]
}

pub fn Day.stars(self, takings: Int) -> Size { @star_figures().count(figure => takings >= figure) }

// The dollars that these takings lack for another star, or none if they earn all five.
pub fn Day.missing_for_next_star(self, takings: Int) -> Int? {
  @star_figures().first_where(figure => takings < figure).map(figure => figure - takings)
}

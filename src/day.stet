// The days of the week: how each one's shift differs, and what earns its stars.

// - `wok_output` is the units of steam that enter the stack in each tick.
// - `five_stars` is the takings that earn five stars, in dollars.
pub table Day | title: Str  | wok_output: Size | five_stars: Int {
  wednesday   | "Wednesday" | 100              | 600
  thursday    | "Thursday"  | 150              | 840
}

// The takings that earn each star, from the first to the fifth.
fn Day.star_figures(self) -> [Int; 5] {
  [@five_stars / 6, @five_stars * 2 / 5, @five_stars * 3 / 5, @five_stars * 4 / 5, @five_stars]
}

pub fn Day.stars(self, takings: Int) -> Size { @star_figures().count(figure => takings >= figure) }

// A player for the tests, who presses keys and reads the screen of a Session, with no terminal.
// Setups that only one subject needs are at the top of that subject's tests.
import extra/term_ui as ui
import ./app { App }
import ./basket { Dish }
import ./day { Day }
import ./dining { Table }
import ./finished_shifts
import ./layout { TableRows }
import ./save
import ./shift { Seed, Shift }
import ./view
import ./week { Week }

pub const up = "\x1b[A"
pub const down = "\x1b[B"

// By default, on the rules page of Wednesday's seed 1.
pub data Player {
  app: App = App.practice(:wednesday, 1),
  session: ui.Session = ui.Session.new((layout.screen_width, layout.screen_height)),
}

// **Starting.**

// In practice, with the doors just opened.
pub fn Player.at_work(day: Day = :wednesday, seed: Seed = 1) -> Player {
  var player = Player { app: App.practice(day, seed) }
  player.press("\r")
  player
}

// On the week page, from the save that's named "week". The test has to provide a disk.
pub fn Player.from_save() -> Player { Player { app: App.for_week(save.load("week"), "week") } }

// The same, after saving these bests from Monday on.
pub fn Player.with_bests(bests: [Int]) -> Player {
  var progress = Week.new()
  for index, best in bests { _ = progress.record(Day.all[index], best) }
  _ = save.store("week", progress)
  Player.from_save()
}

// **Playing.** `wait` goes through the screen, as time does in the real game. The `skip` helpers
// and `press_at` tick the app directly, which is much quicker. But they draw nothing, go on while
// the terminal is too small, and don't save a shift that ends.

pub fn Player.press(edit self, keys: Str) {
  @session.send_keys(keys)
  _ = @screen()
}

pub fn Player.wait(edit self, ticks: Int) {
  for _ in 0..ticks {
    @session.advance(100ms)
    _ = @screen()
  }
}

pub fn Player.skip_until(edit self, is_reached: fn(Shift) -> Bool) {
  while not is_reached(@app.shift) { @app.tick() }
}

// The time is from when the doors opened.
pub fn Player.skip_to(edit self, time: Duration) {
  @skip_until(game => game.now >= time.ms() / 100)
}

pub fn Player.skip_until_marked_is_finished(edit self) {
  @skip_until(game => game.kitchen.tower.marked()?.is_finished() == true)
}

pub fn Player.skip_to_results(edit self) {
  while @app.phase is :playing { @app.tick() }
}

pub fn Player.press_at(edit self, time: Duration, keys: Str) {
  @skip_to(time)
  @press(keys)
}

// Skips to 200 seconds with this dish's key held down, which leaves 667 baskets in the tower.
pub fn Player.skip_piling_up(edit self, dish: Dish) {
  while @app.shift.now < 2000 {
    @app.shift.command(:add(dish))
    @app.tick()
  }
}

// Ends the shift that's under way as a scripted cook did, who took just these dollars. Its last
// tick goes through the screen, so it's saved.
pub fn Player.finish_with(edit self, takings: Int) {
  expect @app.phase is :playing
  @app.shift = finished_shifts.shift_that_took(@app.shift.day, takings)
  @wait(1)
}

// Skips to this time, at which the score has to change, and not before.
pub fn Player.expect_sale_at(edit self, time: Duration, news: Str) {
  before = @score()
  @skip_to(time - 100ms)
  expect @score() == before
  @skip_to(time)
  expect @score() != before and @status() == news
}

// **Reading the screen.**

pub fn Player.screen(edit self) -> Text {
  @session.render((edit provider) => with ui.View = edit provider { view.show(edit @app) }).text()
}

pub fn Player.row(edit self, index: Size) -> Text { @screen().lines()[index] }

// The first row of the screen that has this text.
pub fn Player.row_with(edit self, text: Str) -> Text {
  screen = @screen()
  screen.lines().first_where(line => line.contains(text)) else panic("no {text} in\n{screen}")
}

pub fn Player.header(edit self) -> Text { @row_with("STEAMER TOWER") }

pub fn Player.score(edit self) -> Text {
  @header().words().list().last() else panic("the header has the score")
}

pub fn Player.status(edit self) -> Text { @row(layout.status_row).trim() }

pub fn Player.table(edit self, table: Table) -> TableRows {
  layout.table_rows(@screen().lines(), table)
}

// What the menu says under this dish.
pub fn Player.menu_note(edit self, dish: Dish) -> Text {
  start = 1 + layout.menu_item_width * Int(dish)
  layout.cells(@row(layout.menu_notes_row), start, start + layout.menu_item_width)
}

// What the results show beside this label.
pub fn Player.figure(edit self, label: Str) -> Text { @row_with(label).replace(label, "").trim() }

// The end of a day's row on the week page, with single spaces.
pub fn Player.standing(edit self, day: Day) -> Text {
  layout.cells(@row_with(day.title()), layout.standing_column).words().list().join(" ")
}

// **Looking behind the screen.**

pub fn Player.dishes(self) -> List<Dish> {
  @app.shift.kitchen.tower.baskets.map(basket => basket.dish)
}

// How many baskets are below the marker, and how many are in the air.
pub fn Player.marker_and_lifted(self) -> (Int, Int) {
  tower = @app.shift.kitchen.tower
  (tower.marker, tower.baskets.size - tower.standing_count())
}

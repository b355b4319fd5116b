// The state of the program, apart from the screen: the week, the shift, and whether it's running.
import ./day { Day }
import ./shift { Seed, Shift }
import ./week { Week, keeps_progress }

pub type Phase = choosing_day | welcome | playing | paused | results

// Where the week is kept. A bare Path has no `==`, and neither would an App that held one.
type SaveFile { path: Path }

SaveFile is Equal {
  fn equals(self, other: SaveFile) -> Bool { @path.display() == other.path.display() }
}

pub type App {
  pub shift: Shift,
  pub readonly phase: Phase = :welcome,
  pub readonly week: Week = Week.new(),
  // Practice has none.
  saved_in: SaveFile?,
  // The day that's marked on the week page.
  pub readonly marked_day: Day = :monday,
  // The day that the last finished shift opened.
  pub readonly opened_day: Day? = none,
  // Whether the last try at saving failed.
  pub readonly is_unsaved: Bool = false,
}
  claim @week.is_open(@marked_day)
  claim every method { keeps_progress(old @week, @week) }

// Practice stays on one day, which may be a locked one.
pub fn App.practice(day: Day, seed: Seed) -> App {
  App { shift: Shift.new(day, seed), saved_in: none }
}

pub fn App.for_week(week: Week, file: Path) -> App {
  // This shift is never played, since choosing a day replaces it.
  var app = App { shift: Shift.new(:monday, 0), week, saved_in: SaveFile { path: file } }
  app.show_week()
  app
}

pub fn App.save_file(self) -> Path? { @saved_in?.path }

pub fn App.is_practice(self) -> Bool { @saved_in is none }

// Gives up any shift that's under way.
pub fn App.show_week(edit self) {
  if @is_practice() { return }
  @phase = :choosing_day
  @marked_day = @week.last_open_day()
}

pub fn App.mark_earlier_day(edit self) {
  @marked_day = Day.all[..Int(@marked_day)].last_where(day => @week.is_open(day)) else return
}

pub fn App.mark_later_day(edit self) {
  @marked_day = Day.all[Int(@marked_day) + 1..].first_where(day => @week.is_open(day)) else return
}

pub fn App.choose_marked_day(edit self, seed: Seed) {
  // The week page never starts a locked day.
  claim @week.is_open(@shift.day)

  @shift = Shift.new(@marked_day, seed)
  @phase = :welcome
}

pub fn App.resume(edit self) {
  if @phase is :welcome | :paused { @phase = :playing }
}

pub fn App.pause(edit self) {
  if @phase is :playing { @phase = :paused }
}

// Plays the same day again.
pub fn App.start_shift(edit self, seed: Seed) {
  @shift = Shift.new(@shift.day, seed)
  @phase = :playing
}

pub fn App.tick(edit self) {
  // The shift stands still unless it's being played.
  claim if old @phase is :playing {
    @shift.now == old @shift.now + 1
  } else {
    identical(self, old self)
  }

  // A shift counts when it ends, and not before.
  claim if old @phase is :playing and @shift.is_over() {
    @week.best(@shift.day) == max((old @week).best(@shift.day), @shift.room.takings())
  } else {
    @week == old @week
  }

  if @phase is not :playing { return }
  @shift.tick()
  if @shift.is_over() {
    @phase = :results
    opened = @week.record(@shift.day, @shift.room.takings())
    if not @is_practice() { @opened_day = opened }
  }
}

// `saved` is the week that's now in the file, with other games' bests, or none if saving failed.
pub fn App.note_save(edit self, saved: Week?) {
  @is_unsaved = saved is none
  if saved is some(latest) { @week.merge(latest) }
}

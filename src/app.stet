// The state of the program, apart from the screen: the shift, and whether it's running.
import ./day { Day }
import ./shift { Seed, Shift }
import ./week { Week, keeps_progress }

pub type Phase = welcome | playing | paused | results

pub type App {
  pub shift: Shift,
  pub readonly phase: Phase = :welcome,
  pub readonly week: Week = Week.new(),
}
  claim every method { keeps_progress(old @week, @week) }

pub fn App.new(day: Day, seed: Seed) -> App { App { shift: Shift.new(day, seed) } }

pub fn App.resume(edit self) {
  if @phase is :welcome | :paused { @phase = :playing }
}

pub fn App.pause(edit self) {
  if @phase is :playing { @phase = :paused }
}

// Plays the same day again.
pub fn App.start_shift(edit self, seed: Seed) {
  @shift = Shift.new(@shift.day, seed)
  @phase = :playing
}

pub fn App.tick(edit self) {
  // The shift stands still unless it's being played.
  claim if old @phase is :playing { @shift.now == old @shift.now + 1 } else { self == old self }

  // A shift counts when it ends, and not before.
  claim if old @phase is :playing and @shift.is_over() {
    @week.best(@shift.day) == max((old @week).best(@shift.day), @shift.room.takings())
  } else {
    @week == old @week
  }

  if @phase is not :playing { return }
  @shift.tick()
  if @shift.is_over() {
    @phase = :results
    _ = @week.record(@shift.day, @shift.room.takings())
  }
}

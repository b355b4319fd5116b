// The state of the program, apart from the screen: the shift, and whether it's running.
import ./day { Day }
import ./shift { Seed, Shift }

pub type Phase = welcome | playing | paused | results

pub type App {
  pub shift: Shift,
  pub readonly phase: Phase = :welcome,
  // The most that any finished shift has taken since the program started.
  pub readonly best: Int = 0,
}

pub fn App.new(day: Day, seed: Seed) -> App { App { shift: Shift.new(day, seed) } }

pub fn App.resume(edit self) {
  if @phase is :welcome | :paused { @phase = :playing }
}

pub fn App.pause(edit self) {
  if @phase is :playing { @phase = :paused }
}

// Plays the same day again.
pub fn App.start_shift(edit self, seed: Seed) {
  @shift = Shift.new(@shift.day, seed)
  @phase = :playing
}

pub fn App.tick(edit self) {
  // The shift stands still unless it's being played.
  claim if old @phase is :playing { @shift.now == old @shift.now + 1 } else { self == old self }
  claim @best >= old @best

  if @phase is not :playing { return }
  @shift.tick()
  if @shift.is_over() {
    @phase = :results
    @best = max(@best, @shift.room.takings())
  }
}

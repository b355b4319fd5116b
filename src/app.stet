// The state of the program, apart from the screen.
import ./shift { Seed, Shift }

pub data App { shift: Shift }

pub fn App.new(seed: Seed) -> App { App { shift: Shift.new(seed) } }

pub fn App.tick(edit self) {
  if not @shift.is_over() { @shift.tick() }
}

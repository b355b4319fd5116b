// What the screen shows, and what each key does.
import extra/term_ui as ui
import extra/tui { Key }
import ./app { App }
import ./basket { Dish }
import ./kitchen { Command }
import ./paint
import ./shift { ticks_per_second }
import ./shift_view

// The game is drawn on a stage in the middle of the terminal.
const min_stage_height = 24
const max_stage_height = 32

table command_keys(command: Command) -> List<Key> {
  :up               => [:up, :char('k')]
  :down             => [:down, :char('j')]
  :lift_or_set_back => [:char(' ')]
  :add(dish)        => [:char(paint.digit(dish))]
  :take_out         => [:enter]
  :put_back         => [:char('c')]
  :bin              => [:char('x')]
}

const commands: List<Command> = Dish.all.map(dish => Command.add(dish))
  + [Command.up, :down, :lift_or_set_back, :take_out, :put_back, :bin]

// This runs again after every key or timer, so the state changes only inside a handler.
pub fn show(edit app: App) {
  if ui.every("tick", 1s / ticks_per_second) { app.tick() }
  for command in commands {
    for key in command_keys(command) {
      if ui.is_pressed(key) { app.shift.command(command) }
    }
  }

  if ui.is_pressed(:backspace) { app.shift.cancel_queued() }
  if ui.is_pressed(:char('q')) { ui.quit() }
  ui.canvas((edit frame) => {
    stage = shift_view.draw(app.shift, frame.rows.clamp(min_stage_height, max_stage_height))
    frame = paint.blank(frame.columns, frame.rows)
    frame.put_frame(
      max(frame.columns - stage.columns, 0) / 2,
      max(frame.rows - stage.rows, 0) / 2,
      stage,
    )
  })
}

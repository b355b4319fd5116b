// What the screen shows, and what each key does.
import extra/term_ui as ui
import extra/tui { Frame, Key }
import ./app { App }
import ./basket { Dish }
import ./dining { Table }
import ./kitchen { Command }
import ./pages
import ./paint { max_stage_height, min_stage_height, stage_width }
import ./saving
import ./shift { fresh_seed, ticks_per_second }
import ./shift_view

table command_keys(command: Command) -> List<Key> {
  :up               => [:up, :char('k')]
  :down             => [:down, :char('j')]
  :lift_or_set_back => [:char(' ')]
  :add(dish)        => [:char(paint.digit(dish))]
  :take_out         => [:enter]
  :serve(table)     => [:char(Char(table.letter[0]))]
  :put_back         => [:char('c')]
  :bin              => [:char('x')]
}

const commands: List<Command> = Dish.all.map(dish => Command.add(dish))
  + Table.all.map(table => Command.serve(table))
  + [Command.up, :down, :lift_or_set_back, :take_out, :put_back, :bin]

// This runs again after every key or timer, so the state changes only inside a handler.
pub fn show(edit app: App) {
  ui.with_size((columns, rows) => {
    if columns < stage_width or rows < min_stage_height {
      // No timer runs here, so the shift waits until the player can see it.
      ui.text("Make the terminal at least {stage_width} by {min_stage_height}, or press q.")
      if ui.is_pressed(:char('q')) { ui.quit() }
      return
    }

    handle_events(edit app)
    ui.canvas((edit frame) => {
      stage = draw_stage(app, rows.clamp(min_stage_height, max_stage_height))
      frame = paint.blank(columns, rows)
      frame.put_frame((columns - stage.columns) / 2, (rows - stage.rows) / 2, stage)
    })
  })
}

fn handle_events(edit app: App) {
  match app.phase {
    :choosing_day => {
      if is_any_pressed(command_keys(:up)) { app.mark_earlier_day() }
      if is_any_pressed(command_keys(:down)) { app.mark_later_day() }
      if ui.is_pressed(:enter) { app.choose_marked_day(fresh_seed()) }
      if ui.is_pressed(:char('q')) { ui.quit() }
    }
    :playing => {
      run_clock(edit app)
      handle_shift_keys(edit app)
    }
    :welcome | :paused => {
      if is_any_pressed([:enter, :char(' '), :char('p')]) { app.resume() }
      if ui.is_pressed(:char('w')) { app.show_week() }
      if ui.is_pressed(:char('q')) { ui.quit() }
    }
    // Enter and Space do nothing here, since the player may still be pressing them.
    :results => {
      if ui.is_pressed(:char('n')) { app.start_shift(fresh_seed()) }
      if ui.is_pressed(:char('r')) { app.start_shift(app.shift.seed) }
      if ui.is_pressed(:char('w')) { app.show_week() }
      if ui.is_pressed(:char('q')) { ui.quit() }
    }
  }
}

fn run_clock(edit app: App) {
  if ui.every("tick", 1s / ticks_per_second) {
    app.tick()
    if app.phase is :results { saving.after_shift(edit app) }
  }
}

fn handle_shift_keys(edit app: App) {
  for command in commands {
    if is_any_pressed(command_keys(command)) { app.shift.command(command) }
  }

  // Some terminals send Backspace as Ctrl-H.
  if ui.is_pressed(:backspace) or ui.is_pressed(:char('h'), mods: :ctrl) {
    app.shift.cancel_queued()
  }

  // q is next to 1 and 2 on the keyboard, so it takes a second press to quit.
  if is_any_pressed([:char('p'), :char('q'), :escape]) { app.pause() }
}

fn is_any_pressed(keys: [Key]) -> Bool { keys.any(key => ui.is_pressed(key)) }

fn draw_stage(app: App, height: Size) -> Frame {
  day = app.shift.day
  exits: List<(Str, Str)> = if app.is_practice() {
    [("q", "quit")]
  } else {
    [("w", "the week"), ("q", "quit")]
  }

  match app.phase {
    :choosing_day => pages.week_page(app.week, app.marked_day, app.is_unsaved)
    :welcome => pages.instructions("THE STEAMER TOWER", day, [("Enter", "open the doors")] + exits)
    :playing => shift_view.draw(app.shift, height)
    :paused => pages.instructions("PAUSED", day, [("Enter", "carry on")] + exits)
    :results => pages.results(app, exits)
  }
}

// The size, colors and small shapes that every part of the screen shares. The game paints its own
// dark background, so that it looks the same on a light terminal.
import extra/tui { Color, Frame, Style }
import ./basket { Dish }
import ./day { Day }
import ./dining { Table }
import ./shift { ticks_per_second }

// The game is drawn on a stage in the middle of the terminal. Only a shift uses more than the least
// height.
pub const stage_width = 80
pub const min_stage_height = 24
pub const max_stage_height = 32

pub const night: Color = :numbered(234)
pub const slate: Color = :numbered(237)
pub const gray: Color = :numbered(245)
pub const white: Color = :numbered(255)
pub const bamboo: Color = :numbered(180)
pub const dark_bamboo: Color = :numbered(137)
pub const brown: Color = :numbered(94)
pub const frost: Color = :numbered(153)
pub const jade: Color = :numbered(114)
pub const gold: Color = :numbered(220)
pub const flame: Color = :numbered(208)
pub const red: Color = :numbered(203)
pub const lacquer: Color = :numbered(88)

pub table table_color(table: Table) -> Color {
  :a => :numbered(211)
  :b => :numbered(80)
  :c => :numbered(186)
  :d => :numbered(147)
}

pub fn ink(color: Color, background: Color = night) -> Style { Style { color, background } }

pub fn bold(color: Color, background: Color = night) -> Style {
  Style { color, background, bold: true }
}

pub fn blank(columns: Int, rows: Int) -> Frame {
  var frame = Frame.new((columns, rows))
  for row in 0..rows { frame.put(0, row, " ".repeat(frame.columns), ink(white)) }
  frame
}

pub fn put_centered(edit frame: Frame, row: Int, text: Str, style: Style) {
  frame.put((frame.columns - text.char_count()) / 2, row, text, style)
}

// A centered line of keys, each with what it does.
pub fn put_keys(edit frame: Frame, row: Int, keys: [(Str, Str)], gap: Size = 3) {
  total = keys.sum(((key, action)) => key.char_count() + 1 + action.char_count() + gap) - gap
  var column = (frame.columns - total) / 2
  for (key, action) in keys {
    frame.put(column, row, key, bold(gold))
    column += key.char_count() + 1
    frame.put(column, row, action, ink(gray))
    column += action.char_count() + gap
  }
}

// A bar that's `width` cells wide when it's full, in steps of an eighth of a cell.
pub fn bar(part: Int, whole: Int, width: Size) -> Text {
  require whole > 0

  partial_cells = ["", "▏", "▎", "▍", "▌", "▋", "▊", "▉"]
  eighths = part.clamp(0, whole) * width * 8 / whole
  "{"█".repeat(eighths / 8)}{partial_cells[eighths % 8]}".pad_end(width)
}

// The key that adds this dish.
pub fn digit(dish: Dish) -> Char { Char('1' + u8(Int(dish))) }

// The keys that serve the day's tables, such as "A-B".
pub fn table_keys(day: Day) -> Text { "A-{Table.all[day.table_count - 1].letter}" }

// Rounds up, so that a countdown shows 0 only when it's over.
pub fn seconds(ticks: Int) -> Int { ticks.ceil_div(ticks_per_second) }

// A forecast's time, which is none if it's too far off.
pub fn countdown(ticks: Size?) -> Text {
  if ticks is some(known) { "{seconds(known)}s" } else { "99+" }
}

expect bar(0, 10, 2) == "  " and bar(3, 4, 2) == "█▌" and bar(11, 10, 2) == "██"
expect countdown(1) == "1s" and countdown(20) == "2s" and countdown(none) == "99+"

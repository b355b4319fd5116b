// Draws the wok and the tower, with the steam that each basket takes on its left and its forecast
// on its right.
import extra/tui { Frame, Style }
import ./basket { Basket }
import ./forecast { Prospect }
import ./paint { bold, ink }
import ./steam { Flow }
import ./tower { Tower }

pub const width = 46
const gauge_width = 8
const basket_column = 14
const basket_width = 22
const wok_height = 2

// What's on one row of the screen. A basket is known by its level, where 0 is on the wok.
type Row = body(Size) | rim(Size) | gap | lid

// From the bottom up.
fn rows_of(tower: Tower, has_rims: Bool) -> List<Row> {
  var rows = List<Row>()
  for level in 0..tower.baskets.size {
    if level == tower.standing_count() { rows.push(:gap) }
    rows.push(:body(level))
    if has_rims { rows.push(:rim(level)) }
  }

  if not rows.is_empty() { rows.push(:lid) }
  rows
}

// A tower that doesn't fit loses its rims, and if it's still too tall, it scrolls with the marker.
pub fn draw(tower: Tower, prospects: [Prospect], now: Size, height: Size) -> Frame {
  var frame = paint.blank(width, height)
  stack_rows = height - wok_height
  has_rims = 2 * tower.baskets.size + 2 <= stack_rows
  rows = rows_of(tower, has_rims)
  hidden_below = max(min(tower.marker - stack_rows / 2, rows.size - stack_rows), 0)
  flow = tower.flow()
  for index, row in rows[hidden_below..].first_items(stack_rows) {
    y = stack_rows - 1 - index
    match row {
      :body(level) => {
        draw_basket(edit frame, basket_column, y, tower.baskets[level], underline: not has_rims)
        draw_gauge(edit frame, y, flow, level)
        draw_prospect(edit frame, y, tower.baskets[level], prospects[level])
        if level + 1 == tower.marker { draw_marker(edit frame, y) }
      }
      :rim(level) => draw_rim(edit frame, y, flow, level)
      :gap => draw_gap(edit frame, y, tower, flow, now)
      :lid => frame.put(basket_column + 1, y, "▁▂▃▄▄▅▅▆▆▇▇▆▆▅▅▄▄▃▂▁", ink(paint.dark_bamboo))
    }
  }

  if not tower.is_lifted {
    draw_plume(edit frame, stack_rows - 1 - rows.size + hidden_below, flow, now)
  }

  if hidden_below > 0 {
    frame.put(basket_column, stack_rows, "▼ {hidden_below} more below", ink(paint.gray))
  } else {
    draw_wok(edit frame, stack_rows, tower.wok_output, now)
    if tower.marker == 0 { draw_marker(edit frame, stack_rows) }
  }

  frame
}

fn draw_marker(edit frame: Frame, y: Int) { frame.put(basket_column - 2, y, "▶", bold(paint.gold)) }

pub fn draw_basket(edit frame: Frame, x: Int, y: Int, basket: Basket, underline: Bool = false) {
  dish = basket.dish
  wall = if basket.is_cold() { paint.frost } else { paint.bamboo }
  frame.put(x, y, "▐{" ".repeat(basket_width - 2)}▌", ink(wall))

  // There may be no color, so a cold basket says so too, in part of its bar's space.
  state = if basket.is_cold() { "cold" } else { "" }
  cells = 7 - state.size
  label = " {dish.title.pad_end(10)} {state}".pad_end(basket_width - 2)
  frame.put(x + 1, y, label, Style { ..ink(paint.night, wall), underline })

  // Once the dish is finished, the bar runs down again until it's soggy.
  (progress, color) = if basket.is_finished() {
    (paint.bar(dish.soggy_at() - basket.cooked, dish.soggy_at() - dish.cooking, cells), paint.jade)
  } else {
    (paint.bar(basket.cooked, dish.cooking, cells), paint.flame)
  }

  frame.put(x + 13 + state.size, y, progress, ink(color, paint.slate))
}

fn draw_rim(edit frame: Frame, y: Int, flow: Flow, level: Size) {
  frame.put(basket_column, y, "══╪═══╪═══╪╪═══╪═══╪══", ink(paint.brown, paint.dark_bamboo))
  if level < flow.soaked.size {
    draw_steam(edit frame, y, flow, reaching(flow, level + 1), 0)
  }
}

fn reaching(flow: Flow, level: Size) -> Int { flow.soaked[level..].sum() + flow.escaping }

// How much of `full` these units come to, if all of the wok's steam would fill it.
fn scaled(units: Int, flow: Flow, full: Int) -> Int { (units * full).ceil_div(reaching(flow, 0)) }

fn draw_gauge(edit frame: Frame, y: Int, flow: Flow, level: Size) {
  soaked = flow.soaked.get(level) else return frame.put(1, y, "cooling", ink(paint.frost))
  draw_steam(edit frame, y, flow, reaching(flow, level), soaked)
  frame.put(gauge_width + 1, y, "{soaked}".pad_start(2), ink(paint.flame))
}

// A column that narrows as it rises. The part that's soaked up at this row is darker.
fn draw_steam(edit frame: Frame, y: Int, flow: Flow, units: Int, soaked: Int) {
  frame.put(0, y, "▓".repeat(scaled(units, flow, gauge_width)), ink(paint.flame))
  passing = scaled(units - soaked, flow, gauge_width)
  frame.put(0, y, "░".repeat(passing), ink(paint.white))
}

fn draw_prospect(edit frame: Frame, y: Int, basket: Basket, prospect: Prospect) {
  (status, style) = if not basket.is_finished() {
    (paint.countdown(prospect.ready_in), ink(paint.white))
  } else if basket.is_soggy() {
    ("soggy", bold(paint.red))
  } else if basket.is_cold() {
    ("cold", bold(paint.frost))
  } else {
    ("READY", bold(paint.jade))
  }

  column = basket_column + basket_width
  frame.put(column, y, status.pad_start(5), style)
  if prospect.is_late { frame.put(column + 5, y, "!", bold(paint.red)) }
  if prospect.table is some(table) {
    frame.put(column + 6, y, " {table.letter} ", bold(paint.night, paint.table_color(table)))
  } else {
    frame.put(column + 7, y, "-", ink(paint.gray))
  }
}

fn draw_gap(edit frame: Frame, y: Int, tower: Tower, flow: Flow, now: Size) {
  draw_wisps(edit frame, y, flow, flow.escaping, now)
  draw_escaping(edit frame, y, flow)
  if tower.busy_ticks > 0 {
    frame.put(
      basket_column + basket_width + 1,
      y,
      "•".repeat(tower.busy_ticks / 2),
      ink(paint.gold),
    )
  }
}

fn draw_plume(edit frame: Frame, y: Int, flow: Flow, now: Size) {
  for rise in 0..3 {
    draw_wisps(edit frame, y - rise, flow, flow.escaping / (rise + 1), now - 3 * rise)
  }

  // If the lid is on the top row, the figure goes beside it.
  draw_escaping(edit frame, if y == -1 { 0 } else { y }, flow)
}

fn draw_escaping(edit frame: Frame, y: Int, flow: Flow) {
  frame.put(0, y, "{flow.escaping} escaping", ink(paint.gray))
}

// There's a wisp for each tenth of the wok's steam, and they sway.
fn draw_wisps(edit frame: Frame, y: Int, flow: Flow, units: Int, now: Int) {
  count = scaled(units, flow, 10)
  for wisp in 0..count {
    shape = ["(", "(", ")", ")", "'"][(now.floor_div(3) + wisp * 2).floor_mod(5)]
    frame.put(basket_column + basket_width / 2 - count + 2 * wisp, y, shape, ink(paint.gray))
  }
}

fn draw_wok(edit frame: Frame, y: Int, wok_output: Size, now: Size) {
  frame.put(basket_column - 1, y, "▀▜████████████████████▛▀▀▀▀▀", ink(paint.gray))
  frame.put(0, y, "{wok_output} steam", ink(paint.gray))
  for tongue in 0..9 {
    flicker = (now / 2 + tongue * tongue) % 3
    color = [paint.red, paint.flame, paint.gold][flicker]
    frame.put(basket_column + 2 + 2 * tongue, y + 1, ["▴▲", "▲▴", "▲▲"][flicker], ink(color))
  }
}

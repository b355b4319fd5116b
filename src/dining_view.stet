// Draws the tables: what each party ordered, when it will be ready, and how long they'll wait.
import extra/tui { Frame, Style }
import ./dining { Departure, Party, Room, Table }
import ./forecast { Prospect }
import ./paint { bold, ink }

const width = 34
const table_height = 4
const height = table_height * Table.all.size

// A party's patience turns red when it has this many ticks left.
const warning_ticks = 150

pub fn draw(room: Room, prospects: [Prospect], now: Size) -> Frame {
  var frame = paint.blank(width, height)
  for index, table in room.tables {
    y = index * table_height
    party = room.party_at(table, now) else {
      frame.put(0, y, " {table.letter}  free".pad_end(width), ink(paint.gray, paint.slate))
      continue
    }

    frame.put(0, y, " {table.letter} ", bold(paint.night, paint.table_color(table)))
    if party.departure is some(departure) {
      draw_farewell(edit frame, y, party, departure)
    } else {
      draw_patience(edit frame, y, party, now)
    }

    // Its two dishes leave the order's second row free.
    if party.mood is :hurried { frame.put(0, y + 2, "In a hurry", bold(paint.flame)) }
    for place, dish in party.ordered {
      (x, row) = (place % 2 * 17, y + 1 + place / 2)
      (status, style) = dish_status(party, place, prospects)
      frame.put(x, row, "{paint.digit(dish)} {dish.title} {status}", style)
    }
  }

  frame
}

fn draw_patience(edit frame: Frame, y: Int, party: Party, now: Size) {
  left = party.leaves_at() - now
  color = if left <= warning_ticks { paint.red } else { paint.gray }
  frame.put(3, y, " ".repeat(width - 3), ink(color, paint.slate))
  frame.put(3, y, paint.countdown(left).pad_start(4), bold(color, paint.slate))
  frame.put(
    8,
    y,
    "━".repeat((left * 11).ceil_div(party.mood.patience_ticks)),
    ink(color, paint.slate),
  )
  if party.first_served_at is some(first) {
    (text, style) = tip_status(party, now - first)
    frame.put(width - 1 - text.char_count(), y, text, style)
  }
}

// What has become of the tip, this long after the first dish.
fn tip_status(party: Party, spread: Int) -> (Text, Style) {
  if party.had_spoiled_dish or spread >= dining.no_tip_ticks {
    ("no tip", ink(paint.gray, paint.slate))
  } else if spread <= dining.together_ticks {
    ("full tip {paint.seconds(dining.together_ticks - spread)}s", bold(paint.gold, paint.slate))
  } else {
    percent = 100 * dining.tip(party.mood, 100, spread) / dining.tip(party.mood, 100, 0)
    ("tip {percent}%", bold(paint.flame, paint.slate))
  }
}

fn draw_farewell(edit frame: Frame, y: Int, party: Party, departure: Departure) {
  (text, color) = match departure.outcome {
    :together => ("All together! ${party.bill} + ${departure.tip} tip", paint.gold)
    :apart => ("Bit by bit: ${party.bill} + ${departure.tip} tip", paint.white)
    :spoiled => ("Soggy or cold: ${party.bill}, no tip", paint.flame)
    :walked_out => ("Walked out!", paint.red)
  }

  frame.put(3, y, " {text}".pad_end(width - 3), bold(paint.night, color))
}

// A dish that nobody has started is the brightest, since it's the player's next job.
fn dish_status(party: Party, place: Size, prospects: [Prospect]) -> (Text, Style) {
  // A doubled dish's entries are served in order, so those that are still awaited are the last.
  dish = party.ordered[place]
  turn = party.awaited.count(it => it == dish) - party.ordered[place..].count(it => it == dish)
  if turn < 0 { return ("✓", ink(paint.gray)) }
  if party.departure is not none { return ("✗", ink(paint.red)) }

  prospect =
    forecast.meant_for(prospects, party.table, dish).get(turn) else return ("", bold(paint.white))
  if prospect.ready_in == 0 { return ("now", bold(paint.jade)) }
  if prospect.is_late {
    return ("{paint.countdown(prospect.ready_in)}!", bold(paint.red))
  }

  (paint.countdown(prospect.ready_in), ink(paint.table_color(party.table)))
}

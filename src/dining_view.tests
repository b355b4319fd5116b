import ./basket { Basket }
import ./samples { finished }

fn shown(room: Room, stack: [Basket], now: Size) -> Text {
  draw(room, forecast.prospects(stack, 100, room, now), now).text()
}

fn room_with_order() -> Room {
  var room = Room.new()
  expect room.seat([:rice_roll, :har_gow, :lotus_rice], 0)
  room
}

test "a table shows its patience, and when each of its dishes will be ready" {
  lines = shown(room_with_order(), [Basket.new(:rice_roll), finished(:har_gow)], 300)
    .lines()
    .map(line => Text() + line.trim_end())
  expect lines[0] == " A  45s ━━━━━━━"
  expect lines[1] == "1 Rice roll 8s   2 Har gow now"
  expect lines[2] == "6 Lotus rice"
  expect lines[4] == " B  free"
}

test "the tip runs down from the first dish" {
  (now, text) = each((100, "full tip 5s"), (185, "tip 50%"), (220, "no tip"))
  var room = room_with_order()
  _ = room.serve(finished(:har_gow), 100)
  expect shown(room, [], now).contains(text) and shown(room, [], now).contains("Har gow ✓")
}

test "a party says how it went as it leaves" {
  (last_at, text) = each((150, "All together! $18 + $36 tip"), (185, "Bit by bit: $18 + $18 tip"))
  var room = room_with_order()
  _ = room.serve(finished(:har_gow), 100)
  _ = room.serve(finished(:rice_roll), 100)
  _ = room.serve(finished(:lotus_rice), last_at)
  expect shown(room, [], last_at).contains(text)
}

test "a party that walks out shows what it missed" {
  var room = room_with_order()
  room.lose_impatient(750)
  expect shown(room, [], 750).contains("Walked out!") and shown(room, [], 750).count("✗") == 3
}

test "a basket's countdown is shown only at the table that will get it" {
  var room = room_with_order()
  expect room.seat([:rice_roll], 1)
  text = shown(room, [Basket.new(:rice_roll)], 1)
  expect text.lines()[1].starts_with("1 Rice roll 8s") and text.lines()[5].trim() == "1 Rice roll"
}

test "the longest dish still has room for its countdown and the late mark" {
  var room = Room.new()
  expect room.seat([:spareribs, :lotus_rice], 0)
  stack = List.filled(30, Basket.new(:siu_mai)) + [Basket.new(:spareribs), Basket.new(:lotus_rice)]
  expect shown(room, stack, 0).lines()[1] == "5 Spareribs 99+! 6 Lotus rice 99+!"
}

test "a party in a hurry says so, and its patience bar runs down from full in 45 seconds" {
  var room = Room.new()
  expect room.seat([:siu_mai, :lotus_rice], 0, :hurried)
  (now, patience) = each((0, " A  45s ━━━━━━━━━━━"), (300, " A  15s ━━━━"))
  lines = shown(room, [], now).lines()
  expect lines[0].trim_end() == patience and lines[2].trim_end() == "In a hurry"
}

fn room_with_doubled_dish() -> Room {
  var room = Room.new()
  expect room.seat([:rice_roll, :rice_roll, :har_gow], 0)
  room
}

test "each entry of a doubled dish has its own countdown or late mark, the soonest first" {
  (fresh, ready) = (Basket.new(:rice_roll), finished(:rice_roll))
  started = Basket { dish: :rice_roll, chill: 0, cooked: 260 }
  cases: List<(List<Basket>, Size, Str)> = [
    ([fresh], 0, "1 Rice roll 8s   1 Rice roll"),
    ([started, fresh], 0, "1 Rice roll 3s   1 Rice roll 8s"),
    ([started, fresh], 700, "1 Rice roll 3s   1 Rice roll 8s!"),
    ([fresh, ready], 0, "1 Rice roll now  1 Rice roll 8s"),
  ]
  for (stack, now, entries) in cases {
    expect shown(room_with_doubled_dish(), stack, now).lines()[1].trim_end() == entries
  }
}

test "one basket of a doubled dish checks off only one entry" {
  var room = room_with_doubled_dish()
  _ = room.serve(finished(:rice_roll), 100)
  expect shown(room, [], 100).lines()[1].trim_end() == "1 Rice roll ✓    1 Rice roll"
  expect shown(room, [Basket.new(:rice_roll)], 100).contains("1 Rice roll ✓    1 Rice roll 8s")
  room.lose_impatient(750)
  expect shown(room, [], 750).contains("1 Rice roll ✓    1 Rice roll ✗")
}

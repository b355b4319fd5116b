fn finished(dish: Dish) -> Basket { Basket { dish, chill: 0, cooked: dish.cooking } }

// The parties sit down one tick apart.
fn room_with(orders: [List<Dish>]) -> Room {
  var room = Room.new()
  for now, order in orders { expect room.seat(order, now) }
  room
}

test "a dish goes to the table that has waited longest for that dish" {
  var room = room_with([[:siu_mai], [:har_gow, :siu_mai], [:har_gow]])
  expect room.serve(finished(:har_gow), 10) == :b
  expect room.serve(finished(:har_gow), 11) == :c
  expect room.serve(finished(:har_gow), 12) is none
}

test "the wait counts, and not the table's letter" {
  var room = room_with([[:siu_mai], [:har_gow]])
  expect room.serve(finished(:siu_mai), 10) == :a
  expect room.seat([:har_gow], 40) and room.parties[2].table == :a
  expect room.serve(finished(:har_gow), 50) == :b
}

test "of two parties that sat down at once, the first to be seated is served" {
  var room = Room.new()
  expect room.seat([:har_gow], 5) and room.seat([:har_gow], 5)
  expect room.serve(finished(:har_gow), 10) == :a
}

test "the tip falls with the time from the first dish to the last" {
  (spread, outcome, tip) = each(
    (0, Outcome.together, 20),
    (50, Outcome.together, 20),
    (51, Outcome.apart, 19),
    (85, Outcome.apart, 10),
    (120, Outcome.apart, 0),
  )
  var room = room_with([[:har_gow, :siu_mai]])
  _ = room.serve(finished(:siu_mai), 300)
  expect room.takings() == 6
  _ = room.serve(finished(:har_gow), 300 + spread)
  expect room.parties[0].departure == Departure { at: 300 + spread, outcome, tip }
  expect room.takings() == 10 + tip
}

test "soggy and cold dishes sell at half price" {
  expect price(finished(:lotus_rice)) == 10
  expect price(finished(:lotus_rice).soaked(4000)) == 5
  expect price(Basket { ..finished(:lotus_rice), chill: 701 }) == 5
}

test "a party that runs out of patience pays for what it had, and gets nothing more" {
  var room = room_with([[:har_gow, :siu_mai]])
  _ = room.serve(finished(:siu_mai), 100)
  room.lose_impatient(749)
  expect room.parties[0].awaits(:har_gow)
  room.lose_impatient(750)
  expect room.parties[0].departure?.outcome == :walked_out
  expect room.serve(finished(:har_gow), 750) is none and room.takings() == 6
}

test "a full room seats nobody until a table has been cleared" {
  var room = room_with([[:har_gow], [:siu_mai], [:har_gow], [:har_gow]])
  expect not room.seat([:pork_bun], 10)
  _ = room.serve(finished(:siu_mai), 100)
  expect not room.seat([:pork_bun], 129)
  expect room.seat([:pork_bun], 130) and room.party_at(:b, 130)?.seated_at == 130
}

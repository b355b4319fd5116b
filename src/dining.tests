import ./samples { finished }

// The parties sit down one tick apart.
fn room_with(orders: [List<Dish>]) -> Room {
  var room = Room.new()
  for now, order in orders { expect room.seat(order, now) }
  room
}

test "a dish goes to the table that has waited longest for that dish" {
  var room = room_with([[:siu_mai], [:har_gow, :siu_mai], [:har_gow]])
  expect room.serve(finished(:har_gow), 10) == :b
  expect room.serve(finished(:har_gow), 11) == :c
  expect room.serve(finished(:har_gow), 12) is none
}

test "the wait counts, and not the table's letter" {
  var room = room_with([[:siu_mai], [:har_gow]])
  expect room.serve(finished(:siu_mai), 10) == :a
  expect room.seat([:har_gow], 40) and room.parties[2].table == :a
  expect room.serve(finished(:har_gow), 50) == :b
}

test "of two parties that sat down at once, the first to be seated is served" {
  var room = Room.new()
  expect room.seat([:har_gow], 5) and room.seat([:har_gow], 5)
  expect room.serve(finished(:har_gow), 10) == :a
}

test "the tip falls with the time from the first dish to the last" {
  (spread, outcome, tip) = each(
    (0, Outcome.together, 20),
    (50, Outcome.together, 20),
    (51, Outcome.apart, 19),
    (85, Outcome.apart, 10),
    (120, Outcome.apart, 0),
  )
  var room = room_with([[:har_gow, :siu_mai]])
  _ = room.serve(finished(:siu_mai), 300)
  expect room.takings() == 6
  _ = room.serve(finished(:har_gow), 300 + spread)
  expect room.parties[0].departure == Departure { at: 300 + spread, outcome, tip }
  expect room.takings() == 10 + tip
}

test "soggy and cold dishes sell at half price" {
  expect price(finished(:lotus_rice)) == 10
  expect price(finished(:lotus_rice).soaked(4000)) == 5
  expect price(Basket { ..finished(:lotus_rice), chill: 701 }) == 5
}

// Just soggy, just cold, and both.
const spoiled_buns = [
  Basket { dish: :pork_bun, chill: 0, cooked: 3900 },
  Basket { dish: :pork_bun, chill: 251, cooked: 2600 },
  Basket { dish: :pork_bun, chill: 500, cooked: 3900 },
]

test "one soggy or cold dish costs the whole tip, whether it comes first, last or between" {
  var baskets: List<Basket> = [finished(:har_gow), finished(:siu_mai)]
  baskets.insert(each(0..3), each(spoiled_buns))
  var room = room_with([[:har_gow, :siu_mai, :pork_bun]])
  for basket in baskets { expect room.serve(basket, 100) == :a }
  expect room.parties[0].departure == Departure { at: 100, outcome: :spoiled, tip: 0 }
  expect room.takings() == 13
}

test "a dish that's nearly soggy and nearly cold earns the full tip" {
  var room = room_with([[:pork_bun]])
  _ = room.serve(Basket { dish: :pork_bun, chill: 250, cooked: 3899 }, 100)
  expect room.parties[0].departure == Departure { at: 100, outcome: :together, tip: 12 }
}

test "a party that had a spoiled dish keeps its turn, and costs no other party its tip" {
  var room = room_with([[:har_gow, :pork_bun], [:har_gow, :pork_bun]])
  expect room.serve(each(spoiled_buns), 10) == :a and room.serve(finished(:har_gow), 11) == :a
  expect room.serve(finished(:pork_bun), 12) == :b and room.serve(finished(:har_gow), 13) == :b
  expect room.seat([:pork_bun], 41) and room.serve(finished(:pork_bun), 50) == :a
  expect room.parties.map(party => party.departure?.tip) == [some(0), some(20), some(12)]
}

test "a party that runs out of patience pays for what it had, and gets nothing more" {
  var room = room_with([[:har_gow, :siu_mai]])
  _ = room.serve(finished(:siu_mai), 100)
  room.lose_impatient(749)
  expect room.parties[0].awaits(:har_gow)
  room.lose_impatient(750)
  expect room.parties[0].departure?.outcome == :walked_out
  expect room.serve(finished(:har_gow), 750) is none and room.takings() == 6
}

test "a full room seats nobody until a table has been cleared" {
  var room = room_with([[:har_gow], [:siu_mai], [:har_gow], [:har_gow]])
  expect not room.seat([:pork_bun], 10)
  _ = room.serve(finished(:siu_mai), 100)
  expect not room.seat([:pork_bun], 129)
  expect room.seat([:pork_bun], 130) and room.party_at(:b, 130)?.seated_at == 130
}

test "a party in a hurry tips four times its bill, which is rounded down only once" {
  (spread, tip) = each((50, 64), (51, 63), (70, 45), (119, 0))
  var room = Room.new()
  expect room.seat([:siu_mai, :lotus_rice], 0, :hurried)
  _ = room.serve(finished(:siu_mai), 300)
  _ = room.serve(finished(:lotus_rice), 300 + spread)
  expect room.tips() == tip
}

test "a party in a hurry waits its turn, and doesn't tip for a spoiled dish" {
  var room = room_with([[:pork_bun]])
  expect room.seat([:pork_bun], 1, :hurried)
  expect room.serve(finished(:pork_bun), 10) == :a and room.serve(each(spoiled_buns), 11) == :b
  expect room.parties[1].departure == Departure { at: 11, outcome: :spoiled, tip: 0 }
}

test "a party keeps its turn for a doubled dish until it has both, and pays for both" {
  var room = room_with([[:har_gow, :har_gow, :siu_mai], [:har_gow]])
  expect room.serve(finished(:har_gow), 10) == :a and room.serve(finished(:siu_mai), 11) == :a
  expect room.parties[0].departure is none
  expect room.serve(finished(:har_gow), 12) == :a and room.serve(finished(:har_gow), 13) == :b
  expect room.parties[0].departure == Departure { at: 12, outcome: :together, tip: 28 }
}

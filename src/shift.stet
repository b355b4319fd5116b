// One shift, from opening the doors until the last table is cleared. It moves in ticks, and the
// same day, seed and commands always give the same shift.
import random
import ./basket { Dish }
import ./day { Day }
import ./dining { Mood, Party, Room, served_in_turn }
import ./kitchen { Command, Kitchen }

pub const ticks_per_second = 10

// Nobody is seated from this tick on.
pub fn closing_time(day: Day) -> Int { day.open_seconds * ticks_per_second }

// Picks a shift's parties and their orders.
pub type Seed = u32

// Short enough to remember.
pub fn fresh_seed() -> Seed { Seed(Random.below(100_000)) }

data Arrival { at: Size, order: List<Dish>, mood: Mood }

// Parties come faster than one wok can feed them, and their orders grow as the shift goes on.
fn plan_rush(day: Day, seed: Seed) -> List<Arrival> {
  var rng = random.new(seed), arrivals = List<Arrival>(), at: Size = 0
  while at < closing_time(day) {
    size = match at * 3 / closing_time(day) {
      0 => if arrivals.size < 2 { 2 } else { rng.between(2, 3) }
      1 => rng.between(2, 4)
      else => rng.between(3, 4)
    }

    // Parties sit down in the order that they arrive.
    mood = day.mood_of(arrivals.size)
    arrivals.push(Arrival { at, order: day.draw_order(size, mood, edit rng), mood })
    at += rng.between(5, 11) * ticks_per_second
  }

  arrivals
}

pub type Shift {
  pub readonly day: Day,
  pub readonly seed: Seed,
  pub readonly now: Size = 0,
  pub readonly kitchen: Kitchen,
  pub readonly room: Room,
  // The parties that haven't been seated, in the order that they arrive.
  unseated: List<Arrival>,
}
  // The wok gives the day's steam, which is counted once for each tick.
  claim @kitchen.tower.wok_output == @day.wok_output
  claim every method {
    @kitchen.steam_made - old @kitchen.steam_made == (@now - old @now) * @day.wok_output
  }
  // Parties sit only at the day's tables.
  claim every table in @room.tables { Int(table) < @day.table_count }
  // Nobody is seated after the doors close, or stays once their patience has run out.
  claim every party in @room.parties {
    party.seated_at < closing_time(@day)
      and (party.departure is not none or @now < party.leaves_at())
  }
  // Nobody leaves hungry before then.
  claim every party in @room.parties {
    party.departure is none or party.awaited.is_empty() or @now >= party.leaves_at()
  }
  // **Nobody who's already seated jumps the queue,** whatever is done to the shift.
  claim every method {
    seated = (old @room).parties
    seated.size <= @room.parties.size and served_in_turn(seated, @room.parties[..seated.size])
  }

pub fn Shift.new(day: Day, seed: Seed) -> Shift {
  var shift = Shift {
    day,
    seed,
    kitchen: Kitchen.new(day.wok_output),
    room: Room.new(day.tables()),
    unseated: plan_rush(day, seed),
  }

  shift.seat_arrivals()
  shift
}

pub fn Shift.is_closed(self) -> Bool { @now >= closing_time(@day) }

pub fn Shift.is_over(self) -> Bool { @is_closed() and @room.is_empty(@now) }

// The parties that are waiting for a table. They go home when the doors close.
pub fn Shift.queue_size(self) -> Size {
  if @is_closed() { 0 } else { @unseated.count(arrival => arrival.at <= @now) }
}

pub fn Shift.command(edit self, command: Command) {
  // A dish that's off the menu lifts nothing, now or later.
  claim if command is :add(dish) and Int(dish) >= @day.dish_count {
    @kitchen.tower == old @kitchen.tower and @kitchen.queued == old @kitchen.queued
  }

  if command is :add(dish) and not @day.menu().has(dish) { return @kitchen.refuse(dish, @now) }
  @kitchen.command(command, edit @room, @now)
}

pub fn Shift.cancel_queued(edit self) { @kitchen.cancel_queued() }

pub fn Shift.tick(edit self) {
  // A party's wait starts at the tick when it sits down.
  claim every index, party in @room.parties {
    if index >= (old @room).parties.size { party.seated_at == @now }
  }

  // **Nobody loses a tip for a dish while the player presses nothing,** even as they sit down.
  claim if (old @kitchen).queued.is_empty() { none_spoiled((old @room).parties, @room.parties) }

  @now += 1
  @room.lose_impatient(@now)
  @seat_arrivals()
  @kitchen.tick(edit @room, @now)
}

// No party had its first soggy or cold dish between the two, including any that sat down.
spec fn none_spoiled(before: [Party], after: [Party]) -> Bool {
  every index, party in after {
    if party.had_spoiled_dish { index < before.size and before[index].had_spoiled_dish }
  }
}

fn Shift.seat_arrivals(edit self) {
  claim none_spoiled((old @room).parties, @room.parties)

  while @queue_size() > 0 and @room.seat(@unseated[0].order, @now, @unseated[0].mood) {
    _ = @unseated.remove(0)
  }
}

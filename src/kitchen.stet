// What the cook does at the player's commands, with the tower and the counter beside it.
part table_key

import ./basket { Basket, Dish }
import ./dining {
  Room, Table, got_basket, got_only_good_dishes, none_left_hungry, owed, served_in_turn,
}
import ./tower { Tower, lift_ticks, total_heat }

// Without a limit, a key that's held down would keep the cook busy long after it was let go.
const max_queued = 8

pub type Command =
  | up
  | down
  | lift_or_set_back
  | add(Dish)
  | take_out
  | serve(Table)
  | put_back
  | bin

// What last happened, for the player to read. Commands make most of the news, but the counter makes
// some by itself, when it serves its dish.
pub type News =
  | served(Basket, Table)
  | put_on_counter(Basket)
  | binned(Basket)
  | counter_is_full
  | counter_is_empty
  | nothing_marked
  | nothing_to_lift
  | nothing_to_serve(Table)
  | held_up(Holdup)
  // This is worded as `nothing_to_serve` is. But that's withdrawn once the table could be served,
  // and this has to show even if a new party there wants the dish.
  | left_during_lift(Table)
  | off_the_menu(Dish)

pub type Kitchen {
  pub readonly tower: Tower,
  // A basket that was slipped out and couldn't be served.
  pub readonly counter: Basket? = none,
  // Commands that wait for the cook's hands, oldest first.
  pub readonly queued: List<Command> = [],
  // If the oldest command is a `serve` whose lift has begun, the position in the room's parties of
  // the one that the marked basket was picked for.
  lifting_for: Size? = none,
  // With the tick at which it happened.
  pub readonly news: (News, Size)? = none,
  // Totals for the shift, in units.
  pub readonly steam_made: Size = 0,
  pub readonly steam_escaped: Size = 0,
}
  claim @steam_escaped <= @steam_made
  claim every method { @tower.wok_output == old @tower.wok_output }
  claim every method except [tick] {
    @steam_made == old @steam_made and @steam_escaped == old @steam_escaped
  }

pub fn Kitchen.new(wok_output: Size) -> Kitchen { Kitchen { tower: Tower.new(wok_output) } }

pub fn Kitchen.steam_soaked(self) -> Size {
  claim result + @steam_escaped == @steam_made

  @steam_made - @steam_escaped
}

// Carries out the command, or queues it if the cook is busy.
pub fn Kitchen.command(edit self, command: Command, edit room: Room, now: Size) {
  claim served_in_turn((old room).parties, room.parties)
  claim none_left_hungry((old room).parties, room.parties)

  // A command joins the back of the queue, and is dropped only if that's full.
  spec given = if (old @queued).size < max_queued { old @queued + [command] } else { old @queued }
  claim worked_through(given, old self, self, old room, room)
  claim kept_in_order((old @tower).baskets, @tower.baskets)
  claim if never_serves(given) { room == old room }

  if @queued.size < max_queued { @queued.push(command) }
  @work(edit room, now)
}

// Says that the dish is off the menu, however busy the cook is.
pub fn Kitchen.refuse(edit self, dish: Dish, now: Size) { @news = (:off_the_menu(dish), now) }

pub fn Kitchen.cancel_queued(edit self) {
  claim self == Kitchen { ..old self, queued: [], lifting_for: none }

  @queued.clear()
  @lifting_for = none
}

pub fn Kitchen.tick(edit self, edit room: Room, now: Size) {
  // **The totals say where the steam really went.**
  spec flow = (old @tower).flow()
  claim @steam_made == old @steam_made + @tower.wok_output
  claim @steam_escaped == old @steam_escaped + flow.escaping
  claim @steam_soaked() == (old self).steam_soaked() + flow.soaked.sum()
  spec standing = (old @tower).standing_count()
  claim if (old @queued).is_empty() {
    total_heat(@tower.baskets[..standing])
      == total_heat((old @tower).baskets[..standing]) + flow.soaked.sum()
  }

  // Typing ahead never skips or repeats a tick of the tower or the counter.
  claim Tower.tick.calls.size == 1 and Kitchen.tend_counter.calls.size == 1

  // **Nobody jumps the queue,** whether a dish comes from the counter or from a queued command.
  claim served_in_turn((old room).parties, room.parties)
  claim none_left_hungry((old room).parties, room.parties)

  // **No soggy or cold dish is served except by Enter or a table's key.**
  claim if never_serves(old @queued) { got_only_good_dishes((old room).parties, room.parties) }

  // **The counter's good dish goes to the longest wait for it,** however busy the cook is.
  claim if old @counter is some(basket)
      and basket.is_finished()
      and not basket.cooled().is_spoiled()
      and (old room).longest_waiting(basket.dish) is some(chosen) {
    owed(room.parties[chosen], basket.dish) < owed((old room).parties[chosen], basket.dish)
  }

  // With no command to carry out, that's all that happens to the counter and the room.
  claim if (old @queued).is_empty() { counter_was_tended(old @counter, @counter, old room, room) }

  @steam_made += @tower.wok_output
  @steam_escaped += @tower.tick()
  @tend_counter(edit room, now)
  @work(edit room, now)
}

fn Kitchen.tend_counter(edit self, edit room: Room, now: Size) {
  claim counter_was_tended(old @counter, @counter, old room, room)
  claim @tower == old @tower

  if @counter is some(basket) {
    cooled = basket.cooled()
    @counter = if not cooled.is_spoiled() and @offer(cooled, edit room, now) {
      none
    } else {
      cooled
    }
  }
}

// A finished dish that somebody awaits has left the counter for the longest wait, unless it would
// have been served soggy or cold. Any other basket is still there, and has cooled.
spec fn counter_was_tended(had: Basket?, has: Basket?, before: Room, after: Room) -> Bool {
  basket = had else return has is none and after.parties == before.parties
  is_good = basket.is_finished() and not basket.cooled().is_spoiled()
  if is_good and before.longest_waiting(basket.dish) is some(chosen) {
    has is none and got_basket(before.parties, after.parties, chosen, basket.cooled())
  } else {
    has == some(basket.cooled()) and after.parties == before.parties
  }
}

fn Kitchen.work(edit self, edit room: Room, now: Size) {
  claim served_in_turn((old room).parties, room.parties)
  claim none_left_hungry((old room).parties, room.parties)
  claim if (old @queued).is_empty() { self == old self and room == old room }
  claim if never_serves(old @queued) { room == old room }
  claim worked_through(old @queued, old self, self, old room, room)
  claim kept_in_order((old @tower).baskets, @tower.baskets)

  while @queued.first() is some(command) and @attempt(command, edit room, now) {
    // A slip takes time, so there's no second one.
    invariant @tower.baskets == (old @tower).baskets or @tower.busy_ticks > 0

    // Bills only grow, so if they end as they began, nothing was served. This keeps the proof
    // quick.
    invariant billed(room) >= billed(old room)

    _ = @queued.remove(0)
  }
}

spec fn never_serves(commands: [Command]) -> Bool {
  every command in commands { command is not :take_out | :serve(_) }
}

// The commands left the queue from its front, and any that remain wait for the cook's hands. They
// didn't cut a lift short, and lost no cooking unless a basket was served or binned.
spec fn worked_through(
  given: [Command],
  was: Kitchen,
  kitchen: Kitchen,
  before: Room,
  after: Room,
) -> Bool {
  done = given.size - kitchen.queued.size
  done >= 0
    and kitchen.queued == given[done..]
    and (kitchen.queued.is_empty() or kitchen.tower.busy_ticks > 0)
    and (if was.tower.is_lifted and was.tower.busy_ticks > 0 {
      done == 0 and kitchen.tower == was.tower
    })
    and if (every at in 0..done { given[at] is not :bin }) and billed(after) == billed(before) {
      total_cooking(kitchen) == total_cooking(was)
    }
}

// At most one basket went in or came out, and all the others are as they were.
spec fn kept_in_order(before: [Basket], after: [Basket]) -> Bool {
  after == before or lacks_one(before, after) or lacks_one(after, before)
}

spec fn lacks_one(shorter: [Basket], taller: [Basket]) -> Bool {
  any level in 0..taller.size { shorter == taller[..level] + taller[level + 1..] }
}

spec fn billed(room: Room) -> Int { room.parties.sum(party => party.bill) }

// Returns false if the command has to wait.
fn Kitchen.attempt(edit self, command: Command, edit room: Room, now: Size) -> Bool {
  spec stack = (old @tower).baskets
  spec marker = (old self).marker_for(command, old room)
  spec was_lifted = (old @tower).is_lifted and marker == (old @tower).marker
  spec was_clear = was_lifted or marker == stack.size

  // **Baskets keep their order and their cooking.** Cooking leaves only for a table or the bin.
  claim moved_only_its_basket(command, result, marker, old self, self)
  claim kept_in_order(stack, @tower.baskets) by {
    after = @tower.baskets
    prove if after.size > stack.size { stack == after[..marker] + after[marker + 1..] }
  }

  claim if command is not :bin and room.parties == (old room).parties {
    total_cooking(self) == total_cooking(old self)
  }

  // **Nothing is slipped under a section that hasn't been lifted, and a lift can't be cut short.**
  // Moving a basket needs free hands, and takes time.
  claim if @tower.baskets != stack { was_clear }
  claim if @tower.baskets != stack { (old @tower).busy_ticks == 0 and @tower.busy_ticks > 0 }
  claim if (old @tower).is_lifted and (old @tower).busy_ticks > 0 {
    not result and @tower == old @tower
  }

  claim if @tower.is_lifted and not was_lifted {
    @tower.busy_ticks == lift_ticks(stack.size - marker)
  }

  // A command waits only for the cook's hands, or for the lift that it has just begun.
  claim result or @tower.busy_ticks > 0
  claim if (old @tower).busy_ticks == 0 and was_clear { result }
  claim @queued == old @queued

  // **Only Enter and a table's key serve,** and they serve the longest wait.
  claim served_in_turn((old room).parties, room.parties)
  claim none_left_hungry((old room).parties, room.parties)
  claim if command is not :take_out | :serve(_) { room == old room }
  claim room.parties == (old room).parties or billed(room) > billed(old room)
  claim if command is :take_out and result and marker > 0 {
    basket = stack[marker - 1]
    if basket.is_finished() and (old room).longest_waiting(basket.dish) is some(chosen) {
      served_at(now, basket, chosen, old room, room) and @tower.baskets.size == stack.size - 1
    }
  }

  // A table's key also keeps these rules, which are in table_key.stet.
  spec is_picking = (old self).picks_afresh()
  claim if command is :serve(table) { kept_to_its_table(table, old self, self, old room, room) }
  claim if command is :serve(table) and result {
    served_as_enter_would(table, now, old self, self, old room, room)
  }

  claim if command is :serve(table) and is_picking {
    preferred_a_good_dish(table, result, stack, self, old room, room)
  }

  claim if command is :serve(table) and is_picking and not result {
    lifted_for_its_pick(table, marker, self, room)
  }

  is_pointing = command is :up | :down and not @tower.is_lifted
  if @tower.busy_ticks > 0 and not is_pointing { return false }

  match command {
    :up => @tower.move_marker(min(@tower.marker + 1, @tower.baskets.size))
    :down => @tower.move_marker(max(@tower.marker - 1, 0))
    :lift_or_set_back => @lift_or_set_back(now)
    :add(dish) => {
      if not @open_gap() { return false }
      @tower.slip_in(Basket.new(dish))
    }
    :take_out if @tower.marker == 0 => @news = (:nothing_marked, now)
    :take_out => {
      if not @open_gap() { return false }
      @take_out(edit room, now)
    }
    :serve(table) => return @serve(table, edit room, now)
    :put_back => if @counter is some(basket) {
      if not @open_gap() { return false }
      @tower.slip_in(basket)
      @counter = none
    } else {
      @news = (:counter_is_empty, now)
    }
    :bin => @news =
      (if @counter.take() is some(basket) { :binned(basket) } else { :counter_is_empty }, now)
  }

  true
}

// Where the command works. That's at the marker, unless it's a table's key that picks a basket now.
spec fn Kitchen.marker_for(self, command: Command, room: Room) -> Size {
  if command is :serve(table) and @picks_afresh() and @pick_for(table, room) is some(pick) {
    pick.level + 1
  } else {
    @tower.marker
  }
}

// The command moved just the basket that it names, and only once it was done.
spec fn moved_only_its_basket(
  command: Command,
  is_done: Bool,
  marker: Size,
  was: Kitchen,
  kitchen: Kitchen,
) -> Bool {
  require marker <= was.tower.baskets.size

  (before, after) = (was.tower.baskets, kitchen.tower.baskets)
  match command {
    :add(dish) if is_done =>
      after == with_basket(before, marker, Basket.new(dish)) and kitchen.counter == was.counter
    :put_back if is_done and was.counter is some(basket) =>
      after == with_basket(before, marker, basket) and kitchen.counter is none
    :take_out | :serve(_) if is_done and marker > 0 =>
      after == before or after == before[..marker - 1] + before[marker..]
    :bin if is_done => after == before and kitchen.counter is none
    else => after == before and kitchen.counter == was.counter
  }
}

// The party at `chosen` got the basket, and its tip is timed by `now`.
spec fn served_at(now: Size, basket: Basket, chosen: Size, before: Room, after: Room) -> Bool {
  got_basket(before.parties, after.parties, chosen, basket)
    and after.parties[chosen].first_served_at
      == some(before.parties[chosen].first_served_at else now)
}

spec fn with_basket(stack: [Basket], level: Size, basket: Basket) -> [Basket] {
  require level <= stack.size

  stack[..level] + [basket] + stack[level..]
}

spec fn total_cooking(kitchen: Kitchen) -> Int {
  kitchen.tower.baskets.sum(basket => basket.cooked) + (kitchen.counter?.cooked else 0)
}

fn Kitchen.lift_or_set_back(edit self, now: Size) {
  proved require @tower.busy_ticks == 0

  if @tower.is_lifted {
    @tower.set_back()
  } else if @tower.has_gap() {
    @news = (:nothing_to_lift, now)
  } else {
    @tower.lift()
  }
}

// Returns whether the marked place is clear, and otherwise starts to lift what rests on it.
fn Kitchen.open_gap(edit self) -> Bool {
  proved require @tower.busy_ticks == 0
  claim result == @tower.can_slip() and @tower.marker == old @tower.marker

  if @tower.has_gap() { return true }
  @tower.lift()
  false
}

// The marked basket goes to a table, or else to the counter, or else stays where it is.
fn Kitchen.take_out(edit self, edit room: Room, now: Size) {
  proved require @tower.can_slip() and @tower.marker > 0

  // A basket on the counter is never pushed off it.
  claim if old @counter is not none { @counter == old @counter }

  // A finished dish that somebody awaits is always served, and nothing else is.
  spec basket = (old @tower).baskets[(old @tower).marker - 1]
  claim if basket.is_finished() and (old room).longest_waiting(basket.dish) is some(chosen) {
    got_basket((old room).parties, room.parties, chosen, basket)
      and @tower.baskets.size == old @tower.baskets.size - 1
      and @counter == old @counter
  } else {
    room.parties == (old room).parties
      and if old @counter is none {
        @counter == some(basket) and @tower.baskets.size == old @tower.baskets.size - 1
      } else {
        @tower == old @tower
      }
  }

  // This makes it quick to prove that a table's key serves a good dish at the full price.
  claim if not basket.is_spoiled() { got_only_good_dishes((old room).parties, room.parties) }

  marked = @tower.baskets[@tower.marker - 1]
  if @offer(marked, edit room, now) {
    _ = @tower.slip_out()
  } else if @counter is none {
    @counter = @tower.slip_out()
    @news = (:put_on_counter(marked), now)
  } else {
    @news = (:counter_is_full, now)
  }
}

// Returns whether a table took the basket.
fn Kitchen.offer(edit self, basket: Basket, edit room: Room, now: Size) -> Bool {
  if not basket.is_finished() { return false }
  table = room.serve(basket, now) else return false
  @news = (:served(basket, table), now)
  true
}

// A table's key, which picks a finished basket for its table, jumps to it and serves it.
part of kitchen

// `level` is the basket's, where 0 is on the wok, and `party` is a position in the room's parties.
pub data Pick { level: Size, party: Size }

// `table` awaits a dish that's finished in the tower, but `first` has waited longer for it.
pub data Holdup { table: Table, dish: Dish, first: Table }

// Jumps to a basket for this table, and slips it out. Returns false if it has to wait for a lift.
fn Kitchen.serve(edit self, table: Table, edit room: Room, now: Size) -> Bool {
  proved require @tower.busy_ticks == 0

  if @lifting_for is none {
    pick = @pick_for(table, room) else {
      holdup = @holdups(table, room).last()
      @news =
        (if holdup is some(highest) { :held_up(highest) } else { :nothing_to_serve(table) }, now)
      return true
    }

    if @tower.marker != pick.level + 1 { @tower.move_marker(pick.level + 1) }
    @lifting_for = pick.party
  }

  if not @open_gap() { return false }

  // During a long lift, the table may even have been cleared and given to another party.
  picked_for = @lifting_for.take()
  if @tower.marked() is some(basket) and recipient_at(basket, table, room) == picked_for {
    @take_out(edit room, now)
  } else {
    @news = (:left_during_lift(table), now)
  }

  true
}

// The basket that this table's key takes. Of those that would go to the table, it's the highest
// that's neither soggy nor cold, or else the highest. A dish that another table has waited longer
// for won't do.
pub fn Kitchen.pick_for(self, table: Table, room: Room) -> Pick? {
  claim match result {
    none => every basket in @tower.baskets { recipient_at(basket, table, room) is none }
    some(Pick { level, party }) => level < @tower.baskets.size
      and recipient_at(@tower.baskets[level], table, room) == some(party)
      and every other, basket in @tower.baskets {
        if recipient_at(basket, table, room) is not none {
          is_alike = basket.is_spoiled() == @tower.baskets[level].is_spoiled()
          if is_alike { other <= level } else { basket.is_spoiled() }
        }
      }
  }

  stack = @tower.baskets
  good =
    stack.find_last_where(it => not it.is_spoiled() and recipient_at(it, table, room) is not none)
  level = try (good else stack.find_last_where(it => recipient_at(it, table, room) is not none))
  recipient_at(stack[level], table, room).map(party => Pick { level, party })
}

// The position of the party that would get this basket if it were slipped out now, if that party is
// at this table.
fn recipient_at(basket: Basket, table: Table, room: Room) -> Size? {
  // The claims about a table's key rest on this.
  claim match room.longest_waiting(basket.dish) {
    some(chosen) if basket.is_finished() and room.parties[chosen].table == table =>
      result == some(chosen)
    else => result is none
  }

  chosen = try room.recipient(basket)
  if room.parties[chosen].table == table { chosen } else { none }
}

// One for each finished basket that this table awaits and another would get, from the bottom up.
pub fn Kitchen.holdups(self, table: Table, room: Room) -> List<Holdup> {
  @tower.baskets.filter_map(basket => {
    is_awaited = room.parties.any(party => party.table == table and party.awaits(basket.dish))
    if not is_awaited { return none }
    first = try room.table_for(basket)
    if first == table { none } else { Holdup { table, dish: basket.dish, first } }
  })
}

// Whether a table's key would pick a basket now. It doesn't while the cook is busy, or when it
// comes back to the one that it lifted for.
spec fn Kitchen.picks_afresh(self) -> Bool { @tower.busy_ticks == 0 and @lifting_for is none }

// **The key gives nothing to another table, and leaves the counter alone.**
spec fn kept_to_its_table(
  table: Table,
  was: Kitchen,
  kitchen: Kitchen,
  before: Room,
  after: Room,
) -> Bool {
  kitchen.counter == was.counter
    and after.parties.size == before.parties.size
    and every index, party in before.parties {
      party.table == table or after.parties[index] == party
    }
}

// It serves as Enter would, if the basket is still for the party that it was picked for. Otherwise
// it changes nothing.
spec fn served_as_enter_would(
  table: Table,
  now: Size,
  was: Kitchen,
  kitchen: Kitchen,
  before: Room,
  after: Room,
) -> Bool {
  (stack, marker) = (was.tower.baskets, was.marker_for(:serve(table), before))
  if marker > 0
      and recipient_at(stack[marker - 1], table, before) is some(chosen)
      and (was.lifting_for else chosen) == chosen {
    served_at(now, stack[marker - 1], chosen, before, after)
      and kitchen.tower.baskets.size == stack.size - 1
  } else {
    kitchen.tower == was.tower and after == before
  }
}

// **It never picks a soggy or cold basket while a good one in the stack would go to its table.** So
// it serves a good one at once, or lifts for one.
spec fn preferred_a_good_dish(
  table: Table,
  is_done: Bool,
  stack: [Basket],
  kitchen: Kitchen,
  before: Room,
  after: Room,
) -> Bool {
  has_good_one = any basket in stack {
    not basket.is_spoiled() and recipient_at(basket, table, before) is not none
  }

  if not has_good_one { return true }
  if is_done {
    billed(after) > billed(before) and got_only_good_dishes(before.parties, after.parties)
  } else {
    kitchen.tower.marked() is some(basket) and not basket.is_spoiled()
  }
}

// It lifts only for a basket that it can serve, and remembers whose that is.
spec fn lifted_for_its_pick(table: Table, marker: Size, kitchen: Kitchen, room: Room) -> Bool {
  kitchen.tower.marker == marker
    and kitchen.tower.marked() is some(basket)
    and kitchen.lifting_for is not none
    and kitchen.lifting_for == recipient_at(basket, table, room)
}

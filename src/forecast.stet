// When each basket will be finished and who will get it, if the tower is set back now and then left
// alone.
import ./basket { Basket, Dish }
import ./dining { Room, Table }
import ./steam

// A forecast looks this many ticks ahead, which is longer than any party waits.
const horizon = 990

// The ticks until each basket of a stack is finished, or none if that's beyond the horizon.
pub fn ready_times(stack: [Basket], wok_output: Size) -> List<Size?> {
  var baskets = copy stack
  var times = stack.map(basket => if basket.is_finished() { some(Size(0)) } else { none })
  for tick in 1..=horizon {
    if not times.has(none) { break }

    // This runs for every frame, so unlike `steam.flow` it stops where the steam runs out.
    var rising: Size = wok_output
    for level, edit basket in baskets {
      if rising == 0 { break }
      units = steam.share(basket, rising)
      rising -= units
      basket = basket.soaked(units)
      if times[level] is none and basket.is_finished() { times[level] = tick }
    }
  }

  times
}

// The ticks that a fresh basket would take if it went in with `level` baskets below it.
pub fn ready_time_if_added(stack: [Basket], wok_output: Size, level: Size, dish: Dish) -> Size? {
  require level <= stack.size

  ready_times(stack[..level] + [Basket.new(dish)], wok_output)[level]
}

// `table` is none if more of this dish is cooking than has been ordered. A late basket won't be
// finished until that table's party has walked out.
pub data Prospect { dish: Dish, ready_in: Size?, table: Table? = none, is_late: Bool = false }

// A prospect for each basket, from the bottom up. It supposes that baskets are served in the order
// that they finish, and that nobody comes or goes. Of those that are ready together, the one just
// below `marker` goes first, since it's the one that the cook would slip out.
pub fn prospects(
  stack: [Basket],
  wok_output: Size,
  room: Room,
  now: Size,
  marker: Size = 0,
) -> List<Prospect> {
  times = ready_times(stack, wok_output)
  var result = List.filled_by(stack.size, level => {
    Prospect { dish: stack[level].dish, ready_in: times[level] }
  })

  var levels = List.filled_by(stack.size, level => level), rehearsal = copy room
  levels.sort_by(level => (wait(times[level]), level + 1 != marker))
  for level in levels {
    dish = stack[level].dish
    chosen = rehearsal.longest_waiting(dish) else continue
    patience = rehearsal.parties[chosen].leaves_at() - now
    result[level].is_late = not stack[level].is_finished() and wait(times[level]) >= patience
    result[level].table = rehearsal.serve(Basket { dish, chill: 0, cooked: dish.cooking }, now)
  }

  result
}

// The baskets of this dish that should go to this table, the soonest first.
pub fn meant_for(prospects: [Prospect], table: Table, dish: Dish) -> List<Prospect> {
  prospects.filter(it => it.dish == dish and it.table == table).sorted_by(it => wait(it.ready_in))
}

// A basket with no ready time is taken to finish just beyond the horizon.
fn wait(ready_in: Size?) -> Int { ready_in else horizon + 1 }

// How many more baskets of this dish the seated parties need.
pub fn shortfall(dish: Dish, stack: [Basket], room: Room) -> Int {
  max(room.parties.sum(party => party.needs(dish)) - stack.count(it => it.dish == dish), 0)
}

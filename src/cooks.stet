// Scripted cooks, who play whole shifts at a person's pace. They're for the balance tests, and
// aren't part of the game.
import ./basket { Basket, Dish }
import ./day { Day }
import ./dining { Table }
import ./forecast { Prospect }
import ./kitchen { Command }
import ./shift { Seed, Shift }

pub type Placement = on_top | on_the_wok | to_finish_together

// `with_its_table` leaves a finished dish in until the table's other baskets are nearly ready.
pub type Serving = at_once | with_its_table

const nearly_ready_ticks = 30

pub data Cook {
  placement: Placement,
  serving: Serving = :at_once,
  max_height: Int = 6,
  ticks_per_key: Int = 4,
}

pub fn play(cook: Cook, day: Day, seed: Seed) -> Shift {
  var game = Shift.new(day, seed), plan = List<Command>()
  while not game.is_over() {
    if game.now % cook.ticks_per_key == 0 and game.kitchen.queued.is_empty() {
      if plan.is_empty() { plan = cook.next_job(game) }
      if not plan.is_empty() { game.command(plan.remove(0)) }
    }

    game.tick()
  }

  game
}

fn Cook.next_job(self, game: Shift) -> List<Command> {
  tower = game.kitchen.tower
  if game.kitchen.counter is not none { return [:bin] }

  prospects = forecast.prospects(tower.baskets, tower.wok_output, game.room, game.now)
  if prospects.find_last_where(prospect => @would_serve(prospect, prospects)) is some(level) {
    return moves(tower.marker, level + 1) + [Command.take_out]
  }

  if tower.baskets.size < @max_height and next_dish(game, prospects) is some(dish) {
    return moves(tower.marker, @level_for(dish, game)) + [Command.add(dish)]
  }

  if tower.is_lifted { [:lift_or_set_back] } else { [] }
}

fn Cook.would_serve(self, prospect: Prospect, prospects: [Prospect]) -> Bool {
  if prospect.ready_in != 0 { return false }
  if @serving is :at_once or prospect.table is none { return true }
  prospects.all(other => other.table != prospect.table or time(other) <= nearly_ready_ticks)
}

fn time(prospect: Prospect) -> Int { prospect.ready_in else 1000 }

fn moves(from: Int, to: Int) -> List<Command> {
  List.filled((to - from).abs(), if to > from { Command.up } else { Command.down })
}

// The slowest dish that has a basket still to be started, for the party that has waited longest.
fn next_dish(game: Shift, prospects: [Prospect]) -> Dish? {
  for party in game.room.parties {
    for dish in party.awaited.reversed() {
      cooking = forecast.meant_for(prospects, party.table, dish)
      if party.needs(dish) > cooking.size { return dish }
    }
  }

  none
}

fn Cook.level_for(self, dish: Dish, game: Shift) -> Int {
  stack = game.kitchen.tower.baskets
  match @placement {
    :on_top => stack.size
    :on_the_wok => 0
    :to_finish_together => List.filled_by(stack.size + 1, level => level).min_by(level => {
      trial = stack[..level] + [Basket.new(dish)] + stack[level..]
      prospects = forecast.prospects(trial, game.day.wok_output, game.room, game.now)
      total_spread(prospects) + 10 * (stack.size - level)
    }) else panic("there's always a level")
  }
}

fn total_spread(prospects: [Prospect]) -> Int {
  Table.all.sum(table => {
    times = prospects.filter(it => it.table == table).map(time)
    (times.max() else 0) - (times.min() else 0)
  })
}

// Each way of serving, with each limit from a short pile to one that fills the screen.
pub fn all_with(placement: Placement) -> List<Cook> {
  Serving.all.flat_map(serving => {
    [4, 6, 8, 10, 16].map(max_height => Cook { placement, serving, max_height })
  })
}

// How a cook did over several shifts.
pub data Record { cook: Cook, takings: Int, five_stars: Int }

pub fn record(cook: Cook, day: Day, seeds: [Seed]) -> Record {
  takings = seeds.map(seed => play(cook, day, seed).room.takings())
  Record { cook, takings: takings.sum(), five_stars: takings.count(it => day.stars(it) == 5) }
}

// The rushes that test/balance.stet and slow/week_balance.stet play.
pub const trial_seeds = List.filled_by(40, index => Seed(index + 1))

// How each cook with this placement does on those rushes.
pub fn play_all(placement: Placement, day: Day) -> List<Record> {
  all_with(placement).map(cook => record(cook, day, trial_seeds))
}

// The record with the most takings.
pub fn best(records: [Record]) -> Record {
  records.max_by(record => record.takings) else panic("there are cooks")
}

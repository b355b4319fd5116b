import ./forecast
import ./model { Model }
import ./random_cook

test "every order has from two to the day's most different dishes, all on its menu" (seed: Seed) {
  (day, most) = each((Day.monday, 2), (Day.tuesday, 3), (Day.wednesday, 4))
  for arrival in plan_rush(day, seed) {
    expect 2 <= arrival.order.size <= most and Set.of(arrival.order).size == arrival.order.size
    expect arrival.order.all(dish => model.is_on_menu(day, dish))
  }
}

test "every order on Saturday is two of one dish and one of another" (seed: Seed) {
  for arrival in plan_rush(:saturday, seed) {
    expect arrival.order.size == 3 and Set.of(arrival.order).size == 2
  }
}

test "any dish may be the doubled one" {
  // An order is sorted, so its middle dish is one of the pair.
  expect Set.of(plan_rush(:saturday, 1).map(arrival => arrival.order[1])) == Set.of(Dish.all)
}

test "a seed always gives the same rush, and another seed gives another" {
  day = each(Day.all)
  expect plan_rush(day, 7) == plan_rush(day, 7) and plan_rush(day, 7) != plan_rush(day, 8)
}

test "Tuesday's orders come in both sizes, and have every dish on its menu" {
  orders = plan_rush(:tuesday, 1).map(arrival => copy arrival.order)
  expect Set.of(orders.map(order => Int(order.size))) == Set.of([2, 3])
  expect Set.of(orders.flat_map(order => copy order)).size == 5
}

test "a seed gives Thursday the same parties as Wednesday" (seed: Seed) {
  expect plan_rush(:thursday, seed) == plan_rush(:wednesday, seed)
}

test "a seed gives Friday the same parties too, but every third is in a hurry" (seed: Seed) {
  (friday, wednesday) = (plan_rush(:friday, seed), plan_rush(:wednesday, seed))
  expect friday.size == wednesday.size and wednesday.all(arrival => arrival.mood is :relaxed)
  for index, usual in wednesday {
    lowest = Dish.all.filter(dish => usual.order.has(dish))[..2]
    hurried = Arrival { at: usual.at, order: copy lowest, mood: :hurried }
    expect friday[index] == if (index + 1) % 3 == 0 { hurried } else { usual }
  }
}

test "the first party is seated as the doors open" (day: Day, seed: Seed) {
  expect Shift.new(day, seed).room.parties.size == 1
}

test "with no cook, every party walks out and the shift still ends" {
  var shift = Shift.new(each(Day.all), Seed(each(1..4)))
  while not shift.is_over() {
    shift.tick()
    if shift.now == model.closing(shift.day) - 1 { expect shift.queue_size() > 0 }
  }

  expect shift.now <= model.closing(shift.day) + 750 + 30
  expect shift.room.parties.all(party => party.departure?.outcome == :walked_out)
  expect shift.room.parties.all(party => party.seated_at < model.closing(shift.day))
  expect shift.room.takings() == 0 and shift.queue_size() == 0
  expect shift.kitchen.steam_escaped == shift.kitchen.steam_made
}

test "parties are seated in the order that they arrive, and never early" {
  var shift = Shift.new(each(Day.all), 5)
  while not shift.is_over() { shift.tick() }
  rush = plan_rush(shift.day, 5)
  for index, party in shift.room.parties {
    expect party.ordered == rush[index].order and party.seated_at >= rush[index].at
  }
}

// This watches the room from outside, while a cook who has no plan presses keys.
test "under any commands, each dish that's served goes to the longest wait for it" {
  (seed, max_height) = (Seed(each(1..9)), Size(each(5, 12)))
  var shift = Shift.new(each(Day.all), seed), rng = random.new(seed), served = 0
  while not shift.is_over() {
    before = shift.room.parties
    if rng.below(4) > 0 {
      shift.tick()
    } else {
      shift.command(random_cook.next_command(shift, Dish.all, max_height, edit rng))
    }

    for index, was in before {
      for dish in was.awaited {
        still_awaited = shift.room.parties[index].awaited.count(it => it == dish)
        if still_awaited == was.awaited.count(it => it == dish) { continue }
        served += 1
        expect was.departure is none
        for other in shift.room.parties {
          if other.departure is none and other.awaited.has(dish) {
            expect other.seated_at >= was.seated_at
          }
        }
      }
    }
  }

  expect served > 0
}

// The real shift and the model take each step together, and have to agree after it.
type Twins { shift: Shift, model: Model }

fn Twins.new(day: Day, seed: Seed) -> Twins {
  // The model works out for itself who's in a hurry, and what they keep of their order.
  rush = plan_rush(if day is :friday { :wednesday } else { day }, seed)
  var model = Model { day, line: rush.map(arrival => (Int(arrival.at), copy arrival.order)) }

  model.seat()
  Twins { shift: Shift.new(day, seed), model }
}

fn Twins.command(edit self, command: Command) {
  @shift.command(command)
  @model.command(command)
  @compare()
}

fn Twins.cancel_queued(edit self) {
  @shift.cancel_queued()
  @model.cancel()
  @compare()
}

fn Twins.wait(edit self, ticks: Int) {
  for _ in 0..ticks {
    @shift.tick()
    @model.tick()
    @compare()
  }
}

fn Twins.compare(self) {
  (kitchen, tower) = (@shift.kitchen, @shift.kitchen.tower)
  expect tower.baskets == @model.below + @model.above
  expect tower.marker == @model.below.size and tower.is_lifted == @model.is_lifted
  expect tower.busy_ticks == max(@model.hands_free_at - @model.now, 0)
  expect kitchen.counter == @model.counter and kitchen.queued == @model.queued
  expect kitchen.steam_made == @model.wok_output() * @model.now
  expect kitchen.steam_soaked() == @model.steam_soaked
  expect @shift.room.parties == @model.parties and @shift.room.takings() == @model.takings
  expect @shift.queue_size() == @model.waiting() and @shift.is_over() == @model.is_over()
}

type Step = press(Command) | cancel | wait(u8)

test "any keys and waits do what they do in the model" (day: Day, seed: Seed, steps: List<Step>) {
  var twins = Twins.new(day, seed)
  for step in steps {
    match step {
      :press(command) => twins.command(command)
      :cancel => twins.cancel_queued()
      :wait(ticks) => twins.wait(ticks)
    }
  }
}

test "canceling in the middle of a lift leaves the baskets up and the counter as it was" {
  var twins = Twins.new(:wednesday, 1)
  commands: List<Command> = [:add(:har_gow), :add(:siu_mai), :take_out, :down, :put_back]
  for command in commands { twins.command(command) }
  twins.wait(10)
  expect twins.shift.kitchen.queued == [:put_back]
  twins.cancel_queued()
  twins.wait(10)
  expect twins.shift.kitchen.tower.is_lifted and twins.shift.kitchen.counter?.dish == :siu_mai
}

// Random keys seldom finish an order, so this cook mostly presses one that helps.
fn clumsy_command(shift: Shift, edit rng: random.Rng) -> Command? {
  tower = shift.kitchen.tower
  dish = Dish.all[rng.below(Dish.all.size)]
  slips: List<Command> = [:up, :down, :lift_or_set_back, :add(dish), :take_out, :put_back, :bin]
  if rng.below(6) == 0 { return slips[rng.below(slips.size)] }
  if tower.baskets.find_where(basket => basket.is_finished()) is some(level) {
    if tower.marker == level + 1 { return :take_out }
    return if tower.marker <= level { :up } else { :down }
  }

  is_wanted = forecast.shortfall(dish, tower.baskets, shift.room) > 0
  if is_wanted and tower.baskets.size < 6 { return :add(dish) }
  if tower.is_lifted { :lift_or_set_back } else { none }
}

test "a clumsy cook's whole shifts go as they do in the model" {
  day = each(Day.all)
  var outcomes = Set<dining.Outcome?>()
  for seed in 1..=12 {
    var twins = Twins.new(day, Seed(seed)), rng = random.new(Seed(seed))
    while not twins.shift.is_over() {
      if twins.shift.kitchen.queued.is_empty()
          and clumsy_command(twins.shift, edit rng) is some(command) {
        presses = if rng.below(100) == 0 { 12 } else { 1 }
        for _ in 0..presses { twins.command(command) }
      }

      twins.wait(rng.below(4))
    }

    for party in twins.shift.room.parties { outcomes.add(party.departure?.outcome) }
  }

  expect outcomes == Set.of(dining.Outcome.all.map(outcome => some(outcome)))
}

// A clumsy cook who mostly serves by the tables' keys, and presses them whether or not they'd work.
fn table_key_command(shift: Shift, edit rng: random.Rng) -> Command? {
  if rng.below(3) == 0 { return :serve(dining.Table.all[rng.below(4)]) }
  command = try clumsy_command(shift, edit rng)
  if command is :take_out and rng.below(8) > 0 { none } else { command }
}

fn is_refusal(news: kitchen.News, table: dining.Table) -> Bool {
  news == :nothing_to_serve(table) or (news is :held_up(holdup) and holdup.table == table)
}

test "whole shifts with the tables' keys go as they do in the model" {
  day = each(Day.all)
  var served = 0, refused = 0
  for seed in 1..=12 {
    var twins = Twins.new(day, Seed(seed)), rng = random.new(Seed(seed))
    while not twins.shift.is_over() {
      if rng.below(40) == 0 { twins.cancel_queued() }
      if twins.shift.kitchen.queued.size < 2
          and table_key_command(twins.shift, edit rng) is some(command) {
        presses = if rng.below(100) == 0 { 12 } else { 1 }
        for _ in 0..presses { twins.command(command) }
        if command is :serve(table) and twins.shift.kitchen.news is some((news, at)) {
          if at == twins.shift.now and news is :served(_, _) { served += 1 }
          if at == twins.shift.now and is_refusal(news, table) { refused += 1 }
        }
      }

      twins.wait(rng.below(4))
    }
  }

  expect served > 0 and refused > 0
}

// Tries this table's key on one copy of the shift, and the arrows and Enter on another. Returns
// whether the key served, or none if it had nothing to serve. The cook has to be free.
fn try_key_against_enter(shift: Shift, table: dining.Table) -> Bool? {
  var by_key = copy shift, by_enter = copy shift
  by_key.command(:serve(table))
  if by_key.kitchen.news is some((news, at))
      and at == shift.now
      and is_refusal(news, table)
      and by_key.kitchen.tower == shift.kitchen.tower {
    expect by_key.room == shift.room and by_key.kitchen.counter == shift.kitchen.counter
    return none
  }

  // If the basket came out at once, the marker is already below its place.
  marker = by_key.kitchen.tower.marker + if by_key.kitchen.queued.is_empty() { 1 } else { 0 }
  while by_enter.kitchen.tower.marker < marker { by_enter.command(:up) }
  while by_enter.kitchen.tower.marker > marker { by_enter.command(:down) }
  by_enter.command(:take_out)
  while not by_enter.kitchen.queued.is_empty() {
    expect by_key.kitchen.tower == by_enter.kitchen.tower and by_key.room == by_enter.room
    by_key.tick()
    by_enter.tick()
  }

  if by_key.kitchen.news?.0 == :left_during_lift(table) and by_key.now > shift.now {
    party = shift.room.parties.last_where(it => it.table == table) else panic("it had a party")
    expect party.leaves_at() <= by_key.now
    expect by_key.kitchen.tower.baskets.size == shift.kitchen.tower.baskets.size
    return false
  }

  expect by_key.kitchen.news is some((:served(_, served), _)) and served == table
  expect by_key == by_enter
  true
}

test "a table's key serves just as the arrows and Enter would, unless its party walks out" {
  day = each(Day.all)
  var endings = Set<Bool?>()

  // The slow cooks leave finished dishes in the tower until their parties walk out.
  for seed, ticks_per_key in [5, 10, 20, 40, 60, 80] {
    var shift = Shift.new(day, Seed(seed)), rng = random.new(Seed(seed))
    while not shift.is_over() {
      if shift.kitchen.tower.busy_ticks == 0 {
        for table in dining.Table.all { endings.add(try_key_against_enter(shift, table)) }
        if rng.below(ticks_per_key) == 0 and clumsy_command(shift, edit rng) is some(command) {
          shift.command(command)
        }
      }

      shift.tick()
    }
  }

  expect endings == Set.of([none, some(false), some(true)])
}

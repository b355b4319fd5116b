// A plain model of a whole shift, which shift.tests compares with the real one. It's written from
// README.md and NOTES.md. It borrows the game's records, but none of its functions or numbers, so
// that a slip in one of those isn't made here too. When you retune the game, change both.
import ./basket { Basket, Dish }
import ./day { Day }
import ./dining { Departure, Mood, Outcome, Party, Table }
import ./kitchen { Command }

data Recipe { density: Int, warming: Int, cooking: Int, price: Int }

table recipe(dish: Dish) -> Recipe {
  :rice_roll  => Recipe { density: 8, warming: 100, cooking: 500, price: 4 }
  :har_gow    => Recipe { density: 11, warming: 200, cooking: 900, price: 4 }
  :siu_mai    => Recipe { density: 15, warming: 400, cooking: 1700, price: 6 }
  :pork_bun   => Recipe { density: 19, warming: 500, cooking: 2600, price: 6 }
  :spareribs  => Recipe { density: 26, warming: 900, cooking: 4300, price: 8 }
  :lotus_rice => Recipe { density: 33, warming: 1400, cooking: 6400, price: 10 }
}

pub data Model {
  day: Day,
  // When each party that hasn't been seated arrives, and what it orders if it isn't in a hurry.
  line: List<(Int, List<Dish>)>,
  now: Int = 0,
  parties: List<Party> = [],
  takings: Int = 0,
  // The tower is two piles, which meet at the marker. Each is listed from the bottom up.
  below: List<Basket> = [],
  above: List<Basket> = [],
  is_lifted: Bool = false,
  hands_free_at: Int = 0,
  counter: Basket? = none,
  queued: List<Command> = [],
  // The party that a table's key has picked its basket for, by its place in `parties`.
  promised: Int? = none,
  steam_soaked: Int = 0,
}

pub fn Model.wok_output(self) -> Int {
  if @day is :thursday { 150 } else { 100 }
}

pub table closing(day: Day) -> Int {
  :monday  => 900
  :tuesday => 1200
  else     => 1800
}

table is_laid(day: Day, table: Table) -> Bool {
  :monday  | :c or :d => false
  :tuesday | :d       => false
  _        | _        => true
}

pub table is_on_menu(day: Day, dish: Dish) -> Bool {
  :monday  | :pork_bun or :spareribs or :lotus_rice => false
  :tuesday | :lotus_rice                            => false
  _        | _                                      => true
}

pub fn Model.command(edit self, command: Command) {
  if command is :add(dish) and not is_on_menu(@day, dish) { return }
  if @queued.size < 8 { @queued.push(command) }
  @work()
}

pub fn Model.cancel(edit self) {
  @queued.clear()
  @promised = none
}

pub fn Model.tick(edit self) {
  @now += 1
  for edit party in @parties {
    if party.departure is none
        and @now - party.seated_at == if party.mood is :hurried { 450 } else { 750 } {
      party.departure = Departure { at: @now, outcome: :walked_out, tip: 0 }
    }
  }

  @seat()
  var rising = steam_pile(edit @below, @wok_output())
  if @is_lifted { @above = @above.map(cooled) } else { rising = steam_pile(edit @above, rising) }
  @steam_soaked += @wok_output() - rising
  @counter = @counter.map(cooled)
  if @counter is some(basket) and not is_spoiled(basket) and @serve(basket) { @counter = none }
  @work()
}

pub fn Model.seat(edit self) {
  for table in Table.all {
    if @waiting() > 0 and is_laid(@day, table) and @is_free(table) {
      var order = @line.remove(0).1, mood: Mood = :relaxed
      if @day is :friday and (@parties.size + 1) % 3 == 0 {
        mood = :hurried
        order.sort_by(dish => Int(dish))
        order.truncate(2)
      }

      @parties.push(Party { table, seated_at: @now, mood, ordered: order, awaited: order })
    }
  }
}

pub fn Model.waiting(self) -> Int { @line.count(((at, _)) => at <= @now < closing(@day)) }

pub fn Model.is_over(self) -> Bool {
  @now >= closing(@day) and Table.all.all(table => @is_free(table))
}

fn Model.is_free(self, table: Table) -> Bool {
  @parties.all(party => {
    party.table != table or (party.departure is some(departure) and @now >= departure.at + 30)
  })
}

// Returns the steam that leaves the top of the pile.
fn steam_pile(edit pile: List<Basket>, entering: Int) -> Int {
  var rising = entering
  for edit basket in pile {
    Recipe { density, warming, .. } = recipe(basket.dish)
    percent = density * (warming + basket.chill) / warming
    units = (rising * percent + 99) / 100
    rising -= units
    basket = Basket {
      dish: basket.dish,
      chill: max(basket.chill - units, 0),
      cooked: basket.cooked + max(units - basket.chill, 0),
    }
  }

  rising
}

fn cooled(basket: Basket) -> Basket {
  warming = recipe(basket.dish).warming
  Basket { ..basket, chill: min(basket.chill + warming / 100, warming) }
}

fn is_spoiled(basket: Basket) -> Bool {
  Recipe { warming, cooking, .. } = recipe(basket.dish)
  2 * basket.cooked >= 3 * cooking or 2 * basket.chill > warming
}

fn Model.work(edit self) {
  while @queued.first() is some(command) {
    is_pointing = command is :up | :down and not @is_lifted
    if @now < @hands_free_at and not is_pointing { return }
    if command is :serve(table) and @promised is none { @jump_for(table) }
    if @needs_gap(command) and not @above.is_empty() and not @is_lifted { return @lift() }
    @carry_out(@queued.remove(0))
  }
}

// Of the finished dishes that this table's party is the first to be waiting for, marks the highest
// good one, or else the highest.
fn Model.jump_for(edit self, table: Table) {
  seat = @parties.find_where(it => it.table == table and it.departure is none) else return
  stack = @below + @above
  levels = List.filled_by(stack.size, level => level).filter(level => {
    basket = stack[level]
    basket.cooked >= recipe(basket.dish).cooking
      and @parties[seat].awaited.has(basket.dish)
      and @parties[..seat].all(it => it.departure is not none or not it.awaited.has(basket.dish))
  })

  level = (levels.filter(it => not is_spoiled(stack[it])).last() else levels.last()) else return
  if @below.size != level + 1 { @is_lifted = false }
  @below = copy stack[..=level]
  @above = copy stack[level + 1..]
  @promised = seat
}

fn Model.needs_gap(self, command: Command) -> Bool {
  match command {
    :add(_) => true
    :take_out => not @below.is_empty()
    :serve(_) => @promised is not none
    :put_back => @counter is not none
    :up | :down | :lift_or_set_back | :bin => false
  }
}

fn Model.lift(edit self) {
  @is_lifted = true
  @hands_free_at = @now + 2 + 2 * @above.size
}

fn Model.carry_out(edit self, command: Command) {
  if command is :up | :down { @is_lifted = false }
  match command {
    :up => if not @above.is_empty() { @below.push(@above.remove(0)) }
    :down => if @below.pop() is some(basket) { @above.insert(0, basket) }
    :lift_or_set_back if @is_lifted => @is_lifted = false
    :lift_or_set_back => if not @above.is_empty() { @lift() }
    :add(dish) => @slip_in(Basket { dish, chill: recipe(dish).warming, cooked: 0 })
    :put_back => if @counter.take() is some(basket) { @slip_in(basket) }
    :take_out => @slip_out()
    :serve(_) => if @promised.take() is some(seat) and @parties[seat].departure is none {
      @slip_out()
    }
    :bin => @counter = none
  }
}

fn Model.slip_in(edit self, basket: Basket) {
  @below.push(basket)
  @hands_free_at = @now + 3
}

fn Model.slip_out(edit self) {
  basket = @below.last() else return
  if not @serve(basket) {
    if @counter is not none { return }
    @counter = basket
  }

  _ = @below.pop()
  @hands_free_at = @now + 3
}

// Parties are listed as they sat down, so the first that wants a dish has waited longest for it.
fn Model.serve(edit self, basket: Basket) -> Bool {
  Recipe { cooking, price, .. } = recipe(basket.dish)
  if basket.cooked < cooking { return false }
  edit party = @parties.first_where(it => it.departure is none and it.awaited.has(basket.dish))
    else return false
  paid = if is_spoiled(basket) { price / 2 } else { price }
  party.bill += paid
  party.had_spoiled_dish = party.had_spoiled_dish or is_spoiled(basket)
  @takings += paid
  _ = party.awaited.remove(
    party.awaited.find_last_where(it => it == basket.dish) else panic("it's awaited")
  )
  first = party.first_served_at else @now
  party.first_served_at = first
  if party.awaited.is_empty() {
    spread = @now - first
    multiple = if party.mood is :hurried { 4 } else { 2 }
    var tip = multiple * party.bill * (120 - spread.clamp(50, 120)) / 70
    var outcome: Outcome = if spread <= 50 { :together } else { :apart }
    if party.had_spoiled_dish { (tip, outcome) = (0, :spoiled) }
    party.departure = Departure { at: @now, outcome, tip }
    @takings += tip
  }

  true
}

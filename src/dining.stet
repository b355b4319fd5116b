// The dining room: who is waiting for what, who gets a finished dish, and what they pay. Times are
// in ticks since the shift began.
import ./basket { Basket, Dish }

pub table Table | letter: Str {
  a             | "A"
  b             | "B"
  c             | "C"
  d             | "D"
}

// - A party walks out if it hasn't had everything `patience_ticks` after it sat down.
// - Its full tip is its bill times `tip_multiple`.
pub table Mood | patience_ticks: Int | tip_multiple: Int {
  relaxed      | 750                 | 2
  hurried      | 450                 | 4
}

// A table is free this long after its party leaves.
const clearing_ticks = 30

// The tip is full if the last dish comes this soon after the first, and falls to nothing at
// `no_tip_ticks`.
pub const together_ticks = 50
pub const no_tip_ticks = 120

pub type Outcome = together | apart | spoiled | walked_out
pub data Departure { at: Size, outcome: Outcome, tip: Int }

pub data Party {
  table: Table,
  seated_at: Size,
  mood: Mood,
  // A doubled dish is listed twice.
  ordered: List<Dish>,
  // The part of the order that hasn't been served.
  awaited: List<Dish>,
  first_served_at: Size? = none,
  bill: Size = 0,
  // Whether any dish was soggy or cold as it was served, which costs the whole tip.
  had_spoiled_dish: Bool = false,
  departure: Departure? = none,
}

pub fn Party.awaits(self, dish: Dish) -> Bool {
  // Nothing is served to a party that has left, or that isn't owed it.
  claim result == (@departure is none and any wanted in @awaited { wanted == dish })

  @departure is none and @awaited.has(dish)
}

// How many baskets of this dish the party is waiting for.
pub fn Party.needs(self, dish: Dish) -> Size {
  if @departure is none { @awaited.count(it => it == dish) } else { 0 }
}

pub fn Party.leaves_at(self) -> Int { @seated_at + @mood.patience_ticks }

// The tip for a bill whose first and last dishes came `spread` ticks apart.
pub fn tip(mood: Mood, bill: Size, spread: Int) -> Int {
  spec most = if mood is :hurried { 4 * bill } else { 2 * bill }
  claim 0 <= result <= most
  claim if spread <= together_ticks { result == most }
  claim if spread >= no_tip_ticks { result == 0 }

  full = mood.tip_multiple * bill
  if spread <= together_ticks { return full }
  if spread >= no_tip_ticks { return 0 }
  Int(i128(full) * (no_tip_ticks - spread) / (no_tip_ticks - together_ticks))
}

// **Together pays.**
pub proof fn closer_never_tips_less(mood: Mood, bill: Size, closer: Int, further: Int) {
  require closer <= further
  claim tip(mood, bill, closer) >= tip(mood, bill, further)
}

// A dish that's soggy or has gone cold sells at half price.
pub fn price(basket: Basket) -> Size {
  // No dish is free, or costs more than the menu says.
  claim 0 < result <= basket.dish.price

  if basket.is_spoiled() { basket.dish.price / 2 } else { basket.dish.price }
}

fn Party.after_serving(self, basket: Basket, now: Size) -> Party {
  proved require @awaits(basket.dish)
  claim result.table == @table and result.seated_at == @seated_at and result.mood == @mood
  claim result.bill == @bill + price(basket)
  claim result.awaited.size == @awaited.size - 1

  // A party leaves when it has had everything. It tips by the time since its first dish, unless one
  // of them was spoiled.
  claim result.had_spoiled_dish == (@had_spoiled_dish or basket.is_spoiled())
  claim result.first_served_at == some(@first_served_at else now)
  claim (result.departure is not none) == result.awaited.is_empty()
  claim if result.departure is some(departure) {
    departure.tip
      == if result.had_spoiled_dish {
        0
      } else {
        tip(@mood, result.bill, now - (@first_served_at else now))
      }
  }

  claim every dish: Dish {
    result.awaited.count(it => it == dish)
      == @awaited.count(it => it == dish) - if dish == basket.dish { 1 } else { 0 }
  }

  var party = self
  _ = party.awaited.remove(@awaited.find(basket.dish) else panic("the dish is awaited"))
  party.bill += price(basket)
  if basket.is_spoiled() { party.had_spoiled_dish = true }
  first = @first_served_at else now
  party.first_served_at = first
  if party.awaited.is_empty() {
    party.departure = if party.had_spoiled_dish {
      Departure { at: now, outcome: :spoiled, tip: 0 }
    } else {
      outcome: Outcome = if now - first <= together_ticks { :together } else { :apart }
      Departure { at: now, outcome, tip: tip(@mood, party.bill, now - first) }
    }
  }

  party
}

pub type Room {
  // The tables that are laid for this shift.
  pub readonly tables: List<Table>,
  // Every party of the shift so far, including those that have left.
  pub readonly parties: List<Party> = [],
}
  claim every method { @tables == old @tables }
  claim every party in @parties { @tables.has(party.table) }
  // **A party that has left is settled.** It gets no more dishes, and its bill and tip stand.
  claim every method {
    @parties.size >= (old @parties).size
      and every index, was in old @parties { was.departure is none or @parties[index] == was }
  }
  // **Nobody loses their place.** Who has waited longest is judged by `seated_at`.
  claim every method {
    @parties.size >= (old @parties).size and every index, was in old @parties {
      @parties[index].seated_at == was.seated_at
        and @parties[index].table == was.table
        and @parties[index].mood == was.mood
    }
  }
  // **A party that had a soggy or cold dish never tips,** whatever it's served afterward.
  claim every party in @parties {
    if party.had_spoiled_dish { (party.departure?.tip else 0) == 0 }
  }
  claim every method {
    @parties.size >= (old @parties).size and every index, was in old @parties {
      if was.had_spoiled_dish { @parties[index].had_spoiled_dish }
    }
  }
  // **Nobody else loses a tip.** Any other party that has had everything tips by its own timing.
  claim every party in @parties {
    if not party.had_spoiled_dish
        and party.departure is some(departure)
        and departure.outcome is not :walked_out {
      party.first_served_at is some(first)
        and departure.tip == tip(party.mood, party.bill, departure.at - first)
    }
  }
  // **No table is given away while its party is still there.**
  claim every later, party in @parties {
    every earlier in 0..later {
      @parties[earlier].table != party.table or @parties[earlier].departure is not none
    }
  }

pub fn Room.new(tables: [Table] = Table.all) -> Room { Room { tables: copy tables } }

// The party that's at this table, or that left it too recently for it to be cleared.
pub fn Room.party_at(self, table: Table, now: Size) -> Party? {
  party = try @parties.last_where(party => party.table == table)
  if party.departure is some(departure) and now - departure.at >= clearing_ticks { return none }
  party
}

// Returns false if no table is free.
pub fn Room.seat(edit self, order: [Dish], now: Size, mood: Mood = :relaxed) -> Bool {
  claim result == @tables.any(table => (old self).party_at(table, now) is none)

  // A party's wait starts now, for all that it ordered.
  claim if result {
    @parties.last() is some(party)
      and @parties == old @parties + [party]
      and party.seated_at == now
      and party.mood == mood
      and party.awaited == order
      and party.first_served_at is none
      and party.bill == 0
      and not party.had_spoiled_dish
      and party.departure is none
  } else {
    @parties == old @parties
  }

  table = @tables.first_where(table => @party_at(table, now) is none) else return false
  @parties.push(Party { table, seated_at: now, mood, ordered: copy order, awaited: copy order })
  true
}

// The position in `parties` of the one that would get this dish.
pub fn Room.longest_waiting(self, dish: Dish) -> Size? {
  claim (result is none) == every party in @parties { not party.awaits(dish) }
  claim if result is some(chosen) {
    chosen < @parties.size and @parties[chosen].awaits(dish) and every party in @parties {
      if party.awaits(dish) { @parties[chosen].seated_at <= party.seated_at }
    }
  }

  // Of two that sat down at once, the first in line is served.
  claim if result is some(chosen) {
    every index, party in @parties {
      if index < chosen and party.awaits(dish) { @parties[chosen].seated_at < party.seated_at }
    }
  }

  var longest: Size? = none
  for index, party in @parties {
    if not party.awaits(dish) { continue }
    if longest is some(other) and @parties[other].seated_at <= party.seated_at { continue }
    longest = index
  }

  longest
}

// The position in `parties` of the one that would get this basket if it were slipped out now.
pub fn Room.recipient(self, basket: Basket) -> Size? {
  if basket.is_finished() { @longest_waiting(basket.dish) } else { none }
}

// The table of that party.
pub fn Room.table_for(self, basket: Basket) -> Table? { @parties[try @recipient(basket)].table }

// How many of this dish a party has yet to get.
pub spec fn owed(party: Party, dish: Dish) -> Int { party.awaited.count(it => it == dish) }

// The party at `chosen` got this one basket, was billed for it and noted its state, and nobody else
// was affected.
pub spec fn got_basket(before: [Party], after: [Party], chosen: Size, basket: Basket) -> Bool {
  chosen < before.size
    and after.size == before.size
    and owed(after[chosen], basket.dish) == owed(before[chosen], basket.dish) - 1
    and after[chosen].awaited.size == before[chosen].awaited.size - 1
    and after[chosen].bill == before[chosen].bill + price(basket)
    and after[chosen].had_spoiled_dish == (before[chosen].had_spoiled_dish or basket.is_spoiled())
    and every index, party in before { index == chosen or after[index] == party }
}

// However many dishes were served between the two, nobody jumped the queue: whoever got one was
// waiting for it, and nobody who sat down earlier still is. Nobody who had left came back.
pub spec fn served_in_turn(before: [Party], after: [Party]) -> Bool {
  after.size == before.size and every index, was in before {
    party = after[index]
    party.seated_at == was.seated_at
      and party.mood == was.mood
      and (was.departure is none or party == was)
      and every dish: Dish {
        owed(party, dish) <= owed(was, dish)
          and (was.awaits(dish) or not party.awaits(dish))
          and if owed(party, dish) < owed(was, dish) {
            was.awaits(dish) and every other in after {
              if other.awaits(dish) { other.seated_at >= was.seated_at }
            }
          }
      }
  }
}

// Nothing that was served between the two was soggy or cold: no party lost its tip for a dish, and
// each was billed the menu's price for what it got.
pub spec fn got_only_good_dishes(before: [Party], after: [Party]) -> Bool {
  after.size == before.size and every index, was in before {
    party = after[index]
    party.had_spoiled_dish == was.had_spoiled_dish and every dish: Dish {
      owed(party, dish) == owed(was, dish) or party.bill >= was.bill + dish.price
    }
  }
}

// Whoever left between the two had had everything.
pub spec fn none_left_hungry(before: [Party], after: [Party]) -> Bool {
  after.size == before.size and every index, party in after {
    party.departure is none or party.awaited.is_empty() or party == before[index]
  }
}

// Returns the table that gets the dish, or none if nobody is waiting for it.
pub fn Room.serve(edit self, basket: Basket, now: Size) -> Table? {
  // **Nobody gets raw food.**
  proved require basket.is_finished()

  // **The longest wait is served first,** and no other party is touched.
  claim match (old self).longest_waiting(basket.dish) {
    none => result is none and @parties == old @parties
    some(chosen) => result == some((old @parties)[chosen].table)
      and @parties.size == (old @parties).size
      and every index, party in old @parties {
        @parties[index] == if index == chosen { party.after_serving(basket, now) } else { party }
      }
  }

  claim served_in_turn(old @parties, @parties)

  chosen = try @longest_waiting(basket.dish)
  @parties[chosen] = @parties[chosen].after_serving(basket, now)
  @parties[chosen].table
}

// Parties that are out of patience leave. They pay for what they've had, with no tip.
pub fn Room.lose_impatient(edit self, now: Size) {
  claim @parties.size == (old @parties).size
  claim every index, was in old @parties {
    @parties[index]
      == if was.departure is none and now - was.seated_at >= was.mood.patience_ticks {
        Party { ..was, departure: Departure { at: now, outcome: :walked_out, tip: 0 } }
      } else {
        was
      }
  }

  for edit party in @parties {
    if party.departure is none and now >= party.leaves_at() {
      party.departure = Departure { at: now, outcome: :walked_out, tip: 0 }
    }
  }
}

pub fn Room.is_empty(self, now: Size) -> Bool {
  @tables.all(table => @party_at(table, now) is none)
}

pub fn Room.sales(self) -> Int { @parties.sum(party => party.bill) }

pub fn Room.tips(self) -> Int { @parties.sum(party => party.departure?.tip else 0) }

pub fn Room.takings(self) -> Int { @sales() + @tips() }

// The player's progress: each day's best takings, and the days that those have opened.
import json { Json }
import ./day { Day }

const stars_to_open_next = 2

type Dollars = Int where it >= 0

// `bests` runs from Monday to Saturday, with 0 for a day that hasn't been played.
pub type Week { bests: [Dollars; 6] }
  claim every method { keeps_progress(old self, self) }

pub Week is Json { is_saved = true }

// **A best never falls, and an open day never locks.**
pub spec fn keeps_progress(before: Week, after: Week) -> Bool {
  every day: Day {
    after.best(day) >= before.best(day) and (after.is_open(day) or not before.is_open(day))
  }
}

pub fn Week.new() -> Week { Week { bests: [0; 6] } }

pub fn Week.best(self, day: Day) -> Int { @bests[Int(day)] }

pub fn Week.is_open(self, day: Day) -> Bool {
  // The figures for two stars are written out, so as not to share a slip with `stars`.
  claim result == match day {
    :monday => true
    :tuesday => @best(:monday) >= 108
    :wednesday => @best(:tuesday) >= 180
    :thursday => @best(:wednesday) >= 240
    :friday => @best(:thursday) >= 336
    :saturday => @best(:friday) >= 240
  }

  day_before = Day.all.get(Int(day) - 1) else return true
  day_before.stars(@best(day_before)) >= stars_to_open_next
}

pub fn Week.last_open_day(self) -> Day {
  claim @is_open(result) and every day: Day { Int(day) <= Int(result) or not @is_open(day) }

  Day.all.last_where(day => @is_open(day)) else panic("Monday is always open")
}

// Counts a finished shift, and returns the day that it opened, if any.
pub fn Week.record(edit self, day: Day, takings: Int) -> Day? {
  claim @best(day) == max((old self).best(day), takings)
  claim every other: Day { other == day or @best(other) == (old self).best(other) }
  claim every other: Day {
    (result == some(other)) == (@is_open(other) and not (old self).is_open(other))
  }

  locked = Day.all.filter(it => not @is_open(it))
  @bests[Int(day)] = max(@best(day), takings)
  locked.first_where(it => @is_open(it))
}

// Takes the better of each day's two bests.
pub fn Week.merge(edit self, other: Week) {
  claim every day: Day { @best(day) == max((old self).best(day), other.best(day)) }

  for index, best in other.bests { @bests[index] = max(@bests[index], best) }
}

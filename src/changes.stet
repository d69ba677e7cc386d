// What a flag says about a change of habit.

// Places are numbered as `Cycle.place_of` numbers them.
pub type Change =
  | sets_off(place: Size)
  | veers(place: Size)
  | leaves(place: Size)
  | evens_out
  | tightest  // the slowest part of a year's ring

// How far a share rose is counted in trillionths of a turn's trade.
pub const whole_trade = 1_000_000_000_000

pub type Rise = Int where -2 * whole_trade <= it <= 2 * whole_trade

// Shares are worked out in floats, so rises that are within a billionth of each other are a tie.
const hair = 1000

// `rises` has an item for each place, which is 0 if the rows don't show that place.
pub fn describe(rises: [Rise], was_even: Bool, is_even: Bool) -> Change {
  require rises.any(rise => rise.abs() > 4 * hair)

  // Trade is never said to go where its share fell, or to leave where its share rose.
  claim if result is :sets_off(place) | :veers(place) { rises[place] > 0 }
  claim if result is :leaves(place) { rises[place] < 0 }

  claim (result is :evens_out) == (is_even and not was_even)
  claim match result {
    :sets_off(place) => was_even and rose_most(rises, place) and not has_steep_fall(rises)
    :veers(place) => not was_even and rose_most(rises, place) and not has_steep_fall(rises)
    :leaves(place) => fell_most(rises, place) and has_steep_fall(rises)
    :evens_out => true
    :tightest => false
  }

  if is_even and not was_even { return :evens_out }
  highest = rises.max() else panic("a share moved")
  lowest = rises.min() else panic("a share moved")
  if -lowest > 2 * highest + hair {
    return :leaves(rises.find_where(rise => rise <= lowest + hair) else panic("one is lowest"))
  }

  place = rises.find_where(rise => rise >= highest - hair) else panic("one is highest")
  if was_even { :sets_off(place) } else { :veers(place) }
}

// This is the earliest place that no other outdid.
spec fn rose_most(rises: [Rise], place: Int) -> Bool {
  0 <= place < rises.size
    and (every rise in rises { rise <= rises[place] + hair })
    and (every earlier in 0..place {
      any rise in rises { rise > rises[earlier] + hair }
    })
}

spec fn fell_most(rises: [Rise], place: Int) -> Bool {
  0 <= place < rises.size
    and (every rise in rises { rise >= rises[place] - hair })
    and (every earlier in 0..place {
      any rise in rises { rise < rises[earlier] - hair }
    })
}

// One share fell more than twice as far as any rose.
spec fn has_steep_fall(rises: [Rise]) -> Bool {
  any fallen in rises {
    every rise in rises { -fallen > 2 * rise + hair }
  }
}

fn from_percents(rises: [Int]) -> Change {
  describe(rises.map(percent => Rise(percent * whole_trade / 100)), was_even: false, is_even: false)
}

expect from_percents([-10, 0, 5, 5]) == :veers(2)
expect from_percents([-11, 1, 5, 5]) == :leaves(0)
expect from_percents([3, -9, 3, -9, 4, 4, 4]) == :leaves(1)

// A habit is how a turn's trade is shared among its places.
//
// Two habits are only compared at the places that both have rows for, and each is first scaled to
// the same total there. So neither a missing row nor growth can make them differ.
import math
import ./variation { Variation }

// This much of the trade has to move for a habit to change. It's 5%, less what floats may lose.
pub const least_shift = 0.05 - 1e-9

// One look at the rows can be this many standard deviations out, and still be chance.
pub const most_by_chance = 3.0

// `part` is the mean of `turns` turns, in which gains and losses of this much have `canceled` out.
// Its variance is relative to its size, so 0.01 is a tenth up or down.
data Share { part: F64, turns: Int, variance: F64, canceled: F64 = 0.0 }

// The mean of the turns without their signs. A place that gains in some and loses in others isn't a
// small one, though its part is near 0.
fn Share.size(self) -> F64 { @part.abs() + @canceled.abs() }

fn Share.scaled(self, from: F64, to: F64) -> Share {
  Share { ..self, part: @part * to / from, canceled: @canceled * to / from }
}

// The sizes of the shares add up to 1. A place with no rows has no share.
pub type Habit { shares: List<Share?>, pub readonly variation: Variation }

// One turn's habit. Each share has this variance until they're set.
pub fn Habit.of(
  amounts: [F64?],
  variation: Variation = :by_percent,
  variance: F64 = 1.0,
) -> Habit? {
  scaled(amounts.map(amount => Share { part: try amount, turns: 1, variance }), variation)
}

// `of_place` is given each place, and its variance so far.
pub fn Habit.set_variances(edit self, of_place: fn(Int, F64) -> F64) {
  for i in 0..@shares.size {
    if edit @shares[i] is some(share) { share.variance = of_place(i, share.variance) }
  }
}

pub fn Habit.share_count(self) -> Size { @shares.count(share => share is not none) }

// It takes two places and some trade to show a habit.
fn scaled(take shares: List<Share?>, variation: Variation) -> Habit? {
  total = math.sum_of(shares, share => share?.size() else 0.0)
  if total == 0.0 or shares.count(share => share is not none) < 2 { return none }
  for edit each in shares {
    if edit each is some(share) { share = share.scaled(from: total, to: 1.0) }
  }

  Habit { shares, variation }
}

// The habit at just the places that had rows in this many turns.
pub fn Habit.seen_for(self, turns: Int) -> Habit? {
  shares =
    @shares.map(each => if each is some(share) and share.turns >= turns { each } else { none })

  scaled(shares, @variation)
}

// Each place's share, or 0 if it has none.
pub fn Habit.parts(self) -> List<F64> { @shares.map(share => share?.part else 0.0) }

// How many places two habits both have, and how much of each one's trade is at those places.
data Overlap { places: Int, own: F64, other: F64 }

// This is none if they have too little in common to compare.
fn Habit.overlap(self, other: Habit) -> Overlap? {
  claim if result is some(found) {
    identical(found.own, @common_trade(other, @shares.size))
      and identical(found.other, other.common_trade(self, @shares.size))
  }

  var both = Overlap { places: 0, own: 0.0, other: 0.0 }
  for i, share in @shares {
    // So far, `own` has this habit's trade at the places that both have.
    invariant identical(both.own, @common_trade(other, i))

    // The other habit's trade is added up in the same way.
    invariant identical(both.other, other.common_trade(self, i))

    (some(own), some(theirs)) = (share, other.shares[i]) else continue
    both.places += 1
    both.own += own.size()
    both.other += theirs.size()
  }

  if both.places < 2 or both.own == 0.0 or both.other == 0.0 { none } else { both }
}

// How much of this habit's trade is at places that the other has too, among the first `places`.
spec fn Habit.common_trade(self, other: Habit, places: Int) -> F64 {
  decreases places
  claim not (result < 0.0)

  if places <= 0 { return 0.0 }
  earlier = @common_trade(other, places - 1)
  if @has(places - 1) and other.has(places - 1) { earlier + @size(places - 1) } else { earlier }
}

spec fn Habit.has(self, place: Int) -> Bool {
  0 <= place < @shares.size and @shares[place] is not none
}

spec fn Habit.part(self, place: Int) -> F64 {
  if 0 <= place < @shares.size and @shares[place] is some(share) { share.part } else { 0.0 }
}

spec fn Habit.size(self, place: Int) -> F64 {
  if 0 <= place < @shares.size and @shares[place] is some(share) { share.size() } else { 0.0 }
}

// Both habits have rows for this place, and it has more of their common trade in `more` than in
// `less`.
pub spec fn is_busier(more: Habit, less: Habit, place: Int) -> Bool {
  places = min(more.shares.size, less.shares.size)
  more.has(place)
    and less.has(place)
    and more.part(place) / more.common_trade(less, places)
      > less.part(place) / less.common_trade(more, places)
}

// The habit of the turns of both, in which the surer one counts for more.
pub fn Habit.joined(self, other: Habit) -> Habit? {
  @blended(other, (own, theirs) => own.variance / (own.variance + theirs.variance))
}

// The habit of an average turn, if `way` of the turns have the other habit.
pub fn Habit.mixed(self, other: Habit, way: F64) -> Habit? { @blended(other, (_, _) => way) }

fn Habit.blended(self, other: Habit, way_of: fn(Share, Share) -> F64) -> Habit? {
  both = try @overlap(other)
  shares = List.filled_by(@shares.size, i => {
    share = other.shares[i] else return @shares[i]
    theirs = share.scaled(from: both.other, to: both.own)
    own = @shares[i] else return theirs
    way = way_of(own, theirs)
    variance = (1.0 - way).powi(2) * own.variance + way.powi(2) * theirs.variance
    part = own.part + way * (theirs.part - own.part)
    size = own.size() + way * (theirs.size() - own.size())
    Share { part, turns: own.turns + theirs.turns, variance, canceled: size - part.abs() }
  })

  scaled(shares, @variation)
}

// How far each place's share rises, from this habit to the other. That's still a share of a whole
// turn's trade, so that a move doesn't look larger because a busy place is missing.
pub fn Habit.rises_to(self, other: Habit) -> List<F64> {
  claim every place, rise in result {
    (if rise > 0.0 { is_busier(other, self, place) })
      and (if rise < 0.0 { is_busier(self, other, place) })
  }

  both = @overlap(other) else return List.filled(@shares.size, 0.0)
  List.filled_by(@shares.size, i => {
    (some(own), some(theirs)) = (@shares[i], other.shares[i]) else return 0.0
    (theirs.part / both.other - own.part / both.own) * min(both.own, both.other)
  })
}

// The part of a turn's trade that changes places.
pub fn Habit.shift_to(self, other: Habit) -> F64 {
  math.sum_of(@rises_to(other), rise => rise.abs()) / 2.0
}

// The part of that shift that a turn could show, with the places that it has rows for.
pub fn Habit.shift_shown_by(self, other: Habit, turn: Habit) -> F64 {
  shares = List.filled_by(@shares.size, i => if turn.shares[i] is none { none } else { @shares[i] })
  Habit { ..self, shares }.shift_to(other)
}

// The same shares, as if they were known exactly.
pub fn Habit.without_variance(self) -> Habit {
  Habit { ..self, shares: @shares.map(share => Share { ..try share, variance: 0.0 }) }
}

// The habit that's `way` of the way to the other. It's made up, so it has no variance.
pub fn Habit.partway_to(self, other: Habit, way: F64) -> Habit {
  rises = @rises_to(other)
  Habit {
    ..self,
    shares: List.filled_by(@shares.size, i => {
      share = try @shares[i]
      Share { ..share, part: share.part + way * rises[i], variance: 0.0 }
    }),
  }
}

// How one place grew between two habits, as a part of its size. `say` is how much the place counts.
data Growth { rate: F64, say: F64, weight: F64 }

fn Overlap.growth(self, own: Share, other: Share, variation: Variation) -> Growth {
  (from, to) = (own.part / @own, other.part / @other)
  size = (own.size() / @own + other.size() / @other) / 2.0

  // One sale can double a dead hour, so a place with under a quarter of an even share counts less.
  say = min(4.0 * size * F64(@places), 1.0).powi(2)
  rate = if size == 0.0 { 0.0 } else { (to - from) / size }
  steadiness = variation.steadiness(size * F64(@places))
  Growth { rate, say, weight: say * steadiness / (own.variance + other.variance) }
}

// `squares` says how far each place's growth is from that of the rest, squared and in variances. By
// chance, they add up to a chi-square with `freedom` degrees of freedom.
pub data Difference { squares: List<F64?>, freedom: F64 }

pub fn Habit.difference(self, other: Habit) -> Difference? {
  both = try @overlap(other)
  growths = List.filled_by(@shares.size, i => {
    some(both.growth(try @shares[i], try other.shares[i], @variation))
  })

  known = growths.filter_map(growth => growth)
  mean =
    math.sum_of(known, each => each.weight * each.rate) / math.sum_of(known, each => each.weight)

  // If each place has a full say, that's one less than the number of places.
  says = math.sum_of(known, each => each.say)
  freedom = says - math.sum_of(known, each => each.say * each.say) / says
  Difference {
    squares: growths.map(growth => growth.map(each => each.weight * (each.rate - mean).powi(2))),
    freedom: max(freedom, 1.0),
  }
}

pub fn Difference.chi_square(self) -> F64 { math.sum_of(@squares, square => square else 0.0) }

// How far it is beyond what chance gives, in standard deviations (by Wilson and Hilferty's
// formula).
pub fn Difference.surprise(self) -> F64 {
  variance = 2.0 / (9.0 * @freedom)
  ((@chi_square() / @freedom).cbrt() - 1.0 + variance) / variance.sqrt()
}

// The limit is half of a change, so that there's no change between two even habits.
pub fn Habit.is_even(self) -> Bool {
  part = 1.0 / F64(@share_count())
  shares: List<Share?> = @shares.map(share => Share { ..try share, part, variance: 0.0 })
  even = Habit { ..self, shares }
  difference = @difference(even) else panic("they have the same places")
  @shift_to(even) < least_shift / 2.0 or difference.surprise() < most_by_chance
}

// Where the mixer goes. Positions are whole numbers, so that no rounding builds up along the walk.
import math { tau }

// An amount in the ledger's own unit, which is small enough to give the largest 15 digits.
pub type Amount = Int where -1_000_000_000_000_000 <= it <= 1_000_000_000_000_000

// How far an amount of 1 shoves the mixer.
pub const stride = 1_000_000_000

// A position on the floor. As on the page, x runs right and y runs down.
pub data Spot { x: i128, y: i128 }

// A turn has at most a place for each second of a day.
pub type PlaceCount = Int where 2 <= it <= 86_400

const max_radius = 86_400 * stride

type Coordinate = Int where -max_radius <= it <= max_radius
data Corner { x: Coordinate, y: Coordinate }

// One turn of the beater, divided into evenly spaced places. It's kept as a regular polygon with a
// side pointing toward each place. Rounded sines and cosines wouldn't quite cancel over a turn, but
// a polygon closes however its corners were rounded.
pub type Dial { corners: Frozen<List<Corner>> }

// The first place is `offset` of a turn clockwise from straight up.
pub fn Dial.new(places: PlaceCount, offset: F64) -> Dial {
  claim result.places() == places

  // Corners are measured from the first, so that the first side doesn't depend on `places`. A year
  // from noon to noon has half of that day on its own dial, and half on the next year's.
  half_angle = tau / F64(2 * places)
  corners = List.filled_by(places, place => {
    chord = F64(stride) * ((half_angle * F64(place)).sin() / half_angle.sin())
    heading = tau * offset + half_angle * F64(place - 1)
    Corner { x: to_coordinate(chord * heading.sin()), y: to_coordinate(-chord * heading.cos()) }
  })

  Dial { corners: Frozen.of(corners) }
}

fn to_coordinate(length: F64) -> Coordinate {
  length.round().to_int(-max_radius, max_radius) else panic("a dial is smaller than its perimeter")
}

pub fn Dial.places(self) -> Size { @corners.size }

// One row's part in the walk.
pub data Shove { dial: Dial, place: Size, amount: Amount } where place < dial.places()

// A shove that has no place on a turn's dial. It points `turn` of the way round from straight up.
pub fn Shove.toward(turn: F64, amount: Amount) -> Shove {
  Shove { dial: Dial(2, turn), place: 0, amount }
}

// How far this shove moves the mixer.
pub fn Shove.step(self) -> Spot {
  from = @dial.corners[@place]
  to = @dial.corners[if @place + 1 == @dial.places() { 0 } else { @place + 1 }]
  Spot { x: i128(@amount) * (to.x - from.x), y: i128(@amount) * (to.y - from.y) }
}

// Returns where the mixer starts, and then where it stands after each shove.
pub fn trail(shoves: [Shove]) -> List<Spot> {
  claim result.size == shoves.size + 1 and result[0] == Spot { x: 0, y: 0 }
  claim follows(result, shoves)

  var here = Spot { x: 0, y: 0 }
  var spots: List<Spot> = [here]
  for at, shove in shoves {
    invariant spots.size == at + 1 and spots[at] == here and spots[0] == Spot { x: 0, y: 0 }

    step = shove.step()
    here = Spot { x: here.x + step.x, y: here.y + step.y }
    spots.push(here)
  }

  spots
}

// Each shove moves the mixer by its own step, and nothing else moves it.
pub spec fn follows(spots: [Spot], shoves: [Shove]) -> Bool {
  spots.size == shoves.size + 1 and every i in 0..shoves.size {
    spots[i + 1].x == spots[i].x + shoves[i].step().x
      and spots[i + 1].y == spots[i].y + shoves[i].step().y
  }
}

// What the shoves from `from` up to `to` put at one place of their dial.
pub spec fn total_at(shoves: [Shove], from: Int, to: Int, place: Int) -> Int {
  require 0 <= from <= to <= shoves.size
  decreases to - from

  if from == to { return 0 }
  last = shoves[to - 1]
  total_at(shoves, from, to - 1, place) + if last.place == place { last.amount } else { 0 }
}

// Shoves that put the same total at each place of one dial end exactly where they began, however
// many there are at each, and in whatever order.
pub proof fn even_turn_returns(spots: [Spot], shoves: [Shove], from: Size, to: Size, total: Int) {
  require follows(spots, shoves), from < to <= shoves.size
  require every i in from..to { identical(shoves[i].dial, shoves[from].dial) }
  require every place in 0..shoves[from].dial.places() {
    total_at(shoves, from, to, place) == total
  }

  claim spots[to] == spots[from]

  spec corners = shoves[from].dial.corners
  spec xs = corners.map(corner => Int(corner.x))
  spec ys = corners.map(corner => Int(corner.y))
  even_pulls_cancel(spots.map(spot => spot.x), xs, shoves, from, to, total)
  even_pulls_cancel(spots.map(spot => spot.y), ys, shoves, from, to, total)
}

// The rest of the proof is about one axis, on which the mixer is at `path` and the polygon's
// corners are at `corners`.
spec fn side(corners: [Int], place: Int) -> Int {
  require 0 <= place < corners.size

  corners[if place + 1 == corners.size { 0 } else { place + 1 }] - corners[place]
}

spec fn goes_by_sides(path: [Int], corners: [Int], shoves: [Shove], from: Int, to: Int) -> Bool {
  0 <= from <= to <= shoves.size and path.size == shoves.size + 1 and every i in from..to {
    shoves[i].place < corners.size
      and path[i + 1] == path[i] + shoves[i].amount * side(corners, shoves[i].place)
  }
}

// How far the totals at the first `places` places move the mixer.
spec fn pull(corners: [Int], shoves: [Shove], from: Int, to: Int, places: Int) -> Int {
  require 0 <= from <= to <= shoves.size, 0 <= places <= corners.size
  decreases places

  if places == 0 { return 0 }
  pull(corners, shoves, from, to, places - 1)
    + total_at(shoves, from, to, places - 1) * side(corners, places - 1)
}

proof fn even_pulls_cancel(
  path: [Int],
  corners: [Int],
  shoves: [Shove],
  from: Int,
  to: Int,
  total: Int,
) {
  require goes_by_sides(path, corners, shoves, from, to), corners.size > 0
  require every place in 0..corners.size { total_at(shoves, from, to, place) == total }
  claim path[to] == path[from]

  path_follows_the_pull(path, corners, shoves, from, to)
  even_pulls_follow_the_polygon(corners, shoves, from, to, total, corners.size)
}

proof fn path_follows_the_pull(path: [Int], corners: [Int], shoves: [Shove], from: Int, to: Int) {
  require goes_by_sides(path, corners, shoves, from, to)
  claim path[to] - path[from] == pull(corners, shoves, from, to, corners.size)
  decreases to - from

  if from < to {
    path_follows_the_pull(path, corners, shoves, from, to - 1)
    shove_adds_its_side(corners, shoves, from, to, corners.size)
  } else {
    no_shoves_no_pull(corners, shoves, from, corners.size)
  }
}

proof fn no_shoves_no_pull(corners: [Int], shoves: [Shove], from: Int, places: Int) {
  require 0 <= from <= shoves.size, 0 <= places <= corners.size
  claim pull(corners, shoves, from, from, places) == 0
}

proof fn shove_adds_its_side(corners: [Int], shoves: [Shove], from: Int, to: Int, places: Int) {
  require 0 <= from < to <= shoves.size, 0 <= places <= corners.size

  spec last = shoves[to - 1]
  claim pull(corners, shoves, from, to, places)
    == pull(corners, shoves, from, to - 1, places)
      + if last.place < places { last.amount * side(corners, last.place) } else { 0 }

  if places > 0 { shove_adds_its_side(corners, shoves, from, to, places - 1) }
}

proof fn even_pulls_follow_the_polygon(
  corners: [Int],
  shoves: [Shove],
  from: Int,
  to: Int,
  total: Int,
  places: Int,
) {
  require 0 <= from <= to <= shoves.size, 0 <= places <= corners.size, corners.size > 0
  require every place in 0..corners.size { total_at(shoves, from, to, place) == total }
  claim pull(corners, shoves, from, to, places)
    == total * (corners[if places == corners.size { 0 } else { places }] - corners[0])

  if places > 0 {
    even_pulls_follow_the_polygon(corners, shoves, from, to, total, places - 1)
  }
}

// Where the mixer goes. Positions are whole numbers, so that no rounding builds up along the walk.
import math { tau }

// An amount in the ledger's own unit, which is small enough to give the largest 15 digits.
pub type Amount = Int where -1_000_000_000_000_000 <= it <= 1_000_000_000_000_000

// How far an amount of 1 shoves the mixer.
pub const stride = 1_000_000_000

// A position on the floor. As on the page, x runs right and y runs down.
pub data Spot { x: i128, y: i128 }

// A turn has at most a place for each second of a day.
pub type PlaceCount = Int where 2 <= it <= 86_400

const max_radius = 86_400 * stride

type Coordinate = Int where -max_radius <= it <= max_radius
data Corner { x: Coordinate, y: Coordinate }

// One turn of the beater, divided into evenly spaced places. It's kept as a regular polygon with a
// side pointing toward each place. Rounded sines and cosines wouldn't quite cancel over a turn, but
// a polygon closes however its corners were rounded.
pub type Dial { corners: Frozen<List<Corner>> }

// The first place is `offset` of a turn clockwise from straight up.
pub fn Dial.new(places: PlaceCount, offset: F64) -> Dial {
  side_angle = tau / F64(places)
  radius = F64(stride) / (2.0 * (side_angle / 2.0).sin())
  corners = List.filled_by(places, place => {
    angle = tau * offset + side_angle * (F64(place) - 0.5)
    Corner { x: to_coordinate(-radius * angle.cos()), y: to_coordinate(-radius * angle.sin()) }
  })

  Dial { corners: Frozen.of(corners) }
}

fn to_coordinate(length: F64) -> Coordinate {
  length.round().to_int(-max_radius, max_radius) else panic("a dial is smaller than its perimeter")
}

pub fn Dial.places(self) -> Size { @corners.size }

// One row's part in the walk.
pub data Shove { dial: Dial, place: Size, amount: Amount } where place < dial.places()

// How far this shove moves the mixer.
pub fn Shove.step(self) -> Spot {
  from = @dial.corners[@place]
  to = @dial.corners[if @place + 1 == @dial.places() { 0 } else { @place + 1 }]
  Spot { x: i128(@amount) * (to.x - from.x), y: i128(@amount) * (to.y - from.y) }
}

// Returns where the mixer starts, and then where it stands after each shove.
pub fn trail(shoves: [Shove]) -> List<Spot> {
  claim result.size == shoves.size + 1 and result[0] == Spot { x: 0, y: 0 }
  claim follows(result, shoves)

  var here = Spot { x: 0, y: 0 }
  var spots: List<Spot> = [here]
  for at, shove in shoves {
    invariant spots.size == at + 1 and spots[at] == here and spots[0] == Spot { x: 0, y: 0 }

    step = shove.step()
    here = Spot { x: here.x + step.x, y: here.y + step.y }
    spots.push(here)
  }

  spots
}

// Each shove moves the mixer by its own step, and nothing else moves it.
spec fn follows(spots: [Spot], shoves: [Shove]) -> Bool {
  spots.size == shoves.size + 1 and every i in 0..shoves.size {
    spots[i + 1].x == spots[i].x + shoves[i].step().x
      and spots[i + 1].y == spots[i].y + shoves[i].step().y
  }
}

// The `count` shoves from `from` on have one amount, and go round one dial a place at a time.
spec fn is_even(shoves: [Shove], from: Int, count: Int) -> Bool {
  0 <= from and from + count <= shoves.size and every i in from..from + count {
    identical(shoves[i].dial, shoves[from].dial)
      and shoves[i].amount == shoves[from].amount
      and shoves[i].place == wrapped(shoves[from].place + i - from, shoves[from].dial.places())
  }
}

spec fn wrapped(place: Int, places: Int) -> Int {
  if place < places { place } else { place - places }
}

// A perfectly even turn ends exactly where it began, wherever in the walk or the cycle it begins.
pub proof fn even_turn_returns(shoves: [Shove], from: Size) {
  require from < shoves.size, is_even(shoves, from, shoves[from].dial.places())
  claim trail(shoves)[from + shoves[from].dial.places()] == trail(shoves)[from]

  even_shoves_follow_the_polygon(trail(shoves), shoves, from, shoves[from].dial.places())
}

proof fn even_shoves_follow_the_polygon(spots: [Spot], shoves: [Shove], from: Size, count: Size) {
  require from < shoves.size, count <= shoves[from].dial.places()
  require follows(spots, shoves), is_even(shoves, from, count)

  spec first = shoves[from]
  spec start = first.dial.corners[first.place]
  spec end = first.dial.corners[wrapped(first.place + count, first.dial.places())]
  claim spots[from + count].x - spots[from].x == first.amount * (end.x - start.x)
  claim spots[from + count].y - spots[from].y == first.amount * (end.y - start.y)

  if count > 0 {
    even_shoves_follow_the_polygon(spots, shoves, from, count - 1)
  }
}

import math { tau }

fn turn(dial: Dial, first_place: Int, amount: Amount) -> List<Shove> {
  List.filled_by(dial.places(), i => Shove {
    dial,
    place: (first_place + i) % dial.places(),
    amount,
  })
}

test "an even turn comes home" (amount: Amount, first_place: u16) {
  dial = Dial(each(2, 3, 7, 24, 365, 366), 0.3)
  expect trail(turn(dial, Int(first_place), amount)).last() == Spot { x: 0, y: 0 }
}

test "the finest dial comes home with the largest amount" {
  shoves = turn(Dial(86_400, 0.0), 0, 1_000_000_000_000_000)
  expect trail(shoves).last() == Spot { x: 0, y: 0 }
}

test "a shove goes toward its place, as far as its amount" (
  places: PlaceCount,
  index: u32,
  offset: u8,
  amount: Amount,
) {
  place = Int(index) % places
  step = Shove { dial: Dial(places, F64(offset) / 256.0), place, amount }.step()
  angle = tau * (F64(offset) / 256.0 + F64(place) / F64(places))
  distance = F64(amount) * F64(stride)
  expect F64(step.x).is_near(distance * angle.sin(), distance.abs() * 1e-8)
  expect F64(step.y).is_near(-distance * angle.cos(), distance.abs() * 1e-8)
}

test "a lopsided turn ends toward its heavy place" {
  var shoves = turn(Dial(4, 0.0), 0, 10)
  shoves[1].amount = 13
  end = trail(shoves)[4]
  expect (end.x - 3 * stride).abs() <= 3 and end.y.abs() <= 3
}

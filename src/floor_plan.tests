const floor = Rect { left: 0, top: 0, right: 10_000, bottom: 8000 }

test "a label goes beside its anchor, the way that was asked for" {
  var plan = FloorPlan(floor, [Point { x: 1000, y: 4000 }, Point { x: 9000, y: 4000 }])
  request = Request { anchor: Point { x: 5000, y: 4000 }, width: 1000, height: 300, turn: 0.5 }
  expect plan.place(request) == Rect { left: 4500, top: 4200, right: 5500, bottom: 4500 }
  expect plan.place(request) is some(second) and not second.overlaps(plan.labels[0])
}

// It leaves only the edges of the floor free.
fn scribble() -> List<Point> {
  List.filled_by(61, i => Point { x: if i % 2 == 0 { 950 } else { 9050 }, y: 950 + 100 * i })
}

test "labels for the middle of a scribble are moved out of it" {
  var plan = FloorPlan(floor, scribble())
  for _ in 0..8 {
    rect = plan.place(Request { anchor: floor.center(), width: 1600, height: 600 })
    expect rect is some(found) and floor.holds(found) and (found.bottom < 950 or found.top > 6950)
  }
}

test "there's no place for what can't fit" {
  var plan = FloorPlan(floor, scribble())
  expect plan.place(Request { anchor: floor.center(), width: 2000, height: 2000 }) is none
}

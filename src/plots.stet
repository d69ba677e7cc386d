// Scales a walk down to fit a frame on the page.
import ./geometry { Point, Rect }
import ./walk { Spot }

// One dot stands for `scale` of the walk's own distance, both across and down.
pub data Plot { scale: i128, points: List<Point> }

// Centers the spots in the frame, as large as they fit. The scale is at least `min_scale`.
pub fn Plot.of(spots: [Spot], frame: Rect, min_scale: i128 = 1) -> Plot {
  require spots.size > 0, frame.left < frame.right, frame.top < frame.bottom, min_scale >= 1

  claim result.points.size == spots.size and result.scale >= min_scale
  claim every point in result.points { frame.has(point) }

  claim keeps_scale(result.points, spots, result.scale)
  claim (result.scale == min_scale) == fits(spots, frame, min_scale)

  (low, high) = extent(spots)
  across = (high.x - low.x) / frame.width() + 1
  down = (high.y - low.y) / frame.height() + 1
  prove (across <= min_scale) == (high.x - low.x < (frame.right - frame.left) * min_scale)
  prove (down <= min_scale) == (high.y - low.y < (frame.bottom - frame.top) * min_scale)
  prove fits(spots, frame, min_scale) == (across <= min_scale and down <= min_scale)
  scale = max(min_scale, max(across, down))
  left = frame.left + (frame.width() - dots(high.x - low.x, scale)) / 2
  top = frame.top + (frame.height() - dots(high.y - low.y, scale)) / 2
  points = spots.map(spot => Point {
    x: left + dots(spot.x - low.x, scale),
    y: top + dots(spot.y - low.y, scale),
  })

  Plot { scale, points }
}

// Any two points are as far apart as their spots, to within a dot.
pub spec fn keeps_scale(points: [Point], spots: [Spot], scale: Int) -> Bool {
  points.size == spots.size and every i in 0..spots.size {
    every j in 0..spots.size {
      is_to_scale(points[j].x - points[i].x, spots[j].x - spots[i].x, scale)
        and is_to_scale(points[j].y - points[i].y, spots[j].y - spots[i].y, scale)
    }
  }
}

// At this scale, the walk is narrower and shorter than the frame.
pub spec fn fits(spots: [Spot], frame: Rect, scale: Int) -> Bool {
  every a in spots {
    every b in spots {
      b.x - a.x < (frame.right - frame.left) * scale
        and b.y - a.y < (frame.bottom - frame.top) * scale
    }
  }
}

spec fn is_to_scale(drawn: Int, walked: Int, scale: Int) -> Bool {
  walked - scale < drawn * scale < walked + scale
}

fn dots(distance: i128, scale: i128) -> Int { Int(distance / scale) }

// The top left and bottom right corners of the smallest box around the spots.
fn extent(spots: [Spot]) -> (Spot, Spot) {
  claim every spot in spots {
    result.0.x <= spot.x <= result.1.x and result.0.y <= spot.y <= result.1.y
  }

  claim (any spot in spots { spot.x == result.0.x }) and any spot in spots { spot.x == result.1.x }
  claim (any spot in spots { spot.y == result.0.y }) and any spot in spots { spot.y == result.1.y }

  var low = spots[0], high = spots[0]
  for spot in spots {
    low = Spot { x: min(low.x, spot.x), y: min(low.y, spot.y) }
    high = Spot { x: max(high.x, spot.x), y: max(high.y, spot.y) }
  }

  (low, high)
}

const square = Rect { left: 100, top: 100, right: 200, bottom: 200 }

test "a wide walk fills the frame's width, and isn't stretched to its height" {
  plot = Plot.of([Spot { x: -4000, y: 0 }, Spot { x: 5999, y: 2000 }], square)
  expect plot == Plot { scale: 100, points: [Point { x: 100, y: 140 }, Point { x: 199, y: 160 }] }
}

expect Plot.of([Spot { x: 7, y: 7 }], square).points == [Point { x: 150, y: 150 }]

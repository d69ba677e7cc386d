// The runaway mixer, and the cord that it trails.
import markup
import math { tau }
import ./geometry { Point, Rect }
import ./svg

// It faces right, in a box of this size.
const artwork: Html = embed "mixer.svg"
const art_width = 140
const art_height = 150

// `zoom` is the number of dots to each unit of the artwork.
pub fn width(zoom: Int) -> Int { art_width * zoom }

pub fn height(zoom: Int) -> Int { art_height * zoom }

pub data Mixer { rect: Rect, zoom: Int, faces_left: Bool }

pub fn Mixer.draw(self) -> Html {
  (x, across) = if @faces_left { (@rect.right, -@zoom) } else { (@rect.left, @zoom) }
  """
    <g class="mixer" transform="translate({x} {@rect.top}) scale({across} {@zoom})">
    {artwork}</g>

    """
}

fn Mixer.art_point(self, x: Int, y: Int) -> Point {
  Point {
    x: if @faces_left { @rect.right - x * @zoom } else { @rect.left + x * @zoom },
    y: @rect.top + y * @zoom,
  }
}

pub fn Mixer.feet(self) -> Point { @art_point(70, 140) }

// The direction that its back faces.
pub fn Mixer.behind(self) -> F64 {
  if @faces_left { 0.25 } else { 0.75 }
}

// A cord that leaves the mixer's back, bends round to the direction `turn`, and snakes along.
pub fn Mixer.cord(self, turn: F64, length: Int) -> List<Point> {
  socket = @art_point(38, 112)
  List.filled_by(81, i => {
    along = F64(i) / 80.0
    straight = socket
      .toward(@behind(), 50.0 * F64(@zoom) * (1.0 - (1.0 - along).powi(8)))
      .toward(turn, F64(length) * along * along.sqrt())

    // A wave with a forward swing curls over into loops, which die away at both ends.
    curl = 190.0 * (tau * along / 2.0).sin()
    angle = tau * 3.0 * along
    straight.toward(turn + 0.25, curl * angle.sin()).toward(turn, curl * angle.cos())
  })
}

pub fn draw_cord(cord: [Point]) -> Html {
  path = svg.line_through(cord)
  end = cord[cord.size - 1]
  degrees = (360.0 * cord[cord.size - 3].heading_to(end)).to_fixed(0)
  """
    <g class="cord" fill="none"><path d="{path}" stroke="#11161a" stroke-width="62"/><path d="{path}" stroke="#f0564a" stroke-width="34"/>
    <g transform="translate({end.x} {end.y}) rotate({degrees})"><path d="M-34 -130v-90M34 -130v-90" stroke="#ffd95e" stroke-width="26"/><path d="M-30 20q-50 -50 -50 -155h160q0 105 -50 155z" fill="#eef2f4" stroke="#11161a" stroke-width="16"/></g></g>

    """
}

// A string of flags that spells a date, with a caption under it.
import markup
import ./colors
import ./geometry { Point, Rect }
import ./lettering { Words }

const flag_width = 250
const flag_height = 340
const overhang = 110  // the bare string at each end
const sag = 90
const flag_colors: [Str; 5] = ["#ff8f8f", "#ffd95e", "#8fdcc9", "#ffb3dd", "#9cc9ff"]

// There's a flag for each character of `date`, which is ASCII.
pub data Bunting { date: Text, caption: Words }

pub fn Bunting.new(date: Str, caption: Str) -> Bunting {
  Bunting {
    date: date.upper_ascii(),
    caption: Words { text: caption, size: 140, color: colors.white_chalk },
  }
}

fn Bunting.span(self) -> Int { @date.size * flag_width + 2 * overhang }

pub fn Bunting.width(self) -> Int { max(@span() + 80, @caption.width()) }

pub fn Bunting.height(self) -> Int { 40 + sag + flag_height + @caption.height() }

pub fn Bunting.draw(self, rect: Rect) -> Html {
  hook = Point { x: rect.center().x - @span() / 2, y: rect.top + 40 }
  var flags = List<Html>()
  for i in 0..@date.size {
    // The string hangs in a parabola, and each flag leans with it.
    across = overhang + i * flag_width + flag_width / 2
    at = hook.moved(across, 4 * sag * across * (@span() - across) / (@span() * @span()))
    degrees = 229 * sag * (@span() - 2 * across) / (@span() * @span())
    flags.push(draw_flag(at, degrees, @date[i..i + 1], flag_colors[i % flag_colors.size]))
  }

  caption = @caption.draw(Point {
    x: rect.center().x - @caption.width() / 2,
    y: rect.bottom - @caption.height(),
  })

  """
    {flags}<path d="M{hook.x} {hook.y}q{@span() / 2} {2 * sag} {@span()} 0" fill="none" stroke="{colors.paper}" stroke-width="16"/>
    <path d="M{hook.x} {hook.y}h0m{@span()} 0h0" stroke="{colors.paper}" stroke-width="60"/>
    {caption}
    """
}

// A space is a small flag with nothing on it.
fn draw_flag(at: Point, degrees: Int, letter: Str, color: Str) -> Html {
  shape: Text = if letter == " " {
    "M-75 0H75L0 190z"
  } else {
    "M-115 0H115L92 215L0 {flag_height}L-92 215z"
  }

  words = Words { text: letter, size: 145, color: colors.ink }
  writing: Html = if letter == " " { "" } else { words.draw_centered(Point { x: 0, y: 152 }) }
  """
    <g transform="translate({at.x} {at.y}) rotate({degrees})"><path d="{shape}" fill="{color}"/>{writing}</g>

    """
}

// A pin in the trail, where the bunting is tied.
pub fn draw_pin(at: Point) -> Html {
  """
    <circle cx="{at.x}" cy="{at.y}" r="52" fill="{flag_colors[1]}" stroke="{colors.grout}" stroke-width="18"/>

    """
}

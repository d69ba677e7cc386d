// Says what a distance on the page stands for.
import markup
import ./amounts { Unit }
import ./colors
import ./geometry { Point }
import ./lettering { Words }
import ./walk { stride }

// A round amount, at a plot's scale.
pub data Ruler { amount: i128, scale: i128 }

// The smallest amount of the form 1, 2 or 5 and zeros that's at least `min_length` dots long.
pub fn Ruler.at_least(min_length: Int, scale: i128) -> Ruler {
  var power: i128 = 1
  loop {
    for digit in [1, 2, 5] {
      ruler = Ruler { amount: power * digit, scale }
      if ruler.length() >= min_length { return ruler }
    }

    power *= 10
  }
}

// The length in dots of `count` rulers laid end to end.
pub fn Ruler.length(self, count: Int = 1) -> Int {
  Int((@amount * count * stride).floor_div(@scale))
}

// A bar that starts at `left`, with its amount after it.
pub fn Ruler.draw(self, left: Point, unit: Unit) -> Html {
  words = Words { text: "= {unit.text(@amount)}", size: 130, color: colors.ink }
  """
    <path class="ruler" d="M{left.x} {left.y}h{@length()}m0 -50v100M{left.x} {left.y - 50}v100" fill="none" stroke="{colors.ink}" stroke-width="18"/>
    {words.draw(left.moved(@length() + 60, -100))}
    """
}

expect Ruler.at_least(600, 3 * stride).amount == 2000
expect Ruler.at_least(600, 3 * stride).length(3) == 2000

// Says what a distance on the page stands for.
import markup
import ./amounts { Unit }
import ./colors
import ./geometry { Point }
import ./lettering { Words }
import ./walk { stride }

// `amount` is as it's lettered. `per` of these rulers, laid end to end, are exactly `dots` long.
pub data Ruler { amount: Text, dots: i128, per: i128 }

// The smallest count of the form 1, 2 or 5 and zeros that's at least `min_length` dots long.
pub fn round_count(min_length: Int, scale: i128) -> i128 {
  var power: i128 = 1
  loop {
    for digit in [1, 2, 5] {
      if power * digit * stride / scale >= min_length { return power * digit }
    }

    power *= 10
  }
}

// A round amount, at a plot's scale.
pub fn Ruler.at_least(min_length: Int, scale: i128, unit: Unit) -> Ruler {
  count = round_count(min_length, scale)
  Ruler { amount: unit.text(count), dots: count * stride, per: scale }
}

// The length in dots of `count` rulers laid end to end.
pub fn Ruler.length(self, count: Int = 1) -> Int { Int((@dots * count).floor_div(@per)) }

// A bar that starts at `left`, with its amount after it. The two take no more than `width`.
pub fn Ruler.draw(self, left: Point, width: Int) -> Html {
  indent = @length() + 60
  words = Words { text: "= {@amount}", size: 130, color: colors.ink }.within(width - indent)
  """
    <path class="ruler" d="M{left.x} {left.y}h{@length()}m0 -50v100M{left.x} {left.y - 50}v100" fill="none" stroke="{colors.ink}" stroke-width="18"/>
    {words.draw(left.moved(indent, -100))}
    """
}

expect Ruler.at_least(600, 3 * stride, Unit { exponent: 0 }).amount == "2,000"
expect Ruler.at_least(600, 3 * stride, Unit { exponent: 0 }).length(3) == 2000

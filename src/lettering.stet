// Hand lettering. The letters are pen strokes and not a font, so that the chart looks the same
// everywhere, and a label's size is known exactly.
import markup
import random
import vectors { Vec2, vec2 }
import ./geometry { Point, rounded }

// Each line has a character and its strokes, as SVG path commands. Capitals run from 0 down to the
// baseline, and tails go on to 19.
const alphabet: [u8] = embed "alphabet.txt"

const baseline = 14.0
const letter_gap = 3.0
const space_width = 4.5

// How far a letter may bob and lean, and how much room that and the pen take around the strokes.
const max_bob = 0.45
const max_lean = 0.05
const slant = 0.07
const padding = 2.5
const line_height = 19.0 + 2.0 * padding

// A point of a path, and the command that comes before it, if any.
data Node { command: Text, at: Vec2<F64> }
data Glyph { nodes: List<Node>, width: F64 }

const glyphs: Map<Char, Glyph> = read_alphabet()

fn read_alphabet() -> Map<Char, Glyph> {
  var found = Map<Char, Glyph>()
  found[' '] = Glyph { nodes: [], width: space_width }
  for line in alphabet.utf8_lossy().lines() {
    var nodes = List<Node>(), command = " ", x: F64? = none, width = 0.0
    for word in line[2..].words() {
      match (word.to_float(), x) {
        (none, _) => command = word
        (some(number), none) => x = number
        (some(y), some(across)) => {
          nodes.push(Node { command: replace(edit command, " "), at: vec2(across, y) })
          width = max(width, across)
          x = none
        }
      }
    }

    found[Char(line[0])] = Glyph { nodes, width }
  }

  found
}

// One line of text. `size` is the height of its capitals, in dots.
pub data Words { text: Text, size: Int, color: Text }

fn Words.dots_per_unit(self) -> F64 { F64(@size) / baseline }

// What we can't letter is left to a font, which is given this much room for each character.
fn foreign_width(c: Char) -> F64 {
  if Int(c) >= 0x2e80 { 17.0 } else { 7.5 }
}

pub fn Words.width(self) -> Int {
  var units = 2.0 * padding - letter_gap
  for c in @text.chars {
    units += letter_gap + (glyphs.get(c)?.width else foreign_width(c))
  }

  rounded(units * @dots_per_unit())
}

pub fn Words.height(self) -> Int { rounded(line_height * @dots_per_unit()) }

// The same words, made smaller if they'd be wider than this.
pub fn Words.within(self, width: Int) -> Words {
  if @width() <= width { self } else { Words { ..self, size: max(1, @size * width / @width()) } }
}

// Writes the words in a box of their own width and height, with this top left corner.
pub fn Words.draw(self, corner: Point) -> Html {
  if not @text.char_list().all(c => glyphs.has(c)) { return @draw_with_font(corner) }
  """
    <path aria-label="{@text}" d="{@strokes(corner)}" fill="none" stroke="{@color}" stroke-width="{@size / 8}"/>

    """
}

pub fn Words.draw_centered(self, center: Point) -> Html {
  @draw(center.moved(-@width() / 2, -@height() / 2))
}

fn Words.strokes(self, corner: Point) -> Text {
  var rng = random.new(@text.size), path = "", pen = padding
  for c in @text.chars {
    glyph = glyphs.get(c) else panic("only known letters are drawn as strokes")
    bob = max_bob * (2.0 * rng.float() - 1.0)
    lean = slant + max_lean * (2.0 * rng.float() - 1.0)
    for node in glyph.nodes {
      x = rounded((pen + node.at.x + lean * (9.0 - node.at.y)) * @dots_per_unit())
      y = rounded((padding + node.at.y + bob) * @dots_per_unit())
      path.add("{node.command}{corner.x + x} {corner.y + y}")
    }

    pen += glyph.width + letter_gap
  }

  path
}

fn Words.draw_with_font(self, corner: Point) -> Html {
  inset = rounded(padding * @dots_per_unit())
  """
    <text x="{corner.x + inset}" y="{corner.y + inset + @size}" font-family="cursive" font-size="{@size * 4 / 3}" textLength="{@width() - 2 * inset}" lengthAdjust="spacingAndGlyphs" fill="{@color}">{@text}</text>

    """
}

import ./geometry { Rect }

test "every letter's ink stays inside the words' box" (repeats: u8) {
  letter = each(glyphs.keys())
  words = Words { text: "{letter}".repeat(Int(repeats) % 9 + 1), size: 140, color: "white" }
  inked =
    Rect { left: 0, top: 0, right: words.width(), bottom: words.height() }.grown(-words.size / 16)
  numbers =
    words.strokes(Point { x: 0, y: 0 }).split_in(separators).filter_map(word => word.to_int())
  expect numbers.is_empty() == (letter == ' ')
  for pair in numbers.chunks(2) { expect inked.has(Point { x: pair[0], y: pair[1] }) }
}

const separators = ascii_set("MLQ ")

test "long words shrink to fit" {
  words = Words { text: "Saturday ".repeat(30), size: 400, color: "white" }
  expect 4500 < words.within(5000).width() <= 5000
}

test "other scripts are left to a font, and can't become markup" {
  drawn = Words { text: "<b>パン", size: 140, color: "white" }.draw(Point { x: 0, y: 0 })
  expect drawn.text().contains(">&lt;b&gt;パン</text>")
}

// The other tests read a picture's words from its aria-labels, and a person reads the strokes.
test "the strokes spell the label, from left to right" (picks: List<u8>) {
  letters = glyphs.keys().filter(letter => not `&<>"'`.chars.has(letter))
  text = picks.map(pick => "{letters[Int(pick) % letters.size]}").join("")
  drawn = Words { text, size: 1400, color: "white" }.draw(Point { x: 0, y: 0 }).text()
  [_, label, _, path, ..] = drawn.split('"').list() else panic("it has a label and a path")
  expect label == text

  // At this size a unit of the alphabet is 100 dots, and a letter leans or bobs by about one.
  numbers = path.split_in(separators).filter_map(word => word.to_float())
  var read = 0, left = 250.0
  for letter in text.chars {
    glyph = glyphs.get(letter) else panic("it's from the alphabet")
    for node in glyph.nodes {
      expect numbers[read].is_near(left + 100.0 * node.at.x, 125.0)
      expect numbers[read + 1].is_near(250.0 + 100.0 * node.at.y, 50.0)
      read += 2
    }

    left += 100.0 * glyph.width + 300.0
  }

  expect read == numbers.size
}

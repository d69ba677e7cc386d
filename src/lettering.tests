import ./geometry { Rect }

test "every letter's ink stays inside the words' box" (repeats: u8) {
  letter = each(glyphs.keys())
  words = Words { text: "{letter}".repeat(Int(repeats) % 9 + 1), size: 140, color: "white" }
  inked =
    Rect { left: 0, top: 0, right: words.width(), bottom: words.height() }.grown(-words.size / 16)
  numbers =
    words.strokes(Point { x: 0, y: 0 }).split_in(separators).filter_map(word => word.to_int())
  expect numbers.is_empty() == (letter == ' ')
  for pair in numbers.chunks(2) { expect inked.has(Point { x: pair[0], y: pair[1] }) }
}

const separators = ascii_set("MLQ ")

test "long words shrink to fit" {
  words = Words { text: "Saturday ".repeat(30), size: 400, color: "white" }
  expect 4500 < words.within(5000).width() <= 5000
}

test "other scripts are left to a font, and can't become markup" {
  drawn = Words { text: "<b>パン", size: 140, color: "white" }.draw(Point { x: 0, y: 0 })
  expect drawn.text().contains(">&lt;b&gt;パン</text>")
}

fn sized(columns: Size, height: Size) -> Viewport { Viewport { columns, height } }

fn shown(viewport: Viewport, text: Str) -> List<Text> {
  viewport.visible_rows(text).map(row => "{text[row.start..row.end]}")
}

test "rows break after spaces, or inside a word that's too long" {
  expect shown(sized(8, 9), "jl melati 5\n\nabcdefghij\n")
    == ["jl ", "melati ", "5", "", "abcdefg", "hij", ""]
  expect shown(sized(5, 9), "🏠🏠🏠") == ["🏠🏠", "🏠"]
}

test "it scrolls only as far as it must" {
  text = "a\nb\nc\nd"
  var viewport = sized(8, 2)
  viewport.show(text, 6)
  viewport.show(text, 4)
  expect shown(viewport, text) == ["c", "d"]
  viewport.show(text, 3)
  expect shown(viewport, text) == ["b", "c"]
}

test "moving by rows keeps the column where it can" {
  text = "abcd\nx\nefgh"
  expect [1, 2, 9, -1].map(count => sized(8, 9).offset_moved(text, 3, count, 3)) == [6, 10, 10, 3]
}

type Small = Int where 0 <= it <= 12

test "any offset can be shown, at any size" (text: Text, columns: Small, height: Small, top: u8) {
  for (offset, _) in unicode.char_indices(text) {
    var viewport = Viewport { columns, height, top }
    viewport.show(text, offset)
    expect viewport.visible_rows(text).any(row => row.holds(offset))
  }
}

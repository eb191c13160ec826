import ./names { is_same_name }

type Piece = latin | hebrew | arabic | digit | override | open | close | new_paragraph

test "a name that's isolated keeps its letters, and nothing in it gets out" (pieces: List<Piece>) {
  chars = ['a', 'א', 'ج', '1', '\u{202e}', '\u{2067}', '\u{2069}', '\u{2029}']
  name = pieces.map(piece => "{chars[Int(piece)]}").join("")
  shown = isolated(name)
  expect is_same_name(shown, name)

  var depth = 0
  for char in shown.chars {
    if char is '\u{2067}' | '\u{2068}' { depth += 1 }
    expect depth > 0 or char is 'a' | '1' | '\u{2029}'
    if char == '\u{2069}' { depth -= 1 }
    if char == '\u{2029}' { depth = 0 }
  }

  expect depth == 0
}

expect isolated("Zoë 王") == "Zoë 王" and isolated("רחל") == "\u{2068}רחל\u{2069}"

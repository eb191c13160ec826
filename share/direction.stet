// Showing a name that may run from right to left, as a Hebrew or an Arabic one does.

// A name as it's shown, alone or in a sentence. It then reads in its own direction, and can't turn
// round the names and figures beside it. Never save or compare this.
pub fn isolated(name: Str) -> Text {
  if not name.chars.any(may_run_leftward) { return name }

  // A pasted name can have marks of its own that would end the isolation early, or never.
  var text = "\u{2068}", open = 0
  for char in name.chars {
    match char {
      '\u{2066}'..='\u{2068}' => open += 1
      '\u{2069}' if open == 0 => continue
      '\u{2069}' => open -= 1
      else => {}
    }

    text.push_char(if ends_paragraph(char) { ' ' } else { char })
  }

  text + "\u{2069}".repeat(open + 1)
}

// The blocks that Unicode keeps for right-to-left scripts, and its marks of direction.
fn may_run_leftward(char: Char) -> Bool {
  char is '\u{590}'..='\u{8ff}' | '\u{fb1d}'..='\u{fdff}' | '\u{fe70}'..='\u{fefe}'
    or char is '\u{10800}'..='\u{10fff}' | '\u{1e800}'..='\u{1efff}'
    or char is '\u{200f}' | '\u{202a}'..='\u{202e}' | '\u{2066}'..='\u{2069}'
}

fn ends_paragraph(char: Char) -> Bool {
  char is '\n' | '\r' | '\u{1c}'..='\u{1e}' | '\u{85}' | '\u{2029}'
}

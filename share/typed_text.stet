// Text that people typed is saved as it came, and goes through this before it's shown.

// Leaves out the invisible characters that change the direction of text. They can't just be fenced
// in, since a saved line of history has them among the app's own words.
pub fn undirected(text: Str) -> Text {
  var kept = ""
  for character in text.chars {
    if not is_direction_control(character) { kept.push_char(character) }
  }

  kept
}

fn is_direction_control(character: Char) -> Bool {
  character is '\u{61c}' | '\u{200e}' | '\u{200f}' | '\u{202a}'..='\u{202e}'
    | '\u{2066}'..='\u{2069}'
}

// Shows a sentence, and keeps each speed in it on one line.
const unit = " m/s"

pub view Prose(text: Str) {
  for index, piece in pieces(text) key index {
    if piece.ends_with(unit) { <span class="unbroken">{piece}</span> } else { {piece} }
  }
}

// Cuts a text before and after each speed.
fn pieces(text: Str) -> List<Text> {
  (before, some(rest)) = text.cut_text(unit) else return [text]
  start = (before.find_last(' ') else -1) + 1
  var found: List<Text> = [before[..start], "{before[start..]}{unit}"]
  found + pieces(rest)
}

expect pieces("Hit the floor") == ["Hit the floor"]
expect pieces("9.4 m/s, and not 14.0 m/s.") == ["", "9.4 m/s", ", and not ", "14.0 m/s", "."]

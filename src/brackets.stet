// Matches brackets in text that hasn't been read yet, and so may not have them in pairs. Each
// position is a byte offset in the whole text.

// Returns where the bracket that opens here is closed.
pub fn find_closing(text: Str, opening: Size) -> Size? { find_unpaired(text, opening + 1, 1) }

// Returns where the bracket that closes here was opened.
pub fn find_opening(text: Str, closing: Size) -> Size? { find_unpaired(text, closing - 1, -1) }

// Finds the prime of the innermost primed bracket that's still open at this position.
pub fn find_enclosing_prime(text: Str, position: Size) -> Size? {
  if not text[position..].contains(")'") { return none }  // This is much quicker than counting.

  var closing = try find_unpaired(text, position, 1)
  while text.get(closing + 1) != '\'' { closing = try find_unpaired(text, closing + 1, 1) }
  closing + 1
}

// Walks forward with a step of 1, or back with -1, to the first bracket that leads out of where it
// began.
fn find_unpaired(text: Str, start: Int, step: Int) -> Size? {
  var at = start, depth = 0
  while text.get(at) is some(byte) {
    if byte is '(' | ')' {
      depth += if byte == '(' { step } else { -step }
      if depth < 0 { return at }
    }

    at += step
  }

  none
}

// Makes the hint that tells a player how each word of a clue starts.

// `clue` is the words as they're drawn, which is in ASCII, with single spaces between them.
pub fn for_clue(clue: Str) -> Text {
  claim is_hint_for(result.bytes, clue.bytes)

  // Something is always left for the player to find.
  claim if clue.bytes.any(byte => byte is not ' ' | '_') { result != clue }

  hint = keep_initials(clue)

  // A clue such as 4 7 1 has only initials, and its sheet mustn't give it away.
  if hint == clue { blank_out(clue) } else { hint }
}

// Each character is the clue's own, or a blank in place of one that isn't a space.
spec fn is_hint_for(hint: [u8], clue: [u8]) -> Bool {
  hint.size == clue.size
    and every at, byte in clue { hint[at] == byte or (hint[at] == '_' and byte != ' ') }
}

// A word's initial is its first letter or digit, which may come after punctuation.
fn keep_initials(clue: Str) -> Text {
  var hint = "", is_past_initial = false
  for byte in clue.bytes {
    if byte.is_letter() or byte.is_digit() {
      hint.push(if is_past_initial { '_' } else { byte })
      is_past_initial = true
    } else {
      hint.push(byte)
      if byte == ' ' { is_past_initial = false }
    }
  }

  hint
}

fn blank_out(clue: Str) -> Text {
  var hint = ""
  for byte in clue.bytes {
    hint.push(if byte == ' ' { ' ' } else { '_' })
  }

  hint
}

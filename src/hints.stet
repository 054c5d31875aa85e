// Makes the hint that tells a player how each word of a clue starts.

// `clue` is the words as they're drawn, which is in ASCII, with single spaces between them.
pub fn for_clue(clue: Str) -> Text {
  claim is_hint_for(result.bytes, clue.bytes), shows_no_word(result.bytes, clue.bytes)

  var hint = "", rest = clue
  loop {
    invariant hint.size + rest.size == clue.size, rest.bytes == clue.bytes[hint.size..]
    invariant shows_no_word(hint.bytes, clue.bytes[..hint.size])

    (word, after) = rest.cut(' ')
    hint.add(for_word(word))
    rest = after else return hint
    hint.push(' ')
  }
}

// Each character is the clue's own, or a blank in place of one that isn't a space.
spec fn is_hint_for(hint: [u8], clue: [u8]) -> Bool {
  hint.size == clue.size
    and every at, byte in clue { hint[at] == byte or (hint[at] == '_' and byte != ' ') }
}

// Each word differs from what the hint has in its place, unless it was all blanks to begin with.
spec fn shows_no_word(hint: [u8], clue: [u8]) -> Bool {
  every start in 0..clue.size {
    every end in start + 1..=clue.size {
      if is_word(clue, start, end) and any at in start..end { clue[at] != '_' } {
        any at in start..end { hint[at] != clue[at] }
      }
    }
  }
}

spec fn is_word(clue: [u8], start: Int, end: Int) -> Bool {
  (start == 0 or clue[start - 1] == ' ')
    and (end == clue.size or clue[end] == ' ')
    and every at in start..end { clue[at] != ' ' }
}

fn for_word(word: Str) -> Text {
  claim if not word.has(' ') { is_hint_for(result.bytes, word.bytes) }

  hint = keep_initial(word)

  // A word such as 7 has only its initial, and the sheet mustn't give it away.
  if hint == word { "_".repeat(word.size) } else { hint }
}

// A word's initial is its first letter or digit, which may come after punctuation.
fn keep_initial(word: Str) -> Text {
  claim is_hint_for(result.bytes, word.bytes)

  var hint = "", is_past_initial = false
  for byte in word.bytes {
    if byte.is_letter() or byte.is_digit() {
      hint.push(if is_past_initial { '_' } else { byte })
      is_past_initial = true
    } else {
      hint.push(byte)
    }
  }

  hint
}

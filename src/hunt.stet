// Reads a hunt file into its clues, and makes the planner's key to them.
import ./hints
import ./layout { Caption }

const max_clues = 99

// `text` is what would be typed to make the same page alone, and `place` is where it leads. Its
// sheet and the key both show this one `hint`.
pub data Clue { text: Text, caption: Caption, place: Text?, hint: Text? }
pub type Hunt = List<Clue> where 1 <= it.size <= max_clues

// All that's wrong with a file. Its faulty clues come first, in order.
pub data Refusal { problems: List<Problem> }
pub type Problem = not_utf8 | no_clues | too_many(count: Size) | faulty(first_line: Int, Fault)
pub type Fault = only_place | empty_place | two_places | place_inside | not_drawn(layout.Refusal)

Problem is Shown {
  fn text(self) -> Text {
    match self {
      :not_utf8 => "the hunt isn't UTF-8 text"
      :no_clues => "the hunt has no clues"
      :too_many(count) => "the hunt has {count} clues, and can't have over {max_clues}"
      :faulty(first_line, fault) => "line {first_line}: {fault.text()}"
    }
  }
}

Fault is Shown {
  fn text(self) -> Text {
    match self {
      :only_place => "there's a place but no clue"
      :empty_place => "the place after @ is empty"
      :two_places => "the clue has more than one place"
      :place_inside => "the clue has lines both above and below its place. "
        + "Keep the place to one line, put it first or last, and leave a blank line between clues"
      :not_drawn(refusal) => refusal.text()
    }
  }
}

// A clue as the file has it, before it's checked.
type Paragraph {
  first_line: Int,
  lines: List<Str> = [],
  places: List<Str> = [],
  lines_above_place: Size = 0,
}

// `trim` would take form feeds too.
const padding = ascii_set(" \t\r")

pub fn parse(file: [u8], with_hints: Bool = false) -> Hunt fails Refusal {
  claim if succeeds {
    every clue in result { clue.caption == layout.caption(clue.text) }
  }

  text = file.utf8() else fail Refusal { problems: [:not_utf8] }
  found = paragraphs(text.trim_prefix("\u{feff}"))

  var clues = List<Clue>(), problems = List<Problem>()
  for paragraph in found {
    clue = paragraph.clue(with_hints) catch fault {
      problems.push(:faulty(paragraph.first_line, fault))
      continue
    }

    clues.push(clue)
  }

  if found.is_empty() { problems.push(:no_clues) }
  if found.size > max_clues { problems.push(:too_many(found.size)) }
  if not problems.is_empty() { fail Refusal { problems } }
  clues
}

fn paragraphs(text: Str) -> List<Paragraph> {
  var found = List<Paragraph>(), open: Paragraph? = none, number = 0
  for padded in text.split('\n') {
    number += 1
    line = padded.trim_chars(padding)
    if line.starts_with("#") { continue }
    if line.is_empty() {
      if open.take() is some(paragraph) { found.push(paragraph) }
      continue
    }

    var paragraph = open.take() else Paragraph { first_line: number }
    match line.strip_prefix("@") {
      some(place) => {
        paragraph.places.push(place.trim_chars(padding))
        paragraph.lines_above_place = paragraph.lines.size
      }
      none => paragraph.lines.push(line)
    }

    open = paragraph
  }

  if open is some(paragraph) { found.push(paragraph) }
  found
}

fn Paragraph.clue(self, with_hints: Bool) -> Clue fails Fault {
  claim if succeeds { result.caption == layout.caption(result.text) }

  if @lines.is_empty() { fail :only_place }
  if @places.size > 1 { fail :two_places }
  if @places.has("") { fail :empty_place }
  if 0 < @lines_above_place < @lines.size { fail :place_inside }

  text = @lines.join("\n")
  caption = layout.caption(text) catch refusal { fail :not_drawn(refusal) }
  hint = if with_hints { hints.for_clue(caption.lines.join(" ")) } else { none }
  Clue { text, caption, place: @places.first(), hint }
}

// Says what each page shows, and where to hide it and the treasure.
pub fn key(clues: Hunt) -> Text {
  var text = "", whereabouts = "Hand out at the start"
  for at, clue in clues {
    number = at + 1
    text.add("{number}. {clue.caption.lines.join(" | ")} ({clue.caption.letter_height} mm)\n")
    text.add("   {whereabouts}\n")
    if clue.hint is some(hint) { text.add("   Hint: {hint}\n") }

    // Whatever comes next is hidden where this clue leads.
    whereabouts = "Hide at: {clue.place else "the answer to {number}"}"
  }

  text + "Treasure\n   {whereabouts}\n"
}

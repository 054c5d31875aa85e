fn read(file: Str) -> List<(Text, Text?)> { parse(file).map(clue => (clue.text, clue.place)) }

fn problems(file: [u8]) -> List<Problem> {
  _ = parse(file) catch refusal { return refusal.problems }
  []
}

test "blank lines separate clues, and a place can come first or last in one" {
  expect read("a\n@ x\n\n\n@y\nb\n\nc\nd\n@\tz z\n\ne")
    == [("a", "x"), ("b", "y"), ("c\nd", "z z"), ("e", none)]
}

test "a comment neither starts a clue nor ends one" {
  expect read("# é\n\na\n  # @ x\nb\n#\n\n# the end") == [("a\nb", none)]
}

// The speckles depend on every byte of a clue's text.
test "only a leading mark and the padding at the ends of lines are dropped" {
  expect read("\u{feff} It’s \t cold\r\n\r\tin here \r\n \t\r\n\u{c}b\rc")
    == [("It’s \t cold\nin here", none), ("\u{c}b\rc", none)]
  expect problems("a\n\nb\n\u{feff}c") == [:faulty(3, :not_drawn(:no_glyph('\u{feff}')))]
}

test "a place may have any characters" {
  place = each("Zoë's shed & porch #2", "# 3", "@home", "a\t \rb", "\u{a0}", "\u{1b}…\u{c}")
  expect read("a\n @ {place} \r\n") == [("a", place)]
}

test "every faulty clue is reported once, at its first line" {
  file = "ok\n\n# no\n@ x\n\na\n@ \t\n\n@ x\n# no\nb\n@ x\n\n@ x\n&\n\né\n@\n@\n\n\u{c}\n\nok"
  expect problems(file) == [
    :faulty(4, :only_place),
    :faulty(6, :empty_place),
    :faulty(9, :two_places),
    :faulty(14, :not_drawn(:no_glyph('&'))),
    :faulty(17, :two_places),
    :faulty(21, :not_drawn(:blank)),
  ]
}

test "a place inside a clue is blamed before the line that it ran onto" {
  expect problems("Look up\n@ the shed\n& porch") == [:faulty(1, :place_inside)]
}

test "a hunt has from 1 to 99 clues" {
  expect problems(each("", "\u{feff}", "\n \r\n", "# only this")) == [:no_clues]
  expect parse("Go\n\n".repeat(99)).size == 99
  expect problems("Go\n\n".repeat(100)) == [:too_many(100)]
  expect problems("Go\n\n".repeat(99) + "@ x") == [:faulty(199, :only_place), :too_many(100)]
}

test "a file that isn't UTF-8 is refused for that, even in a comment" {
  expect problems(concat(["a\n", each("", "# ", "@ "), [0x92]])) == [:not_utf8]
}

test "any bytes are a hunt, or are refused with a reason" (file: List<u8>) {
  _ = parse(file) catch refusal {
    expect not refusal.problems.is_empty()
    expect refusal.problems.has(:not_utf8) == (file.utf8() is none)
    return
  }
}

table Row  | text: Str {
  blank    | ""
  padding  | " \t\r"
  comment  | " # @ é\r"
  word     | "oak"
  words    | "\tdig  here \r"
  unknown  | "salt & pepper"
  place    | " @ the #1 shed "
  no_place | "@ "
}

// The plain version knows what each row is, and looks down from each one that starts a clue.
fn expect_read_plainly(rows: [Row]) {
  var clues = List<(Text, Text?)>(), faulty = List<Int>()
  for at, row in rows {
    above = rows[..at].last_where(other => other != :comment) else :blank
    if row is :blank | :padding | :comment or above is not :blank | :padding { continue }

    own = rows[
      at..at + (rows[at..].find_where(other => other is :blank | :padding) else rows.size - at)
    ]
    lines = own.filter(other => other is :word | :words | :unknown).map(other => other.text.trim())
    text = lines.join("\n")
    is_drawn = {
      _ = layout.lay_out(text)
      true
    } catch _ {
      false
    }

    // Without its comments, a clue has no place, or has one as its first row or its last.
    said = own.filter(other => other != :comment)
    is_placed_well = not said.has(:place)
      or (said.count(other => other == :place) == 1
        and (said.first() == :place or said.last() == :place))

    if not is_drawn or own.has(:no_place) or not is_placed_well { faulty.push(at + 1) }

    clues.push((text, if own.has(:place) { "the #1 shed" } else { none }))
  }

  file = rows.map(row => row.text).join("\n")
  expect problems(file).filter_map(problem => if problem is :faulty(line, _) { line } else { none })
    == faulty
  if faulty.is_empty() and 1 <= clues.size <= 99 { expect read(file) == clues }
}

test "any rows are read as the plain version reads them" (rows: List<Row>) {
  expect_read_plainly(rows)
}

test "every order of five lines, places, comments and blanks is read as in the plain version" {
  kinds: List<Row> = [:word, :place, :comment, :blank]
  expect_read_plainly([each(kinds), each(kinds), each(kinds), each(kinds), each(kinds)])
}

test "the key hides each page where the clue before it leads" {
  expect key(parse("Under the old oak\n@ the oak by the pond\n\nDig by the gate!\n")).lines() == [
    "1. UNDER | THE OLD | OAK (35 mm)",
    "   Hand out at the start",
    "2. DIG BY | THE | GATE! (42 mm)",
    "   Hide at: the oak by the pond",
    "Treasure",
    "   Hide at: the answer to 2",
  ]
}

test "whoever follows the clues finds each page in turn, then the treasure" (is_named: List<Bool>) {
  count = min(is_named.size + 1, 99)
  var file = "", answers = List<Text>()
  for number in 1..=count {
    has_place = is_named.get(number - 1) == true
    file.add(if has_place { "{number}\n@ spot {number}\n\n" } else { "{number}\n\n" })
    answers.push(if has_place { "spot {number}" } else { "the answer to {number}" })
  }

  printed = key(parse(file))
  lines = printed.lines()
  expect lines.size == 2 * count + 2 and lines[1] == "   Hand out at the start"
  var held = lines[0]
  for at, answer in answers {
    expect held == "{at + 1}. {at + 1} (70 mm)"
    hidden_at = lines.find("   Hide at: {answer}") else panic("nothing is hidden there")
    held = lines[hidden_at - 1]
  }

  expect held == "Treasure"
}

test "a hint has the words as they're drawn, on one line, however they were typed" {
  [clue] = parse("it’s \t 4–7\n# no\n\u{c}up\rhere\n@ the shed", true) else panic("not one clue")
  expect clue.hint == "I_'_ 4-_ U_ H___"
}

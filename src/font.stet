// A small font of capitals, digits and punctuation, drawn with a round pen.
//
// Eyes find depth far more coarsely than they find ink, so the shapes are wide and open.

// Capitals run from y = 0 at the top to y = cap_height, and x starts at 0.
pub const cap_height = 8

// Tails go one unit below the capitals.
pub type Coordinate = Int where 0 <= it <= cap_height + 1
pub data Point { x: Coordinate, y: Coordinate }

// A straight line of the pen. It's a dot if its ends are the same.
pub data Stroke { from: Point, to: Point }

pub data Glyph { width: Coordinate, strokes: List<Stroke> }

// Each pair of digits is the x and y of a point. The pen lifts at a comma.
table outline(character: Char) -> Str? {
  'A'  => "08 30 68, 16 56"
  'B'  => "08 00 40 51 53 44 65 67 58 08, 04 44"
  'C'  => "61 50 20 02 06 28 58 67"
  'D'  => "00 40 62 66 48 08 00"
  'E'  => "50 00 08 58, 04 44"
  'F'  => "50 00 08, 04 44"
  'G'  => "50 20 02 06 28 58 67 64 44"
  'H'  => "00 08, 60 68, 04 64"
  'I'  => "00 40, 20 28, 08 48"
  'J'  => "50 56 47 38 18 07 06"
  'K'  => "00 08, 60 14 68, 04 14"
  'L'  => "00 08 58"
  'M'  => "08 00 45 80 88"
  'N'  => "08 00 68 60"
  'O'  => "20 40 62 66 48 28 06 02 20"
  'P'  => "08 00 50 61 64 55 05"
  'Q'  => "20 40 62 66 48 28 06 02 20, 46 79"
  'R'  => "08 00 50 61 63 54 04, 34 68"
  'S'  => "61 50 10 01 03 14 54 65 67 58 18 07"
  'T'  => "00 60, 30 38"
  'U'  => "00 06 28 48 66 60"
  'V'  => "00 38 60"
  'W'  => "00 18 43 78 80"
  'X'  => "00 68, 60 08"
  'Y'  => "00 34 60, 34 38"
  'Z'  => "00 60 08 68"
  '0'  => "10 30 41 47 38 18 07 01 10"
  '1'  => "02 20 28"
  '2'  => "01 10 40 51 53 08 58"
  '3'  => "00 40 51 53 44 55 57 48 08, 24 44"
  '4'  => "10 05 65, 52 58"
  '5'  => "50 00 04 44 55 57 48 08"
  '6'  => "40 20 02 07 18 48 57 55 44 04"
  '7'  => "00 50 28"
  '8'  => "10 40 51 53 44 14 03 01 10, 14 05 07 18 48 57 55 44"
  '9'  => "18 38 56 51 40 10 01 03 14 54"
  '.'  => "08 08"
  ','  => "17 09"
  ':'  => "03 03, 08 08"
  ';'  => "13 13, 17 09"
  '!'  => "00 04, 08 08"
  '?'  => "01 10 40 51 52 24, 28 28"
  '\'' => "00 02"
  '"'  => "00 02, 30 32"
  '-'  => "04 44"
  '+'  => "04 64, 31 37"
  '='  => "02 52, 06 56"
  '/'  => "08 40"
  '('  => "20 02 06 28"
  ')'  => "00 22 26 08"
  '<'  => "41 04 47"
  '>'  => "01 44 07"
  else => none
}

// Keyboards and editors put in curly quotes and long dashes without being asked.
pub fn plain_form(character: Char) -> Char {
  match character {
    '‘' | '’' => '\''
    '“' | '”' => '"'
    '–' | '—' => '-'
    else => character.upper_ascii()
  }
}

// Returns none if the font can't draw the character. A small letter is drawn as a capital.
pub fn glyph(character: Char) -> Glyph? {
  claim if result is some(drawn) { are_within(drawn.strokes, drawn.width) }

  paths = try outline(plain_form(character))
  var strokes = List<Stroke>(), width: Coordinate = 0
  for path in paths.split(',') {
    points = path.words().map(digits => Point { x: digits[0] - '0', y: digits[1] - '0' })
    for at, point in points {
      invariant are_within(strokes, width), every done in 0..at { points[done].x <= width }

      width = max(width, point.x)
    }

    for at in 1..points.size {
      strokes.push(Stroke { from: points[at - 1], to: points[at] })
    }
  }

  Glyph { width, strokes }
}

// A hint also has blanks, which a clue may not.
pub fn hint_glyph(character: Char) -> Glyph? {
  if character != '_' { return glyph(character) }

  foot = Stroke { from: Point { x: 0, y: cap_height }, to: Point { x: 4, y: cap_height } }
  Glyph { width: foot.to.x, strokes: [foot] }
}

pub spec fn are_within(strokes: [Stroke], width: Int) -> Bool {
  every stroke in strokes { stroke.from.x <= width and stroke.to.x <= width }
}

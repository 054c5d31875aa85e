// Writes a PDF a row at a time, with a four-colour picture, a number and any hint on each sheet.
//
// As in the PNG, the rows aren't compressed. The number and the hint are drawn with the font's own
// strokes, so the file has no text and needs no font. Nor has it a date, so its bytes repeat.
import codec
import ./blocks { lanes }
import ./geometry { page_height, page_width }
import ./labels
import ./lettering { Lettering, Spot }
import ./raster { Format }

// On its side, in millimetres.
pub table Paper | width: F64 | height: F64 {
  a4            | 297.0      | 210.0
  letter        | 279.4      | 215.9
}

const points_per_mm = 72.0 / 25.4

// The comment's high bytes tell other programs that the file isn't text.
const signature = "%PDF-1.7\n%âãÏÓ\n"

// Objects are numbered from 1. These two are written last, once the sheets are known.
const catalog = 1
const sheet_list = 2

pub type Document {
  paper: Paper,
  written: Size = 0,

  // Where each object starts in the file, by its number less one.
  offsets: List<Size> = [0, 0],

  // The number of each sheet's object.
  sheets: List<Size> = [],
}

// Every later call has to be given the same `add`.
pub fn Document.start<E>(paper: Paper, add: fn([u8]) fails E) -> Document fails E {
  var document = Document { paper }
  document.put(signature, add)
  document
}

// Adds the next sheet. It calls draw_row for each row from the top, and passes its bytes to `add`
// before it asks for the next.
pub fn Document.add_sheet<E>(
  edit self,
  format: Format,
  hint: Str?,
  draw_row: fn(Size, edit [u8]),
  add: fn([u8]) fails E,
) fails E {
  first = @offsets.size + 1
  (sheet, contents, picture) = (first, first + 1, first + 2)
  @offsets.grow_by(3, 0)
  @sheets.push(sheet)

  @begin(sheet, add)
  @put(sheet_entries(@paper, contents, picture) + "\nendobj\n", add)

  commands = drawing(@paper, @sheets.size, hint)
  @begin(contents, add)
  @put("<< /Length {commands.size} >>\nstream\n{commands}\nendstream\nendobj\n", add)

  row_size = format.row_size()
  last_byte_mask = format.last_byte_mask()
  var row = List.filled(row_size.round_up(lanes), u8(0))
  @begin(picture, add)
  @put(picture_entries(format, row_size * format.height) + "\nstream\n", add)
  for y in 0..format.height {
    draw_row(y, edit row)
    row[row_size - 1] &= last_byte_mask
    @put(row[..row_size], add)
  }

  @put("\nendstream\nendobj\n", add)
}

pub fn Document.finish<E>(edit self, add: fn([u8]) fails E) fails E {
  kids = @sheets.map(sheet => "{sheet} 0 R").join("\n")
  @begin(sheet_list, add)
  @put("<< /Type /Pages /Count {@sheets.size} /Kids [\n{kids}\n] >>\nendobj\n", add)

  // These ask for printing at the actual size, with one clue on each piece of paper.
  preferences = "/ViewerPreferences << /PrintScaling /None /Duplex /Simplex >>"
  @begin(catalog, add)
  @put("<< /Type /Catalog /Pages {sheet_list} 0 R {preferences} >>\nendobj\n", add)

  // Each entry is exactly 20 bytes long, and the first is for the unused object 0.
  table_at = @written
  count = @offsets.size + 1
  entries = @offsets.map(offset => "{offset.zero_pad(10)} 00000 n \n").join("")
  @put("xref\n0 {count}\n0000000000 65535 f \n{entries}", add)
  @put("trailer\n<< /Size {count} /Root {catalog} 0 R >>\nstartxref\n{table_at}\n%%EOF\n", add)
}

fn Document.begin<E>(edit self, object: Size, add: fn([u8]) fails E) fails E {
  @offsets[object - 1] = @written
  @put("{object} 0 obj\n", add)
}

fn Document.put<E>(edit self, bytes: [u8], add: fn([u8]) fails E) fails E {
  add(bytes)
  @written += bytes.size
}

fn sheet_entries(paper: Paper, contents: Size, picture: Size) -> Text {
  """
    << /Type /Page /Parent {sheet_list} 0 R /Contents {contents} 0 R
    /MediaBox [0 0 {points(paper.width)} {points(paper.height)}]
    /Resources << /XObject << /Picture {picture} 0 R >> >> >>
    """
}

fn picture_entries(format: Format, size: Size) -> Text {
  palette = format.palette.map(colour => codec.hex(colour)).join("")
  """
    << /Type /XObject /Subtype /Image /Width {format.width} /Height {format.height}
    /BitsPerComponent 2 /ColorSpace [/Indexed /DeviceRGB 3 <{palette}>]
    /Interpolate false /Length {size} >>
    """
}

// The commands that draw a sheet.
fn drawing(paper: Paper, number: Size, hint: Str?) -> Text {
  size = "{points(F64(page_width))} 0 0 {points(F64(page_height))}"
  corner = on_sheet(Spot { x: 0.0, y: F64(page_height) }, paper)
  var commands = "q {size} {corner} cm /Picture Do Q\n"
  commands.add(stroking(labels.lay_out_number(number), paper))
  if hint is some(text) {
    commands.add("\n{stroking(labels.lay_out_hint(text), paper)}")
  }

  commands
}

// The pen is black and round.
fn stroking(lettering: Lettering, paper: Paper) -> Text {
  var commands = "0 G 1 J {points(2.0 * lettering.pen_radius)} w\n"
  for stroke in lettering.strokes {
    commands.add("{on_sheet(stroke.from, paper)} m {on_sheet(stroke.to, paper)} l\n")
  }

  commands + "S"
}

// A spot is measured down from the centred picture's top, but a PDF goes up from the sheet's foot.
fn on_sheet(spot: Spot, paper: Paper) -> Text {
  left = (paper.width - F64(page_width)) / 2.0
  top = (paper.height + F64(page_height)) / 2.0
  "{points(left + spot.x)} {points(top - spot.y)}"
}

fn points(millimetres: F64) -> Text { (millimetres * points_per_mm).to_fixed(4) }

import ./raster { Full, draw_stripes, stripes }

fn striped(paper: Paper, sheet_count: Int, format: Format, hint: Str? = none) -> List<u8> {
  var bytes = List<u8>()
  var document = Document.start(paper, piece => bytes.extend(piece))
  for _ in 0..sheet_count {
    document.add_sheet(
      format,
      hint,
      (y, edit packed) => draw_stripes(y, edit packed),
      piece => bytes.extend(piece),
    )
  }

  document.finish(piece => bytes.extend(piece))
  bytes
}

test "a picture's rows follow its size and palette, with their spare bits clear" {
  bytes = striped(:a4, 1, stripes)
  expect bytes.contains("/Width 5 /Height 2\n") and bytes.contains("<000102030405060708090a0b>")
  expect bytes.contains(concat(["/Length 4 >>\nstream\n", [0x1b, 0, 0x6c, 0x40], "\nendstream\n"]))
}

test "the picture is 254 by 184 mm, in the middle of either paper" {
  a4 = striped(:a4, 1, stripes)
  expect a4.contains("/MediaBox [0 0 841.8898 595.2756]")
  expect a4.contains("q 720.0000 0 0 521.5748 60.9449 36.8504 cm /Picture Do Q")

  letter = striped(:letter, 1, stripes)
  expect letter.contains("/MediaBox [0 0 792.0000 612.0000]")
  expect letter.contains("q 720.0000 0 0 521.5748 36.0000 45.2126 cm /Picture Do Q")
}

test "a hint is drawn after the number, with a pen of its own, on either paper" {
  // The blank's stroke is 1.6 mm long, and 5.6 mm under the picture.
  pen = " l\nS\n0 G 1 J 2.2677 w\n"
  expect striped(:a4, 1, stripes, "_").contains("{pen}418.6772 20.9764 m 423.2126 20.9764 l\nS\n")
  expect striped(:letter, 1, stripes, "_")
    .contains("{pen}393.7323 29.3386 m 398.2677 29.3386 l\nS\n")
}

test "the table at the end finds every object" (sheet_count: u8, width: u8, height: u8) {
  format = Format { ..stripes, width: 1 + Int(width), height: 1 + height % 4 }
  bytes = striped(:a4, sheet_count, format, if each(false, true) { "O__" } else { none })
  [.., "startxref", start, "%%EOF"] =
    bytes.last_items(40).utf8_lossy().lines() else panic("the ending is wrong")

  table_at = start.to_int() else panic("the table's offset isn't a number")
  lines = bytes[table_at..].utf8_lossy().lines()
  count = 3 + 3 * Int(sheet_count)
  expect lines[0] == "xref" and lines[1] == "0 {count}" and lines[2 + count] == "trailer"
  for object in 1..count {
    entry = lines[2 + object]
    offset = entry[..10].to_int() else panic("an offset isn't a number")
    expect entry[10..] == " 00000 n " and bytes[offset - 1..].starts_with("\n{object} 0 obj\n")
  }
}

test "each row is written before the next is drawn, and a failed write stops the drawing" {
  var document = Document { paper: :a4 }, drawn = 0
  expect document.add_sheet(
    Format { ..stripes, height: 100 },
    none,
    (_, edit packed) => {
      drawn += 1
      packed[0] = u8(drawn)
    },
    piece => if piece == [3, 0] { fail Full {} },
  ) fails Full {}

  expect drawn == 3
}

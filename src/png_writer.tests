import codec

const palette: Palette = [[0, 1, 2], [3, 4, 5], [6, 7, 8], [9, 10, 11]]

fn draw_stripes(y: Size, edit colours: [Colour]) {
  for x in 0..colours.size { colours[x] = u8((x + y) % 4) }
}

// The checksums here are from Python's zlib.
test "a small picture, chunk by chunk" {
  var bytes = List<u8>()
  format = Format { width: 5, height: 2, dpi: 100, palette }
  write(format, (y, edit colours) => draw_stripes(y, edit colours), piece => bytes.extend(piece))
  expected = [
    "89504e470d0a1a0a",
    "0000000d4948445200000005000000020203000000ed04fece",
    "0000000c504c5445000102030405060708090a0bdc4c389c",
    "000000097048597300000f6100000f6101a83fa769",
    "0000000a494441547801000300fcff001b00193b64f7",
    "0000000c49444154010300fcff006c4001a500c8cb07df0d",
    "0000000049454e44ae426082",
  ]

  expect codec.hex(bytes) == expected.join("")
}

type Full {}

test "each row is written before the next is drawn, and a failed write stops the drawing" {
  var drawn = 0, writes = 0
  format = Format { width: 8, height: 100, dpi: 100, palette }
  expect write(
    format,
    (_, edit _colours) => { drawn += 1 },
    _ => {
      writes += 1
      if writes == 4 { fail Full {} }
    },
  ) fails Full {}

  // The first write is the header.
  expect drawn == 3
}

test "Adler-32 gives the known answers" {
  var short = Adler32 {}, long = Adler32 {}
  short.add("Wiki")
  short.add("pedia")
  expect short.value() == 0x11e60398

  for _ in 0..2 { long.add(List.filled(65535, u8(255))) }
  expect long.value() == 0x94951be5
}

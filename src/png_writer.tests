import codec
import ./raster { Full, draw_stripes, stripes }

// The checksums here are from Python's zlib.
test "a small picture, chunk by chunk" {
  var bytes = List<u8>()
  write(stripes, (y, edit packed) => draw_stripes(y, edit packed), piece => bytes.extend(piece))
  expected = [
    "89504e470d0a1a0a",
    "0000000d4948445200000005000000020203000000ed04fece",
    "0000000c504c5445000102030405060708090a0bdc4c389c",
    "000000097048597300000f6100000f6101a83fa769",
    "0000000a494441547801000300fcff001b00193b64f7",
    "0000000c49444154010300fcff006c4001a500c8cb07df0d",
    "0000000049454e44ae426082",
  ]

  expect codec.hex(bytes) == expected.join("")
}

test "each row is written before the next is drawn, and a failed write stops the drawing" {
  var drawn = 0, writes = 0
  format = Format { ..stripes, width: 8, height: 100 }
  expect write(
    format,
    (_, edit _packed) => { drawn += 1 },
    _ => {
      writes += 1
      if writes == 4 { fail Full {} }
    },
  ) fails Full {}

  // The first write is the header.
  expect drawn == 3
}

fn plain_adler32(bytes: [u8]) -> u32 {
  var sum = 1, sum_of_sums = 0
  for byte in bytes {
    sum = (sum + byte) % 65521
    sum_of_sums = (sum_of_sums + sum) % 65521
  }

  u32(sum_of_sums * 65536 + sum)
}

test "Adler-32 gives the known answers" {
  expect plain_adler32("Wikipedia") == 0x11e60398
  expect plain_adler32(List.filled(2 * 65535, u8(255))) == 0x94951be5
}

fn expect_plain_checksum(rows: [List<u8>]) {
  var checksum = Adler32 {}, stream = List<u8>()
  for row in rows {
    checksum.add_scanline(row + List.filled(row.size.round_up(lanes) - row.size, u8(0)), row.size)
    stream.push(0)
    stream.extend(row)
  }

  expect checksum.value() == plain_adler32(stream)
}

test "the checksum of any rows is the plain one" (rows: List<List<u8>>) {
  expect_plain_checksum(rows)
}

test "the checksum of long rows of the largest byte is the plain one" {
  expect_plain_checksum(List.filled(8, List.filled(each(64, 750, 16383, 16384), u8(255))))
}

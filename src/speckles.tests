import ./plain

// The rows are near each other, so that some find their words made and some need more.
test "the noise is the plain version's" (seed: u64, first: u16, rows: List<(u8, u8)>) {
  var noise = Noise.new(seed, 7 * lanes)
  for (down, count) in rows {
    (y, width) = (Int(first) + Int(down % 16), lanes * Int(count % 8))
    var colours = List.filled(width, u8(255))
    noise.fill(y, edit colours)
    expect colours == plain.noise(seed, y, width)
  }
}

test "any four colours are packed from the highest bits down" {
  colours = List.filled_by(1024, x => u8(((x / 4) >> (6 - 2 * (x % 4))) & 3))
  var packed = List.filled(256, u8(0))
  pack(colours, edit packed)
  expect packed == List.filled_by(256, byte => u8(byte))
}

test "the bytes before the start are repeated to the end" {
  var bytes = copy "xyabc............".bytes
  repeat(5, 3, edit bytes)
  expect bytes == "xyabcabcabcabcabc".bytes
}

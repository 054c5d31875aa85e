import ./plain

// The tests of both writers use these.
pub const stripes = Format {
  width: 5,
  height: 2,
  dpi: 100,
  palette: [[0, 1, 2], [3, 4, 5], [6, 7, 8], [9, 10, 11]],
}

// It goes on past the end of the row, as it may.
pub fn draw_stripes(y: Size, edit packed: [u8]) {
  packed.copy_from(plain.packed(List.filled_by(4 * packed.size, x => u8((x + y) % 4))))
}

// The failure of a write that finds no room.
pub data Full {}

test "a row's size and mask cover its pixels and no others" {
  (width, size, mask) = each((1, 1, 0xc0), (2, 1, 0xf0), (3, 1, 0xfc), (4, 1, 0xff), (5, 2, 0xc0))
  format = Format { ..stripes, width }
  expect format.row_size() == size and format.last_byte_mask() == mask
}

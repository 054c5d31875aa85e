// Describes a four-colour picture whose rows are packed as both PNG and PDF store them. Each byte
// has four pixels, with the leftmost in its highest two bits.
//
// A writer is given a `draw_row` that packs one row into a whole number of blocks. Whatever that
// puts beyond the last pixel is ignored.
import ./geometry { Dpi }

// Red, green and blue for each colour.
pub type Palette = [[u8; 3]; 4]

// A row this long still fits in one of a PNG's stored blocks.
pub type Side = Int where 1 <= it <= 65535

pub data Format { width: Side, height: Side, dpi: Dpi, palette: Palette }

// The bytes in a packed row.
pub fn Format.row_size(self) -> Size { @width.ceil_div(4) }

// A row's last byte may have room for up to three pixels beyond the picture. This mask clears
// those, so that the file's bytes don't depend on what was drawn there.
pub fn Format.last_byte_mask(self) -> u8 {
  spare_pixels = 4 * @row_size() - @width
  u8(255) <<% (2 * spare_pixels)
}

// Sixty-four bytes that are worked on side by side. In a `simd fn`, a block stays in vector
// registers, and a loop over its lanes is a few instructions.

pub const lanes = 64
pub type Block = [u8; lanes]

pub inline fn load(bytes: [u8], at: Size) -> Block {
  require at + lanes <= bytes.size
  claim every k in 0..lanes { result[k] == bytes[at + k] }

  var block = [u8(0); lanes]
  for k in 0..lanes { block[k] = bytes[at + k] }
  block
}

pub inline fn store(edit bytes: [u8], at: Size, block: Block) {
  require at + lanes <= bytes.size

  bytes[at..at + lanes].copy_from(block)
}

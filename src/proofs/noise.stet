// Defines the noise one word at a time, as xoshiro256** is published, with no lanes and no cache.
part of speckles

data Generator { a: u64, b: u64, c: u64, d: u64 }

// Each row takes the next four numbers from one SplitMix64.
spec fn seed_word(seed: u64, y: Int, number: u64) -> u64 {
  splitmix.mix(seed +% u64.wrap(y) *% (4 *% splitmix.increment) +% number *% splitmix.increment)
}

// A row's generator, after it has made `count` words.
spec fn generator(seed: u64, y: Int, count: Int) -> Generator {
  if count <= 0 {
    return Generator {
      a: seed_word(seed, y, 1),
      b: seed_word(seed, y, 2),
      c: seed_word(seed, y, 3),
      d: seed_word(seed, y, 4),
    }
  }

  Generator { a, b, c, d } = generator(seed, y, count - 1)
  Generator { a: a ^ (d ^ b), b: b ^ (c ^ a), c: (c ^ a) ^ (b <<% 17), d: (d ^ b).rotate_left(45) }
}

spec fn word(seed: u64, y: Int, number: Int) -> u64 {
  opaque

  (generator(seed, y, number).b *% 5).rotate_left(7) *% 9
}

// Byte number `at` of a row's words, which are little-endian.
spec fn noise_byte(seed: u64, y: Int, at: Int) -> u8 {
  opaque

  require at >= 0

  u8.wrap(word(seed, y, at / 8) >> (8 * (at % 8)))
}

// The bytes up to `end` have a band's words, with one for each of its rows in a block.
spec fn has_words(words: [u8], seed: u64, band: Int, end: Int) -> Bool {
  end <= words.size and every at in 0..end {
    words[at] == noise_byte(seed, band * band_height + at % lanes / 8, at / lanes * 8 + at % 8)
  }
}

spec fn has_noise(colours: [u8], seed: u64, y: Int, end: Int) -> Bool {
  end <= colours.size and every pixel in 0..end { colours[pixel] == noise_at(seed, y, pixel) }
}

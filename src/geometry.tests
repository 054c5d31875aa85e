test "lengths are rounded to the nearest pixel" {
  expect pixels(page_width, 100) == 1000 and pixels(page_height, 100) == 724
  expect pixels(1, 100) == 4 and pixels(0, 1200) == 0
}

test "separations, worked by hand" {
  // At 254 dpi, a pixel is a tenth of a millimetre. These are 63 * 400 / 800 and 63 * 360 / 760.
  expect separation(0, 254) == 315
  expect separation(letter_relief, 254) == 298
}

test "at every resolution, the letters stand out and a child's eyes needn't diverge" {
  for dpi in 50..=1200 {
    expect separation(0, dpi) - separation(letter_relief, dpi) >= 3
    expect F64(separation(0, dpi)) * pixel_length(dpi) < 33.0
    for relief in 0..letter_relief {
      expect separation(u8(relief + 1), dpi) <= separation(u8(relief), dpi)
    }
  }
}

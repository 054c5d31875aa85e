import ./plain { SmallSeparation }

// With a different colour for each pixel, two pixels end up alike only if they're in one chain.
fn numbered(width: Size) -> List<u8> { List.filled_by(width, pixel => u8.wrap(pixel)) }

fn paint_after_relinking(edit chains: Chains, separations: [Separation]) -> List<u8> {
  var colours = numbered(separations.size)
  chains.relink(separations)
  chains.paint(edit colours)
  colours
}

fn painted(separations: [Separation]) -> List<u8> {
  var chains = Chains.new()
  paint_after_relinking(edit chains, separations)
}

test "a flat wall repeats its first colours" {
  expect painted([3; 8]) == [0, 1, 2, 0, 1, 2, 0, 1]
  expect painted([]) == []
}

test "a pixel whose point is hidden starts a new chain" {
  expect painted([6, 6, 6, 6, 6, 6, 6, 2, 2, 6, 6, 6, 6, 6, 6, 6])
    == [0, 1, 2, 3, 4, 5, 0, 1, 0, 1, 10, 11, 12, 13, 0, 1]
}

test "both pixels of every visible pair are the same colour" (row: List<SmallSeparation>) {
  separations = plain.as_separations(row)
  colours = painted(separations)
  for column in 0..separations.size {
    (left, right) = plain.visible_pair(separations, column) else continue
    expect colours[left] == colours[right]
  }
}

test "the chains are those that merging gives, on every small row" {
  plain.for_each_row(7, 4, row => {
    expect painted(row) == plain.painted(row, numbered(row.size))
  })
}

test "nothing is left over from earlier rows" (rows: List<(List<SmallSeparation>, Bool)>) {
  var chains = Chains.new()
  for (row, is_repeated) in rows {
    separations = plain.as_separations(row)
    expected = plain.painted(separations, numbered(row.size))
    expect paint_after_relinking(edit chains, separations) == expected
    if is_repeated {
      expect paint_after_relinking(edit chains, separations) == expected
    }
  }
}

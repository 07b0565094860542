import ./helpers { grid_of, spots_of }

// Returns the columns in which this bubble's cells count as a lobe's.
fn lobe_columns(picture: [Str], id: Id) -> List<Int> {
  cells = grid_of(picture)
  lobes = find(cells)
  spots = spots_of(cells, id).filter(spot => lobes.has((id, spot)))
  Set.of(spots.map(spot => spot.x)).keys().sorted()
}

test "the smaller side of a neck is the lobe, and only for its own bubble" {
  picture = ["11122211111", "11111111111", "11111111111", "11133311111"]
  expect lobe_columns(picture, 1) == [0, 1, 2, 3, 4]
  expect lobe_columns(picture, 2) == [] and lobe_columns(picture, 3) == []
}

test "a waist that shows the bubble's face isn't a neck" {
  expect lobe_columns(["11122211111", "11111111111", "11111111111", "11111111111"], 1) == []
}

test "a ring is all one body" {
  picture = List.filled(3, "1111111"[..]) + ["1112111"] + List.filled(3, "1111111"[..])
  expect lobe_columns(picture, 1) == []
}

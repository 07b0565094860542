import random
import ./grid { Spot }
import ./helpers { foam_of, touching_bubbles_differ }
import ./physics { run_sweeps }

// A bubble may come after eight of its neighbors, and with fewer tints `refresh` could panic.
expect Tint.all.size >= 9

test "when two of a tint meet, only the smaller changes" {
  soap = foam_of(["1112233", "1114433"])
  tints = refresh(soap, Map.of_pairs([(1, Tint.rose), (2, :rose), (3, :sky), (4, :mint)]))
  expect tints[1] == :rose and tints[3] == :sky and tints[4] == :mint
  expect touching_bubbles_differ(soap.cells, tints)
}

test "bubbles that meet at a corner differ too" {
  tints = refresh(foam_of(["1.", ".2"]), Map.of_pairs([(1, Tint.rose), (2, :rose)]))
  expect tints[1] != tints[2]
}

test "a bubble that touches every tint still gets one of its own" {
  // The bubbles below the long one have each tint twice.
  var soap = Foam.new(20, 2), old_tints = Tints()
  soap.plant(99, 1, Spot { x: 0, y: 0 })
  for x in 0..20 {
    _ = soap.shift_wall(Spot { x, y: 0 }, :left)
    soap.plant(x, 1, Spot { x, y: 1 })
    old_tints[x] = Tint.all[x % 10]
  }

  expect touching_bubbles_differ(soap.cells, refresh(soap, old_tints))
}

test "a keeper's tint isn't taken by a new bubble that touches every other" {
  // Bubbles 98 and 99 are the halves of the top row, and each touches all of the other tints.
  var soap = Foam.new(40, 2), old_tints = Map.of_pairs([(98, Tint.rose)])
  soap.plant(98, 1, Spot { x: 20, y: 0 })
  soap.plant(99, 1, Spot { x: 0, y: 0 })
  for x in 0..40 {
    if x != 20 { _ = soap.shift_wall(Spot { x, y: 0 }, :left) }
    soap.plant(x, 1, Spot { x, y: 1 })
    old_tints[x] = Tint.all[1 + x % 9]
  }

  expect refresh(soap, old_tints)[98] != :rose
  tints = refresh(soap, old_tints, keeper: 98)
  expect tints[98] == :rose and touching_bubbles_differ(soap.cells, tints)
}

test "in a dense froth, touching bubbles differ, and tints that don't clash are kept" (seed: u32) {
  var rng = random.new(seed), soap = Foam.new(16, 12), tints = Tints()
  for id, spot in rng.sample(soap.cells.spots(), 1 + rng.below(120)) {
    soap.plant(id, 1 + rng.below(20).pow(3), spot)
  }

  for _ in 0..15 {
    run_sweeps(edit soap, 2, edit rng)
    tints = refresh(soap, tints)
    expect touching_bubbles_differ(soap.cells, tints)
    expect refresh(soap, tints) == tints
  }
}

// Why the other bubbles can always make up what one gains or loses.
part of air

// What a bubble has beyond `reserved`, which is its weight when air is shared.
spec fn weight(bubbles: Map<Id, Bubble>, id: Id, reserved: Int) -> Int {
  (bubbles.get(id)?.air else 0) - reserved
}

proof fn leaves_enough(bubbles: Map<Id, Bubble>, id: Id) {
  require all_have_enough(bubbles), bubbles.has(id)
  claim bubbles[id].air + (bubbles.size - 1) * least_air <= total_air(bubbles)
  claim if bubbles.size == 1 { total_air(bubbles) == bubbles[id].air }
  claim if bubbles[id].air + (bubbles.size - 1) * least_air == total_air(bubbles) {
    at_their_smallest(bubbles, id)
  }
}

proof fn weights_add_up(bubbles: Map<Id, Bubble>, fixed: Id?, reserved: Int) {
  require reserved == 0 or reserved == least_air

  spec others = bubbles.keys().filter(id => id != fixed)
  claim others.sum(id => weight(bubbles, id, reserved))
    == total_air(bubbles)
      - bubbles.size * reserved
      - if fixed is some(id) and bubbles.has(id) { weight(bubbles, id, reserved) } else { 0 }

  spec ids = bubbles.keys()
  prove ids.sum(id => weight(bubbles, id, reserved)) == total_air(bubbles) - bubbles.size * reserved

  if ids.find_where(id => id == fixed) is some(at) {
    sum_differs_at(
      ids,
      at,
      id => weight(bubbles, id, reserved),
      id => if id != fixed { weight(bubbles, id, reserved) } else { 0 },
    )
  }
}

// Whether there's a bubble to take up a gain, or enough to spare for a loss.
spec fn can_cover(weights: Int, missing: Int, reserved: Int) -> Bool {
  if reserved == 0 {
    missing == 0 or (missing > 0 and weights > 0)
  } else {
    -weights <= missing <= 0
  }
}

proof fn weights_can_cover(soap: Foam, fixed: Id?, missing: Int, reserved: Int) {
  require all_have_enough(soap.bubbles), can_be_filled(soap, fixed)
  require missing == soap.cells.width * soap.cells.height * air_per_cell - total_air(soap.bubbles)
  require reserved == if missing < 0 { least_air } else { 0 }

  spec bubbles = soap.bubbles
  spec others = bubbles.keys().filter(id => id != fixed)
  claim can_cover(others.sum(id => weight(bubbles, id, reserved)), missing, reserved)

  weights_add_up(bubbles, fixed, reserved)
  if fixed is some(id) and bubbles.has(id) {
    leaves_enough(bubbles, id)
  } else {
    leaves_enough(bubbles, bubbles.keys()[0])
  }
}

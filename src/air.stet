// Moves air between bubbles. The tray always holds the same amount, so what one bubble gains
// is a share that the others give up.
import ./batch { capacity, least_air }
import ./foam { Air, Bubble, Foam }
import ./grid { Id, Spot }

// Whether the same bubbles are in both.
pub spec fn same_bubbles(before: Map<Id, Bubble>, after: Map<Id, Bubble>) -> Bool {
  every id: Id { after.has(id) == before.has(id) }
}

// Adds a breath to a bubble, or as much of it as the others can make room for.
pub fn blow(edit soap: Foam, id: Id, breath: Size) {
  claim same_bubbles(old soap.bubbles, soap.bubbles)
  claim soap.bubbles[id].air >= (old soap.bubbles)[id].air

  air = soap.bubble(id).air
  soap.set_air(id, max(air, min(air + breath, most_air(soap))))
  share_the_rest(edit soap, id)
}

// Takes a breath from a bubble, or a smaller one from a small bubble. One that's already as small
// as it can be is emptied. There has to be another bubble, to fill the tray.
pub fn draw(edit soap: Foam, id: Id, breath: Size) {
  require soap.bubbles.size > 1
  claim every other: Id {
    if other != id or (old soap.bubbles)[id].air > least_air {
      soap.bubbles.has(other) == (old soap.bubbles).has(other)
    }
  }

  air = soap.bubble(id).air
  if air > least_air {
    soap.set_air(id, max(air - min(breath, air / 3), least_air))
  } else {
    soap.deflate(id)
  }

  share_the_rest(edit soap, id)
}

// Starts a bubble with one breath, on the free cell that's nearest to `spot`.
pub fn start(edit soap: Foam, id: Id, spot: Spot, breath: Air) {
  require not soap.bubbles.has(id), has_room(soap)
  claim every other: Id {
    soap.bubbles.has(other) == (other == id or (old soap.bubbles).has(other))
  }

  air = max(min(breath, most_air(soap) - least_air), least_air)
  soap.plant(id, air, soap.nearest_free(spot))
  share_the_rest(edit soap, id)
}

pub fn has_room(soap: Foam) -> Bool {
  soap.bubbles.size < batch.max_bubbles(soap.cells.width, soap.cells.height)
}

// The most that one bubble can hold, with all of the others as small as they can be.
fn most_air(soap: Foam) -> Int { capacity(soap.cells) - (soap.bubbles.size - 1) * least_air }

// Adjusts the air of every bubble but `fixed`, so that the tray is full. They gain in proportion to
// their air, and lose in proportion to what they can spare.
pub fn share_the_rest(edit soap: Foam, fixed: Id?) {
  claim same_bubbles(old soap.bubbles, soap.bubbles)
  claim if fixed is some(kept) {
    soap.bubbles.get(kept)?.air == (old soap.bubbles).get(kept)?.air
  }

  var missing = capacity(soap.cells) - soap.bubbles.values().sum(bubble => bubble.air)
  reserved = if missing < 0 { least_air } else { 0 }
  others = soap.bubbles.keys().filter(id => id != fixed)
  var weight_left = others.sum(id => soap.bubble(id).air - reserved)
  for id in others {
    invariant same_bubbles(old soap.bubbles, soap.bubbles)
    invariant if fixed is some(kept) {
      soap.bubbles.get(kept)?.air == (old soap.bubbles).get(kept)?.air
    }

    if missing == 0 { return }

    // Each takes its part of what's still missing, so that nothing is lost to rounding.
    air = soap.bubble(id).air
    part = missing * (air - reserved) / weight_left
    soap.set_air(id, air + part)
    missing -= part
    weight_left -= air - reserved
  }
}

// Gives each bubble a tint that no bubble touching it has, and changes tints as seldom as it can.
part proofs/tints

import ./foam { Foam }
import ./grid { Grid, Id, Spot }

// Any two of these stay apart in every shade of wall, even when a terminal has only 256 colors. A
// small change can make two round alike, so try it with shading.tests.
pub table Tint | red: Int | green: Int | blue: Int {
  rose         | 255      | 155        | 145
  sky          | 135      | 215        | 250
  lemon        | 255      | 255        | 145
  lilac        | 215      | 175        | 255
  mint         | 185      | 255        | 135
  peach        | 255      | 215        | 175
  aqua         | 215      | 250        | 245
  pink         | 255      | 175        | 215
  jade         | 135      | 215        | 175
  periwinkle   | 150      | 175        | 255
}

pub type Tints = Map<Id, Tint>

// The bubbles that each bubble touches, even if only at a corner.
type Contacts = Map<Id, Set<Id>>

// Whether two cells meet at a side or at a corner.
pub spec fn are_touching(a: Spot, b: Spot) -> Bool { -1 <= a.x - b.x <= 1 and -1 <= a.y - b.y <= 1 }

// Whether every bubble has a tint, and no two that touch have the same one.
pub spec fn tell_apart(cells: Grid, tints: Tints) -> Bool {
  every a: Spot, b: Spot {
    if are_touching(a, b) and cells.owner(a) is some(id) and cells.owner(b) is some(other) {
      tints.has(id) and (id == other or tints.get(id) != tints.get(other))
    }
  }
}

// Returns tints for the foam as it is now. A bubble keeps its old one, unless it has come to touch
// another of that tint. `keeper` keeps its own even then.
pub fn refresh(soap: Foam, old_tints: Tints, keeper: Id? = none) -> Tints {
  claim tell_apart(soap.cells, result)
  claim if keeper is some(id) and old_tints.has(id) { result.get(id) == old_tints.get(id) }

  contacts = find_contacts(soap)
  order = tinting_order(soap, contacts, keeper)
  var tints = Tints()
  for at, id in order {
    invariant every done in order[..at] { tints.has(done) }
    invariant if at == 0 { tints.is_empty() }
    invariant if at > 0 and keeper is some(kept) and old_tints.has(kept) {
      tints.get(kept) == old_tints.get(kept)
    }

    invariant every first: Id, second: Id {
      if first != second
          and is_listed(contacts, first, second)
          and is_listed(contacts, second, first)
          and tints.has(first) {
        tints.get(first) != tints.get(second)
      }
    }

    taken = contacts[id].filter_map(other => tints.get(other))
    if old_tints.get(id) is some(tint) and not taken.has(tint) {
      tints[id] = tint
      continue
    }

    free = Tint.all.filter(tint => not taken.has(tint))
    tints[id] = free.min_by(tint => crowding(tint, id, contacts, tints, old_tints))
      else panic("fewer neighbors have their tints already than there are tints")
  }

  tints
}

// Ranks a tint for a bubble, where lower is better. It shouldn't make a neighbor change, or be on a
// bubble that's likely to become one, and after that it should be rare.
fn crowding(
  tint: Tint,
  id: Id,
  contacts: Contacts,
  tints: Tints,
  old_tints: Tints,
) -> (Int, Int, Int) {
  wearers = Set.of(
    contacts.keys()
      .filter(other => other != id and (tints.get(other) else old_tints.get(other)) == tint)
  )
  touching = contacts[id].count(other => wearers.has(other))
  close = contacts[id].count(other => contacts[other].has_any(wearers))
  (touching, close, wearers.size)
}

// The cells that touch a cell, and come after it row by row.
const ahead = [(1, 0), (-1, 1), (0, 1), (1, 1)]

fn find_contacts(soap: Foam) -> Contacts {
  claim every a: Spot, b: Spot {
    if are_touching(a, b) { are_listed(soap.cells, result, a, b) }
  }

  var contacts = Map.of(soap.bubbles.keys(), id => (id, Set<Id>()))
  spots = soap.cells.spots()
  for at, spot in spots {
    invariant every a in spots[..at] {
      every b: Spot {
        if is_ahead(a, b) { are_listed(soap.cells, contacts, a, b) }
      }
    }

    id = soap.cells.owner(spot) else continue
    for done, (dx, dy) in ahead {
      invariant every a in spots[..at] {
        every b: Spot {
          if is_ahead(a, b) { are_listed(soap.cells, contacts, a, b) }
        }
      }

      invariant every b: Spot {
        if any i in 0..done { b.x == spot.x + ahead[i].0 and b.y == spot.y + ahead[i].1 } {
          are_listed(soap.cells, contacts, spot, b)
        }
      }

      if soap.cells.owner(spot.moved(dx, dy)) is some(other) and other != id {
        contacts[id].add(other)
        contacts[other].add(id)
      }
    }
  }

  contacts
}

// Orders the bubbles so that each comes after fewer neighbors than there are tints, and otherwise
// puts the large ones first, since a change shows least on a small one. `first` comes before all.
//
// Such an order exists because each bubble is in one piece. The contacts then form a 1-planar
// graph, so any set of bubbles has one that touches at most seven of the others, and can go last.
// With `first`, that's eight.
fn tinting_order(soap: Foam, contacts: Contacts, first: Id?) -> List<Id> {
  claim every id, _ in soap.bubbles { result.has(id) }
  claim if first is some(id) { result.first() == id and not result[1..].has(id) }

  var waiting = soap.bubbles.keys().filter(id => id != first).sorted_by(id => soap.bubble(id).area)
  var placed = Set<Id>(), order = List<Id>()
  while not waiting.is_empty() {
    invariant every id, _ in soap.bubbles { id == first or waiting.has(id) or order.has(id) }
    invariant if first is some(id) { not waiting.has(id) and not order.has(id) }

    at = waiting.find_where(
      id => contacts[id].count(other => not placed.has(other)) < Tint.all.size
    ) else panic("some bubble touches at most seven of the others")
    placed.add(waiting[at])
    order.push(waiting.remove(at))
  }

  if first is some(id) { order.push(id) }
  order.reversed()
}

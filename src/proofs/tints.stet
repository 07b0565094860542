// The terms in which the proof of `refresh` says that no contact was missed.
part of tints

spec fn is_listed(contacts: Contacts, id: Id, other: Id) -> Bool {
  contacts.get(id) is some(others) and others.has(other)
}

// Whether these two cells' bubbles, if there are two, are each among the other's contacts.
spec fn are_listed(cells: Grid, contacts: Contacts, a: Spot, b: Spot) -> Bool {
  if cells.owner(a) is some(id) and cells.owner(b) is some(other) and id != other {
    is_listed(contacts, id, other) and is_listed(contacts, other, id)
  } else {
    true
  }
}

// Whether `b` is one of the cells that `ahead` lists for `a`.
spec fn is_ahead(a: Spot, b: Spot) -> Bool {
  are_touching(a, b) and (b.y > a.y or (b.y == a.y and b.x > a.x))
}

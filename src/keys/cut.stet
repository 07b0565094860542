// c cuts the chosen bubble in two, along an upright line at the straw.
part of app

spec fn keeps_cut_promise(before: App, after: App, worked: Bool) -> Bool {
  id = chosen_bubble(before) else return not worked
  if not air.has_room(before.soap) { return not worked }

  (not worked or makes_two(before, after, id)) and goes_by_the_straw(before, after, id, worked)
}

// A cut makes two bubbles of the chosen one, and lets go. The larger keeps its tint.
spec fn makes_two(before: App, after: App, id: Id) -> Bool {
  after.held is none
    and after.tints.get(id) == before.tints.get(id)
    and any new_id: Id { air.is_cut(before.soap, after.soap, id, new_id) }
}

// A cut needs enough air on each side of the straw. If each side is in one piece, it needs no more
// than that, and the sides become the two bubbles. However often the line crosses the bubble, the
// new wall is where it does so nearest the straw.
spec fn goes_by_the_straw(before: App, after: App, id: Id, worked: Bool) -> Bool {
  if before.soap.cells.sides(id, before.straw.x) returns (left, right) {
    is_at_the_straw = any new_id: Id {
      not before.soap.bubbles.has(new_id)
        and air.lands_at_the_straw(after.soap, new_id, left, right, before.straw.y)
    }

    air.follows_the_line(before.soap, after.soap, id, left, right, worked)
      and (not worked or is_at_the_straw)
  }
}

fn App.cut(edit self) {
  claim keeps_cut_promise(old self, self, succeeds)

  id = @target()
  if not air.has_room(@soap) { fail Refusal.no_room }
  if not air.cut(edit @soap, id, @unused_id(), @straw) { fail Refusal.too_small }

  @tints = tints.refresh(@soap, @tints, keeper: id)
  @held = none
  @bar_watch = Watch.after_upset()
}

// Finds a way from one spot to another, along the ground and what's fixed.
import ./layout { Layout }
import ./placement { is_step }
import ./tower { Direction, Spot }

// The first step of a shortest way between two different spots. It searches back from the end.
pub fn first_step(layout: Layout, from: Spot, to: Spot) -> Spot? {
  claim if result is some(next) { is_step(layout, from, next) }
  claim if result is not none { not placement.is_cut_off(layout, from, to) }
  claim if result is none and from != to and placement.are_pieces_fitted(layout) {
    placement.is_cut_off(layout, from, to)
  }

  var seen: List<Spot> = [to], index = 0
  while index < seen.size {
    invariant are_all_connected(layout, seen, to)
    invariant every done in 0..index {
      every direction: Direction { leads_into(layout, seen[done], direction, seen) }
    }

    spot = seen[index]
    for direction in Direction.all {
      neighbor = layout.step_from(spot, direction) else continue
      proof placement.a_step_connects(layout, neighbor, spot, to)
      if neighbor == from { return spot }
      _ = seen.push_unique(neighbor)
    }

    index += 1
  }

  // Every step from a spot that was seen leads to another, so there's no way in.
  prove if placement.are_pieces_fitted(layout) { placement.is_sealed(layout, seen) }
  none
}

// These two are the search's invariants, and not rules of the game.
spec fn are_all_connected(layout: Layout, spots: [Spot], to: Spot) -> Bool {
  every spot in spots { not placement.is_cut_off(layout, spot, to) }
}

spec fn leads_into(layout: Layout, spot: Spot, direction: Direction, seen: [Spot]) -> Bool {
  if layout.step_from(spot, direction) is some(next) { seen.has(next) } else { true }
}

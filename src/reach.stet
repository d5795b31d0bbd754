// Which mates and stacks are within reach, and what those stacks have room for.
import ./crew_rules { are_close, is_kept_by, is_manned }
import ./layout { Kind, Layout, Mate, Posting }
import ./placement
import ./tower { Spot }

pub const reach_lifts = 3
pub const reach_bays = 2

pub fn is_within_reach(a: Spot, b: Spot) -> Bool {
  (a.lift - b.lift).abs() <= reach_lifts and (a.bay - b.bay).abs() <= reach_bays
}

// The posts within reach of a spot that have a mate at them, nearest first.
pub fn posts_near(layout: Layout, spot: Spot) -> List<Spot> {
  claim every post in result { is_manned(layout, post) and are_close(post, spot) }
  claim every mate in layout.mates {
    if mate.at == mate.post and are_close(mate.at, spot) { result.has(mate.at) }
  }

  layout.mates
    .filter(mate => mate.is_at_post() and is_within_reach(mate.at, spot))
    .map(mate => mate.at)
    .sorted_by(post => ((post.lift - spot.lift).abs(), (post.bay - spot.bay).abs()))
}

// Where the scaffolder can get a spare, in the order that they're tried.
pub fn stacks_at_hand(layout: Layout) -> List<Spot> {
  [layout.scaffolder] + posts_near(layout, layout.scaffolder)
}

pub fn keeper_of(layout: Layout, stack: Spot) -> Mate? {
  claim is_kept_by(layout, stack, result)

  for mate in Mate.all {
    if layout.posting(mate) == Posting { at: stack, post: stack } { return mate }
  }

  none
}

// Whether another spare can be stacked here.
pub fn has_room(layout: Layout, spot: Spot, kind: Kind) -> Bool {
  claim if placement.are_pieces_fitted(layout) { result == placement.has_room(layout, spot, kind) }

  spot.is_on_ground()
    or (layout.is_platform(spot) and layout.spares_at(spot, kind) < kind.stack_limit)
}

// What the mates do.
import ./layout { Kind, Layout }
import ./tower { Spot }

pub const reach_lifts = 3
pub const reach_bays = 2

pub fn is_within_reach(a: Spot, b: Spot) -> Bool {
  (a.lift - b.lift).abs() <= reach_lifts and (a.bay - b.bay).abs() <= reach_bays
}

// The posts within reach of a spot that have a mate at them, nearest first.
pub fn posts_near(layout: Layout, spot: Spot) -> List<Spot> {
  layout.mates
    .filter(mate => mate.at == mate.post and is_within_reach(mate.at, spot))
    .map(mate => mate.at)
    .sorted_by(post => ((post.lift - spot.lift).abs(), (post.bay - spot.bay).abs()))
}

// Whether another spare can be stacked here.
pub fn has_room(layout: Layout, spot: Spot, kind: Kind) -> Bool {
  spot.is_on_ground()
    or (layout.is_platform(spot) and layout.spares_at(spot, kind) < kind.stack_limit)
}

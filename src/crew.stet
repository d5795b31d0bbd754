// What the mates do.
import ./layout { Kind, Layout, Mate }
import ./site { Collapse, Site }
import ./tower { Direction, Spot }

pub const reach_lifts = 3
pub const reach_bays = 2

pub fn is_within_reach(a: Spot, b: Spot) -> Bool {
  (a.lift - b.lift).abs() <= reach_lifts and (a.bay - b.bay).abs() <= reach_bays
}

// The posts within reach of a spot that have a mate at them, nearest first.
pub fn posts_near(layout: Layout, spot: Spot) -> List<Spot> {
  layout.mates
    .filter(mate => mate.is_at_post() and is_within_reach(mate.at, spot))
    .map(mate => mate.at)
    .sorted_by(post => ((post.lift - spot.lift).abs(), (post.bay - spot.bay).abs()))
}

// Whether another spare can be stacked here.
pub fn has_room(layout: Layout, spot: Spot, kind: Kind) -> Bool {
  spot.is_on_ground()
    or (layout.is_platform(spot) and layout.spares_at(spot, kind) < kind.stack_limit)
}

// Why a mate can't get any nearer to their post.
pub type Holdup = cut_off | too_heavy(Collapse)

// Has each mate who isn't at their post take a step toward it, unless they're held up.
pub fn walk(edit site: Site) {
  for mate in Mate.all {
    if site.layout.posting(mate).is_at_post() { continue }
    site = after_step(site.layout, mate) catch _ { continue }
  }
}

pub fn holdup(layout: Layout, mate: Mate) -> Holdup? {
  if layout.posting(mate).is_at_post() { return none }
  _ = after_step(layout, mate) catch reason { return reason }
  none
}

fn after_step(layout: Layout, mate: Mate) -> Site {
  posting = layout.posting(mate)
  next = first_step(layout, posting.at, posting.post) else fail Holdup.cut_off
  var mates = layout.mates
  mates[Int(mate)].at = next
  Site.new(Layout { ..layout, mates }) catch collapse { fail Holdup.too_heavy(collapse) }
}

// The first step of a shortest way between two different spots. It searches back from the end.
pub fn first_step(layout: Layout, from: Spot, to: Spot) -> Spot? {
  var seen: List<Spot> = [to], index = 0
  while index < seen.size {
    spot = seen[index]
    for direction in Direction.all {
      neighbor = layout.step_from(spot, direction) else continue
      if neighbor == from { return spot }
      _ = seen.push_unique(neighbor)
    }

    index += 1
  }

  none
}

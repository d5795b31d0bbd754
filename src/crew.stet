// What the mates do.
import ./crew_rules {
  are_close, explains_pass, is_held_up, is_kept_by, is_manned, is_one_step_on, is_passed,
  is_stopped,
}
import ./layout { Kind, Layout, Mate, Part, Posting, are_same_parts }
import ./placement { is_orderly, is_step }
import ./site { Collapse, Site }
import ./statics
import ./tower { Direction, Spot }

pub const reach_lifts = 3
pub const reach_bays = 2

pub fn is_within_reach(a: Spot, b: Spot) -> Bool {
  (a.lift - b.lift).abs() <= reach_lifts and (a.bay - b.bay).abs() <= reach_bays
}

// The posts within reach of a spot that have a mate at them, nearest first.
pub fn posts_near(layout: Layout, spot: Spot) -> List<Spot> {
  claim every post in result { is_manned(layout, post) and are_close(post, spot) }
  claim every mate in layout.mates {
    if mate.at == mate.post and are_close(mate.at, spot) { result.has(mate.at) }
  }

  layout.mates
    .filter(mate => mate.is_at_post() and is_within_reach(mate.at, spot))
    .map(mate => mate.at)
    .sorted_by(post => ((post.lift - spot.lift).abs(), (post.bay - spot.bay).abs()))
}

// Where the scaffolder can get a spare, in the order that they're tried.
pub fn stacks_at_hand(layout: Layout) -> List<Spot> {
  [layout.scaffolder] + posts_near(layout, layout.scaffolder)
}

pub fn keeper_of(layout: Layout, stack: Spot) -> Mate? {
  claim is_kept_by(layout, stack, result)

  for mate in Mate.all {
    if layout.posting(mate) == Posting { at: stack, post: stack } { return mate }
  }

  none
}

// Whether another spare can be stacked here.
pub fn has_room(layout: Layout, spot: Spot, kind: Kind) -> Bool {
  claim if placement.are_pieces_fitted(layout) { result == placement.has_room(layout, spot, kind) }

  spot.is_on_ground()
    or (layout.is_platform(spot) and layout.spares_at(spot, kind) < kind.stack_limit)
}

// Which way the mates pass spares. `sign` is that of the change in lift.
pub table Passing | sign: Int | next: Passing {
  upward          | 1         | :held
  held            | 0         | :downward
  downward        | -1        | :upward
}

// Has each mate at a post pass one spare along. `start` is how the parts lay when the turn began,
// since one that has moved in this turn goes no farther.
pub fn pass_spares(edit site: Site, start: [Part], passing: Passing) {
  proved require start.size == site.layout.parts.size
  spec before = old site.layout
  claim site.layout == Layout { ..before, parts: site.layout.parts }
  claim are_same_parts(before.parts, site.layout.parts)
  claim if is_orderly(before) { is_orderly(site.layout) }
  claim placement.have_same_pieces(before.parts, site.layout.parts)
  claim every index, part in site.layout.parts {
    part == before.parts[index]
      or (before.parts[index] == start[index]
        and is_passed(before, start[index].place, part.place, passing))
  }

  // The head of the chain goes first, to make room for those behind.
  for giver in site.layout.mates.sorted_by(mate => -passing.sign * mate.at.lift) {
    if not giver.is_at_post() { continue }
    after = after_pass(site.layout, start, giver.at, passing) catch _ { continue }
    site = after else continue
  }
}

// A pass that only its weight prevents.
pub data HeavyPass { kind: Kind, taker: Mate, collapse: Collapse }

// A spare goes to the farthest mate within reach who can take it without overloading anything. If
// there are passes to try and they're all too heavy, it fails with the first.
fn after_pass(layout: Layout, start: [Part], from: Spot, passing: Passing) -> Site? {
  claim if succeeds and result is some(after) {
    after.layout == Layout { ..layout, parts: after.layout.parts }
      and are_same_parts(layout.parts, after.layout.parts)
  }

  claim if is_orderly(layout) and succeeds and result is some(after) { is_orderly(after.layout) }
  claim if is_manned(layout, from) and succeeds and result is some(after) {
    every index, part in after.layout.parts {
      part == layout.parts[index]
        or (start.get(index) == layout.parts[index]
          and is_passed(layout, layout.parts[index].place, part.place, passing))
    }
  }

  claim if is_orderly(layout) and is_manned(layout, from) and fails HeavyPass(pass) {
    explains_pass(pass, layout, from, passing)
  }

  var first_tried: HeavyPass? = none
  for to in reverse posts_near(layout, from) {
    if (to.lift - from.lift) * passing.sign <= 0 { continue }

    for kind in scarcest_first(layout, to) {
      if not has_room(layout, to, kind) { continue }
      index = find_unmoved(layout.parts, start, Part { kind, place: :stacked(from) }) else continue
      passed = layout.with_part_at(index, :stacked(to))
      prove if is_orderly(layout) { is_orderly(passed) } by {
        placement.passing_keeps_order(layout, passed, index, to)
      }

      return Site.new(passed) catch collapse {
        taker = keeper_of(layout, to) else panic("a mate is at each of these posts")
        if first_tried is none { first_tried = HeavyPass { kind, taker, collapse } }
        continue
      }
    }
  }

  if first_tried is some(pass) { fail pass }
  none
}

// The first mate who's stopped by weight, and the pass that they'd try first.
pub fn first_stopped(layout: Layout, passing: Passing) -> (Mate, HeavyPass)? {
  claim if is_orderly(layout) and result is some((mate, pass)) {
    is_stopped(layout, passing, mate, pass)
  }

  for mate in Mate.all {
    posting = layout.posting(mate)
    if not posting.is_at_post() { continue }
    _ = after_pass(layout, layout.parts, posting.at, passing) catch pass { return (mate, pass) }
  }

  none
}

fn scarcest_first(layout: Layout, stack: Spot) -> [Kind; 2] {
  pole_share = layout.spares_at(stack, :pole) * Kind.board.stack_limit
  board_share = layout.spares_at(stack, :board) * Kind.pole.stack_limit
  if pole_share <= board_share { [:pole, :board] } else { [:board, :pole] }
}

fn find_unmoved(parts: [Part], start: [Part], wanted: Part) -> Size? {
  claim if result is some(index) { parts.get(index) == wanted and start.get(index) == wanted }

  for index, part in parts {
    if part == wanted and start[index] == wanted { return index }
  }

  none
}

// Why a mate can't get any nearer to their post.
pub type Holdup = cut_off | too_heavy(Collapse)

// Has each mate who isn't at their post take a step toward it, unless they're held up.
pub fn walk(edit site: Site) {
  claim site.layout == Layout { ..old site.layout, mates: site.layout.mates }
  claim if is_orderly(old site.layout) { is_orderly(site.layout) }
  claim every index, was in old site.layout.mates {
    if was.at == was.post { site.layout.mates[index] == was }
  }

  claim every index, was in old site.layout.mates {
    is_one_step_on(old site.layout, was, site.layout.mates[index])
  }

  for mate in Mate.all {
    if site.layout.posting(mate).is_at_post() { continue }
    site = after_step(site.layout, mate) catch _ { continue }
  }
}

pub fn holdup(layout: Layout, mate: Mate) -> Holdup? {
  claim if is_orderly(layout) and result is some(reason) { is_held_up(layout, mate, reason) }

  if layout.posting(mate).is_at_post() { return none }
  _ = after_step(layout, mate) catch reason { return reason }
  none
}

// The first mate who's held up, and why.
pub fn first_holdup(layout: Layout) -> (Mate, Holdup)? {
  claim if is_orderly(layout) and result is some((mate, reason)) {
    is_held_up(layout, mate, reason)
  }

  for mate in Mate.all {
    if holdup(layout, mate) is some(reason) { return (mate, reason) }
  }

  none
}

fn after_step(layout: Layout, mate: Mate) -> Site {
  proved require not layout.posting(mate).is_at_post()
  claim if is_orderly(layout) and fails Holdup(reason) { is_held_up(layout, mate, reason) }

  posting = layout.posting(mate)
  next = first_step(layout, posting.at, posting.post) else fail Holdup.cut_off
  var mates = layout.mates
  mates[Int(mate)].at = next
  Site.new(Layout { ..copy layout, mates }) catch collapse { fail Holdup.too_heavy(collapse) }
}

// The first step of a shortest way between two different spots. It searches back from the end.
pub fn first_step(layout: Layout, from: Spot, to: Spot) -> Spot? {
  claim if result is some(next) { is_step(layout, from, next) }
  claim if result is not none { not placement.is_cut_off(layout, from, to) }
  claim if result is none and from != to and placement.are_pieces_fitted(layout) {
    placement.is_cut_off(layout, from, to)
  }

  var seen: List<Spot> = [to], index = 0
  while index < seen.size {
    invariant are_all_connected(layout, seen, to)
    invariant every done in 0..index {
      every direction: Direction { leads_into(layout, seen[done], direction, seen) }
    }

    spot = seen[index]
    for direction in Direction.all {
      neighbor = layout.step_from(spot, direction) else continue
      proof placement.a_step_connects(layout, neighbor, spot, to)
      if neighbor == from { return spot }
      _ = seen.push_unique(neighbor)
    }

    index += 1
  }

  // Every step from a spot that was seen leads to another, so there's no way in.
  prove if placement.are_pieces_fitted(layout) { placement.is_sealed(layout, seen) }
  none
}

spec fn are_all_connected(layout: Layout, spots: [Spot], to: Spot) -> Bool {
  every spot in spots { not placement.is_cut_off(layout, spot, to) }
}

spec fn leads_into(layout: Layout, spot: Spot, direction: Direction, seen: [Spot]) -> Bool {
  if layout.step_from(spot, direction) is some(next) { seen.has(next) } else { true }
}

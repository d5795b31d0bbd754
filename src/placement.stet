// Where parts and people may be, in the terms and figures of README.md. Only claims use this.
//
// It judges the code, so it mustn't share the helpers of Layout, Span, Spot or Tower.
import ./layout { Kind, Layout, Part, Place, Span, yard }
import ./tower { Direction, Spot, Tower }

pub spec fn is_next(from: Spot, direction: Direction, to: Spot) -> Bool {
  match direction {
    :up => to.bay == from.bay and to.lift == from.lift + 1
    :down => to.bay == from.bay and to.lift == from.lift - 1
    :left => to.lift == from.lift and to.bay == from.bay - 1
    :right => to.lift == from.lift and to.bay == from.bay + 1
  }
}

pub spec fn are_joined(layout: Layout, a: Spot, b: Spot) -> Bool {
  any part in layout.parts {
    part.place is :fixed(span)
      and ((span.first == a and span.second == b) or (span.first == b and span.second == a))
  }
}

// One bay or one lift, along the ground or along a piece.
pub spec fn is_step(layout: Layout, from: Spot, to: Spot) -> Bool {
  (from.bay - to.bay).abs() + (from.lift - to.lift).abs() == 1
    and ((from.lift == 0 and to.lift == 0) or are_joined(layout, from, to))
}

// No step leads into this region from outside it.
pub spec fn is_sealed(layout: Layout, region: [Spot]) -> Bool {
  every inside in region {
    every spot: Spot {
      if is_step(layout, spot, inside) { region.has(spot) }
    }
  }
}

// No run of steps leads from one spot to the other.
pub spec fn is_cut_off(layout: Layout, from: Spot, to: Spot) -> Bool {
  opaque
  any region: List<Spot> {
    region.has(to) and not region.has(from) and is_sealed(layout, region)
  }
}

// A pole stands upright, and a board lies level above the ground.
pub spec fn fits(kind: Kind, span: Span) -> Bool {
  match kind {
    :pole => is_next(span.first, :up, span.second)
    :board => is_next(span.first, :right, span.second) and span.first.lift > 0
  }
}

pub spec fn is_filled(parts: [Part], span: Span) -> Bool {
  any part in parts { part.place == :fixed(span) }
}

pub spec fn have_same_pieces(before: [Part], after: [Part]) -> Bool {
  opaque
  every span: Span { is_filled(after, span) == is_filled(before, span) }
}

// Each fixed part fits its span, and has it to itself.
pub spec fn are_pieces_fitted(layout: Layout) -> Bool {
  every index, part in layout.parts {
    if part.place is :fixed(span) {
      fits(part.kind, span) and every other in 0..layout.parts.size {
        other == index or layout.parts[other].place != part.place
      }
    }
  }
}

pub spec fn is_in_open_air(tower: Tower, spot: Spot) -> Bool {
  tower.courses.get(spot.lift) is some(course) and spot.bay <= course.face
}

// Neither end is in the masonry, or above the clock's lift.
pub spec fn is_clear_of(tower: Tower, span: Span) -> Bool {
  is_in_open_air(tower, span.first) and is_in_open_air(tower, span.second)
}

pub spec fn are_pieces_clear_of(tower: Tower, parts: [Part]) -> Bool {
  every part in parts {
    if part.place is :fixed(span) { is_clear_of(tower, span) }
  }
}

pub spec fn is_platform(layout: Layout, spot: Spot) -> Bool {
  spot.lift == 0 or any part in layout.parts {
    part.kind == :board
      and part.place is :fixed(span)
      and (span.first == spot or span.second == spot)
  }
}

pub spec fn are_stacks_on_platforms(layout: Layout) -> Bool {
  every part in layout.parts {
    if part.place is :stacked(spot) { is_platform(layout, spot) }
  }
}

pub spec fn are_posts_on_platforms(layout: Layout) -> Bool {
  every mate in layout.mates { is_platform(layout, mate.post) }
}

pub spec fn spares_on(layout: Layout, spot: Spot, kind: Kind) -> Int {
  layout.parts.count(part => part.kind == kind and part.place == :stacked(spot))
}

pub spec fn room_for(kind: Kind) -> Int {
  match kind {
    :pole => 4
    :board => 2
  }
}

// The ground has room for any number.
pub spec fn are_stacks_within_room(layout: Layout) -> Bool {
  every spot: Spot {
    every kind: Kind {
      spot.lift == 0 or spares_on(layout, spot, kind) <= room_for(kind)
    }
  }
}

pub spec fn has_room(layout: Layout, spot: Spot, kind: Kind) -> Bool {
  spot.lift == 0 or (is_platform(layout, spot) and spares_on(layout, spot, kind) < room_for(kind))
}

// What holds of the parts and posts at every turn of a job.
pub spec fn is_orderly(layout: Layout) -> Bool {
  opaque
  are_pieces_fitted(layout)
    and are_stacks_on_platforms(layout)
    and are_posts_on_platforms(layout)
    and are_stacks_within_room(layout)
}

pub spec fn moved(layout: Layout, index: Int, place: Place) -> Layout {
  part = layout.parts.get(index) else return layout
  Layout { ..layout, parts: layout.parts.with_item_at(index, Part { kind: part.kind, place }) }
}

// One part has gone to this place, and nothing else has changed.
pub spec fn is_moved(before: Layout, after: Layout, index: Int, place: Place) -> Bool {
  before.parts.get(index) is some(part)
    and after == Layout { ..before, parts: after.parts }
    and after.parts == before.parts.with_item_at(index, Part { kind: part.kind, place })
}

pub proof fn passing_keeps_order(before: Layout, after: Layout, index: Int, stack: Spot) {
  require is_orderly(before), is_moved(before, after, index, :stacked(stack))
  require before.parts[index].place is :stacked(_),
    has_room(before, stack, before.parts[index].kind)
  claim is_orderly(after)
}

pub proof fn fixing_keeps_order(before: Layout, after: Layout, index: Int, span: Span) {
  require is_orderly(before), is_moved(before, after, index, :fixed(span))
  require before.parts[index].place is :stacked(_), fits(before.parts[index].kind, span)
  require every part in before.parts { part.place != :fixed(span) }
  claim is_orderly(after)
}

pub spec fn is_in_use(layout: Layout, spot: Spot) -> Bool {
  (any mate in layout.mates { mate.post == spot })
    or any part in layout.parts { part.place == :stacked(spot) }
}

// `without` has the part on the ground, and `after` has it on the stack.
pub proof fn removing_keeps_order(
  before: Layout,
  without: Layout,
  after: Layout,
  index: Int,
  span: Span,
  stack: Spot,
) {
  require is_orderly(before), is_moved(before, after, index, :stacked(stack))
  require is_moved(before, without, index, :stacked(yard)),
    before.parts[index].place == :fixed(span)
  require has_room(without, stack, before.parts[index].kind)
  require not is_in_use(before, span.first) or is_platform(without, span.first)
  require not is_in_use(before, span.second) or is_platform(without, span.second)
  claim is_orderly(after)
}

pub proof fn a_step_connects(layout: Layout, from: Spot, next: Spot, to: Spot) {
  require is_step(layout, next, from), not is_cut_off(layout, next, to)
  claim not is_cut_off(layout, from, to)
}

// Where parts and people may be, in the terms and figures of README.md. Only claims use this.
//
// It judges the code, so it mustn't share the helpers of Layout, Span, Spot or Tower.
import ./layout { Layout }
import ./tower { Direction, Spot }

pub spec fn is_next(from: Spot, direction: Direction, to: Spot) -> Bool {
  match direction {
    :up => to.bay == from.bay and to.lift == from.lift + 1
    :down => to.bay == from.bay and to.lift == from.lift - 1
    :left => to.lift == from.lift and to.bay == from.bay - 1
    :right => to.lift == from.lift and to.bay == from.bay + 1
  }
}

pub spec fn are_joined(layout: Layout, a: Spot, b: Spot) -> Bool {
  any part in layout.parts {
    part.place is :fixed(span)
      and ((span.first == a and span.second == b) or (span.first == b and span.second == a))
  }
}

// One bay or one lift, along the ground or along a piece.
pub spec fn is_step(layout: Layout, from: Spot, to: Spot) -> Bool {
  (from.bay - to.bay).abs() + (from.lift - to.lift).abs() == 1
    and ((from.lift == 0 and to.lift == 0) or are_joined(layout, from, to))
}

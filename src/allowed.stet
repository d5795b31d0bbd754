// When the scaffolder may do each thing, and what a refusal has to show. Only claims use this.
import ./crew { are_close, is_manned }
import ./layout { Layout, Part, Place, Span, yard }
import ./placement { is_orderly }
import ./site { Collapse }
import ./statics { can_stand, explains }
import ./tower { Spot }

pub spec fn moved(layout: Layout, index: Int, place: Place) -> Layout {
  part = layout.parts.get(index) else return layout
  Layout { ..layout, parts: layout.parts.with_item_at(index, Part { kind: part.kind, place }) }
}

// The stack is underfoot, or a mate within reach is at their post there.
pub spec fn is_at_hand(layout: Layout, stack: Spot) -> Bool {
  stack == layout.scaffolder or (is_manned(layout, stack) and are_close(stack, layout.scaffolder))
}

pub spec fn can_put_down(layout: Layout, index: Int, stack: Spot) -> Bool {
  after = moved(layout, index, :stacked(stack))
  is_at_hand(layout, stack) and is_orderly(after) and can_stand(after)
}

pub spec fn can_remove(layout: Layout, index: Int) -> Bool {
  any stack: Spot { can_put_down(layout, index, stack) }
}

// It's about the layout with the part on a stack at hand, or else out of the way on the ground.
pub spec fn explains_removal(collapse: Collapse, layout: Layout, index: Int) -> Bool {
  any stack: Spot {
    (stack == yard or is_at_hand(layout, stack))
      and explains(collapse, moved(layout, index, :stacked(stack)))
  }
}

// What falls with a part on the ground also falls with it on any other stack.
pub proof fn no_stack_helps(collapse: Collapse, layout: Layout, index: Int) {
  require 0 <= index < layout.parts.size, explains(collapse, moved(layout, index, :stacked(yard)))
  claim not can_remove(layout, index)

  prove every stack: Spot { not can_stand(moved(layout, index, :stacked(stack))) } by {
    still_too_heavy(layout, index, stack, collapse.spots)
    statics.what_is_too_heavy_falls(moved(layout, index, :stacked(stack)), collapse.spots)
  }
}

proof fn still_too_heavy(layout: Layout, index: Int, stack: Spot, spots: [Spot]) {
  require 0 <= index < layout.parts.size
  require statics.is_too_heavy(moved(layout, index, :stacked(yard)), spots)
  claim statics.is_too_heavy(moved(layout, index, :stacked(stack)), spots)

  (light, heavy) = (moved(layout, index, :stacked(yard)), moved(layout, index, :stacked(stack)))
  prove every spot: Spot {
    statics.is_built_on(light, spot) == statics.is_built_on(heavy, spot)
  }

  prove every spot in spots {
    statics.weight_at(light, spot) <= statics.weight_at(heavy, spot)
  }

  statics.stays_too_heavy(light, heavy, spots)
}

pub proof fn what_removal_needs(layout: Layout, index: Int, span: Span) {
  require layout.parts.get(index)?.place == Place.fixed(span)

  spec without = moved(layout, index, :stacked(yard))
  claim every stack: Spot {
    if can_put_down(layout, index, stack) {
      placement.has_room(without, stack, layout.parts[index].kind)
        and (not placement.is_in_use(layout, span.first)
          or placement.is_platform(without, span.first))
        and (not placement.is_in_use(layout, span.second)
          or placement.is_platform(without, span.second))
    }
  } by {
    order_needs(layout, without, moved(layout, index, :stacked(stack)), index, stack)
  }
}

proof fn order_needs(before: Layout, without: Layout, after: Layout, index: Int, stack: Spot) {
  require is_orderly(after), placement.is_moved(before, after, index, :stacked(stack))
  require placement.is_moved(before, without, index, :stacked(yard)),
    before.parts[index].place is :fixed(_)
  claim placement.has_room(without, stack, before.parts[index].kind)
  claim every spot: Spot {
    if placement.is_in_use(before, spot) { placement.is_platform(without, spot) }
  }

  prove every spot: Spot {
    placement.is_platform(without, spot) == placement.is_platform(after, spot)
  }

  prove after.parts[index].place == :stacked(stack)
  prove stack.lift == 0
    or placement.spares_on(after, stack, before.parts[index].kind)
      == placement.spares_on(without, stack, before.parts[index].kind) + 1
}

// When the scaffolder may do each thing, and what a refusal has to show. Only claims use this.
import ./crew_rules { are_close, is_kept_by, is_manned }
import ./layout { Layout, Mate, Part, Place, Span, yard }
import ./placement { fits, is_filled, is_in_open_air, is_next, is_orderly, is_step, moved }
import ./scaffolder { HeavyPart }
import ./site { Collapse }
import ./statics { can_stand, explains }
import ./tower { Direction, Spot, Tower }

// The stack is underfoot, or a mate within reach is at their post there.
pub spec fn is_at_hand(layout: Layout, stack: Spot) -> Bool {
  stack == layout.scaffolder or (is_manned(layout, stack) and are_close(stack, layout.scaffolder))
}

// The scaffolder fixes or removes a part at their own spot, and its stack is within reach.
pub spec fn is_handled(layout: Layout, before: Place, after: Place) -> Bool {
  match (before, after) {
    (:stacked(stack), :fixed(span)) | (:fixed(span), :stacked(stack)) => (span.first
          == layout.scaffolder
        or span.second == layout.scaffolder)
      and (stack == layout.scaffolder
        or (is_manned(layout, stack) and are_close(stack, layout.scaffolder)))
    else => false
  }
}

pub spec fn can_put_down(layout: Layout, index: Int, stack: Spot) -> Bool {
  after = moved(layout, index, :stacked(stack))
  is_at_hand(layout, stack) and is_orderly(after) and can_stand(after)
}

pub spec fn can_remove(layout: Layout, index: Int) -> Bool {
  any stack: Spot { can_put_down(layout, index, stack) }
}

// It's about the layout with the part out of the way on the ground, so the piece is really needed.
pub spec fn explains_removal(collapse: Collapse, layout: Layout, index: Int) -> Bool {
  explains(collapse, moved(layout, index, :stacked(yard)))
}

// All would stand without the part. The stack that's named is at hand and has room for it, and the
// collapse is the one that the part would bring there.
pub spec fn explains_stacking(heavy: HeavyPart, layout: Layout, index: Int) -> Bool {
  layout.parts.get(index)?.kind == heavy.kind
    and can_stand(moved(layout, index, :stacked(yard)))
    and any stack: Spot {
      after = moved(layout, index, :stacked(stack))
      is_at_hand(layout, stack)
        and is_kept_by(layout, stack, heavy.keeper)
        and is_orderly(after)
        and explains(heavy.collapse, after)
    }
}

// The same, of the piece in that direction.
pub spec fn explains_heavy_part(heavy: HeavyPart, layout: Layout, direction: Direction) -> Bool {
  opaque
  any index, part in layout.parts {
    part.place is :fixed(span)
      and leads(span, layout.scaffolder, direction)
      and explains_stacking(heavy, layout, index)
  }
}

// The part at this index is a spare at hand, of the kind that the span needs.
pub spec fn is_spare_for(layout: Layout, index: Int, span: Span) -> Bool {
  layout.parts.get(index) is some(part)
    and fits(part.kind, span)
    and part.place is :stacked(stack)
    and is_at_hand(layout, stack)
}

pub spec fn can_fix_with(layout: Layout, index: Int, span: Span) -> Bool {
  is_spare_for(layout, index, span) and can_stand(moved(layout, index, :fixed(span)))
}

pub spec fn can_fix(layout: Layout, span: Span) -> Bool {
  any index in 0..layout.parts.size { can_fix_with(layout, index, span) }
}

pub spec fn explains_fixing(collapse: Collapse, layout: Layout, span: Span) -> Bool {
  any index in 0..layout.parts.size {
    is_spare_for(layout, index, span) and explains(collapse, moved(layout, index, :fixed(span)))
  }
}

// The span leads from this spot in this direction.
pub spec fn leads(span: Span, from: Spot, direction: Direction) -> Bool {
  match direction {
    :up | :right => span.first == from and is_next(from, direction, span.second)
    :down | :left => span.second == from and is_next(from, direction, span.first)
  }
}

// The piece in that direction has gone in or come out, and no other has.
pub spec fn is_toggled(before: Layout, after: [Part], direction: Direction) -> Bool {
  opaque
  every span: Span {
    (is_filled(after, span) != is_filled(before.parts, span))
      == leads(span, before.scaffolder, direction)
  }
}

pub spec fn can_fix_or_remove(layout: Layout, tower: Tower, direction: Direction) -> Bool {
  opaque
  any span: Span {
    leads(span, layout.scaffolder, direction)
      and if layout.parts.find_where(part => part.place == :fixed(span)) is some(index) {
        can_remove(layout, index)
      } else {
        placement.is_clear_of(tower, span) and can_fix(layout, span)
      }
  }
}

pub spec fn explains_fix_or_remove(
  collapse: Collapse,
  layout: Layout,
  direction: Direction,
) -> Bool {
  opaque
  any span: Span {
    leads(span, layout.scaffolder, direction)
      and if layout.parts.find_where(part => part.place == :fixed(span)) is some(index) {
        explains_removal(collapse, layout, index)
      } else {
        explains_fixing(collapse, layout, span)
      }
  }
}

pub spec fn can_move(layout: Layout, tower: Tower, direction: Direction) -> Bool {
  opaque
  any to: Spot {
    is_next(layout.scaffolder, direction, to)
      and is_step(layout, layout.scaffolder, to)
      and is_in_open_air(tower, to)
      and can_stand(Layout { ..layout, scaffolder: to })
  }
}

pub spec fn explains_move(collapse: Collapse, layout: Layout, direction: Direction) -> Bool {
  opaque
  any to: Spot {
    is_next(layout.scaffolder, direction, to)
      and explains(collapse, Layout { ..layout, scaffolder: to })
  }
}

// The layout with the tie at the scaffolder's spot taken out, or put in if there's none.
pub spec fn retied(layout: Layout) -> Layout {
  here = layout.scaffolder
  if layout.ties.has(here) {
    Layout { ..layout, ties: layout.ties.filter(spot => spot != here) }
  } else if layout.ties.size < 3 {
    Layout { ..layout, ties: layout.ties + [here] }
  } else {
    layout
  }
}

pub spec fn can_tie_or_untie(layout: Layout, tower: Tower) -> Bool {
  opaque
  here = layout.scaffolder
  is_sound =
    tower.courses.get(here.lift) is some(course) and course.is_sound and course.face == here.bay
  can_tie = is_sound and statics.is_built_on(layout, here) and layout.ties.size < 3
  (layout.ties.has(here) or can_tie) and can_stand(retied(layout))
}

pub spec fn can_call(layout: Layout, mate: Mate) -> Bool {
  opaque
  placement.is_platform(layout, layout.scaffolder)
    and not placement.is_cut_off(layout, layout.mates[Int(mate)].at, layout.scaffolder)
}

// What falls with a part on the ground also falls with it on any other stack.
pub proof fn no_stack_helps(collapse: Collapse, layout: Layout, index: Int) {
  require 0 <= index < layout.parts.size, explains(collapse, moved(layout, index, :stacked(yard)))
  claim not can_remove(layout, index)

  prove every stack: Spot { not can_stand(moved(layout, index, :stacked(stack))) } by {
    still_too_heavy(layout, index, stack, collapse.spots)
    statics.what_is_too_heavy_falls(moved(layout, index, :stacked(stack)), collapse.spots)
  }
}

proof fn still_too_heavy(layout: Layout, index: Int, stack: Spot, spots: [Spot]) {
  require 0 <= index < layout.parts.size
  require statics.is_too_heavy(moved(layout, index, :stacked(yard)), spots)
  claim statics.is_too_heavy(moved(layout, index, :stacked(stack)), spots)

  (light, heavy) = (moved(layout, index, :stacked(yard)), moved(layout, index, :stacked(stack)))
  statics.stays_too_heavy(light, heavy, spots)
}

// `remove` asks nothing of a stack, or of the part's ends, that the rule doesn't ask too.
pub proof fn what_removal_needs(layout: Layout, index: Int, span: Span) {
  require layout.parts.get(index)?.place == Place.fixed(span)

  spec without = moved(layout, index, :stacked(yard))
  claim every stack: Spot {
    if can_put_down(layout, index, stack) {
      placement.has_room(without, stack, layout.parts[index].kind)
        and (not placement.is_in_use(layout, span.first)
          or placement.is_platform(without, span.first))
        and (not placement.is_in_use(layout, span.second)
          or placement.is_platform(without, span.second))
    }
  }
}

// If one spare can't be fixed, nor can another from the same stack.
pub proof fn no_twin_helps(collapse: Collapse, layout: Layout, index: Int, span: Span) {
  require 0 <= index < layout.parts.size, layout.parts[index].place is :stacked(_)
  require explains(collapse, moved(layout, index, :fixed(span)))
  claim every twin, part in layout.parts {
    if part == layout.parts[index] { not can_stand(moved(layout, twin, :fixed(span))) }
  } by {
    twin_is_too_heavy(layout, index, twin, span, collapse.spots)
    statics.what_is_too_heavy_falls(moved(layout, twin, :fixed(span)), collapse.spots)
  }
}

proof fn twin_is_too_heavy(layout: Layout, index: Int, twin: Int, span: Span, spots: [Spot]) {
  require 0 <= index < layout.parts.size, 0 <= twin < layout.parts.size
  require layout.parts[twin] == layout.parts[index], layout.parts[index].place is :stacked(_)
  require statics.is_too_heavy(moved(layout, index, :fixed(span)), spots)
  claim statics.is_too_heavy(moved(layout, twin, :fixed(span)), spots)

  (one, other) = (moved(layout, index, :fixed(span)), moved(layout, twin, :fixed(span)))
  statics.stays_too_heavy(one, other, spots)
}

pub proof fn stays_toggled(before: Layout, middle: [Part], after: [Part]) {
  require placement.have_same_pieces(middle, after)
  claim every direction: Direction {
    is_toggled(before, middle, direction) == is_toggled(before, after, direction)
  }
}

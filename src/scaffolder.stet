// What the player does to the site. Each function returns the site as it is afterward.
import ./allowed
import ./layout { Kind, Layout, Mate, Part, Place, Span, are_same_parts, tie_count, yard }
import ./placement { are_pieces_clear_of, is_moved, is_orderly }
import ./reach
import ./site { Collapse, Site }
import ./statics
import ./tower { Direction, Spot, Tower }
import ./way

pub type Refusal =
  | no_way(Direction)
  | no_space
  | no_spare(Kind)
  | no_taker(Kind)
  | platform_in_use(Spot)
  | nothing_to_tie
  | unsound
  | no_ties_left
  | not_a_platform
  | cut_off(Mate)
  | not_at_clock
  | already_mended
  | collapse(Collapse)
  | too_heavy_to_stack(HeavyPart)

// A piece that holds nothing up, but would overload something on every stack with room for it. The
// collapse is for the first of those stacks, which is the scaffolder's own if it has no keeper.
pub data HeavyPart { kind: Kind, keeper: Mate?, collapse: Collapse }

// No tie and no person moves, and a part moves only if the scaffolder handles it.
spec fn only_handles_parts(before: Layout, after: Layout) -> Bool {
  after == Layout { ..before, parts: after.parts }
    and are_same_parts(before.parts, after.parts)
    and every index, part in after.parts {
      part == before.parts[index]
        or allowed.is_handled(before, before.parts[index].place, part.place)
    }
}

pub fn move(layout: Layout, tower: Tower, direction: Direction) -> Site {
  claim if succeeds {
    result.layout == Layout { ..layout, scaffolder: result.layout.scaffolder }
      and placement.is_next(layout.scaffolder, direction, result.layout.scaffolder)
      and placement.is_step(layout, layout.scaffolder, result.layout.scaffolder)
  }

  claim if succeeds and is_orderly(layout) { is_orderly(result.layout) }
  claim if is_orderly(layout) { succeeds == allowed.can_move(layout, tower, direction) }
  claim if fails Refusal.collapse(why) { allowed.explains_move(why, layout, direction) }

  next = layout.step_from(layout.scaffolder, direction) else fail Refusal.no_way(direction)
  if not tower.is_open(next) { fail Refusal.no_way(direction) }
  stand(Layout { ..layout, scaffolder: next })
}

// Removes the piece in that direction, or fixes one if there's none.
pub fn fix_or_remove(layout: Layout, tower: Tower, direction: Direction) -> Site {
  claim if succeeds { only_handles_parts(layout, result.layout) }
  claim if succeeds and is_orderly(layout) { is_orderly(result.layout) }
  claim if succeeds and are_pieces_clear_of(tower, layout.parts) {
    are_pieces_clear_of(tower, result.layout.parts)
  }

  claim if is_orderly(layout) {
    succeeds == allowed.can_fix_or_remove(layout, tower, direction)
  }

  claim if is_orderly(layout) and succeeds {
    allowed.is_toggled(layout, result.layout.parts, direction)
  }

  claim if fails Refusal.collapse(why) { allowed.explains_fix_or_remove(why, layout, direction) }
  claim if is_orderly(layout) and fails Refusal.too_heavy_to_stack(heavy) {
    allowed.explains_heavy_part(heavy, layout, direction)
  }

  span = Span.between(layout.scaffolder, direction) else fail Refusal.no_space
  prove allowed.leads(span, layout.scaffolder, direction)
  prove every other: Span {
    if allowed.leads(other, layout.scaffolder, direction) { other == span }
  }

  if layout.parts.find_where(part => part.place == :fixed(span)) is some(index) {
    return remove(layout, index, span)
  }

  is_open = tower.is_open(span.first) and tower.is_open(span.second)
  if not is_open or span.second.is_on_ground() { fail Refusal.no_space }
  fix(layout, span)
}

// The part comes from the stack underfoot, or else from a mate within reach.
fn fix(layout: Layout, span: Span) -> Site {
  proved require span.touches(layout.scaffolder)
  proved require placement.fits(span.kind(), span) and not layout.has_piece(span)
  claim if succeeds {
    any index in 0..layout.parts.size { is_moved(layout, result.layout, index, :fixed(span)) }
  }

  claim if succeeds { only_handles_parts(layout, result.layout) }
  claim if succeeds and is_orderly(layout) { is_orderly(result.layout) }
  claim succeeds == allowed.can_fix(layout, span)
  claim if fails Refusal.collapse(why) { allowed.explains_fixing(why, layout, span) }

  kind = span.kind()
  var collapse: Collapse? = none
  stacks = reach.stacks_at_hand(layout)
  for tried, stack in stacks {
    invariant every each in 0..tried {
      every index, part in layout.parts {
        if part.place == :stacked(stacks[each]) { not allowed.can_fix_with(layout, index, span) }
      }
    }

    index = layout.parts.find(Part { kind, place: :stacked(stack) }) else continue
    fixed = layout.with_part_at(index, :fixed(span))

    // The span was empty, and fixing a spare takes no platform away.
    prove if is_orderly(layout) { is_orderly(fixed) } by {
      placement.fixing_keeps_order(layout, fixed, index, span)
    }

    return Site.new(fixed) catch e {
      proof allowed.no_twin_helps(e, layout, index, span)
      collapse = e
      continue
    }
  }

  fail if collapse is some(reason) { Refusal.collapse(reason) } else { Refusal.no_spare(kind) }
}

// The part goes to a mate within reach, or else onto the stack underfoot.
fn remove(layout: Layout, index: Size, span: Span) -> Site {
  proved require span.touches(layout.scaffolder)
  proved require layout.parts.get(index)?.place == Place.fixed(span)
  claim if succeeds {
    result.layout.parts.get(index)?.place is some(:stacked(stack))
      and is_moved(layout, result.layout, index, :stacked(stack))
  }

  claim if succeeds { only_handles_parts(layout, result.layout) }
  claim if succeeds and is_orderly(layout) { is_orderly(result.layout) }
  claim if is_orderly(layout) { succeeds == allowed.can_remove(layout, index) }
  claim if fails Refusal.collapse(why) { allowed.explains_removal(why, layout, index) }
  claim if is_orderly(layout) and fails Refusal.too_heavy_to_stack(heavy) {
    allowed.explains_stacking(heavy, layout, index)
  }

  // First see what would be left, with the part's own weight out of the way.
  without = layout.with_part_at(index, :stacked(yard))
  _ = Site.new(without) catch why {
    proof allowed.no_stack_helps(why, layout, index)
    fail Refusal.collapse(why)
  }

  proof allowed.what_removal_needs(layout, index, span)
  prove if is_orderly(layout) { placement.are_pieces_fitted(without) }
  for end in [span.first, span.second] {
    if layout.needs_platform(end) and not without.is_platform(end) {
      fail Refusal.platform_in_use(end)
    }
  }

  kind = span.kind()
  var first_tried: HeavyPart? = none
  stacks = reach.posts_near(layout, layout.scaffolder) + [layout.scaffolder]
  for tried, stack in stacks {
    invariant if is_orderly(layout) {
      every each in 0..tried { not allowed.can_put_down(layout, index, stacks[each]) }
    }

    invariant if is_orderly(layout) and first_tried is some(heavy) {
      allowed.explains_stacking(heavy, layout, index)
    }

    if not reach.has_room(without, stack, kind) { continue }
    removed = layout.with_part_at(index, :stacked(stack))
    prove if is_orderly(layout) { is_orderly(removed) } by {
      placement.removing_keeps_order(layout, without, removed, index, span, stack)
    }

    return Site.new(removed) catch collapse {
      if first_tried is none {
        first_tried = HeavyPart { kind, keeper: reach.keeper_of(layout, stack), collapse }
      }

      continue
    }
  }

  if first_tried is some(heavy) { fail Refusal.too_heavy_to_stack(heavy) }
  fail Refusal.no_taker(kind)
}

pub fn tie_or_untie(take layout: Layout, tower: Tower) -> Site {
  claim if succeeds { result.layout.parts == old layout.parts }
  claim if succeeds and (old layout.ties).all_distinct(tie => tie) {
    result.layout.ties.all_distinct(tie => tie)
  }

  claim if succeeds and is_orderly(old layout) { is_orderly(result.layout) }
  claim succeeds == allowed.can_tie_or_untie(old layout, tower)
  claim if succeeds { result.layout == allowed.retied(old layout) }
  claim if fails Refusal.collapse(why) { statics.explains(why, allowed.retied(old layout)) }

  here = layout.scaffolder
  if layout.ties.has(here) {
    return stand(Layout { ..layout, ties: layout.ties.filter(spot => spot != here) })
  }

  if not tower.is_sound_beside(here) { fail Refusal.unsound }
  if not layout.has_piece_at(here) { fail Refusal.nothing_to_tie }
  if layout.ties.size >= tie_count { fail Refusal.no_ties_left }
  stand(Layout { ..layout, ties: layout.ties + [here] })
}

// Makes the scaffolder's spot this mate's post.
pub fn call(layout: Layout, mate: Mate) -> Site {
  claim if succeeds {
    result.layout == Layout { ..layout, mates: result.layout.mates }
  }

  claim if succeeds and is_orderly(layout) { is_orderly(result.layout) }
  claim if is_orderly(layout) and statics.can_stand(layout) {
    succeeds == allowed.can_call(layout, mate)
  }

  claim if statics.can_stand(layout) { never fails Refusal.collapse(_) }

  (here, there) = (layout.scaffolder, layout.posting(mate).at)
  if not layout.is_platform(here) { fail Refusal.not_a_platform }
  if there != here and way.first_step(layout, there, here) is none { fail Refusal.cut_off(mate) }

  var mates = layout.mates
  mates[Int(mate)].post = here
  proof statics.posts_weigh_nothing(layout, Layout { ..layout, mates })
  stand(Layout { ..layout, mates })
}

fn stand(take layout: Layout) -> Site {
  Site.new(layout) catch collapse { fail Refusal.collapse(collapse) }
}

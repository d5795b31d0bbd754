// How the mates pass spares to each other, and when weight stops them.
import ./crew_rules { explains_pass, is_manned, is_passed, is_stopped }
import ./layout { Kind, Layout, Mate, Part, are_same_parts }
import ./placement { is_orderly }
import ./reach { has_room, keeper_of, posts_near }
import ./site { Collapse, Site }
import ./tower { Spot }

// Which way the mates pass spares. `sign` is that of the change in lift.
pub table Passing | sign: Int | next: Passing {
  upward          | 1         | :held
  held            | 0         | :downward
  downward        | -1        | :upward
}

// Has each mate at a post pass one spare along. `start` is how the parts lay when the turn began,
// since one that has moved in this turn goes no farther.
pub fn pass_spares(edit site: Site, start: [Part], passing: Passing) {
  proved require start.size == site.layout.parts.size
  spec before = old site.layout
  claim site.layout == Layout { ..before, parts: site.layout.parts }
  claim are_same_parts(before.parts, site.layout.parts)
  claim if is_orderly(before) { is_orderly(site.layout) }
  claim placement.have_same_pieces(before.parts, site.layout.parts)
  claim every index, part in site.layout.parts {
    part == before.parts[index]
      or (before.parts[index] == start[index]
        and is_passed(before, start[index].place, part.place, passing))
  }

  // The head of the chain goes first, to make room for those behind.
  for giver in site.layout.mates.sorted_by(mate => -passing.sign * mate.at.lift) {
    if not giver.is_at_post() { continue }
    after = after_pass(site.layout, start, giver.at, passing) catch _ { continue }
    site = after else continue
  }
}

// A pass that only its weight prevents.
pub data HeavyPass { kind: Kind, taker: Mate, collapse: Collapse }

// A spare goes to the farthest mate within reach who can take it without overloading anything. If
// there are passes to try and they're all too heavy, it fails with the first.
fn after_pass(layout: Layout, start: [Part], from: Spot, passing: Passing) -> Site? {
  claim if succeeds and result is some(after) {
    after.layout == Layout { ..layout, parts: after.layout.parts }
      and are_same_parts(layout.parts, after.layout.parts)
  }

  claim if is_orderly(layout) and succeeds and result is some(after) { is_orderly(after.layout) }
  claim if is_manned(layout, from) and succeeds and result is some(after) {
    every index, part in after.layout.parts {
      part == layout.parts[index]
        or (start.get(index) == layout.parts[index]
          and is_passed(layout, layout.parts[index].place, part.place, passing))
    }
  }

  claim if is_orderly(layout) and is_manned(layout, from) and fails HeavyPass(pass) {
    explains_pass(pass, layout, from, passing)
  }

  var first_tried: HeavyPass? = none
  for to in reverse posts_near(layout, from) {
    if (to.lift - from.lift) * passing.sign <= 0 { continue }

    for kind in scarcest_first(layout, to) {
      if not has_room(layout, to, kind) { continue }
      index = find_unmoved(layout.parts, start, Part { kind, place: :stacked(from) }) else continue
      passed = layout.with_part_at(index, :stacked(to))
      prove if is_orderly(layout) { is_orderly(passed) } by {
        placement.passing_keeps_order(layout, passed, index, to)
      }

      return Site.new(passed) catch collapse {
        taker = keeper_of(layout, to) else panic("a mate is at each of these posts")
        if first_tried is none { first_tried = HeavyPass { kind, taker, collapse } }
        continue
      }
    }
  }

  if first_tried is some(pass) { fail pass }
  none
}

// The first mate who's stopped by weight, and the pass that they'd try first.
pub fn first_stopped(layout: Layout, passing: Passing) -> (Mate, HeavyPass)? {
  claim if is_orderly(layout) and result is some((mate, pass)) {
    is_stopped(layout, passing, mate, pass)
  }

  for mate in Mate.all {
    posting = layout.posting(mate)
    if not posting.is_at_post() { continue }
    _ = after_pass(layout, layout.parts, posting.at, passing) catch pass { return (mate, pass) }
  }

  none
}

fn scarcest_first(layout: Layout, stack: Spot) -> [Kind; 2] {
  pole_share = layout.spares_at(stack, :pole) * Kind.board.stack_limit
  board_share = layout.spares_at(stack, :board) * Kind.pole.stack_limit
  if pole_share <= board_share { [:pole, :board] } else { [:board, :pole] }
}

fn find_unmoved(parts: [Part], start: [Part], wanted: Part) -> Size? {
  claim if result is some(index) { parts.get(index) == wanted and start.get(index) == wanted }

  for index, part in parts {
    if part == wanted and start[index] == wanted { return index }
  }

  none
}

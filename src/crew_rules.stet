// What the mates may do, and what a reason for their stopping has to show. Only claims use this.
//
// It judges the mates' code, so it mustn't share that code's constants or helpers.
import ./layout { Layout, Mate, Place, Posting }
import ./passing { HeavyPass, Passing }
import ./placement { is_step, moved }
import ./statics
import ./tower { Spot }
import ./walking { Holdup }

// Reach

pub spec fn are_close(a: Spot, b: Spot) -> Bool {
  -3 <= a.lift - b.lift <= 3 and -2 <= a.bay - b.bay <= 2
}

pub spec fn is_manned(layout: Layout, spot: Spot) -> Bool {
  any mate in layout.mates { mate.at == spot and mate.post == spot }
}

// The keeper is the lowest-numbered mate who's at their post at this stack, or none if nobody is.
pub spec fn is_kept_by(layout: Layout, stack: Spot, keeper: Mate?) -> Bool {
  every index, mate in layout.mates {
    is_there = mate.at == stack and mate.post == stack
    if keeper is some(first) {
      index > Int(first) or is_there == (index == Int(first))
    } else {
      not is_there
    }
  }
}

// Passing

// A spare goes from one mate at a post to another within reach, in the direction that was called.
pub spec fn is_passed(layout: Layout, before: Place, after: Place, passing: Passing) -> Bool {
  before is :stacked(from)
    and after is :stacked(to)
    and is_manned(layout, from)
    and is_manned(layout, to)
    and are_close(from, to)
    and match passing {
      :upward => to.lift > from.lift
      :held => false
      :downward => to.lift < from.lift
    }
}

// A mate was at this stack when the turn began, and is at their post there when it ends. So one who
// only gets there during the turn doesn't count, and nor does one who's called away.
pub spec fn is_attended(before: Layout, after: Layout, place: Place) -> Bool {
  place is :stacked(stack) and any index, mate in after.mates {
    before.mates[index].at == stack and mate.at == stack and mate.post == stack
  }
}

// The rules would let a spare of that kind go from this stack to the one that the taker keeps, and
// the collapse is the one that it would bring there.
pub spec fn explains_pass(pass: HeavyPass, layout: Layout, from: Spot, passing: Passing) -> Bool {
  to = layout.mates[Int(pass.taker)].at
  is_kept_by(layout, to, pass.taker)
    and is_passed(layout, :stacked(from), :stacked(to), passing)
    and placement.has_room(layout, to, pass.kind)
    and any index, part in layout.parts {
      part.kind == pass.kind
        and part.place == :stacked(from)
        and statics.explains(pass.collapse, moved(layout, index, :stacked(to)))
    }
}

pub spec fn is_stopped(layout: Layout, passing: Passing, giver: Mate, pass: HeavyPass) -> Bool {
  Posting { at, post } = layout.mates[Int(giver)]
  at == post and explains_pass(pass, layout, at, passing)
}

// Walking

pub spec fn is_one_step_on(layout: Layout, before: Posting, after: Posting) -> Bool {
  after.post == before.post and (after.at == before.at or is_step(layout, before.at, after.at))
}

// The mate has no way to their post, or else there's a step of theirs that the collapse explains.
pub spec fn is_held_up(layout: Layout, mate: Mate, reason: Holdup) -> Bool {
  Posting { at, post } = layout.mates[Int(mate)]
  match reason {
    :cut_off => placement.is_cut_off(layout, at, post)
    :too_heavy(collapse) => any next: Spot {
      is_step(layout, at, next) and statics.explains(collapse, with_mate_at(layout, mate, next))
    }
  }
}

spec fn with_mate_at(layout: Layout, mate: Mate, spot: Spot) -> Layout {
  var mates = layout.mates
  mates[Int(mate)].at = spot
  Layout { ..layout, mates }
}

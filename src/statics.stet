// What it means for a layout to stand, in the terms and figures of README.md. Only claims use this.
//
// It judges site.stet, so it mustn't share that module's constants or helpers, or those of Layout.
import ./layout { Layout, Place, Span }
import ./site { Member }
import ./tower { Spot }

// A spare weighs 2 where it's stacked, and a fixed part 1 at each end.
pub spec fn share_at(place: Place, spot: Spot) -> Int {
  match place {
    :stacked(stack) => 2 * Int(stack == spot)
    :fixed(span) => Int(span.first == spot) + Int(span.second == spot)
  }
}

pub spec fn weight_at(layout: Layout, spot: Spot) -> Int {
  people = Int(layout.scaffolder == spot) + layout.mates.count(mate => mate.at == spot)
  5 * people + layout.parts.sum(part => share_at(part.place, spot))
}

pub spec fn is_built_on(layout: Layout, spot: Spot) -> Bool {
  any part in layout.parts {
    part.place is :fixed(span) and (span.first == spot or span.second == spot)
  }
}

// All that can carry load: each fixed part, and then each tie that has a fixed part to hold.
pub spec fn bearers(layout: Layout) -> [Member] {
  spans = layout.parts.filter_map(part => if part.place is :fixed(span) { span } else { none })
  ties = layout.ties.filter(spot => is_built_on(layout, spot))
  spans.map(span => Member.piece(span)) + ties.map(spot => Member.tie(spot))
}

pub spec fn is_upright(span: Span) -> Bool { span.first.lift != span.second.lift }

// A load runs forward if it goes down a pole, left along a board, or into the wall.
pub spec fn forward_limit(member: Member) -> Int {
  match member {
    :piece(span) => if is_upright(span) { 40 } else { 24 }
    :tie(_) => 30
  }
}

pub spec fn backward_limit(member: Member) -> Int {
  match member {
    :piece(span) => if is_upright(span) { 18 } else { 24 }
    :tie(_) => 0
  }
}

// What a member takes away from a spot, less what it brings. A load that runs backward is negative.
pub spec fn taken_from(member: Member, load: Int, spot: Spot) -> Int {
  match member {
    :piece(span) =>
      (if span.second == spot { load } else { 0 }) - (if span.first == spot { load } else { 0 })
    :tie(tied) => if tied == spot { load } else { 0 }
  }
}

pub spec fn outflow(members: [Member], loads: [Int], spot: Spot) -> Int {
  range_list(0, members.size).sum(index => {
    if members.get(index) is some(member) {
      taken_from(member, loads.get(index) else 0, spot)
    } else {
      0
    }
  })
}

// There's a load for each bearer, within its limits. Each spot above the ground passes on its own
// weight and all that comes to it, so every unit ends in the ground or the wall.
pub spec fn is_traced(layout: Layout, loads: [Int]) -> Bool {
  opaque
  members = bearers(layout)
  loads.size == members.size
    and (every index, member in members {
      -backward_limit(member) <= loads[index] <= forward_limit(member)
    })
    and every spot: Spot {
      if spot.lift > 0 { outflow(members, loads, spot) == weight_at(layout, spot) }
    }
}

// Whatever the figures are, nobody stands on thin air or hangs from a bare tie.
pub proof fn nobody_is_in_midair(layout: Layout, loads: [Int], spot: Spot) {
  require is_traced(layout, loads), spot.lift > 0
  require layout.scaffolder == spot or any mate in layout.mates { mate.at == spot }
  claim is_built_on(layout, spot)

  prove weight_at(layout, spot) > 0

  if not is_built_on(layout, spot) {
    prove every member in bearers(layout) {
      every load: Int { taken_from(member, load, spot) == 0 }
    }

    prove outflow(bearers(layout), loads, spot) == 0
  }
}

// What it means for a layout to stand, in the terms and figures of README.md. Only claims use this.
//
// It judges site.stet, so it mustn't share that module's constants or helpers, or those of Layout.
import ./layout { Layout, Part, Place, Span }
import ./site { Collapse, Member, Strain }
import ./tower { Spot }

// A spare weighs 2 where it's stacked, and a fixed part 1 at each end.
pub spec fn share_at(place: Place, spot: Spot) -> Int {
  match place {
    :stacked(stack) => 2 * Int(stack == spot)
    :fixed(span) => Int(span.first == spot) + Int(span.second == spot)
  }
}

pub spec fn weight_at(layout: Layout, spot: Spot) -> Int {
  people = Int(layout.scaffolder == spot) + layout.mates.count(mate => mate.at == spot)
  5 * people + layout.parts.sum(part => share_at(part.place, spot))
}

pub spec fn is_built_on(layout: Layout, spot: Spot) -> Bool {
  any part in layout.parts {
    part.place is :fixed(span) and (span.first == spot or span.second == spot)
  }
}

// All that can carry load: each fixed part, and then each tie that has a fixed part to hold.
pub spec fn bearers(layout: Layout) -> [Member] { fixed_parts(layout.parts) + working_ties(layout) }

spec fn fixed_parts(parts: [Part]) -> [Member] {
  spans = parts.filter_map(part => if part.place is :fixed(span) { span } else { none })
  spans.map(span => Member.piece(span))
}

spec fn working_ties(layout: Layout) -> [Member] {
  layout.ties.filter(spot => is_built_on(layout, spot)).map(spot => Member.tie(spot))
}

pub spec fn is_upright(span: Span) -> Bool { span.first.lift != span.second.lift }

// A load runs forward if it goes down a pole, left along a board, or into the wall.
pub spec fn forward_limit(member: Member) -> Int {
  match member {
    :piece(span) => if is_upright(span) { 40 } else { 24 }
    :tie(_) => 30
  }
}

pub spec fn backward_limit(member: Member) -> Int {
  match member {
    :piece(span) => if is_upright(span) { 18 } else { 24 }
    :tie(_) => 0
  }
}

// What a member takes away from a spot, less what it brings. A load that runs backward is negative.
pub spec fn taken_from(member: Member, load: Int, spot: Spot) -> Int {
  match member {
    :piece(span) =>
      (if span.second == spot { load } else { 0 }) - (if span.first == spot { load } else { 0 })
    :tie(tied) => if tied == spot { load } else { 0 }
  }
}

spec fn taken_by(members: [Member], loads: [Int], index: Int, spot: Spot) -> Int {
  member = members.get(index) else return 0
  taken_from(member, loads.get(index) else 0, spot)
}

pub spec fn outflow(members: [Member], loads: [Int], spot: Spot) -> Int {
  range_list(0, members.size).sum(index => taken_by(members, loads, index, spot))
}

// There's a load for each bearer, within its limits. Each spot above the ground passes on its own
// weight and all that comes to it, so every unit ends in the ground or the wall.
pub spec fn is_traced(layout: Layout, loads: [Int]) -> Bool {
  opaque
  members = bearers(layout)
  loads.size == members.size
    and (every index, member in members {
      -backward_limit(member) <= loads[index] <= forward_limit(member)
    })
    and every spot: Spot {
      if spot.lift > 0 { outflow(members, loads, spot) == weight_at(layout, spot) }
    }
}

// There's a strain for each bearer, with that bearer's load, and its limit for the way the load
// runs.
pub spec fn are_strains_of(strains: [Strain], layout: Layout, loads: [Int]) -> Bool {
  members = bearers(layout)
  strains.size == members.size and loads.size == members.size and every index, strain in strains {
    (member, load) = (members[index], loads[index])
    strain.member == member
      and strain.load == load.abs()
      and strain.limit == (if load < 0 { backward_limit(member) } else { forward_limit(member) })
      and strain.is_hanging == (load < 0 and member is :piece(span) and is_upright(span))
  }
}

// One way to share out the weight, with a load for each bearer.
pub spec data Sharing { loads: List<Int> }

pub spec fn can_stand(layout: Layout) -> Bool {
  any sharing: Sharing { is_traced(layout, sharing.loads) }
}

// The most that a member can take away from these spots, which is 0 unless it leads out of them.
pub spec fn limit_out_of(member: Member, spots: [Spot]) -> Int {
  match member {
    :piece(span) if spots.has(span.first) == spots.has(span.second) => 0
    :piece(span) if spots.has(span.second) => forward_limit(member)
    :piece(_) => backward_limit(member)
    :tie(spot) => if spots.has(spot) { forward_limit(member) } else { 0 }
  }
}

// These spots are off the ground, and weigh more than all that holds them can take.
pub spec fn is_too_heavy(layout: Layout, spots: [Spot]) -> Bool {
  spots.all_distinct(spot => spot)
    and (every spot in spots { spot.lift > 0 })
    and spots.sum(spot => weight_at(layout, spot))
      > bearers(layout).sum(member => limit_out_of(member, spots))
}

// These spots are off the ground, and no piece or tie leads out of them.
pub spec fn is_adrift(layout: Layout, spots: [Spot]) -> Bool {
  (every spot in spots { spot.lift > 0 })
    and every member in bearers(layout) { limit_out_of(member, spots) == 0 }
}

// Something is at this spot, and it has no way to the ground or the wall.
pub spec fn is_unsupported(layout: Layout, spot: Spot) -> Bool {
  weight_at(layout, spot) > 0
    and any spots: List<Spot> { spots.has(spot) and is_adrift(layout, spots) }
}

// The spots that it marks are too heavy, and leave out nothing that's unsupported. Its supports are
// just what holds them, and its figures are right.
pub spec fn explains(collapse: Collapse, layout: Layout) -> Bool {
  opaque
  spots = collapse.spots
  is_too_heavy(layout, spots)
    and (every spot: Spot {
      if is_unsupported(layout, spot) { spots.has(spot) }
    })
    and collapse.weight == spots.sum(spot => weight_at(layout, spot))
    and collapse.supports == bearers(layout).filter(member => limit_out_of(member, spots) > 0)
    and collapse.limit == bearers(layout).sum(member => limit_out_of(member, spots))
}

// Whatever the figures are, nobody stands on thin air or hangs from a bare tie.
pub proof fn nobody_is_in_midair(layout: Layout, loads: [Int], spot: Spot) {
  require is_traced(layout, loads), spot.lift > 0
  require layout.scaffolder == spot or any mate in layout.mates { mate.at == spot }
  claim is_built_on(layout, spot)

  prove weight_at(layout, spot) > 0

  if not is_built_on(layout, spot) { prove outflow(bearers(layout), loads, spot) == 0 }
}

pub proof fn ends_fall_together(layout: Layout, span: Span) {
  require bearers(layout).has(:piece(span))
  claim is_unsupported(layout, span.first) == is_unsupported(layout, span.second)

  // Spots that are adrift have both ends or neither, and the piece itself weighs on each.
  prove weight_at(layout, span.first) > 0 and weight_at(layout, span.second) > 0
}

// So a collapse is never reported where the load has another way.
pub proof fn what_is_too_heavy_falls(layout: Layout, spots: [Spot]) {
  require is_too_heavy(layout, spots)
  claim not can_stand(layout)

  prove every sharing: Sharing { not is_traced(layout, sharing.loads) } by {
    if is_traced(layout, sharing.loads) { nothing_is_too_heavy(layout, sharing.loads, spots) }
  }
}

proof fn nothing_is_too_heavy(layout: Layout, loads: [Int], spots: [Spot]) {
  require is_traced(layout, loads)
  claim not is_too_heavy(layout, spots)

  members = bearers(layout)
  indexes = range_list(0, members.size)
  if is_too_heavy(layout, spots) {
    // The spots' weight is what they pass on, which is the load on the members that lead out.
    sum_by_rows_or_columns(
      spots,
      indexes,
      (spot, index) => taken_by(members, loads, index, spot),
      spot => outflow(members, loads, spot),
      index => spots.sum(spot => taken_by(members, loads, index, spot)),
    )
    exits_are_within_limits(members, loads, spots)
  }
}

// A load between two of the spots cancels out, and any other is within its limit.
proof fn exits_are_within_limits(members: [Member], loads: [Int], spots: [Spot]) {
  require spots.all_distinct(spot => spot), loads.size >= members.size
  require every index, member in members {
    -backward_limit(member) <= loads[index] <= forward_limit(member)
  }

  claim range_list(0, members.size)
      .sum(index => spots.sum(spot => taken_by(members, loads, index, spot)))
    <= members.sum(member => limit_out_of(member, spots))

  prove every index, member in members {
    spots.sum(spot => taken_by(members, loads, index, spot)) <= limit_out_of(member, spots)
  }
}

pub spec fn limit_of_part(place: Place, spots: [Spot]) -> Int {
  if place is :fixed(span) { limit_out_of(:piece(span), spots) } else { 0 }
}

// What's too heavy stays so, unless it loses some weight or gains some support.
pub proof fn stays_too_heavy(before: Layout, after: Layout, spots: [Spot]) {
  require is_too_heavy(before, spots), after.ties == before.ties
  require every spot in spots { weight_at(after, spot) >= weight_at(before, spot) }
  require every spot in before.ties { is_built_on(after, spot) == is_built_on(before, spot) }
  require after.parts.sum(part => limit_of_part(part.place, spots))
    <= before.parts.sum(part => limit_of_part(part.place, spots))
  claim is_too_heavy(after, spots)

  limit_by_parts(before.parts, spots)
  limit_by_parts(after.parts, spots)
}

proof fn limit_by_parts(parts: [Part], spots: [Spot]) {
  claim fixed_parts(parts).sum(member => limit_out_of(member, spots))
    == parts.sum(part => limit_of_part(part.place, spots))
}

pub proof fn posts_weigh_nothing(before: Layout, after: Layout) {
  require after == Layout { ..before, mates: after.mates }
  require every index, mate in after.mates { mate.at == before.mates[index].at }
  claim if can_stand(before) { can_stand(after) }
}

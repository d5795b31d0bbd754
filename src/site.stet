// A layout that stands up, with the load on each pole, board and tie.
part site_proofs

import ./layout { Layout, Part, Span }
import ./loads { Flow, Joint, Link, Overload }
import ./statics
import ./tower { Spot, bay_count, max_lift }

pub const person_weight = 5

// A fixed part puts half of this on each of its ends.
pub const part_weight = 2

pub const standing_limit = 40
pub const hanging_limit = 18
pub const board_limit = 24
pub const tie_limit = 30

// Something that carries load.
pub type Member = piece(Span) | tie(Spot)

// Why a layout can't stand: these spots weigh more than the members that hold them can take. If
// there are no such members, the spots are unsupported.
pub data Collapse { spots: List<Spot>, weight: Int, supports: List<Member>, limit: Int }

pub type Site { pub readonly layout: Layout, flows: List<Flow> }
  // Nothing is unsupported or overloaded.
  claim loads.carries(@flows, weights(@layout), links(@layout))

  // The same, of spots and members, without trusting `weights` and `links`.
  claim statics.is_traced(@layout, @flows.map(flow => flow.load))
  claim statics.can_stand(@layout)

pub fn Site.new(take layout: Layout) -> Site {
  claim if succeeds { result.layout == layout }
  claim succeeds == statics.can_stand(layout)
  claim if fails Collapse(collapse) { statics.explains(collapse, layout) }

  flows = loads.distribute(weights(layout), links(layout)) catch overload {
    collapse = explain(layout, overload)
    proof statics.what_is_too_heavy_falls(layout, collapse.spots)
    fail collapse
  }

  proof flows_are_traced(layout, flows, weights(layout), links(layout))
  Site { layout, flows }
}

// `load` is never negative, and `limit` is the one for the way that it runs.
pub data Strain { member: Member, load: Int, limit: Int, is_hanging: Bool }

pub fn Site.strains(self) -> List<Strain> {
  claim statics.are_strains_of(result, @layout, @flows.map(flow => flow.load))
  claim every strain in result { 0 <= strain.load <= strain.limit }

  var strains = List<Strain>()
  for index, member in members(@layout) {
    Flow { link, load } = @flows[index]
    limit = if load < 0 { link.back_limit } else { link.limit }
    is_hanging = link.is_upright and load < 0
    strains.push(Strain { member, load: load.abs(), limit, is_hanging })
  }

  strains
}

// The anchor, and then each spot above the ground.
const joint_count = 1 + max_lift * bay_count

fn joint_at(spot: Spot) -> Joint {
  if spot.is_on_ground() { loads.anchor } else { 1 + (spot.lift - 1) * bay_count + spot.bay }
}

fn spot_of(joint: Joint) -> Spot {
  Spot { bay: (joint - 1) % bay_count, lift: 1 + (joint - 1) / bay_count }
}

spec fn is_weighed(layout: Layout, totals: [Size]) -> Bool {
  totals.size == joint_count and every spot: Spot {
    if spot.lift > 0 { totals[joint_at(spot)] == statics.weight_at(layout, spot) }
  }
}

fn weights(layout: Layout) -> List<Size> {
  claim is_weighed(layout, result)

  var totals: List<Size> = List.filled(joint_count, 0)
  totals[joint_at(layout.scaffolder)] += person_weight
  for index, mate in layout.mates {
    invariant every spot: Spot {
      if spot.lift > 0 {
        totals[joint_at(spot)]
          == 5 * (
            Int(layout.scaffolder == spot) + layout.mates[..index].count(each => each.at == spot)
          )
      }
    }

    totals[joint_at(mate.at)] += person_weight
  }

  for part in layout.parts {
    match part.place {
      :stacked(spot) => totals[joint_at(spot)] += part_weight
      :fixed(span) => {
        totals[joint_at(span.first)] += part_weight / 2
        totals[joint_at(span.second)] += part_weight / 2
      }
    }
  }

  totals
}

// A tie holds a pole or a board, and never a person alone.
fn members(layout: Layout) -> List<Member> {
  claim result == statics.bearers(layout)

  ties = layout.ties.filter(spot => layout.has_piece_at(spot))
  layout.pieces().map(span => Member.piece(span)) + ties.map(spot => Member.tie(spot))
}

spec fn is_linked(layout: Layout, network: [Link]) -> Bool {
  network == statics.bearers(layout).map(member => link_of(member))
}

fn links(layout: Layout) -> List<Link> {
  claim is_linked(layout, result)

  members(layout).map(member => link_of(member))
}

fn link_of(member: Member) -> Link {
  match member {
    :tie(spot) => Link { from: joint_at(spot), to: loads.anchor, limit: tie_limit, back_limit: 0 }
    :piece(span) => {
      (from, to) = (joint_at(span.second), joint_at(span.first))
      match span.kind() {
        :pole => Link {
          from,
          to,
          limit: standing_limit,
          back_limit: hanging_limit,
          is_upright: true,
        }
        :board => Link { from, to, limit: board_limit, back_limit: board_limit }
      }
    }
  }
}

// Every joint that has some weight and no way to the anchor. It starts with all that have weight,
// which includes both ends of each piece, and drops those that a link leads out from.
fn unsupported_joints(layout: Layout) -> List<Joint> {
  claim result.is_empty() or loads.is_too_heavy(result, weights(layout), links(layout))
  claim has_all_unsupported(layout, result)

  (totals, network) = (weights(layout), links(layout))
  var group = List<Joint>()
  for joint in loads.anchor + 1..joint_count {
    invariant loads.is_group(group, joint)
    invariant every each in 1..joint { group.has(each) == (totals[each] > 0) }

    if totals[joint] > 0 { group.push(joint) }
  }

  while network.find_where(link => link.limit_out_of(group) > 0) is some(index) {
    invariant loads.is_group(group, joint_count) and every joint in group { totals[joint] > 0 }
    invariant has_all_unsupported(layout, group)

    proof exits_are_supported(layout, statics.bearers(layout)[index], group)
    link = network[index]
    group = group.filter(joint => joint != link.from and joint != link.to)
  }

  group
}

spec fn has_all_unsupported(layout: Layout, group: [Joint]) -> Bool {
  every spot: Spot {
    if statics.is_unsupported(layout, spot) { group.has(joint_at(spot)) }
  }
}

// Tracing stops at the first overload that it meets. What has no support at all matters more.
fn explain(layout: Layout, overload: Overload) -> Collapse {
  proved require loads.is_too_heavy(overload.group, weights(layout), links(layout))
  claim statics.explains(result, layout)

  unsupported = unsupported_joints(layout)
  group = if unsupported.is_empty() { overload.group } else { unsupported }
  all_weights = weights(layout)
  supports = members(layout).filter(member => link_of(member).limit_out_of(group) > 0)
  proof group_is_spots(layout, group, all_weights)
  proof same_limits(statics.bearers(layout), group)
  Collapse {
    spots: group.map(joint => spot_of(joint)),
    weight: group.sum(joint => all_weights[joint]),
    supports,
    limit: supports.sum(member => link_of(member).limit_out_of(group)),
  }
}

// Shows that the network of joints and links says what statics.stet says of spots and members.
part of site

proof fn flows_are_traced(layout: Layout, flows: [Flow], totals: [Size], network: [Link]) {
  require is_weighed(layout, totals), is_linked(layout, network)
  require loads.carries(flows, totals, network)
  claim statics.is_traced(layout, flows.map(flow => flow.load))

  prove every spot: Spot {
    if spot.lift > 0 {
      statics.outflow(statics.bearers(layout), flows.map(flow => flow.load), spot)
        == loads.outflow(flows, joint_at(spot))
    }
  } by {
    same_outflow(statics.bearers(layout), flows, spot)
  }
}

proof fn same_outflow(bearers: [Member], flows: [Flow], spot: Spot) {
  require spot.lift > 0, flows.size == bearers.size
  require every index, member in bearers { flows[index].link == link_of(member) }
  claim statics.outflow(bearers, flows.map(flow => flow.load), spot)
    == loads.outflow(flows, joint_at(spot))
}

proof fn group_is_spots(layout: Layout, group: [Joint], totals: [Size]) {
  require loads.is_group(group, joint_count), is_weighed(layout, totals)

  spec spots = group.map(joint => spot_of(joint))
  claim spots.all_distinct(spot => spot) and every spot in spots { spot.lift > 0 }
  claim spots.sum(spot => statics.weight_at(layout, spot)) == loads.weight_of(group, totals)
  claim group.sum(joint => totals[joint]) == loads.weight_of(group, totals)
  claim every spot: Spot { spots.has(spot) == group.has(joint_at(spot)) }
}

proof fn same_limits(bearers: [Member], group: [Joint]) {
  require loads.is_group(group, joint_count)

  spec spots = group.map(joint => spot_of(joint))
  claim every member: Member {
    link_of(member).limit_out_of(group) == statics.limit_out_of(member, spots)
  }

  claim bearers.map(member => link_of(member)).sum(link => loads.room_out_of(link, group))
    == bearers.sum(member => statics.limit_out_of(member, spots))
  claim bearers.filter(member => link_of(member).limit_out_of(group) > 0)
    == bearers.filter(member => statics.limit_out_of(member, spots) > 0)
  claim bearers
      .filter(member => link_of(member).limit_out_of(group) > 0)
      .sum(member => link_of(member).limit_out_of(group))
    == bearers.sum(member => statics.limit_out_of(member, spots))
}

// A member that leads away from all that's unsupported has nothing unsupported at either end.
proof fn exits_are_supported(layout: Layout, member: Member, group: [Joint]) {
  require statics.bearers(layout).has(member), has_all_unsupported(layout, group)
  require link_of(member).limit_out_of(group) > 0
  claim every spot: Spot {
    if statics.is_unsupported(layout, spot) {
      joint_at(spot) != link_of(member).from and joint_at(spot) != link_of(member).to
    }
  }

  if member is :piece(span) { statics.ends_fall_together(layout, span) }
}

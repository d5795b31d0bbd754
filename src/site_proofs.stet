// Shows that the network of joints and links says what statics.stet says of spots and members.
part of site

proof fn flows_are_traced(layout: Layout, flows: [Flow], totals: [Size], network: [Link]) {
  require is_weighed(layout, totals), is_linked(layout, network)
  require loads.carries(flows, totals, network)
  claim statics.is_traced(layout, flows.map(flow => flow.load))

  prove every spot: Spot {
    if spot.lift > 0 {
      statics.outflow(statics.bearers(layout), flows.map(flow => flow.load), spot)
        == loads.outflow(flows, joint_at(spot))
    }
  } by {
    same_outflow(statics.bearers(layout), flows, spot)
  }
}

proof fn same_outflow(bearers: [Member], flows: [Flow], spot: Spot) {
  require spot.lift > 0, flows.size == bearers.size
  require every index, member in bearers { flows[index].link == link_of(member) }
  claim statics.outflow(bearers, flows.map(flow => flow.load), spot)
    == loads.outflow(flows, joint_at(spot))
}

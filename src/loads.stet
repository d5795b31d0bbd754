// Traces weight through a network of links to the ground or the wall.
//
// The network stands if there's any way to share out the weight that overloads no link. That's a
// maximum flow, and when there isn't one, the search ends on a group of joints that explains why.

// An index into the list of weights.
pub type Joint = Size

// The ground and the wall count as one joint, which takes any load.
pub const anchor = 0

// A link takes up to `limit` from `from` to `to`, or up to `back_limit` the other way. If it's
// upright, the other way is hanging, which a load does only when it can't go down or along.
pub data Link { from: Joint, to: Joint, limit: Size, back_limit: Size, is_upright: Bool = false }

// The load is negative if it runs from `to` to `from`.
pub data Flow { link: Link, load: Int } where -link.back_limit <= load <= link.limit

// These joints weigh more than all the links that lead out of them can take.
pub data Overload { group: List<Joint> }

// One crossing of the link at this index.
data Hop { index: Size, from: Joint, to: Joint, is_forward: Bool }

type Search = route(List<Hop>) | stuck(List<Joint>)

// What a link takes away from a joint, less what it brings.
spec fn taken_from(flow: Flow, joint: Int) -> Int {
  leaving = if flow.link.from == joint { flow.load } else { 0 }
  arriving = if flow.link.to == joint { flow.load } else { 0 }
  leaving - arriving
}

pub spec fn outflow(flows: [Flow], joint: Int) -> Int { flows.sum(flow => taken_from(flow, joint)) }

// No link is over its limit, and each joint passes on its own weight and all that comes to it.
pub spec fn carries(flows: [Flow], weights: [Size], links: [Link]) -> Bool {
  are_on(flows, links)
    and (every flow in flows { -flow.link.back_limit <= flow.load <= flow.link.limit })
    and (every joint in anchor + 1..weights.size { outflow(flows, joint) == weights[joint] })
}

spec fn are_on(flows: [Flow], links: [Link]) -> Bool {
  flows.size == links.size and every index in 0..links.size { flows[index].link == links[index] }
}

// Different joints, none of which is the anchor.
pub spec fn is_group(group: [Joint], joint_count: Int) -> Bool {
  group.all_distinct(joint => joint) and every joint in group { anchor < joint < joint_count }
}

pub spec fn room_out_of(link: Link, group: [Joint]) -> Int {
  if group.has(link.from) and not group.has(link.to) {
    link.limit
  } else if group.has(link.to) and not group.has(link.from) {
    link.back_limit
  } else {
    0
  }
}

pub spec fn weight_of(group: [Joint], weights: [Size]) -> Int {
  group.sum(joint => weights.get(joint) else 0)
}

// The group weighs more than all of the links that lead out of it can take.
pub spec fn is_too_heavy(group: [Joint], weights: [Size], links: [Link]) -> Bool {
  is_group(group, weights.size)
    and weight_of(group, weights) > links.sum(link => room_out_of(link, group))
}

pub spec fn are_between(links: [Link], joint_count: Int) -> Bool {
  every link in links { link.from < joint_count and link.to < joint_count }
}

// Returns the load on each link.
pub fn distribute(weights: [Size], links: [Link]) -> List<Flow> {
  proved require are_between(links, weights.size)
  claim if succeeds { carries(result, weights, links) }
  claim if fails Overload(overload) { is_too_heavy(overload.group, weights, links) }

  var flows = links.map(link => Flow { link, load: 0 })
  var waiting = copy weights
  while first_waiting(waiting) is some(start) {
    invariant every joint in 0..weights.size {
      outflow(flows, joint) + waiting[joint] == weights[joint]
    }

    match search(flows, start) {
      :route(hops) => carry_along(edit flows, edit waiting, hops)
      :stuck(group) => {
        proof full_exits_mean_too_heavy(flows, weights, links, group, start)
        fail Overload { group }
      }
    }
  }

  flows
}

fn first_waiting(waiting: [Size]) -> Joint? {
  claim if result is some(joint) {
    anchor < joint < waiting.size and waiting[joint] > 0
  } else {
    every joint in anchor + 1..waiting.size { waiting[joint] == 0 }
  }

  for joint in anchor + 1..waiting.size {
    if waiting[joint] > 0 { return joint }
  }

  none
}

// Moves one unit of weight along a route.
fn carry_along(edit flows: List<Flow>, edit waiting: List<Size>, route: [Hop]) {
  claim flows.size == old flows.size and waiting.size == old waiting.size
  claim every index in 0..flows.size { flows[index].link == (old flows)[index].link }
  claim every joint in 0..waiting.size {
    outflow(flows, joint) + waiting[joint] == outflow(old flows, joint) + (old waiting)[joint]
  }

  for hop in route {
    Flow { link, load } = flows[hop.index]
    change = if hop.is_forward { 1 } else { -1 }
    flows[hop.index] = Flow { link, load: load + change }
    waiting[link.from] -= change
    waiting[link.to] += change
  }
}

// Finds a route with room for one more unit, or else every joint that it can get to. It tries every
// way down or along before each hop that hangs.
fn search(flows: [Flow], start: Joint) -> Search {
  claim if result is :stuck(group) {
    group.has(start) and not group.has(anchor) and group.all_distinct(joint => joint)
  }

  claim if result is :stuck(group) {
    every joint in group { joint == start or is_linked(flows, joint) }
  }

  claim if result is :stuck(group) {
    every flow in flows { load_out_of(flow, group) == room_out_of(flow.link, group) }
  }

  var reached: List<Joint> = [start], taken = List<Hop>()
  while not reached.has(anchor) {
    var exits = ways_out(flows, reached, may_hang: false)
    if exits.is_empty() { exits = ways_out(flows, reached, may_hang: true) }
    if exits.is_empty() { return :stuck(reached) }

    for hop in exits {
      if reached.has(hop.to) { continue }
      reached.push(hop.to)
      taken.push(hop)
    }
  }

  :route(route_to_anchor(taken))
}

// The hops that lead out of a group, over links that aren't full.
fn ways_out(flows: [Flow], group: [Joint], may_hang: Bool) -> List<Hop> {
  claim every hop in result { is_linked(flows, hop.to) }
  claim if may_hang and result.is_empty() {
    every flow in flows { load_out_of(flow, group) == room_out_of(flow.link, group) }
  }

  var hops = List<Hop>()
  for index, flow in flows {
    Flow { link, load } = flow
    if group.has(link.from) == group.has(link.to) { continue }

    back_limit = if link.is_upright and not may_hang { 0 } else { link.back_limit }
    if group.has(link.from) and load < link.limit {
      hops.push(Hop { index, from: link.from, to: link.to, is_forward: true })
    } else if group.has(link.to) and -load < back_limit {
      hops.push(Hop { index, from: link.to, to: link.from, is_forward: false })
    }
  }

  hops
}

// Picks out the hops of a search that led to the anchor.
fn route_to_anchor(taken: [Hop]) -> List<Hop> {
  var route = List<Hop>(), joint = anchor
  for hop in reverse taken {
    if hop.to != joint { continue }
    route.push(hop)
    joint = hop.from
  }

  route.reversed()
}

// The most that this link can take out of a group, which is 0 unless it leads out.
pub fn Link.limit_out_of(self, group: [Joint]) -> Size {
  if group.has(@from) == group.has(@to) { return 0 }
  if group.has(@from) { @limit } else { @back_limit }
}

spec fn is_linked(flows: [Flow], joint: Int) -> Bool {
  any flow in flows { flow.link.from == joint or flow.link.to == joint }
}

spec fn load_out_of(flow: Flow, group: [Joint]) -> Int {
  leaving = if group.has(flow.link.from) { flow.load } else { 0 }
  arriving = if group.has(flow.link.to) { flow.load } else { 0 }
  leaving - arriving
}

proof fn full_exits_mean_too_heavy(
  flows: [Flow],
  weights: [Size],
  links: [Link],
  group: [Joint],
  start: Joint,
) {
  require are_on(flows, links), is_group(group, weights.size), group.has(start)
  require every flow in flows { load_out_of(flow, group) == room_out_of(flow.link, group) }
  require every joint in group { outflow(flows, joint) <= weights[joint] }
  require outflow(flows, start) < weights[start]
  claim is_too_heavy(group, weights, links)

  inner_loads_cancel(flows, group)
  some_weight_is_left(flows, weights, group, start)
}

proof fn some_weight_is_left(flows: [Flow], weights: [Size], group: [Joint], start: Joint) {
  require every joint in group { outflow(flows, joint) <= (weights.get(joint) else 0) }
  require outflow(flows, start) < (weights.get(start) else 0)
  claim group.sum(joint => outflow(flows, joint)) + (if group.has(start) { 1 } else { 0 })
    <= weight_of(group, weights)
}

// What the joints of a group pass on adds up to what leaves the group.
proof fn inner_loads_cancel(flows: [Flow], group: [Joint]) {
  require group.all_distinct(joint => joint)
  claim group.sum(joint => outflow(flows, joint)) == flows.sum(flow => load_out_of(flow, group))

  sum_by_rows_or_columns(
    group,
    flows,
    (joint, flow) => taken_from(flow, joint),
    joint => outflow(flows, joint),
    flow => load_out_of(flow, group),
  )
}

fn pole(top: Joint, foot: Joint) -> Link {
  Link { from: top, to: foot, limit: 10, back_limit: 4, is_upright: true }
}

fn tie(joint: Joint) -> Link { Link { from: joint, to: anchor, limit: 6, back_limit: 0 } }

fn loads_on(weights: [Size], links: [Link]) -> List<Int> {
  distribute(weights, links).map(flow => flow.load)
}

test "loads add up on the way down" {
  expect loads_on([0, 2, 3, 5], [pole(1, anchor), pole(2, 1), pole(3, 2)]) == [10, 8, 5]
}

test "one unit too many is an overload" {
  expect loads_on([0, 2, 9], [pole(1, anchor), pole(2, 1)]) fails Overload { .. }
}

test "a tie takes what it can, and the rest goes on down" {
  expect loads_on([0, 0, 9], [pole(1, anchor), pole(2, 1), tie(2)]) == [3, 3, 6]
}

test "a load hangs only if it can't go down, though the tie is nearer" {
  column = [pole(1, anchor), pole(2, 1), pole(3, 2), pole(4, 3), tie(4)]
  expect loads_on([0, 0, 0, 4, 0], column) == [4, 4, 4, 0, 0]
  expect loads_on([0, 0, 0, 4, 0], column[1..]) == [0, 0, -4, 4]
}

test "the group is what hangs from the full link" {
  _ = distribute([0, 3, 2, 1], [pole(2, 1), pole(3, 2), tie(3)]) catch e {
    expect e.group.sorted() == [1, 2]
    return
  }

  panic("5 hung from a pole that takes 4")
}

test "a load that's already traced gives way to one that has no other route" {
  both_ways = Link { from: 1, to: 2, limit: 9, back_limit: 9 }
  one_way = Link { from: 3, to: 1, limit: 9, back_limit: 0 }
  expect loads_on([0, 6, 0, 6], [tie(1), tie(2), both_ways, one_way]) == [6, 6, 6, 6]
}

type SmallJoint = Int where 0 <= it <= 5
type SmallWeight = Int where 0 <= it <= 3
type SmallLimit = Int where 0 <= it <= 7

data SmallLink {
  from: SmallJoint,
  to: SmallJoint,
  limit: SmallLimit,
  back_limit: SmallLimit,
  is_upright: Bool,
}

fn outweighs_supports(weights: [Size], links: [Link], group: [Joint]) -> Bool {
  var spare = 0
  for joint in group { spare -= weights[joint] }
  for link in links {
    if group.has(link.from) and not group.has(link.to) { spare += link.limit }
    if group.has(link.to) and not group.has(link.from) { spare += link.back_limit }
  }

  spare < 0
}

test "a network stands unless some group outweighs its supports" (
  small_weights: [SmallWeight; 6],
  small_links: List<SmallLink>,
) {
  weights: List<Size> = small_weights.map(weight => Size(weight))
  links = small_links.filter(link => link.from != link.to).first_items(12).map(small => {
    SmallLink { from, to, limit, back_limit, is_upright } = small
    Link { from, to, limit, back_limit, is_upright }
  })

  flows = distribute(weights, links) catch e {
    expect not e.group.has(anchor) and outweighs_supports(weights, links, e.group)
    return
  }

  for members in 0..32 {
    var group = List<Joint>()
    for joint in 1..=5 {
      if ((members >> (joint - 1)) & 1) == 1 { group.push(joint) }
    }

    expect not outweighs_supports(weights, links, group)
  }

  for joint in 1..=5 {
    leaving = flows.filter(flow => flow.link.from == joint).sum(flow => flow.load)
    arriving = flows.filter(flow => flow.link.to == joint).sum(flow => flow.load)
    expect leaving - arriving == weights[joint]
  }
}

// Whether one more unit could get from this joint to the anchor, going only down and along.
fn has_way_down(flows: [Flow], start: Joint) -> Bool {
  var reached = Set.of([start])
  for _ in flows {
    for flow in flows {
      Flow { link, load } = flow
      if reached.has(link.from) and load < link.limit { reached.add(link.to) }
      if reached.has(link.to) and not link.is_upright and -load < link.back_limit {
        reached.add(link.from)
      }
    }
  }

  reached.has(anchor)
}

// A frame of 3 bays and 5 lifts, which is drawn a joint at a time from the bottom left.
data Corner { weight: SmallWeight, below: Bool, left: Bool, is_tied: Bool }

test "nothing hangs from a joint that has a way down or along" (corners: [Corner; 15]) {
  var weights: List<Size> = [0], links = List<Link>()
  for index, corner in corners {
    joint = index + 1
    if corner.below { links.push(pole(joint, max(joint - 3, anchor))) }
    if corner.left and index % 3 > 0 {
      links.push(Link { from: joint, to: joint - 1, limit: 6, back_limit: 6 })
    }

    if corner.is_tied { links.push(tie(joint)) }
    weights.push(corner.weight)
  }

  // Take the weight off whatever can't stand, until the rest does.
  loop {
    flows = distribute(weights, links) catch e {
      for joint in e.group { weights[joint] /= 2 }
      continue
    }

    for flow in flows {
      if flow.link.is_upright and flow.load < 0 { expect not has_way_down(flows, flow.link.to) }
    }

    return
  }
}

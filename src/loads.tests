fn pole(top: Joint, foot: Joint) -> Link {
  Link { from: top, to: foot, limit: 10, back_limit: 4, is_upright: true }
}

fn tie(joint: Joint) -> Link { Link { from: joint, to: anchor, limit: 6, back_limit: 0 } }

fn loads_on(weights: [Size], links: [Link]) -> List<Int> {
  distribute(weights, links).map(flow => flow.load)
}

test "loads add up on the way down" {
  expect loads_on([0, 2, 3, 5], [pole(1, anchor), pole(2, 1), pole(3, 2)]) == [10, 8, 5]
}

test "one unit too many is an overload" {
  expect loads_on([0, 2, 9], [pole(1, anchor), pole(2, 1)]) fails Overload { .. }
}

test "a tie takes what it can, and the rest goes on down" {
  expect loads_on([0, 0, 9], [pole(1, anchor), pole(2, 1), tie(2)]) == [3, 3, 6]
}

test "a load hangs only if it can't go down, though the tie is nearer" {
  column = [pole(1, anchor), pole(2, 1), pole(3, 2), pole(4, 3), tie(4)]
  expect loads_on([0, 0, 0, 4, 0], column) == [4, 4, 4, 0, 0]
  expect loads_on([0, 0, 0, 4, 0], column[1..]) == [0, 0, -4, 4]
}

test "the group is what hangs from the full link" {
  _ = distribute([0, 3, 2, 1], [pole(2, 1), pole(3, 2), tie(3)]) catch e {
    expect e.group.sorted() == [1, 2]
    return
  }

  panic("5 hung from a pole that takes 4")
}

test "a load that's already traced gives way to one that has no other route" {
  both_ways = Link { from: 1, to: 2, limit: 9, back_limit: 9 }
  one_way = Link { from: 3, to: 1, limit: 9, back_limit: 0 }
  expect loads_on([0, 6, 0, 6], [tie(1), tie(2), both_ways, one_way]) == [6, 6, 6, 6]
}

type SmallJoint = Int where 0 <= it <= 5
type SmallWeight = Int where 0 <= it <= 3
type SmallLimit = Int where 0 <= it <= 7

data SmallLink {
  from: SmallJoint,
  to: SmallJoint,
  limit: SmallLimit,
  back_limit: SmallLimit,
  is_upright: Bool,
}

fn outweighs_supports(weights: [Size], links: [Link], group: [Joint]) -> Bool {
  var spare = 0
  for joint in group { spare -= weights[joint] }
  for link in links {
    if group.has(link.from) and not group.has(link.to) { spare += link.limit }
    if group.has(link.to) and not group.has(link.from) { spare += link.back_limit }
  }

  spare < 0
}

test "a network stands unless some group outweighs its supports" (
  small_weights: [SmallWeight; 6],
  small_links: List<SmallLink>,
) {
  weights: List<Size> = small_weights.map(weight => Size(weight))
  links = small_links.filter(link => link.from != link.to).first_items(12).map(small => {
    SmallLink { from, to, limit, back_limit, is_upright } = small
    Link { from, to, limit, back_limit, is_upright }
  })

  flows = distribute(weights, links) catch e {
    expect not e.group.has(anchor) and outweighs_supports(weights, links, e.group)
    return
  }

  for members in 0..32 {
    var group = List<Joint>()
    for joint in 1..=5 {
      if ((members >> (joint - 1)) & 1) == 1 { group.push(joint) }
    }

    expect not outweighs_supports(weights, links, group)
  }

  for joint in 1..=5 {
    leaving = flows.filter(flow => flow.link.from == joint).sum(flow => flow.load)
    arriving = flows.filter(flow => flow.link.to == joint).sum(flow => flow.load)
    expect leaving - arriving == weights[joint]
  }
}

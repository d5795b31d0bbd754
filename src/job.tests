// Plays at random from points along the walkthroughs, and holds each state against a plain model.
import sim
import ./helpers { board, stages }
import ./layout { Kind, Part, Span, yard }
import ./tower { Spot }

// The model is a table of how much more can go from each place to each other. The source feeds
// every weight in, and the layout stands if all of it drains into the earth.
type Node = source | earth | air(Int, Int)

fn node(spot: Spot) -> Node {
  if spot.lift == 0 { :earth } else { :air(spot.bay, spot.lift) }
}

fn stands_in_model(layout: Layout) -> Bool {
  var room = Map<(Node, Node), Int>()
  room.get_or_insert((:source, node(layout.scaffolder)), 0) += 5
  for mate in layout.mates { room.get_or_insert((:source, node(mate.at)), 0) += 5 }

  for part in layout.parts {
    match part.place {
      :stacked(spot) => room.get_or_insert((:source, node(spot)), 0) += 2
      :fixed(span) => {
        (low, high) = (node(span.first), node(span.second))
        room.get_or_insert((high, low), 0) += if part.kind == :pole { 40 } else { 24 }
        room.get_or_insert((low, high), 0) += if part.kind == :pole { 18 } else { 24 }
        for end in [span.first, span.second] {
          room.get_or_insert((:source, node(end)), 0) += 1
          if layout.ties.has(end) { room[(node(end), :earth)] = 30 }
        }
      }
    }
  }

  // Four people and eighteen parts.
  for _ in 0..4 * 5 + 18 * 2 {
    var seen = Set<Node>()
    if not drain_one(edit room, :source, edit seen) { return false }
  }

  true
}

fn drain_one(edit room: Map<(Node, Node), Int>, from: Node, edit seen: Set<Node>) -> Bool {
  if from == :earth { return true }
  if seen.has(from) { return false }
  seen.add(from)

  for to in room.filter_map((pair, left) => if pair.0 == from and left > 0 {
    pair.1
  } else {
    none
  }) {
    if drain_one(edit room, to, edit seen) {
      room.get_or_insert((from, to), 0) -= 1
      room.get_or_insert((to, from), 0) += 1
      return true
    }
  }

  false
}

fn stands(layout: Layout) -> Bool {
  _ = Site.new(layout) catch _ { return false }
  true
}

fn expect_one_step(layout: Layout, from: Spot, to: Spot) {
  if from == to { return }
  expect (from.bay - to.bay).abs() + (from.lift - to.lift).abs() == 1
  expect (from.lift == 0 and to.lift == 0)
    or layout.pieces().any(span => span.touches(from) and span.touches(to))
}

fn expect_sound(job: Job) {
  layout = job.site.layout
  expect stands_in_model(layout)
  expect job.tower.is_open(layout.scaffolder)

  pieces = layout.pieces()
  for part in layout.parts {
    match part.place {
      :fixed(span) => {
        expect pieces.count(other => other == span) == 1 and span.kind() == part.kind
        expect job.tower.is_open(span.first) and job.tower.is_open(span.second)
      }
      :stacked(spot) => if spot.lift > 0 {
        expect layout.is_platform(spot)
        expect layout.spares_at(spot, :pole) <= 4 and layout.spares_at(spot, :board) <= 2
      }
    }
  }

  for mate in layout.mates {
    expect layout.is_platform(mate.post) and job.tower.is_open(mate.at)
  }
}

test "whatever the player does, the scaffolding stands and everyone keeps to it" (
  steps: List<Action?>,
) {
  var job = copy stages[Sim.below(stages.size)]
  for step in steps {
    if job.is_finished() { break }
    before = copy job.site.layout
    action = step else {
      job.change_passing()
      continue
    }

    job.act(action) catch _ { continue }
    expect_sound(job)

    after = job.site.layout
    expect_one_step(before, before.scaffolder, after.scaffolder)
    for index, mate in after.mates { expect_one_step(after, before.mates[index].at, mate.at) }
  }
}

type PartIndex = Int where 0 <= it < 18

// Some of these would be refused for other reasons, but they reach layouts that are near a limit.
type Meddling =
  | take_out(PartIndex)
  | untie_last
  | move_mate(Mate, PartIndex)
  | stack(PartIndex, PartIndex)

fn top_of(layout: Layout, index: PartIndex) -> Spot {
  match layout.parts[index].place {
    :fixed(span) => span.second
    :stacked(spot) => spot
  }
}

test "a layout stands exactly when the model says so" (meddlings: List<Meddling>) {
  var layout = copy stages[Sim.below(stages.size)].site.layout
  for meddling in meddlings {
    var next = copy layout
    match meddling {
      :take_out(index) => next.parts[index].place = :stacked(yard)
      :untie_last => _ = next.ties.pop()
      :move_mate(mate, index) => next.mates[Int(mate)].at = top_of(layout, index)
      :stack(index, other) => next.parts[index].place = :stacked(top_of(layout, other))
    }

    expect stands(next) == stands_in_model(next)
    if stands(next) { layout = next }
  }
}

// Whether the part could be put down here and leave the layout standing, by the rules in README.md.
fn can_take(layout: Layout, index: Size, stack: Spot) -> Bool {
  here = layout.scaffolder
  is_near = (stack.lift - here.lift).abs() <= 3 and (stack.bay - here.bay).abs() <= 2
  is_manned = layout.mates.any(mate => mate.at == stack and mate.post == stack)
  if not (stack == here or (is_near and is_manned)) { return false }

  var after = copy layout
  after.parts[index].place = :stacked(stack)
  fits = after.spares_at(stack, :pole) <= 4 and after.spares_at(stack, :board) <= 2
  (stack.lift == 0 or fits)
    and after.parts.all(part => if part.place is :stacked(spot) {
      after.is_platform(spot)
    } else {
      true
    })
    and after.mates.all(mate => after.is_platform(mate.post))
    and stands_in_model(after)
}

test "at every stage, a piece comes out exactly when the rest stands and there's somewhere to put it" {
  for stage in stages {
    layout = stage.site.layout
    for direction in Direction.all {
      span = Span.between(layout.scaffolder, direction) else continue
      index = layout.parts.find_where(part => part.place == :fixed(span)) else continue

      var job = copy stage
      job.act(:fix_or_remove(direction)) catch _ {}
      is_out = not job.site.layout.has_piece(span)
      expect is_out == stage.tower.open_spots().any(stack => can_take(layout, index, stack))
    }
  }
}

// The steps from each spot to this one, found by spreading out until nothing changes.
fn steps_to(job: Job, goal: Spot) -> Map<Spot, Int> {
  var ways = job.site.layout.pieces()
  for bay in 0..job.tower.courses[0].face { ways.push(board(bay, 0)) }

  var steps = Map.of_pairs([(goal, 0)])
  for count in 0..ways.size {
    for way in ways {
      if steps.get(way.first) == count and not steps.has(way.second) {
        steps[way.second] = count + 1
      }

      if steps.get(way.second) == count and not steps.has(way.first) {
        steps[way.first] = count + 1
      }
    }
  }

  steps
}

fn expect_shortest_ways(before: Job, after: Job) {
  for index, was in before.site.layout.mates {
    steps = steps_to(before, was.post)
    now = after.site.layout.mates[index].at
    if now != was.at { expect steps[now] == steps[was.at] - 1 }
  }
}

fn posts(layout: Layout) -> List<Spot> {
  layout.mates.filter(mate => mate.at == mate.post).map(mate => mate.at)
}

fn expect_one_pass_each(before: Layout, after: Layout) {
  var left = posts(before)
  for index, part in before.parts {
    if part == after.parts[index] { continue }
    giver = left.find_where(post => part.place == :stacked(post)) else panic("one pass too many")
    _ = left.remove(giver)
  }
}

// Whether some mate could pass some spare, by the rules in README.md.
fn could_pass(layout: Layout, passing: Passing) -> Bool {
  for from in posts(layout) {
    for to in posts(layout) {
      rise = to.lift - from.lift
      is_called_for =
        (passing == :upward and 1 <= rise <= 3) or (passing == :downward and -3 <= rise <= -1)
      if not is_called_for or (to.bay - from.bay).abs() > 2 { continue }

      for (kind, room) in [(Kind.pole, 4), (Kind.board, 2)] {
        index = layout.parts.find(Part { kind, place: :stacked(from) }) else continue
        has_room = to.lift == 0 or layout.spares_at(to, kind) < room
        if has_room and stands_in_model(layout.with_part_at(index, :stacked(to))) { return true }
      }
    }
  }

  false
}

test "mates take a shortest way, pass one spare a turn, and stop only when they can do no more" (
  steps: List<Action?>,
) {
  var job = copy stages[Sim.below(stages.size)]
  for step in steps {
    if job.is_finished() { return }
    if step is some(action) {
      job.act(action) catch _ {}
    } else {
      job.change_passing()
    }
  }

  while job.is_crew_busy() {
    before = copy job
    job.wait()
    expect_shortest_ways(before, job)
    expect_one_pass_each(before.site.layout, job.site.layout)
  }

  if job.is_finished() { return }
  layout = job.site.layout
  expect not could_pass(layout, job.passing)
  for mate in Mate.all {
    expect layout.posting(mate).is_at_post() or walking.holdup(layout, mate) is not none
  }
}

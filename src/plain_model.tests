// A plain model of what the player should be told, for the tests of the advice and the refusals.
//
// It judges the code, so it repeats the code's figures and helpers on purpose.
import ./job { Job }
import ./layout { Kind, Layout, Mate, Part, Span, yard }
import ./passing { Passing }
import ./site { Collapse, Site }
import ./tower { Direction, Spot }

// Reach and stacks

fn is_near(a: Spot, b: Spot) -> Bool { (a.lift - b.lift).abs() <= 3 and (a.bay - b.bay).abs() <= 2 }

// The mates who are at their posts, in order.
fn workers(layout: Layout) -> List<(Mate, Spot)> {
  Mate.all
    .filter(mate => layout.posting(mate).at == layout.posting(mate).post)
    .map(mate => (mate, layout.posting(mate).at))
}

fn first_worker_at(layout: Layout, stack: Spot) -> Mate? {
  workers(layout).filter(((_, post)) => post == stack).map(((mate, _)) => mate).first()
}

fn has_room_on(layout: Layout, stack: Spot, kind: Kind) -> Bool {
  room = if kind == :pole { 4 } else { 2 }
  stack.lift == 0 or (layout.is_platform(stack) and layout.spares_at(stack, kind) < room)
}

pub fn can_reach(layout: Layout, kind: Kind) -> Bool {
  layout.parts.any(
    part => part.kind == kind
      and part.place is :stacked(stack)
      and (stack == layout.scaffolder
        or (first_worker_at(layout, stack) is not none and is_near(stack, layout.scaffolder)))
  )
}

// Weight

fn collapse_of(layout: Layout) -> Collapse? {
  _ = Site.new(layout) catch why { return why }
  none
}

data Try { kind: Kind, to: Spot, collapse: Collapse? }

// Each pass that this stack's mate could make, weight aside, in the order that they'd try them.
fn tries_from(layout: Layout, from: Spot, passing: Passing) -> List<Try> {
  farthest_first = workers(layout).sorted_by(((mate, post)) => {
    (-(post.lift - from.lift).abs(), -(post.bay - from.bay).abs(), -Int(mate))
  })

  var tries = List<Try>()
  for (_, to) in farthest_first {
    is_called_for =
      (passing == :upward and to.lift > from.lift) or (passing == :downward and to.lift < from.lift)
    if not is_called_for or not is_near(from, to) { continue }

    needs_boards = layout.spares_at(to, :pole) > 2 * layout.spares_at(to, :board)
    for kind in if needs_boards { [Kind.board, :pole] } else { [Kind.pole, :board] } {
      index = layout.parts.find(Part { kind, place: :stacked(from) }) else continue
      if not has_room_on(layout, to, kind) { continue }
      tries.push(Try { kind, to, collapse: collapse_of(layout.with_part_at(index, :stacked(to))) })
    }
  }

  tries
}

// How the message should begin, and the overload that it should give.
pub fn stopped_by_weight(job: Job) -> (Text, Collapse)? {
  if job.is_crew_busy() { return none }

  layout = job.site.layout
  for (mate, post) in workers(layout) {
    tries = tries_from(layout, post, job.passing)
    if tries.is_empty() or tries.any(each => each.collapse is none) { continue }
    taker = try first_worker_at(layout, tries[0].to)
    return (
      "{mate.title} can't pass a {tries[0].kind.name} to {taker.title}",
      try tries[0].collapse,
    )
  }

  none
}

// How a refusal to take out this piece should begin, if the only trouble is where it would go.
pub fn too_heavy_to_stack(layout: Layout, span: Span) -> (Text, Collapse)? {
  index = try layout.parts.find_where(part => part.place == :fixed(span))
  (here, kind) = (layout.scaffolder, span.kind())
  without = layout.with_part_at(index, :stacked(yard))
  stranded = [span.first, span.second].filter(end => not without.is_platform(end))
  if collapse_of(without) is not none or stranded.any(end => layout.needs_platform(end)) {
    return none
  }

  nearest_first = workers(layout)
    .map(((_, post)) => post)
    .sorted_by(post => ((post.lift - here.lift).abs(), (post.bay - here.bay).abs()))
  stacks = (nearest_first + [here]).filter(
    stack => is_near(stack, here) and has_room_on(without, stack, kind)
  )
  collapses = stacks.filter_map(stack => collapse_of(layout.with_part_at(index, :stacked(stack))))
  if stacks.is_empty() or collapses.size < stacks.size { return none }

  whose = if first_worker_at(layout, stacks[0]) is some(mate) { "{mate.title}'s" } else { "your" }
  ("The {kind.name} could come out, but is too heavy for {whose} stack", collapses[0])
}

// The way to the clock

// Each arrow that begins a shortest way to the clock. It spreads out from there, a step at a time.
pub fn ways_to_clock(job: Job) -> List<Direction> {
  layout = job.site.layout
  var ring: List<Spot> = [job.tower.clock()], inside = List<Spot>()
  while not ring.is_empty() and not ring.has(layout.scaffolder) {
    inside.extend(ring)
    ring = ring
      .flat_map(spot => Direction.all.filter_map(way => layout.step_from(spot, way)))
      .filter(spot => job.tower.is_open(spot) and not inside.has(spot))
  }

  Direction.all.filter(
    way => layout.step_from(layout.scaffolder, way) is some(next) and inside.has(next)
  )
}

// Getting poles

// There are spare poles, but none is in reach, and there's no better advice to give.
fn is_short_of_poles(job: Job) -> Bool {
  layout = job.site.layout
  here = layout.scaffolder
  can_tie = job.tower.is_sound_beside(here) and not layout.ties.has(here) and layout.ties.size < 3
  is_near_clock = here.lift == job.tower.clock().lift or not ways_to_clock(job).is_empty()
  not (job.is_mended or is_near_clock or layout.pieces().is_empty() or can_tie)
    and layout.pieces().count(span => span.kind() == :pole) < 12
    and not can_reach(layout, :pole)
}

// The job after p is pressed this many times, and then Enter.
fn Job.after_waiting(self, presses: Size) -> Job {
  var later = copy self
  for _ in 0..presses { later.change_passing() }
  later.wait_for_crew()
  later
}

pub table Remedy | phrase: Str {
  wait           | "Press Enter to wait"
  pass_up        | "Press p until your mates are passing up"
  pass_down      | "Press p until your mates are passing down"
  hold           | "Press p until your mates are holding"
  chain          | "chain"
  lighten        | "can't pass"
}

pub fn remedy_for(job: Job) -> Remedy? {
  if not is_short_of_poles(job) { return none }

  waits = [0, 1, 2].map(presses => job.after_waiting(presses))
  helpful = waits.filter(later => can_reach(later.site.layout, :pole)).map(later => later.passing)
  if helpful.has(job.passing) { return Remedy.wait }
  if helpful.has(:upward) { return Remedy.pass_up }
  if helpful.has(:downward) { return Remedy.pass_down }
  if helpful.has(:held) { return Remedy.hold }
  if stopped_by_weight(waits[0]) is none { return Remedy.chain }
  if waits[0].turns > job.turns { Remedy.wait } else { Remedy.lighten }
}

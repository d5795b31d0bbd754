// Suggests what to do next, for the line under the scene.
import ./job { Action, Job }
import ./layout { Layout, Mate }
import ./passing { HeavyPass, Passing }
import ./reach { reach_bays, reach_lifts }
import ./scaffolder { Refusal }
import ./tower { Direction, Spot }
import ./way

const ease_the_load = "Lighten the load, or give it another way."
const step_is_too_heavy = "A step toward the clock would overload something. {ease_the_load}"

// A mate who's stopped by weight needs marks on the scene, as well as words.
pub type Advice = tip(Text) | stopped(Mate, HeavyPass)

pub fn next_step(job: Job) -> Advice {
  if job.is_mended { :tip(going_down(job)) } else { going_up(job) }
}

// The first advice that applies is given, so this order is a rule of the game.
// - A way to the clock comes early, since whoever has one needs no more poles or mates.
// - A tie comes before crossing or climbing on, which would leave the sound masonry behind.
// - Going higher comes last. It takes a spare pole, then one in reach, and then a mate near enough.
fn going_up(job: Job) -> Advice {
  tip = opening_hint(job)
    else mending(job)
    else following_way_to_clock(job)
    else tying(job)
    else crossing_to_clock(job)
    else freeing_a_pole(job)
  if tip is some(text) { return :tip(text) }

  if not is_pole_in_reach(job.site.layout) { return getting_poles(job) }
  :tip(extending_reach(job) else taking_next_pole(job))
}

// This is for while nothing is fixed, when there can't be a way to the clock.
fn opening_hint(job: Job) -> Text? {
  layout = job.site.layout
  if not layout.pieces().is_empty() { return none }

  // Before the first piece, this introduces the keys wherever the player stands. After it, naming w
  // is an offer, which has to work from here, even if that piece has come out again.
  if not job.has_built or can_fix(job, :up) {
    return "Get to the clock. Walk with ← and →, press w to fix a pole, and ↑ to climb it."
  }

  if is_pole_in_reach(layout) { return none }
  "No pole is in reach. Walk to the spares with ← and →."
}

fn mending(job: Job) -> Text? {
  if job.site.layout.scaffolder != job.tower.clock() { return none }
  "You're at the clock. Press m to mend it."
}

fn following_way_to_clock(job: Job) -> Text? {
  steps = first_steps_to_clock(job)
  if steps.is_empty() { return none }
  if steps.first_where(step => refusal_of(job, :move(step)) is none) is some(step) {
    return "The scaffolding reaches the clock. {how_to_go(step)}"
  }

  // Every such step is too heavy, and a tie would give the load another way.
  tying(job) else step_is_too_heavy
}

table how_to_go(step: Direction) -> Str {
  :up    => "Climb to it with ↑."
  :down  => "Climb down with ↓ to get around to it."
  :left  => "Walk around to it with ←."
  :right => "Walk to it with →."
}

// Each step that begins a shortest way there, since one may be too heavy where another isn't.
fn first_steps_to_clock(job: Job) -> List<Direction> {
  layout = job.site.layout
  distance = distance_to_clock(job, layout.scaffolder) else return []
  Direction.all.filter(step => {
    layout.step_from(layout.scaffolder, step) is some(next)
      and distance_to_clock(job, next) == distance - 1
  })
}

// It's counted in steps, along the ground and what's fixed.
fn distance_to_clock(job: Job, from: Spot) -> Int? {
  var spot = from, distance = 0
  while spot != job.tower.clock() {
    spot = try way.first_step(job.site.layout, spot, job.tower.clock())
    distance += 1
  }

  distance
}

fn tying(job: Job) -> Text? {
  layout = job.site.layout
  if layout.ties.has(layout.scaffolder) or refusal_of(job, :tie_or_untie) is not none {
    return none
  }

  "This masonry is sound. Press t to tie to it, and give the load another way."
}

fn crossing_to_clock(job: Job) -> Text? {
  layout = job.site.layout
  if layout.scaffolder.lift != job.tower.clock().lift { return none }
  if can_fix(job, :right) {
    return "The clock is on this lift. Press d to fix a board toward it."
  }

  if not layout.has_piece_toward(layout.scaffolder, :right) {
    return "The clock is on this lift. You need a board to get to it, but {why_no_board(job, :right)}"
  }

  if refusal_of(job, :move(:right)) is none {
    return "The clock is on this lift. Walk to it with →."
  }

  step_is_too_heavy
}

fn freeing_a_pole(job: Job) -> Text? {
  if job.site.layout.parts.any(part => part.kind == :pole and part.place is :stacked(_)) {
    return none
  }

  "No poles are left. Once a tie can take the load, go to just above the lowest and press s."
}

// The settings of p, in the order that they're preferred.
const settings: List<(Passing, Text)> = [
  (:upward, "passing up"),
  (:downward, "passing down"),
  (:held, "holding spares"),
]

fn getting_poles(job: Job) -> Advice {
  wait = Advice.tip("No pole is in reach yet. Press Enter to wait for your mates.")
  waited = after_waiting(job, job.passing)
  if is_pole_in_reach(waited.site.layout) { return wait }

  for (passing, doing) in settings {
    if passing != job.passing and is_pole_in_reach(after_waiting(job, passing).site.layout) {
      return :tip(
        "No pole is in reach. Press p until your mates are {doing}, and then wait with Enter."
      )
    }
  }

  if waited.stopped_mate() is some((mate, pass)) {
    return if job.is_crew_busy() { wait } else { :stopped(mate, pass) }
  }

  :tip(
    "No pole is in reach. Spares need a mate at their stack, and a chain of mates to you, each "
      + "within {reach_lifts} lifts and {reach_bays} bays of the next."
  )
}

// The job as Enter would leave it, if the mates were passing this way.
fn after_waiting(job: Job, passing: Passing) -> Job {
  var later = copy job
  while later.passing != passing { later.change_passing() }
  later.wait_for_crew()
  later
}

// If no mate's post reaches the next lift, the player would have no spares up there.
fn extending_reach(job: Job) -> Text? {
  layout = job.site.layout
  if layout.mates.any(mate => mate.post.lift + reach_lifts > layout.scaffolder.lift) { return none }
  "Any higher is out of reach. {posting_a_mate(job)}"
}

fn posting_a_mate(job: Job) -> Text {
  layout = job.site.layout
  if layout.is_platform(layout.scaffolder) { return calling_a_mate(job) }

  keys = match (can_fix(job, :left), can_fix(job, :right)) {
    (true, true) => "a or d"
    (true, false) => "a"
    (false, true) => "d"
    (false, false) => {
      side = if layout.scaffolder.bay == 0 { Direction.right } else { Direction.left }
      return "A mate needs a board to work from, but {why_no_board(job, side)}"
    }
  }

  "Fix a board with {keys}, for a mate to work from."
}

fn calling_a_mate(job: Job) -> Text {
  var keys = Mate.all.filter(mate => can_call(job, mate)).map(mate => "{Int(mate) + 1}")
  last = keys.pop() else return "Your mates have no way to get here. Rebuild it."
  choice = if keys.is_empty() { last } else { "{keys.join(", ")} or {last}" }
  "Call a mate here with {choice}, and wait with Enter."
}

// Climbs the pole above, or else fixes one, or else says why neither can be done.
fn taking_next_pole(job: Job) -> Text {
  layout = job.site.layout
  if layout.has_piece_toward(layout.scaffolder, :up) {
    if refusal_of(job, :move(:up)) is none {
      return "There's a pole above you. Press ↑ to climb it."
    }

    return "Climbing the pole above you would overload something. {ease_the_load}"
  }

  // A pole is in reach, and this isn't the top lift, so only masonry or weight can prevent one.
  match refusal_of(job, :fix_or_remove(:up)) {
    none => "Press w to fix a pole and ↑ to climb. The same key takes a piece out again."
    some(:no_space) => "The masonry is in the way above you. Go on up from farther left."
    some(_) => "Another pole here would overload something. {ease_the_load}"
  }
}

fn why_no_board(job: Job, side: Direction) -> Text {
  match refusal_of(job, :fix_or_remove(side)) {
    some(:no_spare(_)) => "no spare one is in reach."
    some(:collapse(_)) => "one here would overload something. {ease_the_load}"
    else => "there's no space for one here."
  }
}

fn going_down(job: Job) -> Text {
  layout = job.site.layout
  if layout.scaffolder.is_on_ground() {
    if Mate.all.first_where(mate => not can_call(job, mate)) is some(mate) {
      return "You're down, but {mate.title} has no way down. Rebuild their way down, or undo with u."
    }

    return "You're down. Call the others with 1, 2 and 3, and wait for them with Enter."
  }

  "The clock is going! Now get everyone down. Take out poles above you with w, and hang them below with s."
}

fn is_pole_in_reach(layout: Layout) -> Bool {
  reach.stacks_at_hand(layout).any(stack => layout.spares_at(stack, :pole) > 0)
}

// Whether the key for this direction would fix a piece, and not remove one or be refused.
fn can_fix(job: Job, direction: Direction) -> Bool {
  layout = job.site.layout
  not layout.has_piece_toward(layout.scaffolder, direction)
    and refusal_of(job, :fix_or_remove(direction)) is none
}

fn can_call(job: Job, mate: Mate) -> Bool { refusal_of(job, :call(mate)) is none }

// Tries the action on a copy of the job, so that the advice can't disagree with the keys.
fn refusal_of(job: Job, action: Action) -> Refusal? {
  var later = copy job

  // allow(slow-guard): it only looks at three mates.
  later.act(action) catch refusal { return refusal }
  none
}

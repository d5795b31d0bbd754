// Suggests what to do next, for the line under the scene.
import ./crew { HeavyPass, Passing, reach_lifts }
import ./job { Job }
import ./layout { Layout, Mate, tie_count }

// A mate who's stopped by weight needs marks on the scene, as well as words.
pub type Advice = tip(Text) | stopped(Mate, HeavyPass)

pub fn next_step(job: Job) -> Advice {
  if job.is_mended { :tip(going_down(job)) } else { going_up(job) }
}

fn going_up(job: Job) -> Advice {
  layout = job.site.layout
  here = layout.scaffolder
  if here == job.tower.clock() { return :tip("You're at the clock. Press m to mend it.") }
  if layout.pieces().is_empty() {
    return :tip("Get to the clock. Walk with ← and →, press w to fix a pole, and ↑ to climb it.")
  }

  if job.tower.is_sound_beside(here)
      and not layout.ties.has(here)
      and layout.ties.size < tie_count {
    return :tip("This masonry is sound. Press t to tie to it, and give the load another way.")
  }

  if not layout.parts.any(part => part.kind == :pole and part.place is :stacked(_)) {
    return :tip(
      "No poles are left. Once a tie can take the load, go to just above the lowest and press s."
    )
  }

  if is_pole_in_reach(layout) { :tip(building(job)) } else { getting_poles(job) }
}

fn getting_poles(job: Job) -> Advice {
  if job.is_crew_busy() {
    return :tip("No pole is in reach yet. Press Enter to wait for your mates.")
  }

  for (passing, way) in [(Passing.upward, "up"), (Passing.downward, "down")] {
    if would_bring_pole(job, passing) {
      return :tip(
        "No pole is in reach. Press p until your mates are passing {way}, and then wait with Enter."
      )
    }
  }

  if job.stopped_mate() is some((mate, pass)) { return :stopped(mate, pass) }
  :tip(
    "No pole is in reach. Spares need a chain of mates, each within {reach_lifts} lifts of the next."
  )
}

// Whether Enter would leave a pole within reach, if the mates were passing this way.
fn would_bring_pole(job: Job, passing: Passing) -> Bool {
  var later = copy job
  while later.passing != passing { later.change_passing() }
  later.wait_for_crew()
  is_pole_in_reach(later.site.layout)
}

fn building(job: Job) -> Text {
  layout = job.site.layout
  here = layout.scaffolder
  if layout.mates.all(mate => mate.post.lift + reach_lifts <= here.lift) {
    if layout.is_platform(here) {
      return "Any higher is out of reach. Call a mate here with 1, 2 or 3, and wait with Enter."
    }

    return "Any higher is out of reach. Fix a board with a or d, for a mate to work from."
  }

  "Press w to fix a pole and ↑ to climb. The same key takes a piece out again."
}

fn going_down(job: Job) -> Text {
  layout = job.site.layout
  if layout.scaffolder.is_on_ground() {
    return "You're down. Call the others with 1, 2 and 3, and wait for them with Enter."
  }

  "The clock is going! Now get everyone down. Take out poles above you with w, and hang them below with s."
}

fn is_pole_in_reach(layout: Layout) -> Bool {
  stacks = [layout.scaffolder] + crew.posts_near(layout, layout.scaffolder)
  stacks.any(stack => layout.spares_at(stack, :pole) > 0)
}

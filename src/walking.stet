// How the mates go to their posts, a step in each turn, and what holds them up.
import ./crew_rules { is_held_up, is_one_step_on }
import ./layout { Layout, Mate }
import ./placement { is_orderly }
import ./site { Collapse, Site }
import ./way

// Why a mate can't get any nearer to their post.
pub type Holdup = cut_off | too_heavy(Collapse)

// Has each mate who isn't at their post take a step toward it, unless they're held up.
pub fn walk(edit site: Site) {
  claim site.layout == Layout { ..old site.layout, mates: site.layout.mates }
  claim if is_orderly(old site.layout) { is_orderly(site.layout) }
  claim every index, was in old site.layout.mates {
    if was.at == was.post { site.layout.mates[index] == was }
  }

  claim every index, was in old site.layout.mates {
    is_one_step_on(old site.layout, was, site.layout.mates[index])
  }

  for mate in Mate.all {
    if site.layout.posting(mate).is_at_post() { continue }
    site = after_step(site.layout, mate) catch _ { continue }
  }
}

pub fn holdup(layout: Layout, mate: Mate) -> Holdup? {
  claim if is_orderly(layout) and result is some(reason) { is_held_up(layout, mate, reason) }

  if layout.posting(mate).is_at_post() { return none }
  _ = after_step(layout, mate) catch reason { return reason }
  none
}

// The first mate who's held up, and why.
pub fn first_holdup(layout: Layout) -> (Mate, Holdup)? {
  claim if is_orderly(layout) and result is some((mate, reason)) {
    is_held_up(layout, mate, reason)
  }

  for mate in Mate.all {
    if holdup(layout, mate) is some(reason) { return (mate, reason) }
  }

  none
}

fn after_step(layout: Layout, mate: Mate) -> Site {
  proved require not layout.posting(mate).is_at_post()
  claim if is_orderly(layout) and fails Holdup(reason) { is_held_up(layout, mate, reason) }

  posting = layout.posting(mate)
  next = way.first_step(layout, posting.at, posting.post) else fail Holdup.cut_off
  var mates = layout.mates
  mates[Int(mate)].at = next
  Site.new(Layout { ..copy layout, mates }) catch collapse { fail Holdup.too_heavy(collapse) }
}

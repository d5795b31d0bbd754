// What the game says to the player.
import ./app { Notice, Setback }
import ./book { max_name_size }
import ./layout { Mate, tie_count }
import ./page { Page }
import ./passing { HeavyPass }
import ./reach { reach_bays, reach_lifts }
import ./scaffolder { HeavyPart, Refusal }
import ./site { Collapse, Member }
import ./tower { bay_count, max_lift }
import ./walking { Holdup }

pub fn refusal(reason: Refusal) -> Text {
  match reason {
    :no_way(:up | :down) => "There's no pole there to climb."
    :no_way(:left | :right) => "There's nothing there to walk on."
    :no_space => "Nothing can be fixed there."
    :no_spare(kind) => "Nobody within reach has a {kind.name}. {reach()}"
    :no_taker(kind) => "Nobody within reach has room for the {kind.name}. {reach()}"
    :platform_in_use(_) => "That platform is a mate's post, or has spares on it."
    :nothing_to_tie => "There's no pole or board here to tie."
    :unsound => "A tie needs sound masonry, marked [◆ ], right beside you."
    :no_ties_left => "All {tie_count} ties are in the wall. Take one out to use it again."
    :not_a_platform => "A mate needs a platform: the ground, or either end of a board."
    :cut_off(mate) => "{mate.title} has no way to get here."
    :not_at_clock => "The clock is mended from the spot marked ◎, right beside it."
    :already_mended => "The clock is going. Now get everyone down."
    :collapse(why) => collapse(why)
    :too_heavy_to_stack(heavy) => heavy_part(heavy)
  }
}

fn heavy_part(heavy: HeavyPart) -> Text {
  whose = if heavy.keeper is some(mate) { "{mate.title}'s" } else { "your" }
  trouble = "The {heavy.kind.name} could come out, but is too heavy for {whose} stack"
  with_overload(trouble, heavy.collapse)
}

fn reach() -> Text {
  "A mate at a post reaches {reach_lifts} lifts and {reach_bays} bays."
}

pub fn holdup(mate: Mate, reason: Holdup) -> Text {
  match reason {
    :cut_off => "{mate.title} has no way to their post. Rebuild it, or call them somewhere else."
    :too_heavy(why) => with_overload("{mate.title} can't take the next step", why)
  }
}

pub fn heavy_pass(giver: Mate, pass: HeavyPass) -> Text {
  trouble = "{giver.title} can't pass a {pass.kind.name} to {pass.taker.title}"
  with_overload(trouble, pass.collapse)
}

// An overload that's any longer is cut down to its figures. Not every message of this length would
// fit in two rows, but these do, as "every overload is whole on a screen of 80 by 24" checks.
const longest_full_overload = 150

// Says what can't be done, and then why: in full if there's room, or else by the figures alone.
fn with_overload(trouble: Str, why: Collapse) -> Text {
  in_full = "{trouble}. {collapse(why)}"
  if in_full.char_count() <= longest_full_overload { in_full } else { "{trouble}: {figures(why)}" }
}

fn collapse(why: Collapse) -> Text {
  if why.supports.is_empty() {
    return "Unsupported! What's marked × weighs {why.weight}, and would have no way to the ground or a tie."
  }

  "Overloaded! What's marked × would put {figures(why)}"
}

fn figures(why: Collapse) -> Text {
  // A long list wouldn't fit, and each of them is marked on the screen.
  names = if why.supports.size > 2 {
    "the {why.supports.size} supports marked !!"
  } else {
    why.supports.map(support => member(support, why)).join(" and ")
  }

  "{why.weight} on {names}, which can take {why.limit}."
}

fn member(support: Member, why: Collapse) -> Text {
  match support {
    :tie(spot) => "the tie at lift {spot.lift}"
    :piece(span) if span.kind() == :board => "the board at lift {span.first.lift}"
    :piece(span) if why.spots.has(span.first) => "the pole hanging from lift {span.second.lift}"
    :piece(span) => "the pole under lift {span.second.lift}"
  }
}

pub fn deletion_question(name: Str) -> Text {
  "Delete {name}? Press y, or any other key to keep it."
}

pub fn redraw_question(setback: Setback) -> Text {
  Setback { from_turn, to_turn } = setback
  "Your job would go back from turn {from_turn} to {to_turn}. Press y to keep this shape."
}

pub fn notice(remark: Notice?) -> Text {
  reason = remark else return ""
  match reason {
    :is_original => "The original three can't be redrawn or deleted."
    :limit(:above_clock) => "The cursor can't go above the clock's lift."
    :limit(:below_ground) => "The cursor can't go below the ground."
    :limit(:too_narrow) => "A lift needs at least 1 bay open."
    :limit(:ground_too_narrow) => "The ground needs at least 2 bays open."
    :limit(:too_wide) => "A lift can't have more than {bay_count} bays open."
    :limit(:ground_is_rotten) => "The ground's masonry stays rotten."
    :limit(:too_tall) => "The clock can't be higher than lift {max_lift}."
    :limit(:too_short) => "The clock can't be lower than lift 1."
    :limit(:ground_stays) => "The ground can't be removed."
    :bad_name(:empty) => "A name can't be empty."
    :bad_name(:unprintable) => "A name can have only printable ASCII characters."
    :bad_name(:too_long) => "A name can't have more than {max_name_size} characters."
    :bad_name(:taken) => "Another tower already has that name."
    :job_went_back(Setback { from_turn: from, to_turn: to }) =>
      "The new shape rules out turn {to + 1} of {from}. Your job is back at turn {to}."
  }
}

pub fn par_or_draft(page: Page) -> Text {
  if page.par() is some(par) { "par {par}" } else { "draft" }
}

pub fn ending(page: Page) -> Text {
  turns = page.attempt.job.turns
  par = page.par() else panic("a tower that's been finished has a par")
  margin = (turns - par).abs().with_noun("turn", "turns")
  score = if turns == par {
    "Right on par"
  } else if turns < par {
    "{margin} under par"
  } else {
    "{margin} over par"
  }

  verdict = match page.milestone() {
    some(:set_par) => "Its par is now {par}."
    some(:beat_best) => "A new best! {score}."
    none => "{score}."
  }

  "DONG! The clock is going, and everyone is safely down. {verdict} Press q for another tower, or r to try again."
}

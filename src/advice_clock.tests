// The advice takes any way to the clock first, and else crosses to it on the clock's lift.
import /test/walkthroughs { walkthroughs }
import ./advice_offers { advice_after, expect_good_advice }
import ./helpers {
  Player, barn, gatehouse, is_accepted, job_after, message_after, mushroom, sound_keep, stages,
}
import ./job { Job }
import ./original_towers { originals }
import ./plain_model { ways_to_clock }
import ./random_play { Choices, advice_for, check_advice, likely_steps }
import ./tower { Direction, Tower }

// Following a way

test "with no poles left, a way that's already fixed is still followed to the clock" {
  var player = Player.on(gatehouse, walkthroughs[0].lines()[0] + "vvvvvvvvvvvs^s^^^^^^^^^^>t2$w^w")
  expect player.job().turns == 111 and player.message().ends_with("Climb to it with ↑.")
  player.press("v")
  expect player.message().ends_with("Climb to it with ↑.")
  player.press("<")
  expect player.message().ends_with("Walk to it with →.")
}

test "a way to the clock may begin by leading away from it" {
  expect advice_after(mushroom, "<w^d>w<v>").ends_with("Walk around to it with ←.")
  expect advice_after(mushroom, "<w^d>w<w^").ends_with("Climb down with ↓ to get around to it.")
}

test "of two shortest ways to the clock, one that isn't too heavy is named" {
  (tower, keys) = (Tower.from_drawing("..S\n...#\n...#"), "<w^w^d>tsvad>1<2$3<$")
  job = job_after(tower, keys)
  expect ways_to_clock(job) == [:up, :right] and not is_accepted(job, :move(:right))
  expect advice_for(job).ends_with("Climb to it with ↑.")
}

test "a way to the clock comes before a tie, unless its first step is too heavy" {
  expect Player.on_low(">w^w^w^q" + "e+$$" + "$w").message().ends_with("Climb to it with ↑.")
  step = "qn" + "-".repeat(13) + "$Step$"
  expect message_after(step + "$<w^d>2d<$").starts_with("A step toward the clock would overload")
}

test "where a step toward the clock is too heavy, a tie is offered if one would go in" {
  ledge = Tower.from_drawing(".#\n..S\n..#")
  expect advice_after(ledge, "w^a<w12>$").contains("Press t to tie")
  expect advice_after(ledge, "w^a<w12>$t").starts_with("A step toward the clock would overload")
}

// Crossing

test "on the clock's lift, no mate is asked for to go higher" {
  expect Player.on_low("w^w^w^").message()
    == "The clock is on this lift. Press d to fix a board toward it."
  expect Player.on_low("w^w^w^d").message().ends_with("Walk to it with →.")
}

test "on the clock's lift, the advice is to cross to it, or says why not" {
  expect advice_after(barn, "w^w^").contains("Press d to fix a board toward it.")
  expect advice_after(barn, "w^w^d").contains("Walk to it with →.")
  expect advice_after(barn, "w^w^d>12<$").starts_with("A step toward the clock would overload")
  expect advice_after(barn, "p<w^d>12$dw^ad>").contains("but one here would overload something.")
}

// Every stage and random play, against the plain model

const arrows: List<(Direction, Text)> = [(:up, "↑"), (:down, "↓"), (:left, "←"), (:right, "→")]

fn expect_sent_to_clock(job: Job, message: Str) {
  (layout, clock) = (job.site.layout, job.tower.clock())
  here = layout.scaffolder
  if job.is_mended or here == clock or layout.pieces().is_empty() { return }

  named = arrows.filter(((_, arrow)) => message.contains("with {arrow}")).map(((way, _)) => way)
  expect named.all(way => is_accepted(job, :move(way)))

  ways = ways_to_clock(job)
  can_tie = not layout.ties.has(here) and is_accepted(job, :tie_or_untie)
  has_board = layout.pieces().any(span => span.first == here and span.kind() == :board)
  if ways.is_empty() and here.lift < clock.lift {
    expect not message.contains("clock")
  } else if ways.any(way => is_accepted(job, :move(way))) {
    expect named.size == 1 and ways.has(named[0]) and message.contains("clock")
  } else if can_tie {
    expect message.contains("Press t to tie")
  } else if not ways.is_empty() or (has_board and not is_accepted(job, :move(:right))) {
    expect message.starts_with("A step toward the clock would overload something.")
  } else {
    expect message.starts_with("The clock is on this lift.")
  }
}

test "at every stage, a way to the clock comes first, and then crossing to it" {
  for stage in stages { expect_sent_to_clock(stage, advice_for(stage)) }
}

// Jobs with a way to the clock, or two, or most of one.
const near_the_clock: List<(Tower, Text)> = [
  (barn, "w^w^d>d<"),
  (barn, "w^w^d>12<$"),
  (barn, ">>w^wa<s"),
  (barn, "<w^w^d>d>d<<vv"),
  (mushroom, "<w^d>w"),
  (sound_keep, "w^w^d2$w^w^w^"),
  (sound_keep, ">w^w^a<s^v2$>w^w^w"),
  (originals[gatehouse].tower, ">w^w^w^a2t$w^w^w^a3$w^w^w^at1$w^w^w^dvvvvvvvvvvvs^s^^^^^^^^^^>t2$"),
]

test "whatever the player does, a way to the clock comes first, and then crossing to it" (
  choices: Choices,
) {
  set_time_limit(120s)
  for (tower, opening) in near_the_clock {
    check_advice(tower, opening, likely_steps(choices), (job, message) => {
      expect_sent_to_clock(job, message)
      if not job.site.layout.pieces().is_empty() { expect_good_advice(job) }
    })
  }
}

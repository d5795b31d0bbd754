// The advice offers just the calls that would be accepted, going up and once I'm down.
import ./helpers { Player, gatehouse, is_accepted, message_after, sound_keep }
import ./job { Job }
import ./layout { Mate }
import ./original_towers { originals }
import ./random_play { Choices, check_advice, likely_steps }
import ./tower { Tower }

test "going up, only the mates who can come are offered" {
  expect message_after(">w^w^w^tas")
    == "Any higher is out of reach. Your mates have no way to get here. Rebuild it."
  expect message_after(">w^w^w^tass").contains("Call a mate here with 1, 2 or 3, and wait")
  expect message_after(">w^w^w^a2t$sw^w^w^at").contains("Call a mate here with 2, and wait")
  expect message_after(">w^w^w^ta13$sw^w^w^at").contains("Call a mate here with 1 or 3, and wait")
}

test "once down, the advice names the first mate who has no way down" {
  expect Player.on_low(">w^w^w^ta1$mvwvv").message()
    == "You're down, but Ada has no way down. Rebuild their way down, or undo with u."
  expect Player.on_low(">w^w^w^ta32$mvwvv").message().contains("Ben has no way down.")
  expect Player.on_low(">w^w^w^ta1$mvvv").message().contains("Call the others with 1, 2 and 3,")
}

// Random play

fn expect_calls_answered(job: Job, message: Str) {
  layout = job.site.layout
  here = layout.scaffolder
  (_, call) = message.cut_text("Call ")
  offered = Mate.all.filter(mate => (call else "").contains("{Int(mate) + 1}"))
  able = Mate.all.filter(mate => is_accepted(job, :call(mate)))
  expect offered.all(mate => able.has(mate))

  is_calling_up = message.starts_with("Any higher is out of reach.") and layout.is_platform(here)
  if is_calling_up { expect offered == able }
  expect message.contains("no way to get here") == (is_calling_up and able.is_empty())

  if job.is_mended and here.is_on_ground() {
    match Mate.all.first_where(mate => not able.has(mate)) {
      some(mate) => expect message.contains("{mate.title} has no way down") and offered.is_empty()
      none => expect offered == able
    }
  }
}

// Jobs in which the way is taken out for all three mates, for two or for one.
const broken_ways: List<(Tower, Text)> = [
  (sound_keep, ">w^w^w^tas"),
  (originals[gatehouse].tower, ">w^w^w^a2t$sw^w^w^at"),
  (originals[gatehouse].tower, ">w^w^w^ta13$sw^w^w^at"),
  (sound_keep, ">w^w^ta3$w^w^w^ta2$mvwvvwvv"),
]

test "whatever the player does, they're offered just the calls that would be accepted" (
  choices: Choices,
) {
  set_time_limit(120s)
  for (tower, opening) in broken_ways {
    check_advice(
      tower,
      opening,
      likely_steps(choices),
      (job, message) => expect_calls_answered(job, message),
    )
  }
}

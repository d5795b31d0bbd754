// Which advice is given when. Each rule of the advice has a file of its own:
// - advice_clock.tests: following a way to the clock, and crossing to it
// - advice_offers.tests: the keys for a pole, a board or a tie, and what's in their way
// - advice_poles.tests: Enter, p, a chain of mates, and a pass that's too heavy
// - advice_calls.tests: which mates can be called
import /test/walkthroughs { walkthroughs }
import ./helpers { Player, message_after, old_crooked, screen_after }

test "the advice follows the job" {
  expect screen_after("").contains("press w to fix a pole")
  expect screen_after(">w^w^w^").contains("This masonry is sound.")
  expect screen_after(">w^w^w^t").contains("Fix a board")
  expect screen_after(">w^w^w^ta").contains("Call a mate here")
  expect screen_after(">w^w^w^ta2w^").contains("wait for your mates")
  expect screen_after(">w^w^w^tw^").contains("a chain of mates")
  expect screen_after(walkthroughs[0].lines()[0]).contains("No poles are left.")
  expect screen_after(walkthroughs[0].cut('m').0).contains("Press m")
  expect screen_after(walkthroughs[0].cut('m').0 + "m").contains("Now get everyone down.")
}

test "the opening hint names w anywhere until a piece has been fixed, and then only where it works" {
  expect Player.on(old_crooked, ">>").message().starts_with("Get to the clock.")
  expect Player.on(old_crooked, "ww>").message().starts_with("Get to the clock.")
  expect Player.on(old_crooked, "ww>>").message().starts_with("No pole is in reach.")
}

// advice_clock.tests has the order of a way to the clock and a tie.
test "where two pieces of advice apply, the earlier in the order is given" {
  // Mending and a tie.
  expect Player.on_low(">w^w^w^").message().starts_with("You're at the clock.")

  // A tie, and no poles left.
  expect message_after(walkthroughs[0].lines()[0] + ">").contains("Press t to tie")

  // Getting a pole, and posting a mate.
  expect message_after("w^w^w^w^").starts_with("No pole is in reach.")

  // Posting a mate, and climbing the pole above.
  expect message_after("w^w^w^w").starts_with("Any higher is out of reach.")
}

// Which advice is given when. Each rule of the advice has a file of its own:
// - advice_clock.tests: following a way to the clock, and crossing to it
// - advice_offers.tests: the keys for a pole, a board or a tie, and what's in their way
// - advice_poles.tests: Enter, p, a chain of mates, and a pass that's too heavy
// - advice_calls.tests: which mates can be called
import /test/walkthroughs { walkthroughs }
import ./helpers { screen_after }

test "the advice follows the job" {
  expect screen_after("").contains("press w to fix a pole")
  expect screen_after(">w^w^w^").contains("This masonry is sound.")
  expect screen_after(">w^w^w^t").contains("Fix a board")
  expect screen_after(">w^w^w^ta").contains("Call a mate here")
  expect screen_after(">w^w^w^ta2w^").contains("wait for your mates")
  expect screen_after(">w^w^w^tw^").contains("a chain of mates")
  expect screen_after(walkthroughs[0].lines()[0]).contains("No poles are left.")
  expect screen_after(walkthroughs[0].cut('m').0).contains("Press m")
  expect screen_after(walkthroughs[0].cut('m').0 + "m").contains("Now get everyone down.")
}

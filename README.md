# Twelve Poles Up

A puzzle for the terminal. The clock at the top of a crooked tower has stopped, and you have twelve
poles, six boards, three ties and three mates. It isn't enough to get there. Tie in to the wall,
take down what's below you, have your mates pass it up, mend the clock, and get everyone down again.
There are three towers, each with a par to beat.

    stet build
    tmp/main

It needs a UTF-8 terminal of at least 80 by 24, and saves nothing.

## Keys

| Key | What it does |
|-|-|
| arrows | Climb a pole, or walk a board or the ground |
| `w` `s` | Fix or remove the pole above you, or below you |
| `a` `d` | Fix or remove the board to your left, or your right |
| `t` | Tie to the sound masonry `[◆ ]` beside you, or untie |
| `1` `2` `3` | Call a mate to take up a post on your platform |
| `p` | Have the mates pass spares up, hold them, or pass them down |
| `m` | Mend the clock, from the spot marked `◎` |
| Space, Enter | Wait one turn, or until the mates have nothing to do |
| `u` `r` | Undo, or start again |
| `?` `q` | Help, or go to the menu, where `q` quits |

To begin the Gatehouse, press `→`, and then `w` and `↑` three times over. Tie in with `t`, fix a
board with `a`, call Ben with `2`, and press Enter. He climbs up, and the others pass him spares.

## Rules

- **Loads.** A person weighs 5 and a part 2. A pole takes 40 standing or 18 hanging, a board 24 and
  a tie 30. The number on each piece is its load. When one way to the ground or the wall is full,
  the rest of the load takes another.
- **Refusals.** Anything that would leave something unsupported or overloaded is refused. What
  would fall is marked `×`, and what would give way is marked `!!`.
- **Reach.** Nobody climbs with a part in hand. A mate at a post hands you parts and takes them from
  you, up to 3 lifts and 2 bays away, and passes one a turn to another mate within that reach. You
  can also use the stack that you're standing by.
- **Platforms.** A post or a stack needs the ground, or either end of a board. Each end has room for
  4 spare poles and 2 spare boards.

## What's proved and what's tested

Proved, for every action in every state:
- At each joint above the ground, the loads that leave equal its own weight plus the loads that
  arrive. No load is over its limit, which is checked as each unit is traced.
- When tracing fails, the joints that it names do outweigh their supports, so no other way of
  sharing the load would have worked. Turning poles, boards and people into weights and limits, for
  this and the last, is only tested.
- There are always twelve poles and six boards. At most three ties are in the wall, all in sound
  masonry.
- A part that moves in a turn goes just one reach: between two mates at their posts, in the
  direction that you called, or between a stack within your reach and a piece at your spot.
- A refused action leaves the job as it was.
- The job counts as finished exactly when the clock has been mended, from its spot, and all four
  people are on the ground.

Only tested: that actions which should be allowed are, that mates do pass and find their way, that
people keep to the scaffolding, undo, and the screens and their highlights. Each tower has a
walkthrough that finishes in par, and random play is compared with a separate model of the loads.

# Reviews

Keys are typed in the built program, with no book, on a screen of 80 by 24. `^ v < >` are the arrows
and `$` is Enter.

## 2027-01-07, at 9c7b296

Two small bugs, both in the advice. I found no wrong load, turn or score, no panic, and no lost work
other than what's listed for the owner below.

### What I tried
- The ticket's seven cases, and 188 random redraws after about 11,000 random keys. The game was killed
  and reopened around them. Where a job was kept whole, its turn and sidebar were compared with
  those of a copy of the book that wasn't redrawn, for up to six undos.
- Books that are empty, cut short, doubled, replaced in use, a pipe, a folder, or behind a link, a
  dangling link or a loop. Odd paths and values of HOME, a second game, and no terminal. Saving that
  fails, followed by `q`, Ctrl-C, SIGTERM, SIGHUP or a closed terminal.
- Odd, taken and pasted names, other keys after `x`, a tower of 19 zigzag lifts, and resizing each
  screen from 0 by 0 to 500 by 300.
- A try of 8,000 turns, mostly Space. A key took 8 ms, and redrawing 26 ms.
- The advice on the last steps to the clock, on the original towers and on drawn ones.

### Bugs

**1. One step from the clock, the advice sends me away for poles or mates that I don't need.**
NOTES.md says that the advice "says to climb or walk on, or what's in the way". In each of these
nothing is in the way, and one arrow reaches the clock.

| Keys, from the menu | The right advice | What it says |
|-|-|-|
| `$>w^w^w^a2t$w^w^w^a3$w^w^w^at1$w^w^w^dvvvvvvvvvvvs^s^^^^^^^^^^>t2$w^w` (the Gatehouse, turn 111) | Climb the pole above with ↑ | "No poles are left. Once a tie can take the load, go to just above the lowest and press s." |
| `n--$A$$>w^w^w^a2t$w^w^w^a3$w^w^w^at1$w^w^w^d` (12 lifts, turn 68) | Walk to the clock with → | The same |
| `n-----------$A$$w^w^w^d` (3 lifts, turn 7) | Walk to the clock with → | "Any higher is out of reach. Call a mate here with 1, 2 or 3, and wait with Enter." |

The first is the Gatehouse's own walkthrough. The other two walkthroughs get the same advice under
their last pole, St Botolph's at turn 129 and Old Crooked at turn 163. A player who trusts it climbs
back down the tower, and it counts against their score.

**2. The advice says to call a mate when none can be called.** After `$>w^w^w^tas`, at turn 10, it
says "Call a mate here with 1, 2 or 3, and wait with Enter." All three keys are refused, as in "Ada
has no way to get here." By the same line of NOTES.md it should say what's in the way, which is that
the pole below me is out.

### For the owner to decide
- **A redraw can throw away most of a job, with no question first and no way back.** README.md says
  so, and it's the open question in NOTES.md, but the ticket says that the job stays as it stood. The
  menu tells me only once the moves are gone, and drawing the old shape again doesn't restore them.
  Should the game ask first? Each of these begins with `n$Copy$$`, and the last two lose a job that
  would fit the new shape just as it stands:
  - `>w^w^w^a2t$w^w^w^a3$w^w^w^at1$qe`, `v` 13 times, `+$$`. A lift that's added low down moves every
    sound stone up, and turn 61 goes back to 9.
  - `>w^w^w^tta2$w^w^w^a3$w^w^qe`, `v` 11 times, `s$$`. Lift 3 turns rotten. Its tie came out a turn
    after it went in, but turn 29 goes back to 7.
  - `>><w^w^w^a2$w^w^qe`, `v` 14 times, `<$$`. The ground is narrowed. Nothing was built in that bay,
    but I once stepped there, so turn 20 goes back to 0.
- **A running game overwrites whatever is at the book's name, without warning.** A backup that's
  copied over the book during a game is lost at the next change. If the `.lock` file is deleted
  during a game, a second game opens the same book, and a tower that it adds is lost when the first
  game next saves.

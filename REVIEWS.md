# Reviews

Keys are typed in the built program, with no book, on a screen of 80 by 24. `^ v < >` are the arrows
and `$` is Enter.

## 2027-01-07, at 9c7b296

Two small bugs, both in the advice. I found no wrong load, turn or score, no panic, and no lost work
other than what's listed for the owner below.

### What I tried
- The ticket's seven cases, and 188 random redraws after about 11,000 random keys. The game was killed
  and reopened around them. Where a job was kept whole, its turn and sidebar were compared with
  those of a copy of the book that wasn't redrawn, for up to six undos.
- Books that are empty, cut short, doubled, replaced in use, a pipe, a folder, or behind a link, a
  dangling link or a loop. Odd paths and values of HOME, a second game, and no terminal. Saving that
  fails, followed by `q`, Ctrl-C, SIGTERM, SIGHUP or a closed terminal.
- Odd, taken and pasted names, other keys after `x`, a tower of 19 zigzag lifts, and resizing each
  screen from 0 by 0 to 500 by 300.
- A try of 8,000 turns, mostly Space. A key took 8 ms, and redrawing 26 ms.
- The advice on the last steps to the clock, on the original towers and on drawn ones.

### Bugs

**1. One step from the clock, the advice sends me away for poles or mates that I don't need.**
NOTES.md says that the advice "says to climb or walk on, or what's in the way". In each of these
nothing is in the way, and one arrow reaches the clock.

| Keys, from the menu | The right advice | What it says |
|-|-|-|
| `$>w^w^w^a2t$w^w^w^a3$w^w^w^at1$w^w^w^dvvvvvvvvvvvs^s^^^^^^^^^^>t2$w^w` (the Gatehouse, turn 111) | Climb the pole above with ↑ | "No poles are left. Once a tie can take the load, go to just above the lowest and press s." |
| `n--$A$$>w^w^w^a2t$w^w^w^a3$w^w^w^at1$w^w^w^d` (12 lifts, turn 68) | Walk to the clock with → | The same |
| `n-----------$A$$w^w^w^d` (3 lifts, turn 7) | Walk to the clock with → | "Any higher is out of reach. Call a mate here with 1, 2 or 3, and wait with Enter." |

The first is the Gatehouse's own walkthrough. The other two walkthroughs get the same advice under
their last pole, St Botolph's at turn 129 and Old Crooked at turn 163. A player who trusts it climbs
back down the tower, and it counts against their score.

**2. The advice says to call a mate when none can be called.** After `$>w^w^w^tas`, at turn 10, it
says "Call a mate here with 1, 2 or 3, and wait with Enter." All three keys are refused, as in "Ada
has no way to get here." By the same line of NOTES.md it should say what's in the way, which is that
the pole below me is out.

### For the owner to decide
- **A redraw can throw away most of a job, with no question first and no way back.** README.md says
  so, and it's the open question in NOTES.md, but the ticket says that the job stays as it stood. The
  menu tells me only once the moves are gone, and drawing the old shape again doesn't restore them.
  Should the game ask first? Each of these begins with `n$Copy$$`, and the last two lose a job that
  would fit the new shape just as it stands:
  - `>w^w^w^a2t$w^w^w^a3$w^w^w^at1$qe`, `v` 13 times, `+$$`. A lift that's added low down moves every
    sound stone up, and turn 61 goes back to 9.
  - `>w^w^w^tta2$w^w^w^a3$w^w^qe`, `v` 11 times, `s$$`. Lift 3 turns rotten. Its tie came out a turn
    after it went in, but turn 29 goes back to 7.
  - `>><w^w^w^a2$w^w^qe`, `v` 14 times, `<$$`. The ground is narrowed. Nothing was built in that bay,
    but I once stepped there, so turn 20 goes back to 0.
- **A running game overwrites whatever is at the book's name, without warning.** A backup that's
  copied over the book during a game is lost at the next change. If the `.lock` file is deleted
  during a game, a second game opens the same book, and a tower that it adds is lost when the first
  game next saves.

## 2027-01-07, second look, at 4722e67

Two more small bugs, again in the advice. I found no wrong load, turn or score, no panic and no lost
work. The code hasn't changed since the first review, so what it found is still open.

### What I tried
- About 3 million states of random play, from all along the three walkthroughs. In each I tried what
  the advice says, let a held-up mate wait a turn, and looked for a load that hangs though it has a
  way down. No load did, and no mate was left held up while another way to their post was open.
- 1,050 random steps of finishing, undoing, starting again, renaming, redrawing and reopening, against
  a separate model of the turn, par, best and ending. The books were begun by the games at 93f1f91 and
  ed47fce, and then opened by this one.
- 150 kills while keys were being saved. The book always opened, and no stray file was left.
- Old Crooked finished 100 times in one book: it opened in 0.7 s, and a key took 19 ms. At 500 times
  that's 3.3 s and 81 ms, with 630 MB of memory.
- Ctrl-Z at the question before a deletion, a second game while the first is suspended, function and
  modified keys, a paste during a job, NO_COLOR, and other values of TERM and LANG.

### Bugs

**3. The advice says to wait for a pole while the mates are carrying the poles away.** After
`$>w^w^w^a2t$w^w^w^a3$ppw^w^`, at turn 41, the mates are passing down, and it says "No pole is in reach
yet. Press Enter to wait for your mates." It should say to press `p` until they pass up, since `p` and
one Space bring a pole at turn 42. Enter sends every spare to the ground, and only then is `p` named.
Doing as I'm told, I'm building again at turn 53, where `p` and Enter would have had me at it by 46.
Those turns count against my score.

**4. The advice asks for a chain within 3 lifts when it's the bays that are too many.** After
`v$>w^d>`, at turn 5 on St Botolph's, it says "No pole is in reach. Spares need a chain of mates, each
within 3 lifts of the next." All three mates and every spare are just one lift below me, so that's
already so. NOTES.md says that the advice says what's in the way, which is that I'm 3 bays from them
and they reach 2. One `←` brings the poles within reach. `v$w>>` gets the same advice with all four of
us on the ground.

### For the owner to decide
- **On the way down, following the advice can strand a mate.** NOTES.md promises good advice only
  until the clock is mended. After `n-----------$A$$>w^w^w^ta1$m`, Ada is posted at the top, and it
  says "Take out poles above you with w". So `vw` takes out her only way down, with no warning. After
  `vv` it says "Call the others with 1, 2 and 3", and `1` gets "Ada has no way to get here." Undo or
  rebuilding mends it. Should the advice say to bring the mates down first?
- **A mate can be shown as held up who never has to wait.** After `vv$<w^d>3$pp2` it says "Ben can't
  take the next step. Overloaded!", with 26 on a board that takes 24. Space has him take that very
  step, since Col first passes a pole down. The figure is right for the scaffolding as it stands, but
  rule 11 says that a reason is true. Should the message allow for the passes that come first?

## Since then

Bugs 1 to 4 are fixed, and a redraw now asks before it takes a job back. The owner kept the other
three behaviors as they are, and README.md describes them.

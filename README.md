# Twelve Poles Up

A puzzle for the terminal. The clock at the top of a crooked tower has stopped, and you have twelve
poles, six boards, three ties and three mates. It isn't enough to get there. Tie in to the wall,
take down what's below you, have your mates pass it up, mend the clock, and get everyone down again.
There are three towers, each with a par to beat, and you can draw more.

    stet build
    tmp/main [--book FILE]

It needs a UTF-8 terminal of at least 80 by 24.

## Keys

| Key | What it does |
|-|-|
| arrows | Climb a pole, or walk a board or the ground |
| `w` `s` | Fix or remove the pole above you, or below you |
| `a` `d` | Fix or remove the board to your left, or your right |
| `t` | Tie to the sound masonry `[◆ ]` beside you, or untie |
| `1` `2` `3` | Call a mate to take up a post on your platform |
| `p` | Have the mates pass spares up, hold them, or pass them down |
| `m` | Mend the clock, from the spot marked `◎` |
| Space, Enter | Wait one turn, or until the mates have nothing to do |
| `u` `r` | Undo, or start again |
| `?` `q` | Help, or go to the menu, where `q` quits |

To begin the Gatehouse, press `→`, and then `w` and `↑` three times over. Tie in with `t`, fix a
board with `a`, call Ben with `2`, and press Enter. He climbs up, and the others pass him spares.

## The site book

The book is the file that `--book` names, or else `.twelve-poles` in your home folder. It keeps your
towers, the one that's chosen, and each tower's job, with all of its undo. It also keeps each tower's
*best*, which is the fewest turns in which you've finished it.

Each change is saved before it's shown. If saving fails you can play on, and the screen says that
your work isn't saved until a later change saves it all. If the book can't be opened, is damaged,
breaks the rules or is in use by another game, the game says which, exits with 1 and leaves it alone.
Replacing the book, or deleting its `.lock` file, during a game can lose work.

## Towers of your own

In the menu, `n` draws a new tower, starting from the chosen one's shape. `e` redraws one of yours,
and `x` and then `y` deletes one.

| Key | What it does while you draw |
|-|-|
| `↑` `↓` | Move the cursor to another lift |
| `←` `→` | Move that lift's wall, leaving 1 to 4 bays open, and at least 2 on the ground |
| `s` | Switch its masonry between rotten and sound. The ground's stays rotten |
| `+` `-` | Insert a copy of it above, or remove it. The clock is in the top lift, from 1 to 19 |
| Enter | Name the tower, and then keep it |
| Escape | Abandon the drawing |

A name is 1 to 20 printable ASCII characters, and differs from every other tower's. Your tower may be
impossible, so it's a *draft* until you first finish it, which sets its par. A new name alone loses
nothing.

Keeping another shape makes it a draft again, with no par and no best, but **you keep your job**: the
scaffolding, the ties, the stacks, the four of you, the mates' posts, the setting of `p` and the turn.
Undo goes back as far as turn 0, and whatever came before you last started again is dropped. Finishing
the job sets the par and the best, and counts all of its turns. There are two exceptions:
- A job that's already finished starts afresh.
- If the new shape wouldn't have allowed one of your moves, the job goes back to just before the
  first such move. That happens if you've tied where there's no longer sound masonry, built or
  walked where there's now wall, built above the clock's new lift, or mended a clock that has now
  moved. It counts even if you've since taken the tie or the piece out. **The game asks first,** and
  says from which turn to which. `y` keeps the shape, and the moves from there on are lost. Any other
  key goes back to shaping the drawing, with the name that you typed remembered.

## Rules

- **Loads.** A person weighs 5 and a part 2. A pole takes 40 standing or 18 hanging, a board 24 and
  a tie 30. The number on each piece is its load. When one way to the ground or the wall is full,
  the rest of the load takes another.
- **Refusals.** Anything that would leave something unsupported or overloaded is refused. What
  would fall is marked `×`, and what would give way is marked `!!`. If a piece could come
  out but is too heavy to stack, the message says so. It also says when weight stops a mate's pass.
- **Reach.** Nobody climbs with a part in hand. A mate at a post hands you parts and takes them from
  you, up to 3 lifts and 2 bays away, and passes one a turn to another mate within that reach. You
  can also use the stack that you're standing by. Mates on the same lift don't pass to each other,
  and the advice that asks for a chain of mates doesn't mention that.
- **Platforms.** A post or a stack needs the ground, or either end of a board. Each end has room for
  4 spare poles and 2 spare boards.
- **Mates on the move.** Taking out a mate's only way down is allowed, with no warning. A held-up
  mate's reason is about the scaffolding as it stands, before next turn's passes, so they may still
  take the step in that turn.

## What's proved and what's tested

The claims state the rules with their own figures, apart from the code, mostly in src/statics.stet,
src/placement.stet, src/allowed.stet and src/crew_rules.stet.

An *action* is a key that takes one turn: an arrow, `w` `a` `s` `d`, `t`, `1` `2` `3`, `m` or Space.
The rules about a turn are proved of actions. That Enter is just a run of such turns, each one
counted, is only tested. So is what `p`, undo and starting again do to a job.

Proved, for every action in every state:
- **It stands.** At each spot above the ground, the loads that leave equal the weight of the people
  and parts there plus the loads that arrive. Only a fixed piece carries load, or a tie that has a
  piece at its own spot. Nobody is above the ground without a piece at their spot.
- **The loads that the screen is given** are those traced ones, each with its own piece or tie, its
  limit, and whether it hangs.
- **An action is refused just when the rules say so.** In particular, a piece comes out exactly when
  there's a stack within reach with room for it, no post or stack loses its platform, and there's
  some way of sharing the load afterward. A refused action leaves the job as it was. An accepted one
  fixes, removes or ties just what was asked for.
- **A collapse is real, and rightly explained.** The spots that it names outweigh their supports, so
  no other way of sharing the load would work. The supports that it names are just those that hold
  them, and its weight and limit are right. It names everything that would have no support at all,
  but of several overloads it may name only one. For a removal, it happens even without the weight
  of the part itself.
- **A piece is said to be too heavy to stack** only if everything would stand without it, and no
  stack within reach can take it. The stack that's named is within reach and has room, and the
  overload is the one that the part would bring there.
- **A pass is said to be too heavy** only if the rules would allow it but for its weight, and the
  overload is the one that it would bring. Whoever is named for receiving a pass or keeping a stack
  is the lowest-numbered mate at their post there.
- **A mate is said to be cut off from their post** only if no way leads there. They're said to be too
  heavy to go on only if some step from where they stand would bring the collapse that's shown. That
  it's the step toward their post is only tested.
- **Nobody goes more than one step in a turn,** and that's along a piece or the ground. A mate at a
  post stays there until called.
- **A part that moves in a turn goes just one reach:** between two mates who are at their posts for
  the whole turn, in the direction that you called, or between a stack within your reach and a piece
  at your spot.
- **Everything is in its place.** There are always twelve poles and six boards. A span holds at most
  one part, of the right kind, and is clear of the masonry. Every post and stack is on a platform,
  and a stack above the ground is within its room. At most three ties are in the wall, at different
  spots, all in sound masonry.
- **The job counts as finished** exactly when the clock has been mended, from its spot, and all four
  people are on the ground.

Proved of the book:
- **A best, or the par of a tower of yours, is the turns of a finished job** on that tower, in its
  present shape. While you play, only a finish changes either: the first sets a draft's par, and the
  best is the fewest turns yet. Undo and starting again leave them.
- **Redrawing** in the same shape changes only the name. Another shape makes the tower a draft with
  no best. Its job then keeps the rules above on the new shape, however far you undo. A job that was
  finished starts afresh, with nothing to undo. How much of an unfinished job is kept is only tested.
- **Keeping a shape doesn't take an unfinished job back unless you've agreed.** Asking leaves the book
  as it was, and the question's turns are the job's own and the one that keeping the shape gives.
  That only `y` agrees, and that those turns are the ones on the screen, is only tested.
- **Playing, undoing, adding, redrawing or deleting one tower leaves every other as it was.** The
  original three always come first, with their names and shapes.
- **Every name is within the limits, and no two are the same.** A key that shapes a drawing is refused
  just when it would break a limit. A refused key or name changes nothing.

Checked at run time: no load is over its limit, which is checked as each unit is traced. The book
holds moves, and opening it plays each job and each score's finish again by the rules. It's refused
unless that gives just what it holds. The proofs are about calls that return, so they don't rule out
a panic or an endless search.

Only tested:
- That mates do pass, one spare a turn each, and do walk, by a shortest way that keeps out of the
  masonry. Random play is compared with plain models of those, of the loads and of undo.
- Which way a load takes when it has several, and that it hangs only where it can't go down or along.
- Which stack a part comes from or goes to, and which reason is given when a refusal isn't a collapse.
- That a mate who's stopped by weight is reported at all, and has no other pass to make, and which
  mate and pass come first. Random play is compared with a plain model.
- The advice: that a way to the clock comes first and is a shortest one, that Enter or `p` is named
  just when it would help, and that a chain is asked for only when nothing else applies. Also that a
  call or a step that's offered is accepted, and that a key that's offered for a pole, a board or a
  tie does fix one. Random play is compared with plain models.
- That the advice, and each kind of overload, is whole on a screen of 80 by 24.
- The keys, the words and the drawing. Along the walkthroughs and in random play, each load and each
  mark of a refusal is read back from the drawn scene. So are the people and spares on crowded boards.
- That each original tower can be finished. Each has a walkthrough that does so in par.
- That redrawing keeps an unfinished job and its undo as they stood, and takes it back only as far as
  it must. Random play on randomly redrawn towers is compared with a plain model.
- That reopening changes nothing. Random play that's reopened is compared with the same play that
  isn't, and whole games are quit, killed and reopened on a simulated machine.
- The file: that a damaged book or one that's in use is refused and left alone, that a power cut
  leaves a whole book, and the warning when saving fails.
- That a key reaches the proved rule for it, on the chosen tower. What each key does to a drawing,
  and when the ending announces a par or a new best.
- That a book of 20 towers with 500 moves each opens within 2 seconds, and answers a key within 50 ms.
  Keeping another shape plays the job again, so it's the slowest key. That one is timed, at about
  30 ms for 500 of the slowest moves, but no test fails on its time.

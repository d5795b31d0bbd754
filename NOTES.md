# Notes

## Rules that must always hold
1. Nothing and nobody is ever left unsupported or overloaded, whatever I or my mates do.
2. Every unit of weight is traced to the ground or to a tie, and ties go only into sound masonry.
3. If the load has another way to the ground or the wall, I'm not told that it hasn't. When it
   hasn't, I'm shown what would fall or break, and nothing changes.
4. A mate passes a part only to someone within reach, and a part travels one reach in a turn.
5. There are always twelve poles and six boards: no part is lost, and none appears.
6. The job ends when the clock is mended and all four of us are on the ground, and not before.
7. Every par and best is the turns of a real finish of that tower, in its present shape. So every
   tower but a draft can be finished.
8. Nobody goes more than one step in a turn, and only along a piece or the ground.
9. A span holds one part, of the right kind. A stack or a post is on a platform, and a stack is
   within its room.
10. The number on a piece is the load that was traced through that piece.
11. A reason that I'm given is true, and its figures are those that the named pass or removal would
    bring.
12. Quitting or being killed, and opening the book again, changes nothing: every job plays on and
    undoes exactly as it would have. A change is in the book before the screen shows it, or else the
    screen says that my work isn't saved.
13. Nothing that I do to one tower changes another.
14. A book that can't be opened, is damaged, breaks the rules or is in use is left untouched.
15. No redraw takes an unfinished job back without my `y`, and the turns in the question are the
    true ones. Until then the book is unchanged.
16. The advice never offers a call, or a step toward the clock, that would be refused. While nothing
    is fixed it introduces the arrows in general, which isn't an offer of a step. Nor is the `↑`
    that follows an offer of `w`.

## Other rules that a player would notice

### Building
- A fixed part's weight rests half on each of its ends. Ties weigh nothing, and spare ones are on
  the scaffolder's belt. A tie holds a pole or a board, and never a person alone.
- Nothing can be fixed above the clock's lift, and no board along the ground. Scaffolding may be
  left on the tower at the end.
- A part to fix comes from the stack underfoot, or else from the nearest mate. A removed part goes
  to the nearest mate with room, or else underfoot. Masonry doesn't block a reach.
- A piece is too heavy to stack if everything would stand without it, but it would overload
  something on every stack that has room. The overload and marks are for the stack that it would go
  to first. That's named for the lowest-numbered mate who's at their post there. If there's none,
  it's mine.
- Undo has no limit. It takes back a whole wait by Enter, and also a restart. Any `p` since then
  goes with it. Starting again sets the mates to pass upward, except at turn 0, where it does
  nothing.

### The mates
- In a turn the scaffolder acts, then the mates pass, and then each mate who's on the way to a post
  takes one step. A mate on the way leaves their stack behind, and neither gives nor takes parts,
  even in the turn in which they arrive.
- A mate tries just one shortest way. If their next step would overload something, or their way has
  been taken out, they wait, and the reason is shown.
- A mate passes to the farthest mate within reach who has room, and picks the kind that the stack is
  shorter of. Mending the clock sets the mates to pass downward.
- A mate is stopped by weight when they're at their post and could pass a spare, but for overloading
  something, and have no other pass to make. Once the mates have nothing left to do, I'm told of the
  lowest-numbered such mate and the pass that they'd try first, with its overload and marks.

### The screen
- The message is the first of these that applies: the ending, a refusal, a mate who's held up, a
  mate who's stopped by weight if my last key was Enter or Space, and the advice.
- Until the clock is mended, the advice is the first of these that applies. From the first piece on,
  it offers to fix a pole, a board or a tie only with a key that would do just that.
  1. While nothing is fixed, it introduces the keys. Once a piece has been in and come out again, it
     does so only where `w` would work. Elsewhere, if no pole is in reach, it sends me to the
     spares.
  2. At the clock, it says to mend it.
  3. If what's fixed leads to the clock, it names an arrow that begins a shortest way. If every such
     step is too heavy, it offers a tie if it can, and otherwise says that weight is in the way.
  4. It offers a tie.
  5. On the clock's lift, it says to walk on or fix a board, or why I can't.
  6. With all twelve poles fixed, it says to take out the lowest.
  7. With no pole in reach, it offers Enter if that wait would leave one within reach. Otherwise it
     names the setting of `p` that would: upward, or else downward, or else holding. If none would,
     it shows a mate who's stopped by weight, or offers Enter if the wait would end with one.
     Failing that it asks for a chain, with a mate at the spares, and gives the reach in lifts and
     bays.
  8. If no mate's post reaches the next lift, it offers a board to work from, or says why none would
     go. On a platform it names just the calls that would be accepted. If none would, it says that
     my mates have no way to get here, and to rebuild it.
  9. It says to climb the pole above or to fix one, or that masonry or weight is in the way.
- Once I'm down after the mending, if a mate has no way to me, the advice names the lowest-numbered
  such mate, says to rebuild their way down or undo, and offers no call.
- If an action would leave anything unsupported, all of that is marked, and no overload is shown.
  Otherwise one overload is shown, even if there would be several. The view scrolls to the supports
  that would give way, or to the first if they don't all fit. For a mate who's held up or stopped by
  weight, it does so only as far as keeps the scaffolder in sight.
- Each message is whole on a screen of 80 by 24. A long overload is cut down to its figures and
  supports.
- On a crowded board, a stack is drawn without its counts, and then without its marks, rather than
  hide the next pole, its load, or what's at the board's other end.

### Towers and the book
- An original tower's par is its walkthrough's time, and isn't known to be the best.
- The ending says that a finish set a draft's par, or beat the best, until my next finish of that
  tower. A first finish or a tie beats nothing.
- While drawing, the cursor is refused above the clock's lift and below the ground, and `q` does
  nothing. While naming, `q` and `?` are letters, and a refused name stays to be mended. Names that
  differ only in capitals are different names.
- A tower's shape is its walls and its masonry, so switching one lift is another shape. Redrawing
  takes no turn, and the tower keeps its place in the menu. If the job goes back, any `p` before the
  refused move stays, and the later moves are gone even if I draw the old shape again. The menu then
  says to which turn and from which, until the next key.
- At the question before a deletion or a redraw, only a small `y` agrees. Any other key is a no, and
  does nothing else, except that Ctrl-C and Ctrl-Z still work.
- Once a tower is deleted the next one is chosen, or the one before if it was the last.
- A missing book is made when the game opens, but its folder isn't. An empty file is a damaged book.
- A book is in use under its own name and through any symbolic link to it. The working file for
  that is the book's name with `.lock` added, and it's left there.
- A refusal's message, the help and an unkept drawing aren't in the book.
- If my work isn't saved when I quit, the game tries once more. If that fails it says why on
  standard error, and exits as it would have.

# Notes

## Rules that must always hold
1. Nothing and nobody is ever left unsupported or overloaded, whatever I or my mates do.
2. Every unit of weight is traced to the ground or to a tie, and ties go only into sound masonry.
3. If the load has another way to the ground or the wall, I'm not told that it hasn't. When it
   hasn't, I'm shown what would fall or break, and nothing changes.
4. A mate passes a part only to someone within reach, and a part travels one reach in a turn.
5. There are always twelve poles and six boards: no part is lost, and none appears.
6. The job ends when the clock is mended and all four of us are on the ground, and not before.
7. Every par and best is the turns of a real finish of that tower, in its present shape. So every
   tower but a draft can be finished.
8. Nobody goes more than one step in a turn, and only along a piece or the ground.
9. A span holds one part, of the right kind. A stack or a post is on a platform, and a stack is
   within its room.
10. The number on a piece is the load that was traced through that piece.
11. A reason that I'm given is true, and its figures are those that the named pass or removal would
    bring.
12. Quitting or being killed, and opening the book again, changes nothing: every job plays on and
    undoes exactly as it would have. A change is in the book before the screen shows it, or else the
    screen says that my work isn't saved.
13. Nothing that I do to one tower changes another.
14. A book that can't be opened, is damaged, breaks the rules or is in use is left untouched.
15. No redraw takes an unfinished job back without my `y`, and the turns in the question are the
    true ones. Until then the book is unchanged.
16. The advice never offers a call, or a step toward the clock, that would be refused.
    While nothing is fixed it introduces the arrows in general, which isn't an offer of a step. Nor is
    the `↑` that follows an offer of `w`.

## Other rules that a player would notice
- Each action takes a turn. A refused one doesn't, and nor do `p`, undo or the help.
- In a turn the scaffolder acts, then the mates pass, and then each mate who's on the way to a post
  takes one step by a shortest way. A mate on the way neither gives nor takes parts, even in the
  turn in which they arrive.
- A mate tries just one shortest way. If their next step would overload something, they wait, and the
  reason is shown. So does one whose way has been taken out. Taking it out is allowed, as long as
  everything still stands.
- The mates can be told to hold their spares, or to pass them down, as well as up.
- If an action would leave anything unsupported, all of that is marked, and no overload is shown.
  Otherwise one overload is shown, even if there would be several.
- Each message is whole on a screen of 80 by 24. A long overload is cut down to its figures and
  supports.
- The view scrolls to the supports that would give way, or to the first if they don't all fit. For a
  mate who's held up or stopped by weight, it does so only as far as keeps the scaffolder in sight.
- A mate passes to the farthest mate within reach who has room, and picks the kind that the stack is
  shorter of. A pass that would overload something isn't made.
- A mate is stopped by weight when they're at their post and could pass a spare, but for overloading
  something, and have no other pass to make. Once the mates have nothing left to do, I'm told of the
  lowest-numbered such mate and the pass that they'd try first, with its overload and marks. That's
  shown after Enter or Space until the next key, whatever that is, and in place of the advice that
  asks for a chain. The ending, a refusal and a mate who's held up all come before it.
- With a piece fixed and no pole in reach, the advice offers Enter if that wait would leave one within
  reach. Otherwise it names the setting of `p` that would: upward, or else downward, or else holding.
  That comes before a pass that's stopped by weight, except just after Enter or Space. If none would,
  it asks for a chain, unless the mates are busy and the wait would end with one of them stopped by
  weight. Then it offers Enter.
- Asking for a chain says all that one needs: a mate at the spares, and the reach in lifts and bays.
- From the first piece fixed until the clock is mended, the advice offers to fix a pole, a board or a
  tie only with a key that would do just that. Otherwise it says to climb or walk on, or what's in
  the way: masonry, weight, or no spare in reach.
- Until the clock is mended, if what's fixed leads to it, the advice names an arrow that begins a
  shortest way, ahead of other advice. If every such step is too heavy, it offers a tie if `t` would
  fix one, and otherwise says that weight is in the way.
- With no such way, on the clock's lift, it offers a tie or else gives the advice for crossing: walk
  on, fix a board, or why I can't.
- Going up, the advice to call a mate names only those of `1`, `2` and `3` that would be accepted. If
  none would, it says that my mates have no way to get here, and to rebuild it.
- Once I'm down after the mending, if a mate has no way to me, it names the lowest-numbered such
  mate, says to rebuild their way down or undo, and offers no call.
- A part to fix comes from the stack underfoot, or else from the nearest mate. A removed part goes
  to the nearest mate with room, or else underfoot. Masonry doesn't block a reach.
- If everything would stand without a piece, but it would overload something on every stack that has
  room, I'm told that it could come out but is too heavy to stack. The stack that's named is the one
  that it would go to first, and the overload and marks are that stack's.
- A stack is named for the lowest-numbered mate who's at their post there. If there's none, it's mine.
- A mate who moves leaves their stack behind. A board can't be removed if a stack or a post would be
  left without a platform.
- On a crowded board, a stack is drawn without its counts, and then without its marks, rather than
  hide the next pole, its load, or what's at the board's other end.
- A fixed part's weight rests half on each of its ends. Ties weigh nothing, and spare ones are on
  the scaffolder's belt.
- A pole may hang from what's above it, with its lower limit, but a load hangs only when it can't go
  down or along. A tie holds a pole or a board, and never a person alone.
- Nothing can be fixed above the clock's lift, and no board along the ground.
- Mending the clock sets the mates to pass downward. Scaffolding may be left on the tower at the end.
- Undo has no limit. It takes back a whole wait by Enter, and also a restart. Any `p` since then goes
  with it. At turn 0, starting again does nothing, and leaves the passing as it's set.
- An original tower's par is its walkthrough's time, and isn't known to be the best.
- The ending says that a finish set a draft's par, or beat the best, until my next finish of that
  tower. A first finish or a tie beats nothing.
- A tower's shape is its walls and its masonry, so switching one lift makes it a draft again. A
  redrawn tower keeps its place in the menu.
- Keeping another shape keeps an unfinished job as it stood, and takes no turn. Undo goes back as far
  as turn 0 of the present try, and earlier tries are dropped. A finished job starts afresh.
- A job is kept only up to the first move of the present try that the new shape would refuse, even
  if that tie or piece has since come out. Moving a mended clock takes it back to before the mending.
  Any `p` before that move stays. The later moves are gone, even if I draw the old shape again.
- Once I've agreed that redrawing takes a job back, the menu says to which turn and from which, until
  the next key. Only a small `y` agrees. Ctrl-C and Ctrl-Z still work at the question, and count as no.
- While drawing, the cursor is refused above the clock's lift and below the ground, and `q` does
  nothing. While naming, `q` and `?` are letters, and a refused name stays to be mended.
- Names that differ only in capitals are different names.
- After `x`, any key but `y` keeps the tower, and does nothing else, except that Ctrl-C and Ctrl-Z
  still work. Once a tower is deleted the next one is chosen, or the one before if it was the last.
- A missing book is made when the game opens, but its folder isn't. An empty file is a damaged book.
- A book is in use under its own name and through any symbolic link to it. The working file for
  that is the book's name with `.lock` added, and it's left there.
- A refusal's message, the help and an unkept drawing aren't in the book.
- If my work isn't saved when I quit, the game tries once more. If that fails it says why on standard
  error, and exits as it would have.

# Twelve Poles Up

Twelve Poles Up is a puzzle that you play in a terminal. The clock at the top of a crooked tower has
stopped, and you are the scaffolder who has to mend it. You have twelve poles, six boards, three
ties and three mates, which isn't enough to get there. So you tie your scaffolding to the wall, take
down what's below you, and have your mates pass it up. The job is finished when the clock is mended
and all four of you are back on the ground.

Three towers come with the game, and you can draw more. Each has a *par*, which is a number of turns
to beat.

## A first game

You need a UTF-8 terminal of at least 80 by 24. Build the game, and start it with a new book, which
is the file that it saves your play in:

    stet build
    tmp/main --book tmp/first-book

1. The menu opens with the Gatehouse chosen. Press Enter to start its job.
2. Press `→` to walk to the wall.
3. Press `w` to fix a pole and `↑` to climb it, three times over.
4. Press `t` to tie the scaffolding to the wall, and `a` to fix a board to your left.
5. Press `2` to call Ben, and Enter to wait. He climbs up, and the others pass him spares.

The screen now shows this:

     The Gatehouse · turn 17 · par 155
                               _│_/_│___│___│__               ▲ Passing spares up
     9     ·       ·       ·   [◆ ]___│___│___│               1 Ada on the ground
                               _│___│___│___│                   5 poles, 3 boards
     8     ·       ·       ·   ___│___│___/__                 2 Ben at lift 3
                               _│___│/__│___                    4 poles, 2 boards
     7     ·       ·       ·   _/_│___│___│_              █◎█ 3 Col on the ground
                               _│___│___│___              ███   5 poles, 3 boards
     6     ·       ·       ·   [◆ ]___│___│_              ◆██
                               _│___│___/___              ███ ‖ 9 of 12 poles spare
     5     ·       ·       ·   ___│/__│___│_              ███ ≡ 5 of 6 boards spare
                               _│___│___│___             ◆██  ◆ 2 of 3 ties spare
     4     ·       ·       ·   ___│___│___│_             ███
                     ≡2‖4B@    _│___│___│__/             ███  A person weighs   5
     3     ·       ╋═══1═══╋───[25]___/___│_             ◆██  A part weighs     2
                           ┃0  _│/__│___│___             ███  A pole takes     40
     2     ·       ·       ╋   ___│___│___│_             ███    or, hanging ↑  18
                           ┃2  _│___│___│___           ─@◆██  A board takes    24
     1     ·       ·       ╋   ___│___│__/│_            │███  A tie takes      30
         CA                ┃4  _│___/___│___            │███
    ▀▀▀≡3‖5▀▀▀▀▀▀▀▀▀▀▀▀▀▀▀▀▀▀▀▀▀▀▀▀▀▀▀▀▀▀▀▀▀▀▀▀▀▀▀▀▀▀ A │███
     Press w to fix a pole and ↑ to climb. The same key takes a piece out again.

     ←↑↓→ move  wasd fix/remove  t tie  123 call  enter wait  u undo  ? help

You are `@`, and your mates are `A`, `B` and `C`. The levels are called *lifts*, and are numbered on
the left. The columns of dots are *bays*. Ben has four spare poles (`‖4`) and two spare boards
(`≡2`). The number on each piece is its load, so the tie is carrying 25. The small picture shows the
whole tower, with the clock at `◎`, and the line under the scene suggests what to do next.

Press `q` to go back to the menu, and `q` again to quit. The same command carries on where you left
off.

## The keys at a job

| Key | What it does |
|-|-|
| arrows | Climb a pole, or walk a board or the ground |
| `w` `s` | Fix or remove the pole above you, or below you |
| `a` `d` | Fix or remove the board to your left, or your right |
| `t` | Tie to the sound masonry `[◆ ]` beside you, or untie |
| `1` `2` `3` | Call a mate to take up a post on your platform |
| `m` | Mend the clock, from the spot marked `◎` |
| Space | Wait one turn |
| Enter | Wait until the mates have nothing to do |
| `p` | Have the mates pass spares up, hold them, or pass them down |
| `u` or Backspace | Undo |
| `r` | Start again |
| `?` | Open the help. `?`, `q` or Escape closes it |
| `q` or Escape | Go to the menu, where `q` quits |

Each key from the arrows down to Space is an *action*, and takes one turn unless it's refused. Enter
counts every turn that you wait. The other keys take no turn.

## The rules

- **Loads.** A person weighs 5 and a part 2. A pole takes 40 standing or 18 hanging, a board 24 and
  a tie 30. When one way to the ground or the wall is full, the rest of the load takes another, and
  it hangs only when it can't go down or along. A load turns amber when one more person would be too
  much.
- **Refusals.** Anything that would leave something unsupported or overloaded is refused. What
  would fall is marked `×`, and what would give way is marked `!!`. If a piece could come
  out but is too heavy to stack, the message says so. It also says when weight stops a mate's pass.
- **Reach.** Nobody climbs with a part in hand. A mate at a post hands you parts and takes them from
  you, up to 3 lifts and 2 bays away, and passes one a turn to another mate within that reach. You
  can also use the stack that you're standing by. Mates on the same lift don't pass to each other,
  and the advice that asks for a chain of mates doesn't mention that.
- **Platforms.** A post or a stack needs the ground, or either end of a board, so you can't take out
  a board that one depends on. Each end has room for 4 spare poles and 2 spare boards.
- **Mates on the move.** You can take out a mate's only way down, and the game won't warn you. When
  a mate is held up, the reason is about the scaffolding as it stands. The next turn's passes come
  first, so they may still take the step in that turn.

## The site book

The book is the file that `--book` names, or else `.twelve-poles` in your home folder. It keeps your
towers, the one that's chosen, and each tower's job, with all of its undo. It also keeps each
tower's *best*, which is the fewest turns in which you've finished it.

Each change is saved before it's shown. If saving fails you can play on, and the screen says that
your work isn't saved until a later change saves it all. If the book can't be opened, is damaged,
breaks the rules or is in use by another game, the game says which, exits with 1 and leaves it
alone. Replacing the book, or deleting its `.lock` file, during a game can lose work.

## Towers of your own

In the menu, `n` draws a new tower, starting from the chosen one's shape. `e` redraws one of yours,
and `x` and then `y` deletes one.

| Key | What it does while you draw |
|-|-|
| `↑` `↓` | Move the cursor to another lift |
| `←` `→` | Move that lift's wall, leaving 1 to 4 bays open, and at least 2 on the ground |
| `s` | Switch its masonry between rotten and sound. The ground's stays rotten |
| `+` `-` | Insert a copy of it above, or remove it. The clock is in the top lift, from 1 to 19 |
| Enter | Name the tower, and then keep it |
| Escape | Abandon the drawing |

A name is 1 to 20 printable ASCII characters, and differs from every other tower's. Your tower may
be impossible, so it's a *draft* until you first finish it, which sets its par. A new name alone
loses nothing.

Keeping another shape makes it a draft again, with no par and no best, but **you keep your job**:
the scaffolding, the ties, the stacks, the four of you, the mates' posts, the setting of `p` and the
turn. Undo goes back as far as turn 0, and whatever came before you last started again is dropped.
Finishing the job sets the par and the best, and counts all of its turns. There are two exceptions:
- A job that's already finished starts afresh.
- If the new shape wouldn't have allowed one of your moves, the job goes back to just before the
  first such move. That happens if you've tied where there's no longer sound masonry, built or
  walked where there's now wall, built above the clock's new lift, or mended a clock that has now
  moved. It counts even if you've since taken the tie or the piece out. **The game asks first,** and
  says from which turn to which. `y` keeps the shape, and the moves from there on are lost. Any
  other key goes back to shaping the drawing, with the name that you typed remembered.

## What's proved and what's tested

The Stet compiler proves *claims* about the code, which then hold in every game, and not only in
those that a test has played. `stet prove` checks them, and `stet test --scripts` runs the tests. A
proof is about calls that return, so it doesn't rule out a crash or an endless search.

### Proved

These are proved of every action:
- **The scaffolding always stands.** All of the weight is traced to the ground or a tie, and the
  screen is given those same loads. That none is over its limit is checked as each one is traced.
- **An action is refused just when the rules say so,** and then it changes nothing. Otherwise it
  fixes, removes or ties just what you asked for.
- **A collapse that you're shown is real.** No other way of sharing the load would work, and the
  spots and figures that it names are right. So are those for a piece that's too heavy to stack, a
  pass that's too heavy and a mate who's too heavy to go on. A mate is called cut off only if no way
  leads to their post.
- **Nothing moves too far.** In a turn, a person goes at most one step, and a part at most one
  reach. Mates pass only between their posts, in the direction that you called, and stay there until
  called.
- **Everything is in its place.** No pole or board is lost or gained, no piece is in the masonry,
  and every tie is in sound stone. Every post and stack is on a platform, and no stack is over its
  room.
- **The job is finished** just when the clock has been mended and all four of you are on the ground.

These are proved of the book:
- **Scores are real.** A best, or the par of a tower of yours, is the turns of a finished job on
  that tower in its present shape. In play only a finish changes them, and the best is the fewest
  yet.
- **Redrawing doesn't take an unfinished job back unless you've agreed.** Asking and declining leave
  the book as it was, and the question is given the true turns. The same shape changes only the
  name, and another makes the tower a draft, whose job keeps the rules above. A finished job starts
  afresh.
- **Nothing that you do to one tower changes another,** and the original three keep their names and
  shapes. Names are within their limits and all differ. A key that shapes a drawing is refused just
  when it would break a limit.

The game also checks a book each time that it's opened, by playing every job and score in it again.

### Only tested

Most of these are tested by random play, which is compared with a plain, slow model of the rule.
- **The keys and the screen** are only tested. That includes which rule a key reaches, that only `y`
  agrees, the words, the drawing, and that messages fit on a screen of 80 by 24.
- **All of the advice** is only tested.
- **Enter, `p`, undo and starting again** are only tested for what they do to a job.
- **That the mates get on with their work** is only tested: that they pass one spare a turn, walk by
  a shortest way, and are reported when weight stops them. So is which step or pass is blamed.
- **The game's choices** are only tested: which way a load goes when it has several, which stack a
  part comes from or goes to, and which reason is given when a refusal isn't a collapse.
- **How much of a job a new shape keeps** is only tested, and so is what each key does to a drawing.
- **Saving and reopening** are only tested, with kills, power cuts, full disks and damaged books.
- **Each original tower can be finished in par,** as a test shows by playing it through.
- **Speed** is tested on a book of 20 towers with 500 moves each, which has to open within 2 seconds
  and answer a key within 50 ms. Keeping another shape is the slowest key. It's timed, but has no
  limit.

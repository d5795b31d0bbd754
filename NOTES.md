# Notes

## Open questions about the spec
- The spec has helpers pass parts upward, but the crew can't get down again without rebuilding
  below them. So the player can also tell them to pass downward, or to hold.
- Loads are "traced down", but a section whose foot is being taken out has nothing under it. So a
  pole may also hang from what's above it, and takes less that way than when it stands.

## Rules that must always hold
1. Nothing and nobody is ever left unsupported or overloaded, whatever I or my mates do.
2. Every unit of weight is traced to the ground or to a tie, and ties go only into sound masonry.
3. If the load has another way to the ground or the wall, I'm not told that it hasn't. When it
   hasn't, I'm shown what would fall or break, and nothing changes.
4. A mate passes a part only to someone within reach, and a part travels one reach in a turn.
5. There are always twelve poles and six boards: no part is lost, and none appears.
6. The job ends when the clock is mended and all four of us are on the ground, and not before.
7. Every tower can be finished.

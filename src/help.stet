// The page of rules and keys.
import extra/term_ui as ui
import extra/tui { Run, Style }
import ./layout { Kind }
import ./reach { reach_bays, reach_lifts }

const keys: List<(Text, Text)> = [
  ("arrows", "climb a pole, or walk a board or the ground"),
  ("w  s", "fix or remove the pole above you, or below you"),
  ("a  d", "fix or remove the board to your left, or your right"),
  ("t", "tie to the sound masonry [◆ ] beside you, or untie"),
  ("1  2  3", "call a mate to take up a post on your platform"),
  ("p", "have the mates pass spares up, hold them, or pass them down"),
  ("m", "mend the clock, from the spot marked ◎"),
  ("space, enter", "wait one turn, or until the mates have nothing to do"),
  ("u  r  q", "undo, start again, go to the menu"),
  ("n  e  x", "in the menu: draw a new tower, or redraw or delete one of yours"),
  ("while drawing", "↑↓ choose a lift, ←→ move its wall, s switches its masonry,"),
  ("", "+ copies it, - removes it, enter names the tower, esc abandons"),
]

pub fn show() {
  ui.panel("How to play (? closes this)", height: :fill, () => ui.scroll("help", () => {
    ui.column(gap: 1, () => {
      ui.column(
        () => for (key, meaning) in keys {
          ui.styled_text([
            Run { text: key.pad_end(14), style: Style { bold: true } },
            Run { text: meaning },
          ])
        }
      )

      ui.text(
        "Nobody climbs with a part in hand. A mate at a post hands you parts and takes them "
          + "from you, up to {reach_lifts} lifts and {reach_bays} bays away, and passes one a turn to "
          + "the next mate. A platform has room for {Kind.pole.stack_limit} spare poles and "
          + "{Kind.board.stack_limit} spare boards."
      )
      ui.text(
        "Each number is the load on a piece, whose own weight rests half on each of its ends. A "
          + "load runs down and along to the ground or a tie, and hangs (↑) if it must. When one "
          + "way is full, it takes another. Amber means that there's no room that way for one "
          + "more person.\nMend the clock, and then get all four of you back on the ground."
      )
    })
  }))
}

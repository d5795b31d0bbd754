// How keys are written, and the moves that they make. The tests in src/ and the scripts here share
// this, so it isn't a .tests file, which a script can't import.
import /src/attempt { Move }

// Spells out the keys that a test writes as signs: ^ v < > for the arrows, _ for Space, $ for
// Enter, ~ for Backspace and ! for Escape. What's in parentheses is pasted, and blanks are left
// out.
pub fn typed(keys: Str) -> Text {
  var bytes = ""
  for key in keys.chars {
    match key {
      '^' => bytes.add("\x1b[A")
      'v' => bytes.add("\x1b[B")
      '>' => bytes.add("\x1b[C")
      '<' => bytes.add("\x1b[D")
      '_' => bytes.add(" ")
      '$' => bytes.add("\r")
      '~' => bytes.add("\x7f")
      '!' => bytes.add("\x1b")
      '(' => bytes.add("\x1b[200~")
      ')' => bytes.add("\x1b[201~")
      ' ' | '\n' => {}
      else => bytes.push_char(key)
    }
  }

  bytes
}

// A job's keys, apart from the game's own table of them. Undo is the one that makes no move.
const job_keys: List<(Char, Move?)> = [
  ('^', Move.act(:move(:up))),
  ('v', Move.act(:move(:down))),
  ('<', Move.act(:move(:left))),
  ('>', Move.act(:move(:right))),
  ('w', Move.act(:fix_or_remove(:up))),
  ('s', Move.act(:fix_or_remove(:down))),
  ('a', Move.act(:fix_or_remove(:left))),
  ('d', Move.act(:fix_or_remove(:right))),
  ('t', Move.act(:tie_or_untie)),
  ('1', Move.act(:call(:ada))),
  ('2', Move.act(:call(:ben))),
  ('3', Move.act(:call(:col))),
  ('m', Move.act(:mend)),
  ('_', Move.act(:wait)),
  ('$', Move.wait_for_crew),
  ('p', Move.change_passing),
  ('r', Move.restart),
  ('u', none),
]

// The move that a key makes, which is none for undo.
pub fn move_for(key: Char) -> Move? {
  (_, move) = job_keys.first_where(((each, _)) => each == key) else panic("{key} isn't a move")
  move
}

// How keys are written, and the moves that they make. The tests in src/ and the scripts here share
// this, so it isn't a .tests file, which a script can't import.
import /src/attempt { Attempt, Move }
import /src/book { Book }
import /src/page { Page }

// Spells out the keys that a test writes as signs: ^ v < > for the arrows, _ for Space, $ for
// Enter, ~ for Backspace and ! for Escape. What's in parentheses is pasted, and blanks are left
// out.
pub fn typed(keys: Str) -> Text {
  var bytes = ""
  for key in keys.chars {
    match key {
      '^' => bytes.add("\x1b[A")
      'v' => bytes.add("\x1b[B")
      '>' => bytes.add("\x1b[C")
      '<' => bytes.add("\x1b[D")
      '_' => bytes.add(" ")
      '$' => bytes.add("\r")
      '~' => bytes.add("\x7f")
      '!' => bytes.add("\x1b")
      '(' => bytes.add("\x1b[200~")
      ')' => bytes.add("\x1b[201~")
      ' ' | '\n' => {}
      else => bytes.push_char(key)
    }
  }

  bytes
}

// What one key does at a job. A step that's none is an undo.
pub type Step = Move?

// The tests' own table, so that they don't depend on the one in src/view.stet.
const job_keys: List<(Char, Step)> = [
  ('^', Move.act(:move(:up))),
  ('v', Move.act(:move(:down))),
  ('<', Move.act(:move(:left))),
  ('>', Move.act(:move(:right))),
  ('w', Move.act(:fix_or_remove(:up))),
  ('s', Move.act(:fix_or_remove(:down))),
  ('a', Move.act(:fix_or_remove(:left))),
  ('d', Move.act(:fix_or_remove(:right))),
  ('t', Move.act(:tie_or_untie)),
  ('1', Move.act(:call(:ada))),
  ('2', Move.act(:call(:ben))),
  ('3', Move.act(:call(:col))),
  ('m', Move.act(:mend)),
  ('_', Move.act(:wait)),
  ('$', Move.wait_for_crew),
  ('p', Move.change_passing),
  ('r', Move.restart),
  ('u', none),
]

pub fn steps_for(keys: Str) -> List<Step> {
  keys.chars.filter(key => not key.is_space()).map(key => {
    (_, step) = job_keys.first_where(((each, _)) => each == key) else panic("{key} isn't a move")
    step
  })
}

pub fn key_for(step: Step) -> Char {
  (key, _) = job_keys.first_where(((_, each)) => each == step) else panic("every step has a key")
  key
}

// Anything that holds a job.
pub trait Playable {
  play(edit self, move: Move)
  undo(edit self)
}

pub fn Playable.step(edit self, step: Step) {
  if step is some(move) { @play(move) } else { @undo() }
}

pub fn Playable.press(edit self, keys: Str) {
  for step in steps_for(keys) { @step(step) }
}

pub Attempt is Playable {
  fn play(edit self, move: Move) { @play(move) }
  fn undo(edit self) { @undo() }
}

pub Page is Playable {
  fn play(edit self, move: Move) { @play(move) }
  fn undo(edit self) { @undo() }
}

pub Book is Playable {
  fn play(edit self, move: Move) { @play(move) }
  fn undo(edit self) { @undo() }
}

// Ways for tests to set a scene.
import ./layout { Layout, Part, Span, yard }
import ./tower { Spot, Tower }

// A straight tower of three bays and twelve lifts, with sound masonry at every third.
pub const wall = Tower.from_drawing("Wall", "...S\n...#\n...#\n".repeat(4) + "...S")

// A tower whose clock is one pole above where the scaffolder starts.
pub const stump = Tower.from_drawing("Stump", "..#\n..#")

pub fn at(bay: Int, lift: Int) -> Spot { Spot { bay, lift } }

// The pole that stands on this spot.
pub fn pole(bay: Int, lift: Int) -> Span {
  Span { first: at(bay, lift), second: at(bay, lift + 1) }
}

// The board that runs to the right from this spot.
pub fn board(bay: Int, lift: Int) -> Span {
  Span { first: at(bay, lift), second: at(bay + 1, lift) }
}

// The poles of one bay, from one lift to another.
pub fn poles(bay: Int, from: Int, to: Int) -> List<Span> {
  List.filled_by(to - from, index => pole(bay, from + index))
}

// The starting layout, with these pieces taken from the yard and fixed.
pub fn built(pieces: [Span], ties: [Spot] = []) -> Layout {
  var layout = Layout.new()
  for span in pieces {
    spare = Part { kind: span.kind(), place: :stacked(yard) }
    index = layout.parts.find(spare) else panic("the yard has run out")
    layout.parts[index].place = :fixed(span)
  }

  layout.ties.extend(ties)
  layout
}

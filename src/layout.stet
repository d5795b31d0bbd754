// Where every part and person is. A layout may be one that would fall down: see site.stet.
import ./placement
import ./tower { Direction, Spot }

pub const tie_count = 3
pub const mate_count = 3

// `stack_limit` is how many spare ones a platform has room for.
pub table Kind | stock: Size | stack_limit: Size {
  pole         | 12          | 4
  board        | 6           | 2
}

// The gap between two neighboring spots. `first` is the lower one, or the left one.
pub data Span { first: Spot, second: Spot }

pub fn Span.between(from: Spot, direction: Direction) -> Span? {
  to = try from.toward(direction)
  match direction {
    :up | :right => Span { first: from, second: to }
    :down | :left => Span { first: to, second: from }
  }
}

pub fn Span.kind(self) -> Kind {
  if @first.lift == @second.lift { :board } else { :pole }
}

pub fn Span.touches(self, spot: Spot) -> Bool { @first == spot or @second == spot }

pub type Place = stacked(Spot) | fixed(Span)
pub data Part { kind: Kind, place: Place }

pub table Mate | title: Str {
  ada          | "Ada"
  ben          | "Ben"
  col          | "Col"
}

// A mate works at their post, and makes for it when they're anywhere else.
pub data Posting { at: Spot, post: Spot }

pub fn Posting.is_at_post(self) -> Bool { @at == @post }

pub data Layout {
  parts: List<Part>,
  ties: List<Spot>,  // those in the wall. The rest are on the scaffolder's belt
  scaffolder: Spot,
  mates: [Posting; mate_count],
}

// All twelve poles and all six boards are somewhere.
pub spec fn has_full_stock(parts: [Part]) -> Bool {
  parts.size == 18 and every index in 0..18 {
    parts[index].kind == if index < 12 { Kind.pole } else { Kind.board }
  }
}

pub spec fn are_same_parts(before: [Part], after: [Part]) -> Bool {
  after.size == before.size
    and every index in 0..before.size { after[index].kind == before[index].kind }
}

pub const yard = Spot { bay: 0, lift: 0 }

// Everything and everyone starts on the ground.
pub fn Layout.new() -> Layout {
  claim placement.is_orderly(result)

  poles = List.filled(Kind.pole.stock, Part { kind: :pole, place: :stacked(yard) })
  boards = List.filled(Kind.board.stock, Part { kind: :board, place: :stacked(yard) })
  Layout {
    parts: poles + boards,
    ties: [],
    scaffolder: Spot { bay: 1, lift: 0 },
    mates: [Posting { at: yard, post: yard }; mate_count],
  }
}

pub fn Layout.posting(self, mate: Mate) -> Posting { @mates[Int(mate)] }

pub fn Layout.is_everyone_down(self) -> Bool {
  @scaffolder.is_on_ground() and @mates.all(mate => mate.at.is_on_ground())
}

// The poles and boards that are fixed.
pub fn Layout.pieces(self) -> List<Span> {
  @parts.filter_map(part => if part.place is :fixed(span) { span } else { none })
}

pub fn Layout.has_piece(self, span: Span) -> Bool { @parts.any(part => part.place == :fixed(span)) }

pub fn Layout.has_piece_toward(self, spot: Spot, direction: Direction) -> Bool {
  Span.between(spot, direction) is some(span) and @has_piece(span)
}

pub fn Layout.has_piece_at(self, spot: Spot) -> Bool {
  @parts.any(part => part.place is :fixed(span) and span.touches(spot))
}

// A platform is the ground, or either end of a board.
pub fn Layout.is_platform(self, spot: Spot) -> Bool {
  claim if placement.are_pieces_fitted(self) { result == placement.is_platform(self, spot) }

  spot.is_on_ground()
    or @parts.any(
      part => part.place is :fixed(span) and span.kind() == :board and span.touches(spot)
    )
}

pub fn Layout.spares_at(self, spot: Spot, kind: Kind) -> Size {
  @parts.count(part => part == Part { kind, place: :stacked(spot) })
}

// Whether the spot is a mate's post, or has spares on it.
pub fn Layout.needs_platform(self, spot: Spot) -> Bool {
  @mates.any(mate => mate.post == spot) or @parts.any(part => part.place == :stacked(spot))
}

// Where a step leads, if there's a piece or the ground to take it on.
pub fn Layout.step_from(self, spot: Spot, direction: Direction) -> Spot? {
  claim if result is some(to) {
    placement.is_next(spot, direction, to) and placement.is_step(self, spot, to)
  }

  claim if result is none and placement.are_pieces_fitted(self) {
    every to: Spot {
      not (placement.is_next(spot, direction, to) and placement.is_step(self, spot, to))
    }
  }

  span = try Span.between(spot, direction)
  if span.second.is_on_ground() or @has_piece(span) { spot.toward(direction) } else { none }
}

pub fn Layout.with_part_at(self, index: Size, place: Place) -> Layout {
  claim placement.is_moved(self, result, index, place)

  var parts = copy @parts
  parts[index].place = place
  Layout { ..copy self, parts }
}

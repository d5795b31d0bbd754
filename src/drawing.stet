// A tower that the player is drawing, and the limits on its shape.
import ./tower { Bay, Course, Lift, Tower, max_lift }

// The yard is in the first bay, and the scaffolder starts in the second.
const narrowest_ground_face = 1

// A tower that the player could have drawn.
pub type Shape = Tower
  where it.courses.size >= 2
    and it.courses[0].face >= narrowest_ground_face
    and not it.courses[0].is_sound

pub type Stroke = up | down | left | right | switch_masonry | insert | remove

// The limit that a stroke would break.
pub type Limit =
  | above_clock
  | below_ground
  | too_narrow
  | ground_too_narrow
  | too_wide
  | ground_is_rotten
  | too_tall
  | too_short
  | ground_stays

pub type Drawing { pub readonly tower: Shape, pub readonly cursor: Lift }
  claim @cursor < @tower.courses.size

pub fn Drawing.new(take tower: Shape) -> Drawing { Drawing { cursor: tower.clock().lift, tower } }

pub fn Drawing.course(self) -> Course { @tower.courses[@cursor] }

// The limits in the figures of README.md, apart from the code that applies them.
spec fn is_within_limits(drawing: Drawing, stroke: Stroke) -> Bool {
  (lift, top) = (drawing.cursor, drawing.tower.courses.size - 1)
  bays = drawing.tower.courses[lift].face + 1
  match stroke {
    :up => lift < top
    :down | :switch_masonry => lift > 0
    :left => bays > (if lift == 0 { 2 } else { 1 })
    :right => bays < 4
    :insert => top < 19
    :remove => lift > 0 and top > 1
  }
}

// Makes the stroke, or fails with a Limit.
pub fn Drawing.draw(edit self, stroke: Stroke) {
  claim never panics
  claim succeeds == is_within_limits(old self, stroke)
  claim if fails { self == old self }

  var courses = copy @tower.courses
  (top, course, is_ground) = (@tower.clock().lift, @course(), @cursor == 0)
  match stroke {
    :up if @cursor == top => fail Limit.above_clock
    :up => @cursor += 1
    :down if is_ground => fail Limit.below_ground
    :down => @cursor -= 1
    :left if is_ground and course.face == narrowest_ground_face => fail Limit.ground_too_narrow
    :left => courses[@cursor].face = Bay.of(course.face - 1) else fail Limit.too_narrow
    :right => courses[@cursor].face = Bay.of(course.face + 1) else fail Limit.too_wide
    :switch_masonry if is_ground => fail Limit.ground_is_rotten
    :switch_masonry => courses[@cursor].is_sound = not course.is_sound
    :insert if top == max_lift => fail Limit.too_tall
    :insert => {
      @cursor += 1
      courses.insert(@cursor, course)
    }
    :remove if is_ground => fail Limit.ground_stays
    :remove if top == 1 => fail Limit.too_short
    :remove => {
      _ = courses.remove(@cursor)
      @cursor -= 1
    }
  }

  @tower = Tower { courses }
}

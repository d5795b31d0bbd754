// The tower, and the grid of spots in front of it where scaffolding can go.

pub const bay_count = 4
pub const max_lift = 19

// Bays count from the left, toward the wall. Lifts count upward, and lift 0 is the ground.
pub type Bay = Int where 0 <= it < bay_count
pub type Lift = Int where 0 <= it <= max_lift

// A place where pieces can meet, and where someone can stand.
pub data Spot { bay: Bay, lift: Lift }

pub table Direction | bays: Int | lifts: Int {
  up                | 0         | 1
  down              | 0         | -1
  left              | -1        | 0
  right             | 1         | 0
}

// Returns the next spot in that direction, or none at the edge of the grid.
pub fn Spot.toward(self, direction: Direction) -> Spot? {
  Spot { bay: try Bay.of(@bay + direction.bays), lift: try Lift.of(@lift + direction.lifts) }
}

pub fn Spot.is_on_ground(self) -> Bool { @lift == 0 }

// The masonry at one lift. `face` is the bay that's next to it.
pub data Course { face: Bay, is_sound: Bool }

// The courses run from the ground up, and the clock is in the last one.
pub data Tower { courses: List<Course> } where 1 <= courses.size <= max_lift + 1

// Reads a drawing that has a row for each lift, from the clock down. A row has a dot for each open
// bay, and then S for sound masonry or # for rotten.
pub fn Tower.from_drawing(drawing: Str) -> Tower {
  courses = drawing.lines().reversed().map(row => {
    Course { face: row.count(".") - 1, is_sound: row.ends_with("S") }
  })

  Tower { courses }
}

// The spot from which the clock can be mended.
pub fn Tower.clock(self) -> Spot {
  lift = @courses.size - 1
  Spot { bay: @courses[lift].face, lift }
}

// Whether the spot is in the open air, and no higher than the clock.
pub fn Tower.is_open(self, spot: Spot) -> Bool {
  @courses.get(spot.lift) is some(course) and spot.bay <= course.face
}

pub fn Tower.open_spots(self) -> List<Spot> {
  var spots = List<Spot>()
  for lift, course in @courses {
    for bay in 0..=course.face { spots.push(Spot { bay, lift }) }
  }

  spots
}

pub fn Tower.is_sound_beside(self, spot: Spot) -> Bool {
  @courses.get(spot.lift) is some(course) and course.is_sound and spot.bay == course.face
}

test "a drawing is read from the clock down" {
  tower = Tower.from_drawing("..#\n...S\n...#")
  expect tower.clock() == Spot { bay: 1, lift: 2 }
  expect tower.is_open(Spot { bay: 2, lift: 1 })
  expect not tower.is_open(Spot { bay: 2, lift: 2 }) and not tower.is_open(Spot { bay: 0, lift: 3 })
  expect tower.is_sound_beside(Spot { bay: 2, lift: 1 })
  expect not tower.is_sound_beside(Spot { bay: 1, lift: 1 })
  expect not tower.is_sound_beside(Spot { bay: 2, lift: 0 })
}

test "there's nothing below the ground" {
  expect Spot { bay: 1, lift: 0 }.toward(:down) is none
  expect Spot { bay: 1, lift: 0 }.toward(:up) == Spot { bay: 1, lift: 1 }
}

// Which way the walker is facing, and whether a new heading can be believed.
import ./compass { Point, Turn }
import ./span { Said }

// The last heading that was given, and every turn since.
pub data Course {
  heading: Said<Point>,
  turns: List<Said<Turn>> = [],
  has_just_turned: Bool = false,
}

pub fn Course.facing(self) -> Point { @heading.value.turned(@turns.sum(turn => turn.value.points)) }

pub data HeadingClash { course: Course, stated: Said<Point> }

// The walker is lost while there's no course.
pub type Bearings { pub readonly course: Course? }

pub fn Bearings.new() -> Bearings {
  claim result.course is none

  Bearings { course: none }
}

pub fn Bearings.facing(self) -> Point? { @course?.facing() }

pub fn Bearings.lose(edit self) {
  claim @course is none

  @course = none
}

pub fn Bearings.turn(edit self, turn: Said<Turn>) {
  // No number of turns gives a lost walker its bearings back.
  claim (@course is none) == (old @course is none)
  claim if old @course is some(before) {
    @course is some(after)
      and after.heading == before.heading
      and after.has_just_turned
      and after.turns == before.turns + [turn]
  }

  if edit @course is some(course) {
    course.turns.push(turn)
    course.has_just_turned = true
  }
}

// Once the walker has left a junction, a heading no longer describes the turn that was made there.
pub fn Bearings.walk_on(edit self) {
  claim @facing() == old @facing()

  if edit @course is some(course) { course.has_just_turned = false }
}

// Takes a heading. It's judged if it comes straight after a turn, or is said to be the way that the
// walker was going already. It's believed even if it clashes, so one slip doesn't spoil the rest.
pub fn Bearings.head(edit self, stated: Said<Point>, is_continuing: Bool) -> HeadingClash? {
  claim if old @course is none { result is none }
  claim if old @course is some(course) {
    (result is not none)
      == ((course.has_just_turned or is_continuing)
        and not course.facing().agrees_with(stated.value))
  }

  claim if result is some(clash) { clash.stated == stated and old @course == clash.course }
  claim @facing() == stated.value

  course = try replace(edit @course, Course { heading: stated })
  if not course.has_just_turned and not is_continuing { return none }
  if course.facing().agrees_with(stated.value) { return none }
  HeadingClash { course, stated }
}

// Which way the walker is facing, and whether a new heading can be believed.
import ./compass { Point, Turn, angle_of_point, angle_of_turn }
import ./span { Places, Said }

// The last heading that was given, and every turn since.
pub data Course {
  heading: Said<Point>,
  turns: List<Said<Turn>> = [],
  has_just_turned: Bool = false,
}

pub fn Course.facing(self) -> Point {
  claim angle_of_point(result) == angle_after(@heading.value, @turns).floor_mod(3600)

  prove @turns.sum(turn => angle_of_turn(turn.value)) == 225 * @turns.sum(turn => turn.value.points)
  @heading.value.turned(@turns.sum(turn => turn.value.points))
}

pub spec fn Course.lies_in(self, places: Places) -> Bool {
  places.hold(@heading.words) and every turn in @turns { places.hold(turn.words) }
}

// Where the turns lead from a heading, in tenths of a degree.
pub spec fn angle_after(heading: Point, turns: [Said<Turn>]) -> Int {
  angle_of_point(heading) + turns.sum(turn => angle_of_turn(turn.value))
}

// Whether `stated` is more than 45° to either side of where the turns lead.
pub spec fn is_off_course(heading: Point, turns: [Said<Turn>], stated: Point) -> Bool {
  450 < (angle_of_point(stated) - angle_after(heading, turns)).floor_mod(3600) < 3150
}

pub type HeadingClash { pub readonly course: Course, pub readonly stated: Said<Point> }
  // Nobody is told that a heading is wrong when the words that are cited would lead that way.
  claim is_off_course(@course.heading.value, @course.turns, @stated.value)

pub spec fn HeadingClash.lies_in(self, places: Places) -> Bool {
  @course.lies_in(places) and places.hold(@stated.words)
}

// Until the sheet gives a heading, `chosen` is where its turns lead from the way that the editor
// chose. That has no words to cite, so nothing is judged against it. With neither, the walker is
// lost.
pub type Bearings { pub readonly course: Course?, pub readonly chosen: Point? }
  claim @course is none or @chosen is none

pub fn Bearings.new(start: Point? = none) -> Bearings {
  claim result.course is none and result.chosen == start

  Bearings { course: none, chosen: start }
}

pub fn Bearings.facing(self) -> Point? { @course?.facing() else @chosen }

pub fn Bearings.lose(edit self) {
  claim @course is none and @chosen is none

  (@course, @chosen) = (none, none)
}

pub fn Bearings.turn(edit self, turn: Said<Turn>) {
  // No number of turns gives a lost walker its bearings back.
  claim (@course is none) == (old @course is none)
  claim @chosen == (old @chosen).map(point => point.turned(turn.value.points))
  claim if old @course is some(before) {
    @course is some(after)
      and after.heading == before.heading
      and after.has_just_turned
      and after.turns == before.turns + [turn]
  }

  @chosen = @chosen?.turned(turn.value.points)
  if edit @course is some(course) {
    course.turns.push(turn)
    course.has_just_turned = true
  }
}

// Once the walker has left a junction, a heading no longer describes the turn that was made there.
pub fn Bearings.walk_on(edit self) {
  claim @facing() == old @facing()
  claim @course == (old @course).map(course => Course { ..course, has_just_turned: false })

  if edit @course is some(course) { course.has_just_turned = false }
}

// Takes a heading. It's judged if it comes straight after a turn, or is said to be the way that the
// walker was going already. It's believed even if it clashes, so one slip doesn't spoil the rest.
pub fn Bearings.head(edit self, stated: Said<Point>, is_continuing: Bool) -> HeadingClash? {
  claim if old @course is none { result is none }
  claim if old @course is some(course) {
    (result is not none)
      == ((course.has_just_turned or is_continuing)
        and is_off_course(course.heading.value, course.turns, stated.value))
  }

  claim if result is some(clash) { clash.stated == stated and old @course == clash.course }
  claim @facing() == stated.value and @course == Course { heading: stated }

  @chosen = none
  course = try replace(edit @course, Course { heading: stated })
  if not course.has_just_turned and not is_continuing { return none }
  if course.facing().agrees_with(stated.value) { return none }
  HeadingClash { course, stated }
}

// Lays the legs out on a sheet of paper, with north at the top.
import ../rules/compass { Point }
import ../rules/walk { measured }
import ../rules/walker { Leg }

pub const width = 440.0
pub const height = 360.0
const margin = 52.0

pub data Spot { x: F64, y: F64 }

pub fn Spot.toward(self, degrees: F64, distance: F64) -> Spot {
  angle = degrees.to_radians()
  Spot { x: @x + angle.sin() * distance, y: @y - angle.cos() * distance }
}

pub fn Spot.distance_to(self, other: Spot) -> F64 { (other.x - @x).hypot(other.y - @y) }

pub fn Spot.pair(self) -> Text { "{@x.to_fixed(1)},{@y.to_fixed(1)}" }

pub fn points(spots: [Spot]) -> Text { spots.map(spot => spot.pair()).join(" ") }

pub data Stroke { leg: Leg, from: Spot, degrees: F64, length: F64 }

pub fn Stroke.along(self, share: F64) -> Spot { @from.toward(@degrees, @length * share) }

// How far to turn writing so that it runs along the stroke, and is never upside down.
pub fn Stroke.slant(self) -> F64 { @degrees.floor_mod(180.0) - 90.0 }

// The middle of such writing, at this share of the way along.
pub fn Stroke.beside(self, share: F64, is_above: Bool) -> Spot {
  @along(share).toward(@slant(), if is_above { 15.0 } else { -15.0 })
}

pub fn Stroke.line(self) -> List<Spot> {
  if not @leg.is_winding { return [@from, @along(1.0)] }
  steps = 12 * (@length / 20.0).to_int_clamped(2, 40)
  List.filled_by(steps + 1, step => {
    sway = 6.0 * (F64(step) * 30.0).to_radians().sin()
    @along(F64(step) / F64(steps)).toward(@degrees + 90.0, sway)
  })
}

pub data Sketch { strokes: List<Stroke> }

// A leg with no heading turns off from the one before, or from `start`, and a leg with no distance
// is drawn half as long as the average. The view shows that both are guesses.
pub fn lay_out(legs: [Leg], start: Point? = none) -> Sketch {
  guess =
    max(1.0, F64(measured(legs)) / F64(2 * max(1, legs.count(leg => leg.distance is not none))))
  var strokes = List<Stroke>(), from = Spot { x: 0.0, y: 0.0 }
  var degrees = (start else Point.east).degrees()
  for leg in legs {
    degrees = leg.heading?.degrees() else (degrees + Point.north.turned(leg.swing).degrees())
    length = leg.distance.map(distance => F64(distance.ticks)) else guess
    strokes.push(Stroke { leg, from, degrees, length })
    from = from.toward(degrees, length)
  }

  Sketch { strokes: fitted(strokes, from) }
}

// Scales both ways alike, so that angles stay true, and centers the route.
fn fitted(strokes: [Stroke], end: Spot) -> List<Stroke> {
  var low = end, high = end
  for stroke in strokes {
    low = Spot { x: min(low.x, stroke.from.x), y: min(low.y, stroke.from.y) }
    high = Spot { x: max(high.x, stroke.from.x), y: max(high.y, stroke.from.y) }
  }

  scale = min(
    (width - 2.0 * margin) / max(1.0, high.x - low.x),
    (height - 2.0 * margin) / max(1.0, high.y - low.y),
  )
  strokes.map(stroke => {
    x = width / 2.0 + (stroke.from.x - (low.x + high.x) / 2.0) * scale
    y = height / 2.0 + (stroke.from.y - (low.y + high.y) / 2.0) * scale
    Stroke { ..stroke, from: Spot { x, y }, length: stroke.length * scale }
  })
}

// Where someone is after this many legs, which needn't be a whole number.
pub fn Sketch.spot_after(self, legs: F64) -> Spot {
  if @strokes.is_empty() { return Spot { x: width / 2.0, y: height / 2.0 } }
  at = legs.floor().to_int_clamped(0, @strokes.size - 1)
  @strokes[at].along(min(1.0, legs - F64(at)))
}

// Spots all along the route, for other things to keep away from.
pub fn Sketch.footprint(self) -> List<Spot> {
  @strokes.flat_map(stroke => {
    steps = (stroke.length / 8.0).to_int_clamped(1, 100)
    List.filled_by(steps + 1, step => stroke.along(F64(step) / F64(steps)))
  })
}

// Spots for a few trees, well clear of the route. They're only for decoration.
pub fn Sketch.clearings(self) -> List<Spot> {
  route = @footprint()
  scattered =
    List.filled_by(22, n => Spot { x: F64(20 + n * n * 37 % 400), y: F64(70 + n * 113 % 270) })
  scattered.filter(spot => route.all(other => spot.distance_to(other) > 52.0))
}

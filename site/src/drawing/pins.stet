// Finds room on the sketch for the notes' pins.
import ../rules/compass { Point }
import ./labels { Patch }
import ./sketch { Sketch, Spot }

// A pin that's this far from everything else is clear of it.
const elbow_room = 19.0

// A pin belongs where this many legs end. Its note may also draw an arrow from there.
pub data Pin { legs: Size, arrow: Point? = none }

pub fn place_pins(route: Sketch, wanted: [Pin]) -> List<Spot> {
  var pins = List<Spot>()
  drawn = route.footprint() + route.strokes.map(stroke => stroke.beside(0.5, is_above: true))
  for pin in wanted {
    corner = route.spot_after(F64(pin.legs))

    // Pip may be standing there too.
    walker = [corner.toward(0.0, 16.0), corner.toward(0.0, 34.0)]
    var near = within_reach(drawn, corner) + within_reach(pins, corner) + walker
    if pin.arrow is some(point) {
      near.extend([21.0, 42.0].map(far => corner.toward(point.degrees(), far)))
    }

    around = List.filled_by(24, n => corner.toward(F64(n) * 30.0, if n < 12 { 21.0 } else { 38.0 }))
    clear = around.first_where(spot => clearance(spot, near) >= elbow_room)
    pins.push(clear else around.max_by(spot => clearance(spot, near)) else corner)
  }

  pins
}

// Where the name of an arrow's point is written.
pub fn arrow_name_spot(from: Spot, point: Point) -> Spot {
  from.toward(point.degrees() + 26.0, 44.0)
}

// The paper that's covered by pins at these spots, or that's kept for the names on their arrows.
pub fn patches_of(route: Sketch, wanted: [Pin], spots: [Spot]) -> List<Patch> {
  spots.map(middle => Patch { middle, width: 21.0, height: 21.0 }) + wanted.filter_map(pin => {
    point = try pin.arrow
    middle = arrow_name_spot(route.spot_after(F64(pin.legs)), point)
    Patch { middle, width: 11.0 * F64(point.letters.size + 1), height: 16.0 }
  })
}

fn within_reach(spots: [Spot], corner: Spot) -> List<Spot> {
  spots.filter(spot => spot.distance_to(corner) < 60.0)
}

fn clearance(spot: Spot, others: [Spot]) -> F64 {
  others.map(other => spot.distance_to(other)).min() else elbow_room
}

// Lays the known heights out as a view of the walk from the side.
import ../rules/walker { SpotHeight }
import ./sketch { Sketch, Spot }

pub const left = 62.0
pub const right = 426.0
pub const top = 12.0
pub const bottom = 62.0

pub data Profile { lowest: Int, highest: Int, spots: List<Spot> }

// One height alone makes no profile.
pub fn profile_of(route: Sketch, heights: [SpotHeight]) -> Profile? {
  if heights.size < 2 { return none }
  levels = heights.map(height => height.ticks)
  (lowest, highest) = (try levels.min(), try levels.max())
  spots = heights.map(height => Spot {
    x: across(route, F64(height.legs)),
    y: bottom - (bottom - top) * F64(height.ticks - lowest) / F64(max(1, highest - lowest)),
  })

  Profile { lowest, highest, spots }
}

// How far across the profile someone is after this many legs, which needn't be a whole number.
pub fn across(route: Sketch, legs: F64) -> F64 {
  var walked = 0.0
  for at, stroke in route.strokes { walked += stroke.length * (legs - F64(at)).clamp(0.0, 1.0) }
  left + (right - left) * walked / max(1.0, route.strokes.sum(stroke => stroke.length))
}

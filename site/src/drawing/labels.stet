// Finds room on the sketch for the legs' distances.
import ./sketch { Sketch, Spot, Stroke }

// A shorter stroke has no room for its distance.
const shortest_stroke = 42.0

// The fonts vary, so these are generous for the 13px of map.css.
const letter_width = 9.0
const line_height = 18.0

// An upright rectangle of the paper.
pub data Patch { middle: Spot, width: F64, height: F64 }

fn Patch.overlaps(self, other: Patch) -> Bool {
  2.0 * (@middle.x - other.middle.x).abs() < @width + other.width
    and 2.0 * (@middle.y - other.middle.y).abs() < @height + other.height
}

// The text runs along its stroke, through the middle of `patch` and wholly within it.
pub data Label { text: Text, slant: F64, patch: Patch }

// Each distance takes the first of its places that's free, and is left out if none is.
pub fn place_labels(route: Sketch, taken: [Patch]) -> List<Label> {
  claim every later, label in result {
    every at in 0..later { not label.patch.overlaps(result[at].patch) }
  }

  claim every label in result {
    every patch in taken { not label.patch.overlaps(patch) }
  }

  var labels = List<Label>()
  for stroke in route.strokes {
    free = places_for(stroke).first_where(
      place => not labels.any(other => place.patch.overlaps(other.patch))
        and not taken.any(patch => place.patch.overlaps(patch))
    )
    if free is some(label) { labels.push(label) }
  }

  labels
}

// Above the stroke or below it, at its middle or else toward either end.
fn places_for(stroke: Stroke) -> List<Label> {
  distance = stroke.leg.distance else return []
  if stroke.length <= shortest_stroke { return [] }
  (text, slant) = (distance.label(), stroke.slant())
  length = letter_width * F64(text.size)
  (cos, sin) = (slant.to_radians().cos().abs(), slant.to_radians().sin().abs())
  (width, height) = (length * cos + line_height * sin, length * sin + line_height * cos)
  shares: List<F64> = if stroke.length > 2.0 * length { [0.5, 0.25, 0.75] } else { [0.5] }
  shares.flat_map(share => [true, false].map(is_above => Label {
    text,
    slant,
    patch: Patch { middle: stroke.beside(share, is_above), width, height },
  }))
}

import test_tabs { css, open_tab }
import ../rules/compass { Point }

with test_tabs

// This measures the labels as Chromium draws them, in its own fonts.
test "no distance overlaps another or a pin, whichever way a route doubles back" {
  set_time_limit(120s)
  tab = open_tab("/")
  for point in Point.all.first_items(8) {
    (out, back) = (point.label, point.turned(8).label)
    tab.type(
      "Directions",
      "Go {out} for 1,000 m. Go {back} for 880 m. Go {out} for 800 m. Continue {back} for 404 yards.",
    )
    labels = tab.texts(css("#sketch .distance"))
    expect labels.size >= 2
    boxes = labels.map(label => tab.bounding_box(css("#sketch .distance", text: label)))
      + [tab.bounding_box(css("#sketch .pin"))]
    for at, one in boxes {
      for other in boxes[..at] {
        expect one.x + one.width <= other.x
          or other.x + other.width <= one.x
          or one.y + one.height <= other.y
          or other.y + other.height <= one.y
      }
    }
  }
}

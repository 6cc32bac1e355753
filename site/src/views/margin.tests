import test_tabs { css, open_tab }

with test_tabs

test "the three tabs share one row, and each title is on one line" {
  set_time_limit(120s)
  tab = open_tab("/")
  for width in [1280, 1024, 1920, 768, 320] {
    tab.resize(width, 720)
    (row, titles) = (tab.bounding_box(css(".leaves")), tab.bounding_boxes(css("[role=tab] span")))
    expect titles.size == 3
    for title in titles {
      // Two lines of the smallest type would be taller than this.
      expect title.height < 24.0
      expect title.y == titles[0].y and title.x + title.width <= row.x + row.width
    }
  }
}

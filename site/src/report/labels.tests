// Lines such as "Grade: A", which stand above the directions.
import ./helpers { found_in }

test "a grade or an inn's name doesn't swallow the first direction" {
  expect found_in("Mill Walk\nGrade: A\n\nHead north for 3 km. Turn left and go east.")
    == ["turn: Head north > go east"]
  expect found_in(
    "Mill Walk\nDistance: 5 km\nRefreshments: The King's Head\n"
      + "Head north for 3 km. Turn left and go west for 2 km."
  ).is_empty()
}

expect found_in("Mill Walk\nParking: beside the\nMill Inn\nHead north for 3 km.").is_empty()

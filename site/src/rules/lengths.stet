// Distances and heights. They're counted in ticks of a tenth of a millimetre, since a foot and a
// metre are both whole numbers of those, and so sums in mixed units are exact.

pub const metre = 10_000

// A unit's first spelling is the one that's shown.
pub table Unit | ticks: Int | system: System | spellings: Str {
  metres       | 10_000     | :metric        | "m metre metres meter meters"
  kilometres   | 10_000_000 | :metric        | "km kms kilometre kilometres kilometer kilometers"
  feet         | 3048       | :imperial      | "ft foot feet"
  yards        | 9144       | :imperial      | "yd yds yard yards"
  miles        | 16_093_440 | :imperial      | "mi mile miles"
}

pub table System | short: Unit | long: Unit  | upright: Unit | long_from: Int {
  metric         | :metres     | :kilometres | :metres       | 10_000_000
  imperial       | :yards      | :miles      | :feet         | 8_046_720
}

// Ten thousand kilometres is longer than any trail, and keeps every sum far from overflowing.
pub type Ticks = Int where 0 <= it <= 100_000_000_000

// `grain` is what the last written digit is worth, and `is_rough` is for words such as "about".
pub data Length { ticks: Ticks, unit: Unit, grain: Ticks, is_rough: Bool = false }

// How far out a length may be because it was only given roughly.
pub fn Length.roughness(self) -> Int {
  // The claims on sums rest on this. A rough length may be a tenth out, and no other may be out at
  // all.
  claim if @is_rough { result * 10 <= @ticks < (result + 1) * 10 } else { result == 0 }

  if @is_rough { @ticks / 10 } else { 0 }
}

pub fn Unit.write(self, ticks: Int) -> Text {
  places = if self is :kilometres | :miles { 2 } else { 0 }
  figure = (F64(ticks) / F64(@ticks)).to_fixed(places).without_trailing_zeros().with_commas()
  "{figure} {@spellings.cut(' ').0}"
}

pub fn Length.label(self) -> Text { @unit.write(@ticks) }

pub fn System.distance(self, ticks: Int) -> Text {
  (if ticks >= @long_from { @long } else { @short }).write(ticks)
}

pub fn System.height(self, ticks: Int) -> Text { @upright.write(ticks) }

expect System.metric.distance(950 * metre) == "950 m"
expect System.metric.distance(1250 * metre) == "1.25 km"
expect System.metric.distance(10_000 * metre) == "10 km"
expect System.imperial.distance(2640 * Unit.yards.ticks) == "1.5 mi"
expect System.imperial.height(381 * metre) == "1,250 ft"

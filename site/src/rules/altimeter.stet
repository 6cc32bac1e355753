// How high the walker is, and whether a new height can be believed.
import ./lengths { Length, metre }
import ./span { Places, Said, Span }

// Heights are read off contours, so a measured climb may miss by one of those.
const contour = 10 * metre

// The same height may be rounded once in feet and once in metres.
const rounding = metre / 2

// A height that's "about" so much may be out by this as well.
const rough_height = 20 * metre

pub table Slope | sign: Int | noun: Str {
  up            | 1         | "climb"
  down          | -1        | "descent"
}

pub data Change { slope: Said<Slope>, amount: Said<Length>? = none }

pub fn Change.rise(self) -> Int {
  if @amount is some(amount) { @slope.value.sign * amount.value.ticks } else { 0 }
}

pub fn Change.places(self) -> List<Span> {
  if @amount is some(amount) { [@slope.words, amount.words] } else { [@slope.words] }
}

pub spec fn Change.lies_in(self, places: Places) -> Bool {
  places.hold(@slope.words) and if @amount is some(amount) { places.hold(amount.words) }
}

// The last height that was given, and every climb and descent since. `untold` is the first stretch
// since then that had no slope and wasn't called level.
pub data Reckoning { base: Said<Length>, changes: List<Change> = [], untold: Span? = none }

spec fn Reckoning.lies_in(self, places: Places) -> Bool {
  places.hold(@base.words)
    and (every change in @changes { change.lies_in(places) })
    and (if @untold is some(words) { places.hold(words) })
}

// This leaves out the changes that had no amount.
pub fn Reckoning.height(self) -> Int {
  claim result == @base.value.ticks + @changes.sum(change => stated_rise(change))

  @base.value.ticks + @changes.sum(change => change.rise())
}

// The claims use this and not `rise`, so that a slip in a slope's sign can't change them too.
spec fn stated_rise(change: Change) -> Int {
  amount = change.amount else return 0
  if change.slope.value == :up { amount.value.ticks } else { -amount.value.ticks }
}

spec fn is_measured_exactly(change: Change) -> Bool { change.amount?.value.is_rough == false }

pub fn Reckoning.is_exact(self) -> Bool { @changes.all(change => change.amount is not none) }

// Whether `stated` lies further that way than the walker can have got.
fn Reckoning.rules_out(self, stated: Length, way: Slope, allowance: Int) -> Bool {
  if @changes.any(change => change.slope.value == way and change.amount is none) { return false }
  roughness = @changes.sum(change => change.amount?.value.roughness() else 0)
  looseness = rough_height * [@base.value, stated].count(height => height.is_rough)
  way.sign * (stated.ticks - @height()) > allowance + roughness + looseness
}

// A slope that goes the `wrong_way` is a descent that ends higher, or a climb that ends lower.
pub type Fault = wrong_way | miscounted

// `before` is how things stood when `change` began.
pub data HeightClash { fault: Fault, before: Reckoning, change: Change, stated: Said<Length> }

// Any other clash is only a doubt, since the ground that isn't told may make up the difference.
pub fn HeightClash.is_certain(self) -> Bool { @before.untold is none }

pub spec fn HeightClash.lies_in(self, places: Places) -> Bool {
  @before.lies_in(places) and @change.lies_in(places) and places.hold(@stated.words)
}

pub fn Reckoning.after(self, change: Change) -> Reckoning {
  Reckoning { ..self, changes: @changes + [change] }
}

fn find_fault(before: Reckoning, change: Change, stated: Length) -> Fault? {
  spec gain = stated.ticks - before.base.value.ticks

  // Each of the two heights that's "about" so much adds 20 m to every allowance below.
  spec slack = (if before.base.value.is_rough { 200_000 } else { 0 })
    + (if stated.is_rough { 200_000 } else { 0 })
  spec is_backwards = if change.slope.value == :down {
    gain > 5000 + slack
  } else {
    gain < -5000 - slack
  }

  // From a stated height, a slope goes the wrong way just when it's over half a metre backwards.
  claim if before.changes.is_empty() { (result == :wrong_way) == is_backwards }

  // A slope whose figures work out is never faulted.
  claim if before.changes.is_empty() and gain == change.rise() { result is none }

  // Nor is a run of measured slopes that comes within 10 m, unless the last ends up going
  // backwards.
  spec last_gain = gain - before.changes.sum(other => stated_rise(other))
  spec is_near = (last_gain - stated_rise(change)).abs() <= 100_000 + slack
  spec ends_backwards = if change.slope.value == :down {
    last_gain > 5000 + slack
  } else {
    last_gain < -5000 - slack
  }

  claim if is_near and not ends_backwards { result is none }

  // With exact figures, every other run is faulted.
  claim if every other in before.changes { is_measured_exactly(other) } {
    (result == :wrong_way) == ends_backwards
      and (result is not none or is_near or not is_measured_exactly(change))
  }

  // A descent may end at any height after a climb of unknown size, and likewise a climb.
  claim if any other in before.changes {
    other.amount is none and other.slope.value != change.slope.value
  } {
    result != :wrong_way
  }

  backwards = if change.slope.value == :up { Slope.down } else { Slope.up }
  if before.rules_out(stated, backwards, rounding) { return :wrong_way }
  after = before.after(change)
  if after.rules_out(stated, :up, contour) or after.rules_out(stated, :down, contour) {
    return :miscounted
  }

  none
}

// `slope` is the climb or descent that's under way, which isn't in the reckoning yet.
pub type Altimeter { reckoning: Reckoning? = none, slope: Change? = none }

pub fn Altimeter.new() -> Altimeter { Altimeter {} }

// Whether it reckons from the height `base`, and by none but these slopes.
pub spec fn Altimeter.rests_on(self, base: Said<Length>?, slopes: [Change]) -> Bool {
  @reckoning?.base == base
    and (if @reckoning is some(known) {
      every change in known.changes { slopes.has(change) }
    })
    and (if @slope is some(change) { slopes.has(change) })
}

// The height that it reckons from, if all the ground since then was told.
pub spec fn Altimeter.sure_base(self) -> Said<Length>? {
  if @reckoning?.untold is none { @reckoning?.base } else { none }
}

pub spec fn Altimeter.lies_in(self, places: Places) -> Bool {
  (if @reckoning is some(known) { known.lies_in(places) })
    and (if @slope is some(change) { change.lies_in(places) })
}

pub fn Altimeter.height(self) -> Int? {
  before = try @reckoning
  now = if @slope is some(change) { before.after(change) } else { before }
  if now.is_exact() { now.height() } else { none }
}

pub fn Altimeter.begin_slope(edit self, change: Change) {
  @end_slope()
  @slope = change
}

// Ground rises and falls without being mentioned, so only a height on a slope is judged.
pub fn Altimeter.end_slope(edit self) {
  change = @slope.take() else return
  if edit @reckoning is some(reckoning) { reckoning.changes.push(change) }
}

pub fn Altimeter.cross_untold(edit self, stretch: Span) {
  if edit @reckoning is some(reckoning) { reckoning.untold = reckoning.untold else stretch }
}

// Takes a height. It's believed even if it clashes, so one slip doesn't spoil the rest.
pub fn Altimeter.arrive(edit self, stated: Said<Length>) -> HeightClash? {
  claim if result is some(clash) {
    clash.stated == stated and old @reckoning == clash.before and old @slope == clash.change
  }

  claim if old @reckoning is some(before) and old @slope is some(change) {
    result?.fault == find_fault(before, change, stated.value)
  }

  claim @height() == Int(stated.value.ticks)

  known = replace(edit self, Altimeter { reckoning: Reckoning { base: stated } })
  (before, change) = (try known.reckoning, try known.slope)
  HeightClash { fault: try find_fault(before, change, stated.value), before, change, stated }
}

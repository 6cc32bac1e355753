// The walk from the side, with a line where Pip is.
import ../desk
import ../drawing/profile { across, bottom, left, profile_of, right, top }
import ../drawing/sketch { points }
import ../stride

pub view Heights() {
  live found = profile_of(desk.route, desk.report.walk.walker.heights)

  if @found is some(hills) {
    (first, last) = (hills.spots[0], hills.spots[hills.spots.size - 1])
    <svg id="profile" viewBox="0 0 440 72" role="img" aria-label="Heights along the walk">
      <polygon points="{first.x},72 {points(hills.spots)} {last.x},72"/>
      if hills.highest > hills.lowest { <Level y={top} height={hills.highest}/> }
      <Level y={bottom} height={hills.lowest}/>
      <polyline points={points(hills.spots)}/>
      for at, spot in hills.spots key at { <circle cx={spot.x} cy={spot.y} r="2.6"/> }
      <path class="here" d="M{across(desk.route, stride.legs)} 4V72"/>
    </svg>
  } else {
    <p>"To see the hills, give heights such as “Start at 120 m” and “Climb to 300 m”."</p>
  }
}

view Level(y: F64, height: Int) {
  <path class="level" d="M{left} {y}H{right}"/>
  <text x={left - 8.0} y={y + 4.0}>{desk.report.heights_in.height(height)}</text>
}

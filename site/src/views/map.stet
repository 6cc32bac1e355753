// The rough sketch of the route. Clicking it is a shortcut for what the notes and the controls do.
import extra/zoomable { Zoomable }
import ../desk
import ../drawing/labels { place_labels }
import ../drawing/pins { Pin, arrow_name_spot, patches_of, place_pins }
import ../drawing/sketch { Spot, Stroke, points }
import ../rules/compass { Point }
import ../sheets
import ../stride
import ./editor
import ./pip { Pip }

const eight_points = Point.all.filter(point => Int(point) % 2 == 0)

pub view StartChooser() {
  <label class="start-chooser">
    <span class="caption">"Start facing"</span>
    <select value={sheets.start} on.change={sheets.choose_start(value)}>
      <option value="">"not set"</option>
      for point in eight_points { <option value={point.name}>{point.label}</option> }
    </select>
  </label>
}

pub view RouteMap() {
  <div class="map">
    <Zoomable label="Sketch of the route" fills={true}>
      <svg
        id="sketch"
        viewBox="0 0 {sketch.width} {sketch.height}"
        role="img"
        aria-label="The route, with north at the top"
      >
        for at, spot in desk.route.clearings() key at {
          <path
            class="tree"
            transform="translate({spot.pair()})"
            d="M0 4V0M-6 0H6L2 -6H4L0 -14L-4 -6H-2Z"
          />
        }
        for at, stroke in desk.route.strokes key at { <Trail stroke={stroke}/> }
        for at, stroke in desk.route.strokes key at {
          <circle class="corner" transform="translate({stroke.along(1.0).pair()})" r="3"/>
        }
        <circle class="start" transform="translate({desk.route.spot_after(0.0).pair()})" r="6"/>
        <Markings/>
        <g
          id="walker"
          transform="translate({desk.route.spot_after(stride.legs).pair()}) scale(0.85)"
        >
          <Pip
            mood={desk.remark.mood}
            is_walking={stride.is_walking}
            faces_left={(desk.facing?.degrees() else 0.0) > 180.0}
          />
        </g>
      </svg>
    </Zoomable>
    <span class="north" aria-hidden="true">"▲"<br/>"N"</span>
    <ul class="key">
      if desk.route.strokes.any(stroke => stroke.leg.is_adrift()) {
        <li class="adrift">"direction unknown"</li>
      }
      if desk.route.strokes.any(stroke => stroke.leg.distance is none) {
        <li>"distance unknown"</li>
      }
    </ul>
  </div>
}

view Trail(stroke: Stroke) {
  (leg, line) = (stroke.leg, points(stroke.line()))
  is_current = desk.stop?.sentence.place.covers(leg.words) else false

  <g
    class="leg"
    role="presentation"
    on.click={editor.go_to(desk.report.sheet.source_of(leg.words).start)}
  >
    <polyline class="verge" class.current={is_current} points={line}/>
    <polyline
      class="trail"
      class.adrift={leg.is_adrift()}
      class.unmeasured={leg.distance is none}
      points={line}
    />
  </g>
}

// The notes' pins, and the distances, which keep clear of them.
view Markings() {
  live wanted =
    desk.report.notes.map(note => Pin { legs: desk.report.legs_before(note), arrow: note.expected })
  live spots = place_pins(desk.route, @wanted)
  live distances = place_labels(desk.route, patches_of(desk.route, @wanted, @spots))

  for at, label in @distances key at {
    <text
      class="distance"
      transform="translate({label.patch.middle.pair()}) rotate({label.slant})"
      y="4"
    >
      {label.text}
    </text>
  }
  for at, note in desk.report.notes key at {
    corner = desk.route.spot_after(F64(@wanted[at].legs))
    is_selected = desk.selected == at
    <g class="kind-{note.kind.name}">
      if is_selected and note.expected is some(point) { <Expectation from={corner} point={point}/> }

      <polyline class="stalk" points={points([corner, @spots[at]])}/>
      <g
        class="pin"
        role="presentation"
        class.selected={is_selected}
        transform="translate({@spots[at].pair()})"
        on.click={editor.go_to_note(at)}
      >
        <circle r="9.5"/>
        <text y="4">"{at + 1}"</text>
      </g>
    </g>
  }
}

// An arrow the way that the walker thought it was going.
view Expectation(from: Spot, point: Point) {
  <g class="expectation">
    <path
      transform="translate({from.pair()}) rotate({point.degrees()})"
      d="M0 -8V-48M-6 -40L0 -48L6 -40"
    />
    <text transform="translate({arrow_name_spot(from, point).pair()})" y="4">
      "{point.letters}?"
    </text>
  </g>
}

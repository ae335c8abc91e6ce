// The square on which a letter is drawn, with a mouse, a pen or a finger.
import ../ink/glyphs { Glyph }
import ../rules/freehand { stroke_from }
import ../rules/geometry { Point, point }
import ../rules/letters { Letter }
import ../rules/strokes { Knot, Stroke, baseline, headline, middle, square_size }
import ./letter { Ink }

data Trail { pointer: Int, points: List<Point> }

pub view Pad(letter: Letter, on.stroke: Stroke) {
  var trail: Trail? = none

  fn begin(pointer: PointerEvent) {
    // A second finger doesn't take over from the first.
    if pointer.button != 0 or (@trail is not none and @trail?.pointer != pointer.id) { return }
    @trail = Trail { pointer: pointer.id, points: [place_of(pointer)] }
  }

  fn extend(pointer: PointerEvent) {
    if edit @trail is some(trail) and trail.pointer == pointer.id {
      trail.points.push(place_of(pointer))
    }
  }

  fn finish(pointer: PointerEvent) {
    if @trail?.pointer != pointer.id { return }
    finished = @trail.take() else return
    if stroke_from(finished.points) is some(stroke) { on.stroke(stroke) }
  }

  <svg
    class="pad surface on-rock"
    viewBox="0 0 {square_size} {square_size}"
    role="img"
    aria-label="Drawing pad"
    on.pointerdown={begin(event)}
    on.pointermove={extend(event)}
    on.pointerup={finish(event)}
    on.pointercancel={if @trail?.pointer == event.id { @trail = none }}
  >
    <path class="guide" d="M0 {headline}H{square_size}M0 {baseline}H{square_size}"/>
    if not letter.shape.strokes.is_empty() {
      <Ink glyph={Glyph(letter, none)}/>
    } else if @trail is none {
      <text class="hint" x={middle} y={middle}>"Draw between the lines"</text>
    }
    if @trail is some(trail) {
      <polyline class="trail" points={trail.points.map(place => "{place.x},{place.y}").join(" ")}/>
    }
  </svg>
}

fn place_of(pointer: PointerEvent) -> Point {
  Knot.at(point(pointer.x / pointer.width, pointer.y / pointer.height) * F64(square_size)).place()
}

// The square on which a letter is drawn, with a mouse, a pen, a finger or the keyboard.
import ../ink/glyphs { Glyph }
import ../rules/ancestor { max_knots }
import ../rules/freehand { stroke_from, stroke_through }
import ../rules/geometry { Point, point }
import ../rules/letters { Letter }
import ../rules/strokes { Knot, Stroke, baseline, headline, middle, square_size }
import ./letter { Ink }

data Trail { pointer: Int, points: List<Point> }

// An arrow key moves the pen this far.
const step = 50.0

pub view Pad(letter: Letter, on.stroke: Stroke) {
  var trail: Trail? = none

  // The keyboard draws from the knots that it has pinned to where its pen is.
  var pen = point(middle, middle)
  var pinned: List<Knot> = []
  live typed_stroke = stroke_to(@pen, @pinned)

  fn begin(pointer: PointerEvent) {
    // A second finger doesn't take over from the first.
    if pointer.button != 0 or (@trail is not none and @trail?.pointer != pointer.id) { return }
    @trail = Trail { pointer: pointer.id, points: [place_of(pointer)] }
  }

  fn extend(pointer: PointerEvent) {
    if edit @trail is some(trail) and trail.pointer == pointer.id {
      trail.points.push(place_of(pointer))
    }
  }

  fn finish(pointer: PointerEvent) {
    if @trail?.pointer != pointer.id { return }
    finished = @trail.take() else return
    if stroke_from(finished.points) is some(stroke) { on.stroke(stroke) }
  }

  fn move_pen(across: F64, down: F64) { @pen = Knot.at(@pen + point(across, down)).place() }

  fn pin(is_round: Bool = false) {
    if @pinned.last()?.place() == @pen { _ = @pinned.pop() }
    @pinned.push(Knot.at(@pen, is_round: is_round))
    if @pinned.size == max_knots { lift_pen() }
  }

  fn lift_pen() {
    finished = copy @typed_stroke
    @pinned.clear()
    if finished is some(stroke) { on.stroke(stroke) }
  }

  fn press(key: KeyEvent) {
    if key.ctrl or key.meta or key.alt { return }
    match key.key {
      "ArrowLeft" => move_pen(-step, 0.0)
      "ArrowRight" => move_pen(step, 0.0)
      "ArrowUp" => move_pen(0.0, -step)
      "ArrowDown" => move_pen(0.0, step)
      " " => pin()
      "c" | "C" => pin(is_round: true)
      "Enter" => lift_pen()
      "Escape" => @pinned.clear()
      else => return
    }

    key.prevent_default()
  }

  <svg
    class="pad surface on-rock"
    viewBox="0 0 {square_size} {square_size}"
    role="application"
    tabindex="0"
    aria-label="Drawing pad"
    aria-describedby="pad-keys"
    on.keydown={press(event)}
    on.blur={lift_pen()}
    on.pointerdown={begin(event)}
    on.pointermove={extend(event)}
    on.pointerup={finish(event)}
    on.pointercancel={if @trail?.pointer == event.id { @trail = none }}
  >
    <path class="guide" d="M0 {headline}H{square_size}M0 {baseline}H{square_size}"/>
    if not letter.shape.strokes.is_empty() {
      <Ink glyph={Glyph(letter, none)}/>
    } else if @trail is none and @pinned.is_empty() {
      <text class="hint" x={middle} y={middle}>"Draw between the lines"</text>
    }
    if @trail is some(trail) { <TrailLine points={trail.points}/> }
    if @typed_stroke is some(stroke) { <TrailLine points={stroke.path(steps: 10)}/> }
    <circle class="pen" cx={@pen.x} cy={@pen.y} r="40"/>
  </svg>
}

pub view PadKeys() {
  <small id="pad-keys">
    "With keys, arrows move the pen. Space pins a start or a corner, C a curve, and Enter the end."
  </small>
}

view TrailLine(points: [Point]) {
  <polyline class="trail" points={points.map(place => "{place.x},{place.y}").join(" ")}/>
}

fn stroke_to(pen: Point, pinned: [Knot]) -> Stroke? {
  earlier = if pinned.last()?.place() == pen { pinned[..pinned.size - 1] } else { pinned }
  stroke_through(try earlier.first(), earlier[1..], Knot.at(pen))
}

fn place_of(pointer: PointerEvent) -> Point {
  Knot.at(point(pointer.x / pointer.width, pointer.y / pointer.height) * F64(square_size)).place()
}

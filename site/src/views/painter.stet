// The opening, on which the mask is painted. It's drawn turned, as it would sit on the telescope.
import ../rules/point { Point, Turn }
import ../state/bench
import ./cells { Cells, SecondaryAndStruts }
import ./commands { arrow }

// The drawing goes this many cells from the middle, which leaves room for the dial.
const extent = 78.0

// Where the pointer is on the mask, in cells from the middle.
fn on_mask(event: PointerEvent) -> Point {
  on_screen = Point { x: event.x / event.width - 0.5, y: event.y / event.height - 0.5 }
  unturned(on_screen.times(2.0 * extent))
}

fn unturned(on_screen: Point) -> Point { on_screen.turned(Turn.by(-bench.setup.rotation)) }

pub view Painter() {
  var cursor: Point? = none

  // The pointer that began the stroke. Any other finger is ignored until it ends. It's none for
  // a stroke from the keyboard.
  var owner: Int? = none

  fn press(event: PointerEvent) {
    if event.button != 0 or (bench.is_painting and @owner is not none) { return }
    bench.end_stroke()
    @owner = event.id
    @cursor = on_mask(event)
    bench.begin_stroke(on_mask(event))
  }

  fn move(event: PointerEvent) {
    if bench.is_painting and @owner != event.id { return }
    @cursor = on_mask(event)
    bench.extend_stroke(on_mask(event))
  }

  // The arrows move the cursor, and Space or Enter puts the pen down or lifts it.
  fn press_key(event: KeyEvent) {
    at = @cursor else Point {}
    if arrow(event.key) is some((right, down)) {
      step = Point { x: F64(right), y: F64(down) }.times(if event.shift { 8.0 } else { 1.0 })
      to = at.plus(unturned(step))
      @cursor = if to.length() <= extent { to } else { at }
      bench.extend_stroke(@cursor else at)
    } else if event.key is " " | "Enter" {
      if not event.repeat { toggle_pen(at) }
    } else {
      return
    }

    event.prevent_default()
  }

  fn toggle_pen(at: Point) {
    @owner = none
    @cursor = at
    if bench.is_painting { bench.end_stroke() } else { bench.begin_stroke(at) }
  }

  // A stroke from the keyboard has no release to end it, so it ends when the focus leaves.
  fn leave() {
    if @owner is none { bench.end_stroke() }
    @cursor = none
  }

  <svg
    id="opening"
    viewBox="{-extent} {-extent} {2.0 * extent} {2.0 * extent}"
    role="application"
    aria-label="The opening"
    aria-description="Move with the arrow keys. Press Space to begin a stroke, and again to end it."
    tabindex="0"
    on.keydown={press_key(event)}
    on.blur={leave()}
    on.pointerdown={press(event)}
    on.pointermove={move(event)}
    on.pointerup={if @owner == event.id { bench.end_stroke() }}
    on.pointercancel={if @owner == event.id { bench.cancel_stroke() }}
    on.pointerleave={if not bench.is_painting { @cursor = none }}
  >
    <Dial/>
    <g class="turned" transform="rotate({-bench.setup.rotation})">
      <Cells mask={bench.mask} overlaps={true}/>
      <path class="index" d="M0 -70.5l2.6 5h-5.2z"/>
      <Guides/>
      if @cursor is some(point) {
        tip = bench.pen.snap(point)
        <circle class="cursor" cx={tip.x} cy={tip.y} r={F64(bench.pen.width) / 2.0}/>
      }
    </g>
    if bench.setup.telescope() is some(telescope) { <SecondaryAndStruts telescope={telescope}/> }
  </svg>
}

// The card's arrow points to its rotation on this dial, which is counted from north through east.
view Dial() {
  for tick in 0..36 {
    <line
      class="tick"
      y1="-69"
      y2={if tick % 3 == 0 { -71.5 } else { -70.3 }}
      transform="rotate({10 * tick})"
    />
  }
  for quarter, name in ["N", "E", "S", "W"] key quarter {
    at = Point.polar(75.0, 90 * quarter)
    <text x={at.x} y={at.y}>{name}</text>
  }
}

// The rim, and the lines about which strokes are repeated.
view Guides() {
  live symmetry = bench.pen.symmetry

  <circle class="rim" r="64.4"/>
  if @symmetry.folds > 1 or @symmetry.is_mirrored {
    for fold in 0..@symmetry.folds {
      <line
        class="guide"
        y1={if @symmetry.is_mirrored { 64 } else { 0 }}
        y2="-64"
        transform="rotate({fold * 360 / @symmetry.folds})"
      />
    }
  }
}

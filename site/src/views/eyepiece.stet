// The star image, as it would be seen through the mask, with the companion to drag about on it.
import ../rules/point { Point }
import ../rules/setup { Setup }
import ../rules/sky { Companion, resolution }
import ../state/bench
import ../state/results
import ./commands { arrow }
import ./photo { Photo }
import ./words { arcsecond_mark }

// The picture's radius, in the units of the marks that are drawn over it.
const radius = 100.0

pub view Eyepiece() {
  <div id="eyepiece">
    if results.latest is some(latest) {
      <Photo pixels={latest.studies[0].pixels} width={latest.order.width} label="The star image"/>
    }
    <Marks/>
  </div>
}

// The pointer that's holding the companion, and the companion as it was before the drag.
data Hold { pointer: Int, before: Companion }

view Marks() {
  var hold: Hold? = none

  live setup = bench.setup

  fn grab(event: PointerEvent) {
    if event.button != 0 { return }
    @hold = Hold { pointer: event.id, before: @hold?.before else @setup.companion }
    drop_at(event)
  }

  fn cancel() {
    if @hold.take() is some(held) { bench.set_setup(Setup { ..@setup, companion: held.before }) }
  }

  <svg
    id="sky"
    viewBox="{-radius} {-radius} {2.0 * radius} {2.0 * radius}"
    role="application"
    aria-label="The sky"
    aria-description="The arrow keys move the companion in, out and round the star."
    tabindex="0"
    on.pointerdown={grab(event)}
    on.pointermove={if @hold?.pointer == event.id { drop_at(event) }}
    on.pointerup={@hold = none}
    on.pointercancel={cancel()}
    on.keydown={nudge(event)}
  >
    <path class="rule" d="M-80 -94V-80H-94"/>
    <text x="-74.5" y="-90">"N"</text>
    <text x="-92" y="-72">"E"</text>
    <Ruler setup={@setup}/>
    <CompanionRing setup={@setup}/>
  </svg>
}

pub view CompanionRing(setup: Setup) {
  per_unit = radius / setup.field.radius
  at = Point.polar(setup.distance() * per_unit, setup.companion.bearing)

  if setup.distance() <= setup.field.radius {
    <circle class="companion" cx={at.x} cy={at.y} r={4.0 + 1.1 * per_unit}/>
  }
}

// A bar that's a round number of arcseconds long.
view Ruler(setup: Setup) {
  per_arcsecond = radius / setup.field.radius / resolution(setup.diameter)
  arcseconds =
    [0.2, 0.5, 1.0, 2.0, 5.0, 10.0, 20.0].last_where(it => it * per_arcsecond <= 36.0) else 0.2

  <path class="rule" id="ruler" d="M98 96h{(-arcseconds * per_arcsecond).to_fixed(1)}"/>
  <text x="98" y="92" class="ruler">"{arcseconds}{arcsecond_mark}"</text>
}

fn drop_at(event: PointerEvent) {
  offset = Point { x: event.x / event.width - 0.5, y: event.y / event.height - 0.5 }
  distance = offset.length() * 2.0 * bench.setup.field.radius
  bench.set_setup(bench.setup.with_companion_at(distance, offset.degrees()))
}

fn nudge(event: KeyEvent) {
  (right, down) = arrow(event.key) else return
  event.prevent_default()
  step = if event.shift { 10 } else { 1 }
  bench.set_setup(bench.setup.nudged(-right * step, -down * step))
}

// A small copy of the star image, for a phone, where the large one is out of sight.
pub view Peek() {
  if results.latest is some(latest) {
    <div class="peek" aria-hidden="true">
      <Photo pixels={latest.studies[0].pixels} width={latest.order.width} label=""/>
    </div>
  }
}

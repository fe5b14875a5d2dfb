// The glare at each rotation, on a logarithmic axis, against the companion's own light.
import ../rules/brightness { to_share }
import ../rules/darkroom { Advice }
import ../rules/search { clear_margin }
import ../rules/sky { Rotation, rotation_count }
import ../state/bench
import ../state/turning
import ./words { power_of_ten }

// The plot has two units to a degree, and the labels go in the margins round it.
const per_degree = 2.0
const plot_width = per_degree * F64(rotation_count)
const plot_height = 230.0
const left_margin = 36.0
const whole_width = left_margin + plot_width + 14.0

// The powers of ten at the bottom and the top of the plot.
data Axis { low: Int, high: Int }

fn exponent(brightness: Int) -> F64 { to_share(max(brightness, 1)).log10() }

fn Axis.holding(values: [Int]) -> Axis {
  low = exponent(values.min() else 0).floor().to_int_clamped(-12, 1)
  high = exponent(values.max() else 0).ceil().to_int_clamped(-12, 1)
  Axis { low, high: max(high, low + 1) }
}

fn Axis.y(self, power: F64) -> F64 {
  (plot_height * (F64(@high) - power) / F64(@high - @low)).round_to(1)
}

fn x(rotation: Int) -> F64 { per_degree * F64(rotation) }

fn turn_by_pointer(event: PointerEvent) {
  degrees = (event.x / event.width * whole_width - left_margin) / per_degree
  turning.turn_to(degrees.round().to_int_clamped(0, rotation_count - 1))
}

pub view GlareChart(advice: Advice, best: Rotation?, signal: Int) {
  // While the chart is held, this is the rotation that it found.
  var held_from: Rotation? = none

  live axis = Axis.holding(advice.glares.map(it => Int(it)) + [signal, signal / clear_margin])
  live heights = advice.glares.map(glare => @axis.y(exponent(glare)))
  live curve = List.filled_by(@heights.size, at => "{x(at)},{@heights[at]}").join(" ")
  live clear_y = @axis.y(exponent(signal / clear_margin))
  live signal_y = @axis.y(exponent(signal))
  live least = best.map(it => ", which is least at {it} degrees") else ""

  fn grab(event: PointerEvent) {
    if event.button != 0 { return }
    @held_from = @held_from else bench.setup.rotation
    turn_by_pointer(event)
  }

  // The browser takes a touch over when it turns out to be a scroll.
  fn cancel() {
    if @held_from.take() is some(rotation) { turning.turn_to(rotation) }
  }

  <figure>
    <svg
      id="chart"
      viewBox="{-left_margin} -10 {whole_width} {plot_height + 30.0}"
      role="img"
      aria-label="The glare at each rotation{@least}"
      on.pointerdown={grab(event)}
      on.pointermove={if @held_from is not none { turn_by_pointer(event) }}
      on.pointerup={@held_from = none}
      on.pointercancel={cancel()}
    >
      <rect class="clear" y={@clear_y} width={plot_width} height={plot_height - @clear_y}/>
      <Grid axis={@axis}/>
      <line class="signal" x2={plot_width} y1={@signal_y} y2={@signal_y}/>
      <polyline class="curve" points={@curve}/>
      if best is some(at) { <circle class="best" cx={x(at)} cy={@heights[at]} r="6"/> }
      <line class="now" x1={x(bench.setup.rotation)} x2={x(bench.setup.rotation)} y2={plot_height}/>
      <circle class="now" cx={x(bench.setup.rotation)} cy={@heights[bench.setup.rotation]} r="3.5"/>
    </svg>
    <figcaption>
      <span class="key-glare">"Glare"</span>
      <span class="key-signal">"Companion"</span>
      <span class="key-clear">"Low enough to see it"</span>
    </figcaption>
  </figure>
}

view Grid(axis: Axis) {
  for power in axis.low..=axis.high {
    y = axis.y(F64(power))
    <line class="grid" x2={plot_width} y1={y} y2={y}/>
    <text class="power" x="-6" y={y + 4.0}>{power_of_ten(power)}</text>
  }
  for mark in 0..=6 {
    <text x={x(30 * mark)} y={plot_height + 16.0}>"{30 * mark}°"</text>
  }
}

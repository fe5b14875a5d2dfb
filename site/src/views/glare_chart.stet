// The glare at each rotation, on a logarithmic axis, against the companion's own light.
import ../rules/brightness { to_share }
import ../rules/darkroom { Advice }
import ../rules/search { clear_margin }
import ../rules/sky { Rotation }
import ../state/bench
import ../state/turning
import ./words { power_of_ten }

// The plot spans a half turn or a whole one, and the labels go in the margins round it.
const plot_width = 360.0
const plot_height = 230.0
const left_margin = 36.0
const whole_width = left_margin + plot_width + 14.0

// The powers of ten at the bottom and the top of the plot.
data Axis { low: Int, high: Int }

fn exponent(brightness: Int) -> F64 { to_share(max(brightness, 1)).log10() }

fn Axis.holding(values: [Int]) -> Axis {
  low = exponent(values.min() else 0).floor().to_int_clamped(-12, 1)
  high = exponent(values.max() else 0).ceil().to_int_clamped(-12, 1)
  Axis { low, high: max(high, low + 1) }
}

fn Axis.y(self, power: F64) -> F64 {
  (plot_height * (F64(@high) - power) / F64(@high - @low)).round_to(1)
}

pub view GlareChart(advice: Advice) {
  // While the chart is held, this is the rotation that it found.
  var held_from: Rotation? = none

  live count = advice.measures.size
  live per_degree = plot_width / F64(@count)
  live axis = Axis.holding(advice.measures.flat_map(it => {
    [Int(it.glare), it.signal, it.signal / clear_margin]
  }))

  live heights = advice.measures.map(it => @axis.y(exponent(it.glare)))
  live signal = advice.measures.map(it => @axis.y(exponent(it.signal)))
  live clear = advice.measures.map(it => @axis.y(exponent(it.signal / clear_margin)))
  live least = advice.best.map(it => ", which is least at {it} degrees") else ""

  // The advice may still be for a telescope on which only half a turn differed.
  live now = bench.setup.rotation % @count

  fn x(rotation: Int) -> F64 { @per_degree * F64(rotation) }

  fn points(ys: [F64]) -> Text { List.filled_by(ys.size, at => "{x(at)},{ys[at]}").join(" ") }

  fn turn_by_pointer(event: PointerEvent) {
    degrees = (event.x / event.width * whole_width - left_margin) / @per_degree
    turning.turn_to(degrees.round().to_int_clamped(0, @count - 1))
  }

  fn grab(event: PointerEvent) {
    if event.button != 0 { return }
    @held_from = @held_from else bench.setup.rotation
    turn_by_pointer(event)
  }

  // The browser takes a touch over when it turns out to be a scroll.
  fn cancel() {
    if @held_from.take() is some(rotation) { turning.turn_to(rotation) }
  }

  <figure>
    <svg
      id="chart"
      viewBox="{-left_margin} -10 {whole_width} {plot_height + 30.0}"
      role="img"
      aria-label="The glare at each rotation{@least}"
      on.pointerdown={grab(event)}
      on.pointermove={if @held_from is not none { turn_by_pointer(event) }}
      on.pointerup={@held_from = none}
      on.pointercancel={cancel()}
    >
      <polygon
        class="clear"
        points="{points(@clear)} {x(@count - 1)},{plot_height} 0,{plot_height}"
      />
      for at, measure in advice.measures if measure.light == 0.0 key at {
        <rect class="unlit" x={x(at) - @per_degree / 2.0} width={@per_degree} height={plot_height}/>
      }
      <Grid axis={@axis} degrees={@count}/>
      <polyline class="signal" points={points(@signal)}/>
      <polyline class="curve" points={points(@heights)}/>
      if advice.best is some(at) {
        <circle class="best" cx={x(at)} cy={@heights[at]} r="6"/>
      }
      <line class="now" x1={x(@now)} x2={x(@now)} y2={plot_height}/>
      <circle class="now" cx={x(@now)} cy={@heights[@now]} r="3.5"/>
    </svg>
    <figcaption>
      <span class="key-glare">"Glare"</span>
      <span class="key-signal">"Companion"</span>
      <span class="key-clear">"Low enough to see it"</span>
      if advice.measures.any(it => it.light == 0.0) { <span class="key-unlit">"No light"</span> }
    </figcaption>
  </figure>
}

view Grid(axis: Axis, degrees: Int) {
  for power in axis.low..=axis.high {
    y = axis.y(F64(power))
    <line class="grid" x2={plot_width} y1={y} y2={y}/>
    <text class="power" x="-6" y={y + 4.0}>{power_of_ten(power)}</text>
  }
  for mark in 0..=6 {
    <text x={plot_width * F64(mark) / 6.0} y={plot_height + 16.0}>"{degrees * mark / 6}°"</text>
  }
}

// The fields that describe the observation, and the controls for how it's shown.
import widgets/toasts
import ../rules/brightness { from_share }
import ../rules/entry { read_number }
import ../rules/obstruction { Obstruction, Secondary, StrutCount, Thickness }
import ../rules/picture { Field }
import ../rules/scale { Depth, Scale, white_depth }
import ../rules/setup { Setup }
import ../rules/sky { Arcseconds, Bearing, Companion, Diameter, Magnitudes }
import ../state/bench
import ./words { arcsecond_mark, power_of_ten }

const separation_range = "Enter a separation from 0.1 to 99 arcseconds."
const bearing_range = "Enter a direction from 0 to 360 degrees."
const faintness_range = "Enter from 1 to 16 magnitudes."
const diameter_range = "Enter a diameter from 50 to 600 mm."
const secondary_range = "Enter a secondary from 0 to 50% of the diameter."
const struts_range = "Enter from 0 to 4 struts."
const thickness_range = "Enter a thickness from 0.2 to 5 mm."

pub view FieldChoices() {
  <div class="segmented" role="group" aria-label="Field of view">
    for field in Field.all {
      <button
        class="small"
        aria-pressed={bench.setup.field == field}
        on.click={bench.set_setup(Setup { ..bench.setup, field })}
      >
        {field.label}
      </button>
    }
  </div>
}

pub view Observation() {
  live companion = bench.setup.companion

  <div class="fields">
    <NumberField
      label="Separation"
      unit={arcsecond_mark}
      tip="How far the companion is from the star, in arcseconds"
      number={@companion.separation}
      range={separation_range}
      on.enter={set_separation(value)}
    />
    <NumberField
      label="Direction"
      unit="°"
      tip="The position angle, from north through east"
      number={F64(@companion.bearing)}
      range={bearing_range}
      on.enter={set_bearing(value)}
    />
    <NumberField
      label="Fainter by"
      unit="mag"
      tip="Five magnitudes are 100 times fainter"
      number={@companion.faintness}
      range={faintness_range}
      on.enter={set_faintness(value)}
    />
  </div>
}

pub view TelescopeFields() {
  live obstruction = bench.setup.obstruction
  live secondary_size = (F64(@obstruction.secondary * bench.setup.diameter) / 100.0).round_to(1)

  <div class="fields telescope" role="group" aria-label="Your telescope">
    <NumberField
      label="Telescope"
      unit="mm"
      tip="The diameter of the telescope's opening"
      number={F64(bench.setup.diameter)}
      range={diameter_range}
      on.enter={set_diameter(value)}
    />
    <NumberField
      label="Secondary"
      unit="% = {@secondary_size} mm"
      tip="The telescope's own secondary mirror, as a share of its diameter"
      number={F64(@obstruction.secondary)}
      range={secondary_range}
      on.enter={set_secondary(value)}
    />
    <NumberField
      label="Struts"
      unit=""
      tip="How many struts of its own the telescope has. They stay put while the card turns"
      number={F64(@obstruction.struts)}
      range={struts_range}
      on.enter={set_struts(value)}
    />
    <NumberField
      label="Strut thickness"
      unit="mm"
      tip="How wide each strut looks from the front"
      number={@obstruction.thickness}
      range={thickness_range}
      on.enter={set_thickness(value)}
    />
    <NumberField
      label="Strut direction"
      unit="°"
      tip="Where one strut points on the sky, from north through east"
      number={F64(@obstruction.direction)}
      range={bearing_range}
      on.enter={set_strut_direction(value)}
    />
  </div>
}

// If an entry isn't a number, or the handler turns it down, the field goes back to `number`. The
// field holds text, since Stet would keep the handler from hearing of what it can't read.
view NumberField(label: Str, unit: Str, tip: Str, number: F64, range: Str, on.enter: F64) {
  <label data-tip={tip}>
    {label}
    <span class="input">
      <input
        aria-label={label}
        data-tip={tip}
        inputmode="decimal"
        value="{number}"
        on.change={on.enter(read_number(value) else return refuse(range))}
      />
      {unit}
    </span>
  </label>
}

fn set_separation(entry: F64) {
  separation = Arcseconds.of(entry) else return refuse(separation_range)
  set_companion(Companion { ..bench.setup.companion, separation })
}

fn as_bearing(entry: F64) -> Bearing? { (try entry.round().to_int(-360, 360)).floor_mod(360) }

fn set_bearing(entry: F64) {
  bearing = as_bearing(entry) else return refuse(bearing_range)
  set_companion(Companion { ..bench.setup.companion, bearing })
}

fn set_faintness(entry: F64) {
  faintness = Magnitudes.of(entry) else return refuse(faintness_range)
  set_companion(Companion { ..bench.setup.companion, faintness })
}

fn set_diameter(entry: F64) {
  diameter = Diameter.of(entry.round().to_int() else 0) else return refuse(diameter_range)
  bench.set_setup(Setup { ..bench.setup, diameter }.framed())
}

fn set_secondary(entry: F64) {
  secondary = Secondary.of(entry.round().to_int() else -1) else return refuse(secondary_range)
  set_obstruction(Obstruction { ..bench.setup.obstruction, secondary })
}

fn set_struts(entry: F64) {
  struts = StrutCount.of(entry.round().to_int() else -1) else return refuse(struts_range)
  set_obstruction(Obstruction { ..bench.setup.obstruction, struts })
}

fn set_thickness(entry: F64) {
  thickness = Thickness.of(entry) else return refuse(thickness_range)
  set_obstruction(Obstruction { ..bench.setup.obstruction, thickness })
}

fn set_strut_direction(entry: F64) {
  direction = as_bearing(entry) else return refuse(bearing_range)
  set_obstruction(Obstruction { ..bench.setup.obstruction, direction })
}

fn set_obstruction(next: Obstruction) { bench.set_setup(bench.setup.with_obstruction(next)) }

fn set_companion(companion: Companion) {
  bench.set_setup(Setup { ..bench.setup, companion }.framed())
}

fn refuse(reason: Str) { toasts.show(reason, kind: :warning) }

fn set_depth(depth: Depth) { bench.set_setup(Setup { ..bench.setup, depth }) }

pub view Exposure() {
  <label class="slider">
    <span>"Exposure"</span>
    <input
      type="range"
      aria-label="Exposure"
      min="4"
      max="8"
      value={bench.setup.depth}
      on.input={set_depth(value)}
    />
    <output>"to {power_of_ten(-bench.setup.depth)}"</output>
  </label>
}

// The color of each factor of ten, taken from the same scale as the pictures.
pub view Legend(depth: Depth) {
  live scale = Scale(depth)

  <figure class="legend">
    <ol>
      for decade in reverse white_depth..=depth {
        light = from_share(10.0.powi(-decade))
        (red, green, blue) =
          (@scale.level(0, light), @scale.level(1, light), @scale.level(2, light))
        <li style.border-color="rgb({red} {green} {blue})">{power_of_ten(-decade)}</li>
      }
    </ol>
    <figcaption>"Brightness, as a share of the star's peak with no mask"</figcaption>
  </figure>
}

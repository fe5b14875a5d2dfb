// The inputs that describe the telescope.
import ../rules/obstruction { Obstruction, Secondary, StrutCount, Thickness }
import ../rules/setup { Setup }
import ../rules/sky { Diameter }
import ../state/bench
import ./number_inputs { BearingInput, InputRow, NumberInput, rounded }

pub view TelescopeInputs() {
  live obstruction = bench.setup.obstruction
  live secondary_size = (F64(@obstruction.secondary * bench.setup.diameter) / 100.0).round_to(1)

  <InputRow class="telescope" role="group" aria-label="Your telescope">
    <NumberInput
      label="Telescope"
      unit="mm"
      tip="The diameter of the telescope's opening"
      number={F64(bench.setup.diameter)}
      range="Enter a diameter from 50 to 600 mm."
      accept={it => Diameter.of(try rounded(it))}
      on.enter={bench.set_setup(Setup { ..bench.setup, diameter: value }.framed())}
    />
    <NumberInput
      label="Secondary"
      unit="% = {@secondary_size} mm"
      tip="The telescope's own secondary mirror, as a share of its diameter"
      number={F64(@obstruction.secondary)}
      range="Enter a secondary from 0 to 50% of the diameter."
      accept={it => Secondary.of(try rounded(it))}
      on.enter={set_obstruction(Obstruction { ..@obstruction, secondary: value })}
    />
    <NumberInput
      label="Struts"
      unit=""
      tip="How many struts of its own the telescope has. They stay put while the card turns"
      number={F64(@obstruction.struts)}
      range="Enter from 0 to 4 struts."
      accept={it => StrutCount.of(try rounded(it))}
      on.enter={set_obstruction(Obstruction { ..@obstruction, struts: value })}
    />
    <NumberInput
      label="Strut thickness"
      unit="mm"
      tip="How wide each strut looks from the front"
      number={@obstruction.thickness}
      range="Enter a thickness from 0.2 to 5 mm."
      accept={it => Thickness.of(it)}
      on.enter={set_obstruction(Obstruction { ..@obstruction, thickness: value })}
    />
    <BearingInput
      label="Strut direction"
      tip="Where one strut points on the sky, from north through east"
      bearing={@obstruction.direction}
      on.enter={set_obstruction(Obstruction { ..@obstruction, direction: value })}
    />
  </InputRow>
}

fn set_obstruction(next: Obstruction) { bench.set_setup(bench.setup.with_obstruction(next)) }

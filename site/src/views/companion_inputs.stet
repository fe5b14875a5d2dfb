// The inputs that describe the companion.
import ../rules/setup { Setup }
import ../rules/sky { Arcseconds, Companion, Magnitudes }
import ../state/bench
import ./number_inputs { BearingInput, InputRow, NumberInput }
import ./words { arcsecond_mark }

pub view CompanionInputs() {
  live companion = bench.setup.companion

  <InputRow>
    <NumberInput
      label="Separation"
      unit={arcsecond_mark}
      tip="How far the companion is from the star, in arcseconds"
      number={@companion.separation}
      range="Enter a separation from 0.1 to 99 arcseconds."
      accept={it => Arcseconds.of(it)}
      on.enter={set_companion(Companion { ..@companion, separation: value })}
    />
    <BearingInput
      label="Direction"
      tip="The position angle, from north through east"
      bearing={@companion.bearing}
      on.enter={set_companion(Companion { ..@companion, bearing: value })}
    />
    <NumberInput
      label="Fainter by"
      unit="mag"
      tip="Five magnitudes are 100 times fainter"
      number={@companion.faintness}
      range="Enter from 1 to 16 magnitudes."
      accept={it => Magnitudes.of(it)}
      on.enter={set_companion(Companion { ..@companion, faintness: value })}
    />
  </InputRow>
}

fn set_companion(companion: Companion) {
  bench.set_setup(Setup { ..bench.setup, companion }.framed())
}

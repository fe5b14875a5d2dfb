// The controls for how the sky is pictured: its field of view, and its exposure.
import ../rules/picture { Field }
import ../rules/scale { Depth }
import ../rules/setup { Setup }
import ../state/bench
import ./words { power_of_ten }

pub view FieldOfViewChoices() {
  <div class="segmented" role="group" aria-label="Field of view">
    for field in Field.all {
      <button
        class="small"
        aria-pressed={bench.setup.field == field}
        on.click={bench.set_setup(Setup { ..bench.setup, field })}
      >
        {field.label}
      </button>
    }
  </div>
}

fn set_depth(depth: Depth) { bench.set_setup(Setup { ..bench.setup, depth }) }

pub view Exposure() {
  <label class="slider">
    <span>"Exposure"</span>
    <input
      type="range"
      aria-label="Exposure"
      min="4"
      max="8"
      value={bench.setup.depth}
      on.input={set_depth(value)}
    />
    <output>"to {power_of_ten(-bench.setup.depth)}"</output>
  </label>
}

// The choices that make up the pen.
import icons { Icon }
import ../rules/mask { Shade }
import ../rules/painting { Symmetry, fold_choices }
import ../rules/stroke { Pen, PenWidth, Tool }
import ../state/bench
import ./words { millimeters }

pub view Toolbox() {
  live pen = bench.pen

  <div class="toolbox">
    <div class="segmented" role="group" aria-label="Tool">
      for tool in Tool.all {
        <button aria-pressed={@pen.tool == tool} on.click={bench.set_pen(Pen { ..@pen, tool })}>
          <ToolIcon tool={tool}/>
          {tool.label}
        </button>
      }
    </div>
    <div class="segmented" role="group" aria-label="Paint">
      for shade in Shade.all {
        <button
          aria-pressed={@pen.shade == shade}
          aria-label={shade.label}
          data-tip={shade.label}
          on.click={bench.set_pen(Pen { ..@pen, shade })}
        >
          <span class="swatch shade-{shade.name}"></span>
          if shade is :blocked | :clear { {shade.label} } else { "{shade.quarters * 25}%" }
        </button>
      }
    </div>
    <label class="slider">
      <span>"Width"</span>
      <input
        type="range"
        aria-label="Width"
        min="1"
        max="24"
        value={@pen.width}
        on.input={set_width(value)}
      />
      <output>{millimeters(@pen.width, bench.setup.diameter)}</output>
    </label>
    <SymmetryChoices/>
  </div>
}

fn set_width(width: PenWidth) { bench.set_pen(Pen { ..bench.pen, width }) }

view ToolIcon(tool: Tool) {
  match tool {
    :brush => <Icon name={icons.brush}/>
    :strut => <Icon name={icons.slash}/>
    :disc => <Icon name={icons.circle}/>
    :ring => <Icon name={icons.circle_dot}/>
  }
}

view SymmetryChoices() {
  live symmetry = bench.pen.symmetry

  <div class="symmetry">
    <span class="muted">"Repeat"</span>
    <div class="segmented" role="group" aria-label="Rotational symmetry">
      for folds in fold_choices {
        <button
          aria-pressed={@symmetry.folds == folds}
          aria-label={if folds == 1 { "No repeats" } else { "{folds}-fold" }}
          on.click={set_symmetry(Symmetry { ..@symmetry, folds })}
        >
          "{folds}"
        </button>
      }
    </div>
    <label>
      <input
        type="checkbox"
        role="switch"
        checked={@symmetry.is_mirrored}
        on.change={set_symmetry(Symmetry { ..@symmetry, is_mirrored: checked })}
      />
      "Mirror"
    </label>
  </div>
}

fn set_symmetry(symmetry: Symmetry) { bench.set_pen(Pen { ..bench.pen, symmetry }) }
